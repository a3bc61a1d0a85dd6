// What sort of owlet she is. The player has to read it from what she does, until the spring.

pub type Nature = steady | clingy | slow | quick
