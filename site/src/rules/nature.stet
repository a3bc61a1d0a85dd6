// What sort of owlet she is. The player has to read it from what she does, until the spring.
import json { Json }

pub type Nature = steady | clingy | slow | quick
pub Nature is Json
