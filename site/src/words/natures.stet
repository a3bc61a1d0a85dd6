// The four natures, in the words of the ringing book and the spring visit.
import ../rules/nature { Nature }

pub table label_of(nature: Nature) -> Str {
  :steady => "Steady"
  :clingy => "Clingy"
  :slow   => "Slow"
  :quick  => "Quick"
}

pub table signs_of(nature: Nature) -> Str {
  :steady => "Takes things in their turn. She warms to you by degrees, and masters the lure in about a week."
  :clingy => "Can't get enough of you. She watches you after one meal from your hand, and waits for you after three."
  :slow   => "Needs every lesson twice over. She's still a beginner after nine nights of the lure."
  :quick  => "Learns fast, but is soon set in her ways. She masters the lure in five or six nights."
}

// She gets more pounces a night once you're behind the screen, so going there sooner shortens them.
pub const counts_suppose =
  "These counts of nights are for four nights in plain sight and then the screen, with the lure "
    + "from the start."

pub table needs_of(nature: Nature) -> Str {
  :steady => "Such an owl needs each lesson in its turn, and then a little less of you and the shelf."
  :clingy => "Such an owl needs you to keep away early, and never to find the shelf bare."
  :slow   => "Such an owl needs time. Keep the door shut until she's ready for the fields."
  :quick  => "Such an owl needs the door opened early, while the fields can still sharpen her."
}
