// The four natures, in the words of the ringing book and the spring visit.
import ../rules/nature { Nature }

pub table needs_of(nature: Nature) -> Str {
  :steady => "Such an owl needs each lesson in its turn, and then a little less of you and the shelf."
  :clingy => "Such an owl needs you to keep away early, and never to find the shelf bare."
  :slow   => "Such an owl needs time. Keep the door shut until she's ready for the fields."
  :quick  => "Such an owl needs the door opened early, while the fields can still sharpen her."
}
