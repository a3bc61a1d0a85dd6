// The labels and hints of an evening's choices.
import ../rules/calendar { Weather }
import ../rules/plan { Approach, Drill, Ration }

pub table ration_hint(ration: Ration, is_free: Bool, would_dare: Bool) -> Str {
  1 | _     | false => "She won't dare take it. She'll eat more if she sees you."
  _ | _     | false => "She won't dare take them all. She'll eat more if she sees you."
  0 | false | _     => "She'll have only what she catches."
  0 | true  | _     => "A bare shelf can't show that she doesn't need it."
  1 | _     | _     => "A safety net. She has to catch the rest."
  2 | _     | _     => "Not enough on its own."
  3 | _     | _     => "Enough to hold her weight, with an edge of hunger."
  else              => "She'll put on weight, but a full owl won't hunt."
}

pub table approach_label(approach: Approach) -> Str {
  :openly   => "In plain sight"
  :screened => "Behind a screen"
  :unseen   => "Stay away"
}

pub table approach_hint(approach: Approach, is_free: Bool) -> Str {
  :openly   | false => "She'll eat from your hand, and she'll remember it."
  :screened | false => "You run the practice, and she hardly sees you."
  :unseen   | false => "She begins to forget you, if she dares to eat alone."
  :openly   | true  => "You'll find every pellet, but she'll see you looking."
  :screened | true  => "You'll find most pellets, but she won't forget you."
  :unseen   | true  => "You'll miss half of her pellets, but she'll forget you."
}

pub table drill_label(drill: Drill?) -> Str {
  none              => "None"
  some(:lure)       => "Lure"
  some(:crickets)   => "Crickets"
  some(:live_mouse) => "Live mice"
}

pub table drill_hint(drill: Drill?) -> Str {
  none              => "A quiet night, in which she learns nothing."
  some(:lure)       => "Feathers on a string. It's where every owl begins."
  some(:crickets)   => "A rustle in the leaves, to find by ear. Hardly a meal."
  some(:live_mouse) => "The real thing, and a real meal if she can catch it."
}

pub table weather_note(weather: Weather) -> Str {
  :clear or :cloudy => "A quiet night. She'll hear every rustle in the grass."
  :windy            => "The wind will cover the sound of small feet. Hunting will be harder."
  :rain             => "Her feathers aren't waterproof. She won't catch much tonight."
}
