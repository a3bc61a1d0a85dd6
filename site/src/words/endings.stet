// The five endings, and the rest of what the spring visit tells.
import ../rules/calendar
import ../rules/ending { Ending, Visit, nights_judged }
import ../rules/mind { Place }
import ../rules/night { Night }

pub table title_of(ending: Ending) -> Str {
  :wild          => "She has no use for you"
  :lodger        => "She still comes for dinner"
  :tame          => "She's so pleased to see you"
  :second_chance => "There's always next summer"
  :resident      => "She's staying"
}

pub table story_of(ending: Ending) -> Str {
  :wild          => "She's in the old oak, and she isn't alone. You stand there for an hour, and she never once looks your way. You did it."
  :lodger        => "She lives free, and she's wary of people. But she hasn't learned to do without the shelf, so somebody has to keep filling it."
  :tame          => "She's on your hat before you've shut the gate. It's lovely, and she would do the same to any stranger. She saw too much of you."
  :second_chance => "She still doesn't care for people. When the grass is long, you can try the door."
  :resident      => "She's too fond of people to leave now. She'll be very good with the school parties."
}

// How she comes to be in the aviary.
pub fn story_of_stay(nights: [Night]) -> Text {
  if nights.last_where(night => night.home == :fields) is some(last)
      and calendar.is_winter(last.number) {
    return "She has been back in the aviary since {calendar.date_of(last.number + 1)}."
  }

  "She came through the winter in the aviary."
}

pub const places_named: [(Place, Str); 4] = [
  (:meadow, "Meadow"),
  (:hedgerow, "Hedgerow"),
  (:riverbank, "Riverbank"),
  (:shelf, "Your shelf"),
]

// The last line of the notebook.
pub fn closing_account(visit: Visit, is_free: Bool) -> Text {
  if not is_free { return "She's on her perch, and the door is shut." }
  visits = ending.recent_visits(visit.nights)
  if visits > 0 {
    return "She came to the shelf on {visits} of the last {nights_judged} nights."
  }

  last_visit = visit.nights.find_last_where(night => night.trip_to_shelf() is not none)
    else panic("she always comes to the shelf on her first night")
  "Nothing has touched the shelf since {calendar.date_of(last_visit + 1)}."
}
