// A night's entry, in the volunteer's words.
import ../rules/notebook { Entry, Manner }
import ../rules/plan { Approach, Drill }
import ../rules/prey { Prey }
import ../rules/trip { Trip }

table whereabouts(approach: Approach) -> Str {
  :openly   => "in plain sight"
  :screened => "from behind a screen"
  :unseen   => "and stayed away"
}

pub fn plan_of(entry: Entry) -> Text {
  if entry.home == :care_room { return "Nursed her." }
  mice = entry.plan.ration.with_noun("mouse", "mice")
  if entry.is_neighbors { return "The neighbor put out {mice}." }
  "Put out {mice} {whereabouts(entry.plan.approach)}."
}

pub fn account_of(entry: Entry) -> Text {
  if entry.home == :care_room {
    return "She spent the night indoors, and took {entry.mice_taken()} mice from your hand."
  }

  at_shelf = shelf_sentence(entry)
  drill = entry.plan.drill else return at_shelf
  if entry.home == :fields { return at_shelf }
  "{at_shelf} {practice_sentence(drill, entry.trip_to(:practice))}"
}

pub fn dated_account_of(entry: Entry) -> Text {
  account = account_of(entry)
  "On night {entry.night}, {account[..1].lower_ascii()}{account[1..]}"
}

fn shelf_sentence(entry: Entry) -> Text {
  trip = entry.trip_to(:shelf) else {
    if entry.plan.ration == 0 { return "She didn't come to the bare shelf." }
    return "The shelf was untouched."
  }

  if trip.tries == 0 { return "She came to the shelf, and found it bare." }
  if trip.catches == 0 {
    return "She stared at the shelf, but didn't dare take anything."
  }

  if trip.catches < trip.tries { return "She took {trip.catches} of the {trip.tries} mice." }
  match trip.tries {
    1 => "She took the mouse."
    2 => "She took both mice."
    else => "She took all {trip.tries} mice."
  }
}

table quarry(drill: Drill) -> Str {
  :lure       => "the lure"
  :crickets   => "the crickets"
  :live_mouse => "the live mice"
}

fn practice_sentence(drill: Drill, practice: Trip?) -> Text {
  trip = practice else return "She wasn't hungry enough to bother with {quarry(drill)}."
  outcome = if trip.catches == 0 {
    "and missed"
  } else if trip.catches == trip.tries {
    "without a miss"
  } else {
    "and scored {times(trip.catches)}"
  }

  "She pounced {times(trip.tries)} at {quarry(drill)}, {outcome}."
}

fn times(count: Int) -> Text {
  match count {
    1 => "once"
    2 => "twice"
    else => "{count} times"
  }
}

pub table manner_in_words(manner: Manner) -> Str {
  :wary      => "Keeps her distance"
  :watchful  => "Watches you"
  :expectant => "Waits for you"
  :devoted   => "Calls out for you"
}

pub table progress_in_words(best_drill: Drill?) -> Str {
  some(:lure)       => "A beginner"
  some(:crickets)   => "Ready for crickets"
  some(:live_mouse) => "Ready for live mice"
  none              => "Ready for the fields"
}

// Such as "2 white mice, 1 shrew."
pub fn contents_of(meals: [Prey]) -> Text {
  var parts = List<Text>()
  for prey in Prey.all {
    count = meals.count(meal => meal == prey)
    if count > 0 { parts.push(count.with_noun(prey.label, prey.plural)) }
  }

  parts.join(", ") + "."
}

pub fn meaning_of(meals: [Prey]) -> Str {
  if meals.all(meal => meal.is_wild) { return "None of this came from you." }
  if meals.any(meal => meal.is_wild) { return "Some of this came from the fields." }
  if meals.all(meal => meal == :white_mouse) { return "She didn't catch any of this." }
  "She's catching things in practice."
}
