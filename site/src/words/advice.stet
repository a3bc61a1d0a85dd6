// The warden's advice. She knows no more than the notebook does.
import ../rules/notebook { Entry, Notebook }
import ../rules/season

// The warden would like her above the first weight, and thinks that she can spare a mouse above the
// second.
const thin_weight = 295
const plump_weight = 325

// A later release than this leaves too little of the autumn to learn the fields in.
const last_good_release = 30

// Most owlets need this many nights of hand-feeding, and don't yet wait for you by the end of them.
const nights_to_settle = 4

// Until this night is over, she daren't eat enough with nobody there.
const nights_to_find_nerve = 6

pub table Advice | words: Str {
  hand_feed      | "She's thin and frightened, and won't feed herself yet. Let her see you, put out four mice, and bring the lure."
  feed_up        | "She's lighter than I'd like. Put out one more mouse if there's room, before you ask more of her."
  step_back      | "She's settled enough to take food from a glove. Get behind the screen, so that she sees less of your face."
  try_lure       | "She'll never be too young to chase something. Try the lure."
  try_crickets   | "A barn owl hunts by ear, and crickets are what she needs now."
  try_live_mice  | "Give her live mice. What she catches is dinner, so the shelf can hold one fewer."
  too_full       | "She won't practice on a full stomach. One mouse fewer, perhaps?"
  let_her_forget | "She's waiting for you. That's sweet, and out there it could kill her. Keep away."
  carry_on       | "That's the way. Hungry enough to try, and fed well enough to fail."
  open_door      | "There's nothing more that she can learn in here. Open the door."
  running_late   | "The frost isn't far off, and she needs time to learn the fields. It's now or next year."
  first_flight   | "The fields are harder than any tub. Keep two mice out for her, and keep out of sight."
  cut_back       | "She's a good weight. Make the shelf a little less worth the flight."
  keep_a_mouse   | "Leave one mouse out. A bare shelf tells you nothing, and catches nobody who falls."
  be_patient     | "Every miss teaches her the ground. Expect her back on wet nights, and hold your nerve."
  good_sign      | "Nothing taken. It feels like being jilted, I know. It's the best news there is."
  one_will_do    | "Nothing taken! One mouse will do from now on. Any more would only tempt her back."
  let_go         | "All these nights, and not so much as a look. I think that she's done with us."
  still_fond     | "She's leaving the shelf alone, but she may still be fond of you. Keep away."
}

// The warden speaks up at the turning points, and leaves the pace to you unless you ask.
pub fn Advice.is_unasked(self) -> Bool {
  self is :hand_feed | :step_back | :try_lure | :running_late | :first_flight | :good_sign
    | :one_will_do | :let_go | :still_fond
}

// Whether she has something to say this morning that she didn't say at dusk, other than to cheer
// you on.
pub fn has_changed(dusk: Notebook, morning: Notebook) -> Bool {
  tip = advice_for(morning) else return false
  tip is not :carry_on | :be_patient | :good_sign and advice_for(dusk) != tip
}

// There's none in winter, or beside a warning, which says enough.
pub fn advice_for(known: Notebook) -> Advice? {
  claim if result == :let_go { not known.may_be_fond() }

  if known.is_winter() or known.warning is not none { return none }
  last = known.entries.last() else return :hand_feed
  if known.is_free { when_free(last, known) } else { in_aviary(last, known) }
}

fn in_aviary(last: Entry, known: Notebook) -> Advice {
  seen = last.sighting else panic("she's always seen in the aviary")
  is_settled = last.night >= nights_to_settle or seen.manner.is_fond()
  if seen.weight < thin_weight {
    return if is_settled { :feed_up } else { :hand_feed }
  }

  if is_settled and last.plan.approach == :openly { return :step_back }

  can_leave = known.can_open_door
  if can_leave and last.night >= last_good_release { return :running_late }
  drill = known.best_drill else return if can_leave { :open_door } else { :carry_on }
  if last.plan.drill != some(drill) {
    return match drill {
      :lure => :try_lure
      :crickets => :try_crickets
      :live_mouse => :try_live_mice
    }
  }

  // She stops practicing as soon as she's full. But the last mouse stays, since some owls go
  // looking for you at a bare shelf.
  if last.plan.ration > 1 and last.trip_to(:practice) is none { return :too_full }
  enough = if drill == :live_mouse { 1 } else { 2 }
  if last.plan.ration > enough and seen.weight > plump_weight { return :too_full }

  // Staying away costs her a pounce a night, which a slow learner can't spare. So it's for an owl
  // who is very fond of you, or who won't easily forget.
  is_too_fond =
    seen.manner == :devoted or (seen.manner.is_fond() and took_to_you_at_once(known.entries))
  if is_too_fond and last.night >= nights_to_find_nerve and last.plan.approach != :unseen {
    return :let_her_forget
  }

  :carry_on
}

fn took_to_you_at_once(entries: [Entry]) -> Bool {
  entries.any(
    entry => entry.night <= nights_to_settle
      and entry.sighting is some(seen)
      and seen.manner.is_fond()
  )
}

fn when_free(last: Entry, known: Notebook) -> Advice {
  untouched_streak = known.untouched_streak
  if last.home != :fields { return :first_flight }
  if untouched_streak > 0 and last.plan.ration > 1 { return :one_will_do }
  if untouched_streak >= season.nights_to_be_sure {
    return if known.may_be_fond() { :still_fond } else { :let_go }
  }

  if untouched_streak > 0 { return :good_sign }
  if last.plan.ration == 0 { return :keep_a_mouse }

  seen = last.sighting else panic("a stocked shelf that wasn't untouched was visited")
  if seen.weight < thin_weight { return :feed_up }
  if seen.weight > plump_weight and last.plan.ration > 1 { return :cut_back }
  if seen.manner.is_fond() and last.plan.approach != :unseen { return :let_her_forget }

  :be_patient
}
