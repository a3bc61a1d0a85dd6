import ../words/advice
import ../words/diary
import ./moves { nights, owlet_of, raised }
import ./volunteers { Volunteer, play_out }

pub fn played(seed: Int, moves: [Move], owlet: Owlet? = none) -> Saved {
  var saved = Saved { seed, owlet }
  saved.take_fingerprint()
  for move in moves { saved.add_move(move) }
  saved
}

fn opened(saved: Saved) -> Notebook? {
  read(json.encode(saved)).map(found => Notebook(found.season()))
}

test "a save opens just when its seed and moves still give the same notebook" (
  volunteer: Volunteer,
  seed: u16,
  nature: Nature?,
  other_seed: Int,
  length: u8,
  at: u8,
  other_move: Move,
) {
  whole = play_out(volunteer, seed)
  moves = whole[..1 + Int(length) % whole.size]
  saved = played(seed, moves, owlet: nature.map(owlet_of))
  seen = Notebook(season.replay(seed, moves, nature: nature else :steady))
  expect opened(saved) == seen

  i = Int(at) % moves.size
  for changed in [
    Saved { ..saved, seed: other_seed },
    Saved { ..saved, moves: moves[..i] + moves[i + 1..] },
    Saved { ..saved, moves: moves[..i] + [other_move] + moves[i + 1..] },
  ] {
    expect opened(changed) == if Notebook(changed.season()) == seen { some(seen) } else { none }
  }
}

test "a save with no fingerprint opens unchecked, and is checked from its next move on" {
  var saved = read(`{"seed":8,"moves":[{"spend_night":{"ration":4,"approach":"openly"}}]}`)
    else panic("it didn't open")
  expect saved.season().nights.size == 1 and opened(Saved { ..saved, moves: [] }) is not none

  saved.add_move(saved.moves[0])
  expect opened(saved) is not none and opened(Saved { ..saved, moves: [] }) is none
}

test "a save with no fingerprint is lost for a wait with no mice, unless she was in the aviary" {
  for (seed, moves, does_open) in [
    // She was left before the frost, after a warning in winter, and in the aviary.
    (8, raised() + nights(17, 1, :unseen), false),
    (16, raised() + nights(20, 3, :unseen) + [:step_away(1)], false),
    (1, nights(39, 4, :openly) + nights(1, 0, :openly), true),
  ] {
    expect opened(Saved { seed, moves: moves + [:step_away(1)] }) is not none
    bare = opened(Saved { seed, moves: moves + [:step_away(0)] })
    expect bare?.is_spring() == if does_open { some(true) } else { none }
  }
}

// If this fails, players will lose the seasons that they have in progress. That's allowed for a
// change of the rules, but it shouldn't happen by accident, as it would if a field were renamed.
test "a whole season has the fingerprint that it had in the last release" {
  expect played(3, play_out(:careful, 3)).fingerprint == "15a37166a5282a72"
  expect played(3, play_out(:careful, 3), owlet: owlet_of(:clingy)).fingerprint
    == "6582786bd2439d8a"
}

test "a save never opens with another owlet, even before she has given herself away" (
  nature: Nature,
  other: Nature,
) {
  saved = Saved(4, owlet_of(nature))
  expect opened(saved) is not none and opened(Saved { ..saved, owlet: none }) is none
  changed = Saved { ..saved, owlet: Owlet { ..owlet_of(nature), nature: other } }
  expect (opened(changed) is none) == (other != nature)
}

test "a save never opens with the neighbor's nights as yours" {
  // The last three nights of autumn are the same, whoever puts the mouse out.
  autumn = raised() + nights(17, 1, :unseen)
  saved = played(8, autumn + [:step_away(1)], owlet: owlet_of(:steady))
  changed = Saved { ..saved, moves: autumn + nights(3, 1, :unseen) + [:step_away(1)] }
  expect Notebook(changed.season()).fingerprint() == Notebook(saved.season()).fingerprint()
  expect opened(saved) is not none and opened(changed) is none
}

// A player who spends the nights one at a time, reading the page each morning.
fn kept_up_by_hand(start: Saved, plan: Plan) -> Saved {
  var saved = start
  for _ in 0..5 {
    evening = Notebook(saved.season())
    if evening.tonight() > 40 or evening.is_critical { break }
    saved.add_move(:spend_night(plan))
    morning = Notebook(saved.season())
    if morning.warning is not none or readings_in(morning) != readings_in(evening) { break }
    if offers_in(morning).any(offer => not offers_in(evening).has(offer)) { break }
    if advice_in(morning) != advice_in(evening) and not is_encouraging(advice_in(morning)) { break }
  }

  saved
}

fn readings_in(known: Notebook) -> List<Text> {
  var readings: List<Text> = [diary.manner_in_words(known.manner())]
  if not known.is_free { readings.push(diary.progress_in_words(known.best_drill)) }
  readings
}

fn advice_in(known: Notebook) -> Text { advice.advice_for(known)?.words else "" }

fn is_encouraging(words: Str) -> Bool {
  ["That's the way", "Every miss teaches her", "It feels like being jilted"].any(
    phrase => words.contains(phrase)
  )
}

fn offers_in(known: Notebook) -> List<Text> {
  var offers = List<Text>()
  if known.can_open_door { offers.push("Open the door") }
  if known.can_step_away { offers.push("Leave her until spring") }
  offers
}

test "keeping a plan up leaves the save that its nights would leave one at a time" (
  volunteer: Volunteer,
  seed: u16,
  nature: Nature?,
  length: u8,
  plans: [Plan; 3],
) {
  whole = play_out(volunteer, seed)
  var saved = Saved { seed, moves: whole[..Int(length) % whole.size], owlet: nature.map(owlet_of) }
  for plan in plans {
    expected = kept_up_by_hand(saved, plan)
    nights_due = expected.moves.size - saved.moves.size
    expect saved.keep_up(plan) == nights_due and saved == expected
    expect opened(saved) == Notebook(expected.season())
  }
}

test "nothing is kept up in a save that has been erased" {
  var saved = Saved.empty()
  expect saved.keep_up(Plan { ration: 4, approach: :openly }) == 0 and saved == Saved.empty()
}
