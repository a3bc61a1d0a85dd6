import ../rules/moves { lessons }
import ../rules/notebook { Notebook }
import ../rules/season

// The morning on which she's first ready for crickets, if you go behind the screen after that many
// nights.
fn lure_mastered_after(seed: Int, nature: Nature, nights_in_sight: Size) -> Int {
  moves = lessons(nights_in_sight, 4, :openly, :lure) + lessons(10, 3, :screened, :lure)
  for count in 0..=moves.size {
    if Notebook(season.replay(seed, moves[..count], nature: nature)).best_drill != some(:lure) {
      return count
    }
  }

  panic("she never mastered the lure")
}

test "the signs' counts are true of four nights in plain sight and then the screen" (seed: u16) {
  expect 6 <= lure_mastered_after(seed, :steady, 4) <= 8
  expect lure_mastered_after(seed, :slow, 4) > 9
  expect 5 <= lure_mastered_after(seed, :quick, 4) <= 6
}

test "a steady owlet passes for a quick one if you go behind the screen on night 3" {
  expect 5 <= lure_mastered_after(4, :steady, 2) <= 6
}
