// The texts that an earlier release really saved.
import json

import ../rules/moves { nights, raised }
import ../rules/season { Move }

// Seed 4 as the release before natures saved it, with the fingerprint that it gave.
fn old_save(moves: List<Move>, fingerprint: Str) -> Text {
  json.fill(`{"seed":4,"moves":?,"opened_pellets":[],"fingerprint":?}`, moves, fingerprint)
}

pub fn old_save_on_night_21() -> Text { old_save(raised()[..20], "d7d5b907f70cf7c8") }

pub fn old_save_in_spring() -> Text {
  old_save(raised() + nights(20, 1, :unseen) + [:step_away(1)], "0854fc1a125946ef")
}
