// The game in progress, which is kept in the browser.
import json { Json }
import storage

import ./rules/notebook
import ./rules/plan { Plan }
import ./rules/season { Move }

// There's no seed until the player has taken her in.
data Saved { seed: Int? = none, moves: List<Move> = [] }
Saved is Json

const first_plan = Plan { ration: 4, approach: :openly }

live saved = storage.slot("owl", Saved {}, on.outside_change: @chosen = none)

// What the player has picked for tonight, if they've changed anything since last night.
var chosen: Plan? = none

pub live has_begun = @saved.value.seed is not none
pub live now = season.replay(@saved.value.seed else 0, @saved.value.moves)
pub live entries = notebook.entries_of(@now)

// There's no practice once she's free.
pub live tonight = {
  wanted = @chosen else @entries.last()?.plan else first_plan
  if @now.is_free { Plan { ..wanted, drill: none } } else { wanted }
}

pub fn choose(plan: Plan) { @chosen = plan }

pub fn begin() {
  @saved.set(Saved { seed: Random.below(1_000_000) })
  @chosen = none
}

pub fn play(move: Move) {
  if not @now.allows(move) { return }
  @saved.change(it => it.moves.push(copy move))
}
