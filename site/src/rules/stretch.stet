// A stretch is the nights that one press of "Keep this up" spends, all on the same plan.
import ./notebook { Notebook }
import ./plan { Plan }
import ./season { Move, Season }

const most_nights = 5

// How many nights a stretch would last if it began tonight. That's 0 if tonight can't be spent.
internal fn length_of(season: Season, plan: Plan) -> Size {
  move = Move.spend_night(plan)
  var ahead = copy season, count: Size = 0
  while count < most_nights and ahead.allows(move) {
    dusk = Notebook(ahead)
    ahead.play(move)
    count += 1

    // A warning mustn't go by unseen, even if she was already too light the day before.
    morning = Notebook(ahead)
    if morning.warning is not none or brings_news(dusk, morning) { break }
  }

  count
}

// This has only the notebook to go by, so the night on which a stretch ends gives nothing away.
fn brings_news(dusk: Notebook, morning: Notebook) -> Bool {
  morning.manner() != dusk.manner()
    or morning.best_drill != dusk.best_drill
    or (morning.can_open_door and not dusk.can_open_door)
    or (morning.can_step_away and not dusk.can_step_away)
}
