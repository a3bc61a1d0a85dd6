// A stretch is the nights that one press of "Keep this up" spends, all on the same plan.
import ../words/advice { Advice }
import ./notebook { Notebook }
import ./plan { Plan }
import ./season { Move, Season }

const most_nights = 5

// How many nights a stretch would last if it began tonight. That's 0 if tonight can't be spent.
internal fn length_of(season: Season, plan: Plan) -> Size {
  spec last = after(season, plan, result)
  claim terminates
  claim result <= 5 and (result == 0) == (season.nights.size >= 40 or season.owl.body.weight < 225)

  // They're all autumn nights of your own, on that plan.
  claim last.nights.size == season.nights.size + result
  claim every night in last.nights[season.nights.size..] {
    night.plan == plan and not night.is_neighbors and night.number <= 40
  }

  // It never runs on past news or a warning, and it ends early only for those, or at the frost.
  claim every count in 1..result { not stops_after(season, plan, count) }
  claim if 0 < result < 5 { stops_after(season, plan, result) or last.nights.size == 40 }

  // No light morning goes by unseen, and the first comes while the player still has a choice.
  claim every i in season.nights.size..last.nights.size - 1 { last.nights[i].weight >= 260 }
  claim if season.owl.body.weight >= 260 { last.owl.body.weight >= 225 }

  // The player misses no advice. On a morning that goes by unseen, the warden would only have said
  // what she said before the press, or encouraged them.
  claim every count in 1..result { is_nothing_new(season, plan, count) }

  move = Move.spend_night(plan)
  var ahead = copy season, count: Size = 0
  while count < most_nights and ahead.allows(move) {
    invariant identical(ahead, after(season, plan, count))
    invariant ahead.nights.size == season.nights.size + count
    invariant every night in ahead.nights[season.nights.size..] {
      night.plan == plan and not night.is_neighbors and night.number <= 40 and night.weight >= 260
    }

    // The loop comes round again only after a quiet night.
    invariant every earlier in 1..=count { not stops_after(season, plan, earlier) }
    invariant every earlier in 0..=count { is_nothing_new(season, plan, earlier) }
    decreases most_nights - count

    dusk = Notebook(ahead)
    ahead.play(move)
    count += 1

    // A warning mustn't go by unseen, even if she was already too light the day before.
    morning = Notebook(ahead)
    proof stops_for_news(season, plan, count)
    if morning.warning is not none or brings_news(dusk, morning) { break }
  }

  count
}

// This has only the notebook to go by, so the night on which a stretch ends gives nothing away.
fn brings_news(dusk: Notebook, morning: Notebook) -> Bool {
  morning.manner() != dusk.manner()
    or morning.best_drill != dusk.best_drill
    or (morning.can_open_door and not dusk.can_open_door)
    or (morning.can_step_away and not dusk.can_step_away)
    or advice.has_changed(dusk, morning)
}

// The season once that many nights have been spent on the plan, one at a time.
spec fn after(season: Season, plan: Plan, count: Int) -> Season {
  if count <= 0 { season } else { played(after(season, plan, count - 1), :spend_night(plan)) }
}

fn played(season: Season, move: Move) -> Season {
  var next = season
  next.play(move)
  next
}

spec fn stops_after(season: Season, plan: Plan, count: Int) -> Bool {
  dusk = Notebook(after(season, plan, count - 1))
  morning = Notebook(after(season, plan, count))
  after(season, plan, count).owl.body.weight < 260
    or (dusk.manner(), dusk.best_drill) != (morning.manner(), morning.best_drill)
    or (dusk.can_open_door, morning.can_open_door) == (false, true)
    or (dusk.can_step_away, morning.can_step_away) == (false, true)
    or (is_instruction(advice_after(season, plan, count))
      and advice_after(season, plan, count) != advice_after(season, plan, count - 1))
}

spec fn advice_after(season: Season, plan: Plan, count: Int) -> Advice? {
  opaque

  advice.advice_for(Notebook(after(season, plan, count)))
}

spec fn is_nothing_new(season: Season, plan: Plan, count: Int) -> Bool {
  tip = advice_after(season, plan, count)
  not is_instruction(tip) or tip == advice_after(season, plan, 0)
}

spec fn is_instruction(tip: Advice?) -> Bool {
  tip is not none | some(:carry_on | :be_patient | :good_sign)
}

proof fn stops_for_news(season: Season, plan: Plan, count: Int) {
  spec dusk = Notebook(after(season, plan, count - 1))
  spec morning = Notebook(after(season, plan, count))
  claim if brings_news(dusk, morning) returns is_news {
    stops_after(season, plan, count) == (morning.warning is not none or is_news)
  }
}
