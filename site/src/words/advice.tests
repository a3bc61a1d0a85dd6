import ../rules/plan { Plan, Ration }
import ../rules/season { Move, Season }

// The smallest change to last night's plan that follows the advice.
fn heeding(advice: Advice, plan: Plan) -> Plan {
  fewer = Plan { ..plan, ration: max(plan.ration - 1, 0) }
  match advice {
    :hand_feed => Plan { ..plan, ration: 4, approach: :openly }
    :feed_up => Plan { ..plan, ration: min(plan.ration + 1, 4) }
    :step_back => Plan { ..plan, approach: :screened }
    :try_lure => Plan { ..plan, drill: :lure }
    :try_crickets => Plan { ..plan, drill: :crickets }
    :try_live_mice => Plan { ..fewer, drill: :live_mouse }
    :too_full | :cut_back => fewer
    :let_her_forget => Plan { ..plan, approach: :unseen }
    :first_flight => Plan { ration: 2, approach: :unseen }
    :keep_a_mouse => Plan { ..plan, ration: 1 }
    else => plan
  }
}

fn obedient_season(seed: Int) -> Notebook {
  var season = Season(seed), plan = Plan { ration: 0, approach: :unseen }
  loop {
    known = Notebook(season)
    if known.is_spring() { return known }
    move: Move = match advice_for(known) {
      none => if known.warning is not none { :bring_back } else { :step_away(1) }
      some(:open_door | :running_late) => :open_door
      some(:let_go) => :step_away(1)
      some(advice) => {
        plan = heeding(advice, plan)
        :spend_night(plan)
      }
    }

    expect season.allows(move)
    season.play(move)
  }
}

test "a player who does just as the warden says is never warned, and nearly always succeeds" {
  seasons = List.filled_by(40, seed => obedient_season(seed))
  expect seasons.count(known => known.spring_visit?.ending == some(:wild)) >= 36
  expect seasons.all(
    known => known.spring_visit is some(visit) and visit.nights.all(night => night.weight >= 260)
  )
}

test "the warden has something to say on any autumn evening" (seed: u16, moves: List<Move>) {
  var season = Season(seed)
  for _ in 0..11 {
    season.play(:spend_night(Plan { ration: 4, approach: :openly }))
  }

  for move in moves {
    season.play(move)
    known = Notebook(season)
    expect (advice_for(known) is none) == (known.is_winter() or known.warning is not none)
  }
}
