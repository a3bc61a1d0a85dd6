import ../rules/ending
import ../rules/plan { Plan, Ration }
import ../rules/season { Move }

// The smallest change to last night's plan that follows the advice.
fn heeding(advice: Advice, plan: Plan) -> Plan {
  fewer = Plan { ..plan, ration: max(plan.ration - 1, 0) }
  match advice {
    :hand_feed => Plan { ..plan, ration: 4, approach: :openly }
    :feed_up => Plan { ..plan, ration: min(plan.ration + 1, 4) }
    :step_back => Plan { ..plan, approach: :screened }
    :try_lure => Plan { ..plan, drill: :lure }
    :try_crickets => Plan { ..plan, drill: :crickets }
    :try_live_mice => Plan { ..fewer, drill: :live_mouse }
    :too_full | :cut_back => fewer
    :let_her_forget => Plan { ..plan, approach: :unseen }
    :first_flight => Plan { ration: 2, approach: :unseen }
    :keep_a_mouse => Plan { ..plan, ration: 1 }
    else => plan
  }
}

fn obedient_season(seed: Int) -> Season {
  var season = Season(seed), plan = Plan { ration: 0, approach: :unseen }
  while not season.is_spring() {
    move: Move = match advice_for(season) {
      none => if season.is_underweight() { :bring_back } else { :step_away(1) }
      some(:open_door | :running_late) => :open_door
      some(:let_go) => :step_away(1)
      some(advice) => {
        plan = heeding(advice, plan)
        :spend_night(plan)
      }
    }

    expect season.allows(move)
    season.play(move)
  }

  season
}

test "a player who does just as the warden says is never warned, and nearly always succeeds" {
  seasons = List.filled_by(40, seed => obedient_season(seed))
  expect seasons.count(season => ending.ending_of(season) == :wild) >= 36
  expect seasons.all(season => season.nights.all(night => night.weight >= 260))
}

test "the warden has something to say on any autumn evening" (seed: u16, moves: List<Move>) {
  var season = Season(seed)
  for _ in 0..11 {
    season.play(:spend_night(Plan { ration: 4, approach: :openly }))
  }

  for move in moves {
    season.play(move)
    expect (advice_for(season) is none) == (season.is_winter() or season.is_underweight())
  }
}
