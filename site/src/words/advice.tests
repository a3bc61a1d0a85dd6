import ../rules/moves { nights, raised }
import ../rules/nature { Nature }
import ../rules/plan { Approach, Plan }
import ../rules/season { Move, Season }
import ../rules/volunteers

// The smallest change to last night's plan that follows the advice.
fn heeding(advice: Advice, plan: Plan) -> Plan {
  fewer = Plan { ..plan, ration: max(plan.ration - 1, 0) }
  match advice {
    :hand_feed => Plan { ration: 4, approach: :openly, drill: :lure }
    :feed_up => Plan { ..plan, ration: min(plan.ration + 1, 4) }
    :step_back => Plan { ..plan, approach: :screened }
    :try_lure => Plan { ..plan, drill: :lure }
    :try_crickets => Plan { ..plan, drill: :crickets }
    :try_live_mice => Plan { ..fewer, drill: :live_mouse }
    :too_full | :cut_back => fewer
    :let_her_forget | :still_fond => Plan { ..plan, approach: :unseen }
    :first_flight => Plan { ration: 2, approach: :unseen }
    :keep_a_mouse | :one_will_do => Plan { ..plan, ration: 1 }
    else => plan
  }
}

type Pace = single_nights | presses

// The neighbor is asked for whatever was last put out, since she says nothing about that.
fn obedient_season(seed: Int, nature: Nature, pace: Pace) -> Notebook {
  var season = Season(seed, nature: nature), plan = Plan { ration: 0, approach: :unseen }
  loop {
    known = Notebook(season)
    if known.is_spring() { return known }
    move: Move = match advice_for(known) {
      none => if known.warning is not none { :bring_back } else { :step_away(plan.ration) }
      some(:open_door | :running_late) => :open_door
      some(:let_go) => :step_away(plan.ration)
      some(advice) => {
        plan = heeding(advice, plan)
        :spend_night(plan)
      }
    }

    expect season.allows(move)
    if pace == :presses and move is :spend_night(_) {
      volunteers.keep_up(edit season, plan)
    } else {
      season.play(move)
    }
  }
}

fn expect_obedience_to_pay(pace: Pace) {
  for nature in Nature.all {
    seasons = List.filled_by(300, seed => obedient_season(seed, nature, pace))
    expect seasons.count(known => known.spring_visit?.ending == some(:wild)) >= 270
    expect seasons.all(
      known => known.spring_visit is some(visit)
        and visit.nights.all(night => night.weight >= 260 and night.plan.ration >= 1)
    )
  }
}

test "a player who does just as the warden says is never warned, and nearly always succeeds" {
  set_time_limit(120s)
  expect_obedience_to_pay(:single_nights)
}

test "so does one who spends every night by keeping a plan up" {
  set_time_limit(120s)
  expect_obedience_to_pay(:presses)
}

test "the warden never names a nature" (advice: Advice, nature: Nature) {
  expect not advice.words.lower_ascii().contains(nature.name)
}

test "the warden has something to say on any autumn evening" (
  seed: u16,
  nature: Nature,
  moves: List<Move>,
) {
  var season = Season(seed, nature: nature)
  for _ in 0..11 {
    season.play(:spend_night(Plan { ration: 4, approach: :openly }))
  }

  for move in moves {
    season.play(move)
    known = Notebook(season)
    expect (advice_for(known) is none) == (known.is_winter() or known.warning is not none)
  }
}

// The player goes their own way once she's free, keeping up each habit for a week.
test "an owl who is left on the warden's word that she's done with us never ends tame" (
  seed: u16,
  nature: Nature,
  habits: [Approach; 3],
) {
  var played = season.replay(seed, raised(), nature: nature)
  for night in 0..20 {
    played.play(:spend_night(Plan { ration: 1, approach: habits[night / 7] }))
    if advice_for(Notebook(played)) != :let_go { continue }
    var left = copy played
    left.play(:step_away(2))
    expect volunteers.real_owl(played).memory.fondness < 40
    expect Notebook(left).spring_visit?.ending != some(:tame)
  }
}

test "a night in plain sight counts against you only if she hasn't been seen since" {
  // She's last seen on night 32.
  for (open_night, tip) in [(32, Advice.let_go), (33, Advice.still_fond), (37, Advice.still_fond)] {
    moves = raised() + nights(open_night - 21, 1, :unseen) + nights(1, 1, :openly)
    known = Notebook(season.replay(4, moves + nights(37 - open_night, 1, :unseen)))
    expect known.untouched_streak == 5 and advice_for(known) == tip and tip.is_unasked()
  }
}
