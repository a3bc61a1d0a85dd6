// Volunteers who play a whole season, each in one way, from nothing but what the page would show.
import ./notebook { Notebook }
import ./owl { Owl }
import ./plan { Approach, Drill, Plan }
import ./season { Move, Season }
import ./stretch

pub type Volunteer = careful | doting | generous | hasty | untaught | jailer

pub fn play_out(volunteer: Volunteer, seed: Int) -> List<Move> {
  var season = Season(seed), moves = List<Move>()
  while not season.is_spring() {
    move = next_move(volunteer, season)
    expect season.allows(move)
    season.play(move)
    moves.push(move)
  }

  moves
}

// The hidden owl, for a test outside this folder to compare the page with.
pub fn real_owl(season: Season) -> Owl { season.owl }

// One press of "Keep this up", without the cost of saving it.
pub fn keep_up(edit season: Season, plan: Plan) {
  for _ in 0..stretch.length_of(season, plan) { season.play(:spend_night(plan)) }
}

fn next_move(volunteer: Volunteer, season: Season) -> Move {
  if season.is_underweight() { return :bring_back }
  if season.allows(:step_away(1)) {
    return :step_away(if volunteer == :generous { 4 } else { 1 })
  }

  if season.tonight() >= release_night(volunteer) and season.allows(:open_door) {
    return :open_door
  }

  plan = careful_plan(season)
  :spend_night(match volunteer {
    :careful | :jailer => plan
    :doting => Plan { ..plan, approach: :openly }
    :generous => Plan { ..plan, ration: 4 }
    :hasty | :untaught => Plan { ..plan, drill: none }
  })
}

table release_night(volunteer: Volunteer) -> Int {
  :hasty  => 12
  :jailer => 99
  else    => 21
}

fn careful_plan(season: Season) -> Plan {
  night = season.tonight()
  weight = notebook.last_sighting(Notebook(season).entries)?.1.weight else 0
  is_thin = weight < 295
  if season.is_free {
    return Plan { ration: if is_thin { 3 } else if night < 25 { 2 } else { 1 }, approach: :unseen }
  }

  Plan {
    ration: if is_thin { 4 } else if night < 15 { 3 } else { 2 },
    approach: if night <= 4 { Approach.openly } else { Approach.screened },
    drill: if night <= 8 {
      Drill.lure
    } else if night <= 13 {
      Drill.crickets
    } else {
      Drill.live_mouse
    },
  }
}
