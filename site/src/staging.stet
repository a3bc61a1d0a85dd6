// What the picture shows at dusk, while the player makes a plan, and on the spring morning.
import ./art/aviary
import ./art/bird { Pose }
import ./art/land
import ./art/paint { Point }
import ./art/scene { Scene }
import ./art/sky { Sky }
import ./art/volunteer
import ./rules/calendar
import ./rules/ending { Ending }
import ./rules/notebook { Manner, Notebook }
import ./rules/plan { Plan, aviary_winter_ration }

pub fn at_dusk(known: Notebook, plan: Plan, pointer: Point, seconds: F64) -> Scene {
  is_winter = known.is_winter()
  var owls = List<Pose>()
  if resting_place(known) is some(at) {
    down = down_on(known.tonight())
    attention = max(down, attention_of(known.manner()))
    owls.push(Pose {
      at,
      down,
      gaze: gaze_of(at, pointer, attention, seconds),
      drowsiness: if known.warning is not none { 0.6 } else { 0.0 },
    })
  }

  Scene {
    sky: sky_on(known.tonight(), known.forecast),
    owls,
    mice: if is_winter and not known.is_free { aviary_winter_ration } else { plan.ration },
    approach: if is_winter { :unseen } else { plan.approach },
    drill: if is_winter { none } else { plan.drill },
  }
}

pub fn in_spring(known: Notebook, found: Ending, pointer: Point, seconds: F64) -> Scene {
  (at, scale, attention) = match found {
    :wild => (land.oak_branch, 0.62, 0.0)
    :lodger => (aviary.shelf, 1.0, 0.3)
    :tame => (volunteer.top_of_hat, 0.9, 1.0)
    :second_chance => (aviary.perch, 1.0, 0.0)
    :resident => (aviary.perch, 1.0, 1.0)
  }

  var owls: List<Pose> = [Pose { at, scale, gaze: gaze_of(at, pointer, attention, seconds) }]
  if found == :wild {
    owls.push(Pose { at: land.oak_hollow, scale: 0.42, gaze: Point { x: -0.8, y: 0.1 } })
  }

  Scene {
    sky: Sky { time_of_year: :spring, weather: :clear, night: known.tonight() },
    owls,
    mice: known.entries.last()?.mice_left() else 0,
    approach: :openly,
  }
}

// Once she has flown she's out of sight, unless she's too weak to leave the shelf.
pub fn resting_place(known: Notebook) -> Point? {
  has_flown = known.is_free and known.entries.last()?.home == some(:fields)
  if not has_flown { return aviary.perch }
  if known.warning is not none { aviary.shelf } else { none }
}

pub fn sky_on(night: Int, weather: calendar.Weather) -> Sky {
  Sky { time_of_year: if calendar.is_winter(night) { :winter } else { :autumn }, weather, night }
}

// She loses the last of her down on the night that she can fly.
pub fn down_on(night: Int) -> F64 {
  max(0.0, 1.0 - F64(night - 1) / F64(calendar.fledging_night - 1))
}

// The pointer stands for you, so the fonder she is, the more closely she follows it.
table attention_of(manner: Manner) -> F64 {
  :wary      => 0.0
  :watchful  => 0.6
  :expectant => 0.9
  :devoted   => 1.0
}

// With no attention to spare for the pointer, she looks out at the fields.
fn gaze_of(feet: Point, pointer: Point, attention: F64, seconds: F64) -> Point {
  fields = Point { x: 0.55 + 0.45 * (seconds * 0.5).sin(), y: 0.3 * (seconds * 0.31).cos() }
  you = Point {
    x: ((pointer.x - feet.x) / 220.0).clamp(-1.0, 1.0),
    y: ((pointer.y - feet.y + 120.0) / 180.0).clamp(-1.0, 1.0),
  }

  fields.toward(you, attention)
}
