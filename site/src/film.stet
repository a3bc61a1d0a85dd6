// A night as the camera saw it. It's made from the notebook's entry, so it gives nothing away.
import math { pi }

import ./art/aviary
import ./art/bird { Pose }
import ./art/paint { Point, blend, ease }
import ./art/scene { Scene }
import ./art/sky { Sky }
import ./rules/calendar
import ./rules/notebook { Entry, Notebook }
import ./staging

// Night takes this many seconds to fall, and as many to lift.
const twilight = 0.5

pub table Spot | x: F64         | y: F64         | scale: F64 {
  perch        | aviary.perch.x | aviary.perch.y | 1.0
  shelf        | aviary.shelf.x | aviary.shelf.y | 1.0
  floor        | aviary.tub.x   | aviary.tub.y   | 0.95
  far_away     | 790.0          | 290.0          | 0.0
}

fn Spot.point(self) -> Point { Point { x: @x, y: @y } }

pub type Deed = fly(from: Spot) | gulp | pounce | sit

// One thing that she does, at `spot` or on her way there.
pub data Shot { deed: Deed, spot: Spot, seconds: F64 }

// All that the camera saw of one night.
pub data Reel { entry: Entry, shots: List<Shot> }

fn Reel.seconds(self) -> F64 { @shots.sum(shot => shot.seconds) }

// Several nights are run that many times as fast, so that they take about as long as one.
pub type Film = nights(List<Reel>) | time_lapse(from: Notebook, nights: Int, mice: Int)

// `before` is the notebook as it stood at the first dusk.
pub fn of_nights(before: Notebook, entries: [Entry]) -> Film {
  require not entries.is_empty()

  var start = match staging.resting_place(before) {
    none => Spot.far_away
    some(at) => if at == aviary.perch { Spot.perch } else { Spot.shelf }
  }

  var reels = List<Reel>()
  for entry in entries {
    shots = shots_of(entry, start)
    start = shots.last()?.spot else start
    reels.push(Reel { entry, shots })
  }

  :nights(reels)
}

fn shots_of(entry: Entry, start: Spot) -> List<Shot> {
  var shots: List<Shot> = [Shot { deed: :sit, spot: start, seconds: twilight }]
  for trip in entry.trips {
    spot = if trip.place == :shelf { Spot.shelf } else { Spot.floor }
    fly_to(edit shots, spot)
    if trip.place == :shelf {
      shots.push(Shot { deed: :sit, spot, seconds: if trip.catches == 0 { 0.8 } else { 0.1 } })
      shots += List.filled(trip.catches, Shot { deed: :gulp, spot, seconds: 0.25 })
    } else {
      shots += List.filled(trip.tries, Shot { deed: :pounce, spot, seconds: 0.35 })
    }
  }

  end = if entry.home != :fields {
    Spot.perch
  } else if entry.is_warning() {
    Spot.shelf
  } else {
    Spot.far_away
  }

  fly_to(edit shots, end)

  // A night on which nothing happens is given time to sink in.
  shots.push(Shot { deed: :sit, spot: end, seconds: if shots.size == 1 { 2.0 } else { twilight } })
  shots
}

fn fly_to(edit shots: List<Shot>, spot: Spot) {
  from = shots.last()?.spot else spot
  if from == spot { return }
  is_far = from == :far_away or spot == :far_away
  shots.push(Shot { deed: :fly(from), spot, seconds: if is_far { 1.2 } else { 0.5 } })
}

pub fn Film.seconds(self) -> F64 {
  match self {
    :nights(reels) => reels.sum(reel => reel.seconds()) / F64(reels.size)
    :time_lapse(_, nights, _) => 1.0 + F64(nights) / 40.0
  }
}

// The picture when the film has run for `elapsed` seconds.
pub fn Film.scene_at(self, elapsed: F64) -> Scene {
  darkness = ease(min(elapsed, @seconds() - elapsed) / twilight)
  match self {
    :nights(reels) => scene_among(reels, elapsed, darkness)
    :time_lapse(from, nights, mice) => {
      passed = (F64(nights) * elapsed / @seconds()).to_int_clamped(0, max(nights, 0))
      time_lapse_scene(from, from.tonight() + passed, mice, darkness)
    }
  }
}

// It stays dark from the first dusk to the last dawn, or the picture would flash.
fn scene_among(reels: [Reel], elapsed: F64, darkness: F64) -> Scene {
  var left = elapsed * F64(reels.size), at = 0
  while at < reels.size - 1 and left >= reels[at].seconds() {
    left -= reels[at].seconds()
    at += 1
  }

  reel = reels[at]
  Scene {
    ..night_scene(reel.entry, reel.shots, left, darkness),
    caption: if reels.size > 1 { "Night {reel.entry.night}" } else { "" },
  }
}

fn night_scene(entry: Entry, shots: [Shot], elapsed: F64, darkness: F64) -> Scene {
  var left = elapsed, mice = Int(entry.plan.ration), owls = List<Pose>()
  for i, shot in shots {
    share = (left / shot.seconds).clamp(0.0, 1.0)
    if shot.deed == :gulp and share > 0.5 { mice -= 1 }
    if left < shot.seconds or i == shots.size - 1 {
      owls.push(Pose { ..pose_in(shot, share), down: staging.down_on(entry.night) })
      break
    }

    left -= shot.seconds
  }

  Scene {
    sky: Sky { ..staging.sky_on(entry.night, entry.weather), darkness },
    owls,
    mice,
    approach: entry.plan.approach,
    drill: entry.plan.drill,
  }
}

fn pose_in(shot: Shot, share: F64) -> Pose {
  at = shot.spot.point()
  arc = (share * pi).sin()
  scale = shot.spot.scale
  match shot.deed {
    :sit => Pose { at, scale, gaze: Point { x: 0.6, y: 0.3 } }
    :gulp => Pose {
      at: Point { ..at, x: at.x + 12.0 * arc },
      gaze: Point { x: 0.9, y: 0.4 + 1.6 * arc },
    }
    :pounce => Pose {
      at: Point { ..at, y: at.y - 46.0 * arc },
      scale,
      gaze: Point { x: 0.0, y: 1.0 },
      is_flying: true,
    }
    :fly(from) => {
      along = from.point().toward(at, ease(share))
      Pose {
        at: Point { ..along, y: along.y - 34.0 * arc },
        scale: blend(from.scale, scale, ease(share)),
        gaze: Point { x: 0.7 * (at.x - from.x).sign(), y: 0.3 },
        is_flying: true,
      }
    }
  }
}

fn time_lapse_scene(from: Notebook, night: Int, mice: Int, darkness: F64) -> Scene {
  Scene {
    sky: Sky { ..staging.sky_on(night, :clear), darkness },
    owls: if from.is_free { [] } else { [Pose { at: aviary.perch, drowsiness: 1.0 }] },
    mice,
    approach: :unseen,
    caption: calendar.date_of(night),
  }
}
