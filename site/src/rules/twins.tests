// Finds seasons that left the same signs, though the two owls fared differently in the fields.
import ./moves { lessons, nights }
import ./night { Night }
import ./season { Move, Season }

// The shorter the season, the more often two seeds play out alike.
pub fn quick_release() -> List<Move> {
  lessons(5, 3, :screened, :lure)
    + lessons(4, 2, :screened, :crickets)
    + lessons(5, 3, :screened, :live_mouse)
    + [:open_door]
    + nights(1, 1, :unseen)
}

// Pairs of seeds whose owls stay away from the shelf on the last night, and end it at different
// weights. All that could be seen is the same, but for the weather of the nights before.
pub fn twin_seeds(count: Size) -> List<(Int, Int)> {
  var first_with = Map<Text, (Int, Int)>(), twins = List<(Int, Int)>()
  for seed in 0..50_000 {
    played = season.replay(seed, quick_release())
    if played.untouched_streak() == 0 { continue }
    (other, weight) = first_with.get_or_insert(signs_of(played), (seed, played.owl.body.weight))
    if weight != played.owl.body.weight { twins.push((other, seed)) }
    if twins.size == count { break }
  }

  expect twins.size == count
  twins
}

fn signs_of(played: Season) -> Text {
  var signs = played.nights.map(signs_of_night)
  signs.push("{played.nights.last()?.weather.name else ""} {played.forecast().name}")
  for pellet in played.owl.body.pellets {
    if pellet.is_found {
      signs.push("{pellet.night} {pellet.meals.map(meal => meal.prey.name).join(" ")}")
    }
  }

  signs.join("\n")
}

fn signs_of_night(night: Night) -> Text {
  trips = night.trips.filter(trip => trip.place is :shelf | :practice)
  if night.home == :fields and trips.is_empty() { return "away" }
  "{night.weight} {trips.map(trip => "{trip.place.name} {trip.catches} {trip.tries}").join(" ")}"
}
