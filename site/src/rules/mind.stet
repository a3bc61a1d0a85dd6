// What she remembers, and how she chooses where to feed. The choice sees nothing of the world: not
// what's on the shelf, nor the weather, nor her real chances in a field.
import ./body { Hunger }

pub type Place = shelf | practice | meadow | hedgerow | riverbank
pub type Score = Int where 0 <= it <= 100

// A trip that yields this many grams is as good as any that she can remember.
const feast_grams = 36

// What she expects of a place that she has never tried, before she has practiced at all.
const first_hope = 40

// A place's pull and her hunger have to add up to this before she'll stir.
const worth_the_flight = 55

pub data Memory {
  // How well each place has fed her lately, in the order of `Place`. It's none until she tries it.
  successes: [Score?; 5] = [none; 5],
  // How much she remembers being fed by you.
  fondness: Score = 10,
}

// She judges a place that she hasn't tried by how her practice went.
pub fn Memory.hope(self, place: Place) -> Score {
  @successes[Int(place)] else @successes[Int(Place.practice)] else first_hope
}

// Moves her hope for a place a third of the way toward what it has just yielded.
pub fn Memory.remember(edit self, place: Place, grams: Int) {
  require grams >= 0
  claim @fondness == old @fondness
  claim every other: Place {
    other == place or @successes[Int(other)] == old @successes[Int(other)]
  }

  // Coming away with nothing never raises her hopes, and a feast never lowers them.
  claim if grams == 0 { @hope(place) <= old @hope(place) }
  claim if grams >= 36 { @hope(place) >= old @hope(place) }

  outcome = min(grams, feast_grams) * 100 / feast_grams
  @successes[Int(place)] = (2 * @hope(place) + outcome) / 3
}

// The shelf has two pulls that no other place has. It's where you fed her, and once she's badly
// hungry, she wants a meal that can't run away.
pub fn Memory.pull(self, place: Place, hunger: Hunger) -> Int {
  if place == :shelf { @hope(place) + @fondness / 2 + max(0, hunger - 50) } else { @hope(place) }
}

// Returns where she goes next among `places`, or none if she stays on her perch.
pub fn choose(hunger: Hunger, memory: Memory, places: [Place]) -> Place? {
  claim if result is some(chosen) {
    places.has(chosen)
      and every other in places { memory.pull(other, hunger) <= memory.pull(chosen, hunger) }
  }

  // A tie goes to the place that's listed first.
  claim if result is some(chosen) {
    any at in 0..places.size {
      places[at] == chosen
        and every other in places[..at] { memory.pull(other, hunger) < memory.pull(chosen, hunger) }
    }
  }

  claim (result is none)
    == (hunger == 0 or every place in places { memory.pull(place, hunger) + hunger < 55 })

  // However badly things have gone, a starving owl doesn't sit still with somewhere left to try.
  claim if hunger >= 60 and not places.is_empty() { result is not none }

  if hunger == 0 { return none }
  best = try places.max_by(place => memory.pull(place, hunger))
  if memory.pull(best, hunger) + hunger < worth_the_flight { return none }
  best
}
