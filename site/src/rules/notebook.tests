import ./mind { Memory }
import ./volunteers { play_out }

fn free_night(trips: List<Trip>) -> Night {
  plan = Plan { ration: 2, approach: :unseen }
  Night {
    number: 20,
    weather: :clear,
    home: :fields,
    plan,
    trips,
    weight: 333,
    memory: Memory { fondness: 40 },
  }
}

const good_hunt = Trip { place: :meadow, tries: 3, catches: 2 }
const snack = Trip { place: :shelf, tries: 2, catches: 1 }

test "a night in the fields leaves nothing in the notebook" {
  entry = observe(free_night([good_hunt]))
  expect entry.trips.is_empty() and entry.sighting is none and entry.mice_taken() == 0
  expect entry == observe(Night { ..free_night([]), weight: 300, memory: Memory { fondness: 90 } })
}

test "a visit to the shelf gives her weight and her manner, but not where else she went" {
  entry = observe(free_night([good_hunt, snack]))
  expect entry.trips == [snack] and entry.mice_taken() == 1
  expect entry.sighting == some(Sighting { weight: 333, manner: :expectant })
}

test "the last sighting skips the nights on which she stayed away" {
  entries = [observe(free_night([snack])), observe(Night { ..free_night([]), number: 21 })]
  expect last_sighting(entries)?.0 == some(20)
  expect last_sighting([]) is none
}

test "nobody finds a pellet in winter, until the spring visit" {
  nights = Notebook(season.replay(3, play_out(:careful, 3))).pellets.map(pellet => pellet.night)
  expect nights.filter(night => night > 40) == [182]
}
