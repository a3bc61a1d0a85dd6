const shelf_and_meadow = [Place.shelf, Place.meadow]

// She has had one mouse a night from the shelf, and is doing fairly well in the meadow.
fn weaned(fondness: Score) -> Memory { Memory { successes: [25, none, 55, none, none], fondness } }

test "she goes where she remembers doing best" {
  expect choose(20, weaned(0), shelf_and_meadow) == some(Place.meadow)
  expect choose(20, Memory { successes: [75, none, 55, none, none] }, shelf_and_meadow)
    == some(Place.shelf)
}

test "hunger, or the memory of your hand, brings her back to a poor shelf" {
  expect choose(85, weaned(0), shelf_and_meadow) == some(Place.shelf)
  expect choose(20, weaned(70), shelf_and_meadow) == some(Place.shelf)
}

test "a full owl stays put, and a peckish one won't bother with a poor shelf" {
  expect choose(0, weaned(100), shelf_and_meadow) is none
  expect choose(29, weaned(0), [Place.shelf]) is none
  expect choose(30, weaned(0), [Place.shelf]) == some(Place.shelf)
}

test "good practice gives her hope for fields that she has never seen" {
  var memory = Memory {}
  memory.remember(:practice, 36)
  expect memory.hope(:riverbank) == 60
  memory.remember(:riverbank, 0)
  expect memory.hope(:riverbank) == 40 and memory.hope(:meadow) == 60
}
