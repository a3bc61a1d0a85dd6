import ./moves { lessons, nights, raised }
import ./nature { Nature }

const by_hand = Plan { ration: 4, approach: :openly }
const one_mouse = Plan { ration: 1, approach: :unseen }

// The last night of each stretch, when one follows another for as long as nights can be spent.
fn ends(start: Season, plan: Plan) -> List<Int> {
  var season = copy start, found = List<Int>()
  loop {
    count = length_of(season, plan)
    if count == 0 { return found }
    for _ in 0..count { season.play(:spend_night(plan)) }
    found.push(season.nights.size)
  }
}

test "a stretch ends for her manner, new advice, the door, the fifth night or the frost" (
  seed: Int,
) {
  expect ends(Season(seed), by_hand) == [2, 4, 5, 9, 11, 16, 21, 26, 31, 36, 40]
}

test "a stretch ends when her hunting reads differently" {
  plan = Plan { ration: 3, approach: :screened, drill: :lure }
  for (nature, end) in [(Nature.steady, 7), (Nature.quick, 5), (Nature.slow, 9)] {
    expect ends(season.replay(4, lessons(4, 4, :openly, :lure), nature: nature), plan)[0] == end
  }
}

test "a stretch ends when she can first be left, and not again for that" {
  expect ends(season.replay(4, raised() + nights(14, 1, :unseen)), one_mouse) == [37, 40]
}

test "a free owl's stretch ends for new advice, but not for encouragement" {
  expect ends(season.replay(4, raised()), one_mouse) == [24, 29, 32, 37, 40]
}

test "a stretch ends on each light morning, and none begins once she's very weak" {
  // She weighs 253, 232 and then 213 g.
  expect ends(Season(1), Plan { ration: 0, approach: :unseen }) == [1, 2, 3]
}

test "a stretch that begins at a warning ends when the warden, who was silent, speaks again" {
  // The next runs until her fondness has gone from 13 to 25, at which she watches you.
  expect ends(season.replay(1, nights(1, 0, :unseen)), by_hand)[..2] == [2, 4]
}

test "the door is news again when it comes back after a warning" {
  light = season.replay(1, nights(12, 4, :openly) + nights(4, 0, :openly))
  expect Notebook(light).warning == some(253) and ends(light, by_hand)[..3] == [17, 19, 24]
}
