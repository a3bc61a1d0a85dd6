import test_tabs { BrowserTab, css, wait }

import ./rules/moves { nights }
import ./rules/season { Move }
import ./testing/reading { account, column, picked, readings, title }
import ./testing/tabs { load_season, open_season, pass_night }

with test_tabs

test "the warning comes on the first light morning, and goes once she's fed up" {
  tab = open_season(1, [])
  expect tab.count(css(".low-weight")) == 0
  tab.click("0 mice")
  pass_night(tab)
  expect tab.has_text(css(".low-weight"), "She's down to 253 g")
    and tab.is_visible("Bring her back")

  tab.click("4 mice")
  pass_night(tab)
  expect readings(tab)[0] == "268 g" and tab.count(css(".low-weight")) == 0
}

test "once she's very weak, bringing her back is all that's left" {
  tab = open_season(1, nights(2, 0, :unseen))
  tab.click("0 mice")
  pass_night(tab)
  expect tab.has_text(css(".low-weight"), "213 g") and not tab.is_visible("Let the night pass")

  tab.click("Bring her back")
  expect account(tab) == "She spent the night indoors, and took 5 mice from your hand."
  expect readings(tab)[0] == "310 g" and title(tab) == "Night 8 of 40"
  expect picked(tab)[0] == "4"
}

test "a free owl who is failing is brought back to the aviary" {
  tab = open_season(1, nights(11, 4, :openly) + [:open_door] + nights(20, 0, :unseen))
  expect tab.is_visible("Shelf untouched") and tab.count(css(".low-weight")) == 1
  tab.click("Bring her back")
  expect tab.is_visible("Practice hunt") and tab.is_visible("Open the door")
}

test "the winter is interrupted if she gets too light" {
  tab = open_season(
    1,
    nights(39, 4, :openly) + [:open_door] + nights(1, 0, :unseen) + [:step_away(1)],
  )
  expect tab.has_text(css(".low-weight"), "She would stay in until spring.")
  tab.click("Bring her back")
  expect tab.is_visible(
    "It's too cold to let her out now. She'll winter in the aviary, and be well fed."
  )
}

test "on a phone, each light morning in a row brings the warning back into view" {
  tab = open_season(1, nights(1, 0, :unseen))
  tab.resize(360, 560)
  for weight in [232, 213] {
    tab.click("Let the night pass")
    wait(5s)
    expect tab.has_text(css(".low-weight"), "{weight} g")
    warning = tab.bounding_box(css(".low-weight"))
    expect warning.y >= 0.0 and warning.y + warning.height <= 561.0
  }
}

// For each weight under 280 g that hand-feeding can bring her to, some moves that do it. This is
// worked out without the game: a day costs a twelfth of her weight, and a mouse gives 9 g.
fn ways_to_each_weight() -> Map<Int, List<Move>> {
  var ways = Map<Int, List<Move>>()
  ways[276] = []
  for _ in 0..8 {
    for weight, moves in copy ways {
      for ration in 0..=4 {
        next = weight - weight / 12 + 9 * ration
        if weight >= 225 and next < 280 and not ways.has(next) {
          ways[next] = moves + nights(1, ration, :openly)
        }
      }
    }
  }

  ways
}

test "at every weight under 260 g she can be brought back from a warning, and at no other" {
  set_time_limit(120s)
  ways = ways_to_each_weight()
  expect [207, 224, 225, 259, 260].all(weight => ways.has(weight))

  tab = open_season(1, [])
  for weight, moves in ways {
    load_season(tab, 1, moves)
    expect readings(tab)[0] == "{weight} g"
    expect tab.is_visible("Let the night pass") == (weight >= 225)
    if weight >= 260 {
      expect tab.count(css(".low-weight")) == 0 and not tab.is_visible("Bring her back")
      continue
    }

    expect tab.texts(css("[role=alert] h3")) == ["She's down to {weight} g"]
    expect tab.has_text(css(".low-weight"), "has to come indoors") == (weight < 225)
    tab.click("Bring her back")
    expect tab.count(css(".low-weight")) == 0
  }
}

test "the notebook marks the rows of the light mornings, even those in care" {
  tab = open_season(1, nights(3, 0, :unseen) + [:bring_back])
  expect column(tab, :grams)
    == ["310", "289", "266", "241 Too light", "213 Too light", "232 Too light", "253 Too light"]

  for (weight, cell) in [(259, "259 Too light"), (260, "260")] {
    load_season(tab, 1, ways_to_each_weight()[weight])
    expect column(tab, :grams)[0] == cell
  }
}

test "two nights before the frost, the warning says that a rescue would keep her in until spring" {
  tab = open_season(1, nights(33, 3, :openly) + [:open_door] + nights(5, 0, :unseen))
  expect title(tab) == "Night 39 of 40"
  expect tab.has_text(css(".low-weight"), "She would stay in until spring.")
}

test "a warning says that she'd stay in until spring just when a rescue does shut the door for good" {
  set_time_limit(120s)
  tab = open_season(1, [])
  var cases = 0
  for door in [List<Move>(), [Move.open_door]] {
    for last_night in 35..=40 {
      // The longer she has gone without, the longer she takes to nurse.
      for hungry_nights in 3..=5 {
        fed = nights(last_night - hungry_nights, 3, :openly)
        load_season(tab, 1, fed + door + nights(hungry_nights, 0, :unseen))
        if not tab.is_visible("Bring her back") { continue }
        was_told = tab.has_text(css(".low-weight"), "She would stay in until spring.")
        tab.click("Bring her back")
        expect was_told == not tab.is_visible("Open the door")
        cases += 1
      }
    }
  }

  expect cases >= 30
}

test "on a phone held sideways, a reload during the film doesn't hide the morning's warning" {
  tab = open_season(1, [])
  tab.resize(800, 360)
  tab.click("0 mice")
  tab.click("Let the night pass")
  wait(1s)
  tab.reload()
  wait(1s)
  warning = tab.bounding_box(css(".low-weight"))
  expect warning.y >= 0.0 and warning.y + warning.height <= 361.0
}

type Arrival = watching | skipping | reloading | from_another_tab

fn arrive_at_light_morning(tab: BrowserTab, arrival: Arrival) {
  if arrival == :from_another_tab { return load_season(tab, 1, nights(1, 0, :unseen)) }
  tab.click("0 mice")
  tab.click("Let the night pass")
  if arrival == :skipping { tab.click("Skip ahead") }

  // The player has looked down at the notebook meanwhile.
  if arrival != :skipping { tab.scroll_by(css("html"), 0.0, 2000.0) }
  wait(500ms)
  if arrival == :reloading { tab.reload() }
}

test "however a light morning arrives, and on any screen, its whole warning is in view" {
  set_time_limit(120s)
  for (width, height) in [(360, 560), (800, 360), (1280, 500)] {
    for arrival in Arrival.all {
      tab = open_season(1, [])
      tab.resize(width, height)
      arrive_at_light_morning(tab, arrival)
      wait(3s)
      warning = tab.bounding_box(css(".low-weight"))
      expect warning.y >= -1.0 and warning.y + warning.height <= F64(height) + 1.0
      tab.close()
    }
  }
}

test "a warning that offers feeding says to be in plain sight, just until night 7" {
  set_time_limit(120s)
  tab = open_season(4, [])
  for night in 2..=8 {
    // Three mice and two by turns keep her within a bare shelf of a warning.
    fed = List.filled_by(night - 2, i => nights(1, 3 - i % 2, :openly)[0])
    load_season(tab, 4, fed + nights(1, 0, :unseen))
    expect title(tab) == "Night {night} of 40"
    expect tab.has_text(css(".low-weight"), "Feed her in plain sight") == (night < 7)
    expect tab.has_text(css(".low-weight"), "Feed her well") == (night >= 7)
  }
}
