import test_tabs { css, in_row, wait }

import ./rules/moves { left_alone, nights, owlet_of, raised }
import ./rules/volunteers { play_out }
import ./testing/reading { column }
import ./testing/tabs { load_season, open_season }

with test_tabs

test "the notebook starts blank" {
  tab = open_season(1, [])
  expect tab.is_visible("The first page is still blank.") and tab.count(css(".chart circle")) == 0
}

test "the chart and the rows agree with two nights worked out by hand" {
  tab = open_season(1, nights(1, 4, :openly) + nights(1, 3, :screened))

  // She weighed 289 g and then 274 g, which are 81 and 96 below the top.
  expect tab.attribute(css(".weights"), "d") == "M61.8 81L85.3 96"
  expect tab.count(css(`circle[cy="81"]`)) == 1 and tab.count(css(`circle[cy="96"]`)) == 1
  expect tab.count(css("rect.taken")) == 5 and tab.count(css("rect.left")) == 2
  expect column(tab, :plan)
    == ["Put out 3 mice from behind a screen.", "Put out 4 mice in plain sight."]
  expect column(tab, :grams) == ["274", "289"]
}

test "an old pellet can be opened from its row, which tells nothing until then" {
  tab = open_season(1, nights(1, 4, :openly) + nights(1, 3, :openly))
  expect tab.texts(css("tbody button")) == ["Not opened yet", "Not opened yet"]
  tab.click(in_row("289", "Not opened yet"))
  tab.click("Tease it apart")
  tab.click("Put it away")
  expect tab.texts(css("tbody button")) == ["Not opened yet", "4 white mice."]
}

test "her weight is missing for the nights she stayed away, until the spring fills it in" {
  set_time_limit(120s)
  moves = play_out(:careful, 3)
  tab = open_season(3, moves[..moves.size - 1])

  // Of 36 nights, she stayed away on night 29 and on the last five.
  expect tab.count(css("circle.weighed")) == 30 and tab.count(css("rect.untouched")) == 6
  expect column(tab, :grams)[..6] == ["", "", "", "", "", "348"]
  expect tab.count(css("path.truth")) == 0

  spring = open_season(3, moves)
  expect (spring.attribute(css("path.truth"), "d") else "").split('L').list().size == 182
}

test "the rows say which nights were the neighbor's, in winter, before the frost and in the aviary" {
  set_time_limit(120s)

  // A warning stops this wait after nine nights.
  tab = open_season(16, raised() + nights(20, 3, :unseen) + [:step_away(1)])
  expect column(tab, :plan)
    == List.filled(9, Text("The neighbor put out 1 mouse.")) + ["Put out 3 mice and stayed away."]

  // She's left after night 37, with the very plan that you had kept to yourself.
  load_season(tab, 8, raised() + nights(17, 1, :unseen) + [:step_away(1)])
  tab.click("Night")
  for _ in 0..3 { tab.click("Next page") }
  expect column(tab, :plan)
    == List.filled(7, Text("Put out 1 mouse and stayed away."))
      + List.filled(3, Text("The neighbor put out 1 mouse."))

  load_season(tab, 1, nights(40, 4, :openly) + [:step_away(1)])
  tab.click("Next page")
  expect column(tab, :plan) == List.filled(10, Text("The neighbor put out 4 mice."))
}

test "the nights of nursing have their rows, and a mark for each mouse that she was given" {
  tab = open_season(4, nights(1, 0, :unseen), owlet: owlet_of(:steady))
  tab.click("Bring her back")
  expect column(tab, :night)[..2] == ["3", "2"] and column(tab, :grams)[..2] == ["299", "277"]
  expect column(tab, :plan)[..2] == ["Nursed her.", "Nursed her."]
  expect tab.count(css("rect.taken")) == 10 and tab.count(css("rect.left")) == 0
}

test "the door's label is inside the chart, and clear of her weights" {
  set_time_limit(120s)
  tab = open_season(4, [])
  for moves in [
    // Her line used to run through the label when she had been light before the door was opened.
    nights(4, 4, :openly)
      + nights(3, 2, :openly)
      + nights(2, 1, :openly)
      + nights(2, 3, :openly)
      + [:open_door]
      + nights(3, 4, :unseen),
    nights(39, 4, :openly) + [:open_door] + nights(1, 4, :unseen),
    raised() + nights(20, 4, :unseen) + [:step_away(4)],
  ] {
    load_season(tab, 4, moves)
    (chart, label) = (tab.bounding_box(css(".chart")), tab.bounding_box(css("text.door")))
    expect chart.x <= label.x
      and label.x + label.width <= chart.x + chart.width
      and chart.y <= label.y
    expect tab.bounding_boxes(css(".chart :is(.weights, .truth, circle)"))
      .all(mark => label.y + label.height < mark.y)
  }
}

test "on a phone, the chart shows every night up to the latest, with nothing to scroll" {
  set_time_limit(120s)
  tab = open_season(4, [])
  for width in [320, 390, 700] {
    tab.resize(width, 700)
    for (moves, count) in [
      // There's a mark for each mouse: 64 in the aviary, and then one a night.
      (raised() + nights(20, 1, :unseen), 84),
      (raised() + left_alone(), 226),
    ] {
      load_season(tab, 4, moves)
      wait(500ms)
      expect not tab.overflows_horizontally(css("html"))
        and not tab.overflows_horizontally(css(".chart"))
      chart = tab.bounding_box(css(".chart"))
      expect tab.count(css(".chart rect:not(.too-light)")) == count
      expect tab.bounding_boxes(css(".chart svg *"))
        .all(mark => chart.x <= mark.x and mark.x + mark.width <= chart.x + chart.width)
      (words, door) = (tab.bounding_box(css("text.too-light")), tab.bounding_box(css("path.door")))
      expect words.height >= 11.0 and not (words.x <= door.x <= words.x + words.width)
    }
  }
}
