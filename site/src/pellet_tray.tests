import test_tabs { BrowserTab, css, in_row, wait }

import ./rules/moves { nights }
import ./rules/volunteers { play_out }
import ./testing/reading { readings, title }
import ./testing/tabs { load_season, open_season, pass_night }

with test_tabs

const tray = css(".tray canvas")

// Moves the pointer across the tray, at a height that's a share of the tray's.
fn sweep(tab: BrowserTab, share: F64, is_pressed: Bool) {
  box = tab.bounding_box(tray)
  tab.point_at(tray, 0.2 * box.width, share * box.height)
  if is_pressed { tab.pointer_down() }
  tab.point_at(tray, 0.8 * box.width, share * box.height)
  if is_pressed { tab.pointer_up() }
}

fn contents(tab: BrowserTab) -> List<Text> { tab.texts(css(".tray .contents")) }

test "a pellet gives up its bones when it's been dragged apart, and not by hovering" {
  tab = open_season(1, nights(1, 3, :openly))
  tab.click("Look at her pellet")
  sweep(tab, 0.42, true)
  sweep(tab, 0.59, false)
  expect contents(tab).is_empty()
  sweep(tab, 0.59, true)
  expect contents(tab) == ["3 white mice."]
}

test "a pellet can be opened by a button, and stays open after a reload" {
  tab = open_season(3, play_out(:careful, 3)[..22] + nights(1, 2, :openly))
  tab.click("Look at her pellet")
  tab.click("Tease it apart")

  // She burned 28 g of her 347, and ate 18 + 9 + 5.
  expect readings(tab)[0] == "351 g"
  expect contents(tab) == ["2 white mice, 1 wood mouse, 1 shrew."]
  tab.click("Put it away")
  tab.reload()
  tab.click("Look at her pellet")
  expect contents(tab).size == 1
}

test "a pellet that's put down half done gives nothing away" {
  tab = open_season(1, nights(1, 3, :openly))
  tab.click("Look at her pellet")
  sweep(tab, 0.42, true)
  tab.press("escape")
  tab.click("Look at her pellet")
  expect contents(tab).is_empty()
}

test "a single mouse makes no pellet, and turns up in the next one" {
  tab = open_season(1, nights(5, 4, :openly) + nights(1, 1, :openly))
  expect not tab.is_visible("Look at her pellet")
  tab.click("4 mice")
  pass_night(tab)
  tab.click("Look at her pellet")
  tab.click("Tease it apart")
  expect contents(tab) == ["5 white mice."]
}

test "the tray shows one skull for each meal" {
  tab = open_season(1, nights(1, 3, :openly))
  tab.click("Look at her pellet")
  tab.click("Tease it apart")
  wait(2s)
  scale = tab.bounding_box(tray).width / 640.0
  is_bone = [78.0, 212.0, 346.0, 480.0, 580.0].map(
    x => tab.color_at(tray, x * scale, 174.0 * scale).r > 220
  )
  expect is_bone == [false, true, true, true, false]
}

test "a pellet that wasn't found is offered nowhere, so staying away has its cost" {
  moves = play_out(:careful, 3)

  // She casts one on each of the nights from 27 to 36, but only those of 27, 30 and 35 are found.
  tab = open_season(3, moves[..36])
  expect title(tab) == "Night 36 of 40" and tab.is_visible("Look at her pellet")
  load_season(tab, 3, moves[..37])
  expect not tab.is_visible("Look at her pellet")
  expect tab.texts(css("tbody tr:has(button) > :first-child")) == ["35", "30", "27"]

  for night in ["35", "30", "27"] {
    tab.click(in_row(night, "Not opened yet"))
    tab.click("Tease it apart")
    tab.click("Put it away")
  }

  expect tab.texts(css("tbody button")) == [
    "2 field voles, 1 wood mouse, 1 shrew.",
    "1 white mouse, 2 field voles.",
    "1 white mouse, 2 field voles.",
  ]
}
