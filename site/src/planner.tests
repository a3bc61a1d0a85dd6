import test_tabs { BrowserTab, css, open_tab, wait }

import ./rules/moves { nights, raised }
import ./rules/notebook { Notebook }
import ./rules/plan { Ration }
import ./rules/save
import ./rules/volunteers { play_out }
import ./testing/picture { mice_drawn }
import ./testing/reading { account, column, picked, readings, title }
import ./testing/tabs { open_season, pass_night, press_and_skip, start_over }

with test_tabs

test "the door is offered once she can fly, and opens only on a yes" {
  tab = open_season(1, nights(10, 4, :openly))
  expect not tab.is_visible("Open the door")
  tab.click("Lure")
  pass_night(tab)

  tab.click("Open the door")
  tab.click("Not yet")
  expect tab.is_visible("Practice hunt")
  tab.click("Open the door")
  tab.click("Open it")
  expect not tab.is_visible("Practice hunt") and not tab.is_visible("Open the door")
  expect readings(tab)[2] == "0 nights in a row"
}

test "five nights with an untouched shelf let the player leave early" {
  moves = play_out(:careful, 3)
  earlier = open_season(3, moves[..moves.size - 2])
  expect readings(earlier)[2] == "4 nights in a row"
    and not earlier.is_visible("Leave her until spring")

  pass_night(earlier)
  expect account(earlier) == "The shelf was untouched."
    and readings(earlier)[2] == "5 nights in a row"
  expect earlier.is_visible("Weight on night 31") and readings(earlier)[0] == "348 g"
  earlier.click("Leave her until spring")
  expect earlier.has_text(css("dialog"), "put 1 mouse on the shelf")
}

test "every choice stays inside the panel on a narrow phone" {
  tab = open_season(1, [])
  tab.resize(320, 600)
  picker = tab.bounding_box(css(".picker:first-of-type"))
  for box in tab.bounding_boxes(css(".picker button")) {
    expect box.x + box.width <= picker.x + picker.width
  }
}

test "starting over asks first" {
  tab = open_season(1, nights(3, 3, :openly))
  tab.click("Start over")
  tab.press("escape")
  expect title(tab) == "Night 4 of 40"
  start_over(tab)
  expect title(tab) == "Night 1 of 40"
  expect picked(tab) == ["4", "In plain sight", "None"]
}

test "two tabs share one owl" {
  first = open_season(1, [])
  second = open_tab("/")
  pass_night(first)
  pass_night(second)
  expect readings(first)[0] == "301 g" and readings(second)[0] == "301 g"
}

test "the forecast is for the coming night, and says what it means for her hunting" {
  tab = open_season(3, play_out(:careful, 3)[..21])
  expect tab.has_text(css(".tonight"), "Rain") and tab.has_text(css(".weather-note"), "waterproof")
  pass_night(tab)
  expect column(tab, :weather)[0] == "Rain"
  expect tab.has_text(css(".tonight"), "Cloudy") and tab.has_text(css(".weather-note"), "quiet")
}

fn rations_offered(tab: BrowserTab) -> List<Text> { tab.texts(css(".picker:first-of-type button")) }

fn ration_picked(tab: BrowserTab) -> Text {
  tab.texts(css(".picker:first-of-type [aria-pressed=true]")).join("")
}

test "the winter offers no bare shelf, so a lodger's shelf has really been filled" {
  tab = open_season(24, raised() + nights(20, 3, :unseen))
  expect rations_offered(tab) == ["1", "2", "3", "4"] and ration_picked(tab) == "3"
  tab.click("1 mouse")
  press_and_skip(tab, "Wait for spring")
  expect title(tab) == "She still comes for dinner"
  expect account(tab) == "She came to the shelf on 18 of the last 30 nights."
}

// The mice that were put out on each night from this one to the spring, as the saved season has it.
fn rations_since(tab: BrowserTab, night: Int) -> List<Ration> {
  saved = save.read(tab.stored(:unsent, "owl") else "") else panic("the save doesn't open")
  Notebook(saved.season()).entries[night - 1..].map(entry => entry.plan.ration)
}

test "after a bare shelf on the last night of autumn, the winter starts at one mouse" {
  tab = open_season(4, raised() + nights(19, 1, :unseen))
  expect rations_offered(tab) == ["0", "1", "2", "3", "4"]
  tab.click("0 mice")
  pass_night(tab)
  wait(600ms)
  expect ration_picked(tab) == "1" and mice_drawn(tab) == 1
  tab.reload()
  expect ration_picked(tab) == "1"

  press_and_skip(tab, "Wait for spring")
  expect rations_since(tab, 40) == [0] + List.filled(142, 1)
  expect title(tab) == "She has no use for you"
  expect account(tab) == "Nothing has touched the shelf since 18 November."
}

test "leaving early with no mice picked asks for one, and Not yet leaves none picked" {
  tab = open_season(8, raised() + nights(17, 1, :unseen))
  tab.click("0 mice")
  tab.click("Leave her until spring")
  expect tab.has_text(css("dialog"), "put 1 mouse on the shelf")
  tab.click("Not yet")
  expect ration_picked(tab) == "0"

  tab.click("Leave her until spring")
  press_and_skip(tab, "Leave her be")
  expect rations_since(tab, 38) == List.filled(145, 1)
  expect account(tab) == "Nothing has touched the shelf since 21 October."
}

test "after a warning in winter, she can be brought back or left with one to four mice" {
  tab = open_season(16, raised() + nights(20, 3, :unseen))
  tab.click("1 mouse")
  press_and_skip(tab, "Wait for spring")
  expect rations_since(tab, 41) == List.filled(9, 1)
  expect tab.has_text(css(".low-weight"), "She's down to 256 g")
    and tab.is_enabled("Bring her back")
  expect rations_offered(tab) == ["1", "2", "3", "4"]

  tab.click("2 mice")
  press_and_skip(tab, "Wait for spring")
  expect rations_since(tab, 50) == List.filled(133, 2)
  expect account(tab) == "She came to the shelf on 29 of the last 30 nights."
}

test "an owl who winters in the aviary is fed in full, even if none was the last number picked" {
  tab = open_season(1, nights(39, 4, :openly) + nights(1, 0, :openly))
  press_and_skip(tab, "Wait for spring")
  expect rations_since(tab, 41) == List.filled(142, 4)
}
