import test_tabs { BrowserTab, css, open_tab, wait }

import ./rules/volunteers { play_out }
import ./saves { account, nights, open_season, pass_night, raised, readings }

with test_tabs

test "the door is offered once she can fly, and opens only on a yes" {
  tab = open_season(1, nights(10, 4, :openly))
  expect not tab.is_visible("Open the door")
  tab.click("Lure")
  pass_night(tab)

  tab.click("Open the door")
  tab.click("Not yet")
  expect tab.is_visible("Practice hunt")
  tab.click("Open the door")
  tab.click("Open it")
  expect not tab.is_visible("Practice hunt") and not tab.is_visible("Open the door")
  expect readings(tab)[2] == "0 nights in a row"
}

test "five nights with an untouched shelf let the player leave early" {
  moves = play_out(:careful, 3)
  earlier = open_season(3, moves[..moves.size - 2])
  expect readings(earlier)[2] == "4 nights in a row"
    and not earlier.is_visible("Leave her until spring")

  pass_night(earlier)
  expect account(earlier) == "The shelf was untouched."
    and readings(earlier)[2] == "5 nights in a row"
  expect earlier.is_visible("Weight on night 31") and readings(earlier)[0] == "348 g"
  earlier.click("Leave her until spring")
  expect earlier.has_text(css("dialog"), "put 1 mouse on the shelf")
}

test "starting over asks first" {
  tab = open_season(1, nights(3, 3, :openly))
  tab.click("Start over")
  tab.press("escape")
  expect tab.texts(css(".tonight h2")) == ["Night 4 of 40"]
  tab.click("Start over")
  tab.click("Yes, start over")
  expect tab.texts(css(".tonight h2")) == ["Night 1 of 40"]
  expect tab.texts(css("[aria-pressed=true]")) == ["4", "In plain sight", "None"]
}

test "two tabs share one owl" {
  first = open_season(1, [])
  second = open_tab("/")
  pass_night(first)
  pass_night(second)
  expect readings(first)[0] == "301 g" and readings(second)[0] == "301 g"
}

test "the forecast is for the coming night, and says what it means for her hunting" {
  tab = open_season(3, play_out(:careful, 3)[..21])
  expect tab.has_text(css(".tonight"), "Rain") and tab.has_text(css(".weather-note"), "waterproof")
  pass_night(tab)
  expect tab.texts(css("tbody td:nth-child(2)"))[0] == "Rain"
  expect tab.has_text(css(".tonight"), "Cloudy") and tab.has_text(css(".weather-note"), "quiet")
}

fn rations_offered(tab: BrowserTab) -> List<Text> { tab.texts(css(".picker:first-of-type button")) }

fn ration_picked(tab: BrowserTab) -> Text {
  tab.texts(css(".picker:first-of-type [aria-pressed=true]")).join("")
}

fn press_and_skip(tab: BrowserTab, label: Str) {
  tab.click(label)
  tab.click("Skip ahead")
  wait(400ms)
}

test "the winter offers no bare shelf, so a lodger's shelf has really been filled" {
  tab = open_season(24, raised() + nights(20, 3, :unseen))
  expect rations_offered(tab) == ["1", "2", "3", "4"] and ration_picked(tab) == "3"
  tab.click("1 mouse")
  press_and_skip(tab, "Wait for spring")
  expect tab.texts(css(".tonight h2")) == ["She still comes for dinner"]
  expect account(tab) == "She came to the shelf on 18 of the last 30 nights."
}
