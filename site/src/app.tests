import test_tabs { css, open_tab, wait }

import ./rules/moves { nights }
import ./testing/reading { account, advice_given, picked, readings, title }
import ./testing/tabs { open_page, open_season, pass_night, press_and_skip }

with test_tabs

test "the page opens on an owlet at dusk, who can be taken in" {
  tab = open_tab("/")
  wait(100ms)
  box = tab.bounding_box(css(".stage"))
  expect tab.color_at(css(".stage"), box.width * 0.408, box.height * 0.5).r > 200
  tab.click("Take her in")
  expect title(tab) == "Night 1 of 40"
  expect readings(tab)[..2] == ["276 g", "Keeps her distance"]
}

test "a first game begins as README.md says" {
  tab = open_page()
  tab.click("Take her in")
  expect readings(tab)[0] == "276 g" and picked(tab)[..2] == ["4", "In plain sight"]
  pass_night(tab)
  expect account(tab) == "She took all 4 mice." and readings(tab)[0] == "289 g"

  for label in ["Look at her pellet", "Tease it apart"] { tab.click(label) }
  expect tab.texts(css(".tray .contents")) == ["4 white mice."]
  tab.click("Put it away")

  press_and_skip(tab, "Keep this up")
  expect title(tab) == "Night 3 of 40" and readings(tab)[1] == "Watches you"
  press_and_skip(tab, "Keep this up")
  expect account(tab).starts_with("Nights 3 to 4 passed.")
  expect advice_given(tab).contains("Get behind the screen")
}

test "a night goes as it was planned, and is still there after a reload" {
  tab = open_season(1, [])
  pass_night(tab)

  // She burns 23 g, and four mice give her 36.
  expect account(tab) == "She took all 4 mice." and readings(tab)[0] == "289 g"

  tab.click("3 mice")
  tab.click("Behind a screen")
  pass_night(tab)

  // She burns 24 g, and dares to take only one.
  expect account(tab) == "She took 1 of the 3 mice." and readings(tab)[0] == "274 g"

  tab.reload()
  expect title(tab) == "Night 3 of 40" and readings(tab)[0] == "274 g"
  expect picked(tab) == ["3", "Behind a screen", "None"]
}

test "the page fits a phone, where the film and then the warning are brought into view" {
  tab = open_season(1, nights(1, 3, :openly))
  tab.resize(360, 700)
  expect not tab.overflows_horizontally(css("html"))
  tab.click("0 mice")
  tab.click("Let the night pass")
  wait(1s)
  expect tab.bounding_box(css(".stage")).y >= -1.0
  wait(4s)
  warning = tab.bounding_box(css(".low-weight"))
  expect warning.y >= 0.0 and warning.y + warning.height <= 701.0
}

test "random presses never break the page" {
  set_time_limit(120s)
  open_season(1, nights(12, 3, :openly)).run_random_steps(40)
}
