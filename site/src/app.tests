import test_tabs { css, open_tab, wait }

import ./saves { account, open_season, pass_night, readings }

with test_tabs

test "the page opens on an owlet at dusk, who can be taken in" {
  tab = open_tab("/")
  wait(100ms)
  box = tab.bounding_box(css(".stage"))
  expect tab.color_at(css(".stage"), box.width * 0.408, box.height * 0.5).r > 200
  tab.click("Take her in")
  expect tab.texts(css(".tonight h2")) == ["Night 1 of 40"]
  expect readings(tab)[..2] == ["276 g", "Keeps her distance"]
}

test "a night goes as it was planned, and is still there after a reload" {
  tab = open_season(1, [])
  pass_night(tab)

  // She burns 23 g, and four mice give her 36.
  expect account(tab) == "She took all 4 mice." and readings(tab)[0] == "289 g"

  tab.click("3 mice")
  tab.click("Behind a screen")
  pass_night(tab)

  // She burns 24 g, and dares to take only one.
  expect account(tab) == "She took 1 of the 3 mice." and readings(tab)[0] == "274 g"

  tab.reload()
  expect tab.texts(css(".tonight h2")) == ["Night 3 of 40"] and readings(tab)[0] == "274 g"
  expect tab.texts(css("[aria-pressed=true]")) == ["3", "Behind a screen", "None"]
}

test "a save that can't be read gives a fresh start" {
  tab = open_tab("/")
  tab.store(:local, "owl", `{"seed":1,"moves":[{"step_away":99}]}`)
  tab.reload()
  expect tab.is_visible("Take her in")
}
