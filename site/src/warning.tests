import test_tabs { css, wait }

import ./saves { account, nights, open_season, pass_night, readings }

with test_tabs

test "the warning comes on the first light morning, and goes once she's fed up" {
  tab = open_season(1, [])
  expect tab.count(css(".low-weight")) == 0
  tab.click("0 mice")
  pass_night(tab)
  expect tab.has_text(css(".low-weight"), "She's down to 253 g")
    and tab.is_visible("Bring her back")

  tab.click("4 mice")
  pass_night(tab)
  expect readings(tab)[0] == "268 g" and tab.count(css(".low-weight")) == 0
}

test "once she's very weak, bringing her back is all that's left" {
  tab = open_season(1, nights(2, 0, :unseen))
  tab.click("0 mice")
  pass_night(tab)
  expect tab.has_text(css(".low-weight"), "213 g") and not tab.is_visible("Let the night pass")

  tab.click("Bring her back")
  expect account(tab) == "She spent the night indoors, and took 5 mice from your hand."
  expect readings(tab)[0] == "310 g" and tab.texts(css(".tonight h2")) == ["Night 8 of 40"]
  expect tab.texts(css("[aria-pressed=true]"))[0] == "4"
}

test "a free owl who is failing is brought back to the aviary" {
  tab = open_season(1, nights(11, 4, :openly) + [:open_door] + nights(20, 0, :unseen))
  expect tab.is_visible("Shelf untouched") and tab.count(css(".low-weight")) == 1
  tab.click("Bring her back")
  expect tab.is_visible("Practice hunt") and tab.is_visible("Open the door")
}

test "the winter is interrupted if she gets too light" {
  tab = open_season(
    1,
    nights(39, 4, :openly) + [:open_door] + nights(1, 0, :unseen) + [:step_away(0)],
  )
  expect tab.has_text(css(".low-weight"), "She would stay in until spring.")
  tab.click("Bring her back")
  expect tab.is_visible(
    "It's too cold to let her out now. She'll winter in the aviary, and be well fed."
  )
}

test "on a phone, each light morning in a row brings the warning back into view" {
  tab = open_season(1, nights(1, 0, :unseen))
  tab.resize(360, 560)
  for weight in [232, 213] {
    tab.click("Let the night pass")
    wait(5s)
    expect tab.has_text(css(".low-weight"), "{weight} g")
    warning = tab.bounding_box(css(".low-weight"))
    expect warning.y >= 0.0 and warning.y + warning.height <= 561.0
  }
}
