// Seasons with each kind of owlet, as the page shows them.
import test_tabs { BrowserTab, css }

import ./rules/moves { left_alone, lessons, nights, owlet_of, raised }
import ./rules/nature { Nature }
import ./testing/reading { account, column, readings, title }
import ./testing/tabs { load_season, open_season }

with test_tabs

fn nature_told(tab: BrowserTab) -> Text { tab.texts(css(".nature")).join("") }

test "the usual way ends differently for each nature, and the visit names it" {
  set_time_limit(120s)
  tab = open_season(4, [])
  for (nature, ending, last_words, need) in [
    (
      Nature.steady,
      "She has no use for you",
      "Nothing has touched the shelf since 18 November.",
      "each lesson",
    ),
    (
      Nature.clingy,
      "She's so pleased to see you",
      "She came to the shelf on 10 of the last 30 nights.",
      "keep away",
    ),
    (
      Nature.quick,
      "She still comes for dinner",
      "She came to the shelf on 5 of the last 30 nights.",
      "opened early",
    ),
  ] {
    load_season(tab, 4, raised() + left_alone(), owlet: owlet_of(nature))
    expect title(tab) == ending and account(tab) == last_words
    expect nature_told(tab).starts_with("She was a {nature.name} owlet.")
    expect nature_told(tab).contains(need)
  }

  load_season(tab, 4, raised() + left_alone(), owlet: owlet_of(:slow))
  expect tab.has_text(css(".low-weight"), "She's down to 251 g") and nature_told(tab) == ""
  expect column(tab, :night)[0] == "60"
}

// The natures whose page has these words among its readings, after that many nights of the usual
// way.
fn natures_reading(tab: BrowserTab, count: Size, words: Str) -> List<Nature> {
  var found = List<Nature>()
  for nature in Nature.all {
    load_season(tab, 4, raised()[..count], owlet: owlet_of(nature))
    if readings(tab).has(words) { found.push(nature) }
  }

  found
}

test "a clingy owlet gives herself away on the first night, and a quick one on the fifth" {
  tab = open_season(4, [])
  expect natures_reading(tab, 1, "Keeps her distance") == [:steady, :slow, :quick]
  expect natures_reading(tab, 1, "Watches you") == [:clingy]
  expect natures_reading(tab, 3, "Waits for you") == [:clingy]
  expect natures_reading(tab, 5, "Ready for crickets") == [:quick]
}

test "a clingy owlet goes wild if you keep away, but not if she finds the shelf bare" {
  set_time_limit(120s)
  weaned = lessons(3, 4, :openly, :lure)
    + lessons(3, 4, :screened, :lure)
    + lessons(6, 3, :unseen, :crickets)
    + lessons(6, 2, :unseen, :live_mouse)
    + [:open_door]
  tab = open_season(24, weaned + left_alone(), owlet: owlet_of(:clingy))
  expect title(tab) == "She has no use for you"
  expect account(tab) == "She came to the shelf on 1 of the last 30 nights."

  load_season(tab, 24, weaned + nights(22, 0, :unseen) + [:step_away(1)], owlet: owlet_of(:clingy))
  expect title(tab) == "She's so pleased to see you"
  expect account(tab) == "She came to the shelf on 21 of the last 30 nights."
}

test "a slow owlet goes wild if she's let out once she's ready, but not a night sooner" {
  set_time_limit(120s)
  taught = lessons(4, 4, :openly, :lure)
    + lessons(6, 3, :screened, :lure)
    + lessons(7, 3, :screened, :crickets)
    + lessons(7, 2, :screened, :live_mouse)
  tab = open_season(11, taught[..23], owlet: owlet_of(:slow))
  expect readings(tab)[2] == "Ready for live mice"
  load_season(tab, 11, taught, owlet: owlet_of(:slow))
  expect readings(tab)[2] == "Ready for the fields"

  load_season(tab, 11, taught + [:open_door] + left_alone(), owlet: owlet_of(:slow))
  expect title(tab) == "She has no use for you"
  expect account(tab) == "Nothing has touched the shelf since 15 January."
  expect nature_told(tab).starts_with("She was a slow owlet. Such an owl needs time.")

  load_season(tab, 11, taught[..23] + [:open_door] + left_alone(), owlet: owlet_of(:slow))
  expect title(tab) == "She still comes for dinner"
  expect account(tab) == "She came to the shelf on 10 of the last 30 nights."
}

test "a quick owlet is ready before the door is offered, and goes wild if she's let out then" {
  set_time_limit(120s)
  taught = lessons(4, 4, :openly, :lure)
    + lessons(2, 3, :screened, :crickets)
    + lessons(5, 2, :screened, :live_mouse)
  tab = open_season(4, [])
  for count in 8..=11 {
    load_season(tab, 4, taught[..count], owlet: owlet_of(:quick))
    expect (readings(tab)[2] == "Ready for the fields") == (count >= 9)
    expect tab.is_visible("Open the door") == (count == 11)
  }

  load_season(tab, 4, taught + [:open_door] + left_alone(), owlet: owlet_of(:quick))
  expect title(tab) == "She has no use for you"
  expect nature_told(tab).starts_with("She was a quick owlet.")
  expect tab.texts(css(".grounds dd")) == ["214", "173", "123", "6"]
}

test "any owlet can be brought back, and a clingy one then waits for you" {
  tab = open_season(4, [])
  for nature in Nature.all {
    load_season(tab, 4, nights(1, 0, :unseen), owlet: owlet_of(nature))
    expect tab.has_text(css(".low-weight"), "She's down to 253 g")
    tab.click("Bring her back")
    tab.reload()
    manner = if nature == :clingy { "Waits for you" } else { "Keeps her distance" }
    expect title(tab) == "Night 4 of 40" and readings(tab)[..2] == ["299 g", manner]
  }
}
