import test_tabs { BrowserTab, css, open_tab, wait }

import ./art/aviary
import ./art/land
import ./art/paint { Point }
import ./rules/calendar { Weather }
import ./rules/moves { nights, owlet_of, raised }
import ./rules/nature { Nature }
import ./rules/save { Owlet }
import ./rules/season { Move }
import ./rules/twins { quick_release, twin_seeds }
import ./testing/picture { color_in_scene }
import ./testing/reading { account, picked, readings, title }
import ./testing/tabs { open_season, pass_night }

with test_tabs

test "the page opens on an owlet at dusk, who can be taken in" {
  tab = open_tab("/")
  wait(100ms)
  box = tab.bounding_box(css(".stage"))
  expect tab.color_at(css(".stage"), box.width * 0.408, box.height * 0.5).r > 200
  tab.click("Take her in")
  expect title(tab) == "Night 1 of 40"
  expect readings(tab)[..2] == ["276 g", "Keeps her distance"]
}

test "a night goes as it was planned, and is still there after a reload" {
  tab = open_season(1, [])
  pass_night(tab)

  // She burns 23 g, and four mice give her 36.
  expect account(tab) == "She took all 4 mice." and readings(tab)[0] == "289 g"

  tab.click("3 mice")
  tab.click("Behind a screen")
  pass_night(tab)

  // She burns 24 g, and dares to take only one.
  expect account(tab) == "She took 1 of the 3 mice." and readings(tab)[0] == "274 g"

  tab.reload()
  expect title(tab) == "Night 3 of 40" and readings(tab)[0] == "274 g"
  expect picked(tab) == ["3", "Behind a screen", "None"]
}

test "a save that can't be read gives a fresh start" {
  tab = open_tab("/")
  tab.store(:unsent, "owl", `{"seed":1,"moves":[{"step_away":99}]}`)
  tab.reload()
  expect tab.is_visible("Take her in")
}

test "the page fits a phone, where the film and then the warning are brought into view" {
  tab = open_season(1, nights(1, 3, :openly))
  tab.resize(360, 700)
  expect not tab.overflows_horizontally(css("html"))
  tab.click("0 mice")
  tab.click("Let the night pass")
  wait(1s)
  expect tab.bounding_box(css(".stage")).y >= -1.0
  wait(4s)
  warning = tab.bounding_box(css(".low-weight"))
  expect warning.y >= 0.0 and warning.y + warning.height <= 701.0
}

test "the game goes on when the browser has no room to save it" {
  tab = open_season(1, [])
  tab.set_storage_full(true)
  pass_night(tab)
  pass_night(tab)
  expect readings(tab)[0] == "301 g"
  expect tab.has_text(css("body"), "Your changes couldn't be saved on this device.")
}

test "random presses never break the page" {
  set_time_limit(120s)
  open_season(1, nights(12, 3, :openly)).run_random_steps(40)
}

// The page's words, its chart, and the picture at each place where she could be drawn.
fn all_but_the_weather(tab: BrowserTab) -> List<Text> {
  var words = tab.screen()
  for weather in Weather.all { words = words.replace(weather.label, "") }

  var shown = words.lines().map(line => Text(line))
  shown.push(tab.attribute(css(".weights"), "d") else "")
  for box in tab.bounding_boxes(css(".chart svg *")) {
    shown.push("{box.x} {box.y} {box.width} {box.height}")
  }

  for at in [aviary.perch, aviary.shelf, aviary.tub, land.oak_branch] {
    color = color_in_scene(tab, Point { x: at.x, y: at.y - 30.0 })
    shown.push("{color.r} {color.g} {color.b}")
  }

  shown
}

fn page_after(seed: Int, moves: List<Move>, owlet: Owlet? = none) -> List<Text> {
  tab = open_season(seed, moves, owlet: owlet)
  tab.set_reduced_motion(true)
  wait(1s)
  shown = all_but_the_weather(tab)
  tab.close()
  shown
}

test "two free owls with the same shelf visits and found pellets give the same page" {
  set_time_limit(120s)
  for (seed, twin) in twin_seeds(3) {
    shown = page_after(seed, quick_release())
    expect shown.has("The shelf was untouched.")
    expect shown == page_after(twin, quick_release())
  }
}

test "owlets of different natures who have done the same things give the same page" {
  set_time_limit(120s)
  shown = page_after(4, raised()[..1], owlet: owlet_of(:steady))
  for nature in [Nature.clingy, Nature.slow, Nature.quick] {
    expect (page_after(4, raised()[..1], owlet: owlet_of(nature)) == shown) == (nature != :clingy)
  }
}
