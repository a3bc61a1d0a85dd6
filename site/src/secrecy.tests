// The page gives away no more of her than the notebook does.
import test_tabs { BrowserTab, css, wait }

import ./art/aviary
import ./art/land
import ./art/paint { Point }
import ./rules/calendar { Weather }
import ./rules/moves { nights, owlet_of, raised }
import ./rules/nature { Nature }
import ./rules/save { Owlet }
import ./rules/season { Move }
import ./rules/twins { quick_release, twin_seeds }
import ./testing/picture { color_in_scene }
import ./testing/tabs { load_season, open_season }

with test_tabs

// The page's words, its chart, and the picture at each place where she could be drawn.
fn all_but_the_weather(tab: BrowserTab) -> List<Text> {
  var words = tab.screen()
  for weather in Weather.all { words = words.replace(weather.label, "") }

  var shown = words.lines().map(line => Text(line))
  shown.push(tab.attribute(css(".weights"), "d") else "")
  for box in tab.bounding_boxes(css(".chart svg *")) {
    shown.push("{box.x} {box.y} {box.width} {box.height}")
  }

  for at in [aviary.perch, aviary.shelf, aviary.tub, land.oak_branch] {
    color = color_in_scene(tab, Point { x: at.x, y: at.y - 30.0 })
    shown.push("{color.r} {color.g} {color.b}")
  }

  shown
}

fn page_after(seed: Int, moves: List<Move>, owlet: Owlet? = none) -> List<Text> {
  tab = open_season(seed, moves, owlet: owlet)
  tab.set_reduced_motion(true)
  wait(1s)
  shown = all_but_the_weather(tab)
  tab.close()
  shown
}

test "two free owls with the same shelf visits and found pellets give the same page" {
  set_time_limit(120s)
  for (seed, twin) in twin_seeds(3) {
    shown = page_after(seed, quick_release())
    expect shown.has("The shelf was untouched.")
    expect shown == page_after(twin, quick_release())
  }
}

test "owlets of different natures who have done the same things give the same page" {
  set_time_limit(120s)
  shown = page_after(4, raised()[..1], owlet: owlet_of(:steady))
  for nature in [Nature.clingy, Nature.slow, Nature.quick] {
    expect (page_after(4, raised()[..1], owlet: owlet_of(nature)) == shown) == (nature != :clingy)
  }
}

test "nothing names her nature before the spring" {
  set_time_limit(120s)
  moves: List<Move> = raised() + nights(20, 1, :unseen)
  tab = open_season(4, [])
  for nature in Nature.all {
    for count in [0, 5, 20, 25, 41] {
      load_season(tab, 4, moves[..count], owlet: owlet_of(nature))
      if tab.is_visible("Ask her advice") { tab.click("Ask her advice") }
      expect not tab.screen().lower_ascii().contains(nature.name)
    }
  }
}
