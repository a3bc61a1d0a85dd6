import test_tabs { css, role, wait }

import ./rules/moves { nights, owlet_of, raised }
import ./testing/picture { color_in_scene, is_owl_on_perch, mice_drawn }
import ./testing/reading { readings }
import ./testing/tabs { load_season, open_season }

with test_tabs

test "the shelf shows the mice that are picked" {
  tab = open_season(1, [])
  for (label, count) in [("0 mice", 0), ("1 mouse", 1), ("3 mice", 3), ("4 mice", 4)] {
    tab.click(label)
    wait(600ms)
    expect mice_drawn(tab) == count
  }
}

test "the shelf is full for a winter in the aviary, even if none was the last number picked" {
  tab = open_season(4, nights(39, 4, :openly) + nights(1, 0, :openly), owlet: owlet_of(:steady))
  wait(600ms)
  expect tab.is_visible("Wait for spring") and mice_drawn(tab) == 4
}

test "your red hat is in the picture unless you stay away" {
  tab = open_season(1, [])
  for (label, has_hat) in [
    ("Behind a screen", true), ("Stay away", false), ("In plain sight", true),
  ] {
    tab.click(label)
    wait(600ms)
    color = color_in_scene(tab, Point { x: 96.0, y: 376.0 })
    expect (color.r > 150 and color.g < 90) == has_hat
  }
}

test "she's on her perch until her first free night, and then out of sight" {
  released = nights(11, 4, :openly) + [:open_door]
  tab = open_season(1, released)
  wait(600ms)
  expect is_owl_on_perch(tab)
    and tab.is_visible(role(:img, "The aviary, with its door open. She's there."))

  later = open_season(1, released + nights(1, 4, :unseen))
  wait(600ms)
  expect not is_owl_on_perch(later)
}

test "the report waits for the night's film, in which she leaves her perch and clears the shelf" {
  tab = open_season(1, [])
  tab.set_frame_rate(10)
  tab.click("Let the night pass")
  wait(2200ms)
  expect readings(tab)[0] == "276 g" and tab.is_disabled("2 mice") and not is_owl_on_perch(tab)
  expect mice_drawn(tab) == 0
  wait(1s)
  expect readings(tab)[0] == "289 g" and not tab.is_disabled("2 mice")
}

test "the owlet turns her face to follow the pointer, even outside the picture" {
  tab = open_season(1, [])
  tab.set_reduced_motion(true)

  // Her right eye is here only while she looks toward the panel.
  eye = Point { x: 417.0, y: 212.0 }
  tab.point_at(css(".stage"), 10.0, 175.0)
  wait(1s)
  expect color_in_scene(tab, eye).r > 100
  tab.hover("4 mice")
  wait(1s)
  expect color_in_scene(tab, eye).r < 60
}

test "the door swings out over the fields when it's opened" {
  tab = open_season(1, nights(11, 4, :openly))
  tab.set_reduced_motion(true)
  outer_edge = Point { x: 726.0, y: 230.0 }
  wait(1s)
  sky = color_in_scene(tab, outer_edge)
  tab.click("Open the door")
  tab.click("Open it")
  wait(4s)
  expect color_in_scene(tab, outer_edge).b < sky.b - 30
}

test "the film of the winter shows the mice that are put out for her, free or in the aviary" {
  set_time_limit(120s)
  tab = open_season(1, [])
  for (autumn, label, mice) in [
    (raised() + nights(20, 1, :unseen), "1 mouse", 1),
    (raised() + nights(20, 1, :unseen), "2 mice", 2),
    (raised() + nights(20, 1, :unseen), "3 mice", 3),
    (raised() + nights(20, 1, :unseen), "4 mice", 4),
    (nights(39, 4, :openly) + nights(1, 0, :openly), "", 4),
  ] {
    load_season(tab, 4, autumn)
    if label != "" { tab.click(label) }
    tab.click("Wait for spring")
    wait(1s)
    expect tab.is_visible("Skip ahead") and mice_drawn(tab) == mice
  }
}
