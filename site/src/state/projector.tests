import test_tabs { becomes_true, css, wait }

import ../rules/moves { nights }
import ../testing/reading { readings, title }
import ../testing/tabs { open_season, start_over }

with test_tabs

test "a skip that comes a moment late doesn't pass a second night" {
  tab = open_season(1, [])
  tab.click("Let the night pass")
  wait(3200ms)
  tab.click("Let the night pass")
  wait(5s)
  expect readings(tab)[0] == "289 g"
}

test "a reload during the film keeps the night, and starting over during it drops it" {
  tab = open_season(1, [])
  tab.click("Let the night pass")
  tab.reload()
  expect readings(tab)[0] == "289 g"

  tab.click("Let the night pass")
  start_over(tab)
  expect readings(tab)[0] == "276 g" and tab.is_visible("Let the night pass")
}

test "with reduced motion, there's no film" {
  tab = open_season(1, [])
  tab.set_reduced_motion(true)
  tab.click("Let the night pass")
  expect readings(tab)[0] == "289 g"
}

test "a tap on the picture skips the film" {
  tab = open_season(1, [])
  tab.click("Let the night pass")
  tab.click(css(".stage"))
  expect readings(tab)[0] == "289 g"
}

test "a double click on Skip ahead, on the last night of autumn, doesn't pass the winter" {
  tab = open_season(1, nights(39, 3, :openly) + [:open_door])
  tab.click("Let the night pass")
  tab.click("Skip ahead")
  wait(150ms)
  tab.click(css(".moves .primary"))
  wait(8s)
  expect title(tab) == "Winter"
}

type FilmEnd = runs_out | skipped_by_button | skipped_by_picture | never_shown

test "however a film ends, presses just after it make no move, and a later one does" {
  set_time_limit(120s)
  for end in FilmEnd.all {
    // The warning's button can come up under a finger that was aimed at the picture.
    for (button, next_night) in [("Let the night pass", 3), ("Bring her back", 4)] {
      tab = open_season(1, [])
      tab.set_reduced_motion(end == :never_shown)
      tab.click("0 mice")
      tab.click("Let the night pass")
      match end {
        :runs_out => {
          expect becomes_true(5s, () => tab.is_visible("Bring her back"))
        }
        :skipped_by_button => tab.click("Skip ahead")
        :skipped_by_picture => tab.click(css(".stage"))
        :never_shown => {}
      }

      for _ in 0..3 {
        tab.click(button)
        expect readings(tab)[0] == "253 g" and not tab.is_visible("Skip ahead")
        wait(50ms)
      }

      wait(400ms)
      tab.click(button)
      wait(3s)
      expect title(tab) == "Night {next_night} of 40"
      tab.close()
    }
  }
}
