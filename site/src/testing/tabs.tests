// Opens the page part of the way through a season, and plays on from there.
import json
import test_tabs { BrowserTab, open_blank_tab, wait }

import ../rules/save { Owlet }
import ../rules/season { Move }

// A tab with no page yet. It draws few frames, since a wait has to run each one.
pub fn blank_tab() -> BrowserTab {
  tab = open_blank_tab()
  tab.set_frame_rate(4)
  tab
}

// The page, with whatever the browser has saved so far.
pub fn open_page() -> BrowserTab {
  tab = blank_tab()
  tab.visit("/")
  tab
}

// The page takes this as another tab's save, which is much quicker than opening it again. With no
// owlet, it's a save from before there were natures.
pub fn load_season(tab: BrowserTab, seed: Int, moves: List<Move>, owlet: Owlet? = none) {
  tab.store(:unsent, "owl", json.fill(`{"seed":?,"moves":?,"owlet":?}`, seed, moves, owlet))
}

pub fn open_season(seed: Int, moves: List<Move>, owlet: Owlet? = none) -> BrowserTab {
  // A test can reach `:unsent` only once the page is open.
  tab = open_page()
  load_season(tab, seed, moves, owlet: owlet)
  tab.reload()
  tab
}

// Presses a button that begins a film, and skips the film.
pub fn press_and_skip(tab: BrowserTab, label: Str) {
  tab.click(label)
  tab.click("Skip ahead")

  // The page takes no move for a moment after a film.
  wait(400ms)
}

pub fn pass_night(tab: BrowserTab) { press_and_skip(tab, "Let the night pass") }

pub fn start_over(tab: BrowserTab) {
  tab.click("Start over")
  tab.click("Yes, start over")
}

// From the aviary on night 21 to the spring, in a tab that shows no films.
pub fn let_her_go(tab: BrowserTab) {
  for label in ["Open the door", "Open it", "1 mouse", "Stay away"] { tab.click(label) }
  for _ in 21..=40 {
    tab.click("Let the night pass")
    wait(400ms)
  }

  tab.click("Wait for spring")
}
