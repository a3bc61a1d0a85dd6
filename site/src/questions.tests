// The three questions that the page asks, while another tab plays.
import test_tabs { BrowserTab, css, open_tab, wait }

import ./saves { nights, open_season, owlet_of }

with test_tabs

fn title(tab: BrowserTab) -> Text { tab.texts(css(".tonight h2")).join("") }

fn is_asking(tab: BrowserTab) -> Bool { tab.count(css("dialog[open]")) > 0 }

fn open_other_tab() -> BrowserTab {
  tab = open_tab("/")
  tab.set_frame_rate(4)
  tab.set_reduced_motion(true)
  tab
}

test "a question about a finished season closes when another tab takes in an owlet" {
  set_time_limit(120s)
  first = open_season(4, nights(40, 4, :openly) + [:step_away(1)], owlet: owlet_of(:steady))
  first.click("Take in another owlet")
  expect is_asking(first)

  second = open_other_tab()
  for label in ["Take in another owlet", "Yes, start over"] { second.click(label) }
  for _ in 0..6 {
    second.click("Keep this up")
    wait(400ms)
  }

  expect not is_asking(first)
  expect title(first) == "Night 17 of 40" and title(second) == "Night 17 of 40"
  first.click("Ringing book")
  expect first.texts(css(".book tbody td")) == ["1", "Steady", "Never", "She's staying"]
}
