// Each form that rules/older_saves.stet lists, as the page opens it.
import json
import test_tabs { BrowserTab }

import ./rules/moves { nights, raised }
import ./testing/old_saves { old_save_in_spring, old_save_on_night_21 }
import ./testing/reading { account, book_rows, says_book_is_lost, says_season_is_lost, title }
import ./testing/tabs {
  blank_tab, let_her_go, load_season, open_season, pass_night, press_and_skip, start_over,
}

with test_tabs

test "a save with no fingerprint opens as it did, unless the neighbor was asked for no mice" {
  autumn = raised() + nights(19, 1, :unseen) + nights(1, 0, :unseen)
  tab = open_season(4, autumn + [:step_away(1)])
  expect title(tab) == "She has no use for you" and not says_season_is_lost(tab)
  expect account(tab) == "Nothing has touched the shelf since 18 November."

  load_season(tab, 4, autumn + [:step_away(0)])
  tab.reload()
  expect says_season_is_lost(tab) and tab.is_visible("Take her in")
}

test "a season from before there were natures carries on to its ending, with no note" {
  set_time_limit(120s)
  tab = open_season(1, [])
  tab.set_reduced_motion(true)
  tab.store(:unsent, "owl", old_save_on_night_21())
  tab.reload()
  expect title(tab) == "Night 21 of 40" and not says_season_is_lost(tab)
  let_her_go(tab)
  tab.reload()
  expect title(tab) == "She has no use for you"
  expect account(tab) == "Nothing has touched the shelf since 18 November."
  expect tab.stored(:unsent, "owl") == old_save_in_spring()
}

test "a season that an earlier release saved is kept up to the save that that release would make" {
  set_time_limit(120s)
  tab = open_season(1, [])
  tab.store(:unsent, "owl", old_save_on_night_21())
  tab.reload()
  for label in ["Open the door", "Open it", "1 mouse", "Stay away"] { tab.click(label) }
  while title(tab) != "Winter" { press_and_skip(tab, "Keep this up") }
  tab.click("Wait for spring")
  expect tab.stored(:unsent, "owl") == old_save_in_spring()
}

test "a season from before there was a book is entered once, if it's already at the spring visit" {
  set_time_limit(120s)
  tab = blank_tab()
  tab.store(:local, "owl", old_save_in_spring())
  tab.visit("/")
  her_row = "1 | Steady | Night 21 | She has no use for you"
  expect title(tab) == "She has no use for you"
  expect not says_season_is_lost(tab) and book_rows(tab) == [her_row]
  tab.reload()
  expect book_rows(tab) == [her_row]
  expect (tab.stored(:unsent, "ringing-book") else "").contains(`"owlet_id":"seed 4"`)
}

const older_book =
  `{"records":[{"owlet_id":"first","nature":"steady","ending":"resident"}],"has_note":false}`

// A tab with no page yet, in a browser where an earlier release has saved these.
fn tab_after_older_release(season: Str, book: Str) -> BrowserTab {
  tab = blank_tab()
  tab.store(:local, "owl", season)
  tab.store(:local, "ringing-book", book)
  tab
}

fn expect_carried_on(tab: BrowserTab, night: Int) {
  expect title(tab) == "Night {night} of 40"
  expect not says_season_is_lost(tab) and not says_book_is_lost(tab)
  expect book_rows(tab) == ["1 | Steady | Never | She's staying"]
}

test "a season and a book from an earlier release carry on, and never come back over later play" {
  set_time_limit(120s)
  tab = tab_after_older_release(old_save_on_night_21(), older_book)
  tab.visit("/")
  expect_carried_on(tab, 21)
  expect tab.stored(:unsent, "owl") == old_save_on_night_21()
  expect tab.stored(:unsent, "ringing-book") == older_book

  pass_night(tab)
  tab.reload()
  expect_carried_on(tab, 22)

  start_over(tab)
  tab.reload()
  expect_carried_on(tab, 1)
}

fn save_after(count: Size) -> Text { json.fill(`{"seed":4,"moves":?}`, nights(count, 4, :openly)) }

test "nights from a tab of an earlier release are taken in, unless this one has played since" {
  set_time_limit(120s)
  tab = tab_after_older_release(save_after(2), older_book)
  tab.visit("/")
  tab.store(:local, "owl", save_after(5))
  tab.reload()
  expect_carried_on(tab, 6)

  pass_night(tab)
  tab.store(:local, "owl", save_after(9))
  tab.reload()
  expect_carried_on(tab, 7)
}

test "with no room to copy them, they carry on where they are, and are copied once there's room" {
  set_time_limit(120s)
  tab = tab_after_older_release(save_after(2), older_book)
  tab.set_storage_full(true)
  tab.visit("/")
  expect_carried_on(tab, 3)

  tab.set_storage_full(false)
  pass_night(tab)
  tab.reload()
  expect_carried_on(tab, 4)
  expect tab.stored(:unsent, "owl") == tab.stored(:local, "owl")
}

test "what an earlier release saved and can't be read still gets its note, and is kept" {
  set_time_limit(120s)
  tab = tab_after_older_release("nonsense", "rubbish")
  tab.visit("/")
  expect says_season_is_lost(tab) and says_book_is_lost(tab)
  for label in ["Take her in", "All right"] { tab.click(label) }
  tab.reload()
  expect not says_season_is_lost(tab) and not says_book_is_lost(tab)
  expect tab.stored(:unsent, "owl.unread") == "nonsense"
  expect tab.stored(:unsent, "ringing-book.unread") == "rubbish"
}
