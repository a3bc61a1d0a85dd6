import json
import test_tabs { BrowserTab, css, open_blank_tab }

import ./rules/moves { nights }
import ./testing/old_saves { old_save_on_night_21 }
import ./testing/reading { book_rows, says_book_is_lost, says_season_is_lost, title }
import ./testing/tabs { blank_tab, pass_night, start_over }

with test_tabs

const older_book =
  `{"records":[{"owlet_id":"first","nature":"steady","ending":"resident"}],"has_note":false}`

// A tab with no page yet, in a browser where an earlier release has saved these.
fn tab_after_older_release(season: Str, book: Str) -> BrowserTab {
  tab = blank_tab()
  tab.store(:local, "owl", season)
  tab.store(:local, "ringing-book", book)
  tab
}

fn expect_carried_on(tab: BrowserTab, night: Int) {
  expect title(tab) == "Night {night} of 40"
  expect not says_season_is_lost(tab) and not says_book_is_lost(tab)
  expect book_rows(tab) == ["1 | Steady | Never | She's staying"]
}

test "a season and a book from an earlier release carry on, and never come back over later play" {
  set_time_limit(120s)
  tab = tab_after_older_release(old_save_on_night_21(), older_book)
  tab.visit("/")
  expect_carried_on(tab, 21)
  expect tab.stored(:unsent, "owl") == old_save_on_night_21()
  expect tab.stored(:unsent, "ringing-book") == older_book

  pass_night(tab)
  tab.reload()
  expect_carried_on(tab, 22)

  start_over(tab)
  tab.reload()
  expect_carried_on(tab, 1)
}

fn save_after(count: Size) -> Text { json.fill(`{"seed":4,"moves":?}`, nights(count, 4, :openly)) }

test "nights from a tab of an earlier release are taken in, unless this one has played since" {
  set_time_limit(120s)
  tab = tab_after_older_release(save_after(2), older_book)
  tab.visit("/")
  tab.store(:local, "owl", save_after(5))
  tab.reload()
  expect_carried_on(tab, 6)

  pass_night(tab)
  tab.store(:local, "owl", save_after(9))
  tab.reload()
  expect_carried_on(tab, 7)
}

test "with no room to copy them, they carry on where they are, and are copied once there's room" {
  set_time_limit(120s)
  tab = tab_after_older_release(save_after(2), older_book)
  tab.set_storage_full(true)
  tab.visit("/")
  expect_carried_on(tab, 3)

  tab.set_storage_full(false)
  pass_night(tab)
  tab.reload()
  expect_carried_on(tab, 4)
  expect tab.stored(:unsent, "owl") == tab.stored(:local, "owl")
}

test "what an earlier release saved and can't be read still gets its note, and is kept" {
  set_time_limit(120s)
  tab = tab_after_older_release("nonsense", "rubbish")
  tab.visit("/")
  expect says_season_is_lost(tab) and says_book_is_lost(tab)
  for label in ["Take her in", "All right"] { tab.click(label) }
  tab.reload()
  expect not says_season_is_lost(tab) and not says_book_is_lost(tab)
  expect tab.stored(:unsent, "owl.unread") == "nonsense"
  expect tab.stored(:unsent, "ringing-book.unread") == "rubbish"
}
