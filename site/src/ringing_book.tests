import test_tabs { css, open_tab }

import ./rules/moves { left_alone, nights, owlet_of, raised }
import ./rules/save { Owlet }
import ./testing/reading { book_rows }
import ./testing/tabs { load_season, open_season }

with test_tabs

test "the book opens from the welcome page, with four natures and no owls" {
  tab = open_tab("/")
  tab.click("Ringing book")
  expect tab.texts(css(".book dt")) == ["Steady", "Clingy", "Slow", "Quick"]
  expect tab.texts(css(".book dd"))[2].contains("still a beginner")
  expect tab.is_visible("No owl is entered until her spring visit.")
  tab.press("escape")
  expect tab.count(css(".book")) == 0 and book_rows(tab).is_empty()
}

test "the book says what its counts suppose, and that fits a phone" {
  tab = open_tab("/")
  tab.resize(320, 600)
  tab.click("Ringing book")
  expect tab.has_text(css(".book .counts"), "four nights in plain sight and then the screen")
  (book, counts) = (tab.bounding_box(css(".book")), tab.bounding_box(css(".counts")))
  expect book.x >= 0.0 and book.x + book.width <= 320.0
  expect book.y >= 0.0 and book.y + book.height <= 600.0
  expect counts.y + counts.height <= book.y + book.height
    and not tab.overflows_horizontally(css(".book"))
}

test "owlets with the very same season each get a row, and a long book fits a phone" {
  set_time_limit(120s)
  caged = nights(40, 4, :openly) + [:step_away(1)]
  tab = open_season(4, raised() + left_alone(), owlet: owlet_of(:clingy))
  for id in 0..10 {
    load_season(tab, 4, caged, owlet: Owlet { id: "{id}", nature: :slow })
  }

  expect book_rows(tab) == List.filled_by(10, i => "{11 - i} | Slow | Never | She's staying")

  tab.resize(320, 600)
  expect not tab.overflows_horizontally(css("html"))
  tab.click("Ringing book")
  tab.click(css(`.book [aria-label="Next page"]`))
  expect tab.texts(css(".book td")) == ["1", "Clingy", "Night 21", "She's so pleased to see you"]
  (book, table) = (tab.bounding_box(css(".book")), tab.bounding_box(css(".book table")))
  expect book.x >= 0.0 and book.x + book.width <= 320.0
  expect book.y >= 0.0 and book.y + book.height <= 600.0
  expect table.x + table.width <= book.x + book.width
    and not tab.overflows_horizontally(css(".book"))
}
