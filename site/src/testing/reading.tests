// Reads the page's words.
import test_tabs { BrowserTab, css }

// The panel's heading, which is the night, the winter or the ending.
pub fn title(tab: BrowserTab) -> Text {
  [heading] = tab.texts(css(".tonight h2")) else panic("the panel should have one heading")
  heading
}

pub fn readings(tab: BrowserTab) -> List<Text> { tab.texts(css(".readings dd")) }

pub fn account(tab: BrowserTab) -> Text { tab.texts(css(".account")).join("") }

// What Morag is saying, which is nothing if she has yet to be asked.
pub fn advice_given(tab: BrowserTab) -> Text { tab.texts(css(".advice span")).join("") }

// The plan, as the labels of the buttons that are picked.
pub fn picked(tab: BrowserTab) -> List<Text> { tab.texts(css("[aria-pressed=true]")) }

// The notebook's columns, from left to right.
pub type Column = night | weather | plan | account | grams | pellet

// One column of the notebook's rows, on the page of them that's showing.
pub fn column(tab: BrowserTab, which: Column) -> List<Text> {
  tab.texts(css("tbody td:nth-child({Int(which) + 1})"))
}

// The same through all of its pages, from the newest night back to the first.
pub fn whole_column(tab: BrowserTab, which: Column) -> List<Text> {
  var cells = column(tab, which), pages_turned = 0
  while tab.is_enabled("Next page") {
    tab.click("Next page")
    cells += column(tab, which)
    pages_turned += 1
  }

  for _ in 0..pages_turned { tab.click("Previous page") }
  cells
}

// The page's words, and the line of her weights in its chart.
pub fn words_and_chart(tab: BrowserTab) -> List<Text> {
  [tab.screen(), tab.attribute(css(".weights"), "d") else ""]
}

// Opens the ringing book, reads what the selector finds there, and shuts it again.
pub fn in_book(tab: BrowserTab, selector: Str) -> List<Text> {
  tab.click("Ringing book")
  found = tab.texts(css(".book {selector}"))
  tab.click("Close")
  found
}

pub fn book_rows(tab: BrowserTab) -> List<Text> {
  in_book(tab, "tbody td").chunks(4).map(cells => cells.join(" | "))
}

pub fn says_season_is_lost(tab: BrowserTab) -> Bool {
  tab.has_text(css(".panel"), "Your last season couldn't be carried on.")
}

pub fn says_book_is_lost(tab: BrowserTab) -> Bool {
  tab.is_visible("Your ringing book couldn't be read.")
}
