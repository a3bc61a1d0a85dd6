import test_tabs { BrowserTab, css, open_tab }

import ./saves { load_season, nights, open_season }

with test_tabs

fn has_note(tab: BrowserTab) -> Bool {
  tab.has_text(css(".panel"), "Your last season couldn't be carried on.")
}

test "a save that can't be read leaves a note, until a new owlet is taken in" {
  tab = open_tab("/")
  expect tab.is_visible("Take her in") and not has_note(tab)

  lost = `{"seed":8,"moves":["nonsense"]}`
  tab.store(:local, "owl", lost)
  for _ in 0..2 {
    tab.reload()
    expect has_note(tab) and tab.stored(:local, "owl") == lost
  }

  tab.click("Take her in")
  expect tab.texts(css(".tonight h2")) == ["Night 1 of 40"] and not has_note(tab)
  tab.reload()
  expect tab.texts(css(".tonight h2")) == ["Night 1 of 40"] and not has_note(tab)
  expect tab.stored(:local, "owl.unread") == lost
}

// The text as it would be if it were cut short, or had lost a few characters, at any point.
fn damaged(text: Str) -> List<Text> {
  List.filled_by(text.size, at => Text(text[..at]))
    + List.filled_by(text.size - 8, at => text[..at] + text[at + 9..])
}

test "whatever text is saved, the page has either a season or the note, and a lost text is kept" {
  set_time_limit(120s)
  tab = open_season(8, [])
  for text in damaged(`{"seed":8,"moves":["bring_back"]}`) + ["\{}", "null", `{"seed":null}`] {
    tab.store(:local, "owl", text)
    expect has_note(tab) != tab.is_visible("Start over")
    if has_note(tab) {
      tab.click("Take her in")
      expect tab.stored(:local, "owl.unread") == text
    }
  }
}

test "a tab that hasn't heard that its save is lost gives the note at its next save" {
  set_time_limit(120s)
  tab = open_season(8, [])
  for presses in [List<Text>() + ["Let the night pass"], ["Look at her pellet", "Tease it apart"]] {
    load_season(tab, 8, nights(1, 4, :openly))
    tab.store(:local, "owl", "nonsense", is_heard: false)
    for label in presses { tab.click(label) }
    expect has_note(tab) and tab.count(css("dialog")) == 0
    tab.reload()
    expect has_note(tab)
    tab.click("Take her in")
    expect tab.stored(:local, "owl.unread") == "nonsense"
  }
}
