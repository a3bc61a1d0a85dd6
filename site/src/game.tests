import test_tabs { BrowserTab, css, open_tab }

with test_tabs

fn has_note(tab: BrowserTab) -> Bool {
  tab.has_text(css(".panel"), "Your last season couldn't be carried on.")
}

test "a save that can't be read leaves a note, until a new owlet is taken in" {
  tab = open_tab("/")
  expect tab.is_visible("Take her in") and not has_note(tab)

  lost = `{"seed":8,"moves":["nonsense"]}`
  tab.store(:local, "owl", lost)
  for _ in 0..2 {
    tab.reload()
    expect has_note(tab) and tab.stored(:local, "owl") == lost
  }

  tab.click("Take her in")
  expect tab.texts(css(".tonight h2")) == ["Night 1 of 40"] and not has_note(tab)
  tab.reload()
  expect tab.texts(css(".tonight h2")) == ["Night 1 of 40"] and not has_note(tab)
  expect tab.stored(:local, "owl.unread") == lost
}
