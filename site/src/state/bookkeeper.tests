import json
import test_tabs { BrowserTab, css, wait }

import ../rules/book { Book }
import ../rules/ending { Visit }
import ../rules/moves { left_alone, nights, owlet_of, raised }
import ../rules/nature { Nature }
import ../testing/old_saves { old_save_in_spring }
import ../testing/reading { book_rows, in_book, says_book_is_lost, says_season_is_lost, title }
import ../testing/tabs { let_her_go, load_season, open_page, open_season, start_over }

with test_tabs

fn marked(tab: BrowserTab) -> List<Text> { in_book(tab, "dt:has(.gone-wild)") }

const first_wild = "1 | Steady | Night 21 | She has no use for you"

test "a season that's finished with two tabs open is entered once, and the next goes on top" {
  set_time_limit(120s)
  first = open_season(4, raised()[..20], owlet: owlet_of(:steady))
  first.set_reduced_motion(true)
  second = open_page()
  let_her_go(first)
  for tab in [first, second] { tab.reload() }
  for tab in [first, second] {
    expect book_rows(tab) == [first_wild] and marked(tab) == ["Steady Raised wild"]
  }

  second.close()
  load_season(first, 4, raised() + left_alone(), owlet: owlet_of(:clingy))
  both: List<Text> = ["2 | Clingy | Night 21 | She's so pleased to see you", first_wild]
  expect book_rows(first) == both and marked(first) == ["Steady Raised wild"]

  first.click("Take in another owlet")
  expect first.has_text(css("dialog"), "she stays in the ringing book")
  first.click("Yes, start over")
  for _ in 0..4 {
    first.click("Let the night pass")
    wait(400ms)
  }

  expect title(first) == "Night 5 of 40"
  start_over(first)
  first.reload()
  expect book_rows(first) == both
}

test "two tabs that each show the visit before hearing of the other's entry make one between them" {
  first = open_season(4, raised() + left_alone(), owlet: owlet_of(:steady))
  entered = first.stored(:unsent, "ringing-book")
  load_season(first, 4, [], owlet: owlet_of(:steady))
  first.store(:unsent, "ringing-book", none)
  expect book_rows(first).is_empty()

  first.store(:unsent, "ringing-book", entered, is_heard: false)
  load_season(first, 4, raised() + left_alone(), owlet: owlet_of(:steady))
  expect book_rows(first) == [first_wild] and first.stored(:unsent, "ringing-book") == entered
}

test "a season isn't entered while the winter's film runs, and starting over then enters nothing" {
  set_time_limit(120s)
  autumn = raised() + nights(20, 1, :unseen)
  tab = open_season(4, autumn, owlet: owlet_of(:steady))
  tab.click("Wait for spring")
  expect book_rows(tab).is_empty() and tab.is_visible("Skip ahead")
  start_over(tab)
  wait(6s)
  expect book_rows(tab).is_empty()

  load_season(tab, 4, autumn, owlet: owlet_of(:steady))
  tab.click("Wait for spring")
  wait(6s)
  expect book_rows(tab) == [first_wild]
}

test "the book outlasts a season that's lost to a change of the rules" {
  tab = open_season(1, [])
  tab.store(:unsent, "owl", old_save_in_spring())
  tab.store(:unsent, "owl", old_save_in_spring().replace(`"seed":4,`, `"seed":5,`))
  tab.reload()
  expect says_season_is_lost(tab) and book_rows(tab) == [first_wild]
}

test "a season that the browser had no room to enter is entered once there's room" {
  set_time_limit(120s)
  tab = open_season(4, raised() + nights(20, 1, :unseen), owlet: owlet_of(:steady))
  tab.click("Wait for spring")
  tab.set_storage_full(true)
  tab.click("Skip ahead")
  expect book_rows(tab) == [first_wild] and tab.stored(:unsent, "ringing-book") is none
  expect tab.has_text(css("body"), "Your changes couldn't be saved on this device.")

  tab.set_storage_full(false)
  start_over(tab)
  tab.reload()
  expect book_rows(tab) == [first_wild]
}

// Takes in this many owlets, in each of the three ways in turn, and gives their natures.
fn natures_taken_in(tab: BrowserTab, count: Size) -> List<Text> {
  var natures = List<Text>()
  for i in 0..count {
    match i {
      0 => {
        tab.store(:unsent, "owl", none)
        tab.click("Take her in")
      }
      1 => {
        load_season(tab, 1, nights(40, 4, :openly) + [:step_away(1)])
        tab.click("Take in another owlet")
        tab.click("Yes, start over")
      }
      else => start_over(tab)
    }

    natures.push(json.parse(tab.stored(:unsent, "owl") else "").at("owlet").at("nature").text())
  }

  natures
}

fn book_with_wild(natures: [Nature]) -> Text {
  var entered = Book()
  for nature in natures {
    entered.enter(nature.name, Visit { ending: :wild, nights: [], nature })
  }

  json.encode(entered)
}

test "a new owlet is steady until the book has a wild one, and then of a nature that it lacks" {
  set_time_limit(120s)
  tab = open_season(1, [])
  cases: List<(List<Nature>, Size, List<Text>)> = [
    ([], 5, ["steady"]),
    ([:steady], 16, ["clingy", "quick", "slow"]),
    ([:steady, :quick, :clingy], 5, ["slow"]),
    ([:steady, :quick, :clingy, :slow], 20, ["clingy", "quick", "slow", "steady"]),
  ]

  for (wild, count, expected) in cases {
    // The tab needn't have heard of the latest entry.
    tab.store(:unsent, "ringing-book", book_with_wild(wild), is_heard: false)
    drawn = natures_taken_in(tab, count)
    expect drawn.all(nature => expected.has(nature)) and expected.all(nature => drawn.has(nature))
  }
}

// Every text that's been kept of a book that couldn't be read.
fn kept_texts(tab: BrowserTab) -> List<Text> {
  ["", ".2", ".3"].filter_map(suffix => tab.stored(:unsent, "ringing-book.unread{suffix}"))
}

test "a book that goes bad in mid-season is kept, the page says so, and the season carries on" {
  set_time_limit(120s)
  for is_heard in [true, false] {
    tab = open_season(4, raised() + left_alone())
    load_season(tab, 4, raised() + nights(20, 1, :unseen), owlet: owlet_of(:clingy))
    expect book_rows(tab) == [first_wild] and not says_book_is_lost(tab)

    tab.store(:unsent, "ringing-book", "nonsense", is_heard: is_heard)
    expect says_book_is_lost(tab) == is_heard
    tab.click("Wait for spring")
    tab.click("Skip ahead")
    for _ in 0..2 {
      expect says_book_is_lost(tab) and kept_texts(tab) == ["nonsense"] and marked(tab).is_empty()
      expect book_rows(tab) == ["1 | Clingy | Night 21 | She's so pleased to see you"]
      tab.reload()
    }

    tab.click("All right")
    tab.reload()
    expect not says_book_is_lost(tab) and book_rows(tab).size == 1
    for key in ["owl", "ringing-book", "ringing-book.unread"] { tab.store(:unsent, key, none) }
    tab.close()
  }
}

test "whatever is wrong with the book as the page opens, there's a note and a new book" {
  set_time_limit(120s)
  good = book_with_wild([:steady, :slow])
  tab = open_season(4, raised()[..4])
  for text in [
    "nonsense",
    "",
    "\{}",
    "null",
    good[..good.size - 1],
    good.replace(`"wild"`, `"lost"`),
    good.replace(`"owlet_id":"slow"`, `"owlet_id":"steady"`),
  ] {
    tab.store(:unsent, "ringing-book.unread", none)
    tab.store(:unsent, "ringing-book", text, is_heard: false)
    tab.reload()
    expect says_book_is_lost(tab) and kept_texts(tab) == [text] and book_rows(tab).is_empty()
    expect title(tab) == "Night 5 of 40"
  }
}

test "two tabs at the spring visit begin one new book, with that season in it once" {
  set_time_limit(120s)
  first = open_season(4, raised() + left_alone())
  second = open_page()
  first.store(:unsent, "ringing-book", "nonsense")
  for tab in [first, second] {
    expect says_book_is_lost(tab) and book_rows(tab) == [first_wild]
  }

  expect kept_texts(first) == ["nonsense"]
}

test "with no room to keep a bad book's text, it's left where it is, and the page still says so" {
  set_time_limit(120s)
  tab = open_season(4, raised() + left_alone())
  tab.store(:unsent, "ringing-book", "nonsense", is_heard: false)
  tab.set_storage_full(true)
  tab.reload()
  expect says_book_is_lost(tab) and book_rows(tab) == [first_wild]
  expect tab.stored(:unsent, "ringing-book") == "nonsense"

  tab.set_storage_full(false)
  start_over(tab)
  tab.reload()
  expect says_book_is_lost(tab)
    and book_rows(tab) == [first_wild]
    and kept_texts(tab) == ["nonsense"]
}
