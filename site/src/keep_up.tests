// "Keep this up", as the player meets it.
import test_tabs { BrowserTab, css, wait }

import ./rules/moves { lessons, nights, owlet_of, raised }
import ./rules/nature { Nature }
import ./rules/season { Move }
import ./testing/reading {
  account, advice_given, book_rows, column, picked, readings, title, whole_column, words_and_chart,
}
import ./testing/tabs { load_season, open_page, open_season, pass_night, press_and_skip }
import ./words/advice { Advice }

with test_tabs

// Gives the report's sentence about the nights of one press, if it has one.
fn keep_up(tab: BrowserTab) -> Text {
  press_and_skip(tab, "Keep this up")
  nights_passed(tab)
}

fn nights_passed(tab: BrowserTab) -> Text {
  (sentence, _) = account(tab).cut('.')
  if account(tab).contains("passed") { "{sentence}." } else { "" }
}

test "a hand-fed owlet's nights stop for each change in her, new advice, the door and the frost" {
  set_time_limit(120s)
  tab = open_season(4, [], owlet: owlet_of(:steady))
  for (sentence, weight, manner) in [
    ("Nights 1 to 2 passed.", "301 g", "Watches you"),
    ("Nights 3 to 4 passed.", "322 g", "Watches you"),
    ("", "332 g", "Waits for you"),
    ("Nights 6 to 9 passed.", "354 g", "Calls out for you"),
  ] {
    expect keep_up(tab) == sentence and readings(tab)[..2] == [weight, manner]
  }

  expect not tab.is_visible("Open the door")
  expect keep_up(tab) == "Nights 10 to 11 passed." and tab.is_visible("Open the door")
  expect account(tab) == "Nights 10 to 11 passed. On night 11, she took 3 of the 4 mice."
  expect whole_column(tab, :pellet) == List.filled(11, "Not opened yet")

  for (first, last) in [(12, 16), (17, 21), (22, 26), (27, 31), (32, 36), (37, 40)] {
    expect keep_up(tab) == "Nights {first} to {last} passed."
  }

  expect title(tab) == "Winter" and not tab.screen().contains("Keep this up")
  expect whole_column(tab, :plan) == List.filled(40, "Put out 4 mice in plain sight.")
}

test "a clingy owlet's first two presses spend a night each, and the report says nothing of nights" {
  tab = open_season(4, [], owlet: owlet_of(:clingy))
  expect keep_up(tab) == "" and title(tab) == "Night 2 of 40"
  expect account(tab) == "She took all 4 mice." and readings(tab)[..2] == ["289 g", "Watches you"]
  expect keep_up(tab) == "" and title(tab) == "Night 3 of 40"
}

test "the nights go by the plan that's picked, which stays picked, and stop once she has learned" {
  set_time_limit(120s)
  tab = open_season(4, [])
  for (nature, sentence, next, hunting) in [
    (Nature.steady, "Nights 5 to 7 passed.", 8, "Ready for crickets"),
    (Nature.quick, "", 6, "Ready for crickets"),
    (Nature.slow, "Nights 5 to 9 passed.", 10, "A beginner"),
  ] {
    load_season(tab, 4, lessons(4, 4, :openly, :lure), owlet: owlet_of(nature))
    for label in ["3 mice", "Behind a screen"] { tab.click(label) }
    expect keep_up(tab) == sentence and title(tab) == "Night {next} of 40"
    expect readings(tab)[2] == hunting
    expect picked(tab) == ["3", "Behind a screen", "Lure"]
  }
}

fn said(tab: BrowserTab) -> Advice? {
  Advice.all.first_where(tip => tip.words == advice_given(tab))
}

// What she says from night 8 on, and what the player presses for it.
const advice_to_spring: List<(Advice, List<Text>)> = [
  (:too_full, ["3 mice", "Keep this up"]),
  (:try_crickets, ["Crickets", "Keep this up"]),
  (:too_full, ["2 mice", "Keep this up"]),
  (:try_live_mice, ["1 mouse", "Live mice", "Keep this up"]),
  (:carry_on, ["Keep this up"]),
  (:open_door, ["Open the door", "Open it"]),
  (:first_flight, ["2 mice", "Stay away", "Keep this up"]),
  (:cut_back, ["1 mouse", "Keep this up"]),
  (:be_patient, ["Keep this up"]),
  (:good_sign, ["Keep this up"]),
  (:let_go, ["Leave her until spring", "Leave her be"]),
]

test "a slow owlet goes wild for a player who does as Morag says, with a press each time" {
  set_time_limit(120s)
  tab = open_season(4, [], owlet: owlet_of(:slow))
  tab.click("Lure")
  expect keep_up(tab) == "Nights 1 to 2 passed."
  expect keep_up(tab) == "Nights 3 to 4 passed." and readings(tab)[0] == "322 g"
  expect said(tab) == :step_back
  tab.click("Behind a screen")
  expect keep_up(tab) == "Nights 5 to 7 passed." and readings(tab)[0] == "333 g"
  expect said(tab) == :too_full

  for (tip, presses) in advice_to_spring {
    if tab.is_visible("Ask her advice") { tab.click("Ask her advice") }
    expect said(tab) == tip
    for label in presses {
      if label == "Keep this up" { press_and_skip(tab, label) } else { tab.click(label) }
    }
  }

  tab.click("Skip ahead")
  expect title(tab) == "She has no use for you"
}

test "Morag offers her new advice after a press, until the next morning, and only then" {
  set_time_limit(120s)
  start = lessons(4, 4, :openly, :lure) + lessons(2, 4, :screened, :lure)
  tab = open_season(4, start, owlet: owlet_of(:slow))

  // What she thinks of the evening isn't given away while the film runs.
  tab.click("Keep this up")
  expect said(tab) is none
  wait(6s)
  expect title(tab) == "Night 8 of 40" and said(tab) == :too_full

  tab.click("Let the night pass")
  expect said(tab) == :too_full
  wait(6s)
  expect tab.is_visible("Ask her advice")

  // The same morning, reached by a single night, and then by a press with no film.
  tab.set_reduced_motion(true)
  for label in ["Let the night pass", "Keep this up"] {
    load_season(tab, 4, start, owlet: owlet_of(:slow))
    tab.click(label)
    expect title(tab) == "Night 8 of 40" and (said(tab) is none) == (label != "Keep this up")
  }

  // This one ends for her manner, with advice that she has already given.
  wait(400ms)
  tab.click("Keep this up")
  expect tab.is_visible("Ask her advice")
  tab.click("Ask her advice")
  expect said(tab) == :too_full
}

// Which of the ten latest nights have a pellet waiting.
fn nights_with_pellets(tab: BrowserTab) -> List<Text> {
  tab.texts(css("tbody tr:has(.link) td:nth-child(1)"))
}

test "a free owl's nights stop only for what could be seen, and are all there after a reload" {
  set_time_limit(120s)
  tab = open_season(4, raised()[..20], owlet: owlet_of(:steady))
  for label in ["Open the door", "Open it", "1 mouse", "Stay away"] { tab.click(label) }
  expect keep_up(tab) == "Nights 21 to 24 passed."
    and readings(tab)[..2] == ["358 g", "Watches you"]
  expect nights_with_pellets(tab)[..3] == ["24", "22", "20"]
  expect keep_up(tab) == "Nights 25 to 29 passed." and readings(tab)[0] == "349 g"
  expect tab.is_visible("Weight on night 28")
  expect nights_with_pellets(tab) == ["29", "28", "24", "22", "20"]

  rows = tab.texts(css("tbody tr"))
  tab.reload()
  expect title(tab) == "Night 30 of 40" and tab.texts(css("tbody tr")) == rows

  for _ in 30..=34 { pass_night(tab) }
  expect not tab.is_visible("Leave her until spring")
  expect keep_up(tab) == "Nights 35 to 37 passed." and tab.is_visible("Leave her until spring")
  expect keep_up(tab) == "Nights 38 to 40 passed."
  tab.click("Wait for spring")
  tab.click("Skip ahead")
  expect title(tab) == "She has no use for you"
  expect account(tab) == "Nothing has touched the shelf since 18 November."
}

test "the report of several nights names the one that it tells of" {
  tab = open_season(4, raised() + nights(4, 1, :unseen), owlet: owlet_of(:steady))
  _ = keep_up(tab)
  expect account(tab) == "Nights 25 to 29 passed. On night 29, the shelf was untouched."
}

test "whatever a press reports of one night is that night's row, under that night's number" {
  set_time_limit(120s)
  moves = raised() + nights(18, 1, :unseen)
  tab = open_season(0, [])
  tab.set_reduced_motion(true)
  for length in 0..moves.size {
    load_season(tab, length, moves[..length], owlet: owlet_of(Nature.all[length % 4]))
    first = (column(tab, :night).first()?.to_int() else 0) + 1
    tab.click("Keep this up")
    (last, row) = (column(tab, :night)[0], column(tab, :account)[0])
    lead = if last == "{first}" { "" } else { "Nights {first} to {last} passed. On night {last}, " }
    expect account(tab).lower_ascii() == "{lead}{row}".lower_ascii()
  }
}

test "two seasons of eleven presses each make two rows in the book" {
  set_time_limit(120s)
  tab = open_page()
  tab.click("Take her in")
  for _ in 0..2 {
    expect account(tab) == "She came in a shoebox, and hasn't stopped staring since."
    for _ in 0..10 { _ = keep_up(tab) }
    expect keep_up(tab) == "Nights 37 to 40 passed." and title(tab) == "Winter"
    for label in ["Wait for spring", "Skip ahead", "Take in another owlet", "Yes, start over"] {
      tab.click(label)
    }
  }

  expect book_rows(tab)
    == ["2 | Steady | Never | She's staying", "1 | Steady | Never | She's staying"]
}

test "the nights stop at each warning, while there's still a choice" {
  tab = open_season(1, nights(12, 4, :openly))
  tab.click("0 mice")
  expect keep_up(tab) == "Nights 13 to 15 passed." and said(tab) == :feed_up
  expect keep_up(tab) == "" and tab.has_text(css(".low-weight"), "She's down to 253 g")
  expect tab.is_enabled("Bring her back") and tab.is_enabled("Let the night pass")

  expect keep_up(tab) == "" and tab.has_text(css(".low-weight"), "She's down to 232 g")
  expect keep_up(tab) == "" and tab.has_text(css(".low-weight"), "She's down to 213 g")
  expect not tab.is_visible("Keep this up")
}

test "the buttons are side by side on a phone, with their hint, and stay put during a film" {
  tab = open_season(4, nights(11, 4, :openly))
  tab.resize(320, 600)
  expect tab.has_text(css(".moves small"), "spends up to five nights on the plan you've picked")
  expect tab.has_text(css(".moves small"), "new advice from Morag")
  (main, other) = (tab.bounding_box("Let the night pass"), tab.bounding_box("Keep this up"))
  row = tab.bounding_box(css(".moves"))
  expect main.y == other.y and main.width > other.width and other.height >= 44.0
  expect main.x + main.width < other.x and other.x + other.width <= row.x + row.width + 0.5
  expect not tab.overflows_horizontally(css("html"))
    and not tab.overflows_horizontally(css(".moves"))

  tab.click("Keep this up")
  expect tab.bounding_box("Keep this up").x == other.x
}

test "one film covers five nights, and the report waits for it" {
  tab = open_season(4, nights(11, 4, :openly))
  tab.click("Keep this up")
  wait(2500ms)
  expect account(tab) == "The light goes…" and title(tab) == "Night 12 of 40"
  expect tab.is_disabled("Keep this up") and tab.is_visible("Skip ahead")
  wait(1s)
  expect nights_passed(tab) == "Nights 12 to 16 passed." and tab.is_enabled("Keep this up")
}

test "its film is skipped like any other, and a press just after a film makes no move" {
  set_time_limit(120s)
  tab = open_season(4, nights(11, 4, :openly))
  tab.click("Keep this up")
  tab.click(css(".stage"))
  for label in ["Keep this up", "Let the night pass"] {
    tab.click(label)
    expect nights_passed(tab) == "Nights 12 to 16 passed."
  }

  wait(400ms)
  tab.click("Keep this up")
  tab.reload()
  expect title(tab) == "Night 22 of 40"

  tab.set_reduced_motion(true)
  tab.double_click("Keep this up")
  expect nights_passed(tab) == "Nights 22 to 26 passed."
}

test "the sentence about the nights outlasts a new plan or a pellet, and goes at any move" {
  set_time_limit(120s)
  tab = open_season(4, [])
  tab.set_reduced_motion(true)
  fed = nights(11, 4, :openly)
  cases: List<(List<Move>, Text, List<Text>)> = [
    (fed, "4 mice", ["Let the night pass"]),
    (fed, "4 mice", ["Open the door", "Open it"]),
    (fed, "4 mice", ["Start over", "Yes, start over"]),
    // Morag is already asking for more mice, so the press runs on to the warning.
    (fed[..9] + nights(2, 0, :openly) + nights(1, 2, :openly), "0 mice", ["Bring her back"]),
  ]

  for (start, mice, move) in cases {
    load_season(tab, 4, start)
    for label in [mice, "Keep this up", "Lure"] { tab.click(label) }
    if mice != "0 mice" {
      for label in ["Look at her pellet", "Tease it apart", "Put it away"] { tab.click(label) }
    }

    wait(400ms)
    expect nights_passed(tab).starts_with("Nights {start.size + 1} to ")
    for label in move { tab.click(label) }
    expect nights_passed(tab) == ""
  }
}

fn page_and_save(tab: BrowserTab) -> List<Text> {
  words_and_chart(tab) + [tab.stored(:unsent, "owl") else ""]
}

test "a press leaves the page and the save that its nights would leave one at a time" {
  set_time_limit(120s)
  start = raised() + nights(4, 1, :unseen)
  tab = open_season(4, start, owlet: owlet_of(:steady))
  for _ in 25..=29 { pass_night(tab) }
  expected = page_and_save(tab)

  load_season(tab, 4, start, owlet: owlet_of(:steady))
  expect keep_up(tab) == "Nights 25 to 29 passed."
  lead = "Nights 25 to 29 passed. On night 29, the"
  expect page_and_save(tab).map(text => text.replace(lead, "The")) == expected
  tab.reload()
  expect page_and_save(tab) == expected
}

test "a tab that hasn't heard of another's nights goes on from them, and names only its own" {
  set_time_limit(120s)
  first = open_season(4, [])
  second = open_page()
  start = first.stored(:unsent, "owl")
  expect keep_up(second) == "Nights 1 to 2 passed."
  after_two = second.stored(:unsent, "owl")

  first.store(:unsent, "owl", start)
  first.store(:unsent, "owl", after_two, is_heard: false)
  expect title(first) == "Night 1 of 40"
  expect keep_up(first) == "Nights 3 to 4 passed."
  expect title(second) == "Night 5 of 40" and nights_passed(second) == ""
}

test "a tab that hasn't heard of the frost, or that its save was erased, spends no nights" {
  tab = open_season(4, nights(40, 4, :openly))
  at_frost = tab.stored(:unsent, "owl")
  load_season(tab, 4, nights(38, 4, :openly))
  tab.store(:unsent, "owl", at_frost, is_heard: false)
  tab.click("Keep this up")
  expect title(tab) == "Winter" and nights_passed(tab) == "" and tab.is_visible("Wait for spring")

  load_season(tab, 4, nights(38, 4, :openly))
  tab.store(:unsent, "owl", none, is_heard: false)
  tab.click("Keep this up")
  expect tab.is_visible("Take her in")
}

test "the button can be pressed again from the keyboard once its film is over, and not before" {
  tab = open_season(4, [])
  tab.focus("Keep this up")
  for sentence in ["Nights 1 to 2 passed.", "Nights 3 to 4 passed."] {
    tab.press("enter")
    wait(1s)
    tab.press("enter")
    wait(3s)
    expect nights_passed(tab) == sentence
  }
}
