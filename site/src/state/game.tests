import test_tabs { css, open_tab, wait }

import ../rules/moves { nights }
import ../rules/volunteers { play_out }
import ../testing/reading { readings, says_season_is_lost, title, whole_column, words_and_chart }
import ../testing/tabs { load_season, open_page, open_season, pass_night }

with test_tabs

test "a save that can't be read gives a fresh start" {
  tab = open_tab("/")
  tab.store(:unsent, "owl", `{"seed":1,"moves":[{"step_away":99}]}`)
  tab.reload()
  expect tab.is_visible("Take her in")
}

test "a save that can't be read leaves a note, until a new owlet is taken in" {
  tab = open_tab("/")
  expect tab.is_visible("Take her in") and not says_season_is_lost(tab)

  lost = `{"seed":8,"moves":["nonsense"]}`
  tab.store(:unsent, "owl", lost)
  for _ in 0..2 {
    tab.reload()
    expect says_season_is_lost(tab) and tab.stored(:unsent, "owl") == lost
  }

  tab.click("Take her in")
  expect title(tab) == "Night 1 of 40" and not says_season_is_lost(tab)
  tab.reload()
  expect title(tab) == "Night 1 of 40" and not says_season_is_lost(tab)
  expect tab.stored(:unsent, "owl.unread") == lost
}

test "a second lost save is kept beside the first" {
  tab = open_page()
  for text in ["nonsense", "rubbish"] {
    tab.store(:unsent, "owl", text)
    tab.reload()
    expect says_season_is_lost(tab)
    tab.click("Take her in")
  }

  expect tab.stored(:unsent, "owl.unread") == "nonsense"
  expect tab.stored(:unsent, "owl.unread.2") == "rubbish"
}

// The text as it would be if it were cut short, or had lost a few characters, at any point.
fn damaged(text: Str) -> List<Text> {
  List.filled_by(text.size, at => Text(text[..at]))
    + List.filled_by(text.size - 8, at => text[..at] + text[at + 9..])
}

test "whatever text is saved, the page has either a season or the note, and a lost text is kept" {
  set_time_limit(120s)
  tab = open_season(8, [])
  for text in damaged(`{"seed":8,"moves":["bring_back"]}`) + ["\{}", "null", `{"seed":null}`] {
    // A tab that has a season open would carry on with it.
    tab.store(:unsent, "owl", none)
    tab.store(:unsent, "owl", text)
    expect says_season_is_lost(tab) != tab.is_visible("Start over")
    if says_season_is_lost(tab) {
      tab.click("Take her in")
      expect tab.stored(:unsent, "owl.unread") == text
      tab.store(:unsent, "owl.unread", none)
    }
  }
}

test "a tab whose save goes bad carries on, and one whose save is erased unheard gives the note" {
  tab = open_season(1, nights(1, 4, :openly))
  tab.store(:unsent, "owl", "nonsense", is_heard: false)
  pass_night(tab)
  tab.reload()
  expect readings(tab)[0] == "301 g" and tab.stored(:unsent, "owl.unread") == "nonsense"

  tab.store(:unsent, "owl", none, is_heard: false)
  tab.click("Let the night pass")
  expect says_season_is_lost(tab)
  tab.reload()
  expect says_season_is_lost(tab)
}

test "the game goes on when the browser has no room to save it" {
  tab = open_season(1, [])
  tab.set_storage_full(true)
  pass_night(tab)
  pass_night(tab)
  expect readings(tab)[0] == "301 g"
  expect tab.has_text(css("body"), "Your changes couldn't be saved on this device.")
}

test "twenty nights outlast a reload, and a change of the rules doesn't rewrite them" {
  set_time_limit(120s)
  tab = open_season(8, [])
  tab.set_reduced_motion(true)
  for (count, choices) in [
    (4, ["4 mice", "In plain sight", "Lure"]),
    (6, ["3 mice", "Behind a screen", "Crickets"]),
    (10, ["3 mice", "Behind a screen", "Live mice"]),
  ] {
    for label in choices { tab.click(label) }
    for _ in 0..count {
      tab.click("Let the night pass")
      wait(400ms)
    }
  }

  tab.reload()
  expect title(tab) == "Night 21 of 40" and not says_season_is_lost(tab)
  expect whole_column(tab, :grams).reversed()[4] == "323"

  // Another seed stands for other rules, by which she'd have weighed 324 g on night 5.
  changed = (tab.stored(:unsent, "owl") else "").replace(`"seed":8,`, `"seed":9,`)
  tab.store(:unsent, "owl", changed)
  tab.reload()
  expect says_season_is_lost(tab) and tab.count(css("tbody td")) == 0
  tab.click("Take her in")
  expect tab.stored(:unsent, "owl.unread") == changed
}

// Each stands for some change of the rules: to her luck, her meals, her lessons or the winter.
const rewrites: [(Str, Str); 6] = [
  (`"seed":3,`, `"seed":4,`),
  (`"ration":4`, `"ration":3`),
  (`"lure"`, `"crickets"`),
  (`"unseen"`, `"screened"`),
  (`"open_door",`, ""),
  (`"step_away":1`, `"step_away":2`),
]

test "from its next move on, a season opens as it was last seen or not at all" {
  set_time_limit(120s)
  moves = play_out(:careful, 3)
  tab = open_season(3, [])
  tab.set_reduced_motion(true)
  stages: List<(Int, List<Text>)> = [
    (0, ["Let the night pass"]),
    (20, ["Open the door", "Open it"]),
    (30, ["Let the night pass", "Look at her pellet", "Tease it apart", "Put it away"]),
    (moves.size - 1, ["Leave her until spring", "Leave her be"]),
  ]

  for (count, presses) in stages {
    load_season(tab, 3, moves[..count])
    for label in presses { tab.click(label) }
    (seen, text) = (words_and_chart(tab), tab.stored(:unsent, "owl") else "")
    for (from, to) in rewrites {
      tab.store(:unsent, "owl", none)
      tab.store(:unsent, "owl", text.replace(from, to))
      expect says_season_is_lost(tab) or words_and_chart(tab) == seen
    }

    tab.store(:unsent, "owl", text)
    tab.reload()
    expect words_and_chart(tab) == seen
  }
}

test "two tabs share one owl" {
  first = open_season(1, [])
  second = open_tab("/")
  pass_night(first)
  pass_night(second)
  expect readings(first)[0] == "301 g" and readings(second)[0] == "301 g"
}

test "two tabs that move at the same moment leave a save that opens, with both nights" {
  first = open_season(1, [])
  second = open_tab("/")
  start = first.stored(:unsent, "owl")
  pass_night(second)
  after_one = second.stored(:unsent, "owl")

  // The first tab moves before it has heard of the second's move.
  first.store(:unsent, "owl", start)
  first.store(:unsent, "owl", after_one, is_heard: false)
  expect readings(first)[0] == "276 g"
  pass_night(first)
  second.reload()
  expect readings(first)[0] == "301 g" and readings(second)[0] == "301 g"
}

// `:unsent` is the one area that outlasts a killed browser. test/killed_browser.mjs shows that it
// does.
test "whatever is done on the page, nothing is kept where a killed browser would lose it" {
  set_time_limit(120s)
  tab = open_page()
  tab.set_reduced_motion(true)
  tab.click("Take her in")
  while tab.is_visible("Keep this up") {
    tab.click("Keep this up")
    wait(400ms)
  }

  tab.click("Wait for spring")
  tab.run_random_steps(20)
  expect tab.stored_keys(:local) == [] and tab.stored_keys(:device) == []
  expect tab.stored_keys(:unsent) == ["owl", "ringing-book"]
}
