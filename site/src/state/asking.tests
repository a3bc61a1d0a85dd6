// The three questions that the page asks, and what an answer does while another tab plays.
import json
import test_tabs { BrowserTab, css, wait }

import ../rules/moves { nights, owlet_of, raised }
import ../rules/save { Owlet, played }
import ../rules/season { Move }
import ../testing/reading { book_rows, picked, title }
import ../testing/tabs { open_page, open_season, pass_night, start_over }

with test_tabs

fn is_asking(tab: BrowserTab) -> Bool { tab.count(css("dialog[open]")) > 0 }

test "starting over asks first" {
  tab = open_season(1, nights(3, 3, :openly))
  tab.click("Start over")
  tab.press("escape")
  expect title(tab) == "Night 4 of 40"
  start_over(tab)
  expect title(tab) == "Night 1 of 40"
  expect picked(tab) == ["4", "In plain sight", "None"]
}

test "a question says what a yes would do, and has buttons of its own" {
  tab = open_season(4, raised()[..20], owlet: owlet_of(:steady))
  for (button, heading, detail, no, yes) in [
    (
      "Start over",
      "Start over?",
      "This owl's season will be forgotten.",
      "Cancel",
      "Yes, start over",
    ),
    (
      "Open the door",
      "Open the door?",
      "It stays open. From then on, you'll have only the shelf and her pellets to go by.",
      "Not yet",
      "Open it",
    ),
  ] {
    tab.click(button)
    expect tab.is_visible(heading) and tab.is_visible(detail)
    expect tab.texts(css("dialog[open] button")) == [no, yes]
    tab.click(no)
  }
}

test "a question about a finished season closes when another tab takes in an owlet" {
  set_time_limit(120s)
  first = open_season(4, nights(40, 4, :openly) + [:step_away(1)], owlet: owlet_of(:steady))
  first.click("Take in another owlet")
  expect is_asking(first)

  second = open_page()
  second.set_reduced_motion(true)
  for label in ["Take in another owlet", "Yes, start over"] { second.click(label) }
  for _ in 0..6 {
    second.click("Keep this up")
    wait(400ms)
  }

  expect not is_asking(first)
  expect title(first) == "Night 17 of 40" and title(second) == "Night 17 of 40"
  expect book_rows(first) == ["1 | Steady | Never | She's staying"]
}

table Asked  | button: Str              | yes: Str {
  start_over | "Start over"             | "Yes, start over"
  door       | "Open the door"          | "Open it"
  leaving    | "Leave her until spring" | "Leave her be"
}

// Seed 4's moves, up to an evening on which it can be asked, and again on the next.
fn moves_before(question: Asked) -> List<Move> {
  if question == :leaving { raised() + nights(17, 1, :unseen) } else { raised()[..20] }
}

test "each question closes when another tab spends a night, which is the only move made" {
  set_time_limit(120s)
  for question in Asked.all {
    first = open_season(4, moves_before(question))
    second = open_page()
    first.click(question.button)
    pass_night(second)
    expect not is_asking(first)
    expect title(first) == if question == :leaving { "Night 39 of 40" } else { "Night 22 of 40" }

    // It can be asked again, about the new evening.
    first.click(question.button)
    expect is_asking(first)
    for tab in [first, second] { tab.close() }
  }
}

// What another tab may do while a question is open. A twin is a new owlet with the same seed, who
// has been played in the same way.
type Meanwhile =
  | nothing
  | opens_pellet
  | spends_night
  | says_yes
  | starts_over
  | raises_twin
  | erases

fn text_after(meanwhile: Meanwhile, question: Asked) -> Text? {
  (owlet, next) = (owlet_of(:steady), Owlet { id: "the next", nature: :steady })
  moves = moves_before(question)
  var saved = played(4, moves, owlet: owlet)
  match meanwhile {
    :nothing => {}
    :opens_pellet => saved.opened_pellets.push(20)
    :spends_night => saved.add_move(nights(1, 1, :unseen)[0])
    :says_yes => saved.add_move(if question == :leaving { :step_away(1) } else { :open_door })
    :starts_over => saved = played(4, [], owlet: next)
    :raises_twin => saved = played(4, moves, owlet: next)
    :erases => return none
  }

  json.encode(saved)
}

test "a yes acts just when it's still the same owl and evening, whether or not the tab has heard" {
  set_time_limit(120s)
  tab = open_page()
  tab.set_reduced_motion(true)
  for question in Asked.all {
    for meanwhile in Meanwhile.all {
      for is_heard in [true, false] {
        tab.store(:unsent, "owl", text_after(:nothing, question))
        tab.click(question.button)
        text = text_after(meanwhile, question)
        tab.store(:unsent, "owl", text, is_heard: is_heard)

        still_applies = meanwhile is :nothing | :opens_pellet
        expect is_asking(tab) == (still_applies or not is_heard)
        if is_asking(tab) { tab.click(question.yes) }
        expect not is_asking(tab) and (tab.stored(:unsent, "owl") != text) == still_applies
        if meanwhile == :starts_over { expect title(tab) == "Night 1 of 40" }
      }
    }
  }
}

test "the welcome page doesn't take in an owlet over one that it hasn't heard of" {
  tab = open_page()
  tab.set_reduced_motion(true)
  text = text_after(:nothing, :door)
  tab.store(:unsent, "owl", text, is_heard: false)
  tab.click("Take her in")
  expect tab.stored(:unsent, "owl") == text and title(tab) == "Night 21 of 40"
}

test "starting over in a tab that had no room to save doesn't erase what another has saved since" {
  tab = open_season(4, [])
  tab.set_storage_full(true)
  pass_night(tab)
  tab.set_storage_full(false)
  tab.click("Start over")
  text = text_after(:raises_twin, :door)
  tab.store(:unsent, "owl", text)
  if is_asking(tab) { tab.click("Yes, start over") }
  expect tab.stored(:unsent, "owl") == text
}
