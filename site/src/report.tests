import test_tabs { css }

import ./rules/moves { lessons, nights, owlet_of, raised }
import ./rules/season
import ./rules/volunteers { play_out, real_owl }
import ./testing/reading { account, advice_given, readings, title }
import ./testing/tabs { load_season, open_season, pass_night }

with test_tabs

test "the warden speaks up on the first evening" {
  tab = open_season(1, [])
  expect tab.has_text(css(".advice"), "won't feed herself yet") and readings(tab)[2] == "A beginner"
}

test "later she has to be asked, afresh each evening" {
  tab = open_season(3, nights(4, 4, :openly) + lessons(6, 3, :screened, :lure))
  expect readings(tab)[2] == "Ready for crickets" and not tab.has_text(css(".advice"), "crickets")
  tab.click("Ask her advice")
  expect tab.has_text(css(".advice"), "crickets")
  pass_night(tab)
  expect tab.is_visible("Ask her advice")
}

test "while she stays away, her manner and her weight are those of her last visit" {
  // She last came on night 31. Seeing you about has since made her watchful, but you can't know it.
  moves = play_out(:careful, 3)[..32] + nights(2, 1, :openly)
  owl = real_owl(season.replay(3, moves))
  expect owl.memory.fondness == 22 and owl.body.weight != 348

  tab = open_season(3, moves)
  expect readings(tab) == ["348 g", "Keeps her distance", "2 nights in a row"]
}

test "the warden says that she's done with us only if she can't be fond of you" {
  set_time_limit(120s)
  tab = open_season(4, [])
  for (seed, moves, manner, words) in [
    (5, nights(19, 1, :screened), "Calls out for you", "may still be fond of you"),
    (6, nights(10, 1, :unseen) + nights(8, 1, :openly), "Watches you", "may still be fond of you"),
    (4, nights(17, 1, :unseen), "Keeps her distance", "I think that she's done with us."),
  ] {
    load_season(tab, seed, raised() + moves)
    expect readings(tab)[1] == manner and tab.has_text(css(".advice"), words)
    expect tab.is_visible("Leave her until spring")
  }
}

test "with no practice, the warden urges the lure, and from night 31 the door" {
  fed = nights(4, 4, :openly) + nights(25, 4, :screened)
  tab = open_season(4, fed, owlet: owlet_of(:steady))
  expect title(tab) == "Night 30 of 40"
  expect advice_given(tab) == "She'll never be too young to chase something. Try the lure."
  pass_night(tab)
  expect advice_given(tab)
    == "The frost isn't far off, and she needs time to learn the fields. It's now or next year."
}

test "the warden says to keep away from a clingy owlet only once she dares to eat alone" {
  fed = lessons(4, 4, :openly, :lure) + lessons(1, 4, :screened, :lure)
  tab = open_season(4, fed, owlet: owlet_of(:clingy))
  tab.click("Ask her advice")
  expect title(tab) == "Night 6 of 40" and readings(tab)[1] == "Calls out for you"
  expect advice_given(tab).starts_with("That's the way.")

  pass_night(tab)
  tab.click("Ask her advice")
  expect readings(tab)[1] == "Calls out for you"
  expect advice_given(tab)
    == "She's waiting for you. That's sweet, and out there it could kill her. Keep away."
}

test "the warden says that one mouse will do, once two have been left untouched" {
  moves = raised() + nights(8, 1, :unseen) + nights(1, 2, :unseen)
  tab = open_season(4, moves, owlet: owlet_of(:steady))
  expect account(tab) == "The shelf was untouched."
  expect advice_given(tab)
    == "Nothing taken! One mouse will do from now on. Any more would only tempt her back."
}
