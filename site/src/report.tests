import test_tabs { css }

import ./rules/plan { Plan }
import ./rules/season { Move }
import ./saves { nights, open_season, pass_night, readings }

with test_tabs

test "the warden speaks up on the first evening" {
  tab = open_season(1, [])
  expect tab.has_text(css(".advice"), "won't feed herself yet") and readings(tab)[2] == "A beginner"
}

test "later she has to be asked, afresh each evening" {
  practice = List.filled(6, Move.spend_night(Plan { ration: 3, approach: :screened, drill: :lure }))
  tab = open_season(3, nights(4, 4, :openly) + practice)
  expect readings(tab)[2] == "Ready for crickets" and not tab.has_text(css(".advice"), "crickets")
  tab.click("Ask her advice")
  expect tab.has_text(css(".advice"), "crickets")
  pass_night(tab)
  expect tab.is_visible("Ask her advice")
}
