// Opens the page part of the way through a season.
import json
import test_tabs { BrowserTab, css, open_tab }

import ./rules/plan { Approach, Plan, Ration }
import ./rules/season { Move }

pub fn open_season(seed: Int, moves: List<Move>) -> BrowserTab {
  tab = open_tab("/")
  tab.set_frame_rate(4)
  tab.store(:local, "owl", "\{\"seed\":{seed},\"moves\":{json.encode(moves)}}")
  tab.reload()
  tab
}

pub fn readings(tab: BrowserTab) -> List<Text> { tab.texts(css(".readings dd")) }

pub fn account(tab: BrowserTab) -> Text { tab.texts(css(".account")).join("") }

pub fn nights(count: Size, ration: Ration, approach: Approach) -> List<Move> {
  List.filled(count, Move.spend_night(Plan { ration, approach }))
}

pub fn pass_night(tab: BrowserTab) { tab.click("Let the night pass") }
