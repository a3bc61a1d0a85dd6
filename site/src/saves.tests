// Opens the page part of the way through a season.
import json
import test_tabs { BrowserTab, TestColor, css, open_blank_tab, wait }

import ./art/paint { Point }
import ./rules/plan { Approach, Drill, Plan, Ration }
import ./rules/season { Move }

// The page takes this as another tab's save, which is much quicker than opening it again.
pub fn load_season(tab: BrowserTab, seed: Int, moves: List<Move>) {
  tab.store(:local, "owl", "\{\"seed\":{seed},\"moves\":{json.encode(moves)}}")
}

pub fn open_season(seed: Int, moves: List<Move>) -> BrowserTab {
  tab = open_blank_tab()
  tab.set_frame_rate(4)
  load_season(tab, seed, moves)
  tab.visit("/")
  tab
}

pub fn readings(tab: BrowserTab) -> List<Text> { tab.texts(css(".readings dd")) }

pub fn account(tab: BrowserTab) -> Text { tab.texts(css(".account")).join("") }

pub fn nights(count: Size, ration: Ration, approach: Approach) -> List<Move> {
  List.filled(count, Move.spend_night(Plan { ration, approach }))
}

fn lessons(count: Size, ration: Ration, approach: Approach, drill: Drill) -> List<Move> {
  List.filled(count, Move.spend_night(Plan { ration, approach, drill }))
}

// Twenty nights of meals and practice, after which the door is opened.
pub fn raised() -> List<Move> {
  lessons(4, 4, :openly, :lure)
    + lessons(6, 3, :screened, :crickets)
    + lessons(10, 3, :screened, :live_mouse)
    + [:open_door]
}

pub fn pass_night(tab: BrowserTab) {
  tab.click("Let the night pass")
  tab.click("Skip ahead")

  // The page takes no move for a moment after a film.
  wait(400ms)
}

// The color of the picture at a point in the scene's own units.
pub fn color_in_scene(tab: BrowserTab, at: Point) -> TestColor {
  scale = tab.bounding_box(css(".stage")).width / 960.0
  tab.color_at(css(".stage"), at.x * scale, at.y * scale)
}

// Only the mice and her breast are nearly white.
pub fn is_pale(tab: BrowserTab, at: Point) -> Bool {
  color = color_in_scene(tab, at)
  color.r > 200 and color.g > 200 and color.b > 190
}

pub fn mice_drawn(tab: BrowserTab) -> Int {
  [674.0, 647.0, 620.0, 593.0].count(x => is_pale(tab, Point { x: x + 2.0, y: 352.0 }))
}

pub fn is_owl_on_perch(tab: BrowserTab) -> Bool { is_pale(tab, Point { x: 392.0, y: 292.0 }) }
