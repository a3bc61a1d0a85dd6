// Opens the page part of the way through a season.
import json
import test_tabs { BrowserTab, TestColor, css, open_blank_tab, wait }

import ./art/paint { Point }
import ./rules/nature { Nature }
import ./rules/plan { Approach, Drill, Plan, Ration }
import ./rules/save { Owlet }
import ./rules/season { Move }

// The page takes this as another tab's save, which is much quicker than opening it again. With no
// owlet, it's a save from before there were natures.
pub fn load_season(tab: BrowserTab, seed: Int, moves: List<Move>, owlet: Owlet? = none) {
  tab.store(:unsent, "owl", json.fill(`{"seed":?,"moves":?,"owlet":?}`, seed, moves, owlet))
}

pub fn owlet_of(nature: Nature) -> Owlet { Owlet { id: "an owlet who is {nature.name}", nature } }

pub fn open_season(seed: Int, moves: List<Move>, owlet: Owlet? = none) -> BrowserTab {
  tab = open_blank_tab()
  tab.set_frame_rate(4)

  // A test can reach `:unsent` only once the page is open.
  tab.visit("/")
  load_season(tab, seed, moves, owlet: owlet)
  tab.reload()
  tab
}

pub fn readings(tab: BrowserTab) -> List<Text> { tab.texts(css(".readings dd")) }

pub fn account(tab: BrowserTab) -> Text { tab.texts(css(".account")).join("") }

pub fn nights(count: Size, ration: Ration, approach: Approach) -> List<Move> {
  List.filled(count, Move.spend_night(Plan { ration, approach }))
}

pub fn lessons(count: Size, ration: Ration, approach: Approach, drill: Drill) -> List<Move> {
  List.filled(count, Move.spend_night(Plan { ration, approach, drill }))
}

// Twenty nights of meals and practice, after which the door is opened.
pub fn raised() -> List<Move> {
  lessons(4, 4, :openly, :lure)
    + lessons(6, 3, :screened, :crickets)
    + lessons(10, 3, :screened, :live_mouse)
    + [:open_door]
}

// One mouse on each night that's left of the autumn, and then through the winter.
pub fn left_alone() -> List<Move> { nights(40, 1, :unseen) + [:step_away(1)] }

pub fn pass_night(tab: BrowserTab) {
  tab.click("Let the night pass")
  tab.click("Skip ahead")

  // The page takes no move for a moment after a film.
  wait(400ms)
}

// The color of the picture at a point in the scene's own units.
pub fn color_in_scene(tab: BrowserTab, at: Point) -> TestColor {
  scale = tab.bounding_box(css(".stage")).width / 960.0
  tab.color_at(css(".stage"), at.x * scale, at.y * scale)
}

// Only the mice and her breast are nearly white.
pub fn is_pale(tab: BrowserTab, at: Point) -> Bool {
  color = color_in_scene(tab, at)
  color.r > 200 and color.g > 200 and color.b > 190
}

pub fn mice_drawn(tab: BrowserTab) -> Int {
  [674.0, 647.0, 620.0, 593.0].count(x => is_pale(tab, Point { x: x + 2.0, y: 352.0 }))
}

pub fn is_owl_on_perch(tab: BrowserTab) -> Bool { is_pale(tab, Point { x: 392.0, y: 292.0 }) }

// Seed 4 as the release before natures saved it, with the fingerprint that it gave.
fn old_save(moves: List<Move>, fingerprint: Str) -> Text {
  json.fill(`{"seed":4,"moves":?,"opened_pellets":[],"fingerprint":?}`, moves, fingerprint)
}

pub fn old_save_on_night_21() -> Text { old_save(raised()[..20], "d7d5b907f70cf7c8") }

pub fn old_save_in_spring() -> Text {
  old_save(raised() + nights(20, 1, :unseen) + [:step_away(1)], "0854fc1a125946ef")
}

// From the aviary on night 21 to the spring, in a tab that shows no films.
pub fn let_her_go(tab: BrowserTab) {
  for label in ["Open the door", "Open it", "1 mouse", "Stay away"] { tab.click(label) }
  for _ in 21..=40 {
    tab.click("Let the night pass")
    wait(400ms)
  }

  tab.click("Wait for spring")
}
