// Reads the picture's pixels.
import test_tabs { BrowserTab, TestColor, css }

import ../art/paint { Point }

// The color of the picture at a point in the scene's own units.
pub fn color_in_scene(tab: BrowserTab, at: Point) -> TestColor {
  scale = tab.bounding_box(css(".stage")).width / 960.0
  tab.color_at(css(".stage"), at.x * scale, at.y * scale)
}

// Only the mice and her breast are nearly white.
pub fn is_pale(tab: BrowserTab, at: Point) -> Bool {
  color = color_in_scene(tab, at)
  color.r > 200 and color.g > 200 and color.b > 190
}

pub fn mice_drawn(tab: BrowserTab) -> Int {
  [674.0, 647.0, 620.0, 593.0].count(x => is_pale(tab, Point { x: x + 2.0, y: 352.0 }))
}

pub fn is_owl_on_perch(tab: BrowserTab) -> Bool { is_pale(tab, Point { x: 392.0, y: 292.0 }) }
