// What's left of a meal: a skull on a wisp of fur, or a cricket's leg. Each is about 70 units long.
import browser

import ../rules/prey { Prey }
import ./paint { fill, oval, stroke }

const bone = "#efe3c4"
const hollow = "#4a3b30"

pub table fur_of(prey: Prey) -> Str {
  :white_mouse => "#cfc8bc"
  :cricket     => "#5d5a35"
  :brown_mouse => "#6b4f3a"
  :field_vole  => "#4a4038"
  :wood_mouse  => "#7a5c3c"
  :shrew       => "#343032"
  :young_rat   => "#59524d"
}

pub fn draw(pen: CanvasRenderingContext2D, prey: Prey) {
  if prey == :cricket { return draw_cricket_leg(pen) }
  stroke(pen, fur_of(prey), 3.0, "M-26 27q14 6 30 1M-18 32q20 3 40-5M-4 27q16 3 32-5")
  match prey {
    :shrew => draw_shrew(pen)
    :field_vole => draw_rodent(pen, 0.95, 1.15)
    :young_rat => draw_rodent(pen, 1.3, 1.1)
    else => draw_rodent(pen, 0.95, 0.9)
  }
}

// A vole's skull is blunter than a mouse's, and a rat's is longer. All have orange front teeth.
fn draw_rodent(pen: CanvasRenderingContext2D, length: F64, depth: F64) {
  pen.scale(length, depth)
  stroke(pen, "#e08a2e", 3.2, "M-31-2q-5 7 1 13M-17 20q-8 0-11-7")
  fill(pen, bone, "M-34-5Q-12-18 10-18Q34-18 33-1Q32 10 18 9L-8 8Q-18 0-30 3Z")
  fill(pen, bone, "M-19 18Q-8 18-4 14H12L24 11Q22 18 25 22Q2 27-19 22Z")
  oval(pen, hollow, 0.0, -4.0, 9.0, 6.0)
  oval(pen, hollow, 23.0, 3.0, 2.4, 2.4)
  stroke(pen, "#b9a780", 1.2, "M14-17q-3 5 1 9M-6 8v3M-1 8v3M4 8v3M9 8v3")
}

// A shrew is told by its long snout and the red tips of its teeth.
fn draw_shrew(pen: CanvasRenderingContext2D) {
  fill(pen, bone, "M-32 1Q-8-8 6-10Q26-14 27-1Q27 7 14 6L-30 5Z")
  fill(pen, bone, "M-28 15H8L16 10L18 18Q-4 21-28 17Z")
  oval(pen, hollow, -2.0, -2.0, 3.4, 2.4)
  stroke(pen, "#b3342a", 2.2, "M-30 5v3M-24 5v3M-18 5v3M-12 6v2M-26 14v-1M-20 14v-1M-14 14v-1")
}

fn draw_cricket_leg(pen: CanvasRenderingContext2D) {
  fill(pen, "#a39a4a", "M-24 14Q-20-10 6-16Q0 8-24 14Z")
  stroke(pen, "#a39a4a", 2.2, "M5-15L22 16l8 2M11-4l5-2M15 3l5-2M19 10l5-2")
}
