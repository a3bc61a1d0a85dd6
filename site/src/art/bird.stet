// A barn owl, seen from the front, with her feet at the origin. She's about 160 units tall.
import browser
import math { tau }

import ./paint { Point, disc, fill, oval, placed, scatter, stroke }

pub data Pose {
  at: Point,
  scale: F64 = 1.0,
  // Where she's looking, from -1 to 1 each way.
  gaze: Point = Point { x: 0.0, y: 0.0 },
  // From 0 with her eyes wide to 1 with them shut.
  drowsiness: F64 = 0.0,
  // From 1 for a fluffy owlet to 0 once she has her feathers.
  down: F64 = 0.0,
  is_flying: Bool = false,
}

const gold = "#d9a254"
const ash = "#9a948f"
const cream = "#fbf3e2"

pub fn draw(pen: CanvasRenderingContext2D, pose: Pose, seconds: F64) {
  placed(pen, pose.at, pose.scale * (1.0 - 0.14 * pose.down), 0.0, () => {
    if pose.is_flying { on_both_sides(pen, () => draw_spread_wing(pen, seconds)) }
    fill(pen, "#b98846", "M-15-30L-12 8Q0 14 12 8L15-30Z")
    on_both_sides(pen, () => draw_leg(pen))
    draw_breast(pen)
    if not pose.is_flying { on_both_sides(pen, () => draw_folded_wing(pen)) }
    draw_down(pen, Point { x: 0.0, y: -58.0 }, 35.0, 38.0, pose.down)

    // An owl judges distance by swaying her head, and a young one does it all the time.
    sway = (seconds * 1.9).sin() * (0.6 + 4.5 * pose.down)
    neck = Point {
      x: sway + 5.0 * pose.gaze.x,
      y: -122.0 + 5.0 * pose.gaze.y + (seconds * 1.3).cos(),
    }

    placed(
      pen,
      neck,
      1.0,
      0.2 * pose.gaze.x * pose.gaze.y + sway * 0.035,
      () => draw_head(pen, pose, seconds),
    )
  })
}

fn on_both_sides(pen: CanvasRenderingContext2D, draw_right: fn()) {
  draw_right()
  pen.save()
  pen.scale(-1, 1)
  draw_right()
  pen.restore()
}

fn draw_leg(pen: CanvasRenderingContext2D) {
  stroke(pen, "#efe4d0", 8.0, "M12-28L10-4")
  stroke(pen, "#b9a08c", 3.6, "M10-3l-6 8M10-3l1 9M10-3l7 7")
}

fn draw_breast(pen: CanvasRenderingContext2D) {
  fill(pen, cream, "M-30-112C-46-80-34-26 0-16C34-26 46-80 30-112Z")
  oval(pen, "rgb(226 180 110 / 0.35)", 0.0, -92.0, 30.0, 18.0)
  for i in 0..20 {
    disc(pen, "#8b7763", 42.0 * scatter(i, 31) - 21.0, -82.0 + 50.0 * scatter(i, 32), 0.9)
  }
}

fn draw_folded_wing(pen: CanvasRenderingContext2D) {
  fill(pen, gold, "M28-112C52-96 48-40 22-2C26-36 18-72 28-112Z")
  fill(pen, ash, "M33-104C46-92 46-70 41-54C34-66 31-86 33-104Z")
  stroke(pen, "#9c6c33", 1.3, "M27-50l10-3M26-39l8-3M25-28l6-2")
  for i in 0..5 {
    disc(pen, "#fff", 36.0 + 3.0 * scatter(i, 33) + F64(i), -95.0 + 7.5 * F64(i), 1.1)
  }
}

fn draw_spread_wing(pen: CanvasRenderingContext2D, seconds: F64) {
  placed(pen, Point { x: 24.0, y: -92.0 }, 1.0, 0.55 * (seconds * 13.0).sin() - 0.1, () => {
    fill(
      pen,
      cream,
      "M0-16Q70-52 148-22Q150-8 134-6Q136 8 118 6Q116 22 98 18Q92 34 74 28Q64 44 46 36Q26 50 0 40Z",
    )
    fill(pen, gold, "M0-18Q70-54 148-22Q70-34 0 2Z")
    stroke(pen, "#cbb896", 1.3, "M134-6L92-16M118 6L82-10M98 18L68-6M74 28L52-2M46 36L32 4")
  })
}

// The fluff thins out tuft by tuft as she grows.
fn draw_down(pen: CanvasRenderingContext2D, middle: Point, across: F64, tall: F64, down: F64) {
  if down <= 0.0 { return }
  oval(
    pen,
    "rgb(246 241 234 / {min(1.0, down * 1.3)})",
    middle.x,
    middle.y,
    across + 3.0,
    tall + 3.0,
  )
  for i in 0..44 {
    if scatter(i, 34) > down + 0.1 { continue }
    angle = tau * F64(i) / 44.0
    reach = 0.86 + 0.2 * scatter(i, 35)
    color = if i % 3 == 0 { "#e9e1d8" } else { "#f9f5ef" }
    x = middle.x + across * reach * angle.cos()
    disc(pen, color, x, middle.y + tall * reach * angle.sin(), 4.0 + 5.5 * down)
  }
}

fn draw_head(pen: CanvasRenderingContext2D, pose: Pose, seconds: F64) {
  oval(pen, gold, 0.0, 0.0, 39.0, 37.0)
  fill(pen, ash, "M-30-22Q0-50 30-22Q0-38-30-22Z")
  draw_down(pen, Point { x: 0.0, y: -1.0 }, 35.0, 33.0, pose.down)

  // The face slides across the head and narrows as she turns.
  pen.translate(11.0 * pose.gaze.x, 2.0 + 6.0 * pose.gaze.y)
  pen.scale(1.0 - 0.16 * pose.gaze.x.abs(), 1)
  heart = "M0-17C-8-34-33-30-33-5C-33 15-14 29 0 34C14 29 33 15 33-5C33-30 8-34 0-17Z"
  fill(pen, "#fffdf7", heart)
  stroke(pen, "#b47d3c", 2.4, heart)

  is_blinking = seconds.floor_mod(4.7) > 4.55
  on_both_sides(pen, () => draw_eye(pen, if is_blinking { 1.0 } else { pose.drowsiness }))
  fill(pen, "#efe6d6", "M0-16Q6 2 3 12H-3Q-6 2 0-16Z")
  fill(pen, "#dcae9a", "M-3 10Q0 7 3 10L0 21Z")
}

fn draw_eye(pen: CanvasRenderingContext2D, drowsiness: F64) {
  fill(pen, "rgb(196 146 96 / 0.3)", "M4 10Q3-10 15-12Q25-10 23-1Q14 4 4 10Z")
  oval(pen, "#15100f", 14.0, -3.0, 6.3, max(0.8, 6.8 * (1.0 - drowsiness)))
  if drowsiness < 0.4 { disc(pen, "#fff", 15.6, -5.6, 1.7) }
}
