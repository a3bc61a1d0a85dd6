// What the volunteer puts out: the mice on the shelf, and the practice hunts.
import browser

import ../rules/plan { Drill }
import ./aviary { tub }
import ./paint { Point, disc, fill, oval, placed, scatter, stroke }

fn place_of_mouse(index: Int) -> Point { Point { x: 674.0 - 27.0 * F64(index), y: 352.0 } }

pub fn draw_ration(pen: CanvasRenderingContext2D, mice: Int) {
  for i in 0..mice {
    placed(pen, place_of_mouse(i), 0.9, 0.0, () => draw_mouse(pen, "#fffaf2"))
  }
}

fn draw_mouse(pen: CanvasRenderingContext2D, fur: Str) {
  stroke(pen, "#e3a9a2", 1.5, "M10 4q7 3 5 14")
  fill(pen, fur, "M-15 5Q-9-6 1-7Q13-7 12 6Z")
  disc(pen, "#e9b4ad", -6.0, -4.0, 3.0)
  disc(pen, "#d98f8a", -15.0, 4.5, 1.3)
}

pub fn draw_drill(pen: CanvasRenderingContext2D, drill: Drill, seconds: F64) {
  match drill {
    :lure => draw_lure(pen, seconds)
    :crickets => draw_crickets(pen, seconds)
    :live_mouse => draw_tub(pen, seconds)
  }
}

fn draw_lure(pen: CanvasRenderingContext2D, seconds: F64) {
  at = Point { x: tub.x + 26.0 * (seconds * 1.6).sin(), y: tub.y + 6.0 }
  stroke(pen, "#e8dcc0", 1.2, "M{at.x} {at.y}Q280 492 150 462")
  placed(pen, at, 1.2, 0.2 * (seconds * 7.0).sin(), () => {
    fill(pen, "#cf5a43", "M0 0Q18-20 32-14Q20-2 0 0")
    fill(pen, "#efe2c6", "M0 0Q22-9 36 1Q18 7 0 0")
    oval(pen, "#8a6b50", 0.0, 0.0, 9.0, 6.0)
  })
}

fn draw_crickets(pen: CanvasRenderingContext2D, seconds: F64) {
  for i in 0..36 {
    at = Point { x: tub.x - 60.0 + 120.0 * scatter(i, 41), y: tub.y - 2.0 + 20.0 * scatter(i, 42) }
    color = if i % 2 == 0 { "#b4702f" } else { "#7e4a25" }
    placed(pen, at, 1.8, 3.0 * scatter(i, 43), () => fill(pen, color, "M-6 0Q0-5 6 0Q0 5-6 0"))
  }

  for i in 0..3 {
    hop = max(0.0, (seconds * 3.0 + 2.1 * F64(i)).sin() - 0.6) * 60.0
    placed(pen, Point { x: tub.x - 36.0 + 36.0 * F64(i), y: tub.y - hop }, 1.0, 0.0, () => {
      oval(pen, "#b9c25f", 0.0, 0.0, 7.0, 3.0)
      stroke(pen, "#b9c25f", 1.2, "M1 0l5-7l3 10M-6-1q-3-7-9-7")
    })
  }
}

fn draw_tub(pen: CanvasRenderingContext2D, seconds: F64) {
  oval(pen, "#3f4650", tub.x, tub.y - 6.0, 70.0, 13.0)
  oval(pen, "#c2a45c", tub.x, tub.y - 3.0, 63.0, 9.0)
  pen.save()
  pen.translate(tub.x + 40.0 * (seconds * 1.4).sin(), tub.y - 8.0)
  pen.scale(if (seconds * 1.4).cos() > 0.0 { -1.0 } else { 1.0 }, 1)
  draw_mouse(pen, "#6b4a33")
  disc(pen, "#111", -10.5, 1.0, 1.0)
  pen.restore()
  fill(pen, "#7d8894", "M{tub.x - 70.0} {tub.y - 6.0}q70 22 140 0l-7 26q-63 14-126 0Z")
}
