// The aviary, with its perch, its feeding shelf and its door.
import browser

import ./paint { Point, disc, fill, oval, scatter, stroke }

// Where her feet go.
pub const perch = Point { x: 392.0, y: 318.0 }
pub const shelf = Point { x: 548.0, y: 356.0 }
pub const tub = Point { x: 410.0, y: 466.0 }

const timber = "#7b5a3c"
const dark_timber = "#523a29"

// `opening` is 0 while the door is shut, and 1 when it's wide open.
pub fn draw(pen: CanvasRenderingContext2D, opening: F64, has_snow: Bool) {
  draw_floor(pen)
  draw_back_wall(pen)
  draw_mesh(pen, 300.0, 110.0, 220.0, 340.0)
  draw_mesh(pen, 520.0, 110.0, 140.0, 70.0)
  draw_mesh(pen, 520.0, 364.0, 140.0, 86.0)
  stroke(pen, dark_timber, 7.0, "M520 112V450M520 180H660M300 450H660")
  stroke(pen, timber, 13.0, "M118 96V498M662 122V498M118 498H662")
  draw_door(pen, opening)
  draw_nest_box(pen)
  draw_branch(pen)
  draw_shelf(pen)
  fill(pen, "#3d3238", "M88 70L694 104L698 126L84 98Z")
  stroke(
    pen,
    if has_snow { "#f4f7fd" } else { "#62525a" },
    if has_snow { 11.0 } else { 4.0 },
    "M89 70L693 104",
  )
}

fn draw_floor(pen: CanvasRenderingContext2D) {
  fill(pen, "#6d5a3c", "M118 450H662V498H118Z")
  straws = List.filled_by(90, i => {
    x = 130.0 + 506.0 * scatter(i, 21)
    "M{x} {455.0 + 36.0 * scatter(i, 22)}l{10.0 + 8.0 * scatter(i, 23)} {8.0 * scatter(i, 24) - 4.0}"
  })

  stroke(pen, "#ad9256", 1.3, straws.join(""))
}

fn draw_back_wall(pen: CanvasRenderingContext2D) {
  for i in 0..7 {
    pen.fill_style = "hsl(24 26% {27.0 + 6.0 * scatter(i, 25)}%)"
    pen.fill_rect(118 + 26 * i, 96, 26.5, 356)
    stroke(pen, "#35261e", 1.2, "M{144 + 26 * i} 100V451")
  }

  stroke(pen, dark_timber, 8.0, "M302 106V450")
}

fn draw_mesh(pen: CanvasRenderingContext2D, x: F64, y: F64, across: F64, down: F64) {
  var wires = ""
  for i in 0..(across / 14.0).to_int_clamped(0, 99) {
    wires.add("M{x + 14.0 * F64(i + 1)} {y}v{down}")
  }

  for i in 0..(down / 14.0).to_int_clamped(0, 99) {
    wires.add("M{x} {y + 14.0 * F64(i + 1)}h{across}")
  }

  stroke(pen, "rgb(40 36 48 / 0.3)", 0.8, wires)
}

// The door hangs on the corner post, and swings out until it lies to the right of it.
fn draw_door(pen: CanvasRenderingContext2D, opening: F64) {
  pen.save()
  pen.translate(660, 272)
  pen.transform(paint.blend(1.0, -0.5, opening), -0.12 * opening, 0, 1, 0, 0)
  draw_mesh(pen, -132.0, -84.0, 126.0, 168.0)
  stroke(pen, "#9a7449", 7.0, "M-132-84H-6V84H-132ZM-132 84L-6-84")
  disc(pen, "#d9c38a", -132.0, 0.0, 4.5)
  pen.restore()
}

fn draw_nest_box(pen: CanvasRenderingContext2D) {
  fill(pen, "rgb(0 0 0 / 0.22)", "M212 142L280 262H158Z")
  fill(pen, "#ab8454", "M206 132L268 246H144Z")
  stroke(pen, "#46362e", 7.0, "M142 240L206 128L270 240")
  fill(pen, "#1e1614", "M190 222V192Q206 176 222 192V222Z")
  stroke(pen, timber, 8.0, "M138 249H274")
}

fn draw_branch(pen: CanvasRenderingContext2D) {
  stroke(pen, "#b8a279", 2.2, "M318 328L312 106M478 320L492 116")
  stroke(pen, "#43322b", 14.0, "M232 350Q310 316 392 325T486 316")
  stroke(pen, "#43322b", 5.0, "M456 326Q474 338 492 340")
  stroke(pen, "#75604c", 3.0, "M236 344Q310 311 392 320T484 311")
}

fn draw_shelf(pen: CanvasRenderingContext2D) {
  stroke(pen, dark_timber, 6.0, "M540 368L520 400M630 368L660 404")
  fill(pen, "#c9a56b", "M506 354H690L696 362H502Z")
  fill(pen, "#8f6d42", "M502 362H696V372H502Z")
  oval(pen, "#d8d6cc", 598.0, 381.0, 11.0, 11.0)
  stroke(pen, "#39343a", 1.5, "M598 381l4-7")
}
