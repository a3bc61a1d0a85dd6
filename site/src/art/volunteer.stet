// You, seen from behind: in the open, behind a screen, or gone, with only a camera left watching.
import browser

import ../rules/plan { Approach }
import ./paint { Point, disc, fill, glow, oval, stroke }

pub const top_of_hat = Point { x: 96.0, y: 344.0 }

pub fn draw(pen: CanvasRenderingContext2D, approach: Approach, is_day: Bool, seconds: F64) {
  match approach {
    :openly => {
      if not is_day { draw_lantern(pen, seconds) }
      draw_person(pen)
    }
    :screened => {
      draw_hat(pen)
      draw_screen(pen)
    }
    :unseen => draw_camera(pen, seconds)
  }
}

fn draw_person(pen: CanvasRenderingContext2D) {
  fill(pen, "#2a4642", "M-6 540Q0 470 62 458H132Q192 470 200 540Z")
  oval(pen, "#d9a57f", 136.0, 424.0, 7.0, 11.0)
  oval(pen, "#46302a", 96.0, 420.0, 41.0, 40.0)
  stroke(pen, "#c8963e", 18.0, "M60 458Q96 472 134 457")
  draw_hat(pen)
}

fn draw_hat(pen: CanvasRenderingContext2D) {
  fill(pen, "#a8423a", "M54 408Q54 362 96 360Q138 362 138 408Z")
  stroke(pen, "#c25a4b", 14.0, "M57 408Q96 416 135 408")
  disc(pen, "#e8d9bf", 96.0, 354.0, 11.0)
}

fn draw_lantern(pen: CanvasRenderingContext2D, seconds: F64) {
  flame = Point { x: 258.0, y: 456.0 }
  glow(pen, "255 196 110", 0.5 + 0.03 * (seconds * 9.0).sin(), flame, 250.0)
  stroke(pen, "#2b2429", 2.5, "M240 414Q262 408 258 434")
  fill(pen, "#ffdf9a", "M245 440H271L274 474H242Z")
  fill(pen, "#2b2429", "M250 430H266L274 441H242ZM240 473H276V480H240Z")
  oval(pen, "#fffbe8", flame.x, flame.y + 3.0, 5.0, 9.0)
  stroke(pen, "#2f4f4a", 30.0, "M160 510Q216 500 232 436")
  disc(pen, "#d9a57f", 236.0, 416.0, 13.0)
}

fn draw_screen(pen: CanvasRenderingContext2D) {
  fill(pen, "#54473d", "M10 384Q104 402 204 380L208 540H6Z")
  stroke(
    pen,
    "#443932",
    2.0,
    "M44 396Q50 470 40 540M150 396Q142 470 154 540M182 392Q186 470 180 540",
  )
  stroke(pen, "#211a1c", 9.0, "M72 432H122")
  stroke(pen, "#3a2b24", 7.0, "M10 368L6 540M204 364L208 540")
}

fn draw_camera(pen: CanvasRenderingContext2D, seconds: F64) {
  stroke(pen, "#3a2b24", 10.0, "M64 420V540")
  fill(pen, "#39463a", "M44 404H86V458H44Z")
  disc(pen, "#12141a", 67.0, 436.0, 11.0)
  disc(pen, "#5d7090", 70.0, 433.0, 3.0)
  if seconds.floor_mod(2.0) < 1.0 {
    glow(pen, "255 70 60", 1.0, Point { x: 54.0, y: 414.0 }, 9.0)
  }
}
