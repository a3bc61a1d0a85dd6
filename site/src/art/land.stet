// The fields that she has to learn, and the old oak at their edge.
import browser

import ./paint { Point, disc, fill, oval, scatter, stroke, width }
import ./sky { Sky, TimeOfYear }

// Where an owl's feet go.
pub const oak_branch = Point { x: 812.0, y: 235.0 }
pub const oak_hollow = Point { x: 905.0, y: 260.0 }

table Colors | hills: Str | far: Str  | near: Str | ground: Str | hedge: Str | grass: Str {
  autumn     | "#7d7498"  | "#8f8a6a" | "#a39554" | "#5f6638"   | "#46533f"  | "#333f27"
  winter     | "#9aa3bd"  | "#d3dbea" | "#e3e9f4" | "#f0f4fb"   | "#69708a"  | "#8d8875"
  spring     | "#9dbdb4"  | "#a9c87e" | "#8fbb5c" | "#6aa047"   | "#4d8450"  | "#477c36"
}

table colors_of(time_of_year: TimeOfYear) -> Colors {
  :autumn => :autumn
  :winter => :winter
  :spring => :spring
}

pub fn draw(pen: CanvasRenderingContext2D, time_of_year: TimeOfYear) {
  colors = colors_of(time_of_year)
  fill(pen, colors.hills, "M0 282Q130 238 290 272T600 268T960 262V540H0Z")
  fill(pen, colors.far, "M0 304Q220 282 470 302T960 292V540H0Z")
  draw_barn(pen)
  draw_hedge(pen, colors.hedge, 304.0, -6.0, 6.0)
  fill(pen, colors.near, "M0 352Q300 322 560 342T960 330V540H0Z")
  fill(pen, "#b9c6e2", "M960 318Q800 318 748 334T780 366T700 404L790 404Q880 376 812 352T960 324Z")
  draw_hedge(pen, colors.hedge, 412.0, -16.0, 13.0)
  fill(pen, colors.ground, "M0 414Q280 402 540 406T960 398V540H0Z")
  draw_oak(pen, time_of_year)
}

fn draw_barn(pen: CanvasRenderingContext2D) {
  fill(pen, "#76595a", "M716 300V282L729 272L742 282H772V300Z")
  fill(pen, "#4b3f50", "M729 272H762L775 283H742Z")
  fill(pen, "#2c2533", "M725 300V287H733V300Z")
}

// A row of bushes that starts at the height `y`, and has moved by `drop` at the right edge.
fn draw_hedge(pen: CanvasRenderingContext2D, color: Str, y: F64, drop: F64, size: F64) {
  var bushes = ""
  for i in 0..80 {
    x = F64(i) * 12.2
    radius = size * (0.7 + 0.8 * scatter(i, 11))
    bushes.add(
      "M{x - radius} {y + drop * x / width + size / 2.0}a{radius} {radius * 1.1} 0 0 1 {2.0 * radius} 0v4h{-2.0 * radius}Z"
    )
  }

  fill(pen, color, bushes)
}

fn draw_oak(pen: CanvasRenderingContext2D, time_of_year: TimeOfYear) {
  bark = "#4a3a33"
  fill(
    pen,
    bark,
    "M836 466Q872 440 868 340Q866 250 880 170L930 160Q944 260 942 350Q942 430 968 466Q930 478 910 466Q880 480 868 464Z",
  )
  stroke(pen, bark, 15.0, "M876 256Q830 238 770 243M890 180Q860 130 826 104M920 170Q934 110 958 70")
  stroke(
    pen,
    bark,
    6.0,
    "M772 243Q754 241 742 229M850 128Q812 140 786 128M902 170Q896 100 872 48M886 90Q910 60 912 24",
  )
  stroke(
    pen,
    "#382b28",
    2.0,
    "M884 440Q890 390 886 320M912 450Q906 400 912 350M930 330Q932 290 924 270",
  )
  oval(pen, "#66503f", 904.0, 226.0, 24.0, 37.0)
  oval(pen, "#1a1414", 905.0, 227.0, 18.0, 31.0)
  if time_of_year == :winter { return }

  leaves = if time_of_year == :spring {
    ["#6fa551", "#8cbf5e", "#b3d678"]
  } else {
    ["#7a5230", "#a46c32", "#c58c3c"]
  }

  for i in 0..66 {
    angle = 6.283 * scatter(i, 12)
    reach = scatter(i, 13).sqrt()
    x = 900.0 + 112.0 * reach * angle.cos()
    y = 82.0 + 76.0 * reach * angle.sin()
    disc(pen, leaves[i / 22], x, y, 27.0 - F64(i) / 4.0)
  }
}

// The long grass along the bottom, which sways with the wind.
pub fn draw_grass(pen: CanvasRenderingContext2D, sky: Sky, seconds: F64) {
  wind = if sky.weather == :windy { 3.0 } else { 1.0 }
  var blades = ""
  for i in 0..150 {
    x = width * scatter(i, 14)
    tall = 16.0 + (if x > 680.0 { 74.0 } else { 26.0 }) * scatter(i, 15)
    lean = 16.0 * scatter(i, 16) - 8.0 + wind * (2.0 + 3.0 * (seconds * wind + x / 70.0).sin())
    blades.add(
      "M{x - 2.0} 542q0 {-tall * 0.6} {lean} {-tall}q{3.0 - lean} {tall * 0.4} {4.0 - lean} {tall}"
    )
  }

  fill(pen, colors_of(sky.time_of_year).grass, blades)
  if sky.time_of_year == :spring { draw_flowers(pen) }
}

fn draw_flowers(pen: CanvasRenderingContext2D) {
  for i in 0..46 {
    at = Point { x: 670.0 + 290.0 * scatter(i, 17), y: 440.0 + 96.0 * scatter(i, 18) }
    disc(pen, if i % 3 == 0 { "#ffffff" } else { "#ffe673" }, at.x, at.y, 3.6)
    disc(pen, "#e6a428", at.x, at.y, 1.3)
  }
}
