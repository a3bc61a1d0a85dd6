// The sky, the light that it sheds, and the weather.
import browser
import math { pi, tau }

import ../rules/calendar { Weather }
import ./paint { Point, blend, disc, glow, height, oval, scatter, width }

pub type TimeOfYear = autumn | winter | spring

pub data Sky {
  time_of_year: TimeOfYear,
  weather: Weather,
  // The moon's phase follows this.
  night: Int,
  // From 0 at dusk to 1 at midnight.
  darkness: F64 = 0.0,
}

type Rgb = (F64, F64, F64)

// The sky's colors from the top down to the horizon.
const clear_dusk: [Rgb; 3] = [(38.0, 44.0, 98.0), (132.0, 98.0, 146.0), (250.0, 178.0, 122.0)]
const dull_dusk: [Rgb; 3] = [(42.0, 50.0, 80.0), (88.0, 96.0, 126.0), (168.0, 156.0, 160.0)]
const midnight: [Rgb; 3] = [(7.0, 11.0, 34.0), (16.0, 27.0, 64.0), (40.0, 60.0, 104.0)]
const spring_dawn: [Rgb; 3] = [(116.0, 170.0, 214.0), (196.0, 220.0, 226.0), (255.0, 232.0, 178.0)]

fn mixed(from: Rgb, to: Rgb, share: F64) -> Text {
  "rgb({blend(from.0, to.0, share)} {blend(from.1, to.1, share)} {blend(from.2, to.2, share)})"
}

// Darkens whatever has been drawn so far, and leaves the gaps for the sky.
pub fn Sky.shade(self, pen: CanvasRenderingContext2D, strength: F64) {
  if @time_of_year == :spring { return }
  pen.global_composite_operation = :source_atop
  pen.fill_style = "rgb(18 20 58 / {strength * blend(0.3, 0.68, @darkness)})"
  pen.fill_rect(0, 0, width, height)
  pen.global_composite_operation = :source_over
}

// The sky goes in last, behind the rest, so its parts are drawn from the nearest to the farthest.
pub fn Sky.draw_behind(self, pen: CanvasRenderingContext2D, seconds: F64) {
  pen.global_composite_operation = :destination_over
  @draw_clouds(pen, seconds)
  if @time_of_year == :spring {
    glow(pen, "255 248 214", 1.0, Point { x: 720.0, y: 270.0 }, 260.0)
  } else if @weather != :rain {
    @draw_moon(pen)
    @draw_stars(pen, seconds)
  }

  colors = if @time_of_year == :spring {
    spring_dawn
  } else if @weather == :rain or @time_of_year == :winter {
    dull_dusk
  } else {
    clear_dusk
  }

  wash = pen.create_linear_gradient(0, 0, 0, 310)
  for i, stop in [0.0, 0.6, 1.0] {
    wash.add_color_stop(stop, mixed(colors[i], midnight[i], @darkness))
  }

  pen.fill_style = wash
  pen.fill_rect(0, 0, width, height)
  pen.global_composite_operation = :source_over
}

fn Sky.draw_moon(self, pen: CanvasRenderingContext2D) {
  at = Point { x: 716.0, y: 78.0 - 14.0 * @darkness }
  age = (F64(@night + 4) / 29.5).floor_mod(1.0)
  bulge = (age * tau).cos()
  paint.placed(pen, at, 1.0, if age < 0.5 { 0.4 } else { pi - 0.4 }, () => {
    pen.fill_style = "#fdf3d4"
    pen.begin_path()
    pen.arc(0, 0, 22, -pi / 2.0, pi / 2.0)
    pen.ellipse(0, 0, 22.0 * bulge.abs(), 22, 0, pi / 2.0, -pi / 2.0, bulge > 0.0)
    pen.fill()
  })

  disc(pen, "rgb(253 243 212 / 0.08)", at.x, at.y, 22.0)
  glow(pen, "253 243 212", 0.18 - 0.16 * bulge, at, 110.0)
}

fn Sky.draw_stars(self, pen: CanvasRenderingContext2D, seconds: F64) {
  for i in 0..70 {
    y = 250.0 * scatter(i, 2)
    twinkle = 0.7 + 0.3 * (seconds * 1.7 + F64(i)).sin()
    brightness = twinkle * blend(max(0.0, 0.7 - y / 220.0), 0.95, @darkness)
    disc(pen, "rgb(255 250 235 / {brightness})", width * scatter(i, 1), y, 0.5 + scatter(i, 3))
  }
}

table cloud_count(weather: Weather) -> Int {
  :clear  => 2
  :windy  => 6
  :cloudy => 9
  :rain   => 14
}

fn Sky.draw_clouds(self, pen: CanvasRenderingContext2D, seconds: F64) {
  speed = if @weather == :windy { 26.0 } else { 4.0 }
  color = if @time_of_year == :spring {
    "rgb(255 255 255 / 0.5)"
  } else {
    "rgb(206 186 208 / {blend(0.2, 0.09, @darkness)})"
  }

  for i in 0..cloud_count(@weather) {
    x = (1300.0 * scatter(i, 4) + seconds * speed * (0.6 + scatter(i, 5))).floor_mod(1300.0) - 170.0
    y = 30.0 + 190.0 * scatter(i, 6)
    oval(pen, color, x, y, 130.0, 11.0)
    oval(pen, color, x - 26.0, y - 10.0, 74.0, 12.0)
  }
}

// Rain, snow, blown leaves or petals, which fall in front of everything.
pub fn Sky.draw_falling(self, pen: CanvasRenderingContext2D, seconds: F64) {
  if @time_of_year == :winter {
    for i in 0..90 {
      at = drifted(i, seconds, 14.0, 40.0)
      disc(pen, "rgb(255 255 255 / 0.8)", at.x, at.y, 1.0 + 1.6 * scatter(i, 9))
    }
  } else if @time_of_year == :spring {
    for i in 0..18 {
      draw_leaf(pen, "#ffe6ee", drifted(i, seconds, 26.0, 18.0), 0.6, seconds + F64(i))
    }
  } else if @weather == :windy {
    for i in 0..16 {
      draw_leaf(pen, "#b9743a", drifted(i, seconds, 190.0, 36.0), 1.0, seconds * 4.0 + F64(i))
    }
  } else if @weather == :rain {
    drops = List.filled_by(110, i => drifted(i, seconds, 90.0, 560.0))
    paint.stroke(
      pen,
      "rgb(200 214 240 / 0.35)",
      1.1,
      drops.map(at => "M{at.x} {at.y}l3 17").join(""),
    )
  }
}

fn draw_leaf(pen: CanvasRenderingContext2D, color: Str, at: Point, size: F64, angle: F64) {
  paint.placed(pen, at, size, angle, () => paint.fill(pen, color, "M-6 0Q0-5 6 0Q0 5-6 0"))
}

fn drifted(index: Int, seconds: F64, across: F64, down: F64) -> Point {
  time = seconds * (0.7 + 0.6 * scatter(index, 9))
  Point {
    x: (width * scatter(index, 7) + time * across).floor_mod(width),
    y: (height * scatter(index, 8) + time * down).floor_mod(height),
  }
}
