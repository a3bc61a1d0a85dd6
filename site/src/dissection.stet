// A pellet on a tray, being teased apart. It's a heap of tufts with the bones hidden beneath.
import browser

import ./art/bones
import ./art/paint { Point, blend, ease, placed, scatter }
import ./rules/notebook { FoundPellet }

pub const width = 640.0
pub const height = 400.0

const middle = Point { x: width / 2.0, y: height / 2.0 }
const tuft_count = 90
const reach = 40.0
const bones_per_row = 4

// With so few tufts left, the rest fall away by themselves.
const last_tufts = 14

// `drift` runs from 0 to 1 as a loose tuft slides to the edge of the tray.
data Tuft { at: Point, is_loose: Bool = false, drift: F64 = 0.0 }

pub type Dissection {
  pellet: FoundPellet,
  tufts: List<Tuft>,
  // This runs from 0 to 1 as the bones are laid out in rows.
  laid_out: F64,
}

pub fn Dissection.new(pellet: FoundPellet, is_open: Bool) -> Dissection {
  progress = if is_open { 1.0 } else { 0.0 }
  tufts = List.filled_by(tuft_count, i => Tuft {
    at: spiral(i, tuft_count, 150.0, 68.0),
    is_loose: is_open,
    drift: progress,
  })

  Dissection { pellet, tufts, laid_out: progress }
}

// Spreads `count` points evenly over an oval, as a sunflower does its seeds.
fn spiral(index: Int, count: Int, across: F64, down: F64) -> Point {
  radius = ((F64(index) + 0.5) / F64(count)).sqrt()
  angle = 2.39996 * F64(index)
  Point { x: middle.x + across * radius * angle.cos(), y: middle.y + down * radius * angle.sin() }
}

pub fn Dissection.is_open(self) -> Bool { @tufts.all(tuft => tuft.is_loose) }

// Loosens the tufts all along a stroke, since a quick one arrives as only a few points.
pub fn Dissection.rub(edit self, from: Point, to: Point) {
  for step in 0..=12 {
    probe = from.toward(to, F64(step) / 12.0)
    for edit tuft in @tufts {
      if (tuft.at.x - probe.x).hypot(tuft.at.y - probe.y) < reach { tuft.is_loose = true }
    }
  }

  if @tufts.count(tuft => not tuft.is_loose) <= last_tufts { @open() }
}

pub fn Dissection.open(edit self) {
  for edit tuft in @tufts { tuft.is_loose = true }
}

pub fn Dissection.advance(edit self, seconds: F64) {
  for edit tuft in @tufts {
    if tuft.is_loose { tuft.drift = min(1.0, tuft.drift + 2.0 * seconds) }
  }

  if @is_open() { @laid_out = min(1.0, @laid_out + 1.2 * seconds) }
}

pub fn Dissection.draw(self, pen: CanvasRenderingContext2D) {
  scale = F64(pen.canvas.width) / width
  pen.set_transform(scale, 0, 0, scale, 0, 0)
  pen.fill_style = "#27403c"
  pen.fill_rect(0, 0, width, height)
  paint.glow(pen, "255 232 180", 0.3, middle, 380.0)

  for i in 0..@pellet.prey.size { @draw_bone(pen, i) }
  for i in reverse 0..@tufts.size { @draw_tuft(pen, i) }
}

fn Dissection.draw_bone(self, pen: CanvasRenderingContext2D, index: Int) {
  count = @pellet.prey.size
  prey = @pellet.prey[index]
  share = ease(@laid_out)
  size = min(1.5, 3.6 / F64(count.ceil_div(bones_per_row)))
  slot = slot_of(index, count, 88.0 * size)
  at = spiral(index, count, 110.0, 36.0).toward(slot, share)
  angle = (1.0 - share) * (2.0 * scatter(index, 51) - 1.0)
  placed(pen, at, blend(0.9, size, share), angle, () => bones.draw(pen, prey))

  pen.font = "italic 20px Georgia, serif"
  pen.text_align = :center
  pen.fill_style = "rgb(243 236 220 / {ease(3.0 * @laid_out - 2.0)})"
  pen.fill_text(prey.label, slot.x, slot.y + 18.0 + 37.0 * size)
}

// Where a bone ends up, in rows that are centered on the tray.
fn slot_of(index: Int, count: Int, row_height: F64) -> Point {
  row = index / bones_per_row
  in_row = min(bones_per_row, count - row * bones_per_row)
  Point {
    x: middle.x + 134.0 * (F64(index % bones_per_row) - F64(in_row - 1) / 2.0),
    y: middle.y - 14.0 + row_height * (F64(row) - F64(count.ceil_div(bones_per_row) - 1) / 2.0),
  }
}

// The fur is that of her meals, so a pale pellet is a hint of the shelf before it's even opened.
fn Dissection.draw_tuft(self, pen: CanvasRenderingContext2D, index: Int) {
  tuft = @tufts[index]
  meal = (1000.0 * scatter(index, 56)).to_int_clamped(0, 1000) % @pellet.prey.size
  fur = bones.fur_of(@pellet.prey[meal])
  edge = Point {
    x: if tuft.at.x < middle.x {
      26.0 * scatter(index, 52)
    } else {
      width - 26.0 * scatter(index, 52)
    },
    y: middle.y + 2.6 * (tuft.at.y - middle.y),
  }

  share = ease(tuft.drift)
  angle = scatter(index, 53) - 0.5 + 4.0 * share * scatter(index, 54)
  placed(pen, tuft.at.toward(edge, share), blend(1.0, 0.55, share), angle, () => {
    paint.oval(pen, fur, 0.0, 0.0, 27.0, 18.0)
    paint.oval(pen, "rgb(28 22 20 / {0.2 + 0.2 * scatter(index, 55)})", 0.0, 0.0, 27.0, 18.0)
    paint.stroke(pen, fur, 1.3, "M-30-6q22-9 50-4M-24 2q26-5 56 3M-29 9q20 5 46 4M-14-14q16-5 36-1")
  })
}
