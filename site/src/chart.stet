// Her weight above, and the shelf below, night by night.
import browser

import ./rules/calendar
import ./rules/night { low_weight }
import ./rules/notebook { Entry }
import ./state/game

const full_width = 1000.0
const left = 50.0
const shelf_floor = 232.0
const mouse_height = 12.0

// On a narrow screen the nights move closer together, so that they all show and the words keep
// their size.
var width = full_width
live right = @width - 10.0

fn follow_width(element: HTMLElement) {
  ResizeObserver(_ => @width = F64(element.client_width).clamp(200.0, full_width)).observe(element)
}

// The chart covers the autumn, and stretches once she's past it.
live span = max(game.now.entries.size, calendar.last_autumn_night)
live column = (@right - left) / F64(@span)

fn x_of(night: Int) -> F64 { left + @column * (F64(night) - 0.5) }

// One unit is a gram, and 370 g is at the top.
fn y_of(weight: Int) -> Int { 370 - weight }

// Joins the weights of nights that follow each other, and leaves a gap where one is unknown.
fn line_through(weights: [Int?]) -> Text {
  var path = "", command = "M"
  for i, known in weights {
    if known is some(weight) {
      path.add("{command}{x_of(i + 1).to_fixed(1)} {y_of(weight)}")
    }

    command = if known is none { "M" } else { "L" }
  }

  path
}

pub view Chart() {
  <div class="chart" on.mount={follow_width(element)}>
    <svg
      viewBox="0 -20 {@width} 274"
      role="img"
      aria-label="Her weight and the shelf, night by night"
    >
      <Axes/>
      if game.now.spring_visit is some(visit) {
        <path class="truth" d={line_through(visit.nights.map(night => some(night.weight)))}/>
      }
      <path
        class="weights"
        d={line_through(game.now.entries.map(entry => entry.sighting?.weight))}
      />
      for entry in game.now.entries key entry.night { <Column entry={entry}/> }
    </svg>
  </div>
  <ul class="legend">
    <li class="weighed">"Weighed"</li>
    if game.now.is_spring() { <li class="truth">"Her real weight"</li> }
    <li class="taken">"Mice taken"</li>
    <li class="left">"Mice left"</li>
    <li class="untouched">"Shelf untouched while she was free"</li>
  </ul>
}

view Axes() {
  live first_free = game.now.entries.first_where(entry => entry.home == :fields)
  live door_x = @first_free.map(entry => x_of(entry.night) - @column / 2.0)

  // These words move past the door's line if it would cross them.
  live too_light_x = if @door_x is some(x) and x < left + 60.0 { x + 8.0 } else { left + 8.0 }
  live nights_per_label = (if @span > 60 { 20 } else { 5 }) * (if @width < 400.0 { 2 } else { 1 })

  <rect class="too-light" x={left} y={y_of(low_weight)} width={@right - left} height="60"/>
  <text class="too-light" x={@too_light_x} y={y_of(low_weight) + 54}>"Too light"</text>
  for weight in [low_weight, 300, 350] {
    <path class="rule" d="M{left} {y_of(weight)}H{@right}"/>
    <text x={left - 8.0} y={y_of(weight) + 4} text-anchor="end">"{weight} g"</text>
  }
  <path class="rule" d="M{left} {shelf_floor}H{@right}"/>
  <text x={left - 8.0} y={shelf_floor - 16.0} text-anchor="end">"Shelf"</text>
  for night in 1..=@span {
    if night % @nights_per_label == 0 {
      <text x={x_of(night)} y={shelf_floor + 17.0} text-anchor="middle">"{night}"</text>
    }
  }
  <text x={left - 8.0} y={shelf_floor + 17.0} text-anchor="end">"Night"</text>
  if @door_x is some(x) {
    <path class="door" d="M{x} -16V{shelf_floor}"/>

    // This is above any weight that she can reach, and on the side that has more room.
    is_late = x > @width / 2.0
    <text
      class="door"
      x={if is_late { x - 6.0 } else { x + 6.0 }}
      y="-7"
      text-anchor={if is_late { "end" } else { "start" }}
    >
      "Door opened"
    </text>
  }
}

view Column(entry: Entry) {
  live x = x_of(entry.night)

  if entry.sighting is some(seen) {
    <circle class="weighed" cx={@x} cy={y_of(seen.weight)} r={min(3.5, @column * 0.4)}/>
  }
  for mouse in 0..entry.mice_taken() + entry.mice_left() {
    <rect
      class={
        if mouse < entry.mice_taken() {
          "taken"
        } else if entry.sighting is none {
          "untouched"
        } else {
          "left"
        }
      }
      x={@x - 0.35 * @column}
      y={shelf_floor - mouse_height * F64(mouse + 1)}
      width={0.7 * @column}
      height={mouse_height - 2.0}
      rx="2"
    />
  }
}
