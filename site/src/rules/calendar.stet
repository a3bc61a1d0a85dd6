// The nights are numbered from 1, which is the 20th of September.
import random

// By this night she can fly well enough for the door to be opened.
pub const fledging_night = 12

// This is the last night before the frost, when your part is over and so is most of her learning.
pub const last_autumn_night = 40

// The spring visit is on the morning after this night.
pub const last_winter_night = 182

pub fn is_winter(night: Int) -> Bool { night > last_autumn_night }

// A barn owl hunts by ear and her feathers aren't waterproof, so `hindrance` comes off her chance
// of a catch, in points out of 100.
pub table Weather | label: Str        | hindrance: Int {
  clear           | "Clear and still" | 0
  cloudy          | "Cloudy"          | 0
  windy           | "Windy"           | 10
  rain            | "Rain"            | 25
}

// A night's weather depends on nothing that the player does, so it can be forecast.
pub fn weather_on(seed: Int, night: Int) -> Weather {
  var rng = random.stream(seed, -night)
  match rng.below(100) {
    0..=42 => :clear
    43..=71 => :cloudy
    72..=86 => :windy
    else => :rain
  }
}

const months: [(Str, Int); 7] = [
  ("September", 30),
  ("October", 31),
  ("November", 30),
  ("December", 31),
  ("January", 31),
  ("February", 28),
  ("March", 31),
]

pub fn date_of(night: Int) -> Text {
  var day = 19 + night
  for (month, length) in months {
    if day <= length { return "{day} {month}" }
    day -= length
  }

  // Spring waits for an owl who is underweight, so there's no last night.
  "Late spring"
}
