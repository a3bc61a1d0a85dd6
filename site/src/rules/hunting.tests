test "a field is far harder than the last drill, and eases as she works at it" {
  var craft = Craft { skill: 60 }
  expect craft.chance_at(:live_mouse) == 90 and craft.chance_in(:meadow, :clear, false) == 30

  craft.hunt(:meadow, 0, 30, :steady)
  expect craft.chance_in(:meadow, :clear, false) == 31
  craft.hunt(:meadow, 2, 30, :steady)
  expect craft.chance_in(:meadow, :clear, false) == 33
  expect craft.chance_in(:meadow, :rain, false) == 8
  expect craft.chance_in(:hedgerow, :rain, false) == 17
  expect craft.chance_in(:meadow, :clear, true) == 23
}

test "a drill teaches nothing while it's too hard, or once it's too easy" {
  var beginner = Craft {}
  beginner.practice(:live_mouse, false, :steady)
  expect beginner.skill == 0
  beginner.practice(:lure, false, :steady)
  beginner.practice(:lure, true, :steady)
  expect beginner.skill == 3

  var expert = Craft { skill: 24 }
  expert.practice(:lure, true, :steady)
  expect expert.skill == 24
}

test "a catch and a near miss in practice teach each nature its own amount" {
  for (nature, from_catch, from_miss) in [
    (Nature.steady, 2, 1),
    (Nature.clingy, 2, 1),
    (Nature.slow, 1, 1),
    (Nature.quick, 4, 2),
  ] {
    var craft = Craft {}
    craft.practice(:lure, true, nature)
    expect craft.skill == from_catch
    craft.practice(:lure, false, nature)
    expect craft.skill == from_catch + from_miss
  }
}

test "the fields sharpen a slow owl only once she's ready, and a quick one only until night 25" {
  expect Craft { skill: 59 }.best_drill() is not none and Craft { skill: 60 }.best_drill() is none
  for (nature, skill, night, sharpened) in [
    (Nature.slow, 59, 20, 59),
    (Nature.slow, 60, 40, 62),
    (Nature.slow, 60, 41, 60),
    (Nature.quick, 30, 25, 32),
    (Nature.quick, 30, 26, 30),
    (Nature.clingy, 30, 40, 32),
  ] {
    var craft = Craft { skill }
    craft.hunt(:hedgerow, 2, night, nature)
    expect craft.skill == sharpened and craft.local_knowledge == [0, 1, 0]
  }
}
