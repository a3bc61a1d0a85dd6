test "a field is far harder than the last drill, and eases as she works at it" {
  var craft = Craft { skill: 60 }
  expect craft.chance_at(:live_mouse) == 90 and craft.chance_in(:meadow, :clear, false) == 30

  craft.hunt(:meadow, 0, false)
  expect craft.chance_in(:meadow, :clear, false) == 31
  craft.hunt(:meadow, 2, false)
  expect craft.chance_in(:meadow, :clear, false) == 33
  expect craft.chance_in(:meadow, :rain, false) == 8
  expect craft.chance_in(:hedgerow, :rain, false) == 17
  expect craft.chance_in(:meadow, :clear, true) == 23
}

test "a drill teaches nothing while it's too hard, or once it's too easy" {
  var beginner = Craft {}
  beginner.practice(:live_mouse, false)
  expect beginner.skill == 0
  beginner.practice(:lure, false)
  beginner.practice(:lure, true)
  expect beginner.skill == 3

  var expert = Craft { skill: 24 }
  expert.practice(:lure, true)
  expect expert.skill == 24
}
