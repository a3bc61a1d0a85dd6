test "a day costs a twelfth of her weight, and a meal adds its grams" {
  var body = Body()
  body.pass_day()
  expect body.weight == 253 and body.hunger() == 97
  body.eat(:field_vole, 1)
  expect body.weight == 264 and body.hunger() == 86
}

test "a lone meal waits for the next pellet, and is in no later one" {
  var body = Body()
  body.eat(:shrew, 1)
  expect body.cast_pellet(1) is none

  body.eat(:white_mouse, 2)
  expect body.cast_pellet(2)?.meals.map(meal => meal.prey) == some([Prey.shrew, Prey.white_mouse])
  expect body.cast_pellet(3) is none

  body.eat(:field_vole, 4)
  body.eat(:field_vole, 4)
  expect body.cast_pellet(4)?.meals.map(meal => meal.number) == some([2, 3])
}
