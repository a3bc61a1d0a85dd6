// What an owl can eat. `grams` is what one adds to her weight, and not what it weighs itself.

pub table Prey | label: Str    | plural: Str   | grams: Int | is_wild: Bool {
  white_mouse  | "white mouse" | "white mice"  | 9          | false
  cricket      | "cricket"     | "crickets"    | 1          | false
  brown_mouse  | "brown mouse" | "brown mice"  | 8          | false
  field_vole   | "field vole"  | "field voles" | 11         | true
  wood_mouse   | "wood mouse"  | "wood mice"   | 9          | true
  shrew        | "shrew"       | "shrews"      | 5          | true
  young_rat    | "young rat"   | "young rats"  | 15         | true
}
