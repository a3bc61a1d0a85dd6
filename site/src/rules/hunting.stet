// How likely she is to catch something, and what she learns by trying.
import ./calendar { Weather }
import ./mind { Score }
import ./nature { Nature }
import ./plan { Drill }
import ./prey { Prey }

const winter_hindrance = 10
const most_local_knowledge = 15

// A quick owl is set in her ways after this night.
const last_night_to_sharpen_if_quick = 25

pub type Field = meadow | hedgerow | riverbank

// The meadow is the richest field, but only the hedgerow has any shelter.
table hindrance(field: Field, weather: Weather) -> Int {
  :meadow    | _ => weather.hindrance
  :hedgerow  | _ => 2 + weather.hindrance / 2
  :riverbank | _ => 4 + weather.hindrance
}

// What lives in each field, by a roll from 0 to 9.
pub table prey_in(field: Field, roll: Int) -> Prey {
  :meadow    | 0..=7 => :field_vole
  :meadow    | _     => :shrew
  :hedgerow  | 0..=6 => :wood_mouse
  :hedgerow  | 7     => :field_vole
  :hedgerow  | _     => :shrew
  :riverbank | 0..=3 => :young_rat
  :riverbank | 4..=5 => :field_vole
  :riverbank | _     => :shrew
}

pub table prey_of(drill: Drill) -> Prey? {
  :lure       => none
  :crickets   => :cricket
  :live_mouse => :brown_mouse
}

type LocalKnowledge = Int where 0 <= it <= most_local_knowledge

pub data Craft {
  skill: Score = 0,
  // How well she knows each field, in the order of `Field`.
  local_knowledge: [LocalKnowledge; 3] = [0; 3],
}

// The drill that would teach her most, or none once she has all but outgrown the last.
pub fn Craft.best_drill(self) -> Drill? {
  Drill.all.first_where(drill => @skill < drill.ceiling - 4)
}

// Her chance with one pounce, out of 100.
pub fn Craft.chance_at(self, drill: Drill) -> Int {
  (50 + 3 * (@skill - drill.difficulty)).clamp(0, 90)
}

// Her chance with one strike, out of 100. A mouse on the shelf is certain, and this never is.
pub fn Craft.chance_in(self, field: Field, weather: Weather, is_winter: Bool) -> Int {
  claim 0 < result <= 65

  // On a still autumn night, all that she knows of a field counts, however little skill she has.
  claim if weather is :clear | :cloudy and not is_winter {
    result >= @local_knowledge[Int(field)] + @skill / 2 - 4
  }

  ability = @skill / 2 + @local_knowledge[Int(field)]
  max(3, ability - hindrance(field, weather) - (if is_winter { winter_hindrance } else { 0 }))
}

// Her chances are no worse than they were, in any field, weather or season.
pub spec fn Craft.is_no_worse_than(self, before: Craft) -> Bool {
  every field: Field {
    every weather: Weather {
      every is_cold: Bool {
        @chance_in(field, weather, is_cold) >= before.chance_in(field, weather, is_cold)
      }
    }
  }
}

table skill_from_pounce(nature: Nature, is_catch: Bool) -> Int {
  :steady or :clingy | true  => 2
  :steady or :clingy | false => 1
  :slow              | _     => 1
  :quick             | true  => 4
  :quick             | false => 2
}

// A near miss teaches her something, but a hopeless pounce doesn't.
pub fn Craft.practice(edit self, drill: Drill, is_catch: Bool, nature: Nature) {
  claim @skill >= old @skill and @local_knowledge == old @local_knowledge

  spec usual = if is_catch { 2 } else { 1 }
  claim if old @skill < drill.ceiling and (old self).chance_at(drill) > 0 {
    @skill - old @skill
      == if nature == :slow { 1 } else if nature == :quick { 2 * usual } else { usual }
  } else {
    @skill == old @skill
  }

  if @skill < drill.ceiling and @chance_at(drill) > 0 {
    @skill += skill_from_pounce(nature, is_catch)
  }
}

// Whether that night's catches in the fields add to her skill. None do after the frost.
fn Craft.can_sharpen(self, night: Int, nature: Nature) -> Bool {
  not calendar.is_winter(night) and match nature {
    :steady | :clingy => true
    :slow => @best_drill() is none
    :quick => night <= last_night_to_sharpen_if_quick
  }
}

// Every trip teaches her the field, whatever her nature, and even if she catches nothing.
pub fn Craft.hunt(edit self, field: Field, catches: Size, night: Int, nature: Nature) {
  spec is_winter = night > 40
  claim @is_no_worse_than(old self)

  // Until she knows the field well, each trip raises her chance there, unless it was at its floor.
  claim every weather: Weather {
    before = (old self).chance_in(field, weather, is_winter)
    if old @local_knowledge[Int(field)] < 15 and before > 3 {
      @chance_in(field, weather, is_winter) > before
    }
  }

  claim @local_knowledge[Int(field)] == min(old @local_knowledge[Int(field)] + 1, 15)

  // A skill of 60 is "Ready for the fields".
  spec is_stuck =
    is_winter or (nature == :slow and old @skill < 60) or (nature == :quick and night > 25)
  claim @skill == if is_stuck { old @skill } else { min(old @skill + catches, 100) }

  @local_knowledge[Int(field)] = min(@local_knowledge[Int(field)] + 1, most_local_knowledge)
  if @can_sharpen(night, nature) { @skill = min(@skill + catches, 100) }
}
