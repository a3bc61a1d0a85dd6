// Her weight, her meals, and the pellets that she makes of them.
import ./prey { Prey }

// All weights are in grams.
pub const arrival_weight = 276
const full_weight = 350

// One small meal isn't enough for a pellet, so it waits for the next.
const fewest_meals_in_pellet = 2

pub type Hunger = Int where 0 <= it <= 100

// `number` is the meal's place among all that she has eaten, so no two meals are equal.
pub data Meal { number: Int, night: Int, prey: Prey }
pub data Pellet { night: Int, meals: List<Meal>, is_found: Bool }

pub type Body {
  pub readonly weight: Int = arrival_weight,
  pub readonly eaten: List<Meal> = [],
  pub readonly pellets: List<Pellet> = [],
  burned: Int = 0,
  // How many of her meals have gone into pellets.
  digested: Int = 0,
}
  // The meals on record are the ones that she really ate, since her weight is made of them.
  claim @weight == arrival_weight + @eaten.sum(meal => meal.prey.grams) - @burned
  claim 0 <= @digested <= @eaten.size
  // A pellet holds only meals that she ate.
  claim every pellet in @pellets {
    every meal in pellet.meals { 0 <= meal.number < @digested and @eaten[meal.number] == meal }
  }
  // No meal is in one pellet twice, or in two pellets.
  claim every pellet in @pellets {
    every j in 0..pellet.meals.size {
      every i in 0..j { pellet.meals[i].number < pellet.meals[j].number }
    }
  }
  claim every j in 0..@pellets.size {
    every i in 0..j {
      every earlier in @pellets[i].meals {
        every later in @pellets[j].meals { earlier.number < later.number }
      }
    }
  }
  claim every i, meal in @eaten { meal.number == i }
  claim @weight > 0

pub fn Body.new() -> Body { Body {} }

// What she has eaten so far, and on which night.
pub spec fn Body.diet(self) -> [(Int, Prey)] { @eaten.map(meal => (meal.night, meal.prey)) }

pub spec fn dated(night: Int, eaten: [Prey]) -> [(Int, Prey)] { eaten.map(prey => (night, prey)) }

pub fn Body.hunger(self) -> Hunger { (full_weight - @weight).clamp(0, 100) }

// A day costs her a twelfth of her weight, which is about three mice.
pub fn Body.pass_day(edit self) {
  cost = @weight / 12
  @weight -= cost
  @burned += cost
}

pub fn Body.eat(edit self, prey: Prey, night: Int) {
  claim @weight == old @weight + prey.grams
  claim @eaten == old @eaten + [Meal { number: old @eaten.size, night, prey }]

  @eaten.push(Meal { number: @eaten.size, night, prey })
  @weight += prey.grams
}

// Coughs up all that she has eaten since the last pellet, if that's enough to make one.
pub fn Body.cast_pellet(edit self, night: Int, is_found: Bool = true) -> Pellet? {
  claim @weight == old @weight and @eaten == old @eaten
  claim (result is none) == (old @eaten.size - old @digested < 2)
  claim if result is some(pellet) {
    @pellets == old @pellets + [pellet]
      and pellet.meals == @eaten[old @digested..]
      and pellet.night == night
  } else {
    @pellets == old @pellets
  }

  if @eaten.size - @digested < fewest_meals_in_pellet { return none }
  pellet = Pellet { night, meals: @eaten[@digested..], is_found }
  @pellets.push(pellet)
  @digested = @eaten.size
  pellet
}

// These are the only pellets that the page ever shows.
pub fn Body.found_pellets(self) -> List<Pellet> {
  claim every pellet in result {
    pellet.is_found and every meal in pellet.meals { @eaten.has(meal) }
  }

  claim every pellet in @pellets {
    if pellet.is_found { result.has(pellet) }
  }

  claim every j in 0..result.size {
    every i in 0..j {
      every meal in result[i].meals { not result[j].meals.has(meal) }
    }
  }

  @pellets.filter(pellet => pellet.is_found)
}
