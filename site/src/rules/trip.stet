// One flight to one place, and what she may eat there.
import ./mind { Place }
import ./plan { Plan }
import ./prey { Prey }

// At the shelf, `tries` is how many mice were there. `prey` is what she ate, in order.
pub data Trip { place: Place, tries: Size, catches: Size, prey: List<Prey> = [] }

// This is written out apart from the tables in hunting.stet, so that it can catch a slip in them.
spec fn is_found_at(prey: Prey, place: Place, plan: Plan) -> Bool {
  match place {
    :shelf => prey == :white_mouse
    :practice => (prey == :cricket and plan.drill == some(:crickets))
      or (prey == :brown_mouse and plan.drill == some(:live_mouse))
    :meadow => prey is :field_vole | :shrew
    :hedgerow => prey is :wood_mouse | :field_vole | :shrew
    :riverbank => prey is :young_rat | :field_vole | :shrew
  }
}

// She ate one thing for each catch, unless it was the lure, and only what that place has.
pub spec fn Trip.ate_its_catches(self, plan: Plan) -> Bool {
  is_play = @place == :practice and plan.drill == some(:lure)
  @catches <= @tries
    and @prey.size == (if is_play { 0 } else { @catches })
    and every prey in @prey { is_found_at(prey, @place, plan) }
}

pub spec fn prey_from(trips: [Trip]) -> [Prey] { trips.flat_map(trip => trip.prey) }
