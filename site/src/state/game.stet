// The season in progress, which is kept in the browser, and what the player has picked this
// evening. This is the one file outside rules/ that can play a season. The others get only its
// notebook.
import page
import storage

import ../film
import ../rules/nature { Nature }
import ../rules/notebook { FoundPellet, Notebook }
import ../rules/plan { Plan, for_neighbor }
import ../rules/save { Owlet, Saved }
import ../rules/season { Move }
import ../words/advice
import ./projector
import ./storage_areas

// The nights that a press of "Keep this up" spent, and whether the warden then had new advice.
pub data Press { first_night: Int, last_night: Int, has_new_advice: Bool }

const first_plan = Plan { ration: 4, approach: :openly }

live saved = storage.slot(
  "owl",
  Saved.empty(),
  from_text: save.read,
  area: storage_areas.for_season,
  on.outside_change: forget_evening(),
)

// What the player last picked. Until they pick something, tonight's plan is the same as last
// night's.
var chosen: Plan? = none

pub var examined: FoundPellet? = none

// There's one only if it was the latest move, and was made in this tab.
pub var last_press: Press? = none

pub live has_begun = @saved.value.seed is not none

// Something is saved, but it isn't a season that can be carried on.
pub live has_lost_season = not @has_begun and (@saved.is_unreadable or @saved.found is not none)

internal live owlet_id = @saved.value.owlet_id()
internal live occasion = @saved.value.occasion()

live hidden = @saved.value.season()
live latest = Notebook(@hidden)

// A move is saved at once, but the page shows the evening before it until its film is over.
pub live now = projector.showing?.before else @latest

// There's no practice once she's free, and no bare shelf once the neighbor has taken over.
pub live tonight = {
  wanted = @chosen else @now.entries.last()?.plan else first_plan
  Plan {
    ..wanted,
    ration: if @now.is_winter() { for_neighbor(wanted.ration) } else { wanted.ration },
    drill: if @now.is_free { none } else { wanted.drill },
  }
}

pub fn choose(plan: Plan) { @chosen = plan }

pub fn examine(pellet: FoundPellet?) { @examined = pellet }

pub fn has_opened(pellet: FoundPellet) -> Bool { @saved.value.opened_pellets.has(pellet.night) }

pub fn mark_opened(pellet: FoundPellet) {
  if not has_opened(pellet) { @saved.change(it => it.opened_pellets.push(pellet.night)) }
}

// Another tab may have played, though this one hasn't yet heard.
internal fn catch_up() { @saved.read_again() }

// Begins a new season, with an owlet of one of these natures.
internal fn begin(natures: [Nature]) {
  owlet = Owlet { id: page.uuid(), nature: natures[Random.below(natures.size)] }
  fresh = Saved(Random.below(1_000_000), owlet)

  // A tab whose last save failed hears nothing from the others, and `set` would erase their season.
  @saved.change(it => it = copy fresh)
  forget_evening()
}

fn forget_evening() {
  @chosen = none
  @examined = none
  @last_press = none
  projector.switch_off()
}

fn can_play(move: Move) -> Bool { not projector.is_busy() and @hidden.allows(move) }

pub fn play(move: Move) {
  if not can_play(move) { return }
  before = copy @now
  @saved.change(it => it.add_move(move))
  @last_press = none
  entry = @latest.entries.last() else return
  match move {
    :spend_night(_) => projector.show(film.of_nights(before, [entry]), before)
    :step_away(_) => projector.show(
      :time_lapse(before, entry.night - before.entries.size, entry.plan.ration),
      before,
    )
    // The plan that made her ill isn't offered again.
    :bring_back => @chosen = none
    :open_door => {}
  }
}

pub fn keep_up(plan: Plan) {
  if not can_play(:spend_night(plan)) { return }
  before = copy @now

  // The nights are counted in the newest save, since another tab may just have moved.
  count = @saved.change(it => it.keep_up(plan))
  @last_press = none
  if count == 0 { return }
  last_night = @latest.entries.size
  last_dusk = Notebook(@saved.value.season_before_last_move())
  @last_press = Press {
    first_night: last_night - count + 1,
    last_night,
    has_new_advice: advice.has_changed(last_dusk, @latest),
  }

  projector.show(film.of_nights(before, @latest.entries[last_night - count..]), before)
}

// The main button makes a move, and while that's being shown, it skips to the end.
pub fn play_or_skip(move: Move) {
  if projector.showing is not none { projector.skip_film() } else { play(move) }
}
