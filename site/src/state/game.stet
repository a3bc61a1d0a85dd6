// The game in progress, which is kept in the browser.
import page
import storage
import widgets/dialog

import ../film
import ../rules/book { Book }
import ../rules/notebook { FoundPellet, Notebook }
import ../rules/plan { Plan, for_neighbor }
import ../rules/save { Owlet, Saved }
import ../rules/season { Move }
import ../words/advice
import ./projector
import ./storage_areas

const first_plan = Plan { ration: 4, approach: :openly }

var season_area = storage_areas.carry_over("owl")
var book_area = storage_areas.carry_over("ringing-book")

live saved = storage.slot(
  "owl",
  Saved.empty(),
  from_text: save.read,
  area: @season_area,
  on.outside_change: forget_evening(),
)

live saved_book = storage.slot("ringing-book", Book(), area: @book_area)

pub live book = @saved_book.value

// What the player last picked. Until they pick something, tonight's plan is the same as last
// night's.
var chosen: Plan? = none

pub var examined: FoundPellet? = none

// The first and the last night, if the latest move kept a plan up for more than one.
pub var kept_up: (Int, Int)? = none

// Whether the latest move kept a plan up until the warden had new advice.
pub var has_new_advice = false

pub live has_begun = @saved.value.seed is not none

// Something is saved, but it isn't a season that can be carried on.
pub live has_lost_season = not @has_begun and (@saved.is_unreadable or @saved.found is not none)

live hidden = @saved.value.season()
live latest = Notebook(@hidden)

// A move is saved at once, but the page shows the evening before it until its film is over.
pub live now = projector.showing?.before else @latest

// There's no practice once she's free, and no bare shelf once the neighbor has taken over.
pub live tonight = {
  wanted = @chosen else @now.entries.last()?.plan else first_plan
  Plan {
    ..wanted,
    ration: if @now.is_winter() { for_neighbor(wanted.ration) } else { wanted.ration },
    drill: if @now.is_free { none } else { wanted.drill },
  }
}

// However the spring visit comes to be shown, by a move, a reload or another tab, it's entered.
task keep_book {
  restart on @now.is_spring(), @saved.value.owlet_id(), @book, @saved_book.is_unreadable

  read_book()
  visit = @now.spring_visit else return
  owlet_id = @saved.value.owlet_id()
  if not @book.has(owlet_id) { @saved_book.change(it => it.enter(owlet_id, visit)) }
}

// Left to itself, the slot would carry on from the last book that it could read, and say nothing.
// It keeps the unread text as it saves the new book.
fn read_book() {
  @saved_book.read_again()

  // If there was no room for the new book, it has been begun, though the bad text is still there.
  has_begun_anew = @saved_book.has_failed and @book.has_note
  if @saved_book.is_unreadable and not has_begun_anew { @saved_book.set(Book(has_note: true)) }
}

pub fn put_away_book_note() { @saved_book.change(it => it.has_note = false) }

pub fn choose(plan: Plan) { @chosen = plan }

pub fn examine(pellet: FoundPellet?) { @examined = pellet }

pub fn has_opened(pellet: FoundPellet) -> Bool { @saved.value.opened_pellets.has(pellet.night) }

pub fn mark_opened(pellet: FoundPellet) {
  if not has_opened(pellet) { @saved.change(it => it.opened_pellets.push(pellet.night)) }
}

// What a yes to a question does.
pub type Deed = start_over | make(Move)

live occasion = @saved.value.occasion()

// Every question goes through here, so that its answer acts only on the owl and the evening that it
// asked about.
pub action ask(title: Str, detail: Str, accept: Str, deed: Deed) {
  skip if running

  asked_about = copy @occasion
  is_yes = await dialog.confirm(
    title,
    detail: detail,
    accept: accept,
    decline: if deed == :start_over { none } else { "Not yet" },
    is_destructive: deed == :start_over,
  )

  // Another tab may have played, though this one hasn't yet heard.
  @saved.read_again()
  if not is_yes or @occasion != asked_about { return }
  match deed {
    :start_over => begin()
    :make(move) => play(move)
  }
}

task withdraw_question {
  restart on @occasion

  ask.stop()
}

// The welcome page may not yet have heard that another tab has taken one in.
pub fn take_in_first_owlet() {
  @saved.read_again()
  if not @has_begun { begin() }
}

fn begin() {
  read_book()
  natures = @book.natures_to_draw()
  owlet = Owlet { id: page.uuid(), nature: natures[Random.below(natures.size)] }
  fresh = Saved(Random.below(1_000_000), owlet)

  // A tab whose last save failed hears nothing from the others, and `set` would erase their season.
  @saved.change(it => it = copy fresh)
  forget_evening()

  // The last season's record may not have fitted in the browser until its moves were dropped.
  if @saved_book.has_failed {
    @saved_book.change(_ => {})
  }
}

fn forget_evening() {
  @chosen = none
  @examined = none
  @kept_up = none
  @has_new_advice = false
  projector.switch_off()
}

fn can_play(move: Move) -> Bool { not projector.is_busy() and @hidden.allows(move) }

pub fn play(move: Move) {
  if not can_play(move) { return }
  before = copy @now
  @saved.change(it => it.add_move(move))
  @kept_up = none
  @has_new_advice = false
  entry = @latest.entries.last() else return
  match move {
    :spend_night(_) => projector.show(film.of_nights(before, [entry]), before)
    :step_away(_) => projector.show(
      :time_lapse(before, entry.night - before.entries.size, entry.plan.ration),
      before,
    )
    // The plan that made her ill isn't offered again.
    :bring_back => @chosen = none
    :open_door => {}
  }
}

pub fn keep_up(plan: Plan) {
  if not can_play(:spend_night(plan)) { return }
  before = copy @now

  // The nights are counted in the newest save, since another tab may just have moved.
  count = @saved.change(it => it.keep_up(plan))
  last = @latest.entries.size
  @kept_up = if count > 1 { (last - count + 1, last) } else { none }
  if count > 0 {
    @has_new_advice = advice.has_changed(Notebook(@saved.value.season_before_last_move()), @latest)
    projector.show(film.of_nights(before, @latest.entries[last - count..]), before)
  }
}

// The main button makes a move, and while that's being shown, it skips to the end.
pub fn play_or_skip(move: Move) {
  if projector.showing is not none { projector.skip_film() } else { play(move) }
}
