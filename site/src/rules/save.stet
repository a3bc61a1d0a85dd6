// A season as it's kept in the browser. Its seed and moves are played again when it's opened, and
// its fingerprint shows whether they still lead to what the player saw. This is today's save, and
// older_saves.stet has all that's only for an earlier release's.
import json { Json }
import xxh

import ./nature { Nature }
import ./notebook { Notebook }
import ./older_saves
import ./plan { Plan }
import ./season { Move, Season }
import ./stretch

// The welcome page's picture is of this seed's first evening.
const welcome_seed = 0

// `id` tells her from any other owlet, even one with the same seed.
pub data Owlet { id: Text, nature: Nature }
pub Owlet is Json

// It's empty until the player takes her in. From then on, today's save has all five fields.
pub type Saved {
  pub readonly seed: Int? = none,
  moves: List<Move> = [],
  // A pellet is known by its night.
  pub opened_pellets: List<Int> = [],
  fingerprint: Text? = none,
  owlet: Owlet? = none,
}

pub Saved is Json

pub fn Saved.empty() -> Saved { Saved {} }

pub fn Saved.new(seed: Int, owlet: Owlet) -> Saved {
  claim result.seed == seed and result.moves.is_empty() and result.is_vouched_for()
  claim result.owlet == owlet

  var saved = Saved { seed, owlet }
  saved.take_fingerprint()
  saved
}

fn Saved.seed_in_play(self) -> Int { @seed else welcome_seed }

fn Saved.owlet_in_play(self) -> Owlet { @owlet else older_saves.stand_in(@seed_in_play()) }

// What the book knows this season by.
pub fn Saved.owlet_id(self) -> Text { @owlet_in_play().id }

// One owl on one evening. Any move or new owlet makes another, and opening a pellet doesn't.
pub type Occasion { seed: Int?, owlet: Owlet?, moves: List<Move> }

pub fn Saved.occasion(self) -> Occasion { Occasion { seed: @seed, owlet: @owlet, moves: @moves } }

pub fn Saved.season(self) -> Season {
  claim result.owl.nature == if @owlet is some(owlet) { owlet.nature } else { :steady }

  @season_after(@moves)
}

pub fn Saved.season_before_last_move(self) -> Season {
  require not @moves.is_empty()

  @season_after(@moves[..@moves.size - 1])
}

fn Saved.season_after(self, moves: [Move]) -> Season {
  season.replay(@seed_in_play(), moves, nature: @owlet_in_play().nature)
}

pub fn Saved.add_move(edit self, move: Move) {
  claim @seed == old @seed and @opened_pellets == old @opened_pellets and @owlet == old @owlet
  claim if @seed is not none { @moves == old @moves + [move] and @is_vouched_for() }

  // The save may have been erased since the page read it.
  if @seed is none { return }
  @moves.push(move)
  @take_fingerprint()
}

// Spends a stretch of nights, and returns how many. Each is saved as a move of its own, so nothing
// tells them from nights that were spent one at a time.
pub fn Saved.keep_up(edit self, plan: Plan) -> Size {
  claim @seed == old @seed and @opened_pellets == old @opened_pellets and @owlet == old @owlet
  claim result == if @seed is none { 0 } else { stretch.length_of((old self).season(), plan) }
  claim @moves == old @moves + List.filled(result, Move.spend_night(plan))
  claim if result > 0 { @is_vouched_for() } else { identical(self, old self) }

  if @seed is none { return 0 }
  count = stretch.length_of(@season(), plan)
  for _ in 0..count { @add_move(:spend_night(plan)) }
  count
}

fn Saved.take_fingerprint(edit self) { @fingerprint = @fingerprint_due() }

fn Saved.is_vouched_for(self) -> Bool { @fingerprint == @fingerprint_due() }

fn Saved.fingerprint_due(self) -> Text {
  known = Notebook(@season())
  owlet = @owlet else return older_saves.fingerprint_without_owlet(known)
  fingerprint_of(owlet, known)
}

// Stands for the owlet and all that the player can see of her season. The notebook's own
// fingerprint leaves out her nature and whose each night was, so those are added here.
fn fingerprint_of(owlet: Owlet, known: Notebook) -> Text {
  whose = known.entries.map(entry => entry.is_neighbors)
  xxh.xxh64(known.fingerprint() + json.encode(owlet) + json.encode(whose)).hex(16)
}

// Gives none if the season can't be carried on.
pub fn read(text: Str) -> Saved? {
  spec written = json.try_decode<Saved>(text)

  // What opens is what was written, and leads to the notebook that it was saved with.
  claim if result is some(saved) {
    written == saved
      and saved.seed is not none
      and (saved.fingerprint is none or saved.is_vouched_for())
  }

  // No season that still leads there is lost.
  claim if written is some(saved) and saved.seed is not none and saved.is_vouched_for() {
    result == saved
  }

  saved = try json.try_decode<Saved>(text)

  // Only a season that has begun is worth saving, so a text with no seed is a damaged one.
  if saved.seed is none { return none }
  can_go_on = if saved.fingerprint is not none {
    saved.is_vouched_for()
  } else {
    older_saves.opens_unchecked(saved.season_after([]), saved.moves)
  }

  if can_go_on { saved } else { none }
}
