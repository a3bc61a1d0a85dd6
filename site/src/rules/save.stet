// A season as it's kept in the browser. Its seed and moves are played again when it's opened, and
// its fingerprint shows whether they still lead to what the player saw.
import json { Json }
import xxh

import ./nature { Nature }
import ./notebook { Notebook }
import ./plan { Plan }
import ./season { Move, Season }
import ./stretch

// `id` tells her from any other owlet, even one with the same seed.
pub data Owlet { id: Text, nature: Nature }
pub Owlet is Json

// There's no seed until the player has taken her in. A pellet is known by its night. A save from
// before there were fingerprints has none until its next move, and one from before there were
// natures has no owlet.
pub type Saved {
  pub readonly seed: Int? = none,
  moves: List<Move> = [],
  pub opened_pellets: List<Int> = [],
  fingerprint: Text? = none,
  owlet: Owlet? = none,
}

pub Saved is Json

pub fn Saved.empty() -> Saved { Saved {} }

pub fn Saved.new(seed: Int, owlet: Owlet) -> Saved {
  claim result.seed == seed and result.moves.is_empty() and result.is_vouched_for()
  claim result.owlet == owlet

  var saved = Saved { seed, owlet }
  saved.take_fingerprint()
  saved
}

fn Saved.nature(self) -> Nature { @owlet?.nature else :steady }

// What the book knows this season by. Only one season can be left from before there were ids.
pub fn Saved.owlet_id(self) -> Text { @owlet?.id else "seed {@seed else 0}" }

// One owl on one evening. Any move or new owlet makes another, and opening a pellet doesn't.
pub type Occasion { seed: Int?, owlet: Owlet?, moves: List<Move> }

pub fn Saved.occasion(self) -> Occasion { Occasion { seed: @seed, owlet: @owlet, moves: @moves } }

pub fn Saved.season(self) -> Season {
  claim result.owl.nature == if @owlet is some(owlet) { owlet.nature } else { :steady }

  season.replay(@seed else 0, @moves, nature: @nature())
}

pub fn Saved.season_before_last_move(self) -> Season {
  require not @moves.is_empty()

  season.replay(@seed else 0, @moves[..@moves.size - 1], nature: @nature())
}

pub fn Saved.add_move(edit self, move: Move) {
  claim @seed == old @seed and @opened_pellets == old @opened_pellets and @owlet == old @owlet
  claim if @seed is not none { @moves == old @moves + [move] and @is_vouched_for() }

  // The save may have been erased since the page read it.
  if @seed is none { return }
  @moves.push(move)
  @take_fingerprint()
}

// Spends a stretch of nights, and returns how many. Each is saved as a move of its own, so nothing
// tells them from nights that were spent one at a time.
pub fn Saved.keep_up(edit self, plan: Plan) -> Size {
  claim @seed == old @seed and @opened_pellets == old @opened_pellets and @owlet == old @owlet
  claim result == if @seed is none { 0 } else { stretch.length_of((old self).season(), plan) }
  claim @moves == old @moves + List.filled(result, Move.spend_night(plan))
  claim if result > 0 { @is_vouched_for() } else { identical(self, old self) }

  if @seed is none { return 0 }
  count = stretch.length_of(@season(), plan)
  for _ in 0..count { @add_move(:spend_night(plan)) }
  count
}

fn Saved.take_fingerprint(edit self) { @fingerprint = @fingerprint_due() }

fn Saved.is_vouched_for(self) -> Bool { @fingerprint == @fingerprint_due() }

// A season with no owlet keeps the fingerprint that it always had. Any other's also covers the
// owlet and whose each night was, which the notebook's own leaves out for the sake of those older
// saves.
fn Saved.fingerprint_due(self) -> Text {
  known = Notebook(@season())
  owlet = @owlet else return known.fingerprint()
  whose = known.entries.map(entry => entry.is_neighbors)
  xxh.xxh64(known.fingerprint() + json.encode(owlet) + json.encode(whose)).hex(16)
}

// Gives none if the season can't be carried on.
pub fn read(text: Str) -> Saved? {
  spec written = json.try_decode<Saved>(text)

  // What opens is what was written, and leads to the notebook that it was saved with.
  claim if result is some(saved) {
    written == saved
      and saved.seed is not none
      and (saved.fingerprint is none or saved.is_vouched_for())
  }

  // No season that still leads there is lost.
  claim if written is some(saved) and saved.seed is not none and saved.is_vouched_for() {
    result == saved
  }

  saved = try json.try_decode<Saved>(text)

  // Only a season that has begun is worth saving, so a text with no seed is a damaged one.
  if saved.seed is none { return none }
  can_go_on = if saved.fingerprint is none {
    not saved.left_shelf_bare()
  } else {
    saved.is_vouched_for()
  }

  if can_go_on { saved } else { none }
}

// The neighbor could once be asked for no mice. Such a move would now be passed over, which would
// make another season of it.
fn Saved.left_shelf_bare(self) -> Bool {
  var so_far = Season(@seed else 0, nature: @nature())
  for move in @moves {
    if so_far.would_leave_shelf_bare(move) { return true }
    so_far.play(move)
  }

  false
}
