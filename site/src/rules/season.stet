// A whole game, from her arrival to the spring, and the moves that the player may make in it.
import json { Json }
import random

import ./body { Pellet, dated }
import ./calendar { fledging_night, last_winter_night }
import ./nature { Nature }
import ./night { Night, low_weight }
import ./owl { Evening, Owl, first_memory }
import ./plan { Plan, Ration, aviary_winter_ration }
import ./trip { prey_from }

// Below this weight, nothing can be done but to bring her back.
const critical_weight = 225

// She stays in the care room until she weighs this much.
const recovered_weight = 295

// How long that takes. A night of care lifts her from each of these weights to the next, and
// `Season.play` proves the count for any weight that she can have.
internal fn nights_of_care(weight: Int) -> Int {
  [220, 247, 272, recovered_weight].count(step => weight < step)
}

// After this many nights with an untouched shelf, the player may leave her before the frost.
pub const nights_to_be_sure = 5

// `step_away` leaves her until spring, while a neighbor puts that many mice on the shelf each
// night. The neighbor won't leave it bare, and the number doesn't matter if she's in the aviary.
pub type Move = spend_night(Plan) | open_door | bring_back | step_away(Ration)
pub Move is Json

// Nothing outside this folder can look at a Season, except through notebook.stet.
pub type Season {
  seed: Int,
  internal readonly owl: Owl,
  internal readonly nights: List<Night> = [],
  internal readonly is_free: Bool = false,
}
  // She never starves, whatever the player does.
  claim @owl.body.weight > 200
  // The weight that's written down each morning is her real one.
  claim @owl.body.weight == (@nights.last()?.weight else body.arrival_weight)
  // If she stayed away from the shelf, she was well above the warning weight.
  claim every night in @nights { night.weight > 290 or night.trip_to_shelf() is not none }
  // A free owl never has a bare shelf in winter, so she's judged on food that was really there.
  claim every night in @nights {
    if night.number > 40 and night.home == :fields { night.plan.ration >= 1 }
  }
  // Her meals, and so her pellets, are just what she caught or took, night by night.
  claim @owl.body.diet() == @nights.flat_map(night => dated(night.number, prey_from(night.trips)))
  claim every i, night in @nights { night.number == i + 1 }
  claim every night in @nights { night.weather == calendar.weather_on(@seed, night.number) }
  // The page knows a pellet by its night, so no two may share one.
  claim are_dated_in_order(@owl.body.pellets, @nights.size)
  claim every night in @nights { night.ate_its_catches() }
  // Each night is her own choice, made from the weight and the memory that the one before left her.
  claim @owl.memory == (@nights.last()?.memory else first_memory)
  claim every i, night in @nights {
    if i == 0 {
      night.follows_from(body.arrival_weight, first_memory)
    } else {
      night.follows_from(@nights[i - 1].weight, @nights[i - 1].memory)
    }
  }
  // She gets no fonder while she stays away from the shelf and you stay out of plain sight.
  claim every i, night in @nights {
    if every j in i + 1..@nights.size { @nights[j].kept_apart() } {
      @owl.memory.fondness <= night.memory.fondness
    }
  }
  // Her nerve grows by the night, at least until the frost.
  claim min(@nights.size, 40) <= @owl.nerve <= @nights.size
  // She keeps her nature for the whole season.
  claim every method { @owl.nature == old @owl.nature }
  // No move makes her a worse hunter.
  claim every method { @owl.craft.is_no_worse_than(old @owl.craft) }
  // No move rewrites the past.
  claim every method {
    @nights.size >= old @nights.size and @nights[..old @nights.size] == old @nights
  }

spec fn are_dated_in_order(pellets: [Pellet], last_night: Int) -> Bool {
  (every pellet in pellets { pellet.night <= last_night }) and every j in 0..pellets.size {
    every i in 0..j { pellets[i].night < pellets[j].night }
  }
}

pub fn Season.new(seed: Int, nature: Nature = :steady) -> Season {
  Season { seed, owl: Owl { nature } }
}

// The number of the night that's coming.
internal fn Season.tonight(self) -> Int { @nights.size + 1 }

internal fn Season.forecast(self) -> calendar.Weather { calendar.weather_on(@seed, @tonight()) }

internal fn Season.is_underweight(self) -> Bool { @owl.body.weight < low_weight }

internal fn Season.is_critical(self) -> Bool { @owl.body.weight < critical_weight }

internal fn Season.is_winter(self) -> Bool { calendar.is_winter(@tonight()) }

// The spring visit waits for as long as she's underweight, so that she can still be brought back.
internal fn Season.is_spring(self) -> Bool {
  claim if @owl.body.weight < 260 { not result }

  @nights.size >= last_winter_night and not @is_underweight()
}

// How many nights in a row the shelf has been left untouched.
internal fn Season.untouched_streak(self) -> Int {
  claim 0 <= result <= @nights.size
  claim every i in @nights.size - result..@nights.size { was_left_alone(@nights[i]) }
  claim result == @nights.size or not was_left_alone(@nights[@nights.size - result - 1])

  last_touched = @nights.find_last_where(night => not night.is_shelf_untouched()) else -1
  @nights.size - 1 - last_touched
}

spec fn was_left_alone(night: Night) -> Bool {
  night.home == :fields
    and night.plan.ration > 0
    and every trip in night.trips { trip.place != :shelf }
}

pub fn Season.allows(self, move: Move) -> Bool {
  // An underweight owl can always be brought back, and is never let out.
  claim if @owl.body.weight < 260 and move == :bring_back { result }
  claim if @owl.body.weight < 260 and move == :open_door { not result }

  // Once she's very weak that's the only move, and until then there's always another.
  claim if @owl.body.weight < 225 { result == (move == :bring_back) }
  claim if @owl.body.weight >= 225 and move is :spend_night(_) { result == (@nights.size < 40) }
  claim if @owl.body.weight >= 225 and move is :step_away(ration) and @nights.size >= 40 {
    result == (not @is_spring() and (ration >= 1 or not @is_free))
  }

  // A healthy owl can be let out on any night from the twelfth to the frost, and on no other.
  claim if @owl.body.weight >= 260 and move == :open_door {
    result == (not @is_free and 11 <= @nights.size < 40)
  }

  // Before the frost, she can be left just when five nights have shown that she doesn't need you.
  claim if @owl.body.weight >= 225 and move is :step_away(ration) and @nights.size < 40 {
    result == (@untouched_streak() >= 5 and (ration >= 1 or not @is_free))
  }

  if @is_spring() { return false }
  match move {
    :spend_night(_) => not @is_critical() and not @is_winter()
    :open_door =>
      not @is_free and not @is_underweight() and @tonight() >= fledging_night and not @is_winter()
    :bring_back => @is_underweight()
    :step_away(_) => not @is_critical()
      and not @would_leave_shelf_bare(move)
      and (@is_winter() or @untouched_streak() >= nights_to_be_sure)
  }
}

// Whether the move asks the neighbor for no mice.
internal fn Season.would_leave_shelf_bare(self, move: Move) -> Bool {
  @is_free and move == :step_away(0)
}

// A move that isn't allowed changes nothing.
pub fn Season.play(edit self, move: Move) {
  claim terminates
  claim if not (old self).allows(move) { identical(self, old self) }

  // The door opens and shuts only when you say so, and the fields are open to her just while it's
  // open.
  claim @is_free == match move {
    :open_door => old @is_free or (old self).allows(move)
    :bring_back => old @is_free and not (old self).allows(move)
    else => old @is_free
  }

  claim every night in @nights[old @nights.size..] {
    night.home
      == if move == :bring_back { :care_room } else if @is_free { :fields } else { :aviary }
  }

  // A night goes by the plan that you made.
  claim if move is :spend_night(plan) and (old self).allows(move) {
    @nights.size == old @nights.size + 1 and @nights[old @nights.size].plan == plan
  }

  claim if move is :step_away(ration) {
    every night in @nights[old @nights.size..] {
      night.plan.ration == if @is_free { ration } else { 4 }
    }
  }

  // The neighbor's nights are just those of a wait.
  claim every night in @nights[old @nights.size..] { night.is_neighbors == (move is :step_away(_)) }

  // There's a mouse on the shelf on every night that she's left, even before the frost.
  claim if move is :step_away(_) {
    every night in @nights[old @nights.size..] { night.plan.ration >= 1 }
  }

  // Bringing her back always works.
  claim if move == :bring_back and old @owl.body.weight < 260 {
    not @is_free
      and @owl.body.weight >= 295
      and @nights.size == old @nights.size + nights_of_care(old @owl.body.weight)
  }

  // Time never runs on past a warning, unless she's being nursed.
  claim if move != :bring_back {
    every i in old @nights.size..@nights.size - 1 { @nights[i].weight >= 260 }
  }

  // But the wait for spring stops for nothing else.
  claim if move is :step_away(_) and (old self).allows(move) {
    @nights.size > old @nights.size and (@nights.size >= 182 or @owl.body.weight < 260)
  }

  // The first warning comes while the player still has a choice.
  claim if old @owl.body.weight >= 260 { not @is_critical() }

  if not @allows(move) { return }
  match move {
    :spend_night(plan) => @spend_night(plan, is_neighbors: false)
    :open_door => @is_free = true
    :bring_back => @nurse()
    :step_away(ration) => @wait_for_spring(ration)
  }
}

fn Season.spend_night(edit self, plan: Plan, is_neighbors: Bool) {
  proved require not @is_critical()
  proved require plan.ration >= 1 or not @is_winter()
  claim @nights.size == old @nights.size + 1 and @is_free == old @is_free
  claim @nights[old @nights.size].plan == plan
  claim @nights[old @nights.size].is_neighbors == is_neighbors
  claim before Owl.spend_night(_, met, _) { met.weather == (old self).forecast() }
  claim @nights[old @nights.size].home == if @is_free { :fields } else { :aviary }
  claim if old @owl.body.weight >= low_weight { not @is_critical() }

  number = @tonight()
  weather = @forecast()
  var rng = random.stream(@seed, number)
  evening = Evening { night: number, weather, plan, is_free: @is_free }
  trips = @owl.spend_night(evening, edit rng)
  _ = @owl.body.cast_pellet(number, is_found: rng.below(100) < chance_of_pellet(evening))
  @nights.push(Night {
    number,
    weather,
    home: if @is_free { :fields } else { :aviary },
    plan,
    trips,
    weight: @owl.body.weight,
    memory: @owl.memory,
    is_neighbors,
  })
}

// The chance, out of 100, that you find the night's pellet. Once she's free, the nearer you go the
// more you find. Nobody looks in winter, until the spring visit.
fn chance_of_pellet(evening: Evening) -> Int {
  if evening.night >= last_winter_night { return 100 }
  if calendar.is_winter(evening.night) { return 0 }
  if not evening.is_free { return 100 }
  match evening.plan.approach {
    :openly => 100
    :screened => 80
    :unseen => 50
  }
}

// Stops early on the first morning that she's underweight.
fn Season.wait_for_spring(edit self, ration: Ration) {
  proved require not @is_critical()
  proved require ration >= 1 or not @is_free
  claim every i in old @nights.size..@nights.size - 1 { @nights[i].weight >= low_weight }
  claim if old @owl.body.weight >= low_weight { not @is_critical() }
  claim @nights.size > old @nights.size and (@is_spring() or @is_underweight())
  claim @is_free == old @is_free
  claim every i in old @nights.size..@nights.size {
    @nights[i].home == (if @is_free { :fields } else { :aviary })
      and @nights[i].is_neighbors
      and @nights[i].plan.ration == if @is_free { ration } else { 4 }
  }

  plan = Plan { ration: if @is_free { ration } else { aviary_winter_ration }, approach: :unseen }
  @spend_night(plan, is_neighbors: true)
  while not @is_underweight() and not @is_spring() {
    decreases last_winter_night - @nights.size

    @spend_night(plan, is_neighbors: true)
  }
}

fn Season.nurse(edit self) {
  claim not @is_free and @owl.body.weight >= recovered_weight
  claim every i in old @nights.size..@nights.size {
    @nights[i].home == :care_room and not @nights[i].is_neighbors
  }

  claim @nights.size == old @nights.size + nights_of_care(old @owl.body.weight)

  @is_free = false
  while @owl.body.weight < recovered_weight {
    invariant @nights.size + nights_of_care(@owl.body.weight)
      == old @nights.size + nights_of_care(old @owl.body.weight)
    invariant @owl.body.diet()
      == @nights.flat_map(night => dated(night.number, prey_from(night.trips)))
    invariant min(@nights.size, 40) <= @owl.nerve <= @nights.size
    decreases recovered_weight - @owl.body.weight

    number = @tonight()
    weather = @forecast()
    trip = @owl.spend_night_in_care(number)
    _ = @owl.body.cast_pellet(number)
    prove are_dated_in_order(@owl.body.pellets, number)
    @nights.push(Night {
      number,
      weather,
      home: :care_room,
      plan: Plan { ration: 4, approach: :openly },
      trips: [trip],
      weight: @owl.body.weight,
      memory: @owl.memory,
    })
  }
}

// A game is saved as its seed and its moves, so a damaged save can't hold an impossible owl.
pub fn replay(seed: Int, moves: [Move], nature: Nature = :steady) -> Season {
  claim result.owl.nature == nature

  var season = Season(seed, nature: nature)
  for move in moves { season.play(move) }
  season
}
