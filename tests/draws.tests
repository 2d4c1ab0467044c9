// Tests how measurements come out: each has its true chance, depends on the seed, and has nothing
// to do with any other. The seeds are fixed, so a test that passes once always will.

import math { pi }
import qubits { Simulator }
import random { Rng }
import ./helpers { gibibyte, tangle }

const runs = 2000

// Whether this many ones in all the runs is within four standard deviations of what's expected.
fn is_likely(ones: Int, chance: F64) -> Bool {
  (F64(ones) - F64(runs) * chance).abs() <= 4.0 * (F64(runs) * chance * (1.0 - chance)).sqrt()
}

// A qubit that's alone and one that's in a group are measured by different code, and the collector
// has a generator of its own, which resets share.
type Way = alone | in_group | hidden | reset

// Makes a qubit that has this chance of being 1, and returns how a measurement of it came out. A
// hidden outcome shows in the partner that the qubit was entangled with.
fn toss(edit sim: Simulator, way: Way, chance: F64) -> Bool {
  coin = sim.allocate(())
  sim.apply(:ry(2.0 * chance.sqrt().asin()), coin)
  if way == :alone { return sim.measure(coin) }

  partner = sim.allocate(coin)
  sim.cnot(coin, partner, ())
  if way == :in_group { return sim.measure(coin) }

  if way == :reset { sim.reset(coin) } else { expect sim.collect(partner).measured_qubits == 1 }
  sim.probability(partner) > 0.5
}

test "over many seeds, a first measurement gives 1 with its chance" {
  way = each(Way.all)
  chance = each(0.0, 0.1, 0.5, 0.8, 1.0)
  outcomes = List.filled_by(runs, seed => {
    var sim = Simulator.new(seed, gibibyte)
    toss(edit sim, way, chance)
  })

  expect is_likely(outcomes.count(outcome => outcome), chance)
}

test "within one run, repeated measurements give 1 with their chance" {
  way = each(Way.all)
  var sim = Simulator.new(1, gibibyte)
  outcomes = List.filled_by(runs, _ => toss(edit sim, way, 0.3))
  expect is_likely(outcomes.count(outcome => outcome), 0.3)
}

test "two fair measurements agree half of the time, whichever of them are hidden" {
  (first, second) = (each(Way.all), each(Way.all))
  agreements = List.filled_by(runs, seed => {
    var sim = Simulator.new(seed, gibibyte)
    toss(edit sim, first, 0.5) == toss(edit sim, second, 0.5)
  })

  expect is_likely(agreements.count(agrees => agrees), 0.5)
}

test "the qubits that one collection measures come out independently" {
  shares_a_group = each(false, true)
  agreements = List.filled_by(runs, seed => {
    var sim = Simulator.new(seed, gibibyte)
    kept = List.filled_by(2, _ => sim.allocate(()))
    for qubit in kept {
      sim.apply(:h, qubit)
      sim.cnot(qubit, sim.allocate(()), ())
    }

    if shares_a_group { sim.controlled(:z, [kept[0]], kept[1], ()) }
    expect sim.collect(kept).measured_qubits == 2
    sim.measure(kept[0]) == sim.measure(kept[1])
  })

  expect is_likely(agreements.count(agrees => agrees), 0.5)
}

fn tosses(seed: Int, way: Way) -> List<Bool> {
  var sim = Simulator.new(seed, gibibyte)
  List.filled_by(48, _ => toss(edit sim, way, 0.5))
}

// Runs are averaged over seeds, so one seed's hidden draws mustn't be another's visible ones.
test "no two seeds share their outcomes, whether hidden or visible" {
  extremes = [1 << 32, 1 << 62, Int.min_value(), Int.max_value()]
  var seen = Set<List<Bool>>()
  for seed in List.filled_by(21, k => k - 10) + extremes {
    expect seen.add(tosses(seed, :alone)) and seen.add(tosses(seed, :hidden))
  }
}

test "the same seed gives the same outcomes" (seed: Int, way: Way) {
  expect tosses(seed, way) == tosses(seed, way)
}

test "a copy of a simulator has its own arrays, and goes on as the original would" (way: Way) {
  var original = Simulator.new(1, gibibyte)
  qubit = original.allocate(())
  var twin = copy original
  twin.apply(:x, qubit)
  expect original.probability(qubit) == 0.0 and twin.probability(qubit) == 1.0
  for _ in 0..20 {
    expect toss(edit original, way, 0.5) == toss(edit twin, way, 0.5)
  }
}

type Interruption = nothing | collection | reset

fn coin_flips(seed: Int, before_each: Interruption) -> List<Bool> {
  var sim = Simulator.new(seed, gibibyte)
  coin = sim.allocate(())
  others = tangle(edit sim)
  List.filled_by(32, round => {
    match before_each {
      :nothing => {}
      :collection => {
        sim.cnot(others[round % 4], sim.allocate(()), ())
        expect sim.collect((coin, others)).measured_qubits == 1
      }
      :reset => sim.reset(others[round % 4])
    }

    sim.apply(:h, coin)
    sim.measure(coin)
  })
}

test "the collector doesn't use up the program's draws" (seed: Int) {
  expect coin_flips(seed, :collection) == coin_flips(seed, :nothing)
}

test "a reset doesn't use up the program's draws" (seed: Int) {
  expect coin_flips(seed, :reset) == coin_flips(seed, :nothing)
}

// Plays one round of the CHSH game, in which the program picks both of its questions at random.
fn wins_bell_game(seed: Int) -> Bool {
  var sim = Simulator.new(seed, gibibyte), rng = random.new(seed)
  alice = sim.allocate(())
  bob = sim.allocate(alice)
  sim.apply(:h, alice)
  sim.cnot(alice, bob, ())

  (asks_alice, asks_bob) = (rng.chance(0.5), rng.chance(0.5))
  sim.apply(:ry(if asks_alice { pi / 2.0 } else { 0.0 }), alice)
  sim.apply(:ry(if asks_bob { -pi / 4.0 } else { pi / 4.0 }), bob)
  (sim.measure(alice) != sim.measure(bob)) == (asks_alice and asks_bob)
}

test "a Bell test gets the quantum result, though its questions come from the simulator's seed" {
  wins = List.filled_by(runs, seed => wins_bell_game(seed))
  expect is_likely(wins.count(won => won), (pi / 8.0).cos().powi(2))
}

test "a survivor stays fair, though the program flips it by a stream of the simulator's seed" {
  outcomes = List.filled_by(runs, seed => {
    var sim = Simulator.new(seed, gibibyte), rng = random.stream(seed, 1)
    kept = sim.allocate(())
    sim.apply(:h, kept)
    sim.cnot(kept, sim.allocate(kept), ())
    sim.collect(kept)
    if rng.chance(0.5) { sim.apply(:x, kept) }
    sim.measure(kept)
  })

  expect is_likely(outcomes.count(outcome => outcome), 0.5)
}

// Whether the outcomes agree with about half of a generator's coin flips, even if either is a few
// draws ahead. Of 256, chance alone is outside this range less than once in 10^14 tries.
fn are_unrelated(outcomes: [Bool], take rng: Rng) -> Bool {
  var coin = take rng
  flips = List.filled_by(outcomes.size, _ => coin.chance(0.5))
  [(0, 0), (0, 1), (0, 2), (1, 0), (2, 0)].all(((outcomes_ahead, flips_ahead)) => {
    agreements = List.filled_by(256, k => outcomes[k + outcomes_ahead] == flips[k + flips_ahead])
    64 <= agreements.count(agrees => agrees) <= 192
  })
}

// A program numbers its own streams, and its runs, by counting.
test "no outcome follows a generator that the program makes from the seed" (seed: Int, far: i32) {
  var sim = Simulator.new(seed, gibibyte)
  way = each(Way.all)
  outcomes = List.filled_by(258, _ => toss(edit sim, way, 0.5))
  for offset in -1..=1 {
    for index in [-1, 0, 1, 2, 3, Int(far)] {
      expect are_unrelated(outcomes, random.stream(i128(seed) + offset, index))
    }
  }
}
