// Tests averaging an experiment over seeds.

import qubits { Error, Estimate, EstimateError, Qubit, Ref, Simulator, Term, estimate }
import ../plain { is_close }
import ./helpers { gibibyte }

// A qubit that starts at 1 decays, by meeting 20 others that are each abandoned.
fn decay(edit sim: Simulator) -> List<F64> {
  s = sim.allocate(())
  sim.apply(:x, s)
  for _ in 0..20 {
    b = sim.allocate(s)
    sim.controlled(:ry(0.5), [s], b, s)
    sim.cnot(b, s, s)
  }

  [sim.probability(s), sim.expectation([Term { weight: 1.0, factors: [(s, :z)] }])]
}

fn rounded(found: [Estimate]) -> List<Text> {
  found.map(each_one => "{each_one.mean.to_fixed(6)} ± {each_one.standard_error.to_fixed(6)}")
}

test "a decay over 100,000 seeds has the means and errors that README.md shows" {
  set_time_limit(120s)
  found = estimate(0, 99_999, 128, (edit sim, _) => decay(edit sim))
  expect rounded(found) == ["0.281320 ± 0.001299", "0.437360 ± 0.002598"]
}

fn sample_numbers(seed: Int) -> List<F64> { [F64(seed), 1e9 + F64(seed), 0.1] }

test "each place has its own mean and error, which is exactly 0 where the runs agree" {
  found = estimate(1, 4, gibibyte, (edit _, seed) => sample_numbers(seed))
  expect found.map(place => place.mean) == [2.5, 1_000_000_002.5, 0.1]
  for place in found[..2] {
    expect is_close(place.standard_error, F64(5.0 / 12.0).sqrt())
  }

  expect found[2].standard_error == 0.0
  expect estimate(1, 4, gibibyte, (edit _, _) => List<F64>()) == []
}

type Fault = repeats | returns_nan | returns_infinity | returns_two | returns_four | returns_one_nan

fn faulty_numbers(edit sim: Simulator, fault: Fault) -> List<F64> {
  qubit = sim.allocate(())
  match fault {
    :repeats => [sim.joint_probability([(qubit, true), (qubit, true)])]
    :returns_nan => [1.0, 1.0, F64.nan()]
    :returns_infinity => [-F64.infinity(), 1.0, 1.0]
    :returns_two => [1.0, 1.0]
    :returns_four => [1.0, 1.0, 1.0, 1.0]
    :returns_one_nan => [F64.nan()]
  }
}

// Runs seeds 1 to 4, of which one is bad, and returns the error and the seeds that were run.
fn stopped_by(fault: Fault, bad_seed: Int) -> (EstimateError<Error>?, List<Int>) {
  var seeds = List<Int>()
  _ = estimate(1, 4, gibibyte, (edit sim, seed) => {
    seeds.push(seed)
    if seed == bad_seed { faulty_numbers(edit sim, fault) } else { sample_numbers(seed) }
  }) catch error {
    return (error, seeds)
  }

  (none, seeds)
}

test "it stops at the first bad run, and gives its seed and the cause" {
  var replay = Simulator.new(3, gibibyte)
  expect stopped_by(:repeats, 3) == (:failed(3, :repeated(replay.allocate(()))), [1, 2, 3])
  for fault in [Fault.returns_nan, :returns_infinity, :returns_one_nan] {
    expect stopped_by(fault, 3) == (:not_finite(3), [1, 2, 3])
    expect stopped_by(fault, 1) == (:not_finite(1), [1])
  }

  for fault in [Fault.returns_two, :returns_four] {
    expect stopped_by(fault, 3) == (:wrong_count(3), [1, 2, 3])
    expect stopped_by(fault, 1) == (:wrong_count(2), [1, 2])
  }
}

data Unlucky { number: Int }

test "an experiment can fail with its own errors as well as the simulator's" {
  memory_limit = each(0, 32)
  message = {
    _ = estimate(11, 14, memory_limit, (edit sim, seed) => {
      _ = sim.allocate(())
      if seed == 13 { fail Unlucky { number: seed } }
      [1.0]
    })

    ""
  } catch error {
    if error is :failed(13, Unlucky { number }) { "unlucky {number}" } else { "{error}" }
  }

  expect message
    == if memory_limit == 0 {
      "the run with seed 11 failed: the qubits in use need more than memory_limit, 0 bytes"
    } else {
      "unlucky 13"
    }
}

test "fewer than two seeds are refused, and nothing runs" {
  (lowest, highest) = (Int.min_value(), Int.max_value())
  (first, last) = each((1, 1), (1, 0), (highest, highest), (highest, lowest))
  var runs = 0
  expect estimate(first, last, gibibyte, (edit _, _) => {
    runs += 1
    [1.0]
  }) fails :too_few_seeds

  expect runs == 0
}

data Node { qubit: Qubit, next: Ref? }

// Keeps a chain of qubits through stored objects, and has both hidden and visible outcomes.
fn chain(edit sim: Simulator<Node>) -> List<F64> {
  var head: Ref? = none, numbers = List<F64>()
  for k in 0..4 {
    qubit = sim.allocate(head)
    head = sim.store(Node { qubit, next: head })
    sim.apply(:ry(1.0 + F64(k)), qubit)
    sim.controlled(:ry(2.0), [qubit], sim.allocate(head), head)
    sim.collect(head)
    numbers.extend([sim.probability(qubit), F64(Int(sim.measure(qubit)))])
  }

  numbers + [F64(sim.object_count()), F64(sim.totals.collections), F64(sim.memory_limit)]
}

test "each run is just what its seed gives alone, in order, even at the ends of an Int" {
  first = each(Int.min_value(), -2, Int.max_value() - 4)
  var runs = List<(Int, List<F64>)>()
  _ = estimate<Node>(first, first + 4, 200, (edit sim, seed) => {
    numbers = chain(edit sim)
    runs.push((seed, numbers))
    numbers
  })

  expect runs == List.filled_by(5, k => {
    var alone = Simulator<Node>.new(first + k, 200)
    (first + k, chain(edit alone))
  })
}

test "each error has a message" {
  expect "{EstimateError<Error>.too_few_seeds}" == "an estimate needs at least two seeds"
  expect "{EstimateError<Error>.not_finite(3)}"
    == "the run with seed 3 returned a number that isn't finite"
  expect "{EstimateError<Error>.wrong_count(3)}"
    == "the run with seed 3 didn't return as many numbers as the first"
}
