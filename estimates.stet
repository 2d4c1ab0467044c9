// Runs an experiment once for each of many seeds, and averages the numbers that it returns.

part of qubits

// Why an estimate stopped. `Failure` is whatever its experiment can fail with.
pub type EstimateError<Failure> =
  | too_few_seeds
  | failed(Int, Failure)  // The run with this seed failed.
  | not_finite(Int)       // The run with this seed returned a NaN or an infinity.
  | wrong_count(Int)      // The run with this seed returned more or fewer numbers than the first.

EstimateError<Failure: Shown> is Shown {
  fn text(self) -> Text {
    match self {
      :too_few_seeds => "an estimate needs at least two seeds"
      :failed(seed, failure) => "the run with seed {seed} failed: {failure}"
      :not_finite(seed) => "the run with seed {seed} returned a number that isn't finite"
      :wrong_count(seed) => "the run with seed {seed} didn't return as many numbers as the first"
    }
  }
}

// Runs the experiment once for each seed from the first to the last, including both, in order. Each
// run gets a new simulator and its seed. Returns an estimate for each place in the runs' lists.
pub fn estimate<Object: Traced + Owned, Failure>(
  first_seed: Int,
  last_seed: Int,
  memory_limit: Size,
  experiment: fn(edit Simulator<Object>, Int) -> List<F64> fails Failure,
) -> List<Estimate> fails EstimateError<Failure> {
  claim (fails :too_few_seeds) == (last_seed - first_seed < 1)
  claim before run_alone(seed, limit, _) {
    first_seed < last_seed
      and seed == first_seed + run_alone.calls.size
      and seed <= last_seed
      and limit == memory_limit
  }

  claim if succeeds { run_alone.calls.size == last_seed - first_seed + 1 }

  if last_seed <= first_seed { fail :too_few_seeds }

  var running = run_alone(first_seed, memory_limit, experiment).map(number => Average(number))
  for seed in first_seed + 1..=last_seed {
    numbers = run_alone(seed, memory_limit, experiment)
    if numbers.size != running.size { fail :wrong_count(seed) }
    for place, number in numbers { running[place].add(number) }
  }

  running.map(average => average.estimate())
}

// The simulator ends with this call, so no two exist at once.
fn run_alone<Object: Traced + Owned, Failure>(
  seed: Int,
  memory_limit: Size,
  experiment: fn(edit Simulator<Object>, Int) -> List<F64> fails Failure,
) -> List<F64> fails EstimateError<Failure> {
  var sim = Simulator<Object>.new(seed, memory_limit)
  numbers = experiment(edit sim, seed) catch failure { fail :failed(seed, failure) }
  if not numbers.all(number => number.is_finite()) { fail :not_finite(seed) }
  numbers
}
