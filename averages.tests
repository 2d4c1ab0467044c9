import math
import random

fn estimate_of(numbers: [F64]) -> Estimate {
  var average = Average(numbers[0])
  for number in numbers[1..] { average.add(number) }
  average.estimate()
}

// The textbook's two passes, with exact sums.
fn plain_estimate(numbers: [F64]) -> Estimate {
  count = F64(numbers.size)
  mean = math.exact_sum(numbers) / count
  variance = math.exact_sum(numbers.map(number => (number - mean).powi(2))) / (count - 1.0)
  Estimate { mean, standard_error: variance.sqrt() / count.sqrt() }
}

fn agree(a: F64, b: F64) -> Bool { (a - b).abs() <= 1e-12 * b.abs() }

// The numbers have few digits, so that shifting and scaling them rounds nothing.
test "an average agrees with the textbook, however far its numbers are shifted or scaled" {
  var rng = random.new(1)
  numbers = List.filled_by(each(2, 3, 10, 10_000), _ => F64(rng.below(4096)) / 1024.0)
  expected = plain_estimate(numbers)
  shift = each(0.0, -1e9, 1e12)
  scale = F64(1).ldexp(each(0, -900, 900))
  found = estimate_of(numbers.map(number => (number + shift) * scale))
  expect agree(found.mean, (expected.mean + shift) * scale)
  expect agree(found.standard_error, expected.standard_error * scale)
}

test "numbers that all agree have just that mean, and an error of exactly 0" {
  number = each(0.0, 0.1, -1e9 / 3.0, 5e-324, F64.max_value())
  expect estimate_of(List.filled(each(2, 3, 1000), number))
    == Estimate { mean: number, standard_error: 0.0 }
}

test "the largest numbers of both signs have a finite estimate" {
  most = F64.max_value()
  expect estimate_of([most, -most]) == Estimate { mean: 0.0, standard_error: most }

  found = estimate_of([most, most, most, -most])
  expect agree(found.mean, most / 2.0) and agree(found.standard_error, most / 2.0)
}
