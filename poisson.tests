import random
import ./tests/helpers { is_about }

fn occurrences(rates: List<F64>, end: Picoseconds) -> List<(Picoseconds, Size)> {
  var process = Process.new(rates, end, random.new(1)), all = List<(Picoseconds, Size)>()
  while process.next_time is not none { all.push(process.advance()) }
  all
}

test "each panel gets its own rate, in order of time" {
  all = occurrences([300.0, 0.0, 700.0], 20 * second)
  expect is_about(all.count(each => each.1 == 0), 6000.0)
  expect all.count(each => each.1 == 1) == 0
  expect is_about(all.count(each => each.1 == 2), 14_000.0)

  times = all.map(each => each.0)
  expect times.is_sorted() and times.all(time => 0 <= time < 20 * second)

  // Of random gaps, one in e squared is over twice the mean.
  var long_gaps = 0
  for i in 1..times.size { long_gaps += Int(times[i] - times[i - 1] > second / 500) }
  expect is_about(long_gaps, 20_000.0 * (-2.0).exp())
}

test "a rate of more than one in a picosecond is kept" {
  expect is_about(occurrences([4e12], 5000).size, 20_000.0)
}

test "nothing happens with no rate or no time" {
  expect occurrences([each(0.0, -0.0, 1e-300, 5e-324)], 8_640_000 * second).is_empty()
  expect occurrences([1e15], 0).is_empty()
}
