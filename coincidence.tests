// Takes each firing's panel and time, and returns the times of each trigger's firings.
fn triggers(required: List<Int>, firings: [(Size, Picoseconds)]) -> List<List<Picoseconds>> {
  var coincidence = Coincidence.new(Rule { required, window: 50 }, 3)
  var found = List<List<Picoseconds>>()
  for (panel, time) in firings {
    trigger = coincidence.add(Pulse { time, panel, origin: :noise }) else continue
    found.push(trigger.firings.map(firing => firing.time))
  }

  found
}

test "the window includes both of its ends" {
  expect triggers([0, 2], [(0, 0), (2, 50)]) == [[0, 50]]
  expect triggers([0, 2], [(2, 7), (0, 7)]) == [[7, 7]]
  expect triggers([0, 2], [(0, 0), (2, 51)]).is_empty()
}

test "the window runs from the first firing to the last, and not between neighbors" {
  expect triggers([0, 1, 2], [(0, 0), (1, 40), (2, 80)]).is_empty()
  expect triggers([0, 1, 2], [(0, 0), (1, 40), (2, 80), (0, 90)]) == [[40, 80, 90]]
}

test "one panel can't stand in for another" {
  expect triggers([0, 1], [(0, 0), (0, 10)]).is_empty()
  expect triggers([0, 1], [(0, 0), (0, 10), (1, 20)]) == [[0, 10, 20]]
}

test "a firing is used by only one trigger" {
  expect triggers([0, 1], [(0, 0), (1, 10), (1, 20)]) == [[0, 10]]
  expect triggers([0, 1], [(0, 0), (1, 10), (1, 20), (0, 30)]) == [[0, 10], [20, 30]]
}

test "a rule with one panel triggers on each firing" {
  expect triggers([1], [(1, 0), (1, 1)]) == [[0], [1]]
}
