fn event_at(time: Picoseconds) -> Event {
  Event { time, truth: :accident, firings: [], other_firings: [] }
}

type Step = trigger(Picoseconds) | fire(Picoseconds)

// Takes the ends of each check's gate, and returns the times of its readings.
fn read(ends: [(Picoseconds, Picoseconds)], steps: [Step]) -> List<List<Picoseconds?>> {
  var gates = Gates.new(ends.map(((opens, closes)) => Check { panel: 0, opens, closes }))
  var events = List<Event>()
  for step in steps {
    match step {
      :trigger(time) => events.push(event_at(time))
      :fire(time) => gates.add(Pulse { time, panel: 0, origin: :noise }, events)
    }
  }

  gates.finish(events).map(series => series.readings.map(reading => reading?.time))
}

test "a gate reads its first firing, and includes both of its ends" {
  steps: List<Step> = [:fire(89), :fire(90), :trigger(100), :fire(105), :fire(110), :fire(111)]
  expect read([(-10, 10), (-9, 10), (6, 10), (6, 9), (12, 20)], steps)
    == [[90], [105], [110], [none], [none]]
}

test "gates that overlap share a firing" {
  expect read([(0, 50)], [:trigger(0), :trigger(10), :trigger(20), :fire(60), :trigger(70)])
    == [[none, 60, 60, none]]
}

test "a firing counts on either side of a trigger in the same picosecond" {
  expect read([(0, 0)], [:fire(5), :trigger(5), :trigger(9), :fire(9)]) == [[5, 9]]
  expect read([(-4, -4)], [:fire(1), :trigger(5), :fire(5), :trigger(5)]) == [[1, 1]]
}

test "a firing is only kept while a later event's gate could hold it" {
  (opens, kept) = each((-10, 11), (0, 1), (1, 0))
  var gates = Gates.new([Check { panel: 0, opens, closes: 1000 }])
  for time in 0..100 {
    gates.add(Pulse { time, panel: 0, origin: :noise }, [event_at(0)])
  }

  expect gates.delay_line.size == kept
}
