fn pulse_of(crossing: Size) -> OwnPulse { OwnPulse { crossing, time: 10 * crossing, fires: true } }

test "a pulse finds its event, whichever comes first" {
  var witness = Witness.new()
  witness.add(pulse_of(1), [none, none])
  witness.add(pulse_of(0), [:recorded(1), :recorded(0)])
  witness.add(pulse_of(3), [:recorded(1), :recorded(0), :recorded(2), none])
  expect witness.finish(5, [:recorded(1), :recorded(0), :recorded(2), :recorded(3)])
    == [pulse_of(1), pulse_of(0), none, pulse_of(3), none]
}

test "a missed particle's pulse is forgotten" {
  var witness = Witness.new()
  witness.add(pulse_of(0), [none])
  witness.add(pulse_of(1), [:missed(:recorder_busy), :missed(:no_pulse)])
  expect witness.waiting.is_empty() and witness.by_event.is_empty()
}
