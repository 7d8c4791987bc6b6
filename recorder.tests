fn Recorder.trigger_at(edit self, time: Picoseconds) -> Outcome {
  @offer(Trigger { time, firings: [] }, :accident)
}

fn Recorder.fire_at(edit self, time: Picoseconds) {
  @read_out(Pulse { time, panel: 1, origin: :noise })
}

test "a trigger is ignored during the dead time, and doesn't lengthen it" {
  var recorder = Recorder.new(100, 0, none)
  expect recorder.trigger_at(-20) == :recorded(0)
  expect recorder.trigger_at(79) == :missed(:recorder_busy)
  expect recorder.trigger_at(80) == :recorded(1)
  expect recorder.events.map(event => event.time) == [-20, 80]
  expect recorder.ignored_triggers == 1
}

test "with no dead time, even triggers at the same time are recorded" {
  var recorder = Recorder.new(0, 0, none)
  expect recorder.trigger_at(5) == :recorded(0)
  expect recorder.trigger_at(5) == :recorded(1)
}

test "a full recorder keeps its last dead time, and a surplus trigger starts no other" {
  var recorder = Recorder.new(100, 0, 2)
  expect recorder.trigger_at(0) == :recorded(0)
  expect recorder.trigger_at(50) == :missed(:recorder_busy) and not recorder.is_full()
  expect recorder.trigger_at(100) == :recorded(1) and recorder.is_full()
  expect recorder.trigger_at(199) == :missed(:recorder_busy)
  expect recorder.trigger_at(200) == :missed(:recorder_full)
  expect recorder.trigger_at(201) == :missed(:recorder_full)
  expect recorder.events.map(event => event.time) == [0, 100]
  expect recorder.ignored_triggers == 2 and recorder.surplus_triggers == 2
}

test "other panels are read out for a window on each side of the trigger" {
  var recorder = Recorder.new(0, 10, none)
  for time in [89, 90] { recorder.fire_at(time) }
  expect recorder.trigger_at(100) == :recorded(0)
  recorder.fire_at(103)
  expect recorder.trigger_at(105) == :recorded(1)
  for time in [110, 111, 116] { recorder.fire_at(time) }

  read_out = recorder.events.map(event => event.other_firings.map(firing => firing.time))
  expect read_out == [[90, 103, 110], [103, 110, 111]]
}
