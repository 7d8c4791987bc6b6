// Finds a panel's first firing in each gate of each event.
//
// A gate may open before its event. So, as on a real bench, the firings go through a delay line,
// and by the time that one comes out, every event whose gate it could be in has been recorded.

import ./order { is_in_order }
import ./recorder { Event, event_times }
import ./setup { Check, Picoseconds }
import ./source { Pulse, pulse_times }

const never_opens = Int.max_value()

// The first of a panel's firings that's in the gate of an event at this time.
pub spec fn first_in_gate(firings: [Pulse], check: Check, time: Int) -> Pulse? {
  firings.first_where(firing => check.opens <= firing.time - time <= check.closes)
}

// One check's gates.
pub data Series {
  check: Check,
  // Until the end, it only has those of the gates that had opened by the last firing that was read.
  readings: List<Pulse?> = [],
}

// It has read the gates that opened by the last of these firings, and no others.
spec fn Series.has_read(self, firings: [Pulse], times: [Int]) -> Bool {
  @readings.size <= times.size
    and (every index, reading in @readings {
      reading == first_in_gate(firings, @check, times[index])
        and firings.size > 0
        and times[index] + @check.opens <= firings[firings.size - 1].time
        and (reading is not none or times[index] + @check.closes < firings[firings.size - 1].time)
    })
    and every index in @readings.size..times.size {
      every firing in firings { firing.time < times[index] + @check.opens }
    }
}

// Takes the panel's next firing. That's the first since each unread gate opened, so it settles
// them all. Returns when the next gate opens.
fn Series.read(edit self, firing: Pulse, events: [Event]) -> Picoseconds {
  claim @check == old @check
  claim @readings.size >= events.size or result == events[@readings.size].time + @check.opens
  claim every earlier: [Pulse] {
    if (old self).has_read(earlier, event_times(events))
        and is_in_order(event_times(events))
        and earlier.all(each => each.time <= firing.time) {
      @has_read(earlier + [firing], event_times(events))
    }
  }

  while events.get(@readings.size) is some(event) {
    invariant @check == old @check
    invariant @readings.size >= old @readings.size
      and @readings[..old @readings.size] == old @readings
    invariant every index in old @readings.size..@readings.size {
      index < events.size
        and events[index].time + @check.opens <= firing.time
        and @readings[index]
          == if firing.time <= events[index].time + @check.closes { some(firing) } else { none }
    }

    opening = event.time + @check.opens
    if firing.time < opening { return opening }
    @readings.push(if firing.time <= event.time + @check.closes { firing } else { none })
  }

  never_opens
}

// The gates of all of one panel's checks.
pub type Gates {
  series: List<Series>,
  // The most that any of them opens before its event. It's negative if they all open later.
  lead: Picoseconds,
  delay_line: Deque<Pulse> = Deque(),
  // No unread gate of the first `known_events` events opens before `next_opening`. So most firings
  // cost the same however many checks there are.
  known_events: Size = 0,
  next_opening: Picoseconds = never_opens,
  // The firings that have left the delay line.
  passed: ProofOnly<List<Pulse>> = proof_only([]),
}

pub spec fn Gates.checks(self) -> [Check] { @series.map(series => series.check) }

// Every firing that it has been given.
pub spec fn Gates.firings(self) -> [Pulse] { @passed + @delay_line.items() }

// It's in the state that its firings and events at these times should have left it in.
pub spec fn Gates.has_seen(self, times: [Int]) -> Bool {
  is_in_order(pulse_times(@firings()))
    and is_in_order(times)
    and @known_events <= times.size
    and every series in @series {
      series.has_read(@passed, times)
        and series.check.opens >= -@lead
        and (series.readings.size >= @known_events
          or times[series.readings.size] + series.check.opens >= @next_opening)
    }
}

// No firing has left the delay line while a later event's gate could still hold it.
pub spec fn Gates.is_ready(self) -> Bool {
  @passed.all(firing => firing.time < @firings()[@firings().size - 1].time - @lead)
}

pub proof fn event_can_come(gates: Gates, times: [Int], time: Int) {
  require gates.has_seen(times) and gates.is_ready() and is_in_order(times + [time])
  require gates.firings().all(firing => firing.time <= time)

  claim gates.has_seen(times + [time])
}

pub fn Gates.new(checks: [Check]) -> Gates {
  claim result.checks() == checks and result.firings().is_empty()
  claim result.has_seen([]) and result.is_ready()

  earliest = checks.map(check => check.opens).min() else panic("a checked panel has a check")
  Gates { series: checks.map(check => Series { check }), lead: -earliest }
}

// Takes the panel's next firing, and the events so far.
pub fn Gates.add(edit self, firing: Pulse, events: [Event]) {
  spec was_ready = (old self).has_seen(event_times(events))
    and (old self).is_ready()
    and (old self).firings().all(each => each.time <= firing.time)

  claim @checks() == (old self).checks() and @firings() == (old self).firings() + [firing]
  claim if was_ready { @has_seen(event_times(events)) and @is_ready() }

  @delay_line.push_back(firing)

  // Another event may still come in this picosecond, so a firing waits until it's past the lead.
  while @delay_line.first() is some(oldest) and oldest.time < firing.time - @lead {
    @read_oldest(events)
  }
}

fn Gates.read_oldest(edit self, events: [Event]) {
  claim @checks() == (old self).checks() and @firings() == (old self).firings()
  claim @lead == old @lead and @passed == old @passed + [old @delay_line[0]]
  claim if (old self).has_seen(event_times(events)) { @has_seen(event_times(events)) }

  firing = @delay_line.pop_front() else panic("a firing is waiting")
  @passed = proof_only(@passed + [firing])
  if events.size == @known_events and firing.time < @next_opening { return }

  @known_events = events.size
  @next_opening = never_opens
  for index, edit series in @series {
    invariant every done in @series[..index] {
      events.get(done.readings.size) is not some(event)
        or event.time + done.check.opens >= @next_opening
    }

    @next_opening = min(@next_opening, series.read(firing, events))
  }
}

// Call this once every pulse has arrived. Returns each check, with its reading for each event.
pub fn Gates.finish(take self, events: [Event]) -> List<Series> {
  claim result.map(series => series.check) == (old self).checks()
  claim if (old self).has_seen(event_times(events)) {
    every series in result {
      series.readings
        == events.map(event => first_in_gate((old self).firings(), series.check, event.time))
    }
  }

  while not @delay_line.is_empty() { @read_oldest(events) }
  for edit series in @series { series.readings.grow_to(events.size, none) }
  @series
}
