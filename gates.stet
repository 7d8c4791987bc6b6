// Finds a panel's first firing in each gate of each event.
//
// A gate may open before its event. So, as on a real bench, the firings go through a delay line,
// and by the time that one comes out, every event whose gate it could be in has been recorded.

import ./recorder { Event }
import ./setup { Check, Picoseconds }
import ./source { Pulse }

const never_opens = Int.max_value()

// One check's gates.
pub data Series {
  check: Check,
  // Until the end, it only has those of the gates that had opened by the last firing that was read.
  readings: List<Pulse?> = [],
}

// Takes the panel's next firing. That's the first since each unread gate opened, so it settles
// them all. Returns when the next gate opens.
fn Series.read(edit self, firing: Pulse, events: [Event]) -> Picoseconds {
  while events.get(@readings.size) is some(event) {
    opening = event.time + @check.opens
    if firing.time < opening { return opening }
    @readings.push(if firing.time <= event.time + @check.closes { firing } else { none })
  }

  never_opens
}

// The gates of all of one panel's checks.
pub type Gates {
  series: List<Series>,
  // The most that any of them opens before its event. It's negative if they all open later.
  lead: Picoseconds,
  delay_line: Deque<Pulse> = Deque(),
  // No unread gate of the first `known_events` events opens before `next_opening`. So most firings
  // cost the same however many checks there are.
  known_events: Size = 0,
  next_opening: Picoseconds = never_opens,
}

pub fn Gates.new(checks: [Check]) -> Gates {
  earliest = checks.map(check => check.opens).min() else panic("a checked panel has a check")
  Gates { series: checks.map(check => Series { check }), lead: -earliest }
}

// Takes the panel's next firing, and the events so far.
pub fn Gates.add(edit self, firing: Pulse, events: [Event]) {
  @delay_line.push_back(firing)

  // Another event may still come in this picosecond, so a firing waits until it's past the lead.
  while @delay_line.first() is some(oldest) and oldest.time < firing.time - @lead {
    @read_oldest(events)
  }
}

fn Gates.read_oldest(edit self, events: [Event]) {
  firing = @delay_line.pop_front() else panic("a firing is waiting")
  if events.size == @known_events and firing.time < @next_opening { return }

  @known_events = events.size
  @next_opening = never_opens
  for edit series in @series {
    @next_opening = min(@next_opening, series.read(firing, events))
  }
}

// Call this once every pulse has arrived. Returns each check, with its reading for each event.
pub fn Gates.finish(take self, events: [Event]) -> List<Series> {
  while not @delay_line.is_empty() { @read_oldest(events) }
  for edit series in @series { series.readings.grow_to(events.size, none) }
  @series
}
