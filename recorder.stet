// Records an event for each trigger that finds it free, and is then busy for the dead time. Once
// it's full, it only counts the triggers.

import ./coincidence { Trigger }
import ./ledger { Outcome }
import ./setup { Picoseconds }
import ./source { Pulse }

// An event is `real` if one particle fired every required panel. It then holds the index of that
// particle's crossing.
pub type Truth = real(Size) | accident

pub data Event {
  // When the last required panel fired.
  time: Picoseconds,
  truth: Truth,
  // The required panels' firings that made the trigger, in order of time.
  firings: List<Pulse>,
  // The other panels' firings, from one window before the trigger to one window after it.
  other_firings: List<Pulse>,
}

pub spec fn event_times(events: [Event]) -> [Int] { events.map(event => event.time) }

pub type Recorder {
  pub readonly dead_time: Picoseconds,
  window: Picoseconds,
  pub readonly max_events: Int?,
  pub readonly events: List<Event> = [],
  pub readonly ignored_triggers: Size = 0,
  pub readonly surplus_triggers: Size = 0,
  // The latest firings of the panels that aren't required.
  recent: Deque<Pulse> = Deque(),
} where dead_time >= 0 and (max_events is not some(limit) or limit >= 1)
  claim @max_events is not some(limit) or @events.size <= limit
  claim are_apart(@events, @dead_time)

// No event comes in the dead time of an earlier one.
pub spec fn are_apart(events: [Event], dead_time: Picoseconds) -> Bool {
  every i in 0..events.size {
    every j in i + 1..events.size { events[j].time - events[i].time >= dead_time }
  }
}

pub fn Recorder.new(dead_time: Picoseconds, window: Picoseconds, max_events: Int?) -> Recorder {
  Recorder { dead_time, window, max_events }
}

pub fn Recorder.is_full(self) -> Bool { @max_events is some(limit) and @events.size >= limit }

// Returns the time of the event that filled it.
pub fn Recorder.filled_at(self) -> Picoseconds? {
  if @is_full() { @events.last()?.time } else { none }
}

// Returns the new event's index, or why the trigger wasn't recorded.
pub fn Recorder.offer(edit self, take trigger: Trigger, truth: Truth) -> Outcome {
  spec is_busy = (old @events).any(event => (old trigger).time < event.time + old @dead_time)
  spec is_surplus = not is_busy and (old self).is_full()

  // A trigger is ignored exactly when it comes before some event's dead time is over.
  claim (result == :missed(:recorder_busy)) == is_busy
  claim (result == :missed(:recorder_full)) == is_surplus
  claim (result is :missed(_)) == (is_busy or is_surplus)
  claim if result is :missed(_) { @events == old @events }
  claim @ignored_triggers == old @ignored_triggers + if is_busy { 1 } else { 0 }
  claim @surplus_triggers == old @surplus_triggers + if is_surplus { 1 } else { 0 }
  claim if result is :recorded(index) {
    index == old @events.size
      and @events.size == index + 1
      and @events[..index] == old @events
      and @events[index].time == trigger.time
      and @events[index].truth == truth
      and @events[index].firings == old trigger.firings
  }

  if @events.last() is some(last) and trigger.time < last.time + @dead_time {
    @ignored_triggers += 1
    return :missed(:recorder_busy)
  }

  if @is_full() {
    @surplus_triggers += 1
    return :missed(:recorder_full)
  }

  forget_before(edit @recent, trigger.time - @window)
  other_firings = copy @recent.into_list()
  @events.push(Event { time: trigger.time, truth, firings: take trigger.firings, other_firings })
  :recorded(@events.size - 1)
}

// Takes a firing of a panel that isn't required. Such a panel is usually the one that's being
// checked, and its pulse may come on either side of the trigger.
pub fn Recorder.read_out(edit self, firing: Pulse) {
  earliest = firing.time - @window
  forget_before(edit @recent, earliest)
  @recent.push_back(firing)

  for index in reverse 0..@events.size {
    if @events[index].time < earliest { break }
    @events[index].other_firings.push(firing)
  }
}

fn forget_before(edit firings: Deque<Pulse>, earliest: Picoseconds) {
  while firings.first() is some(oldest) and oldest.time < earliest { firings.pop_front() }
}
