// Keeps track of what becomes of each particle that crosses the required panels.

import ./setup { Picoseconds }
import ./sky { Track }
import ./source { Origin, Particle, is_cut_at }

// Why a particle wasn't recorded. The first two are its own doing, and come before the others.
// Among those, it's whichever happened first.
pub type Miss =
  // A required panel gave no pulse.
  | no_pulse
  // Its pulses reached the electronics more than a window apart.
  | out_of_window
  // One of its pulses overlapped an earlier one, so that panel didn't fire.
  | piled_up
  // Another trigger used one of its firings before the rest had come.
  | preempted
  // It made a trigger while the recorder was busy.
  | recorder_busy
  // It made a surplus trigger, since its pulses were still on their way when the run stopped.
  | recorder_full

// A particle that's `recorded` holds the index of its event.
pub type Outcome = recorded(Size) | missed(Miss)

// A particle that crossed all of the required panels, and what became of it.
pub data Crossing { track: Track, outcome: Outcome }

pub type Ledger {
  pub readonly tracks: List<Track> = [],
  // An outcome is none while the particle could still be recorded.
  pub readonly outcomes: List<Outcome?> = [],
}
  claim @tracks.size == @outcomes.size

pub fn Ledger.new() -> Ledger { Ledger {} }

// Adds the next crossing.
pub fn Ledger.open(edit self, particle: Particle, window: Picoseconds) {
  outcome: Outcome? = match particle.spread {
    none => :missed(:no_pulse)
    some(spread) if spread > window => :missed(:out_of_window)
    some(_) => none
  }

  @tracks.push(particle.track)
  @outcomes.push(outcome)
}

// Notes that a pulse can no longer help to record its particle. A particle that already has an
// outcome keeps it, and a pulse that isn't a crossing's changes nothing.
pub fn Ledger.lose_pulse(edit self, origin: Origin, reason: Miss) {
  if origin is :crossing(index) and @outcomes[index] is none { @outcomes[index] = :missed(reason) }
}

// Gives the outcome of a particle that made a trigger of its own.
pub fn Ledger.settle(edit self, index: Size, outcome: Outcome) {
  require @outcomes[index] is none, "a particle can't be counted twice"

  @outcomes[index] = outcome
}

// Takes back the crossings after this time, which the run stopped too early to see.
pub fn Ledger.forget_after(edit self, end: Picoseconds) {
  claim is_cut_at(@tracks, old @tracks, end) and @outcomes == (old @outcomes)[..@tracks.size]
  claim (old @outcomes)[@tracks.size..].all(outcome => outcome is not some(:recorded(_)))

  while @tracks.last() is some(track) and track.time > end {
    @tracks.pop()
    if @outcomes.pop() is some(some(:recorded(_))) { panic("a recorded particle is in the run") }
  }
}

// Call this once every pulse has arrived.
pub fn Ledger.close(self) -> List<Crossing> {
  claim result.size == @outcomes.size
  claim every index, crossing in result { @outcomes[index] == crossing.outcome }
  claim every index, crossing in result { identical(@tracks[index], crossing.track) }

  List.filled_by(@outcomes.size, index => {
    outcome = @outcomes[index] else panic("every particle is recorded or missed in the end")
    Crossing { track: @tracks[index], outcome }
  })
}
