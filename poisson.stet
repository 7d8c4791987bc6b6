// Things that happen at random times, at a steady rate in each panel.

import random { Rng }
import ./setup { Delay, Picoseconds, second }

pub type Process {
  // Each panel's mean count in a second.
  rates: List<F64>,
  total_rate: F64,
  end: Picoseconds,
  rng: Rng,
  // This is none once nothing more will happen.
  pub readonly next_time: Picoseconds?,
  // The part of a picosecond that next_time leaves out. Dropping it would raise a high rate.
  fraction: F64 = 0.0,
}
  claim @next_time is not some(time) or time < @end

// Starts a process that runs from time 0 until just before `end`.
pub fn Process.new(take rates: List<F64>, end: Picoseconds, take rng: Rng) -> Process {
  var process = Process { total_rate: rates.sum(), rates, end, rng, next_time: none }
  process.schedule_after(0)
  process
}

// Returns the time and the panel of the next occurrence, and moves past it.
pub fn Process.advance(edit self) -> (Picoseconds, Size) {
  time = @next_time else panic("the process has ended")
  panel = @rng.weighted(@rates) else panic("something happened, so some rate is positive")
  @schedule_after(time)
  (time, panel)
}

// Makes nothing more happen.
pub fn Process.stop(edit self) { @next_time = none }

fn Process.schedule_after(edit self, time: Picoseconds) {
  gap = @fraction + draw_wait(F64(second) / @total_rate, edit @rng)
  @fraction = gap - gap.floor()

  // A gap that isn't an Int comes from a rate of zero, or nearly, and is longer than any run.
  @next_time = match gap.floor().to_int() {
    some(whole) if whole < @end - time => time + Delay(whole)
    else => none
  }
}

// Draws from the exponential distribution. The result is under 37 times the mean.
pub fn draw_wait(mean: F64, edit rng: Rng) -> F64 { -mean * (1.0 - rng.float()).ln() }
