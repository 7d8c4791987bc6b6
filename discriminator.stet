// Turns a panel's pulses into firings. Pulses that overlap make one long output, and fire once.

import ./setup { Picoseconds }
import ./source { Pulse }

pub type Discriminator {
  pulse_width: Picoseconds,
  falls_at: Picoseconds? = none,
  pub readonly pulse_count: Size = 0,
  pub readonly firing_count: Size = 0,
}

// Its output falls when the latest of this panel's pulses ends.
pub spec fn Discriminator.has_seen(self, pulses: [Pulse], panel: Int, width: Int) -> Bool {
  @pulse_width == width
    and @pulse_count == pulses.count(pulse => pulse.panel == panel)
    and match @falls_at {
      none => pulses.all(pulse => pulse.panel != panel)
      some(end) => pulses.all(pulse => pulse.panel != panel or pulse.time + width <= end)
        and pulses.any(pulse => pulse.panel == panel and pulse.time + width == end)
    }
}

pub fn Discriminator.new(pulse_width: Picoseconds) -> Discriminator {
  Discriminator { pulse_width }
}

// Takes the panel's next pulse, and returns whether the panel fires.
pub fn Discriminator.fires_at(edit self, time: Picoseconds) -> Bool {
  is_high = @falls_at is some(end) and time < end
  @falls_at = time + @pulse_width
  @pulse_count += 1
  if not is_high { @firing_count += 1 }
  not is_high
}
