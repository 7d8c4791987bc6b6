// Draws straight tracks from the sky, and finds the panels that they cross.

import math { tau }
import random { Rng }
import ./setup { Delay, Panel, Picoseconds }

// The particles are taken to move at the speed of light.
const picoseconds_per_meter = 3335.641

// A particle's path.
pub data Track {
  // When it reaches the first panel on its way down.
  time: Picoseconds,
  // Where it reaches that panel.
  x: F64,
  y: F64,
  z: F64,
  // How far it moves along x and y for each meter that it falls.
  slope_x: F64,
  slope_y: F64,
}

// Returns the track's angle from the vertical, in radians.
export fn Track.zenith_angle(self) -> F64 { @slope_x.hypot(@slope_y).atan() }

pub fn Track.crosses(self, panel: Panel) -> Bool {
  fall = @z - panel.z
  (@x + @slope_x * fall - panel.x).abs() <= panel.width / 2.0
    and (@y + @slope_y * fall - panel.y).abs() <= panel.length / 2.0
}

// Returns when the particle reaches a panel that it crosses.
pub fn Track.time_at(self, panel: Panel) -> Picoseconds {
  meters = (@z - panel.z) * (1.0 + @slope_x * @slope_x + @slope_y * @slope_y).sqrt()
  flight: Delay =
    (meters * picoseconds_per_meter).round().to_int() else panic("a bench isn't that large")
  @time + flight
}

// Returns how many particles cross each panel in a second.
pub fn crossing_rates(panels: [Panel], flux: F64) -> List<F64> {
  panels.map(panel => flux * panel.width * panel.length)
}

// Draws a particle that crosses the panel at `index`.
//
// Each panel draws its own particles, so no track is too slanted or too far out to be drawn. A
// track through three panels could then come from any of them, and would be three times too
// common. So it belongs to the first that it meets, and for the others this returns none.
pub fn draw_track(panels: [Panel], index: Size, time: Picoseconds, edit rng: Rng) -> Track? {
  track = draw_track_through(panels[index], time, edit rng)
  if first_crossed(track, panels) == index { track } else { none }
}

fn draw_track_through(panel: Panel, time: Picoseconds, edit rng: Rng) -> Track {
  x = panel.x + (rng.float() - 0.5) * panel.width
  y = panel.y + (rng.float() - 0.5) * panel.length

  // The sky's intensity goes as the square of the zenith angle's cosine, and a level panel looks
  // smaller by one more cosine. So the fourth power of the cosine is uniform.
  cosine_squared = (1.0 - rng.float()).sqrt()
  slope = (1.0 / cosine_squared - 1.0).sqrt()
  azimuth = tau * rng.float()
  Track { time, x, y, z: panel.z, slope_x: slope * azimuth.cos(), slope_y: slope * azimuth.sin() }
}

// Returns the highest panel that the track crosses. A tie goes to the lower index.
fn first_crossed(track: Track, panels: [Panel]) -> Size? {
  var first: Size? = none
  for index, panel in panels {
    if first is some(best) and panels[best].z >= panel.z { continue }
    if track.crosses(panel) { first = index }
  }

  first
}
