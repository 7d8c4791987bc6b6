import math { pi }
import random
import ./tests/helpers { is_about, square }

const draws = 20_000

// Draws equally often from each panel, which is right if they have the same area.
fn tracks_through(panels: [Panel]) -> List<Track> {
  var rng = random.new(1), tracks = List<Track>()
  for index in 0..panels.size {
    for _ in 0..draws {
      if draw_track(panels, index, 0, edit rng) is some(track) { tracks.push(track) }
    }
  }

  tracks
}

fn is_share(count: Int, share: F64) -> Bool { is_about(count, F64(draws) * share) }

test "a slanted track crosses the panels that lie on its line" {
  track = Track { time: 500, x: 0.0, y: 0.0, z: 4.0, slope_x: 0.75, slope_y: 0.0 }
  below = Panel { x: 3.0, width: 0.5, length: 2.0 }
  expect track.crosses(below)
  expect track.crosses(Panel { ..below, x: 3.25, y: -1.0 })
  expect not track.crosses(Panel { ..below, x: 3.26 })
  expect not track.crosses(Panel { ..below, y: -1.01 })
  expect not track.crosses(Panel { ..below, x: -3.0 })

  // Light takes 16.678 ns to go 5 m.
  expect track.time_at(below) == 500 + 16_678
  expect track.zenith_angle().is_near(0.6435, 0.0001)
}

test "a slope along y counts as much as one along x" {
  track = Track { time: 0, x: 1.0, y: 2.0, z: 7.0, slope_x: 0.25, slope_y: -1.0 / 3.0 }
  below = Panel { x: 4.0, y: -2.0, z: -5.0, width: 0.01, length: 0.01 }
  expect track.crosses(below)

  // It goes 3 m along x and 4 m along y while it falls 12 m, and light takes 43.363 ns for 13 m.
  expect track.time_at(below) == 43_363
  expect track.zenith_angle().cos().is_near(12.0 / 13.0, 1e-12)
}

test "tracks cover a panel evenly, whichever way they point" {
  tracks = tracks_through([Panel { x: 5.0, y: -2.0, width: 2.0, length: 0.5 }])

  // Each of these four should be spread evenly from 0 to 1, and say nothing about the others.
  tenths = tracks.map(track => {
    turns = track.slope_y.atan2(track.slope_x) / (2.0 * pi) + 0.5
    shares = [
      (track.x - 4.0) / 2.0,
      (track.y + 2.25) / 0.5,
      turns,
      track.zenith_angle().cos().powi(4),
    ]
    shares.map(share => (10.0 * share).floor())
  })

  for i in 0..4 {
    for tenth in 0..10 {
      expect is_share(tenths.count(each => each[i] == F64(tenth)), 0.1)
    }

    for j in 0..i {
      expect is_share(tenths.count(each => each[i] == each[j]), 0.1)
    }
  }
}

test "tracks come from all around, and mostly from overhead" {
  tracks = tracks_through([Panel { x: 5.0, y: -2.0, width: 2.0, length: 0.5 }])
  expect tracks.size == draws
  expect is_share(tracks.count(track => track.zenith_angle() > pi / 4.0), 1.0 / 4.0)
  expect is_share(tracks.count(track => track.zenith_angle() > pi / 3.0), 1.0 / 16.0)
  expect is_share(tracks.count(track => track.slope_x > 0.0 and track.slope_y < 0.0), 1.0 / 4.0)
  expect is_share(tracks.count(track => track.x > 5.5 and track.y < -2.0), 1.0 / 8.0)
}

test "a panel sees the same flux wherever it is in a stack" {
  panels = [Panel { ..square, z: 0.2 }, square, Panel { ..square, x: 0.3, z: 0.5 }, square]
  tracks = tracks_through(panels)
  for panel in panels {
    expect is_share(tracks.count(track => track.crosses(panel)), 1.0)
    expect tracks.all(track => not track.crosses(panel) or track.time_at(panel) >= track.time)
  }
}

test "of two level panels in the same place, the first keeps every track" {
  var rng = random.new(1)
  for _ in 0..100 {
    expect draw_track([square, square], 0, 0, edit rng) is not none
    expect draw_track([square, square], 1, 0, edit rng) is none
  }
}
