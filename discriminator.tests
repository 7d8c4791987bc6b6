fn firings(pulse_width: Picoseconds, times: [Picoseconds]) -> List<Picoseconds> {
  var discriminator = Discriminator.new(pulse_width), fired = List<Picoseconds>()
  for time in times {
    if discriminator.fires_at(time) { fired.push(time) }
  }

  fired
}

test "a pulse fires the panel only once the last one has ended" {
  expect firings(10, [-5, 4]) == [-5]
  expect firings(10, [-5, 5]) == [-5, 5]
  expect firings(0, [3, 3]) == [3, 3]
}

test "each overlapping pulse keeps the output high for longer" {
  expect firings(10, [0, 8, 16, 24, 34]) == [0, 34]
}
