// What the claims mean by "in order of time", for pulses, triggers and events alike.

// No time comes before an earlier one in the list. Two may be in the same picosecond.
pub spec fn is_in_order(times: [Int]) -> Bool {
  every i in 0..times.size {
    every j in i..times.size { times[i] <= times[j] }
  }
}
