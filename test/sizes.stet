// Checks the mean sizes in README.md's tables. None may be more than 5% over what it was when a
// movement only had to save bits.

import reach_coder
import ../demo/participant { Recorder, answers, at_1000_hz, at_100_hz_with_rests, at_60_hz }

// The limit and the turn size of each column of the second table.
const columns: [(u16, u16); 6] = [(2, 0), (2, 10), (2, 5), (2, 3), (2, 1), (0, 0)]

fn check(recorder: Recorder, error_limit: u16, turn_size: u16, was: F64) {
  sizes = List.filled_by(1000, i => {
    samples = participant.nth_trial(i, recorder)
    reach_coder.encode(samples, error_limit, answers, turn_size).size
  })

  mean = F64(sizes.sum()) / F64(sizes.size)
  Console.print("limit {error_limit}, turn size {turn_size}: {mean} bytes, from {was}")
  if mean > 1.05 * was { panic("a mean of {was} bytes has grown to {mean}") }
}

fn check_row(recorder: Recorder, means: [F64; 6]) {
  for i, (error_limit, turn_size) in columns { check(recorder, error_limit, turn_size, means[i]) }
}

fn main() {
  check(at_60_hz, 5, 0, 48.0)
  check_row(at_60_hz, [58.4, 61.6, 62.0, 62.5, 68.8, 73.5])
  check_row(at_100_hz_with_rests, [64.1, 67.5, 68.0, 68.7, 80.8, 88.8])
  check_row(at_1000_hz, [175.4, 180.1, 180.9, 185.4, 298.9, 325.4])
}
