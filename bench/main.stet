// Measures size and speed on made-up trials from several kinds of recorder.

import reach_coder
import ../demo/participant { Recorder, answers, at_1000_hz, at_100_hz_with_rests, at_60_hz }

const trial_count = 1000

fn measure(name: Str, recorder: Recorder, error_limit: u16, turn_size: u16 = 0) {
  trials = List.filled_by(trial_count, i => participant.nth_trial(i, recorder))

  start = Clock.monotonic()
  stored = trials.map(samples => reach_coder.encode(samples, error_limit, answers, turn_size))
  encoded = Clock.monotonic()
  restored = stored.map(bytes => reach_coder.decode(bytes))
  decoded = Clock.monotonic()

  columns = [
    "{error_limit}",
    "{turn_size}",
    mean(trials.sum(samples => samples.size)),
    mean(stored.sum(bytes => bytes.size)),
    mean(restored.sum(trial => trial.movements.size)),
    mean((encoded - start).micros()),
    mean((decoded - encoded).micros()),
  ]

  print_row(name, columns)
}

fn mean(total: Int) -> Text { (F64(total) / F64(trial_count)).to_fixed(1) }

fn print_row(name: Str, columns: [Text]) {
  Console.print(name.pad_end(24) + columns.map(column => column.pad_start(11)).join(""))
}

fn main() {
  print_row("each trial", [
    "limit", "turn size", "samples", "bytes", "movements", "encode us", "decode us",
  ])
  for limit in [0, 1, 2, 5] { measure("60 Hz", at_60_hz, u16(limit)) }
  measure("60 Hz, uneven", Recorder { lag: 8000.0 }, 2)
  measure("60 Hz, strong tremor", Recorder { tremor: 3.0 }, 2)
  measure("100 Hz, with rests", at_100_hz_with_rests, 2)
  measure("1000 Hz", at_1000_hz, 2)

  for (name, recorder) in [
    ("60 Hz", at_60_hz),
    ("100 Hz, with rests", at_100_hz_with_rests),
    ("1000 Hz", at_1000_hz),
  ] {
    for turn_size in [10, 5, 3, 1] { measure(name, recorder, 2, u16(turn_size)) }
    for turn_size in [0, 10, 1] { measure(name, recorder, 5, u16(turn_size)) }
    measure(name, recorder, 0)
  }
}
