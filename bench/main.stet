// Measures size and speed on made-up trials from several kinds of recorder.

import reach_coder
import ../demo/participant { Behavior, Recorder, answers }

const trial_count = 1000

fn measure(name: Str, recorder: Recorder, error_limit: u16, turn_size: u16 = 0) {
  trials = List.filled_by(trial_count, i => participant.trial(i, Behavior.all[i % 3], recorder))

  start = Clock.monotonic()
  stored = trials.map(samples => reach_coder.encode(samples, error_limit, answers, turn_size))
  encoded = Clock.monotonic()
  restored = stored.map(bytes => reach_coder.decode(bytes))
  decoded = Clock.monotonic()

  columns = [
    "{error_limit}",
    "{turn_size}",
    mean(trials.sum(samples => samples.size)),
    mean(stored.sum(bytes => bytes.size)),
    mean(restored.sum(trial => trial.movements.size)),
    mean((encoded - start).micros()),
    mean((decoded - encoded).micros()),
  ]

  print_row(name, columns)
}

fn mean(total: Int) -> Text { (F64(total) / F64(trial_count)).to_fixed(1) }

fn print_row(name: Str, columns: [Text]) {
  Console.print(name.pad_end(24) + columns.map(column => column.pad_start(11)).join(""))
}

fn main() {
  print_row("each trial", [
    "limit", "turn size", "samples", "bytes", "movements", "encode us", "decode us",
  ])
  for limit in [0, 1, 2, 5] { measure("60 Hz", Recorder {}, u16(limit)) }
  measure("60 Hz, uneven", Recorder { lag: 8000.0 }, 2)
  measure("60 Hz, strong tremor", Recorder { tremor: 3.0 }, 2)

  with_rests = Recorder { interval: 10_000.0, reports_rests: true }
  fast = Recorder { interval: 1000.0, clock_unit: 100, lag: 100.0 }
  measure("100 Hz, with rests", with_rests, 2)
  measure("1000 Hz", fast, 2)

  for (name, recorder) in [
    ("60 Hz", Recorder {}),
    ("100 Hz, with rests", with_rests),
    ("1000 Hz", fast),
  ] {
    for turn_size in [10, 5, 3, 1] { measure(name, recorder, 2, u16(turn_size)) }
    for turn_size in [0, 10, 1] { measure(name, recorder, 5, u16(turn_size)) }
    measure(name, recorder, 0)
  }
}
