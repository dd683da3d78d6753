// Finds a trial's hesitations from its recorded rests, which no error limit changes.

import ./promises { is_pause, lists_pauses }
import ./trace { Pause, Sample }

pub fn pauses(samples: [Sample], is_rest: [Bool], shortest: Int) -> List<Pause> {
  require is_rest.size == samples.size
  claim lists_pauses(result, samples, is_rest, shortest)

  var found = List<Pause>(), start = 0
  for end in 1..samples.size {
    invariant start < end and every i in start + 1..end { is_rest[i] and i < samples.size - 1 }
    invariant start == 0 or start == samples.size - 1 or not is_rest[start]
    invariant every pause: Pause {
      found.has(pause) == (is_pause(pause, samples, is_rest, shortest) and pause.end <= start)
    }

    if is_rest[end] and end < samples.size - 1 { continue }

    length = i128(samples[end].time) - i128(samples[start].time)
    if not is_rest[start] and length >= shortest and length > 0 { found.push(Pause { start, end }) }
    start = end
  }

  found
}
