// Groups a trace into stays, which are the positions that the pointer held, and lists those that
// are pauses. Both go by the recorded rests, which no error limit changes.

import ./promises { is_pause, lists_pauses }
import ./timeline { Beat, beat_at, beats_of }
import ./trace { Pause, Sample }

part stays_terms

// A position that the pointer held, from one sample until the next that isn't a rest.
pub data Stay { sample: Size, time: Int, has_click: Bool }

pub fn stays_in(beats: [Beat]) -> List<Stay> {
  claim result == stays_for(beats)
  claim result.all(stay => stay.sample < beats.size)
  claim beats.size == 0 or result.size > 0

  var stays = List<Stay>()
  for sample, beat in beats {
    if beat.is_rest and stays.size > 0 {
      stays[stays.size - 1].has_click = stays[stays.size - 1].has_click or beat.is_click
    } else {
      stays.push(Stay { sample, time: beat.time, has_click: beat.is_click })
    }
  }

  stays
}

pub fn stays_of(samples: [Sample]) -> List<Stay> {
  claim result == stays_for(beats_of(samples))
  claim result.all(stay => stay.sample < samples.size)

  beats = List.filled_by(samples.size, i => beat_at(samples, i))
  stays_in(beats)
}

pub fn pauses(samples: [Sample], is_rest: [Bool], shortest: Int) -> List<Pause> {
  require is_rest.size == samples.size
  claim lists_pauses(result, samples, is_rest, shortest)

  var found = List<Pause>(), start = 0
  for end in 1..samples.size {
    invariant start < end and every i in start + 1..end { is_rest[i] and i < samples.size - 1 }
    invariant start == 0 or start == samples.size - 1 or not is_rest[start]
    invariant every pause: Pause {
      found.has(pause) == (is_pause(pause, samples, is_rest, shortest) and pause.end <= start)
    }

    if is_rest[end] and end < samples.size - 1 { continue }

    length = i128(samples[end].time) - i128(samples[start].time)
    if not is_rest[start] and length >= shortest and length > 0 { found.push(Pause { start, end }) }
    start = end
  }

  found
}
