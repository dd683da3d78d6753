// Rules that take several of the package's calls to state.

import ./reach_coder {
  Entry, Pause, Rectangle, Region, Sample, decode, encode, entries, pauses, turns,
}
import ./src/promises { entries_are_in_order, holds, is_exact, keeps_promises, lists_pauses, rests }

spec fn is_sorted(samples: [Sample]) -> Bool {
  every i in 1..samples.size { samples[i - 1].time <= samples[i].time }
}

// Rule 3, as a researcher would check it.
pub fn entries_are_kept(
  samples: [Sample],
  error_limit: u16,
  regions: [Region],
  turn_size: u16,
  screen: Rectangle?,
) -> Bool {
  claim if is_sorted(samples) { succeeds and result }

  restored = decode(encode(samples, error_limit, regions, turn_size, screen), samples.size).samples
  (now, was) = (entries(restored, regions), entries(samples, regions))

  proof one_order(now, was)
  now == was
}

// Rule 9, as a researcher would check it.
pub fn turns_are_kept(
  samples: [Sample],
  error_limit: u16,
  regions: [Region],
  turn_size: u16,
  screen: Rectangle?,
  size: u16,
) -> Bool {
  claim if is_sorted(samples) and 0 < turn_size <= size { succeeds and result }

  restored = decode(encode(samples, error_limit, regions, turn_size, screen), samples.size).samples
  found = turns(restored, size)

  prove if 0 < turn_size <= size {
    every turn in found { is_exact(samples, restored, turn.sample) }
  }

  found == turns(samples, size) and found.all(turn => restored[turn.sample] == samples[turn.sample])
}

// Rule 4, for the pauses. The claim looks only at the recording.
pub fn restored_pauses(
  samples: [Sample],
  error_limit: u16,
  regions: [Region],
  turn_size: u16,
  screen: Rectangle?,
  shortest: Int,
) -> List<Pause> {
  spec is_rest = range_list(0, samples.size).map(i => rests(samples, i))

  claim if is_sorted(samples) {
    succeeds and lists_pauses(result, samples, is_rest, shortest)
  }

  pauses(decode(encode(samples, error_limit, regions, turn_size, screen), samples.size), shortest)
}

// Rule 10, as a heat map needs it. A sample that was recorded on the screen always has a cell.
pub fn restored_on(
  samples: [Sample],
  error_limit: u16,
  regions: [Region],
  turn_size: u16,
  screen: Rectangle,
) -> List<Sample> {
  claim if is_sorted(samples) {
    succeeds and result.size == samples.size and every i in 0..samples.size {
      if holds(:rectangle(screen), samples[i].x, samples[i].y) {
        0 <= result[i].x - screen.left < screen.width
          and 0 <= result[i].y - screen.top < screen.height
      }
    }
  }

  decode(encode(samples, error_limit, regions, turn_size, screen), samples.size).samples
}

// With a limit of 0, nothing is lost.
pub fn is_lossless(
  samples: [Sample],
  regions: [Region],
  turn_size: u16,
  screen: Rectangle?,
) -> Bool {
  claim if is_sorted(samples) { succeeds and result }

  restored = decode(encode(samples, 0, regions, turn_size, screen), samples.size).samples

  restored == samples
}

proof fn one_order(a: [Entry], b: [Entry]) {
  require entries_are_in_order(a),
    entries_are_in_order(b),
    every entry: Entry { a.has(entry) == b.has(entry) }
  claim a == b
  decreases a.size

  if a.size > 0 and b.size > 0 { one_order(a[..a.size - 1], b[..b.size - 1]) }
}

// A rest that has a click in it is exact from its first sample to its last.
pub proof fn a_clicked_rest_is_exact(
  original: [Sample],
  restored: [Sample],
  error_limit: u16,
  regions: [Region],
  screen: Rectangle?,
  first: Int,
  click: Int,
  last: Int,
) {
  require keeps_promises(original, restored, error_limit, regions, screen)
  require 0 <= first <= click <= last < original.size, original[click].is_click
  require every i in first + 1..last + 1 { rests(original, i) }
  claim every i in first..last + 1 { restored[i] == original[i] }

  prove every i in first..last + 1 {
    original[i].x == original[first].x
      and original[i].y == original[first].y
      and restored[i].x == restored[first].x
      and restored[i].y == restored[first].y
  }
}
