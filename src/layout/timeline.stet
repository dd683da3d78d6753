// The symbols that stand for a trace's times, clicks and rests.

part of timeline

import ../numbers { once_symbols }
import ../promises { rests }
import ../range_coder { Symbol, raw_symbol }

pub spec fn symbols(samples: [Sample], cadence: Cadence) -> [Symbol] {
  require samples.size > 0

  once_symbols(leb128.zigzag(samples[0].time), 0)
    + (cadence.symbols() + beats_from(0, samples, cadence.unit, cadence.pace(), Marks {}))
}

pub spec fn Cadence.suits(self, samples: [Sample]) -> Bool {
  times_are_in_order(samples) and every i in 1..samples.size { gap_before(samples, i) % @unit == 0 }
}

pub spec fn are_beats_of(beats: [Beat], samples: [Sample]) -> Bool {
  beats.size == samples.size and every i in 0..beats.size { beats[i] == beat_of(samples, i) }
}

pub spec fn beats_of(samples: [Sample]) -> [Beat] {
  claim are_beats_of(result, samples)

  range_list(0, samples.size).map(i => beat_of(samples, i))
}

pub spec fn beat_of(samples: [Sample], at: Int) -> Beat {
  require 0 <= at < samples.size

  Beat { time: samples[at].time, is_click: samples[at].is_click, is_rest: rests(samples, at) }
}

spec fn gap_before(samples: [Sample], at: Int) -> Int {
  require 0 < at < samples.size

  samples[at].time - samples[at - 1].time
}

spec fn Cadence.symbols(self) -> [Symbol] {
  raw_symbol(1, u64(@unit == millisecond)) + (
    (if @unit == millisecond { [] } else { once_symbols(@unit, 0) })
      + (once_symbols(@usual, usual_interval_width) + once_symbols(u64(@jitter_width), 0))
  )
}

spec fn beats_from(at: Int, samples: [Sample], unit: u64, pace: Pace, marks: Marks) -> [Symbol] {
  require at >= 0
  decreases max(samples.size - at, 0)

  if at >= samples.size { return [] }
  (beat, is_end) = (beat_of(samples, at), at == 0 or at == samples.size - 1)
  if at == 0 {
    return marks.symbols(beat, is_end)
      + beats_from(1, samples, unit, pace, marks.after(beat, is_end))
  }

  units = units_before(samples, at, unit)
  pace.symbols(units) + (
    marks.symbols(beat, is_end)
      + beats_from(at + 1, samples, unit, pace.after(units), marks.after(beat, is_end))
  )
}

spec fn units_before(samples: [Sample], at: Int, unit: u64) -> u64 {
  require 0 < at < samples.size

  u64(max(gap_before(samples, at), 0) / max(unit, 1))
}

spec fn Pace.symbols(self, units: u64) -> [Symbol] {
  opaque
  frames = @frames_in(units)
  choice_symbol(@is_skip_after[Int(@has_skipped)], frames > 1) + (
    (if frames > 1 { @skips.symbols(frames - 2, 0) } else { [] })
      + @after_frames(frames).difference_symbols(@difference(units))
  )
}

spec fn Pace.after(self, units: u64) -> Pace {
  opaque
  @after_frames(@frames_in(units)).after_difference(@difference(units))
}

spec fn Pace.difference(self, units: u64) -> Difference { i128(units - @frames_in(units) * @usual) }

spec fn Pace.after_frames(self, frames: u64) -> Pace {
  var next = self
  next.is_skip_after[Int(@has_skipped)] = @is_skip_after[Int(@has_skipped)].after(frames > 1)
  next.has_skipped = frames > 1
  if frames > 1 { next.skips = @skips.after(frames - 2, 0) }
  next
}

spec fn Pace.difference_symbols(self, difference: Difference) -> [Symbol] {
  opaque
  if difference == 0 { return choice_symbol(@is_unusual[@context()], false) }
  choice_symbol(@is_unusual[@context()], true) + (
    choice_symbol(@is_longer[@context()], difference > 0)
      + @excess[Int(@has_skipped)].symbols(excess_of(difference), @jitter_width)
  )
}

spec fn Pace.after_difference(self, difference: Difference) -> Pace {
  opaque
  var next = self
  next.is_unusual[@context()] = @is_unusual[@context()].after(difference != 0)
  if difference != 0 {
    next.is_longer[@context()] = @is_longer[@context()].after(difference > 0)
    next.excess[Int(@has_skipped)] =
      @excess[Int(@has_skipped)].after(excess_of(difference), @jitter_width)
  }

  next.before_last = @last
  next.last = if difference == 0 { :usual } else if difference > 0 { :longer } else { :shorter }
  next
}

spec fn excess_of(difference: Difference) -> u64 {
  require difference != 0

  u64(max(difference, -difference) - 1)
}

spec fn Marks.symbols(self, beat: Beat, is_end: Bool) -> [Symbol] {
  opaque
  choice_symbol(if is_end { @is_click_at_end } else { @is_click }, beat.is_click) + choice_symbol(
    if beat.is_click { @is_click_at_rest } else { @is_rest_after[Int(@was_rest)] },
    beat.is_rest,
  )
}

spec fn Marks.after(self, beat: Beat, is_end: Bool) -> Marks {
  opaque
  var next = self
  if is_end {
    next.is_click_at_end = @is_click_at_end.after(beat.is_click)
  } else {
    next.is_click = @is_click.after(beat.is_click)
  }

  if beat.is_click {
    next.is_click_at_rest = @is_click_at_rest.after(beat.is_rest)
  } else {
    next.is_rest_after[Int(@was_rest)] = @is_rest_after[Int(@was_rest)].after(beat.is_rest)
  }

  next.was_rest = beat.is_rest
  next
}
