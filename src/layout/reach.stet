// The symbols that stand for a segment's reaches.

part of reach

import ../numbers { bit_symbols, once_symbols }
import ../range_coder { Symbol, choice_symbol }

pub spec fn symbols(reaches: [Reach]) -> [Symbol] {
  opaque
  reaches_from(0, reaches, Model {})
}

spec fn reaches_from(at: Int, reaches: [Reach], model: Model) -> [Symbol] {
  require at >= 0
  decreases max(reaches.size - at, 0)

  if at >= reaches.size { return choice_symbol(model.has_another, false) }
  next = Model { ..model, has_another: model.has_another.after(true) }
  choice_symbol(model.has_another, true)
    + (next.symbols(reaches[at]) + reaches_from(at + 1, reaches, next.after(reaches[at])))
}

spec fn Model.symbols(self, reach: Reach) -> [Symbol] {
  opaque
  octave = octave_of(reach.duration)
  distance_symbols(reach) + (
    @octaves.symbols(rank_of(octave), 1) + (
      duration_symbols(reach.duration, reach.width)
        + @gaps.symbols(@gap_to(reach), gap_width(reach.grain()))
    )
  )
}

spec fn Model.after(self, reach: Reach) -> Model {
  opaque
  Model {
    ..self,
    octaves: @octaves.after(rank_of(octave_of(reach.duration)), 1),
    gaps: @gaps.after(@gap_to(reach), gap_width(reach.grain())),
    last_middle: reach.middle,
  }
}

spec fn distance_symbols(reach: Reach) -> [Symbol] {
  once_symbols(u64(reach.width - 1), 3)
    + (steps_symbols(reach.steps_x, reach.width) + steps_symbols(reach.steps_y, reach.width))
}

spec fn steps_symbols(steps: Distance, width: DistanceWidth) -> [Symbol] {
  opaque
  bit_symbols(u64(max(steps + (1 << width), 0)), width + 1)
}

spec fn duration_symbols(duration: Length, width: DistanceWidth) -> [Symbol] {
  opaque
  fine = duration_grain(octave_of(duration), width)
  bit_symbols(u64(duration >> fine), octave_of(duration) - fine)
}

spec fn Model.gap_to(self, reach: Reach) -> u64 {
  u64(max((reach.middle >> reach.grain()) - (@last_middle >> reach.grain()), 0))
}

spec fn fits_in(steps: Int, width: DistanceWidth) -> Bool { -(1 << width) <= steps < 1 << width }

spec fn is_rounded(time: Int, grain: Grain) -> Bool { (time >> grain) << grain == time }
