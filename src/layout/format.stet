// The symbols that stand for a whole trial, and what it means to restore it.

part of format

import ../aims { aims_for }
import ../numbers { once_symbols }
import ../promises { holds, is_no_longer, marks_rests }
import ../range_coder { Symbol, cost_in, raw_symbol }
import ../segment { is_split, targets_in }
import ../stays { end_of, is_stay_of }

// Whether the bytes are a stored form of these contents.
pub spec fn stores(bytes: [u8], contents: Contents) -> Bool {
  end = bytes.size - checksum_size
  is_sealed(bytes)
    and bytes[0] == version_for(contents.settings.turn_size)
    and end > 1
    and contents.is_consistent()
    and spells(bytes[1..end], contents.symbols())
}

// Whether the bytes begin with a known version, and end with their checksum.
pub spec fn is_sealed(bytes: [u8]) -> Bool {
  end = bytes.size - checksum_size
  end > 0
    and (bytes[0] == plain_version or bytes[0] == turns_version)
    and bytes.load_le32(end) == crc.crc32(0, bytes[..end])
}

pub spec fn Contents.is_restored_by(self, trial: Trial) -> Bool {
  is_kept(@samples, trial.samples, @settings)
    and marks_rests(trial.is_rest, @samples)
    and trial.error_limit == @settings.error_limit
    and trial.turn_size == @settings.turn_size
    and identical(trial.movements, @movements(@segments.size))
}

// Whether the aims, the cadence and the segments are the samples', and the plans can be stored.
pub spec fn Contents.is_consistent(self) -> Bool {
  @aims == aims_for(@samples, @stays(), @settings)
    and @cadence.suits(@samples)
    and is_split(@segments, @stays(), @aims.samples, @aims.leeways, @settings.tolerance())
    and every plan in @plans { can_be_stored(plan.reaches) }
}

// The movements of the first few segments' plans.
pub spec fn Contents.movements(self, count: Int) -> [Movement] {
  require 0 <= count <= @segments.size, @is_consistent()

  if count == 0 { return [] }
  last = @segments[count - 1]
  @movements(count - 1) + movements_of(@plans[count - 1].reaches, last.piece, last.grid().step())
}

spec fn Contents.stays(self) -> [Stay] { stays_for(beats_of(@samples)) }

pub spec fn Contents.symbols(self) -> [Symbol] {
  opaque
  once_symbols(u64(@samples.size), usual_count_width) + (
    once_symbols(@settings.error_limit, usual_limit_width)
      + (turn_size_symbols(@settings.turn_size) + @sample_symbols())
  )
}

spec fn turn_size_symbols(turn_size: u16) -> [Symbol] {
  if turn_size == 0 { [] } else { once_symbols(u64(turn_size - 1), usual_turn_width) }
}

spec fn Contents.sample_symbols(self) -> [Symbol] {
  opaque
  if @samples.size == 0 { return [] }
  timeline.symbols(@samples, @cadence) + (
    position_symbols(@aims.samples[0].x)
      + (position_symbols(@aims.samples[0].y) + @segments_from(0))
  )
}

spec fn position_symbols(position: i32) -> [Symbol] {
  opaque
  once_symbols(leb128.zigzag(position), usual_position_width)
}

spec fn Contents.segments_from(self, at: Int) -> [Symbol] {
  require at >= 0
  decreases max(@segments.size - at, 0)

  if at >= @segments.size { return [] }
  size_symbols(@segments[at].targets.size, at == @segments.size - 1)
    + (@segments[at].symbols(@plans[at]) + @segments_from(at + 1))
}

spec fn size_symbols(size: Size, is_last: Bool) -> [Symbol] {
  opaque
  if is_last { return raw_symbol(1, 1) }
  raw_symbol(1, 0) + once_symbols(u64(max(size - 1, 0)), usual_count_width)
}

// Whether a point will do for one of the stays.
spec fn Contents.allows(self, at: Int, point: Point) -> Bool {
  opaque
  stays = @stays()
  if at < 0 or at >= stays.size { return false }
  was = @aims.samples[stays[at].sample]
  is_no_longer(point.x - was.x, point.y - was.y, @settings.error_limit)
    and @aims.leeways[stays[at].sample].allows(point.x - was.x, point.y - was.y)
    and (if at == 0 or at == stays.size - 1 or stays[at].has_click {
      point.x == was.x and point.y == was.y
    })
    and every region in @settings.regions {
      holds(region, point.x, point.y) == holds(region, was.x, was.y)
    }
}

// Whether the reader has found these contents' stays and grid.
spec fn Contents.is_over(self, stays: [Stay], grid: Grid) -> Bool {
  @is_consistent() and stays == @stays() and grid == Grid.for_limit(@settings.error_limit)
}

spec fn Contents.begins_with(self, first: Point, stays: [Stay], grid: Grid) -> Bool {
  @is_over(stays, grid) and stays.size > 0 and is_at(first, stays[0], @aims.samples)
}

// Whether these are good points and the right movements for the first few segments.
spec fn Contents.is_read_up_to(self, count: Int, points: [Point], movements: [Movement]) -> Bool {
  0 <= count <= @segments.size
    and points.size == targets_in(@segments, count) + 1
    and points.size <= @stays().size
    and is_at(points[points.size - 1], @stays()[points.size - 1], @aims.samples)
    and (every k in 0..points.size { @allows(k, points[k]) })
    and identical(movements, @movements(count))
}

// What the reader needs to know about the segment that it has come to.
proof fn next_segment(contents: Contents, at: Int) {
  require contents.is_consistent(), 0 <= at <= contents.segments.size

  spec origin = targets_in(contents.segments, at)
  spec stays = contents.stays()

  claim (at < contents.segments.size) == (origin + 1 < stays.size)
  claim if at < contents.segments.size {
    next = contents.segments[at]
    end = origin + next.targets.size + 1
    end <= stays.size
      and (end == stays.size) == (at == contents.segments.size - 1)
      and next.piece == Piece.of(stays, origin, next.targets.size)
      and next.is_of(
        stays[origin..end],
        contents.aims.samples,
        contents.aims.leeways,
        contents.settings.tolerance(),
      )
  }

  if at + 1 < contents.segments.size {
    prove contents.segments[at + 1].is_cut_at(
      targets_in(contents.segments, at + 1),
      stays,
      contents.aims.samples,
      contents.aims.leeways,
      contents.settings.tolerance(),
    )
  }
}

proof fn targets_stand_for_stays(contents: Contents, at: Int, restored: [Point]) {
  require contents.is_consistent(), 0 <= at < contents.segments.size
  require restored.size == contents.segments[at].targets.size
  require every k in 0..restored.size {
    contents.settings.tolerance().is_met(contents.segments[at].targets[k], restored[k])
  }

  spec origin = targets_in(contents.segments, at)

  claim every k in 0..restored.size { contents.allows(origin + 1 + k, restored[k]) }
  claim is_at(
    restored[restored.size - 1],
    contents.stays()[origin + restored.size],
    contents.aims.samples,
  )

  next_segment(contents, at)
}

// Whether a sample is one of a stay's.
spec fn is_in_stay(sample: Int, stays: [Stay], at: Int, count: Int) -> Bool {
  0 <= at < stays.size and stays[at].sample <= sample < end_of(stays, at, count)
}

proof fn a_stay_is_still(samples: [Sample], aims: Aims, stay: Stay, end: Int, at: Int) {
  require is_stay_of(stay, end, beats_of(samples)), stay.sample <= at < end
  require aims.follow_rests(samples)
  claim aims.samples[at].point() == aims.samples[stay.sample].point()
  claim aims.leeways[stay.sample].is_within(aims.leeways[at])
  decreases at

  if at > stay.sample { a_stay_is_still(samples, aims, stay, end, at - 1) }
}

// If each sample is restored at its stay's point, and those points will do, the promises are kept.
proof fn stays_stand_for_samples(
  contents: Contents,
  restored: [Sample],
  points: [Point],
  held: [Int],
) {
  require points.size == contents.stays().size,
    every k in 0..points.size { contents.allows(k, points[k]) }
  require is_filled_in(restored, beats_of(contents.samples), contents.stays(), points, held)
  require restored.size == contents.samples.size
  require contents.aims == aims_for(contents.samples, contents.stays(), contents.settings)
  claim is_kept(contents.samples, restored, contents.settings)

  spec (samples, aims, stays) = (contents.samples, contents.aims, contents.stays())
  prove every i in 0..samples.size { aims.is_met_at(i, samples, restored, contents.settings) } by {
    a_stay_is_still(samples, aims, stays[held[i]], end_of(stays, held[i], samples.size), i)
    prove contents.allows(held[i], points[held[i]])
  }
}

// Whether each sample so far has its beat, and the point of its stay, which `held` gives.
spec fn is_filled_in(
  samples: [Sample],
  beats: [Beat],
  stays: [Stay],
  points: [Point],
  held: [Int],
) -> Bool {
  held.size == samples.size
    and samples.size <= beats.size
    and points.size == stays.size
    and every i in 0..samples.size {
      is_in_stay(i, stays, held[i], beats.size)
        and (if i == 0 {
          held[i] == 0
        } else {
          held[i] == held[i - 1] or stays[held[i]].sample == i
        })
        and samples[i] == Sample {
          time: beats[i].time,
          x: points[held[i]].x,
          y: points[held[i]].y,
          is_click: beats[i].is_click,
        }
    }
}

pub spec fn Contents.with_plan(self, at: Int, plan: Plan) -> Contents {
  require 0 <= at < @plans.size

  Contents { ..self, plans: @plans.with_item_at(at, plan) }
}

pub proof fn a_plan_changes_only_its_segment(contents: Contents, at: Int, plan: Plan) {
  require contents.is_consistent(), 0 <= at < contents.plans.size
  claim cost_in(contents.with_plan(at, plan).symbols())
    == cost_in(contents.symbols()) + contents.added_cost(at, plan)

  changes_from(0, contents, at, plan)
  spec changed = contents.with_plan(at, plan)
  cost_is_the_segments(contents)
  cost_is_the_segments(changed)
}

proof fn cost_is_the_segments(contents: Contents) {
  require contents.samples.size > 0
  claim cost_in(contents.symbols())
    == header_cost(contents.samples, contents.aims.samples[0], contents.settings, contents.cadence)
      + cost_in(contents.segments_from(0))

  unfold contents.symbols()
}

spec fn header_cost(samples: [Sample], first: Sample, settings: Settings, cadence: Cadence) -> Int {
  require 0 < samples.size <= 1 << 48

  cost_in(once_symbols(u64(samples.size), usual_count_width))
    + cost_in(once_symbols(settings.error_limit, usual_limit_width))
    + cost_in(turn_size_symbols(settings.turn_size))
    + cost_in(timeline.symbols(samples, cadence))
    + cost_in(position_symbols(first.x))
    + cost_in(position_symbols(first.y))
}

pub spec fn Contents.added_cost(self, at: Int, plan: Plan) -> Int {
  require 0 <= at < @plans.size

  cost_in(@segments[at].symbols(plan)) - cost_in(@segments[at].symbols(@plans[at]))
}

proof fn changes_from(first: Int, contents: Contents, at: Int, plan: Plan) {
  require first >= 0, 0 <= at < contents.plans.size
  decreases max(contents.plans.size - first, 0)
  claim cost_in(contents.with_plan(at, plan).segments_from(first))
    == cost_in(contents.segments_from(first))
      + if first <= at { contents.added_cost(at, plan) } else { 0 }

  if first < contents.plans.size { changes_from(first + 1, contents, at, plan) }
}
