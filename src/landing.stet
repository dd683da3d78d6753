// Lands on the screen the samples that were recorded off it, where the other rules allow (rule 10).
// The samples of a stay land together, so that a rest is still one.

import ./corrections { Tolerance }
import ./landing_search { LandingSearch }
import ./leeway { Leeway, all_fit, covers_rests, leeways_for, no_leeway }
import ./lengths { sides_are_shorter }
import ./patch { Patch }
import ./promises { keeps_turns, will_do }
import ./settings { Settings }
import ./stays { Stay, end_of, groups, start_of, stays_for, stays_group_the_samples }
import ./stragglers
import ./timeline { beats_of }
import ./trace { Heading, Point, Sample }
import ./turning { TurnSize }

part landing_terms

internal fn moved_onto(
  screen: Patch,
  samples: [Sample],
  stays: [Stay],
  settings: Settings,
) -> List<Sample> {
  require stays.all(stay => stay.sample < samples.size)
  proved require stays == stays_for(beats_of(samples))
  claim result.size == samples.size
  claim are_moved_well(samples, result, screen, settings.tolerance())
  claim keeps_turns(samples, result, settings.turn_size)
  claim if settings.turn_size == 0 {
    have_landed(samples.size, samples, result, screen, settings.tolerance())
  }

  proof stays_group_the_samples(samples)
  lander = Lander { samples, stays, screen, tolerance: settings.tolerance() }
  size = settings.turn_size
  if size == 0 or samples.size == 0 {
    return lander.land_within(List.filled(samples.size, Leeway {}))
  }

  // Stays that land together can go farther than their leeways, so first only the turns are held.
  together = lander.land_within(holding_turns(samples, size))
  if turning.are_kept(samples, together, size) { return together }

  // The screen clashes with a turn. The landings that are safe in any combination come first, and
  // then the others are tried one at a time.
  safe = lander.land_within(leeways_for(samples, size))
  one_by_one = lander.land_stragglers(safe, together, size)

  // A straggler only lands where it keeps the turns, so no trace is known to fall back on `safe`.
  // But that's only tested, and the proof of rule 9 rests on this check.
  if turning.are_kept(samples, one_by_one, size) { one_by_one } else { safe }
}

// Leeways that keep each turn where it is, and leave every other sample free.
fn holding_turns(samples: [Sample], size: TurnSize) -> List<Leeway> {
  require samples.size > 0
  claim result.size == samples.size

  var leeways = List.filled(samples.size, Leeway {})
  for forward in [Heading.right, Heading.down] {
    for leg in turning.legs(samples, forward, size)[1..] { leeways[leg.start] = no_leeway }
  }

  leeways
}

// A recording, and the screen that it's to land on.
type Lander { samples: [Sample], stays: [Stay], screen: Patch, tolerance: Tolerance }
  where stays.all(stay => stay.sample < samples.size)
  claim groups(@stays, @samples)

// Returns the recording, with each stay that can land within its leeway at its nearest landing.
fn Lander.land_within(self, leeways: [Leeway]) -> List<Sample> {
  require leeways.size == @samples.size
  spec are_free = every leeway in leeways { leeway == Leeway {} }

  claim result.size == @samples.size and are_moved_well(@samples, result, @screen, @tolerance)
  claim if covers_rests(leeways, @samples, 1) { all_fit(@samples, result, leeways) }
  claim if are_free {
    have_landed(@samples.size, @samples, result, @screen, @tolerance)
  }

  var moved = copy @samples
  for i, stay in @stays {
    invariant moved.size == @samples.size and are_moved_well(@samples, moved, @screen, @tolerance)
    invariant if covers_rests(leeways, @samples, 1) { all_fit(@samples, moved, leeways) }
    invariant if are_free {
      have_landed(start_of(@stays, i, @samples.size), @samples, moved, @screen, @tolerance)
    }

    if @landings(stay, leeways[stay.sample]).first() is some(to) { @move_stay(edit moved, i, to) }
  }

  moved
}

// Returns `safe`, with more stays landed. A straggler is a stay that `safe` doesn't have where
// `together` does, and it may take any of its nearest landings.
fn Lander.land_stragglers(
  self,
  safe: [Sample],
  together: [Sample],
  size: TurnSize,
) -> List<Sample> {
  require safe.size == @samples.size, together.size == @samples.size
  proved require are_moved_well(@samples, safe, @screen, @tolerance)
  claim result.size == @samples.size and are_moved_well(@samples, result, @screen, @tolerance)

  path = @stays.map(stay => safe[stay.sample])
  goals = @stays.map(stay => {
    is_straggler = safe[stay.sample] != together[stay.sample]
    if is_straggler { @landings(stay, Leeway {}) } else { List<Point>() }
  })

  var moved = copy safe
  for i, landing in stragglers.land(path, goals, size) {
    if landing is some(to) { @move_stay(edit moved, i, to) }
  }

  moved
}

// Returns a stay's nearest landings. It has none if it's on the screen already, or has a click.
fn Lander.landings(self, stay: Stay, leeway: Leeway) -> List<Point> {
  require stay.sample < @samples.size
  spec was = @samples[stay.sample]

  claim every to in result {
    @may_land(stay, to) and leeway.allows(to.x - was.x, to.y - was.y)
  }

  claim if result.size == 0 and leeway == Leeway {} {
    @screen.has(was.point()) or stay.has_click or has_no_landing(was, @screen, @tolerance)
  }

  from = @samples[stay.sample].point()
  if @screen.has(from) or stay.has_click { return [] }

  search = LandingSearch { from, screen: @screen, leeway, tolerance: @tolerance }
  prove every to: Point {
    if leeway == Leeway {}
        and @screen.has(to)
        and will_do(to, was, @tolerance.error_limit, @tolerance.regions) {
      search.allows(to.x, to.y)
    }
  } by {
    sides_are_shorter(to.x - from.x, to.y - from.y, @tolerance.error_limit)
  }

  search.landings()
}

// Puts all the samples of the stay at `index` at a point.
fn Lander.move_stay(self, edit moved: [Sample], index: Size, to: Point) {
  require index < @stays.size, moved.size == @samples.size
  claim every at in 0..moved.size {
    was = (old moved)[at]
    is_in_stay = @stays[index].sample <= at < end_of(@stays, index, moved.size)
    moved[at] == if is_in_stay { Sample { ..was, x: to.x, y: to.y } } else { was }
  }

  end = @stays.get(index + 1)?.sample else moved.size
  for at in @stays[index].sample..end { (moved[at].x, moved[at].y) = (to.x, to.y) }
}
