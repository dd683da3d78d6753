// Finds where on the screen a sample that was recorded off it may be put.

import ./corrections { Tolerance }
import ./leeway { Leeway }
import ./lengths { nearer_is_shorter }
import ./promises { holds, is_no_longer }
import ./screen { Screen }
import ./trace { Point, Region, are_in_same_regions }

// A move onto the screen, which has to be within the limit and the leeway, and keep the regions.
pub data Move { from: Point, screen: Screen, leeway: Leeway, tolerance: Tolerance }

pub spec fn Move.allows(self, x: Int, y: Int) -> Bool {
  @screen.left <= x <= @screen.right
    and @screen.top <= y <= @screen.bottom
    and is_no_longer(x - @from.x, y - @from.y, @tolerance.error_limit)
    and @leeway.allows(x - @from.x, y - @from.y)
    and every region in @tolerance.regions {
      holds(region, x, y) == holds(region, @from.x, @from.y)
    }
}

// Returns the nearest point that's allowed, if there's one.
pub fn Move.landing(self) -> Point? {
  claim if result is some(to) {
    @allows(to.x, to.y)
  } else {
    every to: Point { not @allows(to.x, to.y) }
  }

  Screen { left, right, top, bottom } = @screen
  limit = Int(@tolerance.error_limit)
  nearest = Point { x: @from.x.clamp(left, right), y: @from.y.clamp(top, bottom) }
  if @nearer_of(none, nearest.x, nearest.y) is some(to) { return to }

  prove every to: Point {
    if @allows(to.x, to.y) {
      is_no_longer(nearest.x - @from.x, nearest.y - @from.y, limit)
        and (to.y - @from.y).abs() <= limit
    }
  } by {
    nearer_is_shorter(
      nearest.x - @from.x,
      nearest.y - @from.y,
      to.x - @from.x,
      to.y - @from.y,
      limit,
    )
  }

  // Every other point is farther along an axis, so it can only help if a region is in the way.
  if are_in_same_regions(nearest, @from, @tolerance.regions) { return none }

  // The best point of a row is in the nearest column, or else just to one side of a region's edge.
  var best: Point? = none
  for y in max(top, @from.y - limit)..min(bottom, @from.y + limit) + 1 {
    invariant if best is some(to) {
      @allows(to.x, to.y)
    } else {
      every to: Point { to.y >= y or not @allows(to.x, to.y) }
    }

    spec before = best
    best = @nearer_of(best, nearest.x, y)
    for i, region in @tolerance.regions {
      invariant if best is some(to) {
        @allows(to.x, to.y)
      } else {
        before is none
          and not @allows(nearest.x, y)
          and every k in 0..i { @refuses_edges(@tolerance.regions[k], y) }
      }

      (start, end) = region.columns_in(i32(y)) else continue
      for x in [start - 1, start, end - 1, end] { best = @nearer_of(best, x, y) }
    }

    prove every to: Point {
      if best is none and to.y == y { not @allows(to.x, y) }
    } by {
      a_row_is_refused(self, nearest.x, to.x, y)
    }
  }

  best
}

// Returns the point at x and y, if it's allowed and is nearer than the best so far.
fn Move.nearer_of(self, best: Point?, x: Int, y: Int) -> Point? {
  claim result == best or (result is some(to) and @allows(to.x, to.y))
  claim if result is none { not @allows(x, y) }

  to = Point { x: i32.of(x) else return best, y: i32.of(y) else return best }
  if best is some(other) and other.squared_distance(@from) <= to.squared_distance(@from) {
    return best
  }

  is_allowed = @screen.has(to)
    and to.is_within(@tolerance.error_limit, @from)
    and @leeway.allows(x - @from.x, y - @from.y)
    and are_in_same_regions(to, @from, @tolerance.regions)
  if is_allowed { to } else { best }
}

spec fn Move.refuses_edges(self, region: Region, y: Int) -> Bool {
  every x: Int {
    if holds(region, x, y) != holds(region, x + 1, y) {
      not @allows(x, y) and not @allows(x + 1, y)
    }
  }
}

// An allowed point would stay allowed as it stepped toward the nearest column, until it met an
// edge.
proof fn a_row_is_refused(move: Move, nearest: Int, x: Int, y: Int) {
  require nearest == move.from.x.clamp(move.screen.left, move.screen.right),
    not move.allows(nearest, y)
  require every region in move.tolerance.regions { move.refuses_edges(region, y) }
  claim not move.allows(x, y)
  decreases (x - nearest).abs()

  if x != nearest {
    spec (next, from) = (if x < nearest { x + 1 } else { x - 1 }, move.from)
    a_row_is_refused(move, nearest, next, y)
  }
}
