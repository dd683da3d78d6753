// The screen that the samples are to come back on.

import ./corrections { Tolerance }
import ./leeway { Leeway }
import ./trace { Point, Rectangle, are_in_same_regions }

// Its outermost columns and rows, which are on it.
pub data Screen { left: i32, right: i32, top: i32, bottom: i32 }
  where left <= right and top <= bottom

// A rectangle with no width or no height is no screen.
pub fn Screen.of(rectangle: Rectangle?) -> Screen? {
  Rectangle { left, top, width, height } = try rectangle
  if width == 0 or height == 0 { return none }
  Screen { left, right: last_of(left, width), top, bottom: last_of(top, height) }
}

// A rectangle may go on past the last position that there is.
fn last_of(first: i32, count: u32) -> i32 { i32(min(Int(first) + count - 1, i32.max_value())) }

pub fn Screen.has(self, point: Point) -> Bool {
  @left <= point.x <= @right and @top <= point.y <= @bottom
}

pub fn Screen.widened_to(self, point: Point) -> Screen {
  Screen {
    left: min(@left, point.x),
    right: max(@right, point.x),
    top: min(@top, point.y),
    bottom: max(@bottom, point.y),
  }
}

// Returns the nearest point on the screen that a sample may be moved to, if there's one.
pub fn Screen.landing(self, from: Point, leeway: Leeway, tolerance: Tolerance) -> Point? {
  nearest = Point { x: from.x.clamp(@left, @right), y: from.y.clamp(@top, @bottom) }
  if may_move(from, nearest, leeway, tolerance) { return nearest }

  // Every other point is farther along an axis, so it can only help if a region is in the way.
  if are_in_same_regions(nearest, from, tolerance.regions) { return none }

  // The best point of a row is in the nearest column, or else just to one side of a region's edge.
  var best: Point? = none
  limit = Int(tolerance.error_limit)
  for y in max(@top, from.y - limit)..=min(@bottom, from.y + limit) {
    var columns: List<Int> = [nearest.x]
    for region in tolerance.regions {
      (start, end) = region.columns_in(i32(y)) else continue
      columns.extend([start - 1, start, end - 1, end])
    }

    for x in columns {
      if not (@left <= x <= @right) { continue }

      point = Point { x: i32(x), y: i32(y) }
      is_nearer =
        best is not some(other) or point.squared_distance(from) < other.squared_distance(from)
      if is_nearer and may_move(from, point, leeway, tolerance) { best = point }
    }
  }

  best
}

fn may_move(from: Point, to: Point, leeway: Leeway, tolerance: Tolerance) -> Bool {
  to.is_within(tolerance.error_limit, from)
    and leeway.allows(Int(to.x) - from.x, Int(to.y) - from.y)
    and are_in_same_regions(to, from, tolerance.regions)
}

// Narrows a point's leeway, so that it can't cross an edge or go any farther past one.
pub fn Screen.confine(self, leeway: Leeway, point: Point) -> Leeway {
  Leeway {
    left: at_most(leeway.left, Int(point.x) - @left),
    right: at_most(leeway.right, Int(@right) - point.x),
    up: at_most(leeway.up, Int(point.y) - @top),
    down: at_most(leeway.down, Int(@bottom) - point.y),
  }
}

// There's no room toward an edge that the point is already past.
fn at_most(side: u16, room: Int) -> u16 { u16(room.clamp(0, side)) }
