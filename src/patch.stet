// A rectangle that has at least one point, such as the screen or a part of it that's being
// searched.

import ./lengths { nearer_is_shorter }
import ./promises { holds }
import ./trace { Circle, Point, Region }

// Its outermost columns and rows, which are in it.
pub data Patch { left: i32, right: i32, top: i32, bottom: i32 }
  where left <= right and top <= bottom

pub fn Patch.has(self, to: Point) -> Bool { @left <= to.x <= @right and @top <= to.y <= @bottom }

pub fn Patch.widened_to(self, point: Point) -> Patch {
  Patch {
    left: min(@left, point.x),
    right: max(@right, point.x),
    top: min(@top, point.y),
    bottom: max(@bottom, point.y),
  }
}

// The two parts of a patch weigh less than the whole, so a search that cuts them up has to end.
pub spec fn Patch.weight(self) -> Int {
  claim result > 0

  2 * (@right - @left + 1) * (@bottom - @top + 1) - 1
}

pub fn Patch.nearest_to(self, point: Point) -> Point {
  Point { x: point.x.clamp(@left, @right), y: point.y.clamp(@top, @bottom) }
}

fn Patch.farthest_from(self, point: Point) -> Point {
  Point {
    x: if Int(point.x) - @left > Int(@right) - point.x { @left } else { @right },
    y: if Int(point.y) - @top > Int(@bottom) - point.y { @top } else { @bottom },
  }
}

// Whether a region has all of this patch or none of it. Returns none if its edge runs through it.
pub fn Patch.is_inside(self, region: Region) -> Bool? {
  claim if result is some(is_inside) {
    every to: Point {
      if @has(to) { holds(region, to.x, to.y) == is_inside }
    }
  }

  match region {
    :rectangle(box) => {
      (x_end, y_end) = (Int(box.left) + box.width, Int(box.top) + box.height)
      if max(@left, box.left) >= min(Int(@right) + 1, x_end) { return false }
      if max(@top, box.top) >= min(Int(@bottom) + 1, y_end) { return false }
      if box.left <= @left and @right < x_end and box.top <= @top and @bottom < y_end {
        return true
      }
    }
    :circle(Circle { center, radius }) => {
      (near, far) = (@nearest_to(center), @farthest_from(center))

      // Every point of the patch is between those two in its distance from the center.
      prove every to: Point {
        if @has(to) {
          (if holds(region, to.x, to.y) { holds(region, near.x, near.y) })
            and if holds(region, far.x, far.y) { holds(region, to.x, to.y) }
        }
      } by {
        spec (x, y) = (to.x - center.x, to.y - center.y)
        nearer_is_shorter(near.x - center.x, near.y - center.y, x, y, radius)

        // The same holds on the far side.
        nearer_is_shorter(x, y, far.x - center.x, far.y - center.y, radius)
      }

      if not region.has(near) { return false }
      if region.has(far) { return true }
    }
  }

  none
}

// Cuts a patch in two along a region's edge, if a straight one runs through it, and otherwise
// across its longer side. Returns none if it's a single point.
pub fn Patch.cut_by(self, region: Region) -> (Patch, Patch)? {
  claim if result is some((first, second)) {
    first.weight() + second.weight() < @weight()
      and every to: Point { @has(to) == (first.has(to) or second.has(to)) }
  } else {
    @left == @right and @top == @bottom
  }

  if region is :rectangle(box) {
    for x in [Int(box.left), Int(box.left) + box.width] {
      if @left < x <= @right { return @cut_before_column(i32(x)) }
    }

    for y in [Int(box.top), Int(box.top) + box.height] {
      if @top < y <= @bottom { return @cut_before_row(i32(y)) }
    }
  }

  (wide, high) = (Int(@right) - @left, Int(@bottom) - @top)
  if wide > high { return @cut_before_column(i32(@right - wide / 2)) }
  if high > 0 { @cut_before_row(i32(@bottom - high / 2)) } else { none }
}

fn Patch.cut_before_column(self, x: i32) -> (Patch, Patch) {
  require @left < x <= @right

  (Patch { ..self, right: x - 1 }, Patch { ..self, left: x })
}

fn Patch.cut_before_row(self, y: i32) -> (Patch, Patch) {
  require @top < y <= @bottom

  (Patch { ..self, bottom: y - 1 }, Patch { ..self, top: y })
}
