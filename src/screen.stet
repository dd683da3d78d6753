// The screen that the samples are to come back on.

import ./leeway { Leeway, at_most }
import ./trace { Point, Rectangle }

// Its outermost columns and rows, which are on it.
pub data Screen { left: i32, right: i32, top: i32, bottom: i32 }
  where left <= right and top <= bottom

// A rectangle with no width or no height is no screen.
pub fn Screen.of(rectangle: Rectangle?) -> Screen? {
  Rectangle { left, top, width, height } = try rectangle
  if width == 0 or height == 0 { return none }
  Screen { left, right: last_of(left, width), top, bottom: last_of(top, height) }
}

// A rectangle may go on past the last position that there is.
fn last_of(first: i32, count: u32) -> i32 {
  require count > 0

  i32(min(Int(first) + count - 1, i32.max_value()))
}

pub fn Screen.has(self, point: Point) -> Bool {
  @left <= point.x <= @right and @top <= point.y <= @bottom
}

pub fn Screen.widened_to(self, point: Point) -> Screen {
  Screen {
    left: min(@left, point.x),
    right: max(@right, point.x),
    top: min(@top, point.y),
    bottom: max(@bottom, point.y),
  }
}

// Narrows a point's leeway, so that it can't cross an edge either way, or go any farther past one.
// Which samples land is settled before this, and one more could change what the others may do.
pub fn Screen.confine(self, leeway: Leeway, point: Point) -> Leeway {
  (x, y) = (Int(point.x), Int(point.y))
  Leeway {
    left: at_most(leeway.left, if x > @right { x - @right - 1 } else { x - @left }),
    right: at_most(leeway.right, if x < @left { @left - x - 1 } else { @right - x }),
    up: at_most(leeway.up, if y > @bottom { y - @bottom - 1 } else { y - @top }),
    down: at_most(leeway.down, if y < @top { @top - y - 1 } else { @bottom - y }),
  }
}
