// The screen that the samples are to come back on.

import ./leeway { Leeway, at_most }
import ./patch { Patch }
import ./trace { Point, Rectangle }

// A rectangle with no width or no height is no screen.
pub fn screen_of(rectangle: Rectangle?) -> Patch? {
  Rectangle { left, top, width, height } = try rectangle
  if width == 0 or height == 0 { return none }
  Patch { left, right: last_of(left, width), top, bottom: last_of(top, height) }
}

// A rectangle may go on past the last position that there is.
fn last_of(first: i32, count: u32) -> i32 {
  require count > 0

  i32(min(Int(first) + count - 1, i32.max_value()))
}

// Narrows a point's leeway, so that it can't cross an edge either way, or go any farther past one.
//
// It may seem harmless for a point that's off the screen to drift onto it by its error. But another
// sample may have been held off because the turns didn't allow it to land while this one was off.
// If this one then came on, the other would be left off for no reason, which rule 10 forbids.
pub fn confine(leeway: Leeway, point: Point, screen: Patch) -> Leeway {
  Patch { left, right, top, bottom } = screen
  (x, y) = (Int(point.x), Int(point.y))
  Leeway {
    left: at_most(leeway.left, if x > right { x - right - 1 } else { x - left }),
    right: at_most(leeway.right, if x < left { left - x - 1 } else { right - x }),
    up: at_most(leeway.up, if y > bottom { y - bottom - 1 } else { y - top }),
    down: at_most(leeway.down, if y < top { top - y - 1 } else { bottom - y }),
  }
}
