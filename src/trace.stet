// What an experiment records: where the pointer was, and where the answers are on the screen.

import ./lengths { lengths_add, sides_are_shorter }
import ./promises {
  entries_are_in_order, holds, is_before, is_entry, is_no_longer, lists_entries, rests,
}

// Positions are in pixels, or in any finer unit that the regions and the error limit share.
pub data Point { x: i32, y: i32 }

// The time is in microseconds, from any origin.
pub data Sample { time: Int, x: i32, y: i32, is_click: Bool = false }

// It has its left and top edges and lacks the other two, so neighbors don't share a pixel.
pub data Rectangle { left: i32, top: i32, width: u32, height: u32 }

// It has its rim.
pub data Circle { center: Point, radius: u32 }

pub type Region = rectangle(Rectangle) | circle(Circle)

// The pointer entered a region at a sample. Both are positions in the caller's lists.
pub data Entry { sample: Size, region: Size }

// Right is toward a growing x, and down toward a growing y.
pub type Heading = left | right | up | down

// The pointer turned back at a sample, and then had this heading.
pub data Turn { sample: Size, heading: Heading }

// The pointer stayed where it was from the time of one sample until that of another.
pub data Pause { start: Size, end: Size }

pub fn Sample.point(self) -> Point { Point { x: @x, y: @y } }

// Whether a sample is at the same position as the one before it.
pub fn is_rest(samples: [Sample], at: Size) -> Bool {
  require at < samples.size
  claim result == rests(samples, at)

  at > 0 and samples[at].point() == samples[at - 1].point()
}

pub fn Heading.opposite(self) -> Heading {
  match self {
    :left => :right
    :right => :left
    :up => :down
    :down => :up
  }
}

// How far a sample is in this heading.
pub fn Heading.extent(self, sample: Sample) -> Int {
  match self {
    :left => -Int(sample.x)
    :right => sample.x
    :up => -Int(sample.y)
    :down => sample.y
  }
}

pub fn Point.squared_distance(self, other: Point) -> i128 {
  across = i128(@x) - i128(other.x)
  down = i128(@y) - i128(other.y)
  across * across + down * down
}

pub fn Point.is_within(self, distance: u32, other: Point) -> Bool {
  claim result == is_no_longer(@x - other.x, @y - other.y, distance)

  @squared_distance(other) <= i128(distance) * i128(distance)
}

pub fn Region.has(self, point: Point) -> Bool {
  claim result == holds(self, point.x, point.y)

  match self {
    :rectangle(box) =>
      0 <= Int(point.x) - box.left < box.width and 0 <= Int(point.y) - box.top < box.height
    :circle(circle) => point.is_within(circle.radius, circle.center)
  }
}

// If this is false, then all that's within `distance` of the point is on the same side of the edge.
pub fn Region.has_edge_near(self, point: Point, distance: u16) -> Bool {
  claim if not result { is_clear_of(self, point, distance) }

  match self {
    :rectangle(box) => {
      across = Int(point.x) - box.left
      down = Int(point.y) - box.top
      depth = min(min(across, Int(box.width) - 1 - across), min(down, Int(box.height) - 1 - down))
      prove every other: Point {
        if is_no_longer(other.x - point.x, other.y - point.y, distance) {
          (other.x - point.x).abs() <= distance and (other.y - point.y).abs() <= distance
        }
      } by {
        sides_are_shorter(other.x - point.x, other.y - point.y, distance)
      }

      -Int(distance) <= depth < distance
    }
    :circle(circle) => {
      squared = point.squared_distance(circle.center)
      inner = i128(circle.radius) - distance
      outer = i128(circle.radius) + distance
      prove every other: Point {
        if is_no_longer(other.x - point.x, other.y - point.y, distance) {
          (if holds(self, other.x, other.y) { squared <= outer * outer })
            and if inner >= 0 and squared <= inner * inner { holds(self, other.x, other.y) }
        }
      } by {
        lengths_add(
          other.x - circle.center.x,
          other.y - circle.center.y,
          circle.radius,
          point.x - other.x,
          point.y - other.y,
          distance,
        )
        lengths_add(
          point.x - circle.center.x,
          point.y - circle.center.y,
          inner,
          other.x - point.x,
          other.y - point.y,
          distance,
        )
      }

      squared <= outer * outer and (inner < 0 or squared > inner * inner)
    }
  }
}

pub spec fn is_clear_of(region: Region, point: Point, distance: u16) -> Bool {
  every other: Point {
    if is_no_longer(other.x - point.x, other.y - point.y, distance) {
      holds(region, other.x, other.y) == holds(region, point.x, point.y)
    }
  }
}

pub fn are_in_same_regions(a: Point, b: Point, regions: [Region]) -> Bool {
  claim result == every region in regions { holds(region, a.x, a.y) == holds(region, b.x, b.y) }

  regions.all(region => region.has(a) == region.has(b))
}

// Lists each time that the pointer enters a region. Starting inside one counts as entering it, and
// regions that are entered at the same sample are listed in their own order.
pub fn entries(samples: [Sample], regions: [Region]) -> List<Entry> {
  claim lists_entries(result, samples, regions)

  var found = List<Entry>()
  for sample in 0..samples.size {
    invariant entries_are_in_order(found)

    for region in 0..regions.size {
      invariant every entry: Entry {
        found.has(entry) == (is_entry(entry, samples, regions) and is_before(entry, sample, region))
      }

      if enters(samples, sample, regions[region]) { found.push(Entry { sample, region }) }
    }
  }

  found
}

fn enters(samples: [Sample], at: Size, region: Region) -> Bool {
  require at < samples.size

  region.has(samples[at].point()) and (at == 0 or not region.has(samples[at - 1].point()))
}
