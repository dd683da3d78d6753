const left_answer: Region = :rectangle(Rectangle { left: 0, top: 0, width: 10, height: 5 })
const round_answer: Region = :circle(Circle { center: Point { x: 12, y: 0 }, radius: 5 })

fn along_top(xs: [i32]) -> List<Sample> { xs.map(x => Sample { time: 0, x, y: 0 }) }

test "a rectangle has its left and top edges, and not the others" {
  expect left_answer.has(Point { x: 0, y: 0 }) and left_answer.has(Point { x: 9, y: 4 })
  for (x, y) in [(-1, 0), (0, -1), (10, 0), (0, 5)] {
    expect not left_answer.has(Point { x: i32(x), y: i32(y) })
  }
}

test "a circle has its rim" {
  expect round_answer.has(Point { x: 15, y: 4 })
  expect not round_answer.has(Point { x: 16, y: 4 })
}

test "distance is measured without overflow between the farthest points" {
  low = Point { x: i32.min_value(), y: i32.min_value() }
  expect low.is_within(u32.max_value(), Point { ..low, x: i32.max_value() })
  expect not low.is_within(u32.max_value(), Point { x: i32.max_value(), y: i32.max_value() })
}

test "entries are listed in order, with starts, returns and overlaps" {
  found = entries(along_top([1, 2, 8, 30, 8]), [left_answer, round_answer])
  expect found.map(entry => (entry.sample, entry.region)) == [(0, 0), (2, 1), (4, 0), (4, 1)]
}

test "a region that's crossed between two samples isn't entered" {
  expect entries(along_top([-5, 30]), [left_answer]).is_empty()
}

test "wherever an error could cross an edge, the edge is near" {
  region = each(left_answer, round_answer)
  distance = u16(each(0, 2, 6))
  for x in -8..26 {
    for y in -13..13 {
      point = Point { x: i32(x), y: i32(y) }
      if region.has_edge_near(point, distance) { continue }
      for i in 0..13 * 13 {
        moved = Point { x: i32(x + i / 13 - 6), y: i32(y + i % 13 - 6) }
        if moved.is_within(distance, point) { expect region.has(moved) == region.has(point) }
      }
    }
  }
}
