import ./range_coder { Writer }
import ./trace { Rectangle }

const origin = Point { x: 0, y: 0 }

fn restore(
  targets: [Target],
  shifts: [Shift],
  momentum: Momentum,
  tolerance: Tolerance,
) -> List<Point> {
  var writer = Writer()
  put(edit writer, origin, targets, shifts, momentum, tolerance)
  bytes = writer.finish()

  var reader = Reader(bytes)
  grid = Grid.for_limit(tolerance.error_limit)
  points = get(edit reader, origin, shifts, momentum, grid, i => targets[i].must_be_exact)
  expect reader.is_finished()
  points
}

fn loose(x: i32, y: i32) -> Target {
  Target { point: Point { x, y }, must_be_exact: false, is_near_edge: true }
}

test "the grid is the coarsest that meets the limit" {
  grids = [0, 1, 2, 3, 4, 5].map(limit => Grid.for_limit(u16(limit)))
  expect grids.map(grid => grid.across.step()) == [1, 1, 3, 5, 5, 7]
  expect grids.map(grid => grid.down.step()) == [1, 3, 3, 5, 7, 9]
}

test "every position is restored within its limits, however bad the prediction" (
  drawn: List<(Point, Bool, Shift)>,
  momentum: Momentum,
  error_limit: u16,
  regions: List<Region>,
) {
  targets = drawn.map(one => Target { point: one.0, must_be_exact: one.1, is_near_edge: true })
  points = restore(targets, drawn.map(one => one.2), momentum, Tolerance { error_limit, regions })
  for i, target in targets {
    expect points[i].is_within(if target.must_be_exact { 0 } else { error_limit }, target.point)
    expect are_in_same_regions(points[i], target.point, regions)
  }
}

test "the largest corrections read back" {
  (low, high) = (i32.min_value(), i32.max_value())
  targets = [loose(low, high), loose(high, low), loose(low, high), loose(high, low)]
  shifts = [origin, targets[0].point, targets[1].point, targets[0].point].map(p => Shift {
    x: p.x,
    y: p.y,
  })

  points = restore(targets, shifts, each(Momentum.all), Tolerance { error_limit: 0, regions: [] })
  expect points == targets.map(target => target.point)
}

test "a good prediction is left alone, unless it's across a region's edge" {
  targets = [loose(10, 0), loose(20, 0)]
  shifts = [Shift { x: 9, y: 1 }, Shift { x: 10, y: 0 }]
  free = restore(targets, shifts, :hold, Tolerance { error_limit: 3, regions: [] })
  expect free == [Point { x: 9, y: 1 }, Point { x: 19, y: 1 }]

  regions: List<Region> = [:rectangle(Rectangle { left: 20, top: -5, width: 9, height: 9 })]
  bounded = restore(targets, shifts, :hold, Tolerance { error_limit: 3, regions })
  expect bounded == [Point { x: 9, y: 1 }, Point { x: 20, y: 0 }]
}
