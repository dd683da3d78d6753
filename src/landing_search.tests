import ./trace { Circle, Rectangle }

type Small = i32 where -7 <= it <= 7
type Length = u32 where it <= 7
type Limit = u16 where it <= 9

test "a sample's landings are the nearest of the points that it may be moved to" (
  boxes: List<(Small, Small, Length, Length)>,
  circles: List<(Small, Small, Length)>,
  error_limit: Limit,
  leeway: (Limit, Limit, Limit, Limit)?,
) {
  var regions = List<Region>()
  most = each(2, 5)
  for (left, top, width, height) in boxes.first_items(most) {
    regions.push(:rectangle(Rectangle { left, top, width, height }))
  }

  for (x, y, radius) in circles.first_items(most) {
    regions.push(:circle(Circle { center: Point { x, y }, radius }))
  }

  room = leeway.map(((left, right, up, down)) => Leeway { left, right, up, down }) else Leeway {}
  screen = Patch { left: -4, right: 3, top: -2, bottom: 4 }
  on_screen = List.filled_by(8 * 7, i => Point { x: i32(i % 8 - 4), y: i32(i / 8 - 2) })
  for i in 0..15 * 15 {
    from = Point { x: i32(i % 15 - 7), y: i32(i / 15 - 7) }
    allowed = on_screen.filter(
      to => to.is_within(error_limit, from)
        and room.allows(to.x - from.x, to.y - from.y)
        and regions.all(region => region.has(to) == region.has(from))
    )

    least = allowed.map(to => to.squared_distance(from)).min()
    search = LandingSearch {
      from,
      screen,
      leeway: room,
      tolerance: Tolerance { error_limit, regions },
    }

    expect search.landings() == allowed.filter(to => to.squared_distance(from) == least)
  }
}
