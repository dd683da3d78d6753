// Finds where on the screen a sample that was recorded off it may be put.

import ./corrections { Tolerance }
import ./leeway { Leeway }
import ./lengths { nearer_is_shorter }
import ./patch { Patch }
import ./promises { holds, is_no_longer }
import ./trace { Point, Region, are_in_same_regions }

// A search for the points of the screen that are within the limit and the leeway of `from`, and in
// the same regions.
pub data LandingSearch { from: Point, screen: Patch, leeway: Leeway, tolerance: Tolerance }

pub spec fn LandingSearch.allows(self, x: Int, y: Int) -> Bool {
  @screen.left <= x <= @screen.right
    and @screen.top <= y <= @screen.bottom
    and is_no_longer(x - @from.x, y - @from.y, @tolerance.error_limit)
    and @leeway.allows(x - @from.x, y - @from.y)
    and every region in @tolerance.regions {
      holds(region, x, y) == holds(region, @from.x, @from.y)
    }
}

// A leeway spans fewer than 2^34 points, which can't be cut into this many patches.
const max_steps = 1 << 35

// A patch that's still to be searched. Regions that are known to allow all of it are left out.
data Lead { patch: Patch, regions: List<Region> }

// Whether a point of the patch only has to be within the limit, and agree with the listed regions.
spec fn LandingSearch.is_sound(self, lead: Lead) -> Bool {
  (every region in lead.regions { @tolerance.regions.has(region) }) and every to: Point {
    if lead.patch.has(to) {
      @screen.has(to)
        and @leeway.allows(to.x - @from.x, to.y - @from.y)
        and if @agrees(to, lead.regions) { @agrees(to, @tolerance.regions) }
    }
  }
}

spec fn LandingSearch.agrees(self, to: Point, regions: [Region]) -> Bool {
  every region in regions { holds(region, to.x, to.y) == holds(region, @from.x, @from.y) }
}

// Returns the nearest points that are allowed, with the highest first, and then the leftmost.
//
// If a patch's nearest point is in the wrong regions, the patch is cut in two, and each part keeps
// only the regions that have an edge in it. So the work hardly depends on the limit.
pub fn LandingSearch.landings(self) -> List<Point> {
  claim every to in result { @allows(to.x, to.y) }
  claim if result.size == 0 {
    every to: Point { not @allows(to.x, to.y) }
  }

  patch = @within_leeway() else return []
  var found = List<Point>()
  var leads: List<Lead> = [Lead { patch, regions: @tolerance.regions }]
  for step in 0..max_steps {
    invariant leads.sum(next => next.patch.weight()) <= max_steps - step
    invariant every next in leads { @is_sound(next) }
    invariant if found.size == 0 {
      every to: Point {
        if @allows(to.x, to.y) {
          any next in leads { next.patch.has(to) }
        }
      }
    }

    lead = leads.pop() else break
    to = lead.patch.nearest_to(@from)

    // If the nearest point is beyond the limit, so is the whole patch.
    prove every other: Point {
      if lead.patch.has(other) and @allows(other.x, other.y) {
        is_no_longer(to.x - @from.x, to.y - @from.y, @tolerance.error_limit)
      }
    } by {
      spec (across, down) = (other.x - @from.x, other.y - @from.y)
      nearer_is_shorter(to.x - @from.x, to.y - @from.y, across, down, @tolerance.error_limit)
    }

    if not to.is_within(@tolerance.error_limit, @from) { continue }
    distance = to.squared_distance(@from)
    least = found.first()?.squared_distance(@from) else distance
    if distance > least { continue }

    if are_in_same_regions(to, @from, lead.regions) {
      if distance < least { found.clear() }
      found.push(to)
    } else {
      leads.append(@cut(lead))
    }
  }

  found.sorted_by(to => (to.y, to.x))
}

// The nearer part comes last, to be searched first, since what's found there may rule out the
// other.
fn LandingSearch.cut(self, lead: Lead) -> List<Lead> {
  require lead.regions.size > 0
  proved require not @agrees(lead.patch.nearest_to(@from), lead.regions)
  claim result.size <= 2
  claim if @is_sound(lead) {
    every part in result { @is_sound(part) }
  }

  claim every to: Point {
    if lead.patch.has(to) and @agrees(to, lead.regions) {
      any part in result { part.patch.has(to) }
    }
  }

  claim result.sum(part => part.patch.weight()) < lead.patch.weight()

  // Cutting by the middle region tends to leave half of them on each side.
  (first, second) = lead.patch.cut_by(lead.regions[lead.regions.size / 2]) else return []
  is_first_nearer = first.nearest_to(@from) == lead.patch.nearest_to(@from)
  parts = if is_first_nearer { [second, first] } else { [first, second] }
  parts.filter_map(part => @lead_in(part, lead.regions))
}

// Returns none if one of the regions rules out the whole patch.
fn LandingSearch.lead_in(self, patch: Patch, regions: [Region]) -> Lead? {
  claim if result is some(lead) {
    lead.patch == patch and every region in lead.regions { regions.has(region) }
  }

  claim every to: Point {
    if patch.has(to) {
      @agrees(to, regions) == (result is some(lead) and @agrees(to, lead.regions))
    }
  }

  var crossing = List<Region>()
  for region in regions {
    match patch.is_inside(region) {
      some(is_inside) => if is_inside != region.has(@from) { return none }
      none => crossing.push(region)
    }
  }

  Lead { patch, regions: crossing }
}

// The part of the screen that the leeway reaches.
fn LandingSearch.within_leeway(self) -> Patch? {
  claim if result is some(patch) { patch.weight() <= max_steps }

  (x, y) = (Int(@from.x), Int(@from.y))
  (left, right) = (max(x - @leeway.left, @screen.left), min(x + @leeway.right, @screen.right))
  (top, bottom) = (max(y - @leeway.up, @screen.top), min(y + @leeway.down, @screen.bottom))
  if left > right or top > bottom { return none }
  Patch { left: i32(left), right: i32(right), top: i32(top), bottom: i32(bottom) }
}
