// Decides where each sample is to come back, and how far from there it may be.
//
// A sample is aimed where it was recorded, unless that's off the screen and the other rules let it
// be moved on. Times, clicks and rests are always stored as they were recorded.

import ./landing_search { LandingSearch }
import ./leeway { Leeway, all_fit, covers_rests, leeways_for, no_leeway }
import ./lengths { sides_are_shorter }
import ./patch { Patch }
import ./promises {
  has_click_at, holds, is_no_longer, keeps_promises, keeps_turns, lands_on_screen, rests, will_do,
}
import ./screen { confine, screen_of }
import ./settings { Settings }
import ./stragglers
import ./trace { Heading, Point, Sample, is_rest }
import ./turning { TurnSize }

part aims_terms

// Where the samples are aimed, and the leeway of each around that.
pub data Aims { samples: List<Sample>, leeways: List<Leeway> } where leeways.size == samples.size

pub fn aims_for(samples: [Sample], settings: Settings) -> Aims {
  claim result.samples.size == samples.size
  claim result.follow_rests(samples)
  claim every restored: List<Sample> {
    if result.are_met(samples, restored, settings) { is_kept(samples, restored, settings) }
  }

  turn_size = settings.turn_size
  screen = screen_of(settings.screen)
    else return Aims { samples, leeways: leeways_for(samples, turn_size) }

  aimed = moved_onto(screen, samples, settings)
  var leeways = leeways_for(aimed, turn_size)
  for at, aim in aimed {
    // The limit is measured from the recording, so a sample that has moved may move no more.
    leeways[at] = if aim == samples[at] {
      confine(leeways[at], aim.point(), screen)
    } else {
      no_leeway
    }
  }

  Aims { samples: aimed, leeways }
}

fn moved_onto(screen: Patch, samples: [Sample], settings: Settings) -> List<Sample> {
  claim result.size == samples.size
  claim every at in 0..samples.size { is_moved_well(at, samples, result, screen, settings) }
  claim keeps_turns(samples, result, settings.turn_size)
  claim if settings.turn_size == 0 {
    every at in 0..samples.size {
      screen.has(result[at].point()) or is_stuck(samples[at], samples, screen, settings)
    }
  }

  turn_size = settings.turn_size
  var free = List.filled(samples.size, Leeway {})
  if turn_size == 0 or samples.size == 0 { return moved_within(free, samples, screen, settings) }

  // Samples that move together can go farther than their leeways, so first only the turns are held.
  for forward in [Heading.right, Heading.down] {
    for leg in turning.legs(samples, forward, turn_size)[1..] { free[leg.start] = no_leeway }
  }

  moved = moved_within(free, samples, screen, settings)
  if turning.are_kept(samples, moved, turn_size) { return moved }

  // The screen clashes with a turn. The moves that are safe in any combination come first, and then
  // the others are tried one at a time.
  safe = moved_within(leeways_for(samples, turn_size), samples, screen, settings)
  room = room_for_stragglers(samples, safe, moved, screen, settings, turn_size)
  settled = moved_within(room, samples, screen, settings)
  if turning.are_kept(samples, settled, turn_size) { settled } else { safe }
}

// Tries each stay that isn't yet where it's `wanted`. Returns leeways that just reach where the
// stays end up.
fn room_for_stragglers(
  samples: [Sample],
  safe: [Sample],
  wanted: [Sample],
  screen: Patch,
  settings: Settings,
  turn_size: TurnSize,
) -> List<Leeway> {
  require 0 < safe.size == samples.size, wanted.size == samples.size
  claim result.size == samples.size

  var starts = List<Size>(), path = List<Sample>(), goals = List<List<Point>>()
  for at, sample in samples {
    if is_rest(samples, at) { continue }

    search = LandingSearch {
      from: sample.point(),
      screen,
      leeway: Leeway {},
      tolerance: settings.tolerance(),
    }

    goals.push(if safe[at] == wanted[at] { [] } else { search.landings() })
    starts.push(at)
    path.push(safe[at])
  }

  var room = List.filled(samples.size, no_leeway)
  for i, landing in stragglers.land(path, goals, turn_size) {
    to = landing else path[i].point()
    room[starts[i]] = Leeway.reaching(samples[starts[i]].point(), to)
  }

  room
}

// Moves onto the screen each sample that can get there. A rest goes with the sample before it.
fn moved_within(
  leeways: [Leeway],
  samples: [Sample],
  screen: Patch,
  settings: Settings,
) -> List<Sample> {
  require leeways.size == samples.size
  claim result.size == samples.size
  claim every at in 0..samples.size { is_moved_well(at, samples, result, screen, settings) }
  claim if covers_rests(leeways, samples, 1) { all_fit(samples, result, leeways) }
  claim if every leeway in leeways { leeway == Leeway {} } {
    every at in 0..samples.size {
      screen.has(result[at].point()) or is_stuck(samples[at], samples, screen, settings)
    }
  }

  var moved = copy samples
  for at, sample in samples {
    invariant every k in 0..at { is_moved_well(k, samples, moved, screen, settings) }
    invariant at == 0 or moved[at - 1] == samples[at - 1] or not is_clicked_from(at - 1, samples)

    invariant if every leeway in leeways { leeway == Leeway {} } {
      every k in 0..at {
        screen.has(moved[k].point()) or is_stuck(samples[k], samples, screen, settings)
      }
    }

    point = sample.point()
    Point { x, y } = if is_rest(samples, at) {
      moved[at - 1].point()
    } else if screen.has(point) or stay_has_click(samples, at) {
      point
    } else {
      search = LandingSearch {
        from: point,
        screen,
        leeway: leeways[at],
        tolerance: settings.tolerance(),
      }

      prove every to: Point {
        if leeways[at] == Leeway {}
            and screen.has(to)
            and will_do(to, sample, settings.error_limit, settings.regions) {
          search.allows(to.x, to.y)
        }
      } by {
        sides_are_shorter(to.x - point.x, to.y - point.y, settings.error_limit)
      }

      search.landings().first() else point
    }

    moved[at] = Sample { ..sample, x, y }
  }

  moved
}

// Whether there's a click from this sample until the pointer next moves.
fn stay_has_click(samples: [Sample], start: Size) -> Bool {
  require start < samples.size
  claim result == is_clicked_from(start, samples)

  var at = start
  while not samples[at].is_click {
    if at + 1 == samples.size or not is_rest(samples, at + 1) { return false }
    at += 1
  }

  true
}
