// Decides where each sample is to come back, and how far from there it may be.
//
// A sample is aimed where it was recorded, unless that's off the screen and the other rules let it
// be moved on. Times, clicks and rests are always stored as they were recorded.

import ./corrections { Tolerance }
import ./leeway { Leeway, leeways_for, no_leeway }
import ./screen { Screen }
import ./trace { Point, Sample }
import ./turning

// Where the samples are aimed, and the leeway of each around that.
pub data Aims { samples: List<Sample>, leeways: List<Leeway> } where leeways.size == samples.size

pub fn aims_for(samples: [Sample], tolerance: Tolerance) -> Aims {
  claim result.samples.size == samples.size

  turn_size = tolerance.turn_size
  screen = Screen.of(tolerance.screen)
    else return Aims { samples, leeways: leeways_for(samples, turn_size) }

  aimed = moved_onto(screen, samples, tolerance)
  var leeways = leeways_for(aimed, turn_size)
  for at, aim in aimed {
    // The limit is measured from the recording, so a sample that has moved may move no more.
    leeways[at] = if aim == samples[at] {
      screen.confine(leeways[at], aim.point())
    } else {
      no_leeway
    }
  }

  Aims { samples: aimed, leeways }
}

fn moved_onto(screen: Screen, samples: [Sample], tolerance: Tolerance) -> List<Sample> {
  claim result.size == samples.size

  // Samples that move together can go farther than their leeways, so that's tried first.
  turn_size = tolerance.turn_size
  var free = List.filled(samples.size, Leeway {})
  for turn in turning.turns(samples, turn_size) { free[turn.sample] = no_leeway }
  moved = moved_within(free, samples, screen, tolerance)
  if turn_size == 0 or moved == samples or turning.are_kept(samples, moved, turn_size) {
    return moved
  }

  moved_within(leeways_for(samples, turn_size), samples, screen, tolerance)
}

// Moves onto the screen each sample that can get there. A rest goes with the sample before it.
fn moved_within(
  leeways: [Leeway],
  samples: [Sample],
  screen: Screen,
  tolerance: Tolerance,
) -> List<Sample> {
  require leeways.size == samples.size
  claim result.size == samples.size

  var moved = copy samples
  for at, sample in samples {
    point = sample.point()
    Point { x, y } = if at > 0 and point == samples[at - 1].point() {
      moved[at - 1].point()
    } else if screen.has(point) or stay_has_click(samples, at) {
      point
    } else {
      screen.landing(point, leeways[at], tolerance) else point
    }

    moved[at] = Sample { ..sample, x, y }
  }

  moved
}

// Whether there's a click from this sample until the pointer next moves.
fn stay_has_click(samples: [Sample], start: Size) -> Bool {
  require start < samples.size

  for at in start..samples.size {
    if samples[at].point() != samples[start].point() { break }
    if samples[at].is_click { return true }
  }

  false
}
