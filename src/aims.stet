// Decides where each sample is to come back, and how far from there it may be.

import ./corrections { Tolerance }
import ./leeway { Leeway, leeways_for }
import ./screen { Screen }
import ./trace { Sample }

// Where the samples are aimed, and the leeway of each around that.
pub data Aims { samples: List<Sample>, leeways: List<Leeway> } where leeways.size == samples.size

pub fn aims_for(samples: [Sample], tolerance: Tolerance) -> Aims {
  claim result.samples.size == samples.size

  var leeways = leeways_for(samples, tolerance.turn_size)
  screen = Screen.of(tolerance.screen) else return Aims { samples, leeways }
  for at, sample in samples { leeways[at] = screen.confine(leeways[at], sample.point()) }
  Aims { samples, leeways }
}
