// Decides where each sample is to come back, and how far from there it may be.
//
// A sample is aimed where it was recorded, unless that's off the screen and the other rules let it
// be moved on. Times, clicks and rests are always stored as they were recorded.

import ./landing { moved_onto }
import ./leeway { Leeway, leeways_for, no_leeway }
import ./screen { confine, screen_of }
import ./settings { Settings }
import ./stays { Stay, stays_for }
import ./timeline { beats_of }
import ./trace { Sample }

part aims_terms

// Where the samples are aimed, and the leeway of each around that.
pub data Aims { samples: List<Sample>, leeways: List<Leeway> } where leeways.size == samples.size

internal fn aims_for(samples: [Sample], stays: [Stay], settings: Settings) -> Aims {
  require stays.all(stay => stay.sample < samples.size)
  proved require stays == stays_for(beats_of(samples))
  claim result.samples.size == samples.size
  claim result.follow_rests(samples)
  claim every restored: List<Sample> {
    if result.are_met(samples, restored, settings) { is_kept(samples, restored, settings) }
  }

  turn_size = settings.turn_size
  screen = screen_of(settings.screen)
    else return Aims { samples, leeways: leeways_for(samples, turn_size) }

  aimed = moved_onto(screen, samples, stays, settings)
  var leeways = leeways_for(aimed, turn_size)
  for at, aim in aimed {
    // The limit is measured from the recording, so a sample that has moved may move no more.
    leeways[at] = if aim == samples[at] {
      confine(leeways[at], aim.point(), screen)
    } else {
      no_leeway
    }
  }

  Aims { samples: aimed, leeways }
}
