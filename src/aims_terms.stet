// The terms that aims.stet's claims use.

part of aims

import ./promises { keeps_promises, keeps_turns, lands_on_screen, rests, will_do }

// All that's promised of the restored samples.
pub spec fn is_kept(samples: [Sample], restored: [Sample], settings: Settings) -> Bool {
  Settings { error_limit, regions, turn_size, screen } = settings
  keeps_promises(samples, restored, error_limit, regions, screen)
    and keeps_turns(samples, restored, turn_size)
    and (turn_size > 0 or lands_on_screen(samples, restored, error_limit, regions, screen))
}

// All that the format has to do for that.
pub spec fn Aims.are_met(self, samples: [Sample], restored: [Sample], settings: Settings) -> Bool {
  samples.size == @samples.size == restored.size
    and every at in 0..samples.size { @is_met_at(at, samples, restored, settings) }
}

pub spec fn Aims.is_met_at(
  self,
  at: Int,
  samples: [Sample],
  restored: [Sample],
  settings: Settings,
) -> Bool {
  require 0 <= at < samples.size, samples.size == @samples.size == restored.size

  (was, aim, now) = (samples[at], @samples[at], restored[at])
  now.time == was.time
    and now.is_click == was.is_click
    and (if was.is_click or at == 0 or at == samples.size - 1 { now.point() == aim.point() })
    and will_do(now.point(), aim, settings.error_limit, settings.regions)
    and @leeways[at].fits(aim, now)
    and (if rests(samples, at) { rests(restored, at) })
}

// Whether a point that suits the sample before a recorded rest suits the rest too.
pub spec fn Aims.follow_rests(self, samples: [Sample]) -> Bool {
  samples.size == @samples.size and every at in 1..samples.size {
    if rests(samples, at) {
      rests(@samples, at) and @leeways[at - 1].is_within(@leeways[at])
    }
  }
}
