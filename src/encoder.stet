// Plans a trial and writes it.
//
// An importer's release proves each `proved require` of a `pub` function again, along with all that
// it rests on. So the functions that have one are `internal`, and this is the way in.

import ./format { Contents }
import ./payment { is_paid_for }
import ./planner
import ./settings { Settings }
import ./trace { Sample }
import ./witness { lists_only_seen }

pub fn store(samples: [Sample], settings: Settings) -> List<u8> {
  require every i in 1..samples.size { samples[i - 1].time <= samples[i].time }
  claim any contents: Contents {
    format.stores(result, contents)
      and contents.samples == samples
      and contents.settings == settings
      and is_paid_for(contents)
      and lists_only_seen(contents, contents.segments.size)
  }

  format.write(planner.plan_trial(samples, settings))
}
