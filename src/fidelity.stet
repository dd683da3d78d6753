// What a restored trial has to share with its original. This knows nothing of the format, so it
// can judge the encoder's work.

import ./trace { Region, Sample, are_in_same_regions, enters }

pub fn is_faithful(
  original: [Sample],
  restored: [Sample],
  error_limit: u16,
  regions: [Region],
) -> Bool {
  claim if result { keeps_promises(original, restored, error_limit, regions) }

  if restored.size != original.size { return false }
  for i, was in original {
    now = restored[i]
    if now.time != was.time or now.is_click != was.is_click { return false }
    if was.is_click and now != was { return false }
    if not now.point().is_within(error_limit, was.point()) { return false }
    if not are_in_same_regions(now.point(), was.point(), regions) { return false }

    is_resting = i > 0 and was.point() == original[i - 1].point()
    if is_resting and now.point() != restored[i - 1].point() { return false }
  }

  true
}

// Rules 1 to 4 of NOTES.md.
pub spec fn keeps_promises(
  original: [Sample],
  restored: [Sample],
  error_limit: u16,
  regions: [Region],
) -> Bool {
  restored.size == original.size and every i in 0..original.size {
    restored[i].time == original[i].time
      and (if original[i].is_click or restored[i].is_click { restored[i] == original[i] })
      and squared_distance(restored[i], original[i]) <= Int(error_limit) * Int(error_limit)
      and (every region in regions { enters(restored, i, region) == enters(original, i, region) })
      and (if i > 0 and squared_distance(original[i], original[i - 1]) == 0 {
        squared_distance(restored[i], restored[i - 1]) == 0
      })
  }
}

spec fn squared_distance(a: Sample, b: Sample) -> Int {
  (Int(a.x) - b.x) * (Int(a.x) - b.x) + (Int(a.y) - b.y) * (Int(a.y) - b.y)
}
