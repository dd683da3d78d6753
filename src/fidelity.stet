// What a restored trial has to share with its original. This knows nothing of the format, so it
// can judge the encoder's work.

import ./promises { keeps_promises, keeps_turns }
import ./screen { screen_of }
import ./trace { Rectangle, Region, Sample, are_in_same_regions }
import ./turning { turns }

pub fn is_faithful(
  original: [Sample],
  restored: [Sample],
  error_limit: u16,
  regions: [Region],
  screen: Rectangle? = none,
) -> Bool {
  claim result == keeps_promises(original, restored, error_limit, regions, screen)

  if restored.size != original.size { return false }
  edges = screen_of(screen)
  for i, was in original {
    now = restored[i]
    if now.time != was.time or now.is_click != was.is_click { return false }

    is_end = i == 0 or i == original.size - 1
    was_off = edges is some(known) and not known.has(was.point())
    if (was.is_click or (is_end and not was_off)) and now != was { return false }
    if edges is some(known) and not known.widened_to(was.point()).has(now.point()) { return false }
    if not now.point().is_within(error_limit, was.point()) { return false }
    if not are_in_same_regions(now.point(), was.point(), regions) { return false }

    is_resting = i > 0 and was.point() == original[i - 1].point()
    if is_resting and now.point() != restored[i - 1].point() { return false }
  }

  true
}

// This looks at one size only, since trying every larger one would take too long.
pub fn has_same_turns(original: [Sample], restored: [Sample], turn_size: u16) -> Bool {
  claim if keeps_turns(original, restored, turn_size) { result }

  found = turns(original, turn_size)
  turns(restored, turn_size) == found
    and found.all(turn => restored.get(turn.sample)?.point() == original.get(turn.sample)?.point())
}
