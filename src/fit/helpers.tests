import ./motion { Draft, Motion, lanes }

// Two seconds of exactly these reaches, sampled at uneven times.
pub fn motion_of(drafts: [Draft]) -> Motion {
  count = 125
  var motion = Motion {
    times: List.filled_by(count + lanes + 1, i => F32(min(i, count) * 16 + min(i, count) % 3 * 3)),
    across: List.filled(count + lanes, F32(0)),
    down: List.filled(count + lanes, F32(0)),
  }

  for draft in drafts { motion.subtract(draft, -1.0) }
  motion
}
