import ../segment_helpers { segment_of }
import ../trace { Sample }
import ./helpers { motion_of }

test "a fast mouse is thinned to knots, which cover its whole distance" {
  samples = List.filled_by(30, i => Sample { time: i * 1000, x: i32(3 * i), y: 0 })
  motion = Motion.of(segment_of(samples, 2))
  expect motion.times[..5] == [-1.0, 11.0, 23.0, 28.0, 28.0]
  expect motion.across[..4] == [12.0, 12.0, 5.0, 0.0]
}

test "a draft moves as the stored reach does" {
  motion = motion_of([Draft { middle: 700.0, duration: 500.0, across: 90.0, down: 0.0 }])
  var position = 0.0
  for i, moved in motion.across {
    position += moved
    expect position.is_near(
      90.0 * reach.progress((F64(motion.times[i + 1]) - 450.0) / 500.0),
      0.001,
    )
  }
}
