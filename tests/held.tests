// With a turn size, which samples are held off the screen?

import reach_coder { Rectangle, Sample, decode, encode }
import ./helpers { expect_turns_kept, listed, through }

const monitor = Rectangle { left: 0, top: 0, width: 800, height: 600 }

fn restored(samples: [Sample], turn_size: u16) -> List<Sample> {
  back = decode(encode(samples, 2, [], turn_size, monitor)).samples
  expect_turns_kept(samples, back, turn_size)
  back
}

fn positions(samples: [Sample]) -> List<(Int, Int)> {
  samples.map(sample => (Int(sample.x), Int(sample.y)))
}

test "the first sample lands, though a turn and the last one have to stay off" {
  back = restored(through([(-1, 20), (100, -1), (200, 300), (300, -1)]), 10)
  expect positions(back) == [(0, 20), (100, -1), (200, 300), (300, -1)]
}

const along_top = [(0, 300), (10, -2), (20, -2), (30, -2), (40, -2), (50, -2)].list()

test "a slide lands from its end back to the turn, though the last sample has to stay off" {
  back = restored(through(along_top + [(60, 300), (70, -1)]), 3)
  expect positions(back)[2..6] == [(20, 0), (30, 0), (40, 0), (50, 0)]
  expect back[1].y < 0 and back[7].y < 0
}

test "a click in a slide holds only the samples before it" {
  var samples = through(along_top + [(60, -2), (70, 300)])
  samples[3].is_click = true
  back = restored(samples, 2)
  expect positions(back)[4..7] == [(40, 0), (50, 0), (60, 0)]
  expect back[1..4].all(sample => sample.y < 0) and listed(back, 2) == "1 down"
}
