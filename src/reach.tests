import crc
import ./range_coder { Writer }

fn reach_of(middle: F64, duration: F64, across: F64, down: F64) -> Reach {
  Reach.rounded(middle, duration, across, down) else panic("it's in range")
}

test "a reach is still before it starts and after it ends, and halfway at its middle" {
  expect [-1.0, 0.25, 0.5, 2.0].map(phase => progress(phase)) == [0.0, 0.103515625, 0.5, 1.0]
}

test "a longer reach has its timing rounded more finely" {
  short = reach_of(300_000.0, 400_000.0, 3.2, -1.0)
  long = reach_of(300_000.0, 400_000.0, 200.0, -1.0)
  expect (short.middle, short.duration, short.steps_x, short.steps_y) == (327_680, 393_216, 3, -1)
  expect (long.middle, long.duration) == (299_008, 401_408)
}

test "a reach that goes nowhere, or can't be stored, is none" {
  expect Reach.rounded(0.0, 400_000.0, 0.4, -0.4) is none
  expect Reach.rounded(0.0, 1000.0, 9.0, 9.0) is none
  expect Reach.rounded(9e6, 400_000.0, 9.0, 9.0) is none
  expect Reach.rounded(0.0, 400_000.0, F64.nan(), 9.0) is none
}

type RoughMiddle = Int where -200_000 <= it <= 8_500_000
type RoughDuration = Int where 16_000 <= it <= 4_200_000
type Drafts = List<(RoughMiddle, RoughDuration, i32, i32)> where it.size <= max_reaches

test "rounded reaches read back" (drafts: Drafts) {
  reaches = drafts
    .filter_map(
      draft => Reach.rounded(F64(draft.0), F64(draft.1), 2.0 * F64(draft.2), F64(draft.3))
    )
    .sorted_by(reach => reach.middle)
  var writer = Writer()
  put(edit writer, reaches)
  bytes = writer.finish()

  var reader = Reader(bytes)
  expect get(edit reader) == reaches and reader.is_finished()
}

test "overlapping reaches add up, and their shifts cover the whole distance" {
  reaches = [
    reach_of(262_144.0, 524_288.0, 100.0, 0.0),
    reach_of(524_288.0, 524_288.0, -20.0, 40.0),
  ]
  moved = shifts(reaches, [-9.0, 262_144.0, 524_288.0, 9e6], 3)
  expect moved.map(shift => (shift.x, shift.y)) == [(150, 0), (120, 60), (-30, 60)]
}

// The textbook formula, one sample at a time.
fn plain_x(reaches: [Reach], time: F64, step: Step) -> F64 {
  var x = 0.0
  for reach in reaches {
    u = (0.5 + (time - F64(reach.middle)) / F64(reach.duration)).clamp(0.0, 1.0)
    x += F64(reach.steps_x * step) * (10.0 * u.powi(3) - 15.0 * u.powi(4) + 6.0 * u.powi(5))
  }

  x
}

test "shifts follow a plain version to the nearest pixel, however many are added up" (
  drafts: List<(RoughMiddle, RoughDuration, i16)>,
) {
  reaches = drafts.filter_map(draft => Reach.rounded(F64(draft.0), F64(draft.1), F64(draft.2), 1.0))
  times = List.filled_by(100, i => F64(i) * 111_111.0 - 3e6)
  var x = 0.0
  for i, shift in shifts(reaches, times, 3) {
    x += F64(shift.x)
    expect x.is_near(plain_x(reaches, times[i + 1], 3), 0.501)
  }
}

// Each reach adds to the work for every sample, so a forger mustn't choose how many there are.
test "a segment with more than 64 reaches is refused" {
  var writer = Writer(), model = Model {}
  for _ in 0..65 {
    writer.put(edit model.has_another, true)
    model.put(edit writer, reach_of(0.0, 400_000.0, 9.0, 9.0))
  }

  writer.put(edit model.has_another, false)
  bytes = writer.finish()
  var reader = Reader(bytes)
  expect get(edit reader) fails Malformed {}
}

// The last bit of a sum decides how half a pixel is rounded, so even reordering this arithmetic
// would misread a few stored trials. These reaches are so long that the last bits show. Never
// change the digest: if this fails, the format has changed.
test "shifts are worked out to the last bit as they were in version 1" {
  reaches = [
    reach_of(1_700_000.0, 3_900_000.0, 4e9, -3e9),
    reach_of(2_100_000.0, 3_300_000.0, -2.9e9, 4.1e9),
  ]

  var bytes = List<u8>()
  for i in 0..500 {
    shift = shifts(reaches, [F64(i * 7919), F64(i * 7919 + 1)], 131_071)[0]
    for distance in [shift.x, shift.y] { bytes.put_le32(u32.wrap(distance)) }
  }

  expect crc.crc32(0, bytes).hex(8) == "f67fd210"
}
