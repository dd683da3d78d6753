import ./range_coder { Meter, Writer, bit_cost }

type RawBits = Int where 0 <= it < 64

test "numbers read back" (numbers: List<(u64, RawBits)>) {
  all = numbers + [(u64.max_value(), 0), (u64.max_value(), 63), (0, 0)]
  var writer = Writer(), written = Magnitudes()
  for (value, raw_width) in all { written.put(edit writer, value, raw_width) }
  bytes = writer.finish()

  var reader = Reader(bytes), read = Magnitudes()
  for (value, raw_width) in all { expect read.get(edit reader, raw_width) == value }
  expect reader.is_finished()
}

test "a number of the usual width takes one more bit" {
  var meter = Meter()
  put_once(edit meter, each(0, 255), 8)
  expect meter.cost == 9 * bit_cost
}

test "a number that's wider than 64 bits is refused" {
  zeros = [u8(0); 40]
  var reader = Reader(zeros)
  expect get_once(edit reader, 0) fails Malformed {}
}
