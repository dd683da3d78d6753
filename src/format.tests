test "a later version is named, and not misread" {
  var bytes: List<u8> = [2, 0, 0]
  bytes.put_le32(crc.crc32(0, bytes))
  expect read(bytes, 100) fails :unknown_version(2)
}

test "a huge count with nothing behind it is refused" {
  var writer = Writer()
  put_once(edit writer, 1 << 50, usual_count_width)
  put_once(edit writer, 2, usual_limit_width)
  expect read(seal(writer.finish()), 1 << 50) fails :damaged
}

// Someone who forges a trial can give it a right checksum, so the reader can't rely on that.
test "a forged trial is refused, or is in order and within the limit" (changes: List<(u8, u8)>) {
  samples = List.filled_by(30, i => Sample { time: i * 400_000, x: i32(i * i), y: i32(i / 2) })
  reaches = [Reach.rounded(900_000.0, 2_000_000.0, 9.0, 1.0) else panic("it's in range")].list()
  plan = Plan { reaches, momentum: :coast }
  bytes = write(samples, Tolerance { error_limit: 2, regions: [] }, _ => plan)

  var body = copy bytes[1..bytes.size - checksum_size]
  for (at, byte) in changes { body[Int(at) % body.size] = byte }
  trial = read(seal(body), 40) catch _ { return }
  expect trial.samples.size <= 40 and trial.samples.map(sample => sample.time).is_sorted()
}
