import reach_coder { Movement, Sample, decode, encode }

fn smooth(phase: F64) -> F64 {
  u = phase.clamp(0.0, 1.0)
  10.0 * u.powi(3) - 15.0 * u.powi(4) + 6.0 * u.powi(5)
}

fn whole(value: F64) -> i32 { i32(value.round().to_int() else panic("it's finite")) }

fn at_60_hz(i: Int, x: F64, y: F64) -> Sample {
  Sample { time: i * 16_667, x: whole(x), y: whole(y) }
}

fn listed_for(samples: [Sample]) -> List<Movement> { decode(encode(samples, 2, [])).movements }

test "a stroke to the right that speeds up faster than it slows down has no movement to the left" {
  samples = List.filled_by(69, i => {
    at_60_hz(i, 100.0 + 800.0 * smooth((F64(max(i - 10, 0)) / 48.0).pow(0.8)), 300.0)
  })

  expect samples[11..16].map(sample => sample.x) == [101, 103, 109, 117, 127]
  found = listed_for(samples)
  expect found.filter(movement => movement.across < 0).map(movement => movement.across) == []
  expect found.size >= 1
}

test "a real change of mind is listed as its two movements" {
  found = listed_for(List.filled_by(80, i => {
    (a, b) = (smooth(F64(i - 12) / 30.0), smooth(F64(i - 33) / 36.0))
    at_60_hz(i, 960.0 - 300.0 * a + 900.0 * b, 1000.0 - 400.0 * a - 200.0 * b)
  }))

  expect found.size == 2
  for i, (across, down) in [(-300, -400), (900, -200)] {
    expect F64(found[i].across - across).hypot(F64(found[i].down - down)) <= 10.0
  }
}
