import ../tests/helpers { along_x }

test "a rest is one stay, which has the click of any of its samples" {
  var samples = along_x([1, 2, 2, 2, 1])
  samples[2].is_click = true
  expect stays_of(samples).map(stay => (stay.sample, stay.has_click))
    == [(0, false), (1, true), (4, false)]
}
