import ../tests/helpers { along_x }

// Every pair of traces of five samples, where each sample of the second is within 1 of the first's.
test "turns are found to be kept as they are by trying every larger size" {
  set_time_limit(120s)
  size = u16(each(1, 2))
  for shape in 0..4.pow(5) {
    xs = List.filled_by(5, i => shape / 4.pow(i) % 4)
    samples = along_x(xs)
    for change in 0..3.pow(5) {
      shifts = List.filled_by(5, i => change / 3.pow(i) % 3 - 1)
      moved = along_x(List.filled_by(5, i => xs[i] + shifts[i]))
      var is_same = true
      for larger in size..6 {
        found = turns(samples, larger)
        is_same = is_same
          and turns(moved, larger) == found
          and found.all(turn => moved[turn.sample] == samples[turn.sample])
      }

      expect are_kept(samples, moved, size) == is_same
    }
  }
}
