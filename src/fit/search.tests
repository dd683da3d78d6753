import ./helpers { motion_of }

const large = Draft { middle: 500.0, duration: 400.0, across: 100.0, down: -50.0 }
const small = Draft { middle: 1500.0, duration: 200.0, across: 0.0, down: 20.0 }

test "the larger stroke is found first, and the other once that's given up" {
  motion = motion_of([large, small])
  var search = Search(motion)
  first = search.best(motion) else panic("there's a stroke")
  expect (first.middle - 500.0).abs() < 50.0 and (first.across - 100.0).abs() < 15.0

  search.give_up_near(first)
  second = search.best(motion) else panic("there's a stroke")
  expect (second.middle - 1500.0).abs() < 30.0 and (second.down - 20.0).abs() < 3.0
}

test "nothing is found in a pointer that's still" {
  expect Search(motion_of([])).best(motion_of([])) is none
}

test "the shortest probes reach the end of the longest segment" {
  expect F64(max_places) * F64(durations[0] / probes_per_duration) > longest_span / 1000.0
  expect durations.is_sorted()
}
