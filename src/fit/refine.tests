import ./helpers { motion_of }

const first = Draft { middle: 600.0, duration: 500.0, across: -80.0, down: -90.0 }
const second = Draft { middle: 850.0, duration: 600.0, across: 200.0, down: -40.0 }

fn refined(guesses: [Draft], take motion: Motion) -> (List<Draft>, Motion) {
  var group = copy guesses, left = take motion
  for draft in group { left.subtract(draft) }
  refine(edit group, edit left)
  (group, left)
}

fn squared_error(left: Motion) -> F32 { dot(left.across, left.across) + dot(left.down, left.down) }

test "two overlapping reaches are recovered from rough guesses" {
  guesses = [
    Draft { middle: 540.0, duration: 370.0, across: -50.0, down: -60.0 },
    Draft { middle: 930.0, duration: 620.0, across: 160.0, down: -60.0 },
  ]

  (group, left) = refined(guesses, motion_of([first, second]))
  expect squared_error(left) < 0.05
  for i, truth in [first, second] {
    expect (group[i].middle - truth.middle).abs() < 2.0
    expect (group[i].duration - truth.duration).abs() < 4.0
    expect (group[i].across - truth.across).abs() < 1.5 and (group[i].down - truth.down).abs() < 1.5
  }
}

test "identical guesses, and one that's outside the motion, do no harm" {
  outside = Draft { ..first, middle: 9000.0 }
  (_, left) = refined([first, first, outside], motion_of([first]))
  expect squared_error(left) < 0.05
}

test "a system is solved, and a singular one isn't" {
  zeros = [F32(0); max_unknowns]
  var system = System { size: 2, matrix: [zeros; max_unknowns], goal: zeros }
  (system.matrix[0][0], system.matrix[1][0], system.matrix[1][1]) = (4.0, 2.0, 3.0)
  (system.goal[0], system.goal[1]) = (2.0, -1.0)
  x = solve(system, 0.0) else panic("it has a solution")
  expect (x[0] - 1.0).abs() < 1e-4 and (x[1] + 1.0).abs() < 1e-4

  system.matrix[1][1] = 0.5
  expect solve(system, 0.0) is none
}
