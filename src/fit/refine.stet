// Adjusts a few overlapping reaches together, by damped least squares (Levenberg-Marquardt).

import ./motion { Draft, Motion, dot, phase_at, share_at }

pub const max_group = 5

const max_rounds = 8

// It stops once a round removes less than this share of the squared error.
const least_progress = 0.03

// How far a reach may spread past the group's span and still have its error counted.
const margin = 150.0

const shortest = 50.0
const longest = 4000.0

// Two huge reaches that nearly cancel can fit a wiggle, but nobody made them. This small charge on
// each squared distance makes them rarer, but doesn't rule them out. witness.stet is what turns
// down a reach that goes where the pointer didn't.
const distance_charge = 0.00002

// The unknowns of a reach are its two distances, its middle (in durations) and the logarithm of its
// duration. It has a column for its shape, and one for the shape's slope by each of the last two.
const max_unknowns = 4 * max_group
const max_columns = 3 * max_group

type Vector = [F32; max_unknowns]

// The normal equations. Only the lower triangle is filled in.
data System {
  size: Int where 0 <= it <= max_unknowns,
  matrix: [Vector; max_unknowns],
  goal: Vector,
}

// `left` is the motion that all the reaches leave unexplained, and is kept up to date.
pub fn refine(edit group: List<Draft>, edit left: Motion) {
  require 1 <= group.size <= max_group
  claim group.size == old group.size, left.across.size == old left.across.size

  for draft in group { left.subtract(draft, -1.0) }

  var window = Window(group, left), damping = F32(0.003)
  var error = window.evaluate(group), system = window.linearize(group)
  for round in 0..max_rounds {
    change = solve(system, damping) else {
      damping *= 10.0
      continue
    }

    moved = List.filled_by(group.size, i => apply(group[i], change[4 * i..4 * i + 4]))
    moved_error = window.evaluate(moved)
    if moved_error < error {
      is_settled = moved_error > (1.0 - least_progress) * error
      (group, error, damping) = (moved, moved_error, damping / 4.0)
      if is_settled or round == max_rounds - 1 { break }
      system = window.linearize(group)
    } else {
      damping *= 10.0
    }
  }

  for draft in group { left.subtract(draft) }
}

// The linear model only holds nearby, so a round changes the timing by a limited amount.
fn apply(draft: Draft, change: [F32]) -> Draft {
  require change.size == 4

  Draft {
    across: draft.across + change[0],
    down: draft.down + change[1],
    middle: draft.middle + draft.duration * change[2].clamp(-0.25, 0.25),
    duration: (draft.duration * (1.0 + change[3].clamp(-0.35, 0.5))).clamp(shortest, longest),
  }
}

// The part of the motion that a group has to explain, and the columns and errors of the drafts that
// were evaluated last.
type Window {
  times: List<F32>,
  across: List<F32>,
  down: List<F32>,
  error_across: List<F32>,
  error_down: List<F32>,
  columns: List<F32>,
}
  where times.size == across.size + 1
    and down.size == across.size
    and error_across.size == across.size
    and error_down.size == across.size

fn Window.new(group: [Draft], motion: Motion) -> Window {
  require group.size <= max_group
  claim result.columns.size == 3 * group.size * result.across.size

  var from = F32.infinity(), to = -F32.infinity()
  for draft in group {
    (from, to) = (min(from, draft.start()), max(to, draft.end()))
  }

  span = motion.span(from - margin, to + margin)
  size = span.end - span.first
  Window {
    times: copy motion.times[span.first..span.end + 1],
    across: copy motion.across[span.first..span.end],
    down: copy motion.down[span.first..span.end],
    error_across: List.filled(size, F32(0)),
    error_down: List.filled(size, F32(0)),
    columns: List.filled(3 * group.size * size, F32(0)),
  }
}

inline fn Window.column(self, index: Int) -> [F32] {
  @columns[index * @across.size..(index + 1) * @across.size]
}

inline fn speed_at(u: F32) -> F32 { 30.0 * (u * (1.0 - u)) * (u * (1.0 - u)) }

// Returns the squared error.
simd fn Window.evaluate(edit self, group: [Draft]) -> F32 {
  require @columns.size == 3 * group.size * @across.size

  size = @across.size
  @error_across.copy_from(@across)
  @error_down.copy_from(@down)

  var charge = F32(0)
  for index, draft in group {
    edit columns = @columns[3 * index * size..3 * (index + 1) * size]
    trace_draft(draft, @times, edit columns, edit @error_across, edit @error_down)
    charge += distance_charge * (draft.across * draft.across + draft.down * draft.down)
  }

  charge + dot(@error_across, @error_across) + dot(@error_down, @error_down)
}

// Fills in a draft's three columns, and takes its displacements out of the errors.
inline fn trace_draft(
  draft: Draft,
  times: [F32],
  edit columns: [F32],
  edit across: [F32],
  edit down: [F32],
) {
  require times.size == across.size + 1, down.size == across.size, columns.size == 3 * across.size

  size = across.size
  (start, rate) = (draft.start(), 1.0 / draft.duration)
  for i in 0..size {
    from = phase_at(times[i], start, rate)
    to = phase_at(times[i + 1], start, rate)
    share = share_at(to) - share_at(from)
    columns[i] = share
    columns[size + i] = speed_at(from) - speed_at(to)
    columns[2 * size + i] = speed_at(from) * (from - 0.5) - speed_at(to) * (to - 0.5)
    across[i] -= draft.across * share
    down[i] -= draft.down * share
  }
}

// Each unknown moves the pointer along one direction by one column. So an entry of the matrix is
// the product of two columns times that of two directions, and x and y share the work.
simd fn Window.linearize(self, group: [Draft]) -> System {
  require group.size <= max_group, @columns.size == 3 * group.size * @across.size

  var products = [[F32(0); max_columns]; max_columns]
  var pull_across = [F32(0); max_columns], pull_down = [F32(0); max_columns]
  for i in 0..3 * group.size {
    pull_across[i] = dot(@column(i), @error_across)
    pull_down[i] = dot(@column(i), @error_down)
    for j in 0..=i { products[i][j] = dot(@column(i), @column(j)) }
  }

  var column = [0; max_unknowns], across = [F32(0); max_unknowns], down = [F32(0); max_unknowns]
  for i, draft in group {
    column[4 * i..4 * i + 4].copy_from([3 * i, 3 * i, 3 * i + 1, 3 * i + 2])
    across[4 * i..4 * i + 4].copy_from([1.0, 0.0, draft.across, draft.across])
    down[4 * i..4 * i + 4].copy_from([0.0, 1.0, draft.down, draft.down])
  }

  zeros = [F32(0); max_unknowns]
  var system = System { size: 4 * group.size, matrix: [zeros; max_unknowns], goal: zeros }
  for i in 0..system.size {
    system.goal[i] = across[i] * pull_across[column[i]] + down[i] * pull_down[column[i]]
    for j in 0..=i {
      system.matrix[i][j] =
        products[column[i]][column[j]] * (across[i] * across[j] + down[i] * down[j])
    }
  }

  for i, draft in group {
    for axis, distance in [draft.across, draft.down] {
      system.matrix[4 * i + axis][4 * i + axis] += distance_charge
      system.goal[4 * i + axis] -= distance_charge * distance
    }
  }

  system
}

// Solves by Cholesky's method. Returns none if rounding has left the matrix singular.
fn solve(system: System, damping: F32) -> Vector? {
  var lower = system.matrix, x = system.goal, inverse = [F32(0); max_unknowns]
  for i in 0..system.size {
    lower[i][i] = lower[i][i] * (1.0 + damping) + 1e-6
    for j in 0..=i {
      var sum = lower[i][j]
      for k in 0..j { sum -= lower[i][k] * lower[j][k] }
      if j < i {
        lower[i][j] = sum * inverse[j]
      } else if sum > 0.0 {
        inverse[i] = 1.0 / sum.sqrt()
      } else {
        return none
      }
    }

    for k in 0..i { x[i] -= lower[i][k] * x[k] }
    x[i] *= inverse[i]
  }

  for i in reverse 0..system.size {
    x[i] *= inverse[i]
    for k in 0..i { x[k] -= lower[i][k] * x[i] }
  }

  x
}
