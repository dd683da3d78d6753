// Lemmas about straight-line distances, in whole numbers.

import ./promises { is_no_longer }

// The triangle inequality.
pub proof fn lengths_add(x1: Int, y1: Int, a: Int, x2: Int, y2: Int, b: Int) {
  claim if a >= 0 and b >= 0 and is_no_longer(x1, y1, a) and is_no_longer(x2, y2, b) {
    is_no_longer(x1 + x2, y1 + y2, a + b)
  }

  if a >= 0 and b >= 0 and is_no_longer(x1, y1, a) and is_no_longer(x2, y2, b) {
    spec dot = x1 * x2 + y1 * y2
    spec cross = x1 * y2 - y1 * x2

    // Lagrange's identity, which shows that the dot product is at most the product of the lengths.
    prove dot * dot + cross * cross == (x1 * x1 + y1 * y1) * (x2 * x2 + y2 * y2)
    products_grow(x1 * x1 + y1 * y1, a * a, x2 * x2 + y2 * y2, b * b)

    // A square is never negative. The prover's search for that is slow.
    prove cross * cross >= 0
    squares_grow(a * b + 1, dot)
  }
}

proof fn products_grow(a: Int, larger_a: Int, b: Int, larger_b: Int) {
  claim if 0 <= a <= larger_a and 0 <= b <= larger_b { a * b <= larger_a * larger_b }
}

proof fn squares_grow(a: Int, larger: Int) {
  claim if 0 <= a <= larger { a * a <= larger * larger }
}

pub proof fn sides_are_shorter(across: Int, down: Int, length: Int) {
  claim if length >= 0 and is_no_longer(across, down, length) {
    -length <= across <= length and -length <= down <= length
  }
}

pub proof fn nearer_is_shorter(x1: Int, y1: Int, x2: Int, y2: Int, length: Int) {
  claim if x1.abs() <= x2.abs() and y1.abs() <= y2.abs() and is_no_longer(x2, y2, length) {
    is_no_longer(x1, y1, length)
  }
}
