// The symbols that stand for a number.

part of numbers

import ../range_coder { Symbol, choice_symbol, raw_symbol }

pub spec fn Magnitudes.symbols(self, value: u64, raw_width: Width) -> [Symbol] {
  require raw_width < 64

  width = width_above(value, raw_width)
  @unary(0, width) + bit_symbols(value, max(width - 1, 0) + raw_width)
}

// The odds once they've learned from a number.
pub spec fn Magnitudes.after(self, value: u64, raw_width: Width) -> Magnitudes {
  require raw_width < 64

  @after_unary(0, width_above(value, raw_width))
}

pub spec fn once_symbols(value: u64, usual_width: Width) -> [Symbol] {
  require usual_width < 64

  Magnitudes().symbols(value, usual_width)
}

pub spec fn bit_symbols(value: u64, width: Width) -> [Symbol] {
  raw_symbol(min(width, 16), value) + bits_from(16, value, width)
}

spec fn width_above(value: u64, raw_width: Width) -> Int {
  require raw_width < 64
  claim 0 <= result <= 64 - raw_width

  (value >> raw_width).bit_width()
}

spec fn Magnitudes.unary(self, passed: Int, width: Int) -> [Symbol] {
  require passed >= 0
  decreases max(width + 1 - passed, 0)

  if passed > width { return [] }
  choice_symbol(@is_wider[min(passed, learned_widths - 1)], passed < width)
    + @after_choice(passed, passed < width).unary(passed + 1, width)
}

spec fn Magnitudes.after_unary(self, passed: Int, width: Int) -> Magnitudes {
  require passed >= 0
  decreases max(width + 1 - passed, 0)

  if passed > width { return self }
  @after_choice(passed, passed < width).after_unary(passed + 1, width)
}

spec fn Magnitudes.after_choice(self, passed: Int, choice: Bool) -> Magnitudes {
  require passed >= 0

  var next = self
  slot = min(passed, learned_widths - 1)
  next.is_wider[slot] = @is_wider[slot].after(choice)
  next
}

spec fn bits_from(done: Int, value: u64, width: Width) -> [Symbol] {
  require done >= 0
  decreases max(width - done, 0)

  if done >= width { return [] }
  raw_symbol(min(width - done, 16), value >> done) + bits_from(done + 16, value, width)
}

pub spec fn low_bits(value: u64, width: Width) -> u64 {
  if width == 64 { value } else { value & ((u64(1) << width) - 1) }
}

proof fn chunks_add_up(value: u64, done: Width, size: Width) {
  require done < 64, size <= 16, done + size <= 64
  claim every chunk: u64 {
    if Int(chunk) == Int(value >> done) % (1 << size) {
      (low_bits(value, done) | (chunk <<% done)) == low_bits(value, done + size)
    }
  }

  prove (low_bits(value, done) | (low_bits(value >> done, size) <<% done))
    == low_bits(value, done + size) by bits
}

// Whether a number is given by its width and the bits below its top one.
spec fn is_split(value: u64, raw_width: Width) -> Bool {
  require raw_width < 64

  width = width_above(value, raw_width)
  if width == 0 { return low_bits(value, raw_width) == value }
  ((u64(1) << (width - 1 + raw_width)) | low_bits(value, width - 1 + raw_width)) == value
}

proof fn top_bit_is_implied(value: u64, raw_width: Width) {
  require raw_width < 64
  claim is_split(value, raw_width)
}

proof fn widths_add_up(value: u64, raw_width: Width) {
  require raw_width < 64
  claim width_above(value, raw_width) == max(value.bit_width() - raw_width, 0) by bits
}
