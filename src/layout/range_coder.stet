// What it means for bytes to hold a list of symbols. Each symbol narrows an interval of numbers,
// and the bytes hold the list if the number that they spell is in the last interval.

part of range_coder

// One call of a Sink.
pub type Symbol = choice(Odds, Bool) | raw(RawWidth, u64)

// These two are lists of one, and opaque, so that a proof can find a symbol by what it stands for.
pub spec fn choice_symbol(odds: Odds, choice: Bool) -> [Symbol] {
  opaque
  [Symbol.choice(odds, choice)]
}

pub spec fn raw_symbol(width: RawWidth, value: u64) -> [Symbol] {
  opaque
  [Symbol.raw(width, value)]
}

// What a Meter adds up for these symbols, if it doesn't reach its limit.
pub spec fn cost_in(symbols: [Symbol]) -> Int {
  opaque
  symbols.sum(symbol => match symbol {
    :choice(odds, choice) => {
      chance = odds.coded_chance()
      Int(chance_costs[if choice { chance } else { (1 << chance_bits) - chance }])
    }
    :raw(width, _) => width * bit_cost
  })
}

// `low` is a number of `size` bytes, of which the window is the last five.
pub spec data Interval { size: Int, low: Int, range: Int }

spec fn whole() -> Interval { Interval { size: 5, low: 0, range: window } }

spec fn Interval.after(self, symbols: [Symbol]) -> Interval {
  last = symbols.last() else return self
  before = @after(symbols[..symbols.size - 1])
  if before.range < least_range { return before }
  before.part(skipped_by(last, before.range), kept_by(last, before.range)).widened()
}

spec fn skipped_by(symbol: Symbol, range: Int) -> Int {
  match symbol {
    :choice(odds, choice) => if choice { 0 } else { (range >> chance_bits) * odds.coded_chance() }
    :raw(width, value) => (range >> width) * (Int(value) % (1 << width))
  }
}

spec fn kept_by(symbol: Symbol, range: Int) -> Int {
  claim if range >= least_range {
    result > 0 and 0 <= skipped_by(symbol, range) <= range - result
  }

  match symbol {
    :choice(odds, choice) => {
      split = (range >> chance_bits) * odds.coded_chance()
      if choice { split } else { range - split }
    }
    :raw(width, _) => range >> width
  }
}

spec fn Interval.part(self, skipped: Int, range: Int) -> Interval {
  Interval { size: @size, low: @low + skipped, range }
}

spec fn Interval.widened(self) -> Interval {
  decreases max(least_range - @range, 0)
  claim result.size >= @size

  if @range <= 0 or @range >= least_range { return self }
  Interval { size: @size + 1, low: @low * 256, range: @range * 256 }.widened()
}

spec fn Interval.has(self, bytes: [u8]) -> Bool {
  @size <= bytes.size + omitted_bytes and @low <= number_in(bytes, @size) < @low + @range
}

// The number that the first bytes spell, with zeros after the last.
spec fn number_in(bytes: [u8], size: Int) -> Int {
  if size <= 0 { return 0 }
  number_in(bytes, size - 1) * 256 + if size <= bytes.size { Int(bytes[size - 1]) } else { 0 }
}

// How far a Reader has come.
pub spec data Cursor { bytes: [u8], interval: Interval }

pub spec fn start_of(bytes: [u8]) -> Cursor { Cursor { bytes, interval: whole() } }

// Whether these symbols come next.
pub spec fn Cursor.reads(self, symbols: [Symbol]) -> Bool {
  opaque
  @interval.after(symbols).has(@bytes)
}

pub spec fn Cursor.after(self, symbols: [Symbol]) -> Cursor {
  opaque
  Cursor { bytes: @bytes, interval: @interval.after(symbols) }
}

pub spec fn Cursor.is_at_end(self) -> Bool { @interval.size == @bytes.size + omitted_bytes }

// Whether the bytes hold these symbols and no more.
pub spec fn spells(bytes: [u8], symbols: [Symbol]) -> Bool {
  start_of(bytes).reads(symbols) and start_of(bytes).after(symbols).is_at_end()
}

pub spec fn Reader.cursor(self) -> Cursor {
  Cursor { bytes: @bytes, interval: interval_at(@bytes, @position, @code, @range) }
}

spec fn interval_at(bytes: [u8], position: Int, code: Int, range: Int) -> Interval {
  Interval { size: position, low: number_in(bytes, position) - code, range }
}

spec fn interval_of(written: [u8], low: Int, range: Int) -> Interval {
  Interval { size: written.size + 5, low: big_endian(written) * window + low, range }
}

pub proof fn costs_add_up(first: [Symbol], second: [Symbol]) {
  about cost_in(first + second)
  claim cost_in(first + second) == cost_in(first) + cost_in(second)
}

pub proof fn reads_nothing(cursor: Cursor) {
  about cursor.after([])
  claim cursor.after([]) == cursor
}

pub proof fn reads_in_turn(cursor: Cursor, first: [Symbol], second: [Symbol]) {
  about cursor.reads(first + second)
  claim cursor.reads(first + second) == (cursor.reads(first) and cursor.after(first).reads(second))
  claim cursor.after(first + second) == cursor.after(first).after(second)

  narrowing_nests(cursor.interval.after(first), second, cursor.bytes)
}

proof fn narrowing_nests(interval: Interval, symbols: [Symbol], bytes: [u8]) {
  claim if interval.after(symbols).has(bytes) { interval.has(bytes) }

  if symbols.last() is some(last) {
    narrowing_nests(interval, symbols[..symbols.size - 1], bytes)
  }
}

proof fn spells_big_endian(bytes: [u8], size: Int) {
  require 0 <= size <= bytes.size
  claim number_in(bytes, size) == big_endian(bytes[..size])

  if size > 0 { spells_big_endian(bytes, size - 1) }
}

proof fn carried(before: [u8], after: [u8], at: Int) {
  require 0 <= at < before.size, after.size == before.size
  require after[..at] == before[..at], after[at] == before[at] + 1
  require every k in at + 1..before.size { before[k] == 255 and after[k] == 0 }
  claim big_endian(after) == big_endian(before) + 1

  if at < before.size - 1 {
    carried(before[..before.size - 1], after[..after.size - 1], at)
  }
}

proof fn all_ones(bytes: [u8]) {
  require every byte in bytes { byte == 255 }
  claim big_endian(bytes) + 1 == pow256(bytes.size)
}

// Whether the reader is in the part of its interval that stands for a symbol, with bytes to go on.
spec fn Reader.is_in(self, symbol: Symbol) -> Bool {
  (code, range) = (@code - skipped_by(symbol, @range), kept_by(symbol, @range))
  goal = interval_at(@bytes, @position, code, range).widened()
  0 <= code < range
    and goal.size <= @bytes.size + omitted_bytes
    and @cursor().after([symbol]) == Cursor { bytes: @bytes, interval: goal }
}

proof fn reads_one(reader: Reader, symbol: Symbol) {
  claim if reader.cursor().reads([symbol]) { reader.is_in(symbol) }
}

pub proof fn no_bits_take_no_room(cursor: Cursor, value: u64) {
  about cursor.after(raw_symbol(0, value))
  claim cursor.after(raw_symbol(0, value)) == cursor
}
