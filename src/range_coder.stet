// A binary range coder, which spends a fraction of a bit on a choice that was likely.
//
// The coder holds an interval in a 40-bit window. Each choice narrows it, and a byte leaves the
// window whenever the interval is narrower than 2^32. A stream of n bits takes ceil(n / 8) bytes.

part layout/range_coder

const window = 1 << 40
const least_range = 1 << 32

// The writer leaves out the last four bytes, which it has arranged to be zeros.
const omitted_bytes = 4

// The coder works with chances out of 4096, and Odds keeps four more bits to learn with.
const chance_bits = 12
const least_chance = 128
const certain = 1 << 16

// After this many choices, Odds stops slowing down, so that it can follow a change.
const max_evidence = 40

// Each bit counts as this many in a Meter.
pub const bit_cost = 1 << 16

// The bytes weren't written by this package's encoder.
pub data Malformed {}

type Chance = u16 where least_chance <= it <= certain - least_chance
type Evidence = u16 where 2 <= it <= max_evidence

// The chance, out of 65536, that a kind of choice is true. It learns from each one.
pub type Odds { chance: Chance, evidence: Evidence }

// `evidence` is how many choices the guess is worth.
pub fn Odds.new(percent: Int, evidence: Evidence = 4) -> Odds {
  require 1 <= percent <= 99

  Odds { chance: u16(percent * certain / 100), evidence }
}

const learning_rates: List<u16> = List.filled_by(max_evidence + 1, n => u16(65535 / (n + 1)))

pub inline fn Odds.after(self, choice: Bool) -> Odds {
  target = if choice { certain } else { 0 }
  moved = Int(@chance) + (((target - @chance) * learning_rates[@evidence]) >> 16)
  Odds {
    chance: u16(moved.clamp(least_chance, certain - least_chance)),
    evidence: min(@evidence + 1, max_evidence),
  }
}

inline fn Odds.coded_chance(self) -> Int { Int(@chance) >> (16 - chance_bits) }

pub type RawWidth = Int where 0 <= it <= 16

// Where choices go: to a Writer, or to a Meter that only adds up what they'd cost.
pub trait Sink {
  // All that it has been given.
  spec symbols(self) -> [Symbol]

  put(edit self, edit odds: Odds, choice: Bool)
    claim @symbols() == old @symbols() + choice_symbol(old odds, choice)
    claim odds == (old odds).after(choice)

  // Puts the low bits of a value, each at even odds.
  put_raw(edit self, value: u64, width: RawWidth)
    claim @symbols() == old @symbols() + raw_symbol(width, value)
}

pub type Writer {
  bytes: List<u8> = [],
  low: Int where 0 <= it < window = 0,
  range: Int where least_range <= it <= window = window,
  given: ProofOnly<List<Symbol>> = proof_only([]),
}
  claim interval_of(@bytes, @low, @range) == whole().after(@given)

  // A carry never runs off the front.
  claim big_endian(@bytes) * window + @low + @range <= pow256(@bytes.size) * window

pub fn Writer.new() -> Writer { Writer {} }

pub Writer is Sink {
  spec fn symbols(self) -> [Symbol] { @given }

  fn put(edit self, edit odds: Odds, choice: Bool) {
    split = (@range >> chance_bits) * odds.coded_chance()
    symbol: ProofOnly<Symbol> = proof_only(Symbol.choice(odds, choice))
    if choice { @narrow(0, split, symbol) } else { @narrow(split, @range - split, symbol) }
    odds = odds.after(choice)
  }

  fn put_raw(edit self, value: u64, width: RawWidth) {
    part = @range >> width
    @narrow(part * Int(value & ((u64(1) << width) - 1)), part, proof_only(Symbol.raw(width, value)))
  }
}

fn Writer.narrow(edit self, skipped: Int, first_range: Int, symbol: ProofOnly<Symbol>) {
  require 0 <= skipped <= window, 0 < first_range <= window
  proved require skipped == skipped_by(symbol, @range), first_range == kept_by(symbol, @range)
  claim @given == old @given + [symbol]

  spec goal = interval_of(@bytes, @low, @range).part(skipped, first_range).widened()
  var low = @low + skipped, range = first_range
  if low >= window {
    carry(edit @bytes)
    low -= window
  }

  while range < least_range {
    invariant 0 <= low < window and 0 < range <= window
    invariant interval_of(@bytes, low, range).widened() == goal
    invariant big_endian(@bytes) * window + low + range <= pow256(@bytes.size) * window
    decreases window - range

    @bytes.push(u8(low >> 32))
    low = (low & (least_range - 1)) << 8
    range <<= 8
  }

  (@low, @range) = (low, range)
  @given = proof_only(@given + [symbol])
}

fn carry(edit bytes: [u8]) {
  proved require big_endian(bytes) + 1 < pow256(bytes.size)
  claim big_endian(bytes) == big_endian(old bytes) + 1

  for i in reverse 0..bytes.size {
    // The bytes that are done were all 255, and are now 0.
    invariant every k in 0..bytes.size {
      if k < i { bytes[k] == (old bytes)[k] } else { bytes[k] == 0 and (old bytes)[k] == 255 }
    }

    bytes[i] = bytes[i] +% 1
    if bytes[i] != 0 {
      proof carried(old bytes, bytes, i)
      return
    }
  }

  proof all_ones(old bytes)
}

pub fn Writer.finish(take self) -> List<u8> {
  claim result.size > 0 and spells(result, @symbols())

  var bytes = take @bytes

  // The interval is wide enough to hold a multiple of 2^32, which takes only one more byte.
  last = @low.ceil_div(least_range)
  if last == 256 { carry(edit bytes) }
  bytes.push(u8(last % 256))
  proof spells_big_endian(bytes, bytes.size)

  bytes
}

// A Meter stops here, at 8 TB. That can only understate what a reach saves.
pub const max_cost = 1 << 62

pub type Cost = Int where 0 <= it <= max_cost

pub type Meter { pub readonly cost: Cost = 0, given: ProofOnly<List<Symbol>> = proof_only([]) }
  claim @cost == min(cost_in(@given), max_cost)

pub fn Meter.new() -> Meter { Meter {} }

const chance_costs: List<u32> = List.filled_by(1 << chance_bits, chance => cost_of(max(chance, 1)))

// This only runs in the build.
fn cost_of(chance: Int) -> u32 {
  bits = F64(chance_bits) - F64(chance).log2()
  u32(
    (bits * F64(bit_cost)).round().to_int(0, chance_bits * bit_cost)
      else panic("a chance is positive")
  )
}

pub Meter is Sink {
  spec fn symbols(self) -> [Symbol] { @given }

  inline fn put(edit self, edit odds: Odds, choice: Bool) {
    chance = odds.coded_chance()
    cost = chance_costs[if choice { chance } else { (1 << chance_bits) - chance }]
    @cost = min(@cost + cost, max_cost)
    @given = proof_only(@given + choice_symbol(odds, choice))
    odds = odds.after(choice)
  }

  inline fn put_raw(edit self, value: u64, width: RawWidth) {
    @cost = min(@cost + width * bit_cost, max_cost)
    @given = proof_only(@given + raw_symbol(width, value))
  }
}

// `code` is how far into the interval the stream's value lies.
pub type Reader { bytes: [u8], position: Size, code: Int, range: Int }
  where 0 <= code < range <= window and range >= least_range

pub fn Reader.new(bytes: [u8]) -> Reader fails Malformed {
  claim if bytes.size > 0 { succeeds and result.cursor() == start_of(bytes) }

  var code = 0
  for position in 0..5 { code = code * 256 + byte_at(bytes, position) }

  Reader { bytes, position: 5, code, range: window }
}

fn byte_at(bytes: [u8], position: Size) -> u8 fails Malformed {
  if position < bytes.size { return bytes[position] }
  if position - bytes.size >= omitted_bytes { fail Malformed {} }
  0
}

pub inline fn Reader.get(edit self, edit odds: Odds) -> Bool fails Malformed {
  spec start = (old self).cursor()

  claim every sent: Bool {
    if start.reads(choice_symbol(old odds, sent)) {
      succeeds
        and result == sent
        and odds == (old odds).after(sent)
        and @cursor() == start.after(choice_symbol(old odds, sent))
    }
  }

  prove every sent: Bool {
    if start.reads(choice_symbol(odds, sent)) { @is_in(Symbol.choice(odds, sent)) }
  } by {
    reads_one(self, Symbol.choice(odds, sent))
  }

  split = (@range >> chance_bits) * odds.coded_chance()
  choice = @code < split
  if choice { @narrow(@code, split) } else { @narrow(@code - split, @range - split) }
  odds = odds.after(choice)
  choice
}

pub fn Reader.get_raw(edit self, width: RawWidth) -> u64 fails Malformed {
  spec start = (old self).cursor()

  claim if succeeds { Int(result) < 1 << width }
  claim every sent: u64 {
    if start.reads(raw_symbol(width, sent)) {
      succeeds
        and Int(result) == Int(sent) % (1 << width)
        and @cursor() == start.after(raw_symbol(width, sent))
    }
  }

  prove every sent: u64 {
    if start.reads(raw_symbol(width, sent)) { @is_in(Symbol.raw(width, sent)) }
  } by {
    reads_one(self, Symbol.raw(width, sent))
  }

  part = @range >> width
  value = @code / part
  if value >= 1 << width { fail Malformed {} }
  @narrow(@code % part, part)
  u64(value)
}

inline fn Reader.narrow(edit self, first_code: Int, first_range: Int) fails Malformed {
  require 0 <= first_code < first_range <= window
  spec goal = interval_at(old @bytes, old @position, first_code, first_range).widened()

  claim if goal.size <= (old @bytes).size + omitted_bytes {
    succeeds and @cursor() == Cursor { bytes: old @bytes, interval: goal }
  }

  var code = first_code, range = first_range, position = @position
  while range < least_range {
    decreases window - range

    code = code * 256 + byte_at(@bytes, position)
    range *= 256
    position += 1
  }

  self = Reader { bytes: @bytes, position, code, range }
}

pub fn Reader.is_finished(self) -> Bool {
  claim result == @cursor().is_at_end()

  @position - omitted_bytes == @bytes.size
}
