// Codes whole numbers as choices. A number is its bit width, in unary and at odds that are learned,
// and then its bits below the top one (an adaptive Elias gamma code).

import ./range_coder { Malformed, Odds, Reader, Sink }

part layout/numbers

pub type Width = Int where 0 <= it <= 64

// Greater widths share the last odds.
const learned_widths = 8

// The odds that a number is wider than each width, given that it's at least that wide.
pub type Magnitudes { is_wider: [Odds; learned_widths] }

pub fn Magnitudes.new(percent_wider: Int = 50) -> Magnitudes {
  require 1 <= percent_wider <= 99

  Magnitudes { is_wider: [Odds(percent_wider); learned_widths] }
}

// The lowest `raw_width` bits are taken to be noise, which suits a number that's about that wide.
pub inline fn Magnitudes.put(edit self, edit sink: any Sink, value: u64, raw_width: Width = 0) {
  require raw_width < 64
  claim sink.symbols() == old sink.symbols() + (old self).symbols(value, raw_width)
  claim self == (old self).after(value, raw_width)

  high = value >> raw_width
  width = high.bit_width()
  for passed in 0..width + 1 {
    invariant sink.symbols() + @unary(passed, width)
      == old sink.symbols() + (old self).unary(0, width)
    invariant @after_unary(passed, width) == (old self).after_unary(0, width)

    sink.put(edit @is_wider[min(passed, learned_widths - 1)], passed < width)
  }

  proof widths_add_up(value, raw_width)
  put_bits(edit sink, value, max(value.bit_width() - 1, raw_width))
}

pub fn Magnitudes.get(edit self, edit reader: Reader, raw_width: Width = 0) -> u64 fails Malformed {
  require raw_width < 64
  spec start = (old reader).cursor()

  claim every sent: u64 {
    if start.reads((old self).symbols(sent, raw_width)) {
      succeeds
        and result == sent
        and self == (old self).after(sent, raw_width)
        and reader.cursor() == start.after((old self).symbols(sent, raw_width))
    }
  }

  prove every sent: u64 { is_split(sent, raw_width) } by { top_bit_is_implied(sent, raw_width) }

  var width = 0
  loop {
    invariant 0 <= width <= 64 - raw_width
    invariant every sent: Width {
      if sent + raw_width <= 64 and start.reads((old self).unary(0, sent)) {
        width <= sent
          and reader.cursor().reads(@unary(width, sent))
          and reader.cursor().after(@unary(width, sent)) == start.after((old self).unary(0, sent))
          and @after_unary(width, sent) == (old self).after_unary(0, sent)
      }
    }

    if not reader.get(edit @is_wider[min(width, learned_widths - 1)]) { break }
    if width + raw_width >= 64 { fail Malformed {} }
    width += 1
  }

  if width == 0 { return get_bits(edit reader, raw_width) }
  low_width = width - 1 + raw_width
  (u64(1) << low_width) | get_bits(edit reader, low_width)
}

pub inline fn put_bits(edit sink: any Sink, value: u64, width: Width) {
  claim sink.symbols() == old sink.symbols() + bit_symbols(value, width)

  sink.put_raw(value, min(width, 16))
  var done = 16
  while done < width {
    invariant sink.symbols() + bits_from(done, value, width)
      == old sink.symbols() + bit_symbols(value, width)

    sink.put_raw(value >> done, min(width - done, 16))
    done += 16
  }
}

pub fn get_bits(edit reader: Reader, width: Width) -> u64 fails Malformed {
  spec start = (old reader).cursor()

  claim if succeeds { result < 1 << width }
  claim every sent: u64 {
    if start.reads(bit_symbols(sent, width)) {
      succeeds
        and result == low_bits(sent, width)
        and reader.cursor() == start.after(bit_symbols(sent, width))
    }
  }

  if width == 0 { return 0 }
  var value = reader.get_raw(min(width, 16)), done = 16
  while done < width {
    invariant done >= 16 and value < 1 << min(done, width)
    invariant every sent: u64 {
      if start.reads(bit_symbols(sent, width)) {
        value == low_bits(sent, min(done, width))
          and reader.cursor().reads(bits_from(done, sent, width))
          and reader.cursor().after(bits_from(done, sent, width))
            == start.after(bit_symbols(sent, width))
      }
    }

    size = min(width - done, 16)
    chunk = reader.get_raw(size)
    prove every sent: u64 {
      if Int(chunk) == Int(sent >> done) % (1 << size) {
        (low_bits(sent, done) | (chunk <<% done)) == low_bits(sent, done + size)
      }
    } by {
      chunks_add_up(sent, done, size)
    }

    value |= chunk <<% done
    done += 16
  }

  value
}

// For a number that comes once, so that there's nothing to learn from. One that's up to
// `usual_width` bits wide takes one bit more than that.
pub fn put_once(edit sink: any Sink, value: u64, usual_width: Width) {
  require usual_width < 64
  claim sink.symbols() == old sink.symbols() + once_symbols(value, usual_width)

  var magnitudes = Magnitudes()
  magnitudes.put(edit sink, value, usual_width)
}

pub fn get_once(edit reader: Reader, usual_width: Width) -> u64 fails Malformed {
  require usual_width < 64
  spec start = (old reader).cursor()

  claim every sent: u64 {
    if start.reads(once_symbols(sent, usual_width)) {
      succeeds
        and result == sent
        and reader.cursor() == start.after(once_symbols(sent, usual_width))
    }
  }

  var magnitudes = Magnitudes()
  magnitudes.get(edit reader, usual_width)
}
