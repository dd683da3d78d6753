// Codes whole numbers as choices. A number is its bit width, in unary and at odds that are learned,
// and then its bits below the top one (an adaptive Elias gamma code).

import ./range_coder { Malformed, Odds, Reader, Sink }

pub type Width = Int where 0 <= it <= 64

// Greater widths share the last odds.
const learned_widths = 8

// The odds that a number is wider than each width, given that it's at least that wide.
pub type Magnitudes { is_wider: [Odds; learned_widths] }

pub fn Magnitudes.new(percent_wider: Int = 50) -> Magnitudes {
  require 1 <= percent_wider <= 99

  Magnitudes { is_wider: [Odds(percent_wider); learned_widths] }
}

// The lowest `raw_width` bits are taken to be noise, which suits a number that's about that wide.
pub inline fn Magnitudes.put(edit self, edit sink: any Sink, value: u64, raw_width: Width = 0) {
  require raw_width < 64

  high = value >> raw_width
  width = high.bit_width()
  for passed in 0..=width {
    sink.put(edit @is_wider[min(passed, learned_widths - 1)], passed < width)
  }

  put_bits(edit sink, value, max(width - 1, 0) + raw_width)
}

pub fn Magnitudes.get(edit self, edit reader: Reader, raw_width: Width = 0) -> u64 fails Malformed {
  require raw_width < 64

  var width = 0
  while reader.get(edit @is_wider[min(width, learned_widths - 1)]) {
    if width + raw_width >= 64 { fail Malformed {} }
    width += 1
  }

  if width == 0 { return get_bits(edit reader, raw_width) }
  low_width = width - 1 + raw_width
  (u64(1) << low_width) | get_bits(edit reader, low_width)
}

pub inline fn put_bits(edit sink: any Sink, value: u64, width: Width) {
  sink.put_raw(value, min(width, 16))
  for done in 16..width by 16 { sink.put_raw(value >> done, min(width - done, 16)) }
}

pub fn get_bits(edit reader: Reader, width: Width) -> u64 fails Malformed {
  var value = u64(0)
  for done in 0..width by 16 { value |= reader.get_raw(min(width - done, 16)) <<% done }
  value
}

// For a number that comes once, so that there's nothing to learn from. One that's up to
// `usual_width` bits wide takes one bit more than that.
pub fn put_once(edit sink: any Sink, value: u64, usual_width: Width) {
  require usual_width < 64

  var magnitudes = Magnitudes()
  magnitudes.put(edit sink, value, usual_width)
}

pub fn get_once(edit reader: Reader, usual_width: Width) -> u64 fails Malformed {
  require usual_width < 64

  var magnitudes = Magnitudes()
  magnitudes.get(edit reader, usual_width)
}
