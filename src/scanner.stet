// Reads the coordinates in a map file with vector instructions. It first finds the breaks, which
// are the bytes that can't be inside a number or an ASCII name, and then converts 16 numbers at
// once.
import masks { Lane16, bitmask_x16, bitmask_x64, clear_first_set_bit, first_set_bit }
import cpu/simd512
import ./geometry { Coordinate, max_coordinate }
import ./lanes { Row, width }

pub const max_text = 1 << 31

inline fn is_break(byte: u8) -> Bool { (byte <= ' ') | (byte == ',') | (byte >= 127) }

// Lists the breaks' positions at the start of `found`, which grows as needed, and returns how many.
pub simd fn find_breaks(text: [u8], edit found: List<u32>) -> Size {
  require text.size <= max_text

  simd512.enable()
  var count: Size = 0, at: Size = 0
  while at + 64 <= text.size {
    if count + 64 > found.size { found.grow_by(4096, 0) }
    var breaks = bitmask_x64(k => is_break(text[at + k]))
    more = breaks.count_ones()
    edit room = found[count..count + 64]

    // Writing eight, even if there are fewer, saves a branch that's hard to predict.
    for k in 0..8 {
      room[k] = u32(at + first_set_bit(breaks))
      breaks = clear_first_set_bit(breaks)
    }

    for k in 8..more {
      room[k] = u32(at + first_set_bit(breaks))
      breaks = clear_first_set_bit(breaks)
    }

    count += more
    at += 64
  }

  found.grow_to(count + 64, 0)
  for last in at..text.size {
    found[count] = u32(last)
    count += Int(is_break(text[last]))
  }

  count
}

// The text of 16 numbers, each of which lies between two breaks.
pub type Numerals {
  opening: [u32; width] = [0; width],  // The break before it, and the next three bytes.
  upper: [u32; width] = [0; width],    // The four bytes before `lower`.
  lower: [u32; width] = [0; width],    // The four bytes before the break after it.
  reach: [u32; width] = [0; width],    // How far apart the breaks are.
}

pub inline fn Numerals.new() -> Numerals { Numerals {} }

// There have to be four bytes from the first break on, and eight before the second.
pub inline fn Numerals.put(edit self, lane: Lane16, text: [u8], before: u32, after: u32) {
  @opening[lane] = text.load_le32(before)
  ending = text[Int(after) - 8..after]
  @upper[lane] = ending.load_le32(0)
  @lower[lane] = ending.load_le32(4)
  @reach[lane] = after - before
}

// Returns the numbers, and a mask of those that follow the given break, are one to ten digits with
// perhaps a minus sign, and are on the grid.
pub inline fn Numerals.convert(self, separator: u8) -> (Row, u16) {
  var numbers: Row = [0; width], is_good = [u32(0); width]
  for lane in 0..width {
    opening = @opening[lane]
    is_negative = (opening & 0xff00) == (u32('-') << 8)
    length = i32(min(@reach[lane], 16)) - if is_negative { i32(2) } else { i32(1) }
    unsigned = if is_negative { opening } else { opening <<% 8 }
    first_two = (unsigned ^ zeros) & 0xffff_0000
    top = if length <= 8 { 0 } else if length == 9 { first_two <<% 8 } else { first_two }
    upper = last_digits(@upper[lane], length - 4)
    lower = last_digits(@lower[lane], length)
    hundred_millions = ((top >> 16) & 0xff) * 10 + (top >> 24)
    size = (hundred_millions *% 10_000 +% value(upper)) *% 10_000 +% value(lower)
    is_number = ((opening & 0xff) == u32(separator))
      & (1 <= length)
      & (length <= 10)
      & ((past_nine(top) | past_nine(upper) | past_nine(lower)) == 0)
    is_on_grid = (hundred_millions <= 10) & (size <= max_coordinate)
    is_good[lane] = if is_number & is_on_grid { 1 } else { 0 }
    kept = i32(if size <= max_coordinate { size } else { 0 })
    numbers[lane] = if is_negative { -kept } else { kept }
  }

  (numbers, bitmask_x16(lane => is_good[lane] != 0))
}

// These work on four digits at once, with one in each byte of a word, and the first in the lowest.

const zeros: u32 = 0x3030_3030

// Turns the last `count` characters into digits, and the others into zeros.
inline fn last_digits(characters: u32, count: i32) -> u32 {
  require -8 <= count <= 16

  dropped = 8 * (4 - min(max(count, 1), 4))
  if count <= 0 { 0 } else { (characters ^ zeros) & (u32.max_value() <<% Int(dropped)) }
}

// Isn't 0 if a byte is from 10 to 127.
inline fn past_nine(digits: u32) -> u32 { (digits +% 0x7676_7676) & 0x8080_8080 }

// Each product adds ten or a hundred times a part to the next, and the rest of it is thrown away.
inline fn value(digits: u32) -> u32 {
  pairs = ((digits *% 0x0a01) >> 8) & 0x00ff_00ff
  (pairs *% 0x0064_0001) >> 16
}
