// Reads the coordinates in a map file with vector instructions. It first finds the breaks, which
// are the bytes that can't be inside a number or an ASCII name, and then converts 16 numbers at
// once.
//
// A row can run on past the words that are wanted. Those lanes hold anything, so sums in rows wrap,
// and a mask says which lanes to keep.
part proofs/scanner

import masks { bitmask_x16, bitmask_x64, clear_first_set_bit, first_set_bit }
import cpu/simd
import cpu/simd512
import ./bit_counts
import ./geometry { Coordinate, max_coordinate }
import ./lanes { Row, width }

// The sizes of text that it takes.
pub const min_text = 16
pub const max_text = 1 << 31

// The list of breaks is followed by this many spare ones, so that rows can be read up to its end.
pub const spare_breaks = 6 * width

pub inline fn is_break(byte: u8) -> Bool { (byte <= ' ') | (byte == ',') | (byte >= 127) }

// Where the word before a break starts.
pub spec fn word_start(breaks: [u32], number: Int) -> Int {
  if breaks.get(number - 1) is some(before) { before + 1 } else { 0 }
}

// Whether the first so many of the list are just the text's breaks, as far as `end`.
pub spec fn lists_breaks(text: [u8], end: Int, breaks: [u32], count: Int) -> Bool {
  0 <= count <= breaks.size
    and count <= word_start(breaks, count) <= end <= text.size
    and (every number in 0..count {
      number <= word_start(breaks, number) <= breaks[number] < end
        and is_break(text[breaks[number]])
        and every at in word_start(breaks, number)..breaks[number] { not is_break(text[at]) }
    })
    and every at in word_start(breaks, count)..end { not is_break(text[at]) }
}

// Whether the list has all of them, and then the spare ones.
pub spec fn are_breaks(text: [u8], breaks: [u32], count: Int) -> Bool {
  lists_breaks(text, text.size, breaks, count)
    and count + spare_breaks <= breaks.size
    and every spare in count..count + spare_breaks { breaks[spare] == 0 }
}

// Lists the breaks' positions at the start of `found`, which grows as needed, and returns how many.
pub simd fn find_breaks(text: [u8], edit found: List<u32>) -> Size {
  require text.size <= max_text
  claim are_breaks(text, found, result)
  claim never panics
  claim terminates

  simd512.enable()
  var count: Size = 0, at: Size = 0
  while at + 64 <= text.size {
    invariant lists_breaks(text, at, found, count)

    if count + 64 > found.size { found.grow_by(4096, 0) }
    breaks = bitmask_x64(k => is_break(text[at + k]))
    spec before = found
    write_positions(breaks, at, edit found[count..count + 64])
    proof lists_more_breaks(text, at, before, found, count, breaks)
    count += breaks.count_ones()
    at += 64
  }

  found.grow_to(count + 64 + spare_breaks, 0)
  for last in at..text.size {
    invariant lists_breaks(text, last, found, count)
      and count + (text.size - last) + spare_breaks <= found.size

    found[count] = u32(last)
    count += Int(is_break(text[last]))
  }

  found[count..count + spare_breaks].fill(0)
  count
}

// Writes where each of a mask's bits is, counting from `at`. The rest of the room may hold
// anything.
inline fn write_positions(mask: u64, at: Size, edit room: [u32]) {
  require room.size == 64 and at <= max_text
  claim lists_bits(mask, at, room, mask.count_ones(), 0)
  claim never panics

  var left = mask

  // Writing eight, even if there are fewer, saves a branch that's hard to predict.
  for k in 0..8 {
    invariant lists_bits(mask, at, room, min(k, mask.count_ones()), left)

    write_position(proof_only(mask), at, edit room, k, edit left)
  }

  for k in 8..mask.count_ones() {
    invariant lists_bits(mask, at, room, min(k, mask.count_ones()), left)

    write_position(proof_only(mask), at, edit room, k, edit left)
  }

  prove left == 0
}

inline fn write_position(
  mask: ProofOnly<u64>,
  at: Size,
  edit room: [u32],
  k: Size,
  edit left: u64,
) {
  require k < room.size and at <= max_text
  proved require lists_bits(mask, at, room, min(k, mask.count_ones()), left)
  claim lists_bits(mask, at, room, min(k + 1, mask.count_ones()), left)
  claim never panics

  bit = first_set_bit(left)
  room[k] = u32(at + bit)
  left = clear_first_set_bit(left)
  proof if old left != 0 { bit_counts.one_bit_fewer(old left, left, bit) }
  prove (old left == 0) == ((old left).count_ones() == 0)
}

pub type Positions = [u32; width]

// Every so many of a list's breaks.
pub inline fn every_nth(stride: Size, breaks: [u32], first: Size) -> Positions {
  window = breaks[first..first + stride * width]
  var picked: Positions = [0; width]
  for lane in 0..width { picked[lane] = window[stride * lane] }
  picked
}

// The four bytes from each position on, or zeros where the text ends too soon.
pub inline fn four_from(text: [u8], positions: Positions) -> [u32; width] {
  last = u32(text.size - 4)
  var words = [u32(0); width]
  for lane in 0..width { words[lane] = text.load_le32(min(positions[lane], last)) }
  for lane in 0..width {
    words[lane] = if positions[lane] <= last { words[lane] } else { 0 }
  }

  words
}

// The eight bytes before each position. One that's too near the start gets the first eight.
pub inline fn eight_before(text: [u8], positions: Positions) -> [u64; width] {
  var starts: Positions = [0; width], words = [u64(0); width]
  for lane in 0..width { starts[lane] = max(positions[lane], 8) - 8 }
  for lane in 0..width { words[lane] = text.load_le64(starts[lane]) }
  words
}

// Converts the words after break `first` and every `stride`th one from there, until it comes to one
// that `numbers_between` leaves, or has `most`. Returns how many it added to `numbers`.
pub simd fn read_column<stride>(
  text: [u8],
  breaks: [u32],
  first: Size,
  separator: u8,
  most: Size,
  edit numbers: List<Coordinate>,
) -> Size {
  require min_text <= text.size <= max_text

  simd.enable_gathers()
  size = numbers.size
  var added = most
  for count in 0..most by width {
    before = every_nth(stride, breaks, first + count * stride)
    after = every_nth(stride, breaks, first + count * stride + 1)
    (row, good) = numbers_between(text, before, after, separator)
    numbers.extend(row)
    if good != u16.max_value() {
      added = min(count + (~good).trailing_zeros(), most)
      break
    }
  }

  numbers.truncate(size + added)
  added
}

// Converts the words between two rows of breaks. Returns the numbers, and a mask of those that
// follow the separator, are one to ten digits with perhaps a minus sign, and are on the grid.
inline fn numbers_between(
  text: [u8],
  before: Positions,
  after: Positions,
  separator: u8,
) -> (Row, u16) {
  (openings, endings) = (four_from(text, before), eight_before(text, after))
  var uppers = [u32(0); width], lowers = [u32(0); width]
  for lane in 0..width {
    (uppers[lane], lowers[lane]) = (u32.wrap(endings[lane]), u32(endings[lane] >> 32))
  }

  var numbers: Row = [0; width], is_good = [u32(0); width]
  for lane in 0..width {
    opening = openings[lane]
    is_negative = (opening & 0xff00) == (u32('-') << 8)
    length = i32(min(after[lane] -% before[lane], 16)) - if is_negative { i32(2) } else { i32(1) }
    unsigned = if is_negative { opening } else { opening <<% 8 }
    first_two = (unsigned ^ zeros) & 0xffff_0000
    top = if length <= 8 { 0 } else if length == 9 { first_two <<% 8 } else { first_two }
    upper = last_digits(uppers[lane], length - 4)
    lower = last_digits(lowers[lane], length)
    (billions, hundred_millions) = ((top >> 16) & 0xff, top >> 24)
    size = hundred_millions *% 100_000_000
      +% (if billions == 0 { u32(0) } else { 1_000_000_000 })
      +% value(lower)
      +% value(upper) *% 10_000
    is_number = ((opening & 0xff) == u32(separator))
      & (after[lane] >= 8)
      & (1 <= length)
      & (length <= 10)
      & ((past_nine(top) | past_nine(upper) | past_nine(lower)) == 0)
    is_on_grid = (billions <= 1) & (size <= max_coordinate)
    is_good[lane] = if is_number & is_on_grid { 1 } else { 0 }
    kept = i32(if size <= max_coordinate { size } else { 0 })
    numbers[lane] = if is_negative { -kept } else { kept }
  }

  (numbers, bitmask_x16(lane => is_good[lane] != 0))
}

// These work on four digits at once, with one in each byte of a word, and the first in the lowest.

const zeros: u32 = 0x3030_3030

// Turns the last `count` characters into digits, and the others into zeros.
inline fn last_digits(characters: u32, count: i32) -> u32 {
  require -8 <= count <= 16

  dropped = 8 * (4 - min(max(count, 1), 4))
  if count <= 0 { 0 } else { (characters ^ zeros) & (u32.max_value() <<% Int(dropped)) }
}

// Isn't 0 if a byte is from 10 to 127.
inline fn past_nine(digits: u32) -> u32 { (digits +% 0x7676_7676) & 0x8080_8080 }

// Each product adds ten or a hundred times a part to the next, and the rest of it is thrown away.
inline fn value(digits: u32) -> u32 {
  pairs = ((digits *% 0x0a01) >> 8) & 0x00ff_00ff
  (pairs *% 0x0064_0001) >> 16
}
