// Reads the coordinates in a map file with vector instructions. It first finds the breaks, which
// are the bytes that can't be inside a number or an ASCII name, and then converts 16 numbers at
// once.
//
// A row can run on past the words that are wanted. Those lanes hold anything, so sums in rows wrap,
// and a mask says which lanes to keep.
part proofs/scanner

import masks { bitmask_x16, bitmask_x64, clear_first_set_bit, first_set_bit }
import cpu/simd
import cpu/simd512
import ./bit_counts
import ./geometry { Coordinate, max_coordinate }
import ./lanes { Row, width }

// The sizes of text that it takes.
pub const min_text = 16
pub const max_text = 1 << 31

// The list of breaks is followed by this many spare ones, so that rows can be read up to its end.
pub const spare_breaks = 6 * width

pub inline fn is_break(byte: u8) -> Bool { (byte <= ' ') | (byte == ',') | (byte >= 127) }

// Where the word before a break starts.
pub spec fn word_start(breaks: [u32], number: Int) -> Int {
  if breaks.get(number - 1) is some(before) { before + 1 } else { 0 }
}

// Whether the first so many of the list are just the text's breaks, as far as `end`.
pub spec fn lists_breaks(text: [u8], end: Int, breaks: [u32], count: Int) -> Bool {
  0 <= count <= breaks.size
    and count <= word_start(breaks, count) <= end <= text.size
    and (every number in 0..count {
      number <= word_start(breaks, number) <= breaks[number] < end
        and is_break(text[breaks[number]])
        and every at in word_start(breaks, number)..breaks[number] { not is_break(text[at]) }
    })
    and every at in word_start(breaks, count)..end { not is_break(text[at]) }
}

// Whether the list has all of them, and then the spare ones.
pub spec fn are_breaks(text: [u8], breaks: [u32], count: Int) -> Bool {
  lists_breaks(text, text.size, breaks, count)
    and count + spare_breaks <= breaks.size
    and every spare in count..count + spare_breaks { breaks[spare] == 0 }
}

// Lists the breaks' positions at the start of `found`, which grows as needed, and returns how many.
pub simd fn find_breaks(text: [u8], edit found: List<u32>) -> Size {
  require text.size <= max_text
  claim are_breaks(text, found, result)
  claim never panics
  claim terminates

  simd512.enable()
  var count: Size = 0, at: Size = 0
  while at + 64 <= text.size {
    if count + 64 > found.size { found.grow_by(4096, 0) }
    breaks = bitmask_x64(k => is_break(text[at + k]))
    spec before = found
    write_positions(breaks, at, edit found[count..count + 64])
    proof lists_more_breaks(text, at, before, found, count, breaks)
    count += breaks.count_ones()
    at += 64
  }

  found.grow_to(count + 64 + spare_breaks, 0)
  for last in at..text.size {
    invariant lists_breaks(text, last, found, count)
      and count + (text.size - last) + spare_breaks <= found.size

    found[count] = u32(last)
    count += Int(is_break(text[last]))
  }

  found[count..count + spare_breaks].fill(0)
  count
}

// Writes where each of a mask's bits is, counting from `at`. The rest of the room may hold
// anything.
inline fn write_positions(mask: u64, at: Size, edit room: [u32]) {
  require room.size == 64 and at <= max_text
  claim lists_bits(mask, at, room, mask.count_ones(), 0)
  claim never panics

  var left = mask

  // Writing eight, even if there are fewer, saves a branch that's hard to predict.
  for k in 0..8 {
    write_position(proof_only(mask), at, edit room, k, edit left)
  }

  for k in 8..mask.count_ones() {
    invariant lists_bits(mask, at, room, min(k, mask.count_ones()), left)

    write_position(proof_only(mask), at, edit room, k, edit left)
  }

  prove left == 0
}

inline fn write_position(
  mask: ProofOnly<u64>,
  at: Size,
  edit room: [u32],
  k: Size,
  edit left: u64,
) {
  require k < room.size and at <= max_text
  proved require lists_bits(mask, at, room, min(k, mask.count_ones()), left)
  claim lists_bits(mask, at, room, min(k + 1, mask.count_ones()), left)
  claim never panics

  bit = first_set_bit(left)
  room[k] = u32(at + bit)
  left = clear_first_set_bit(left)
  proof if old left != 0 { bit_counts.one_bit_fewer(old left, left, bit) }
}

pub type Positions = [u32; width]

// Every so many of a list's breaks.
pub inline fn every_nth(stride: Size, breaks: [u32], first: Size) -> Positions {
  claim every lane in 0..width { breaks.get(first + stride * lane) == result[lane] }

  window = breaks[first..first + stride * width]
  var picked: Positions = [0; width]
  for lane in 0..width { picked[lane] = window[stride * lane] }
  picked
}

// The four bytes from each position on, or zeros where the text ends too soon.
pub inline fn four_from(text: [u8], positions: Positions) -> [u32; width] {
  claim every lane in 0..width {
    if positions[lane] + 4 <= text.size {
      has_characters(result[lane], text, positions[lane])
    } else {
      result[lane] == 0
    }
  }

  last = u32(text.size - 4)
  var words = [u32(0); width]
  for lane in 0..width { words[lane] = text.load_le32(min(positions[lane], last)) }
  for lane in 0..width {
    words[lane] = if positions[lane] <= last { words[lane] } else { 0 }
  }

  words
}

// The eight bytes before each position. One that's too near the start gets the first eight.
pub inline fn eight_before(text: [u8], positions: Positions) -> [u64; width] {
  claim every lane in 0..width {
    max(positions[lane], 8) <= text.size
      and result[lane] == text.load_le64(max(positions[lane], 8) - 8)
  }

  var starts: Positions = [0; width], words = [u64(0); width]
  for lane in 0..width { starts[lane] = max(positions[lane], 8) - 8 }
  for lane in 0..width { words[lane] = text.load_le64(starts[lane]) }
  words
}

// Whether a break is the separator, and the word from there up to the next break is this number.
pub spec fn is_number_after(
  text: [u8],
  breaks: [u32],
  at: Int,
  separator: u8,
  number: Int,
) -> Bool {
  0 <= at < breaks.size - 1
    and is_number_between(text, breaks[at], breaks[at + 1], separator, number)
}

pub spec fn is_number_between(
  text: [u8],
  before: Int,
  after: Int,
  separator: u8,
  number: Int,
) -> Bool {
  0 <= before
    and before + 1 < after <= text.size
    and text[before] == separator
    and parsed_int(text[before + 1..after]) == number
}

// Converts the words after break `first` and every `stride`th one from there, until it comes to one
// that `numbers_between` leaves, or has `most`. Returns how many it added to `numbers`.
pub simd fn read_column<stride>(
  text: [u8],
  breaks: [u32],
  break_count: ProofOnly<Size>,
  first: Size,
  separator: u8,
  most: Size,
  edit numbers: List<Coordinate>,
) -> Size {
  require min_text <= text.size <= max_text
  proved require are_breaks(text, breaks, break_count)
    and first <= break_count + 2
    and 2 <= stride <= 5
    and separator != 0
  proved require numbers.size <= 1 << 47
  claim result <= most
    and numbers.size == old numbers.size + result
    and (old numbers).is_prefix_of(numbers)
  claim result == 0 or first + (result - 1) * stride + 1 < break_count
  claim every count in 0..result {
    is_number_after(
      text,
      breaks,
      first + count * stride,
      separator,
      numbers[old numbers.size + count],
    )
  }

  claim never panics
  claim terminates

  simd.enable_gathers()
  size = numbers.size
  var added = 0
  while added < most {
    invariant added >= 0 and numbers.size == size + added and (old numbers).is_prefix_of(numbers)

    (row, good) =
      numbers_after<stride>(text, breaks, break_count, first + added * stride, separator)
    numbers.extend(row)
    prove every count in added..added + (~good).trailing_zeros() { has_bit(good, count - added) }
    if good != u16.max_value() {
      added += (~good).trailing_zeros()
      break
    }

    added += width
  }

  added = min(added, most)
  numbers.truncate(size + added)
  added
}

// Converts the words after a row of breaks.
inline fn numbers_after<stride>(
  text: [u8],
  breaks: [u32],
  break_count: ProofOnly<Size>,
  first: Size,
  separator: u8,
) -> (Row, u16) {
  proved require min_text <= text.size <= max_text and separator != 0
  proved require are_breaks(text, breaks, break_count)
    and first <= break_count + 8
    and 2 <= stride <= 5
  claim every lane in 0..width {
    if has_bit(result.1, lane) {
      first + stride * lane + 1 < break_count
        and is_number_after(text, breaks, first + stride * lane, separator, result.0[lane])
    }
  }

  claim never panics

  (before, after) = (every_nth(stride, breaks, first), every_nth(stride, breaks, first + 1))

  numbers_between(text, before, after, separator)
}

// Converts the words between two rows of breaks. Returns the numbers, and a mask of those that
// follow the separator, are one to ten digits with perhaps a minus sign, and are on the grid.
inline fn numbers_between(
  text: [u8],
  before: Positions,
  after: Positions,
  separator: u8,
) -> (Row, u16) {
  proved require min_text <= text.size <= max_text and separator != 0
  proved require every lane in 0..width {
    after[lane] <= text.size
      and every at in before[lane] + 1..after[lane] { not is_break(text[at]) }
  }

  claim every lane in 0..width {
    if has_bit(result.1, lane) {
      is_number_between(text, before[lane], after[lane], separator, result.0[lane])
    }
  }

  claim never panics

  (openings, endings) = (four_from(text, before), eight_before(text, after))
  var uppers = [u32(0); width], lowers = [u32(0); width]
  for lane in 0..width {
    invariant every done in 0..lane {
      if after[done] >= 8 {
        has_characters(uppers[done], text, after[done] - 8)
          and has_characters(lowers[done], text, after[done] - 4)
      }
    }

    (uppers[lane], lowers[lane]) = (u32.wrap(endings[lane]), u32(endings[lane] >> 32))
  }

  var numbers: Row = [0; width], is_good = [u32(0); width]
  for lane in 0..width {
    (number, is_regular) = number_between(
      proof_only(text),
      before[lane],
      after[lane],
      separator,
      openings[lane],
      uppers[lane],
      lowers[lane],
    )
    is_good[lane] = if is_regular { 1 } else { 0 }
    numbers[lane] = number
  }

  (numbers, bitmask_x16(lane => is_good[lane] != 0))
}

// Does one lane of that, given the four characters from `before` on and the eight before `after`.
inline fn number_between(
  text: ProofOnly<List<u8>>,
  before: u32,
  after: u32,
  separator: u8,
  opening: u32,
  upper: u32,
  lower: u32,
) -> (Coordinate, Bool) {
  proved require separator != 0
    and after <= text.size <= max_text
    and every at in before + 1..after { not is_break(text[at]) }
  proved require opening == 0 or has_characters(opening, text, before)
  proved require if after >= 8 {
    has_characters(upper, text, after - 8) and has_characters(lower, text, after - 4)
  }

  claim if result.1 { is_number_between(text, before, after, separator, result.0) }
  claim never panics

  is_negative = (opening & 0xff00) == (u32('-') << 8)
  length = i32(min(after -% before, 16)) - if is_negative { i32(2) } else { i32(1) }
  top = first_digits(opening, is_negative, length)
  (middle, bottom) = (last_digits(upper, length - 4), last_digits(lower, length))
  (size, is_on_grid) = size_of(top, middle, bottom)
  is_word = ((opening & 0xff) == u32(separator)) & (after >= 8) & (1 <= length) & (length <= 10)
  prove is_negative == (byte_of(opening, 1) == '-') and (opening & 0xff) == byte_of(opening, 0)
  proof if is_word {
    digits = text[after - length..after]
    reads_ten_digits(digits, top, middle, bottom)
  }

  kept = i32(if size <= max_coordinate { size } else { 0 })
  (if is_negative { -kept } else { kept }, is_word & is_on_grid)
}

// The number that ten digits make, and whether they're all digits and it's on the grid.
inline fn size_of(top: u32, middle: u32, bottom: u32) -> (u32, Bool) {
  claim if result.1 and are_ascii(top) and are_ascii(middle) and are_ascii(bottom) {
    are_digits(top)
      and are_digits(middle)
      and are_digits(bottom)
      and result.0 == ten_digits(top, middle, bottom)
      and result.0 <= max_coordinate
  }

  (billions, hundred_millions) = ((top >> 16) & 0xff, top >> 24)
  prove billions == byte_of(top, 2) and hundred_millions == byte_of(top, 3)
  size = hundred_millions *% 100_000_000
    +% (if billions == 0 { u32(0) } else { 1_000_000_000 })
    +% value(bottom)
    +% value(middle) *% 10_000
  is_number = (past_nine(top) | past_nine(middle) | past_nine(bottom)) == 0
  (size, is_number & (billions <= 1) & (size <= max_coordinate))
}

// These work on four digits at once, with one in each byte of a word, and the first in the lowest.

const zeros: u32 = 0x3030_3030

// Turns the characters that come before a number's last eight into digits, and the rest into zeros.
inline fn first_digits(opening: u32, is_negative: Bool, length: i32) -> u32 {
  claim byte_of(result, 0) == 0 and byte_of(result, 1) == 0
  claim byte_of(result, 2)
    == if length <= 9 { 0 } else { byte_of(opening, 1 + Int(is_negative)) ^ '0' }
  claim byte_of(result, 3)
    == if length <= 8 {
      0
    } else {
      byte_of(opening, Int(is_negative) + if length == 9 { 1 } else { 2 }) ^ '0'
    }

  unsigned = if is_negative { opening } else { opening <<% 8 }
  first_two = (unsigned ^ zeros) & 0xffff_0000
  if length <= 8 { 0 } else if length == 9 { first_two <<% 8 } else { first_two }
}

// Turns the last `count` characters into digits, and the others into zeros.
inline fn last_digits(characters: u32, count: i32) -> u32 {
  require -8 <= count <= 16
  claim every k in 0..4 {
    byte_of(result, k) == if k + count >= 4 { byte_of(characters, k) ^ '0' } else { 0 }
  }

  dropped = 8 * (4 - min(max(count, 1), 4))
  if count <= 0 { 0 } else { (characters ^ zeros) & (u32.max_value() <<% Int(dropped)) }
}

// Isn't 0 if a byte is from 10 to 127.
inline fn past_nine(digits: u32) -> u32 {
  claim if are_ascii(digits) and result == 0 { are_digits(digits) }

  (digits +% 0x7676_7676) & 0x8080_8080
}

// Each product adds ten or a hundred times a part to the next, and the rest of it is thrown away.
inline fn value(digits: u32) -> u32 {
  claim if are_digits(digits) { result == four_digits(digits) }

  pairs = ((digits *% 0x0a01) >> 8) & 0x00ff_00ff
  (pairs *% 0x0064_0001) >> 16
}
