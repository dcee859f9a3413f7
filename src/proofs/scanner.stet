// Why the scanner finds every break, and converts numbers as `to_int` does.
part of scanner

// The first of a mask's bits that comes after the first so many in the list.
spec fn next_bit(room: [u32], at: Int, count: Int) -> Int {
  if room.get(count - 1) is some(before) { before + 1 - at } else { 0 }
}

// Whether the list starts with where a mask's lowest so many bits are, and `left` has the others.
spec fn lists_bits(mask: u64, at: Int, room: [u32], count: Int, left: u64) -> Bool {
  0 <= count <= room.size
    and count + left.count_ones() == mask.count_ones()
    and count <= next_bit(room, at, count) <= 64
    and (every k in 0..count {
      k <= next_bit(room, at, k) <= room[k] - at
        and has_bit(mask, room[k] - at)
        and every bit in next_bit(room, at, k)..room[k] - at { not has_bit(mask, bit) }
    })
    and every bit in 0..64 {
      has_bit(left, bit) == (bit >= next_bit(room, at, count) and has_bit(mask, bit))
    }
}

proof fn lists_more_breaks(text: [u8], at: Int, was: [u32], now: [u32], count: Int, mask: u64) {
  require lists_breaks(text, at, was, count)
    and at + 64 <= text.size
    and count + 64 <= now.size
    and now.size == was.size
  require every number in 0..count { now[number] == was[number] }
  require every k in 0..64 { has_bit(mask, k) == is_break(text[at + k]) }
  require lists_bits(mask, at, now[count..count + 64], mask.count_ones(), 0)

  claim lists_breaks(text, at + 64, now, count + mask.count_ones())

  spec room = now[count..count + 64]
  prove every position in at..at + 64 { has_bit(mask, position - at) == is_break(text[position]) }
  prove every number in count..=count + mask.count_ones() {
    max(word_start(now, number), at) == at + next_bit(room, at, number - count)
  }
}

// Whether a word's bytes are the text's, from `at` on.
pub spec fn has_characters(word: u32, text: [u8], at: Int) -> Bool {
  0 <= at <= text.size - 4
    and byte_of(word, 0) == text[at]
    and byte_of(word, 1) == text[at + 1]
    and byte_of(word, 2) == text[at + 2]
    and byte_of(word, 3) == text[at + 3]
}

spec fn are_ascii(word: u32) -> Bool {
  byte_of(word, 0) < 128
    and byte_of(word, 1) < 128
    and byte_of(word, 2) < 128
    and byte_of(word, 3) < 128
}

spec fn are_digits(word: u32) -> Bool {
  byte_of(word, 0) < 10
    and byte_of(word, 1) < 10
    and byte_of(word, 2) < 10
    and byte_of(word, 3) < 10
}

spec fn four_digits(word: u32) -> Int {
  1000 * byte_of(word, 0) + 100 * byte_of(word, 1) + 10 * byte_of(word, 2) + byte_of(word, 3)
}

spec fn ten_digits(top: u32, middle: u32, bottom: u32) -> Int {
  1_000_000_000 * byte_of(top, 2)
    + 100_000_000 * byte_of(top, 3)
    + 10_000 * four_digits(middle)
    + four_digits(bottom)
}

// What a character that's so many places from the end becomes, or 0 if the word isn't that long.
spec fn place_value(word: [u8], place: Int) -> u8 {
  if 0 <= place < word.size { word[word.size - 1 - place] ^ '0' } else { 0 }
}

spec fn has_places(digits: u32, word: [u8], lowest: Int) -> Bool {
  byte_of(digits, 0) == place_value(word, lowest + 3)
    and byte_of(digits, 1) == place_value(word, lowest + 2)
    and byte_of(digits, 2) == place_value(word, lowest + 1)
    and byte_of(digits, 3) == place_value(word, lowest)
}

// The number that's left when a word's last so many digits are dropped.
spec fn value_above(word: [u8], places: Int) -> Int {
  if 0 <= places < word.size { value_of_digits(word[..word.size - places], 10) } else { 0 }
}

proof fn reads_ten_digits(word: [u8], top: u32, middle: u32, bottom: u32) {
  require word.size <= 10 and every c in word { c < 128 }
  require has_places(bottom, word, 0) and has_places(middle, word, 4) and has_places(top, word, 8)

  claim are_ascii(top) and are_ascii(middle) and are_ascii(bottom)
  claim if are_digits(top) and are_digits(middle) and are_digits(bottom) {
    (every c in word { digit_of(c) < 10 })
      and value_of_digits(word, 10) == ten_digits(top, middle, bottom)
  }

  if are_digits(top) and are_digits(middle) and are_digits(bottom) {
    prove every place in 0..10 { place_value(word, place) < 10 }
    prove every place in 0..10 {
      value_above(word, place) == 10 * value_above(word, place + 1) + place_value(word, place)
    }
  }
}
