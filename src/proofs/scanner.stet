// Why the scanner finds every break, and converts numbers as `to_int` does.
part of scanner

// The first of a mask's bits that comes after the first so many in the list.
spec fn next_bit(room: [u32], at: Int, count: Int) -> Int {
  if room.get(count - 1) is some(before) { before + 1 - at } else { 0 }
}

// Whether the list starts with where a mask's lowest so many bits are, and `left` has the others.
spec fn lists_bits(mask: u64, at: Int, room: [u32], count: Int, left: u64) -> Bool {
  0 <= count <= room.size
    and count + left.count_ones() == mask.count_ones()
    and count <= next_bit(room, at, count) <= 64
    and (every k in 0..count {
      k <= next_bit(room, at, k) <= room[k] - at
        and has_bit(mask, room[k] - at)
        and every bit in next_bit(room, at, k)..room[k] - at { not has_bit(mask, bit) }
    })
    and every bit in 0..64 {
      has_bit(left, bit) == (bit >= next_bit(room, at, count) and has_bit(mask, bit))
    }
}

proof fn lists_more_breaks(text: [u8], at: Int, was: [u32], now: [u32], count: Int, mask: u64) {
  require lists_breaks(text, at, was, count)
    and at + 64 <= text.size
    and count + 64 <= now.size
    and now.size == was.size
  require every number in 0..count { now[number] == was[number] }
  require every k in 0..64 { has_bit(mask, k) == is_break(text[at + k]) }
  require lists_bits(mask, at, now[count..count + 64], mask.count_ones(), 0)

  claim lists_breaks(text, at + 64, now, count + mask.count_ones())

  spec room = now[count..count + 64]
  prove every position in at..at + 64 { has_bit(mask, position - at) == is_break(text[position]) }
  prove every number in count..=count + mask.count_ones() {
    max(word_start(now, number), at) == at + next_bit(room, at, number - count)
  }

  prove every number in count..count + mask.count_ones() { now[number] == room[number - count] }
}
