// What the proofs need to know about counting a mask's bits.

// How many of the lowest so many bits are set.
pub spec fn bits_below(mask: u64, count: Int) -> Int {
  claim 0 <= result <= max(count, 0)

  if count <= 0 { 0 } else { bits_below(mask, count - 1) + Int(has_bit(mask, count - 1)) }
}

pub proof fn counts_all_bits(mask: u64) { claim bits_below(mask, 64) == mask.count_ones() }

pub proof fn one_bit_fewer(was: u64, now: u64, bit: Int) {
  require has_bit(was, bit) and every other in 0..64 {
    has_bit(now, other) == (has_bit(was, other) and other != bit)
  }

  claim now.count_ones() == was.count_ones() - 1

  prove every count in 0..=64 {
    bits_below(now, count) == bits_below(was, count) - Int(bit < count)
  }

  counts_all_bits(was)
}

pub proof fn parities_add(a: u16, b: u16) {
  claim (a ^ b).count_ones() % 2 == (a.count_ones() + b.count_ones()) % 2
}
