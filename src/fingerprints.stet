// Finds the buildings that may have the same name, from five bytes for each. Different names can
// have one fingerprint, so the caller has to compare the names of those that are found.
import masks { bitmask_x16 }
import parallel
import cpu/simd
import ./lanes { first_lanes, width }
import ./scanner { Positions, eight_before, every_nth }

// The top bits of a fingerprint choose its bucket, and only the rest are stored.
const bucket_bits = 10
const bucket_count = 1 << bucket_bits
const stored_bytes = 5
const stored_bits = 8 * stored_bytes

pub type Fingerprint = Int where 0 <= it < 1 << (bucket_bits + stored_bits)

// A name is taken eight bytes at a time. The last eight may overlap those before them.
pub fn of(name: [u8]) -> Fingerprint {
  claim result == print_of(name)

  var hash = u64(name.size) <<% 32
  for words in 0..(name.size + 7) / 8 {
    invariant hash == hash_of(name, words)

    hash = absorb(hash, word_of(name, 8 * words))
  }

  shortened(hash)
}

inline fn word_of(name: [u8], at: Size) -> u64 {
  if name.size < 8 { name.load_le64_padded() } else { name.load_le64(min(at, name.size - 8)) }
}

spec fn hash_of(name: [u8], words: Int) -> u64 {
  require name.size <= Size.max_items() and words <= name.size

  if words <= 0 {
    u64(name.size) <<% 32
  } else {
    absorb(hash_of(name, words - 1), word_of(name, 8 * (words - 1)))
  }
}

pub spec fn print_of(name: [u8]) -> Fingerprint {
  opaque
  if name.size <= Size.max_items() { shortened(hash_of(name, (name.size + 7) / 8)) } else { 0 }
}

// Whether there's a word between two breaks, with room for a load of eight bytes before it.
pub spec fn is_word(text: [u8], before: Int, after: Int) -> Bool {
  8 <= before and before + 1 < after <= text.size
}

// Adds the fingerprints of `count` words, which follow break `first` and every `stride`th after it.
pub simd fn add_column<stride>(
  text: [u8],
  breaks: [u32],
  break_count: ProofOnly<Size>,
  first: Size,
  count: Size,
  edit prints: List<Fingerprint>,
) {
  proved require scanner.min_text <= text.size <= scanner.max_text
    and scanner.are_breaks(text, breaks, break_count)
  proved require 2 <= stride <= 5
    and first + count * stride <= break_count
    and prints.size <= 1 << 47
  proved require every word in 0..count {
    is_word(text, breaks[first + word * stride], breaks[first + word * stride + 1])
  }

  claim prints.size == old prints.size + count and (old prints).is_prefix_of(prints)
  claim every word in 0..count {
    prints[old prints.size + word]
      == print_of(text[breaks[first + word * stride] + 1..breaks[first + word * stride + 1]])
  }

  claim never panics
  claim terminates

  simd.enable_gathers()
  size = prints.size
  var done = 0
  while done < count {
    invariant 0 <= done < count + width
      and prints.size == size + done
      and (old prints).is_prefix_of(prints)
    invariant every word in 0..min(done, count) {
      prints[size + word]
        == print_of(text[breaks[first + word * stride] + 1..breaks[first + word * stride + 1]])
    }

    before = every_nth(stride, breaks, first + done * stride)
    after = every_nth(stride, breaks, first + done * stride + 1)
    prove every lane in 0..width {
      after[lane] <= text.size
        and before[lane] == breaks[first + (done + lane) * stride]
        and after[lane] == breaks[first + (done + lane) * stride + 1]
    }

    row = of_each(text, before, after, first_lanes(count - done))

    prints.extend(row)
    done += width
  }

  prints.truncate(size + count)
}

// The fingerprints of the names between two rows of breaks. Lanes that aren't wanted get any value.
inline fn of_each(
  text: [u8],
  before: Positions,
  after: Positions,
  wanted: u16,
) -> [Fingerprint; width] {
  proved require scanner.min_text <= text.size <= scanner.max_text
  proved require every lane in 0..width {
    after[lane] <= text.size
      and if has_bit(wanted, lane) { is_word(text, before[lane], after[lane]) }
  }

  claim every lane in 0..width {
    if has_bit(wanted, lane) {
      result[lane] == print_of(text[before[lane] + 1..after[lane]])
    }
  }

  claim never panics
  claim terminates

  var sizes = [u32(0); width], hashes = [u64(0); width]
  for lane in 0..width { sizes[lane] = after[lane] -% before[lane] -% 1 }
  for lane in 0..width { hashes[lane] = u64(sizes[lane]) << 32 }
  prove every lane in 0..width {
    if has_bit(wanted, lane) { sizes[lane] == after[lane] - before[lane] - 1 }
  }

  var done: u32 = 0
  while is_any_longer(sizes, wanted, done) {
    invariant done % 8 == 0 and done <= text.size + 8

    decreases text.size + 8 - done

    var ends: Positions = [0; width]
    for lane in 0..width { ends[lane] = min(before[lane] +% done +% 9, after[lane]) }
    words = eight_before(text, ends)
    for lane in 0..width {
      invariant every other in 0..width {
        if has_bit(wanted, other) {
          has_hashed(
            text,
            before[other],
            after[other],
            done + if other < lane { 8 } else { 0 },
            hashes[other],
          )
        }
      }

      size = u64(sizes[lane])
      word = words[lane] >> Int(64 - 8 * min(max(size, 1), 8))
      proof if has_bit(wanted, lane) and done < size {
        loads_a_word(text, before[lane], after[lane], done, word)
      }

      next = absorb(hashes[lane], word)
      hashes[lane] = if done < size { next } else { hashes[lane] }
    }

    done += 8
  }

  var prints: [Fingerprint; width] = [0; width]
  for lane in 0..width { prints[lane] = shortened(hashes[lane]) }
  prints
}

inline fn is_any_longer(sizes: [u32; width], wanted: u16, done: u32) -> Bool {
  claim result == any lane in 0..width { has_bit(wanted, lane) and done < sizes[lane] }

  longer = wanted & bitmask_x16(lane => done < sizes[lane])

  longer != 0
}

// Whether this is the hash of so many bytes of the name between two breaks, or of it all.
spec fn has_hashed(text: [u8], before: Int, after: Int, done: Int, hash: u64) -> Bool {
  is_word(text, before, after)
    and text.size <= scanner.max_text
    and hash == hash_of(text[before + 1..after], min(done / 8, (after - before + 6) / 8))
}

// A short name is the end of a load from the text, which starts before it.
proof fn loads_a_word(text: [u8], before: Int, after: Int, done: Int, word: u64) {
  spec size = after - before - 1

  require is_word(text, before, after) and 0 <= done < size and text.size <= scanner.max_text
  require word == text.load_le64(min(before + done + 9, after) - 8) >> (64 - 8 * min(size, 8))

  claim word == word_of(text[before + 1..after], done)

  if size < 8 { loaded_word_has_bytes(text, after - 8) }
}

const factor: u64 = 0xd6e8_feb8_6659_fd93

// Without the rotation, a change in one word of a numbered name would often cancel one in the next.
inline fn absorb(hash: u64, word: u64) -> u64 {
  product = (word ^ (word >> 32)) *% factor
  hash.rotate_left(23) +% (product ^ (product >> 32)) *% factor
}

inline fn shortened(hash: u64) -> Fingerprint { Int(hash >> (64 - bucket_bits - stored_bits)) }

// The fingerprints of one part of the map, in order of bucket.
pub type Fingerprints { bytes: List<u8>, starts: List<u32> }

pub fn Fingerprints.new(prints: [Fingerprint]) -> Fingerprints {
  if prints.is_empty() { return Fingerprints { bytes: [], starts: [] } }

  var next = [u32(0); bucket_count + 1]
  for print in prints { next[print >> stored_bits] += stored_bytes }
  for bucket in 1..next.size { next[bucket] += next[bucket - 1] }
  var bytes = List.filled(prints.size * stored_bytes, u8(0))
  for print in prints {
    next[print >> stored_bits] -= stored_bytes
    at = Int(next[print >> stored_bits])
    bytes[at + 4] = u8.wrap(print >> 32)
    bytes.store_le32(at, u32.wrap(print))
  }

  Fingerprints { bytes, starts: next }
}

inline fn Fingerprints.bucket(self, bucket: Size) -> [u8] {
  if @starts.is_empty() { @bytes } else { @bytes[@starts[bucket]..@starts[bucket + 1]] }
}

// Visits what's stored of each fingerprint in a bucket.
inline fn Fingerprints.each_in(self, bucket: Size, visit: fn(Int)) {
  bytes = @bucket(bucket)
  for at in 0..bytes.size - 4 by stored_bytes {
    visit((Int(bytes[at + 4]) << 32) | Int(bytes.load_le32(at)))
  }
}

pub fn Fingerprints.has_any(self, wanted: Set<Fingerprint>) -> Bool {
  var found = false
  for bucket in Set.of(wanted.map(print => print >> stored_bits)) {
    @each_in(bucket, stored => {
      found = found or wanted.has((bucket << stored_bits) | stored)
    })
  }

  found
}

// For each part, the fingerprints that it has twice, or that an earlier part has too. A few others
// may be listed as well.
pub fn repeats(parts: [Fingerprints]) -> List<List<Fingerprint>> {
  var found = List.filled(parts.size, List<Fingerprint>())
  for listed in parallel.filled_by(bucket_count, bucket => repeats_in(parts, bucket)) {
    for (part, print) in listed { found[part].push(print) }
  }

  found
}

// A bucket's hash table is small enough to stay in a core's cache.
fn repeats_in(parts: [Fingerprints], bucket: Size) -> List<(Size, Fingerprint)> {
  count = parts.sum(part => part.bucket(bucket).size) / stored_bytes
  if count < 2 { return [] }

  slot_bits = min(u64(count).bit_width() + 2, stored_bits)
  var table = List.filled(1 << slot_bits, u32(0)), found = List<(Size, Fingerprint)>()
  for number, part in parts {
    if parts.get(number + 2) is some(later) {
      bytes = later.bucket(bucket)
      for at in 0..512 by 64 { bytes.prefetch(at) }
    }

    part.each_in(bucket, stored => {
      tag = u32.wrap(2 * stored + 1)
      var slot = stored >> (stored_bits - slot_bits)
      while table[slot] != 0 and table[slot] != tag { slot = (slot + 1) & (table.size - 1) }
      if table[slot] == tag { found.push((number, (bucket << stored_bits) | stored)) }
      table[slot] = tag
    })
  }

  found
}
