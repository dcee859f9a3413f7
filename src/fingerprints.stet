// Finds the buildings that may have the same name, from five bytes for each. Different names can
// have one fingerprint, so the caller has to compare the names of those that are found.
import masks { bitmask_x16 }
import parallel
import cpu/simd
import ./lanes { first_lanes, width }
import ./scanner { Positions, eight_before, every_nth }

// The top bits of a fingerprint choose its bucket, and only the rest are stored.
const bucket_bits = 10
const bucket_count = 1 << bucket_bits
const stored_bytes = 5
const stored_bits = 8 * stored_bytes

pub type Fingerprint = Int where 0 <= it < 1 << (bucket_bits + stored_bits)

// A name is taken eight bytes at a time. The last eight may overlap those before them.
pub fn of(name: [u8]) -> Fingerprint {
  var hash = u64(name.size) <<% 32
  for at in 0..name.size by 8 {
    word = if name.size < 8 {
      name.load_le64_padded()
    } else {
      name.load_le64(min(at, name.size - 8))
    }

    hash = absorb(hash, word)
  }

  shortened(hash)
}

// Adds the fingerprints of `count` words, which follow break `first` and every `stride`th after it.
pub simd fn add_column<stride>(
  text: [u8],
  breaks: [u32],
  first: Size,
  count: Size,
  edit prints: List<Fingerprint>,
) {
  simd.enable_gathers()
  size = prints.size + count
  for done in 0..count by width {
    before = every_nth(stride, breaks, first + done * stride)
    after = every_nth(stride, breaks, first + done * stride + 1)
    prints.extend(of_each(text, before, after, first_lanes(count - done)))
  }

  prints.truncate(size)
}

// The fingerprints of the names between two rows of breaks. Lanes that aren't wanted get any value.
inline fn of_each(
  text: [u8],
  before: Positions,
  after: Positions,
  wanted: u16,
) -> [Fingerprint; width] {
  var sizes = [u32(0); width], hashes = [u64(0); width]
  for lane in 0..width { sizes[lane] = after[lane] -% before[lane] -% 1 }
  for lane in 0..width { hashes[lane] = u64(sizes[lane]) << 32 }
  var done: u32 = 0
  while (wanted & bitmask_x16(lane => done < sizes[lane])) != 0 {
    var ends: Positions = [0; width]
    for lane in 0..width { ends[lane] = min(before[lane] +% done +% 9, after[lane]) }
    words = eight_before(text, ends)
    for lane in 0..width {
      size = u64(sizes[lane])
      next = absorb(hashes[lane], words[lane] >> Int(64 - 8 * min(max(size, 1), 8)))
      hashes[lane] = if done < size { next } else { hashes[lane] }
    }

    done += 8
  }

  var prints: [Fingerprint; width] = [0; width]
  for lane in 0..width { prints[lane] = shortened(hashes[lane]) }
  prints
}

const factor: u64 = 0xd6e8_feb8_6659_fd93

// Without the rotation, a change in one word of a numbered name would often cancel one in the next.
inline fn absorb(hash: u64, word: u64) -> u64 {
  product = (word ^ (word >> 32)) *% factor
  hash.rotate_left(23) +% (product ^ (product >> 32)) *% factor
}

inline fn shortened(hash: u64) -> Fingerprint { Int(hash >> (64 - bucket_bits - stored_bits)) }

// The fingerprints of one part of the map, in order of bucket.
pub type Fingerprints { bytes: List<u8>, starts: List<u32> }

pub fn Fingerprints.new(prints: [Fingerprint]) -> Fingerprints {
  if prints.is_empty() { return Fingerprints { bytes: [], starts: [] } }

  var next = [u32(0); bucket_count + 1]
  for print in prints { next[print >> stored_bits] += stored_bytes }
  for bucket in 1..next.size { next[bucket] += next[bucket - 1] }
  var bytes = List.filled(prints.size * stored_bytes, u8(0))
  for print in prints {
    next[print >> stored_bits] -= stored_bytes
    at = Int(next[print >> stored_bits])
    bytes[at + 4] = u8.wrap(print >> 32)
    bytes.store_le32(at, u32.wrap(print))
  }

  Fingerprints { bytes, starts: next }
}

inline fn Fingerprints.bucket(self, bucket: Size) -> [u8] {
  if @starts.is_empty() { @bytes } else { @bytes[@starts[bucket]..@starts[bucket + 1]] }
}

// Visits what's stored of each fingerprint in a bucket.
inline fn Fingerprints.each_in(self, bucket: Size, visit: fn(Int)) {
  bytes = @bucket(bucket)
  for at in 0..bytes.size - 4 by stored_bytes {
    visit((Int(bytes[at + 4]) << 32) | Int(bytes.load_le32(at)))
  }
}

pub fn Fingerprints.has_any(self, wanted: Set<Fingerprint>) -> Bool {
  var found = false
  for bucket in Set.of(wanted.map(print => print >> stored_bits)) {
    @each_in(bucket, stored => {
      found = found or wanted.has((bucket << stored_bits) | stored)
    })
  }

  found
}

// For each part, the fingerprints that it has twice, or that an earlier part has too. A few others
// may be listed as well.
pub fn repeats(parts: [Fingerprints]) -> List<List<Fingerprint>> {
  var found = List.filled(parts.size, List<Fingerprint>())
  for listed in parallel.filled_by(bucket_count, bucket => repeats_in(parts, bucket)) {
    for (part, print) in listed { found[part].push(print) }
  }

  found
}

// A bucket's hash table is small enough to stay in a core's cache.
fn repeats_in(parts: [Fingerprints], bucket: Size) -> List<(Size, Fingerprint)> {
  count = parts.sum(part => part.bucket(bucket).size) / stored_bytes
  if count < 2 { return [] }

  slot_bits = min(u64(count).bit_width() + 2, stored_bits)
  var table = List.filled(1 << slot_bits, u32(0)), found = List<(Size, Fingerprint)>()
  for number, part in parts {
    if parts.get(number + 2) is some(later) {
      bytes = later.bucket(bucket)
      for at in 0..512 by 64 { bytes.prefetch(at) }
    }

    part.each_in(bucket, stored => {
      tag = u32.wrap(2 * stored + 1)
      var slot = stored >> (stored_bits - slot_bits)
      while table[slot] != 0 and table[slot] != tag { slot = (slot + 1) & (table.size - 1) }
      if table[slot] == tag { found.push((number, (bucket << stored_bits) | stored)) }
      table[slot] = tag
    })
  }

  found
}
