// Finds the buildings that may have the same name, from five bytes for each. Different names can
// have one fingerprint, so the caller has to compare the names of those that are found.
import parallel

// The top bits of a fingerprint choose its bucket, and only the rest are stored.
const bucket_bits = 10
const bucket_count = 1 << bucket_bits
const stored_bytes = 5
const stored_bits = 8 * stored_bytes

pub type Fingerprint = Int where 0 <= it < 1 << (bucket_bits + stored_bits)

pub inline fn of(name: [u8]) -> Fingerprint {
  var hash = u64(name.size) *% 0x9e37_79b9_7f4a_7c15, at = 0
  while at + 8 < name.size {
    hash = scramble(hash ^ name.load_le64(at))
    at += 8
  }

  last = if name.size < 8 { name.load_le64_padded() } else { name.load_le64(name.size - 8) }
  Int(scramble(hash ^ last) >> (64 - bucket_bits - stored_bits))
}

inline fn scramble(word: u64) -> u64 {
  factor: u64 = 0xd6e8_feb8_6659_fd93
  (word *% factor) ^ word.mul_high(factor)
}

// The fingerprints of one part of the map, in order of bucket.
pub type Fingerprints { bytes: List<u8>, starts: List<u32> }

pub fn Fingerprints.new(prints: [Fingerprint]) -> Fingerprints {
  if prints.is_empty() { return Fingerprints { bytes: [], starts: [] } }

  var next = [u32(0); bucket_count + 1]
  for print in prints { next[print >> stored_bits] += stored_bytes }
  for bucket in 1..next.size { next[bucket] += next[bucket - 1] }
  var bytes = List.filled(prints.size * stored_bytes, u8(0))
  for print in prints {
    next[print >> stored_bits] -= stored_bytes
    at = Int(next[print >> stored_bits])
    bytes[at + 4] = u8.wrap(print >> 32)
    bytes.store_le32(at, u32.wrap(print))
  }

  Fingerprints { bytes, starts: next }
}

inline fn Fingerprints.bucket(self, bucket: Size) -> [u8] {
  if @starts.is_empty() { @bytes } else { @bytes[@starts[bucket]..@starts[bucket + 1]] }
}

// Visits what's stored of each fingerprint in a bucket.
inline fn Fingerprints.each_in(self, bucket: Size, visit: fn(Int)) {
  bytes = @bucket(bucket)
  for at in 0..bytes.size - 4 by stored_bytes {
    visit((Int(bytes[at + 4]) << 32) | Int(bytes.load_le32(at)))
  }
}

pub fn Fingerprints.has_any(self, wanted: Set<Fingerprint>) -> Bool {
  var found = false
  for bucket in Set.of(wanted.map(print => print >> stored_bits)) {
    @each_in(bucket, stored => {
      found = found or wanted.has((bucket << stored_bits) | stored)
    })
  }

  found
}

// For each part, the fingerprints that it has twice, or that an earlier part has too. A few others
// may be listed as well.
pub fn repeats(parts: [Fingerprints]) -> List<List<Fingerprint>> {
  var found = List.filled(parts.size, List<Fingerprint>())
  for listed in parallel.filled_by(bucket_count, bucket => repeats_in(parts, bucket)) {
    for (part, print) in listed { found[part].push(print) }
  }

  found
}

// A bucket's hash table is small enough to stay in a core's cache.
fn repeats_in(parts: [Fingerprints], bucket: Size) -> List<(Size, Fingerprint)> {
  count = parts.sum(part => part.bucket(bucket).size) / stored_bytes
  if count < 2 { return [] }

  slot_bits = min(u64(count).bit_width() + 2, stored_bits)
  var table = List.filled(1 << slot_bits, u32(0)), found = List<(Size, Fingerprint)>()
  for number, part in parts {
    if parts.get(number + 2) is some(later) {
      bytes = later.bucket(bucket)
      for at in 0..512 by 64 { bytes.prefetch(at) }
    }

    part.each_in(bucket, stored => {
      tag = u32.wrap(2 * stored + 1)
      var slot = stored >> (stored_bits - slot_bits)
      while table[slot] != 0 and table[slot] != tag { slot = (slot + 1) & (table.size - 1) }
      if table[slot] == tag { found.push((number, (bucket << stored_bits) | stored)) }
      table[slot] = tag
    })
  }

  found
}
