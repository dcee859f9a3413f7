// A bit for each slot of a strip, which is read and written a span at a time.
import ./strips { span }
import ./survey { SpanStart }

pub type SlotSet { bits: List<u8> }

pub spec fn SlotSet.has(self, slot: Int) -> Bool {
  slot >= 0 and @bits.get(slot / 8) is some(byte) and has_bit(byte, slot % 8)
}

pub fn SlotSet.new(size: Size) -> SlotSet {
  claim every slot in 0..size { not result.has(slot) }

  SlotSet { bits: List.filled((size + span) / 8, 0) }
}

pub inline fn SlotSet.span_at(self, start: SpanStart) -> u64 {
  claim every slot in start..start + span { has_bit(result, slot - start) == @has(slot) }

  word = @bits.load_le64(start / 8)
  proof loads_bits(@bits, start / 8)
  word
}

pub inline fn SlotSet.add(edit self, start: SpanStart, slots: u64) {
  claim every slot: Size {
    @has(slot) == ((old self).has(slot) or has_bit(slots, slot - start))
  }

  had = @span_at(start)
  @bits.store_le64(start / 8, had | slots)
}

proof fn loads_bits(bytes: [u8], at: Int) {
  require 0 <= at and at + 8 <= bytes.size

  claim every slot in 8 * at..8 * at + span {
    has_bit(bytes.load_le64(at), slot - 8 * at) == has_bit(bytes[slot / 8], slot % 8)
  } by {
    loaded_word_has_bytes(bytes, at)
  }
}
