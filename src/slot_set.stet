// A bit for each slot of a strip, which is read and written a span at a time.
import ./strips { span }
import ./survey { SpanStart }

pub type SlotSet { bits: List<u8> }

pub spec fn SlotSet.has(self, slot: Int) -> Bool {
  slot >= 0 and @bits.get(slot / 8) is some(byte) and has_bit(byte, slot % 8)
}

pub fn SlotSet.new(size: Size) -> SlotSet {
  claim every slot in 0..size { not result.has(slot) }

  SlotSet { bits: List.filled((size + span) / 8, 0) }
}

pub inline fn SlotSet.span_at(self, start: SpanStart) -> u64 {
  claim every slot in start..start + span { has_bit(result, slot - start) == @has(slot) }

  word = @bits.load_le64(start / 8)
  proof loads_bits(@bits, start / 8)
  word
}

pub inline fn SlotSet.add(edit self, start: SpanStart, slots: u64) {
  claim every slot: Size {
    @has(slot) == ((old self).has(slot) or has_bit(slots, slot - start))
  }

  had = @span_at(start)
  @bits.store_le64(start / 8, had | slots)
  prove @bits.load_le64(start / 8) == (had | slots)
  proof loads_bits(@bits, start / 8)
  prove every slot in start..start + span { @has(slot) == has_bit(had | slots, slot - start) }
}

proof fn loads_bits(bytes: [u8], at: Int) {
  require 0 <= at and at + 8 <= bytes.size

  claim every slot in 8 * at..8 * at + span {
    has_bit(bytes.load_le64(at), slot - 8 * at) == has_bit(bytes[slot / 8], slot % 8)
  } by {
    loaded_word_has_bytes(bytes, at)
    bit_of_a_byte(bytes.load_le64(at), slot / 8 - at, slot % 8)
  }
}

proof fn bit_of_a_byte(word: u64, byte: Int, bit: Int) {
  require 0 <= byte < 8 and 0 <= bit < 8

  claim has_bit(byte_of(word, byte), bit) == has_bit(word, 8 * byte + bit)
}
