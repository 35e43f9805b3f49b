// What a publisher has to know about a topic, besides its value.

import ./groups { Group, page_size }
import ./updates { Level }

// One byte that tells a publisher whether a topic needs more than its slot written. Two bits have
// the level, two have how that differs from the level before, and one is set if the topic is
// *armed*, which means that a mailbox has to hear of its next value. So a value is *quiet*, and
// needs nothing more, just when those five bits equal its level. The next two have the
// unacknowledged level, which a quiet value leaves as it is.
pub type Gate = u8

pub const armed: Gate = 16

pub fn gate_of(level: Level, previous_level: Level, unacknowledged_level: Level) -> Gate {
  change = u8(Int(level)) ^ u8(Int(previous_level))
  u8(Int(level)) | (change << 2) | (u8(Int(unacknowledged_level)) << 5)
}

pub inline fn is_quiet_at(gate: Gate, level: Level) -> Bool { gate & 31 == u8(Int(level)) }

pub fn level_of(gate: Gate) -> Level { Level.all[gate & 3] }

pub fn previous_level_of(gate: Gate) -> Level { Level.all[(gate ^ (gate >> 2)) & 3] }

pub fn unacknowledged_level_of(gate: Gate) -> Level { Level.all[gate >> 5] }

pub spec fn is_gate(gate: Gate) -> Bool {
  gate >> 5 < 3 and gate & 3 != 3 and (gate ^ (gate >> 2)) & 3 != 3
}

// The level that two of a gate's bits stand for.
pub spec fn level_in(bits: u8) -> Level {
  if bits == 0 { :normal } else if bits == 1 { :warning } else { :critical }
}

// For each choice of eight topics, the word that arms their gates.
const armed_words: List<u64> = List.filled_by(256, choice => {
  var word: u64 = 0
  for k in 0..8 {
    if (choice >> k) & 1 == 1 { word |= u64(armed) << (8 * k) }
  }

  word
})

spec fn with_armed(gate: Gate, is_armed: Bool) -> Gate {
  if is_armed { gate | armed } else { gate & ~armed }
}

// Arms or disarms a group's topics, eight at a time.
pub inline fn set_armed(edit gates: [Gate], group: Group, is_armed: Bool) {
  claim (Int(group.page) + 1) * 64 <= gates.size
  claim every id, gate in old gates {
    gates[id] == if group.has(id) { with_armed(gate, is_armed) } else { gate }
  }

  edit page = gates.chunk(group.page, page_size)
  for eighth in 0..8 {
    set_eight_armed(edit page, 8 * eighth, group.members, is_armed)
  }
}

inline fn set_eight_armed(edit page: [Gate], at: Size, members: u64, is_armed: Bool) {
  proved require at <= 56 and page.size == 64
  claim every k in 0..64 {
    page[k]
      == if at <= k < at + 8 and has_bit(members, k) {
        with_armed((old page)[k], is_armed)
      } else {
        (old page)[k]
      }
  }

  spec before = page
  word = page.load_le64(at)
  changed = with_eight_armed(word, u8.wrap(members >> at), is_armed)
  page.store_le64(at, changed)
  proof bytes_of_word(before, at)
  proof bytes_of_word(page, at)
}

inline fn with_eight_armed(word: u64, choice: u8, is_armed: Bool) -> u64 {
  claim every k in 0..8 {
    byte_of(result, k)
      == if has_bit(choice, k) { with_armed(byte_of(word, k), is_armed) } else { byte_of(word, k) }
  }

  bits = armed_words[choice]
  if is_armed { word | bits } else { word & ~bits }
}

spec fn byte_of(word: u64, k: Int) -> u8 {
  require 0 <= k < 8

  u8.wrap(word >> (8 * k))
}

proof fn bytes_of_word(bytes: [u8], at: Int) {
  require 0 <= at, at + 8 <= bytes.size
  claim every k in 0..8 { byte_of(bytes.load_le64(at), k) == bytes[at + k] }
}
