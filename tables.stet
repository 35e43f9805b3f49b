// The current value of every topic. All mailboxes share this one copy, so most of the time a
// publisher only has to write here, however many subscribers there are.

import ./groups { Group, page_size }
import ./updates { Level, TopicId, Update }

// A sequence of 0 marks a topic that has never had a value.
data Slot<T: Plain> { value: T, sequence: Int }

// One byte that tells a publisher whether a topic needs more than its slot written. Two bits have
// the level, two have how that differs from the level before, and one is set if the topic is
// *armed*, which means that a mailbox has to hear of its next value. So a value is *quiet*, and
// needs nothing more, just when the whole byte equals its level.
type Gate = u8

const armed: Gate = 16

fn gate_of(level: Level, previous_level: Level) -> Gate {
  u8(Int(level)) | ((u8(Int(level)) ^ u8(Int(previous_level))) << 2)
}

fn level_of(gate: Gate) -> Level { Level.all[gate & 3] }

fn previous_level_of(gate: Gate) -> Level { Level.all[(gate ^ (gate >> 2)) & 3] }

// For each choice of eight topics, the word that arms their gates.
const armed_words: List<u64> = List.filled_by(256, choice => {
  var word: u64 = 0
  for k in 0..8 {
    if (choice >> k) & 1 == 1 { word |= u64(armed) << (8 * k) }
  }

  word
})

pub type Table<T: Plain> {
  pub readonly last_sequence: Int = 0,
  // There's no T to fill a slot with until one is published, so this ends at the last topic that
  // has had a value.
  slots: List<Slot<T>> = [],
  // This has whole pages.
  gates: List<Gate> = [],
}

pub fn Table.new(max_names: Size) -> Table<T> {
  var new = Table<T> {}

  // Growing these later would hold up every publisher while they were moved.
  new.slots.reserve_exact(max_names)
  new.gates.reserve_exact(max_names.round_up(page_size))
  new
}

pub fn Table.add_page(edit self) { @gates.grow_by(page_size, gate_of(:normal, :normal)) }

// Stores a value and returns true if it's quiet, and otherwise does nothing.
pub inline fn Table.store_if_quiet(edit self, id: TopicId, value: T, level: Level) -> Bool {
  if id >= @slots.size or @gates[id] != gate_of(level, level) { return false }
  @last_sequence += 1
  @slots[id] = Slot { value, sequence: @last_sequence }
  true
}

// Stores items for as long as they're quiet, and returns how many were. Its loop has no calls, and
// writes nothing that another thread is waiting to read.
pub inline fn Table.store_while_quiet<T: Plain, Item: Plain>(
  edit self,
  items: [Item],
  parts_of: fn(Item) -> (TopicId, T, Level),
) -> Size {
  edit slots = @slots[..]
  gates = @gates[..slots.size]
  var sequence = @last_sequence
  for item in items {
    (id, value, level) = parts_of(item)
    if id >= slots.size or gates[id] != gate_of(level, level) { break }
    sequence += 1
    slots[id] = Slot { value, sequence }
  }

  sequence - replace(edit @last_sequence, sequence)
}

// Returns the update that a value will be, if it's the next to be stored.
pub fn Table.next_update(self, id: TopicId, value: T, level: Level) -> Update<T> {
  Update {
    topic_id: id,
    sequence: @last_sequence + 1,
    value,
    level,
    previous_level: level_of(@gates[id]),
  }
}

// Makes an update its topic's current value, and disarms the topic.
pub fn Table.store(edit self, update: Update<T>) {
  id = update.topic_id
  @slots.grow_to(Int(id) + 1, Slot { value: update.value, sequence: 0 })
  @slots[id] = Slot { value: update.value, sequence: update.sequence }
  @gates[id] = gate_of(update.level, update.previous_level)
  @last_sequence = update.sequence
}

pub fn Table.arm(edit self, group: Group) { @edit_gates(group, (gates, bits) => gates | bits) }

pub fn Table.disarm(edit self, group: Group) { @edit_gates(group, (gates, bits) => gates & ~bits) }

// Changes a page's gates eight at a time.
inline fn Table.edit_gates(edit self, group: Group, change: fn(u64, u64) -> u64) {
  edit gates = @gates.chunk(group.page, page_size)
  for at in 0..page_size by 8 {
    gates.store_le64(at, change(gates.load_le64(at), armed_words[u8.wrap(group.members >> at)]))
  }
}

// Appends the current value of each of these topics that was published after the given sequence.
pub fn Table.copy_newer(self, group: Group, sequence: Int, edit updates: List<Update<T>>) {
  group.each(id => if @slots.get(id) is some(slot) and slot.sequence > sequence {
    updates.push(Update {
      topic_id: u32(id),
      sequence: slot.sequence,
      value: slot.value,
      level: level_of(@gates[id]),
      previous_level: previous_level_of(@gates[id]),
    })
  })
}
