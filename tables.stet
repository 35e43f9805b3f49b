// The current value of every topic. All mailboxes share this one copy, so most of the time a
// publisher only has to write here, however many subscribers there are.

import masks
import ./gates {
  Gate, armed, gate_of, is_gate, is_quiet_at, level_in, level_of, previous_level_of, set_armed,
  unacknowledged_level_of,
}
import ./groups { Group, page_size }
import ./histories {
  are_latest, carries_raises, is_history, is_next, is_repeat, is_routinely_after, latest,
}
import ./updates { Level, TopicId, Update }

// A sequence of 0 marks a topic that has never had a value.
data Slot<T: Plain> { value: T, sequence: Int }

// Values that cost more than this are too large to copy a page at a time.
const most_page_value_cost = 8

pub type Table<T: Plain> {
  // Copying one of its values costs about as much as copying this many small ones.
  pub readonly value_cost: Size,
  pub readonly last_sequence: Int = 0,
  // There's no T to fill a slot with until one is published, so this ends at the last topic that
  // has had a value.
  slots: List<Slot<T>> = [],
  // This has whole pages.
  gates: List<Gate> = [],
  // Every update that has been stored.
  pub readonly history: ProofOnly<List<Update<T>>> = proof_only([]),
}
  claim @last_sequence == @history.size and is_history(@history)
  claim @slots.size <= @gates.size and every gate in @gates { is_gate(gate) }

  // It has just the last value that was published under each topic.
  claim every id: TopicId {
    identical(value_in(@slots, @gates, id), latest(@history, id))
  }

  claim every update in @history { update.topic_id < @slots.size }
  claim every method except [store] { @slots.size == old @slots.size }

  // A topic starts out normal.
  claim every id: TopicId {
    id >= @gates.size or value_in(@slots, @gates, id) is not none or @gates[id] & ~armed == 0
  }

spec fn value_in<T: Plain>(slots: [Slot<T>], gates: [Gate], id: TopicId) -> Update<T>? {
  if id >= slots.size or id >= gates.size or slots[id].sequence == 0 { return none }
  Update {
    topic_id: id,
    sequence: slots[id].sequence,
    value: slots[id].value,
    level: level_in(gates[id] & 3),
    previous_level: level_in((gates[id] ^ (gates[id] >> 2)) & 3),
    unacknowledged_level: level_in(gates[id] >> 5),
  }
}

// No topic from this one on has had a value.
pub spec fn Table.end(self) -> Int { @slots.size }

pub spec fn Table.is_armed(self, id: TopicId) -> Bool {
  opaque
  id < @gates.size and @gates[id] & armed != 0
}

pub fn Table.new(max_names: Size, value_cost: Size = 1) -> Table<T> {
  claim result.history.is_empty() and result.end() == 0

  var new = Table<T> { value_cost }

  // Growing these later would hold up every publisher while they were moved.
  new.slots.reserve_exact(max_names)
  new.gates.reserve_exact(max_names.round_up(page_size))
  new
}

pub fn Table.has_large_values(self) -> Bool { @value_cost > most_page_value_cost }

pub fn Table.add_page(edit self) {
  claim identical(@history, old @history)
  claim every id: TopicId { @is_armed(id) == (old self).is_armed(id) }

  @gates.grow_by(page_size, gate_of(:normal, :normal, :normal))
}

// Nothing has been stored since, and nothing disarmed.
pub spec fn Table.is_armed_after(self, before: Table<T>) -> Bool {
  identical(@history, before.history) and every id: TopicId {
    if before.is_armed(id) { @is_armed(id) }
  }
}

// The topic isn't armed, and neither this value nor the one before it is an alarm change.
pub spec fn Table.is_quiet(self, id: TopicId, level: Level) -> Bool {
  not @is_armed(id)
    and latest(@history, id) is some(last)
    and last.level == level
    and last.previous_level == level
}

// All that has been stored since is routine, and of topics that aren't armed.
pub spec fn Table.is_quietly_after(self, before: Table<T>) -> Bool {
  is_routinely_after(@history, before.history)
    and @gates == before.gates
    and every at in before.history.size..@history.size { not @is_armed(@history[at].topic_id) }
}

pub spec fn is_update_of<T: Plain>(update: Update<T>, parts: (TopicId, T, Level)) -> Bool {
  identical((update.topic_id, update.value, update.level), parts)
}

// Stores a value and returns true if it's quiet, and otherwise does nothing.
pub inline fn Table.store_if_quiet(edit self, id: TopicId, value: T, level: Level) -> Bool {
  claim if result {
    @history.size == old @history.size + 1
      and @is_quietly_after(old self)
      and is_update_of(@history[old @history.size], (id, value, level))
  } else {
    identical(self, old self)
  }

  claim if (old self).is_quiet(id, level) { result }

  if id >= @slots.size or not is_quiet_at(@gates[id], level) { return false }
  @last_sequence += 1
  @slots[id] = Slot { value, sequence: @last_sequence }
  spec update = Update {
    topic_id: id,
    sequence: @last_sequence,
    value,
    level,
    previous_level: level,
    unacknowledged_level: level_in(@gates[id] >> 5),
  }

  proof histories.after_next(@history, update)
  @history = proof_only(@history + [update])
  true
}

// Stores items for as long as they're quiet, and returns how many were. Its loop has no calls, and
// writes nothing that another thread is waiting to read.
pub inline fn Table.store_while_quiet<T: Plain, Item: Plain>(
  edit self,
  items: [Item],
  parts_of: fn(Item) -> (TopicId, T, Level),
) -> Size {
  claim result <= items.size and @history.size == old @history.size + result
  claim @is_quietly_after(old self)
  claim every at in 0..result {
    is_update_of(@history[old @history.size + at], parts_of(items[at]))
  }

  claim if result < items.size {
    not @is_quiet(parts_of(items[result]).0, parts_of(items[result]).2)
  }

  spec var history = @history
  edit slots = @slots[..]
  gates = @gates[..slots.size]
  var sequence = @last_sequence
  for done, item in items {
    invariant sequence == history.size and sequence == old @history.size + done
    invariant is_history(history) and (old @history).is_prefix_of(history)
    invariant every id: TopicId { identical(value_in(slots, gates, id), latest(history, id)) }

    // This is why no mailbox needs to hear of them.
    invariant every at in old @history.size..history.size {
      history[at].level == history[at].previous_level
        and history[at].topic_id < gates.size
        and gates[history[at].topic_id] & armed == 0
        and history[at].unacknowledged_level == level_in(gates[history[at].topic_id] >> 5)
    }

    (id, value, level) = parts_of(item)
    if id >= slots.size or not is_quiet_at(gates[id], level) { break }
    sequence += 1
    slots[id] = Slot { value, sequence }
    spec update = Update {
      topic_id: id,
      sequence,
      value,
      level,
      previous_level: level,
      unacknowledged_level: level_in(gates[id] >> 5),
    }

    // The prover needs this said if the values are arrays.
    prove identical(value_in(slots, gates, id), update)
    proof histories.after_next(history, update)
    spec history = history + [update]
  }

  @history = proof_only(history)
  sequence - replace(edit @last_sequence, sequence)
}

// Returns the update that a value will be, if it's the next to be stored.
pub fn Table.next_update(self, id: TopicId, value: T, level: Level) -> Update<T> {
  claim is_update_of(result, (id, value, level)) and is_next(result, @history)
  claim carries_raises(result, @history)

  var update = Update {
    topic_id: id,
    sequence: @last_sequence + 1,
    value,
    level,
    previous_level: level_of(@gates[id]),
    unacknowledged_level: unacknowledged_level_of(@gates[id]),
  }

  if update.is_raise() and level.is_worse_than(update.unacknowledged_level) {
    update.unacknowledged_level = level
  }

  update
}

// Returns the routine update that repeats a topic's value with a new unacknowledged level.
pub fn Table.next_repeat(self, id: TopicId, unacknowledged_level: Level) -> Update<T> {
  claim result.topic_id == id and result.unacknowledged_level == unacknowledged_level
  claim is_next(result, @history)
    and if latest(@history, id) is not none { is_repeat(result, @history) }

  Update { ..@next_update(id, @slots[id].value, level_of(@gates[id])), unacknowledged_level }
}

// Makes an update its topic's current value, and disarms the topic.
internal fn Table.store(edit self, update: Update<T>) {
  proved require is_next(update, @history)
  claim identical(@history, old @history + [update])
  claim @end() == max((old self).end(), update.topic_id + 1)
  claim every id: TopicId {
    @is_armed(id) == (id != update.topic_id and (old self).is_armed(id))
  }

  id = update.topic_id
  @slots.grow_to(Int(id) + 1, Slot { value: update.value, sequence: 0 })
  @slots[id] = Slot { value: update.value, sequence: update.sequence }
  @gates[id] = gate_of(update.level, update.previous_level, update.unacknowledged_level)
  @last_sequence = update.sequence

  // The gate gives all of the update's levels back.
  prove identical(value_in(@slots, @gates, id), update)
  @history = proof_only(@history + [update])
}

pub fn Table.arm(edit self, group: Group) {
  claim identical(@history, old @history)
  claim every id: TopicId { @is_armed(id) == ((old self).is_armed(id) or group.has(id)) }

  set_armed(edit @gates, group, true)
  proof keeps_values(@slots, old @gates, @gates)
}

pub fn Table.disarm(edit self, group: Group) {
  claim identical(@history, old @history)
  claim every id: TopicId {
    @is_armed(id) == ((old self).is_armed(id) and not group.has(id))
  }

  set_armed(edit @gates, group, false)
  proof keeps_values(@slots, old @gates, @gates)
}

// Arming and disarming change no value. Saying so makes their proofs much quicker.
proof fn keeps_values<T: Plain>(slots: [Slot<T>], before: [Gate], after: [Gate]) {
  require after.size == before.size,
    every at, gate in after { gate & ~armed == before[at] & ~armed }
  claim every id: TopicId {
    identical(value_in(slots, after, id), value_in(slots, before, id))
  }
}

// Appends the current value of each of these topics that was published after the given sequence.
pub fn Table.copy_newer(self, group: Group, sequence: Size, edit updates: List<Update<T>>) {
  spec start = old updates.size

  claim (old updates).is_prefix_of(updates)
  claim are_latest(updates[start..], @history, sequence, id => group.has(id))

  var rest = group.members
  spec var from = 0
  while rest != 0 {
    invariant every k in 0..64 {
      has_bit(rest, k) == (k >= from and has_bit(group.members, k))
    }

    invariant are_latest(
      updates[start..],
      @history,
      sequence,
      id => group.has(id) and id % 64 < from,
    )

    id = Int(group.page) * page_size + masks.first_set_bit(rest)
    if @slots.get(id) is some(slot) and slot.sequence > sequence {
      updates.push(Update {
        topic_id: u32(id),
        sequence: slot.sequence,
        value: slot.value,
        level: level_of(@gates[id]),
        previous_level: previous_level_of(@gates[id]),
        unacknowledged_level: unacknowledged_level_of(@gates[id]),
      })
    }

    spec from = masks.first_set_bit(rest) + 1
    rest = masks.clear_first_set_bit(rest)
  }
}
