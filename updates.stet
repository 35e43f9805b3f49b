// What a subscriber receives, and how it acknowledges.

// From best to worst.
pub type Level = normal | warning | critical

internal fn Level.is_worse_than(self, other: Level) -> Bool { Int(self) > Int(other) }

// Stands for a name. A bus numbers its names from 0, in the order that they were registered.
pub type TopicId = u32

// One published value. T is plain, so an update has a fixed size and owns no memory.
pub data Update<T: Plain> {
  topic_id: TopicId,
  // The bus numbers all of its updates from 1, in the order that they were published.
  sequence: Int,
  value: T,
  level: Level,
  // The level of the value before this one under the same name, or normal if there was none.
  previous_level: Level,
  // The worst level among the name's waiting raises just after this update, or else normal.
  unacknowledged_level: Level,
}

// An update that isn't an alarm change is routine, even if its name is still in alarm.
pub fn Update.is_alarm_change(self) -> Bool { @level != @previous_level }

// A raise is an alarm change to a worse level. It waits until it's acknowledged.
pub fn Update.is_raise(self) -> Bool { @level.is_worse_than(@previous_level) }

// What tripped an alarm.
pub data Raise<T: Plain> { value: T, level: Level, sequence: Int }

// Covers a topic's raises up to and including a sequence, which is that of the update that the
// controller was looking at.
pub data Acknowledgement { topic_id: TopicId, sequence: Int }
