// The raises that wait to be acknowledged.
//
// However many a topic has, only the latest at each level is kept. Whatever covers that one covers
// the earlier ones too, so some raise waits at a level just when its latest does.

import ./updates { Acknowledgement, Level, Raise, TopicId, Update }

data Waiting<T: Plain> { warning: Raise<T>? = none, critical: Raise<T>? = none }

pub type Raises<T: Plain> {
  // Each topic's, by its id.
  waiting: List<Waiting<T>> = [],
}

pub fn Raises.new(max_names: Size) -> Raises<T> {
  var raises = Raises<T> {}

  // Growing this later would hold up every publisher while it was moved.
  raises.waiting.reserve_exact(max_names)
  raises
}

pub fn Raises.add_topic(edit self) { @waiting.push(Waiting {}) }

// Takes in a published update, and keeps it if it's a raise.
pub fn Raises.post(edit self, update: Update<T>) {
  if not update.is_raise() { return }
  raise = Raise { value: update.value, level: update.level, sequence: update.sequence }
  edit waiting = @waiting[update.topic_id]
  if raise.level is :critical { waiting.critical = raise } else { waiting.warning = raise }
}

// Drops the raises that an acknowledgement covers.
pub fn Raises.acknowledge(edit self, acknowledgement: Acknowledgement) {
  edit waiting = @waiting[acknowledgement.topic_id]
  drop_if_covered(edit waiting.warning, acknowledgement.sequence)
  drop_if_covered(edit waiting.critical, acknowledgement.sequence)
}

fn drop_if_covered<T: Plain>(edit kept: Raise<T>?, sequence: Int) {
  if kept is some(raise) and raise.sequence <= sequence { kept = none }
}

pub fn Raises.unacknowledged_level(self, id: TopicId) -> Level { @worst(id)?.level else :normal }

// Returns the latest of a topic's worst waiting raises.
pub fn Raises.worst(self, id: TopicId) -> Raise<T>? {
  waiting = try @waiting.get(id)
  waiting.critical else waiting.warning
}
