// The raises that wait to be acknowledged.
//
// However many a topic has, only the latest at each level is kept. Whatever covers that one covers
// the earlier ones too, so some raise waits at a level just when its latest does.

part proofs/raises

import ./histories {
  carries_raises, goes_worse, is_history, is_next, is_routinely_after, severity, unacknowledged_in,
}
import ./updates { Acknowledgement, Level, Raise, TopicId, Update }

data Waiting<T: Plain> { warning: Raise<T>? = none, critical: Raise<T>? = none }

pub type Raises<T: Plain> {
  // Each topic's, by its id.
  waiting: List<Waiting<T>> = [],
  // The highest sequence that each topic has been acknowledged at.
  pub readonly acknowledged: ProofOnly<SpecMap<TopicId, Int>> = proof_only(SpecMap<TopicId, Int>()),
}

pub spec fn Raises.acknowledged_through(self, id: TopicId) -> Int { @acknowledged.get(id) else 0 }

// Whether an update is a raise that no acknowledgement has covered.
pub spec fn Raises.is_waiting(self, update: Update<T>) -> Bool {
  goes_worse(update) and update.sequence > @acknowledged_through(update.topic_id)
}

// Whether a raise is the latest of a topic's worst waiting ones, or else none is waiting.
pub spec fn Raises.is_worst(self, found: Raise<T>?, id: TopicId, history: [Update<T>]) -> Bool {
  raise = found
    else return every update in history { update.topic_id != id or not @is_waiting(update) }
  (any update in history {
    update.topic_id == id and @is_waiting(update) and is_raise_of(raise, update)
  })
    and every update in history {
      if update.topic_id == id and @is_waiting(update) {
        severity(update.level) < severity(raise.level)
          or update.level == raise.level and update.sequence <= raise.sequence
      }
    }
}

spec fn is_raise_of<T: Plain>(raise: Raise<T>, update: Update<T>) -> Bool {
  identical(raise.value, update.value)
    and raise.level == update.level
    and raise.sequence == update.sequence
}

// Whether it has kept what it should of a history, and each topic's last update agrees with it.
pub spec fn Raises.follow(self, history: [Update<T>]) -> Bool {
  opaque
  @are_kept_from(history)
    and every id: TopicId { unacknowledged_in(history, id) == @worst_level(id) }
}

pub fn Raises.new(max_names: Size) -> Raises<T> {
  claim result.follow([]) and result.acknowledged.is_empty()

  var raises = Raises<T> {}

  // Growing this later would hold up every publisher while it was moved.
  raises.waiting.reserve_exact(max_names)
  raises
}

pub fn Raises.add_topic(edit self, history: ProofOnly<List<Update<T>>>) {
  claim @follow(history) == (old self).follow(history)
  claim identical(@acknowledged, old @acknowledged)

  @waiting.push(Waiting {})
}

// Takes in a published update, and keeps it if it's a raise.
internal fn Raises.post(edit self, update: Update<T>, history: ProofOnly<List<Update<T>>>) {
  proved require @follow(history) and is_history(history)
  proved require is_next(update, history) and carries_raises(update, history)
  claim @follow(history + [update]) by { after_post(old self, self, history, update) }
  claim identical(@acknowledged, old @acknowledged) and @is_waiting(update) == goes_worse(update)

  if not update.is_raise() { return }
  raise = Raise { value: update.value, level: update.level, sequence: update.sequence }
  edit waiting = @waiting[update.topic_id]
  if raise.level is :critical { waiting.critical = raise } else { waiting.warning = raise }
}

// Drops the raises that an acknowledgement covers.
pub fn Raises.acknowledge(edit self, acknowledgement: Acknowledgement) {
  claim @has_acknowledged(old self, acknowledgement)

  Acknowledgement { topic_id, sequence } = acknowledgement
  edit waiting = @waiting[topic_id]
  drop_if_covered(edit waiting.warning, sequence)
  drop_if_covered(edit waiting.critical, sequence)
  @acknowledged = proof_only(
    @acknowledged.with_entry(topic_id, max(@acknowledged.get(topic_id) else 0, sequence))
  )
}

fn drop_if_covered<T: Plain>(edit kept: Raise<T>?, sequence: Int) {
  if kept is some(raise) and raise.sequence <= sequence { kept = none }
}

pub fn Raises.unacknowledged_level(self, id: TopicId) -> Level {
  claim result == @worst_level(id)

  @worst(id)?.level else :normal
}

// Returns the latest of a topic's worst waiting raises.
pub fn Raises.worst(self, id: TopicId) -> Raise<T>? {
  claim identical(result, @worst_kept(id))

  waiting = try @waiting.get(id)
  waiting.critical else waiting.warning
}
