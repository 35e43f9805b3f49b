// The words that claims use for the bus's rules. Nothing here is compiled.
//
// A *history* is every update that a bus has published, oldest first. The bus doesn't store its
// history, but proofs keep track of it, and each rule says how a delivery follows from it.

import ./updates { Level, TopicId, Update }

// A topic's value at the end of a history, if it has had one.
pub spec fn latest<T: Plain>(history: [Update<T>], id: TopicId) -> Update<T>? {
  decreases history.size
  claim if result is some(update) { update.topic_id == id }
  claim if result is some(update) {
    any at in 0..history.size { identical(history[at], update) }
  }

  if history.size == 0 { return none }
  last = history[history.size - 1]
  if last.topic_id == id { last } else { latest(history[..history.size - 1], id) }
}

// Whether an update can follow a history: it has the next number, and its topic's last level.
pub spec fn is_next<T: Plain>(update: Update<T>, history: [Update<T>]) -> Bool {
  update.sequence == history.size + 1
    and update.previous_level == (latest(history, update.topic_id)?.level else Level.normal)
}

pub spec fn is_history<T: Plain>(updates: [Update<T>]) -> Bool {
  decreases updates.size
  claim if result {
    every at, update in updates { update.sequence == at + 1 }
  }

  if updates.size == 0 { return true }
  earlier = updates[..updates.size - 1]
  is_history(earlier) and is_next(updates[updates.size - 1], earlier)
}

// Whether these are the latest values of the chosen topics, each once, apart from those that have
// had none after the given sequence.
pub spec fn are_latest<T: Plain>(
  updates: [Update<T>],
  history: [Update<T>],
  after: Int,
  is_chosen: fn(TopicId) -> Bool,
) -> Bool {
  updates.all_distinct(update => update.topic_id)
    and (every update in updates {
      is_chosen(update.topic_id)
        and update.sequence > after
        and identical(latest(history, update.topic_id), update)
    })
    and every id: TopicId {
      if is_chosen(id) and latest(history, id) is some(last) and last.sequence > after {
        any update in updates { update.topic_id == id }
      }
    }
}

// The alarm changes of some topics that came after the given sequence, oldest first.
pub spec fn alarm_changes<T: Plain>(
  history: [Update<T>],
  topics: SpecSet<TopicId>,
  after: Int,
) -> [Update<T>] {
  opaque
  history.filter(
    update => update.sequence > after
      and topics.has(update.topic_id)
      and update.level != update.previous_level
  )
}

pub spec fn severity(level: Level) -> Int {
  match level {
    :normal => 0
    :warning => 1
    :critical => 2
  }
}

pub spec fn goes_worse<T: Plain>(update: Update<T>) -> Bool {
  severity(update.level) > severity(update.previous_level)
}

// The unacknowledged level in a topic's last update.
pub spec fn unacknowledged_in<T: Plain>(history: [Update<T>], id: TopicId) -> Level {
  latest(history, id)?.unacknowledged_level else Level.normal
}

// Whether all that a history has gained is routine, and keeps its topic's unacknowledged level.
pub spec fn is_routinely_after<T: Plain>(history: [Update<T>], earlier: [Update<T>]) -> Bool {
  earlier.is_prefix_of(history) and every at in earlier.size..history.size {
    history[at].level == history[at].previous_level
      and history[at].unacknowledged_level == unacknowledged_in(earlier, history[at].topic_id)
  }
}

// Whether an update's unacknowledged level is right for a value that's published after a history.
pub spec fn carries_raises<T: Plain>(update: Update<T>, history: [Update<T>]) -> Bool {
  severity(update.unacknowledged_level) == max(
    severity(unacknowledged_in(history, update.topic_id)),
    if goes_worse(update) { severity(update.level) } else { 0 },
  )
}

// Whether an update is routine, and has the value and level that its topic already had.
pub spec fn is_repeat<T: Plain>(update: Update<T>, history: [Update<T>]) -> Bool {
  latest(history, update.topic_id) is some(last)
    and identical(update.value, last.value)
    and update.level == last.level
    and update.previous_level == last.level
}

pub spec fn has_only_repeats<T: Plain>(history: [Update<T>], earlier: [Update<T>]) -> Bool {
  earlier.is_prefix_of(history)
    and every at in earlier.size..history.size { is_repeat(history[at], earlier) }
}

// Whether all that a history has gained is of the chosen topics, in the order of their ids and so
// at most once for each, and lowers its topic's unacknowledged level.
pub spec fn has_only_lowerings<T: Plain>(
  history: [Update<T>],
  earlier: [Update<T>],
  is_chosen: fn(TopicId) -> Bool,
) -> Bool {
  every at in earlier.size..history.size {
    is_chosen(history[at].topic_id)
      and severity(history[at].unacknowledged_level)
        < severity(unacknowledged_in(earlier, history[at].topic_id))
      and every other in earlier.size..at { history[other].topic_id < history[at].topic_id }
  }
}

// Whether a queue has the oldest of these alarm changes that fit, and has counted the rest.
pub spec fn is_queue_of<T: Plain>(
  queue: [Update<T>],
  lost_count: Int,
  capacity: Int,
  alarms: [Update<T>],
) -> Bool {
  queue.is_prefix_of(alarms)
    and queue.size == min(alarms.size, capacity)
    and lost_count == alarms.size - queue.size
}

// The instant that a delivery is of, and whom it's for.
pub spec data Cut<T: Plain> {
  history: List<Update<T>> = [],
  // The history's size at the subscriber's cut before this one, if there was one.
  since: Int? = none,
  topics: SpecSet<TopicId> = SpecSet<TopicId>(),
  alarm_capacity: Int = 0,
}

// The first delivery is a picture, and so is one whose alarm changes don't fit.
pub spec fn Cut.is_picture(self) -> Bool {
  if @since is some(since) {
    alarm_changes(@history, @topics, since).size > @alarm_capacity
  } else {
    true
  }
}

// A picture has every topic's value, and any other delivery those that are new since the last.
pub spec fn Cut.skipped(self) -> Int {
  if @is_picture() { 0 } else { @since else 0 }
}

// Whether a subscriber's next cut takes up just where this one left off. It can only have gained
// topics that had no value yet.
pub spec fn Cut.leads_to(self, next: Cut<T>) -> Bool {
  next.since == @history.size
    and @history.is_prefix_of(next.history)
    and are_all_new(@topics, next.topics, @history)
}

pub spec fn Cut.comes_after(self, previous: Cut<T>?) -> Bool {
  if previous is some(cut) { cut.leads_to(self) } else { @since is none }
}

// Whether a set of topics has lost none, and gained only those with no value in a history.
pub spec fn are_all_new<T: Plain>(
  before: SpecSet<TopicId>,
  after: SpecSet<TopicId>,
  history: [Update<T>],
) -> Bool {
  (every id: TopicId {
    if before.has(id) { after.has(id) }
  })
    and every update in history {
      before.has(update.topic_id) or not after.has(update.topic_id)
    }
}

pub proof fn after_next<T: Plain>(history: [Update<T>], update: Update<T>) {
  claim is_history(history + [update]) == (is_history(history) and is_next(update, history))
  claim every id: TopicId {
    identical(
      latest(history + [update], id),
      if update.topic_id == id { update } else { latest(history, id) },
    )
  }
}

pub proof fn latest_is_unchanged<T: Plain>(
  earlier: [Update<T>],
  history: [Update<T>],
  id: TopicId,
) {
  require earlier.is_prefix_of(history)
  require every at in earlier.size..history.size { history[at].topic_id != id }
  decreases history.size
  claim identical(latest(history, id), latest(earlier, id))

  if history.size > earlier.size {
    latest_is_unchanged(earlier, history[..history.size - 1], id)
  }
}

pub proof fn alarms_after_next<T: Plain>(
  history: [Update<T>],
  update: Update<T>,
  topics: SpecSet<TopicId>,
  after: Int,
) {
  require update.sequence > after
  claim identical(
    alarm_changes(history + [update], topics, after),
    if topics.has(update.topic_id) and update.level != update.previous_level {
      alarm_changes(history, topics, after) + [update]
    } else {
      alarm_changes(history, topics, after)
    },
  )
}

pub proof fn alarms_are_unchanged<T: Plain>(
  earlier: [Update<T>],
  history: [Update<T>],
  topics: SpecSet<TopicId>,
  after: Int,
) {
  require earlier.is_prefix_of(history)
  require every at in earlier.size..history.size {
    not topics.has(history[at].topic_id) or history[at].level == history[at].previous_level
  }

  decreases history.size
  claim identical(alarm_changes(history, topics, after), alarm_changes(earlier, topics, after))

  if history.size > earlier.size {
    alarms_are_unchanged(earlier, history[..history.size - 1], topics, after)
  }
}

pub proof fn new_topics_have_no_alarms<T: Plain>(
  history: [Update<T>],
  before: SpecSet<TopicId>,
  topics: SpecSet<TopicId>,
  after: Int,
) {
  require are_all_new(before, topics, history)
  claim identical(alarm_changes(history, topics, after), alarm_changes(history, before, after))
}

pub proof fn prefix_is_history<T: Plain>(earlier: [Update<T>], history: [Update<T>]) {
  require earlier.is_prefix_of(history), is_history(history)
  decreases history.size
  claim is_history(earlier)

  if history.size > earlier.size { prefix_is_history(earlier, history[..history.size - 1]) }
}

pub proof fn alarms_are_all<T: Plain>(history: [Update<T>], topics: SpecSet<TopicId>, after: Int) {
  spec alarms = alarm_changes(history, topics, after)

  claim every update in history {
    if update.sequence > after
        and topics.has(update.topic_id)
        and update.level != update.previous_level {
      any alarm in alarms { identical(alarm, update) }
    }
  }

  claim every alarm in alarms {
    alarm.sequence > after
      and topics.has(alarm.topic_id)
      and alarm.level != alarm.previous_level
      and any update in history { identical(alarm, update) }
  }

  claim if is_history(history) {
    every at, alarm in alarms {
      every earlier in 0..at { alarms[earlier].sequence < alarm.sequence }
    }
  }
}

pub proof fn latest_is_last<T: Plain>(history: [Update<T>], id: TopicId) {
  decreases history.size
  claim if latest(history, id) is some(found) {
    any at in 0..history.size {
      identical(history[at], found)
        and every later in at + 1..history.size { history[later].topic_id != id }
    }
  } else {
    every update in history { update.topic_id != id }
  }

  if history.size > 0 { latest_is_last(history[..history.size - 1], id) }
}

pub proof fn repeats_add_up<T: Plain>(first: [Update<T>], second: [Update<T>], third: [Update<T>]) {
  require has_only_repeats(second, first), has_only_repeats(third, second)
  claim has_only_repeats(third, first)
}

pub proof fn lowerings_add_up<T: Plain>(
  first: [Update<T>],
  second: [Update<T>],
  third: [Update<T>],
  is_early: fn(TopicId) -> Bool,
  is_late: fn(TopicId) -> Bool,
) {
  require first.is_prefix_of(second), has_only_lowerings(second, first, is_early)
  require second.is_prefix_of(third), has_only_lowerings(third, second, is_late)
  require every early: TopicId {
    every late: TopicId {
      if is_early(early) and is_late(late) { early < late }
    }
  }

  claim has_only_lowerings(third, first, id => is_early(id) or is_late(id))

  prove every at in second.size..third.size {
    identical(latest(second, third[at].topic_id), latest(first, third[at].topic_id))
  } by {
    latest_is_unchanged(first, second, third[at].topic_id)
  }
}
