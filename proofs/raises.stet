// How the raises that are kept agree with the history, and lemmas about that.

part of raises

spec fn Raises.of(self, id: TopicId) -> Waiting<T> {
  if id < @waiting.size { @waiting[id] } else { Waiting {} }
}

pub spec fn Raises.worst_kept(self, id: TopicId) -> Raise<T>? {
  @of(id).critical else @of(id).warning
}

pub spec fn Raises.worst_level(self, id: TopicId) -> Level {
  @worst_kept(id)?.level else Level.normal
}

spec fn Raises.kept_at(self, id: TopicId, level: Level) -> Raise<T>? {
  match level {
    :normal => none
    :warning => @of(id).warning
    :critical => @of(id).critical
  }
}

// Whether this is none, or a topic's waiting raise to this level.
spec fn Raises.may_keep(
  self,
  kept: Raise<T>?,
  id: TopicId,
  level: Level,
  history: [Update<T>],
) -> Bool {
  raise = kept else return true
  if not (1 <= raise.sequence <= history.size) { return false }
  update = history[raise.sequence - 1]
  raise.level == level
    and update.topic_id == id
    and @is_waiting(update)
    and is_raise_of(raise, update)
}

spec fn Raises.are_kept_from(self, history: [Update<T>]) -> Bool {
  (every id: TopicId {
    0 <= @acknowledged_through(id) <= history.size
      and @may_keep(@of(id).warning, id, :warning, history)
      and @may_keep(@of(id).critical, id, :critical, history)
  })
    and (every update in history {
      if @is_waiting(update) {
        @kept_at(update.topic_id, update.level) is some(raise) and raise.sequence >= update.sequence
      }
    })
    and @stay_in_view(history)
}

// Every update that has come since a waiting raise, under its name, shows its level or a worse one.
spec fn Raises.stay_in_view(self, history: [Update<T>]) -> Bool {
  every at, update in history {
    every earlier in 0..at + 1 {
      if history[earlier].topic_id == update.topic_id and @is_waiting(history[earlier]) {
        severity(update.unacknowledged_level) >= severity(history[earlier].level)
      }
    }
  }
}

spec fn uncovered<T: Plain>(kept: Raise<T>?, sequence: Int) -> Raise<T>? {
  if kept is some(raise) and raise.sequence > sequence { kept } else { none }
}

pub spec fn Raises.has_acknowledged(
  self,
  before: Raises<T>,
  acknowledgement: Acknowledgement,
) -> Bool {
  every id: TopicId {
    if id == acknowledgement.topic_id {
      @acknowledged_through(id) == max(before.acknowledged_through(id), acknowledgement.sequence)
        and identical(@of(id).warning, uncovered(before.of(id).warning, acknowledgement.sequence))
        and identical(@of(id).critical, uncovered(before.of(id).critical, acknowledgement.sequence))
    } else {
      @acknowledged_through(id) == before.acknowledged_through(id)
        and identical(@of(id), before.of(id))
    }
  }
}

proof fn after_post<T: Plain>(
  before: Raises<T>,
  after: Raises<T>,
  history: [Update<T>],
  update: Update<T>,
) {
  require before.follow(history), is_history(history)
  require is_next(update, history), carries_raises(update, history)
  require identical(after.acknowledged, before.acknowledged)
  require every id: TopicId {
    every level: Level {
      if goes_worse(update) and id == update.topic_id and level == update.level {
        after.kept_at(id, level) is some(raise) and is_raise_of(raise, update)
      } else {
        identical(after.kept_at(id, level), before.kept_at(id, level))
      }
    }
  }

  claim after.follow(history + [update])

  histories.after_next(history, update)
  prove every id: TopicId {
    identical(after.of(id).warning, after.kept_at(id, :warning))
      and identical(after.of(id).critical, after.kept_at(id, :critical))
  }

  prove after.are_kept_from(history + [update])
}

// If an acknowledgement leaves its topic's level as it was, there's nothing to publish.
pub proof fn after_acknowledgement<T: Plain>(
  before: Raises<T>,
  after: Raises<T>,
  history: [Update<T>],
  acknowledgement: Acknowledgement,
) {
  spec id = acknowledgement.topic_id

  require before.follow(history), is_history(history)
  require after.has_acknowledged(before, acknowledgement), acknowledgement.sequence <= history.size

  claim before.worst_level(id) == unacknowledged_in(history, id)
  claim severity(after.worst_level(id)) <= severity(before.worst_level(id))
  claim if after.worst_level(id) == before.worst_level(id) { after.follow(history) }
  claim after.await_repeat(history, id)
}

// Whether it would follow a history, if not for one topic's unacknowledged level.
pub spec fn Raises.await_repeat(self, history: [Update<T>], changed: TopicId) -> Bool {
  opaque
  @are_kept_from(history) and every id: TopicId {
    id == changed or unacknowledged_in(history, id) == @worst_level(id)
  }
}

pub proof fn after_routine<T: Plain>(raises: Raises<T>, history: [Update<T>], update: Update<T>) {
  require raises.await_repeat(history, update.topic_id), update.level == update.previous_level
  require update.unacknowledged_level == raises.worst_level(update.topic_id)
  claim raises.follow(history + [update])
}

pub proof fn ignore_quiet_values<T: Plain>(
  raises: Raises<T>,
  earlier: [Update<T>],
  history: [Update<T>],
) {
  require raises.follow(earlier), is_routinely_after(history, earlier)
  decreases history.size
  claim raises.follow(history)

  if history.size > earlier.size {
    ignore_quiet_values(raises, earlier, history[..history.size - 1])
  }
}

// A waiting raise shows in its topic's latest update, at any instant since.
pub proof fn shows_at<T: Plain>(
  raises: Raises<T>,
  history: [Update<T>],
  earlier: [Update<T>],
  at: Int,
) {
  require raises.follow(history), earlier.is_prefix_of(history)
  require 0 <= at < earlier.size, raises.is_waiting(earlier[at])
  claim severity(unacknowledged_in(earlier, earlier[at].topic_id)) >= severity(earlier[at].level)
}
