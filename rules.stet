// The spec's rules, as a console sees them. No build has any of this.

part of telemetry

// Whether a delivery has just what it should, for the instant of a cut.
spec fn Delivery.is_of(self, cut: Cut<T>) -> Bool {
  since = cut.since else return self is :opening(picture) and is_picture_of(picture, cut)
  alarms = alarm_changes(cut.history, cut.topics, since)
  match self {
    :opening(_) => false
    :changes(changes) => alarms.size <= cut.alarm_capacity
      and alarms.is_prefix_of(changes)
      and are_latest(
        changes[alarms.size..],
        cut.history,
        since,
        id => cut.topics.has(id) and ends_routine(cut.history, id),
      )
    :overflowed(overflow) => alarms.size > cut.alarm_capacity
      and is_queue_of(overflow.alarms, overflow.lost_alarms, cut.alarm_capacity, alarms)
      and is_picture_of(overflow.picture, cut)
  }
}

spec fn is_picture_of<T: Plain>(picture: [Update<T>], cut: Cut<T>) -> Bool {
  are_latest(picture, cut.history, 0, id => cut.topics.has(id))
}

spec fn ends_routine<T: Plain>(history: [Update<T>], id: TopicId) -> Bool {
  latest(history, id) is some(update) and update.level == update.previous_level
}

// This is `collect_once` on a bus with no lock, since a proof can't see through a port.
internal fn Subscriber.collect_unlocked(edit self, edit bus: Bus<T>) -> Collected fails Problem {
  proved require @is_in_step_with(bus)
  claim succeeds and @is_in_step_with(bus)
  claim if succeeds and result is :delivered {
    bus.subscriptions.seats[@ticket.seat] is some(subscription)
      and subscription.last_delivery is some(cut)
      and @delivery().is_of(cut)
  }

  collected = bus.collect(@ticket, edit @tray)
  spec tray = @tray
  @accept(collected)
  proof if collected is :delivered
      and bus.subscriptions.seats[@ticket.seat] is some(subscription)
      and subscription.last_delivery is some(cut) {
    histories.prefix_is_history(cut.history, bus.values.history)
    if cut.since is some(since) and tray.lost_alarms == 0 {
      keeps_routine_values(tray.latest, cut, since)
    }
  }

  collected
}

// Both sides agree on whether the opening picture has been delivered.
spec fn Subscriber.is_in_step_with(self, bus: Bus<T>) -> Bool {
  bus.subscriptions.seats.get(@ticket.seat) is some(some(subscription))
    and subscription.key == @ticket.key
    and @delivery_count >= 0
    and (@delivery_count == 0) == (subscription.last_delivery is none)
}

proof fn keeps_routine_values<T: Plain>(values: [Update<T>], cut: Cut<T>, since: Int) {
  spec routine = values.filter(u => u.level == u.previous_level)

  require are_latest(values, cut.history, since, id => cut.topics.has(id))

  claim are_latest(
    routine,
    cut.history,
    since,
    id => cut.topics.has(id) and ends_routine(cut.history, id),
  )
  claim if alarm_changes(cut.history, cut.topics, since).size == 0 { identical(routine, values) }

  histories.alarms_are_all(cut.history, cut.topics, since)
}
