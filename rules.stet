// The spec's rules, as a console sees them. No build has any of this.

part of telemetry

// Whether a delivery has just what it should, for the instant of a cut.
spec fn Delivery.is_of(self, cut: Cut<T>) -> Bool {
  since = cut.since else return self is :opening(picture) and is_picture_of(picture, cut)
  alarms = alarm_changes(cut.history, cut.topics, since)
  match self {
    :opening(_) => false
    :changes(changes) => alarms.size <= cut.alarm_capacity
      and alarms.is_prefix_of(changes)
      and are_latest(
        changes[alarms.size..],
        cut.history,
        since,
        id => cut.topics.has(id) and ends_routine(cut.history, id),
      )
    :overflowed(overflow) => alarms.size > cut.alarm_capacity
      and is_queue_of(overflow.alarms, overflow.lost_alarms, cut.alarm_capacity, alarms)
      and is_picture_of(overflow.picture, cut)
  }
}

spec fn is_picture_of<T: Plain>(picture: [Update<T>], cut: Cut<T>) -> Bool {
  are_latest(picture, cut.history, 0, id => cut.topics.has(id))
}

spec fn ends_routine<T: Plain>(history: [Update<T>], id: TopicId) -> Bool {
  latest(history, id) is some(update) and update.level == update.previous_level
}

// A delivery's updates, in the order that a console applies them.
spec fn Delivery.in_order(self) -> [Update<T>] {
  match self {
    :opening(picture) => picture
    :changes(changes) => changes
    :overflowed(overflow) => overflow.alarms + overflow.picture
  }
}

// What a console should show for a topic, once it has applied the deliveries up to a cut.
spec fn shown<T: Plain>(cut: Cut<T>?, id: TopicId) -> Update<T>? {
  if cut is some(instant) and instant.topics.has(id) { latest(instant.history, id) } else { none }
}

// What `collect_unlocked` proves of each delivery. The next four rules follow.
spec fn Delivery.is_next(self, previous: Cut<T>?, cut: Cut<T>) -> Bool {
  @is_of(cut) and cut.comes_after(previous) and is_history(cut.history)
}

// Nothing falls between a picture and its stream. A console that was right at its last delivery's
// instant is right at this one's, once it has applied it.
internal proof fn leaves_no_gap<T: Plain>(
  delivery: Delivery<T>,
  previous: Cut<T>?,
  cut: Cut<T>,
  id: TopicId,
) {
  require delivery.is_next(previous, cut)
  claim identical(latest(delivery.in_order(), id) else shown(previous, id), shown(cut, id))

  // A name's last update in the delivery is its newest.
  never_goes_backward(delivery, previous, cut)
  has_only_what_was_published(delivery, previous, cut)
  histories.latest_is_last(cut.history, id)
  if previous is some(earlier) {
    histories.alarms_are_all(cut.history, cut.topics, earlier.history.size)
  }
}

// No value is older than the one that the console already has for its name.
internal proof fn never_goes_backward<T: Plain>(
  delivery: Delivery<T>,
  previous: Cut<T>?,
  cut: Cut<T>,
) {
  spec ordered = delivery.in_order()

  require delivery.is_next(previous, cut)

  claim every update in ordered {
    if shown(previous, update.topic_id) is some(had) { had.sequence <= update.sequence }
  } by {
    histories.latest_is_last(cut.history, update.topic_id)
  }

  claim every at, update in ordered {
    every earlier in 0..at {
      if ordered[earlier].topic_id == update.topic_id {
        ordered[earlier].sequence <= update.sequence
      }
    }
  }

  if cut.since is some(since) { histories.alarms_are_all(cut.history, cut.topics, since) }
}

// Each alarm change since the last delivery is in this one, just once, unless that's an overflow.
internal proof fn merges_no_alarm_change<T: Plain>(
  delivery: Delivery<T>,
  previous: Cut<T>,
  cut: Cut<T>,
  update: Update<T>,
) {
  require delivery.is_next(previous, cut)
  require any at in previous.history.size..cut.history.size { identical(cut.history[at], update) }
  require cut.topics.has(update.topic_id), update.level != update.previous_level
  claim delivery is :overflowed(overflow) and overflow.lost_alarms > 0
    or delivery is :changes(changes) and any at, change in changes {
      identical(change, update) and every other in 0..changes.size {
        other == at or changes[other].sequence != update.sequence
      }
    }

  histories.alarms_are_all(cut.history, cut.topics, previous.history.size)
}

// Each update is one that was published, under a name that the subscriber watches.
internal proof fn has_only_what_was_published<T: Plain>(
  delivery: Delivery<T>,
  previous: Cut<T>?,
  cut: Cut<T>,
) {
  require delivery.is_next(previous, cut)
  claim every update in delivery.in_order() {
    cut.topics.has(update.topic_id) and identical(cut.history.get(update.sequence - 1), update)
  }
}

// Until a raise is acknowledged, a console that watches its name shows that level or a worse one as
// unacknowledged, after any delivery whose instant is later, be it a picture or changes.
internal proof fn keeps_a_raise_in_view<T: Plain>(bus: Bus<T>, cut: Cut<T>, at: Int) {
  spec raise = cut.history[at]

  require cut.history.is_prefix_of(bus.values.history), 0 <= at < cut.history.size
  require bus.raises.is_waiting(raise), cut.topics.has(raise.topic_id)

  claim shown(cut, raise.topic_id) is some(update)
    and severity(update.unacknowledged_level) >= severity(raise.level)

  raises.shows_at(bus.raises, bus.values.history, cut.history, at)
}

// Whatever was published under a console's name by the instant of its last delivery, the console
// shows that update or a later one.
proof fn was_shown<T: Plain>(bus: Bus<T>, ticket: Ticket, branch: [u8], update: Update<T>) {
  require any published in bus.values.history { identical(published, update) }
  require bus.is_in_both(update.topic_id, ticket, branch), update.sequence <= bus.instant_of(ticket)
  claim bus.subscriptions.seats.get(ticket.seat) is some(some(subscription))
    and shown(subscription.last_delivery, update.topic_id) is some(seen)
    and update.sequence <= seen.sequence

  if bus.subscriptions.seats.get(ticket.seat) is some(some(subscription))
      and subscription.last_delivery is some(cut) {
    histories.latest_is_last(cut.history, update.topic_id)
  }
}

// This is `collect_once` on a bus with no lock, since a proof can't see through a port.
internal fn Subscriber.collect_unlocked(edit self, edit bus: Bus<T>) -> Collected fails Problem {
  proved require @is_in_step_with(bus)
  claim succeeds and @is_in_step_with(bus)
  claim if succeeds and result is :delivered {
    bus.subscriptions.seats[@ticket.seat] is some(subscription)
      and subscription.last_delivery is some(cut)
      and (old bus.subscriptions.seats)[@ticket.seat] is some(before)
      and @delivery().is_next(before.last_delivery, cut)
  }

  collected = bus.collect(@ticket, edit @tray)
  spec tray = @tray
  @accept(collected)
  proof if collected is :delivered
      and bus.subscriptions.seats[@ticket.seat] is some(subscription)
      and subscription.last_delivery is some(cut) {
    histories.prefix_is_history(cut.history, bus.values.history)
    if cut.since is some(since) and tray.lost_alarms == 0 {
      keeps_routine_values(tray.latest, cut, since)
    }
  }

  collected
}

// Both sides agree on whether the opening picture has been delivered.
spec fn Subscriber.is_in_step_with(self, bus: Bus<T>) -> Bool {
  bus.subscriptions.seats.get(@ticket.seat) is some(some(subscription))
    and subscription.key == @ticket.key
    and @delivery_count >= 0
    and (@delivery_count == 0) == (subscription.last_delivery is none)
}

proof fn keeps_routine_values<T: Plain>(values: [Update<T>], cut: Cut<T>, since: Int) {
  spec routine = values.filter(u => u.level == u.previous_level)

  require are_latest(values, cut.history, since, id => cut.topics.has(id))

  claim are_latest(
    routine,
    cut.history,
    since,
    id => cut.topics.has(id) and ends_routine(cut.history, id),
  )
  claim if alarm_changes(cut.history, cut.topics, since).size == 0 { identical(routine, values) }
}
