// The reader's side, which runs on the reader's own thread and locks the bus only briefly.

part of telemetry

// The lock isn't fair, so a reader that went straight on to a delivery's next step would get it
// back ahead of waiting publishers. Yielding isn't enough, but the shortest real sleep is.
const pause_between_steps = 1us

// A sleep also lets the thread's other tasks run. They're quick if it's over this soon.
const quick_turn = 2ms

// About how long one step of a delivery takes.
const step_time = 100us

// One reader's end of a subscription.
pub unique type Subscriber<T: Plain> {
  bus_key: tasks.Notify,
  ticket: Ticket,
  // What was last collected, which deliveries borrow from.
  tray: Tray<T>,
  delivery_count: Int = 0,
  has_received: Bool = false,
}

// After applying a delivery's updates in order, a reader has the values and unacknowledged levels
// that its branches all had at one instant. A delivery borrows from its Subscriber, and lasts until
// the next `receive`.
pub type Delivery<T: Plain> =
  // The first delivery. It has the current value of each name that has ever had one.
  | opening([Update<T>])
  // Every alarm change since the last delivery, oldest first, and then the latest value of each
  // name that has had a routine one since both that delivery and its last alarm change.
  | changes([Update<T>])
  | overflowed(Overflow<T>)

// More alarm changes came than the queue could hold. The stream goes on from the picture.
pub data Overflow<T: Plain> {
  // The alarm changes that filled the queue, oldest first. They came before the picture.
  alarms: [Update<T>],
  // How many more came between those and the picture.
  lost_alarms: Int,
  picture: [Update<T>],
}

// Subscribes for as long as `body` runs, and unsubscribes when it returns or fails. If a panic or a
// limit stops it, its mailbox is freed when anyone next subscribes.
//
// The body may replace its subscriber, to change branches. Then both subscriptions end: the one
// that it was given, wherever that is now, and the one that it's left holding.
pub fn with_subscription<T: Plain, R: Owned, E>(
  bus: port Bus<T>,
  branches: [Str],
  alarm_capacity: Size,
  body: fn(edit Subscriber<T>) -> R fails E,
) -> R fails Problem | E uses tasks {
  var subscriber = attach(bus, branches, alarm_capacity, tasks.current_unit())
  _ = subscriber.collect(bus)
  given = subscriber.ticket
  outcome = body(edit subscriber) catch failure {
    end_scope(bus, given, subscriber)
    fail failure
  }

  end_scope(bus, given, subscriber)
  outcome
}

// The one that was given goes first, since the one that's held is refused if it's another bus's.
fn end_scope<T: Plain>(bus: port Bus<T>, given: Ticket, take held: Subscriber<T>) {
  if held.ticket != given { ensure_detached(bus, given) }
  held.unsubscribe(bus)
}

// A scope's subscription can be ended both by its subscriber and by the scope, in either order.
fn ensure_detached<T: Plain>(bus: port Bus<T>, ticket: Ticket) {
  _ = bus.detach(ticket) catch :wrong_bus {}
}

// Subscribes to some branches, such as "sat1/power", or to "" for everything, and takes the opening
// picture for the first `receive`. Up to alarm_capacity alarm changes can wait to be read.
//
// The bus fills the mailbox until `unsubscribe` is called, which `with_subscription` does for you.
pub fn subscribe<T: Plain>(bus: port Bus<T>, branches: [Str], alarm_capacity: Size) -> Subscriber<T>
    fails Problem uses tasks {
  var subscriber = attach(bus, branches, alarm_capacity)
  _ = subscriber.collect(bus)
  subscriber
}

// A subscriber that its caller keeps has no owner, since it may be handed on to other work.
fn attach<T: Plain>(
  bus: port Bus<T>,
  branches: [Str],
  alarm_capacity: Size,
  owner: tasks.UnitId? = none,
) -> Subscriber<T> {
  for branch in branches {
    if not names.is_branch(branch) { fail Problem.invalid_name(branch) }
  }

  // A cleanup can't call a port that's a parameter, so newcomers tidy up after those that crashed.
  bus.detach_abandoned()
  Subscriber {
    bus_key: bus.own_key(),
    ticket: bus.attach(Subscription.new(branches, alarm_capacity, owner)),
    tray: Tray.new(alarm_capacity),
  }
}

// Waits until there's something to read, and makes all of it the subscriber's `delivery`. If the
// timeout passes first, that's an empty list of changes.
//
// Returns false once the bus is closed and everything has been read. If the task is canceled, this
// fails, and leaves what's unread in the mailbox.
pub fn Subscriber.receive(edit self, bus: port Bus<T>, timeout: Duration = forever) -> Bool
    fails Problem | tasks.CancelReason uses tasks {
  // In a flood there's no need to wait, so without this the thread's other tasks would never run.
  _ = tasks.yield_now()
  if @has_received and timeout > 0s {
    _ = @ticket.key.wait_until(timeout, () => bus.is_ready_or_wake(@ticket))
  }

  if tasks.cancel_reason() is some(reason) { fail reason }
  if @has_received { return @collect(bus) is not :ended }

  // The opening picture was collected on subscribing.
  if not bus.has_subscriber(@ticket) { fail Problem.wrong_bus }
  @has_received = true
  true
}

// Returns what the last `receive` got.
pub fn Subscriber.delivery(self) -> Delivery<T> {
  // Any alarm changes in the first tray came before the opening picture, so they aren't owed.
  if @delivery_count == 1 { return :opening(@tray.latest) }
  if @tray.lost_alarms == 0 { return :changes(@tray.latest) }
  :overflowed(Overflow {
    alarms: @tray.alarms,
    lost_alarms: @tray.lost_alarms,
    picture: @tray.latest,
  })
}

// Acknowledges raises for every console. Each acknowledgement that lowers its name's unacknowledged
// level publishes a routine update. They take effect in order, and no delivery has just a part of
// them.
//
// The whole list is refused if an id isn't in the subscriber's branches, or a sequence is beyond
// what it has received.
pub fn Subscriber.acknowledge(self, bus: port Bus<T>, acknowledgements: [Acknowledgement])
    fails Problem uses tasks {
  bus.acknowledge(@ticket, @has_received, acknowledgements)
}

// Acknowledges, for every console, the raises of the names that are both in a branch and in the
// subscriber's own branches. The branch "" has all of its names.
//
// It covers raises up to and including `sequence`, which should be the highest that was on the
// screen when the controller pressed the button. One beyond the instant of the last delivery is
// refused. With none, it covers them up to that instant, even those that have yet to be shown.
//
// Each name whose unacknowledged level is lowered publishes a routine update, in the order of their
// ids, and no delivery has just a part of them. Returns how many there were.
pub fn Subscriber.acknowledge_branch(
  self,
  bus: port Bus<T>,
  branch: Str,
  sequence: Int? = none,
) -> Size fails Problem uses tasks {
  bus.acknowledge_branch(@ticket, @has_received, branch, sequence)
}

// Frees the mailbox, unless the end of its `with_subscription` already has.
pub fn Subscriber.unsubscribe(take self, bus: port Bus<T>) fails Problem {
  if bus.own_key() != @bus_key { fail Problem.wrong_bus }
  ensure_detached(bus, @ticket)
}

// Fills the tray with the next delivery. That has a bounded number of steps, so a task that's
// canceled meanwhile finishes it.
fn Subscriber.collect(edit self, bus: port Bus<T>) -> Collected {
  // In a worker or an isolated call, the runtime copies the tray's contents at every step.
  @tray.clear()
  var steps_before_sleep = 0
  loop {
    collected = @collect_once(bus)
    if collected is not :unfinished { return collected }

    // Publishers get the lock after every step, even while the reader keeps its thread.
    if steps_before_sleep == 0 {
      steps_before_sleep = let_others_run()
    } else {
      steps_before_sleep -= 1
      timing.spin()
    }
  }
}

// Sleeps, and returns how many steps to take before sleeping again. If the thread's other tasks
// were slow, that's enough to keep the thread for as long as they did.
fn let_others_run() -> Size {
  var has_woken = false
  waited = timing.time_of(() => has_woken = tasks.sleep(pause_between_steps) is :woke)

  // A canceled task can sleep in a cleanup for 5 s. After that, it's stopped if it keeps trying.
  if not has_woken { return Size.largest() }
  if waited <= quick_turn { 0 } else { (waited - quick_turn).micros() / step_time.micros() }
}

fn Subscriber.collect_once(edit self, bus: port Bus<T>) -> Collected {
  collected = bus.collect(@ticket, edit @tray)
  @accept(collected)
  collected
}

fn Subscriber.accept(edit self, collected: Collected) {
  if collected is :unfinished { return }
  @delivery_count += 1
  if @delivery_count > 1 and @tray.lost_alarms == 0 { @tray.put_in_order() }
}
