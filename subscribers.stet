// The reader's side, which runs on the reader's own thread and locks the bus only briefly.

part of telemetry

// One reader's end of a subscription.
pub unique type Subscriber<T: Plain> {
  key: tasks.Notify,
  // What was last collected, which deliveries borrow from.
  tray: Tray<T>,
}

// Subscribes to some branches, such as "sat1/power", or to "" for everything, and takes the opening
// picture. Up to alarm_capacity alarm changes can wait to be read.
//
// The bus fills the mailbox until `unsubscribe` is called.
pub fn subscribe<T: Plain>(bus: port Bus<T>, branches: [Str], alarm_capacity: Size) -> Subscriber<T>
    fails Problem uses tasks {
  for branch in branches {
    if not names.is_branch(branch) { fail :invalid_name(branch) }
  }

  // All of the memory is allocated here, where publishers don't have to wait for it.
  key = tasks.Notify.new()
  max_names = bus.name_limit()
  var subscriber = Subscriber<T> { key, tray: Tray.new(max_names, alarm_capacity) }
  bus.attach(Subscription {
    key,
    branches: Set.of(branches.map(branch => Text(branch))),
    mailbox: Mailbox.new(max_names, alarm_capacity),
  })

  subscriber.collect(bus)
  subscriber
}

pub fn Subscriber.unsubscribe(take self, bus: port Bus<T>) fails Problem { _ = bus.detach(@key) }

// Trades trays with the bus, after taking a picture if one is owed.
fn Subscriber.collect(edit self, bus: port Bus<T>) {
  while bus.collect(@key, edit @tray) is :picture_unfinished { _ = tasks.yield_now() }
}
