// The state that threads share. Each method of Bus runs with the bus locked.

part of telemetry

const batch_size = 128

// Every name needs a TopicId.
pub type NameCount = Int where 0 <= it <= 1 << 32

// A name that has been looked up, so that publishing doesn't have to. Any thread can have a copy.
pub type Topic { pub readonly id: TopicId, bus_key: tasks.Notify }

// A value that's ready to be published.
pub data Sample<T: Plain> { topic: Topic, value: T, level: Level = :normal }

pub unique port type Bus<T: Plain> {
  // Nothing waits on this. It's unique, so it tells this bus's topics from another's.
  key: tasks.Notify,
  max_names: NameCount,
  directory: Directory,
  // This is indexed by TopicId.
  current: List<Update<T>?> = [],
  last_sequence: Int = 0,
  // Scratch space for up to batch_size updates, on their way to the mailboxes.
  batch: List<Update<T>> = [],
  is_closed: Bool = false,
  subscriptions: List<Subscription<T>> = [],
  // How many names are added to a picture before publishers get the lock back.
  names_per_step: Size = 256,
}

// The bus's side of a Subscriber.
internal type Subscription<T: Plain> {
  // This identifies the subscription, and its reader waits on it.
  key: tasks.Notify,
  is_reader_waiting: Bool = false,
  branches: Set<Text>,
  mailbox: Mailbox<T>,
  is_opening: Bool = true,
  // The topics below this id have been added to the picture that's being taken.
  pictured_count: Size = 0,
}

// What became of a reader's attempt to trade trays.
internal type Collected = traded | picture_unfinished | ended

// Returns a bus for values of type T, with room for max_names different names.
pub fn Bus.new(max_names: NameCount) -> Bus<T> uses tasks {
  var bus = Bus<T> { key: tasks.Notify.new(), max_names, directory: Directory.new(max_names) }

  // Growing these later would hold up every publisher while they were moved.
  bus.current.reserve_exact(max_names)
  bus.batch.reserve_exact(batch_size)
  bus
}

// Returns the topic for a name such as "sat1/power/battery", and adds the name if it's new.
pub fn Bus.register(edit self, name: Str) -> Topic fails Problem {
  id = @directory.id_of(name) else @add_name(name)
  Topic { id, bus_key: @key }
}

fn Bus.add_name(edit self, name: Str) -> TopicId {
  if not names.is_name(name) { fail Problem.invalid_name(name) }
  if @directory.count() >= @max_names { fail Problem.too_many_names(@max_names) }

  id = @directory.add(name)
  @current.push(none)
  for edit subscription in @subscriptions {
    if names.is_in_branches(name, subscription.branches) { subscription.mailbox.watch(id) }
  }

  id
}

// Returns a topic's name. A name never changes, so a console can look each one up once and keep it.
pub fn Bus.name_of(self, id: TopicId) -> Text? { @directory.name_of(id) }

// Posts a value. It's an alarm change if its level differs from the topic's last one.
pub fn Bus.publish(edit self, topic: Topic, value: T, level: Level) fails Problem uses tasks {
  if @is_closed { fail :closed }
  if topic.bus_key != @key { fail :wrong_bus }

  update = @record(Sample<T> { topic, value, level })
  for edit subscription in @subscriptions { subscription.mailbox.post(update) }
  @wake_readers()
}

// Posts several values in order, such as a frame from a satellite. No delivery has just a part of
// them, and the bus is locked only once, which is much quicker when threads compete for it.
pub fn Bus.publish_all(edit self, samples: [Sample<T>]) fails Problem uses tasks {
  if @is_closed { fail :closed }
  if samples.any(sample => sample.topic.bus_key != @key) { fail :wrong_bus }

  // Filling one mailbox at a time is much kinder to the cache than visiting them all for each
  // value.
  for chunk in samples.chunks(batch_size) {
    @batch.clear()
    for sample in chunk { @batch.push(@record(sample)) }
    for edit subscription in @subscriptions {
      for update in @batch { subscription.mailbox.post(update) }
    }
  }

  @wake_readers()
}

// Makes a sample its topic's current value.
inline fn Bus.record(edit self, sample: Sample<T>) -> Update<T> {
  @last_sequence += 1
  update = Update<T> {
    topic_id: sample.topic.id,
    sequence: @last_sequence,
    value: sample.value,
    level: sample.level,
    previous_level: @current[sample.topic.id]?.level else :normal,
  }

  @current[update.topic_id] = update
  update
}

// Ends publishing. Each subscriber still gets all that it hasn't read.
pub fn Bus.close(edit self) uses tasks {
  @is_closed = true
  @wake_readers()
}

// A wake costs far more than a post, so a reader gets one only if it's waiting, and only once.
fn Bus.wake_readers(edit self) {
  for edit subscription in @subscriptions {
    if subscription.is_reader_waiting and (@is_closed or subscription.mailbox.has_unread()) {
      subscription.is_reader_waiting = false
      subscription.key.wake_all()
    }
  }
}

internal fn Bus.name_limit(self) -> NameCount { @max_names }

internal fn Bus.attach(edit self, take subscription: Subscription<T>) {
  @subscriptions.push(subscription)
}

// Returns the subscription, so that its memory is freed after the lock is released.
internal fn Bus.detach(edit self, key: tasks.Notify) -> Subscription<T> fails Problem {
  @subscriptions.swap_remove(@position_of(key))
}

fn Bus.position_of(self, key: tasks.Notify) -> Size {
  @subscriptions.find_where(subscription => subscription.key == key) else fail Problem.wrong_bus
}

// Returns true if there's something to read or the bus is closed, and otherwise asks for a wake.
internal fn Bus.is_ready_or_wake(edit self, key: tasks.Notify) -> Bool fails Problem {
  edit subscription = @subscriptions[@position_of(key)]
  is_ready = @is_closed or subscription.mailbox.has_unread()
  subscription.is_reader_waiting = not is_ready
  is_ready
}

// Trades the reader's tray for the one in its mailbox. If the reader is owed a picture, each call
// takes a step of that instead, and the call that finishes it makes the trade.
//
// A picture is taken by putting each topic's current value in the mailbox, where publishers keep
// replacing it like any unread value. So although that takes many steps, the tray then holds the
// current value of every watched topic, and the trade both fixes the picture and starts the stream.
internal fn Bus.collect(edit self, key: tasks.Notify, edit tray: Tray<T>) -> Collected
    fails Problem {
  edit subscription = @subscriptions[@position_of(key)]
  subscription.is_reader_waiting = false
  has_ended = @is_closed and not subscription.mailbox.has_unread()
  if subscription.is_opening or subscription.mailbox.tray.lost_alarms > 0 {
    end = min(subscription.pictured_count + @names_per_step, @current.size)
    subscription.extend_picture(@directory, @current[..end])
    if end < @current.size { return :picture_unfinished }
    subscription.is_opening = false
    subscription.pictured_count = 0
  }

  subscription.mailbox.trade(edit tray)
  if has_ended { :ended } else { :traded }
}

// Adds those of these topics that the picture hasn't reached yet.
fn Subscription.extend_picture(edit self, directory: Directory, current: [Update<T>?]) {
  for index in @pictured_count..current.size {
    id = u32(index)
    if @is_opening
        and directory.name_of(id) is some(name)
        and names.is_in_branches(name, @branches) {
      @mailbox.watch(id)
    }

    if @mailbox.is_watching(id) and current[id] is some(update) { @mailbox.set_latest(update) }
  }

  @pictured_count = current.size
}
