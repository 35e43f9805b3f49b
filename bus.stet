// The state that threads share. Each method of Bus runs with the bus locked.

part of telemetry

// Every name needs a TopicId.
pub type NameCount = Int where 0 <= it <= 1 << 32

// A name that has been looked up, so that publishing doesn't have to. Any thread can have a copy.
pub type Topic { pub readonly id: TopicId, bus_key: tasks.Notify }

// A value that's ready to be published.
pub data Sample<T: Plain> { topic: Topic, value: T, level: Level = :normal }

// About how many small values a reader copies before publishers get the lock back.
const small_values_per_step = 8192

pub unique port type Bus<T: Plain> {
  // Nothing waits on this. It's unique, so it tells this bus's topics from another's.
  key: tasks.Notify,
  is_closed: Bool = false,
  values: Table<T>,
  raises: Raises<T>,
  max_names: NameCount,
  directory: Directory,
  subscriptions: Subscriptions<T>,
  names_per_step: Int = small_values_per_step,
}
  // No mailbox has missed a value or an alarm change, and none will by the quiet path.
  claim @subscriptions.follow(@values)

  // The latest of each name's waiting raises are kept, and its last update has their worst level.
  claim @raises.follow(@values.history)

  // A new raise waits, and only acknowledging can end that.
  claim every method {
    every at in old @values.history.size..@values.history.size {
      @raises.is_waiting(@values.history[at]) == goes_worse(@values.history[at])
    }
  }

  claim every method except [acknowledge, acknowledge_branch, acknowledge_group, acknowledge_one] {
    identical(@raises.acknowledged, old @raises.acknowledged)
  }

  // A subscriber watches the names in its branches, whenever they were added, and no others.
  claim @subscriptions.watch_their_branches(@directory)

  // No reader is marked as waiting on a closed bus.
  claim not (@is_closed and @subscriptions.has_waiting())

  // A name that's added later has had no value.
  claim @values.end() <= @directory.names.size and @directory.is_settled()

  // Only publishing and acknowledging change the history.
  claim every method except [
    publish,
    publish_all,
    post,
    acknowledge,
    acknowledge_branch,
    acknowledge_group,
    acknowledge_one,
  ] { identical(@values.history, old @values.history) }

  // Only closing closes it.
  claim every method except [close] { @is_closed == old @is_closed }

  // A topic's name never changes.
  claim every method { (old @directory.names).is_prefix_of(@directory.names) }

  // Only a subscriber's own calls change what it has been given, or the instant that it's reading,
  // until it's abandoned.
  claim every method except [attach, detach, detach_abandoned, collect] {
    @subscriptions.continue_from(old @subscriptions)
  }

// Whether the history has gained just these values, in order.
spec fn Bus.has_published(self, before: Bus<T>, samples: [Sample<T>]) -> Bool {
  start = before.values.history.size
  before.values.history.is_prefix_of(@values.history)
    and @values.history.size == start + samples.size
    and every at, sample in samples {
      tables.is_update_of(
        @values.history[start + at],
        (sample.topic.id, sample.value, sample.level),
      )
    }
}

// Returns a bus for values of type T, with room for max_names different names.
pub fn Bus.new(max_names: NameCount) -> Bus<T> uses tasks {
  claim not result.is_closed and result.max_names == max_names
  claim result.values.history.is_empty() and result.directory.names.is_empty()
  claim result.raises.acknowledged.is_empty()

  per_step =
    timing.quick_copy_limit<T>(min(max_names, small_values_per_step)) else small_values_per_step
  Bus {
    key: tasks.Notify.new(),
    values: Table.new(max_names, value_cost: small_values_per_step / per_step),
    raises: Raises.new(max_names),
    max_names,
    directory: Directory.new(max_names),
    subscriptions: Subscriptions.new(max_names),
  }
}

// Returns the topic for a name such as "sat1/power/battery", and adds the name if it's new.
pub fn Bus.register(edit self, name: Str) -> Topic fails Problem {
  claim if succeeds {
    @directory.names.get(result.id) == name.bytes and result.bus_key == @key
  } else {
    identical(self, old self)
  }

  claim fails
    == (not (old @directory.names).has(name.bytes)
      and (not names.is_name(name) or old @directory.names.size >= old @max_names))

  id = @directory.id_of(name) else @add_name(name)
  Topic { id, bus_key: @key }
}

fn Bus.add_name(edit self, name: Str) -> TopicId {
  proved require not @directory.names.has(name.bytes)
  claim fails == (not names.is_name(name) or old @directory.names.size >= old @max_names)
  claim if succeeds {
    @directory.names == old @directory.names + [name.bytes] and result == old @directory.names.size
  } else {
    identical(self, old self)
  }

  if not names.is_name(name) { fail Problem.invalid_name(name) }
  if @directory.count() >= @max_names { fail Problem.too_many_names(@max_names) }

  id = @directory.add(name)
  @raises.add_topic(@values.history)
  if id % groups.page_size == 0 {
    @values.add_page()
    @subscriptions.add_page()
  }

  @subscriptions.watch_new_name(name, id, edit @values)
  prove every seat, seated in @subscriptions.seats {
    if seated is some(subscription) { subscription.watches_its_branches(@directory) }
  } by {
    subscriptions.follows_new_name(
      (old @subscriptions.seats)[seat],
      seated,
      old @directory,
      @directory,
      name.bytes,
      id,
    )
  }

  id
}

// Returns a topic's name. A name never changes, so a console can look each one up once and keep it.
pub fn Bus.name_of(self, id: TopicId) -> Text? {
  claim if result is some(name) {
    @directory.names.get(id) == name.bytes
  } else {
    id >= @directory.names.size
  }

  @directory.name_of(id)
}

// Returns what tripped a topic's alarm, which is the latest waiting raise at its unacknowledged
// level. Returns none if no raise is waiting, or the id is unknown.
pub fn Bus.waiting_raise(self, id: TopicId) -> Raise<T>? {
  claim @raises.is_worst(result, id, @values.history)
  claim unacknowledged_in(@values.history, id) == (result?.level else Level.normal)

  @raises.worst(id)
}

// Posts a value. It's an alarm change if its level differs from the topic's last one.
pub fn Bus.publish(edit self, topic: Topic, value: T, level: Level) fails Problem uses tasks {
  claim fails == (old @is_closed or topic.bus_key != old @key)
  claim if succeeds {
    @has_published(old self, [Sample { topic, value, level }])
  } else {
    identical(self, old self)
  }

  // A quiet value visits no mailbox.
  claim if (old @values).is_quiet(topic.id, level) { Bus.post never called }

  if @is_closed { fail :closed }
  if topic.bus_key != @key { fail :wrong_bus }

  if not @values.store_if_quiet(topic.id, value, level) { return @post(topic.id, value, level) }
  proof subscriptions.ignore_quiet_values(@subscriptions, old @values, @values)
  proof raises.ignore_quiet_values(@raises, old @values.history, @values.history)
}

// Posts several values in order, such as a frame from a satellite. No delivery has just a part of
// them, and the bus is locked only once, which is much quicker when threads compete for it.
pub fn Bus.publish_all(edit self, samples: [Sample<T>]) fails Problem uses tasks {
  claim fails == (old @is_closed or samples.any(sample => sample.topic.bus_key != old @key))
  claim if succeeds { @has_published(old self, samples) } else { identical(self, old self) }

  if @is_closed { fail :closed }
  if samples.any(sample => sample.topic.bus_key != @key) { fail :wrong_bus }

  var at = 0
  loop {
    invariant 0 <= at <= samples.size and @has_published(old self, samples[..at])
    invariant every k in old @values.history.size..@values.history.size {
      @raises.is_waiting(@values.history[k]) == goes_worse(@values.history[k])
    }

    spec before = @values
    at += @values.store_while_quiet(samples[at..], s => (s.topic.id, s.value, s.level))
    proof subscriptions.ignore_quiet_values(@subscriptions, before, @values)
    proof raises.ignore_quiet_values(@raises, before.history, @values.history)
    sample = samples.get(at) else return
    @post(sample.topic.id, sample.value, sample.level)
    at += 1
  }
}

// Publishes a value that mailboxes may have to hear of.
fn Bus.post(edit self, id: TopicId, value: T, level: Level) {
  require id < @directory.count()
  claim (old @values.history).is_prefix_of(@values.history)
    and @values.history.size == old @values.history.size + 1
  claim tables.is_update_of(@values.history[old @values.history.size], (id, value, level))

  // Afterward, the topic's page is armed only where a mailbox awaits a value.
  claim every other: TopicId {
    if other / 64 == id / 64 and @values.is_armed(other) {
      subscriptions.is_awaited(@subscriptions.seats, other)
    }
  }

  update = @values.next_update(id, value, level)
  @raises.post(update, @values.history)
  @subscriptions.post(update, edit @values)
  @values.store(update)
}

// Ends publishing. Each subscriber still gets all that it hasn't read.
pub fn Bus.close(edit self) uses tasks {
  claim @is_closed

  @is_closed = true
  @subscriptions.wake_all()
}

internal fn Bus.attach(edit self, take subscription: Subscription<T>) -> Ticket {
  claim @subscriptions.has(result)
    and (old @subscriptions.seats).get(result.seat) is not some(some(_))
  claim @subscriptions.continue_beside(old @subscriptions, result.seat)
  claim @subscriptions.seats[result.seat] is some(added)
    and added.continues(subscription)
    and added.last_delivery is none

  @subscriptions.add(subscription)
}

// Returns the subscription, so that its memory is freed after the lock is released.
internal fn Bus.detach(edit self, ticket: Ticket) -> Subscription<T> fails Problem uses tasks {
  claim succeeds == (old @subscriptions).has(ticket)
  claim if succeeds {
    @subscriptions.seats[ticket.seat] is none
      and @subscriptions.continue_beside(old @subscriptions, ticket.seat)
  } else {
    identical(self, old self)
  }

  subscription = @subscriptions.remove(ticket) else fail Problem.wrong_bus

  // A scope can end while another task is waiting on its subscriber.
  if subscription.is_reader_waiting { subscription.key.wake_all() }
  subscription
}

// Frees the mailboxes of consoles that were stopped before they could unsubscribe.
internal fn Bus.detach_abandoned(edit self) uses tasks {
  claim @subscriptions.has_lost_only_owned(old @subscriptions)

  @subscriptions.remove_abandoned()
}

internal fn Bus.own_key(self) -> tasks.Notify { @key }

internal fn Bus.has_subscriber(self, ticket: Ticket) -> Bool { @subscriptions.has(ticket) }

// Returns true if there's something to read or the bus is closed, and otherwise asks for a wake.
internal fn Bus.is_ready_or_wake(edit self, ticket: Ticket) -> Bool fails Problem {
  if not @subscriptions.has(ticket) { fail Problem.wrong_bus }
  @subscriptions.is_ready_or_wake(ticket.seat, @is_closed)
}

// The bus delivers an opening picture on subscribing, so only the subscriber knows whether its
// console has received that.
internal fn Bus.acknowledge(
  edit self,
  ticket: Ticket,
  has_received: Bool,
  acknowledgements: [Acknowledgement],
) fails Problem uses tasks {
  claim succeeds == (old self).accepts(ticket, has_received, acknowledgements)
  claim if fails { identical(self, old self) }

  // It clears the raises that the list covers, and never a later one or another name's.
  claim if succeeds { @has_cleared(old self, acknowledgements) }

  // It changes no name's value or level, and adds nothing to an alarm queue.
  claim has_only_repeats(@values.history, old @values.history)
  claim @values.history.size <= old @values.history.size + acknowledgements.size

  @check_list(ticket, has_received, acknowledgements)
  for done, acknowledgement in acknowledgements {
    // What's claimed of the list holds for the part that's done.
    invariant @has_cleared(old self, acknowledgements[..done])
      and has_only_repeats(@values.history, old @values.history)
    invariant old @values.history.size <= @values.history.size <= old @values.history.size + done

    spec before = @values.history
    @acknowledge_one(acknowledgement)

    // The prover can find this alone, but only by its longer search.
    proof histories.repeats_add_up(old @values.history, before, @values.history)
  }
}

// Fails with the first reason to refuse a list, if there is one.
fn Bus.check_list(self, ticket: Ticket, has_received: Bool, acknowledgements: [Acknowledgement])
    fails Problem {
  claim succeeds == @accepts(ticket, has_received, acknowledgements)
  claim if succeeds {
    every acknowledgement in acknowledgements { acknowledgement.sequence <= @values.history.size }
  }

  instant = @check_console(ticket, has_received)
  proof if @subscriptions.seats[ticket.seat] is some(subscription) {
    subscriptions.watches_all(subscription, @directory)
  }

  for acknowledgement in acknowledgements {
    Acknowledgement { topic_id, sequence } = acknowledgement
    if not @subscriptions.is_watching(ticket.seat, topic_id) { fail :not_in_branches(topic_id) }
    if sequence > instant { fail :beyond_last_delivery(sequence) }
  }
}

// Returns the sequence at the instant of a console's last delivery, or fails with the first reason
// that it can't acknowledge anything.
fn Bus.check_console(self, ticket: Ticket, has_received: Bool) -> Int fails Problem {
  claim succeeds == @accepts(ticket, has_received, [])
  claim if succeeds {
    result == @instant_of(ticket) and result <= @values.history.size
  }

  if @is_closed { fail :closed }
  if not @subscriptions.has(ticket) { fail :wrong_bus }
  if not has_received { fail :no_opening_picture }
  @subscriptions.delivered_through(ticket.seat) else fail :no_opening_picture
}

// Whether the bus is open and the console's own, and the console can have seen all that it lists.
spec fn Bus.accepts(
  self,
  ticket: Ticket,
  has_received: Bool,
  acknowledgements: [Acknowledgement],
) -> Bool {
  opaque
  not @is_closed
    and @subscriptions.seats.get(ticket.seat) is some(some(subscription))
    and subscription.key == ticket.key
    and has_received
    and subscription.last_delivery is some(cut)
    and every acknowledgement in acknowledgements {
      @directory.names.get(acknowledgement.topic_id) is some(name)
        and names.is_chosen(name, subscription.branches)
        and acknowledgement.sequence <= cut.history.size
    }
}

// Whether a raise still waits just if it did before, and none of these covers it.
spec fn Bus.has_cleared(self, before: Bus<T>, acknowledgements: [Acknowledgement]) -> Bool {
  every update: Update<T> {
    @raises.is_waiting(update)
      == (before.raises.is_waiting(update) and every acknowledgement in acknowledgements {
        acknowledgement.topic_id != update.topic_id or acknowledgement.sequence < update.sequence
      })
  }
}

// Acknowledges the console's names in a branch, as far as a sequence or else its last delivery. It
// can't have seen a raise that's later than that delivery. Returns how many updates that published.
internal fn Bus.acknowledge_branch(
  edit self,
  ticket: Ticket,
  has_received: Bool,
  branch: Str,
  sequence: Int?,
) -> Size fails Problem uses tasks {
  spec through = sequence else (old self).instant_of(ticket)

  claim succeeds
    == ((old self).accepts(ticket, has_received, [])
      and names.is_branch(branch)
      and through <= (old self).instant_of(ticket))
  claim if fails { identical(self, old self) }
  claim if succeeds {
    result == @values.history.size - old @values.history.size
      and @has_acknowledged(
        old self,
        through,
        id => (old self).is_in_both(id, ticket, branch.bytes),
      )
  }

  // It never clears a raise that's later than the sequence that it was given.
  claim every update in old @values.history {
    if sequence is some(given) and update.sequence > given and (old @raises).is_waiting(update) {
      @raises.is_waiting(update)
    }
  }

  // It never changes a name outside the branch, or outside the console's own.
  claim every id: TopicId {
    (old self).is_in_both(id, ticket, branch.bytes)
      or identical(latest(@values.history, id), latest(old @values.history, id))
  } by {
    if not (old self).is_in_both(id, ticket, branch.bytes) {
      histories.latest_is_unchanged(old @values.history, @values.history, id)
    }
  }

  // It never clears a raise that came after the update that the console has for that name.
  claim every update in old @values.history {
    if (old @raises).is_waiting(update) and not @raises.is_waiting(update) {
      (old @subscriptions.seats).get(ticket.seat) is some(some(subscription))
        and shown(subscription.last_delivery, update.topic_id) is some(seen)
        and update.sequence <= seen.sequence
    }
  } by {
    if (old @raises).is_waiting(update) and not @raises.is_waiting(update) {
      was_shown(old self, ticket, branch.bytes, update)
    }
  }

  instant = @check_console(ticket, has_received)
  if not names.is_branch(branch) { fail Problem.invalid_name(branch) }
  last_covered = sequence else instant
  if last_covered > instant { fail :beyond_last_delivery(last_covered) }

  start = @values.last_sequence
  covered = @topics_in_both(ticket, branch)
  for done, group in covered {
    invariant @has_acknowledged(old self, last_covered, id => any_has(covered[..done], id))

    spec before = @values.history
    spec earlier = covered[..done]
    @acknowledge_group(group, last_covered)
    proof histories.lowerings_add_up(
      old @values.history,
      before,
      @values.history,
      id => any_has(earlier, id),
      id => group.has(id),
    )
  }

  @values.last_sequence - start
}

// Returns the topics that are both in a branch and in a console's own branches.
fn Bus.topics_in_both(self, ticket: Ticket, branch: Str) -> List<Group> {
  proved require @subscriptions.seats.get(ticket.seat) is some(some(subscription))
    and subscription.last_delivery is not none
  claim are_in_order(result)
  claim every id: TopicId { any_has(result, id) == @is_in_both(id, ticket, branch.bytes) }

  proof if @subscriptions.seats[ticket.seat] is some(subscription) {
    subscriptions.watches_all(subscription, @directory)
  }

  @directory.topics_in(branch).map(group => @subscriptions.watched_of(ticket.seat, group))
}

// The history's size at the instant of a console's last delivery.
spec fn Bus.instant_of(self, ticket: Ticket) -> Int {
  if @subscriptions.seats.get(ticket.seat) is some(some(subscription))
      and subscription.last_delivery is some(cut) {
    cut.history.size
  } else {
    0
  }
}

// Whether a topic's name is both in a branch and in a console's own branches.
spec fn Bus.is_in_both(self, id: TopicId, ticket: Ticket, branch: [u8]) -> Bool {
  @directory.names.get(id) is some(name)
    and names.is_in_branch(name, branch)
    and @subscriptions.seats.get(ticket.seat) is some(some(subscription))
    and names.is_chosen(name, subscription.branches)
}

// Whether just the chosen topics' raises have been cleared, up to a sequence, and all that has been
// published is a routine update for each one whose unacknowledged level that lowered.
spec fn Bus.has_acknowledged(
  self,
  before: Bus<T>,
  sequence: Int,
  is_chosen: fn(TopicId) -> Bool,
) -> Bool {
  has_only_repeats(@values.history, before.values.history)
    and has_only_lowerings(@values.history, before.values.history, is_chosen)
    and every update: Update<T> {
      @raises.is_waiting(update)
        == (before.raises.is_waiting(update)
          and not (is_chosen(update.topic_id) and update.sequence <= sequence))
    }
}

// Acknowledges each of a group's topics, in the order of their ids.
fn Bus.acknowledge_group(edit self, group: Group, sequence: Int) {
  proved require sequence <= @values.history.size
  claim @has_acknowledged(old self, sequence, id => group.has(id))

  var rest = group.members
  spec var from = 0
  while rest != 0 {
    invariant every k in 0..64 {
      has_bit(rest, k) == (k >= from and has_bit(group.members, k))
    }

    invariant @has_acknowledged(old self, sequence, id => group.has(id) and id % 64 < from)

    id = Int(group.page) * groups.page_size + masks.first_set_bit(rest)
    spec before = @values.history
    @acknowledge_one(Acknowledgement { topic_id: u32(id), sequence })
    proof histories.repeats_add_up(old @values.history, before, @values.history)
    proof histories.lowerings_add_up(
      old @values.history,
      before,
      @values.history,
      other => group.has(other) and other % 64 < from,
      other => other == id,
    )
    spec from = masks.first_set_bit(rest) + 1
    rest = masks.clear_first_set_bit(rest)
  }
}

inline fn Bus.acknowledge_one(edit self, acknowledgement: Acknowledgement) {
  spec count = old @values.history.size
  spec was = unacknowledged_in(old @values.history, acknowledgement.topic_id)

  proved require acknowledgement.sequence <= @values.history.size
  claim @has_cleared(old self, [acknowledgement])
    and has_only_repeats(@values.history, old @values.history)

  // It publishes one update if it lowers its name's unacknowledged level, and otherwise none.
  claim if severity(unacknowledged_in(@values.history, acknowledgement.topic_id)) < severity(was) {
    @values.history.size == count + 1
      and @values.history[count].topic_id == acknowledgement.topic_id
  } else {
    @values.history.size == count
  }

  id = acknowledgement.topic_id
  level_before = @raises.unacknowledged_level(id)
  @raises.acknowledge(acknowledgement)
  proof raises.after_acknowledgement(old @raises, @raises, @values.history, acknowledgement)
  level = @raises.unacknowledged_level(id)
  if level == level_before { return }

  update = @values.next_repeat(id, level)
  proof raises.after_routine(@raises, @values.history, update)
  @subscriptions.post(update, edit @values)
  @values.store(update)
}

// Takes one step toward the reader's next delivery, and the last step leaves that in its tray.
// allow(repeated-copy): the tray is empty at every step but the last
internal fn Bus.collect(edit self, ticket: Ticket, edit tray: Tray<T>) -> Collected fails Problem {
  claim succeeds == (old @subscriptions).has(ticket)
  claim if succeeds {
    (old @subscriptions.seats)[ticket.seat] is some(before)
      and @subscriptions.seats[ticket.seat] is some(after)
      and after.key == before.key
      and identical(after.branches, before.branches)
      and after.has_collected(before, result, tray, @values.history, @is_closed)
      and @subscriptions.continue_beside(old @subscriptions, ticket.seat)
  } else {
    identical(self, old self)
  }

  // A delivery is of just the names in the subscriber's branches.
  claim if succeeds and result is :delivered {
    @subscriptions.seats[ticket.seat] is some(after)
      and after.last_delivery is some(cut)
      and cut.history.is_prefix_of(@values.history)
      and every update in cut.history {
        @directory.names.get(update.topic_id) is some(name)
          and cut.topics.has(update.topic_id) == names.is_chosen(name, after.branches)
      }
  } by {
    if succeeds
        and @subscriptions.seats[ticket.seat] is some(after)
        and after.mailbox.cut_sequence is not none {
      subscriptions.watches_all(after, @directory)
    }
  }

  if not @subscriptions.has(ticket) { fail Problem.wrong_bus }
  @subscriptions.collect(
    ticket.seat,
    @directory,
    edit tray,
    edit @values,
    @is_closed,
    @names_per_step,
  )
}
