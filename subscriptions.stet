// A bus's subscriptions, and which of them watch each page of topics.

part proofs/subscriptions

import tasks
import ./directories { Directory }
import ./groups { Group, Page, any_has, page_size }
import ./histories { Cut, is_next }
import ./mailboxes { Mailbox, Tray }
import ./names
import ./tables { Table }
import ./updates { TopicId, Update }

// Watching a group, or looking up a branch, costs about as much as copying this many values.
const watch_cost = 24

// What became of one of a reader's steps toward a delivery.
pub type Collected = delivered | unfinished | ended

// The bus's side of a Subscriber.
pub type Subscription<T: Plain> {
  // This identifies the subscription, and its reader waits on it.
  pub readonly key: tasks.Notify,
  // The unit of work that it mustn't outlast, if there is one.
  pub readonly owner: tasks.UnitId?,
  // A bus numbers its subscriptions as they're added.
  number: Int = 0,
  pub readonly is_reader_waiting: Bool = false,
  pub readonly mailbox: Mailbox<T>,
  pub readonly branches: Set<Text>,
  // How far it has got in watching the names that were there before it: this many branches, and
  // this many groups of the next.
  watched_branch_count: Size = 0,
  watched_group_count: Size = 0,
  // The table's last sequence at the instant of its last delivery, or none before the first.
  delivered_through: Int? = none,
  // The cut that its last delivery was of.
  pub readonly last_delivery: ProofOnly<Cut<T>?> = proof_only(none),
}
  // A reader is never marked as waiting while it has something to read.
  claim not (@is_reader_waiting and @mailbox.has_unread())

  // Nothing is delivered until all of its branches are watched.
  claim @mailbox.cut_sequence is none or @watched_branch_count == @branches.size

  claim if @last_delivery is some(cut) {
    @delivered_through is some(sequence) and sequence == cut.history.size
  } else {
    @delivered_through is none
  }

  // Each cut takes up where the last delivery left off.
  claim if @mailbox.is_cut {
    @mailbox.last_cut.comes_after(@last_delivery)
  } else if @mailbox.cut_sequence is none {
    @last_delivery is none
  } else {
    identical(@last_delivery, @mailbox.last_cut)
  }

// Whether its mailbox has missed nothing, and the quiet path can't take a value that it awaits.
pub spec fn Subscription.follows(self, values: Table<T>) -> Bool {
  @mailbox.follows(values.history) and every id: TopicId {
    if @mailbox.awaits(id) { values.is_armed(id) }
  }
}

// Whether it's still the same subscriber's, and has delivered nothing since.
pub spec fn Subscription.continues(self, before: Subscription<T>) -> Bool {
  @key == before.key
    and @owner == before.owner
    and identical(@branches, before.branches)
    and @mailbox.alarm_capacity == before.mailbox.alarm_capacity
    and identical(@last_delivery, before.last_delivery)
    and @mailbox.is_cut == before.mailbox.is_cut
    and identical(@mailbox.last_cut, before.mailbox.last_cut)
}

// An alarm change goes to all that watch its page, and a routine value only to those that listen.
spec fn Subscription.needs_visit(self, update: Update<T>) -> Bool {
  page = update.topic_id / 64
  if update.is_alarm_change() { @mailbox.positions.has(page) } else { @mailbox.listens_to(page) }
}

// Whether it has yet to be used.
pub fn Subscription.is_new(self) -> Bool {
  @mailbox.cut_sequence is none
    and @mailbox.watches.is_empty()
    and @watched_branch_count == 0
    and @watched_group_count == 0
    and not @is_reader_waiting
}

pub fn Subscription.new(
  branches: [Str],
  alarm_capacity: Size,
  owner: tasks.UnitId? = none,
) -> Subscription<T> uses tasks {
  claim result.is_new()
    and result.mailbox.alarm_capacity == alarm_capacity
    and result.owner == owner
  claim every branch: Text {
    result.branches.has(branch) == any chosen in branches { chosen == branch }
  }

  Subscription {
    key: tasks.Notify.new(),
    owner,
    mailbox: Mailbox.new(alarm_capacity),
    branches: Set.of(branches.map(branch => Text(branch))),
  }
}

// Returns about this many more of the groups that it should watch, all from one branch.
fn Subscription.next_groups(edit self, directory: Directory, count: Size) -> List<Group> {
  proved require @watched_branch_count != @branches.size
  claim @has_stepped(old self, result, directory)

  branch = @branches.key_at(@watched_branch_count)
  rest = directory.topics_below(branch)[@watched_group_count..]
  var groups = copy rest.first_items(count)
  if groups.size < rest.size {
    @watched_group_count += groups.size
  } else {
    if directory.id_of(branch) is some(id) { groups.push(Group.of(id)) }
    @watched_branch_count += 1
    @watched_group_count = 0
  }

  groups
}

// A wake costs far more than a post, so a reader gets one only if it's waiting, and only once.
fn wake(edit is_reader_waiting: Bool, key: tasks.Notify) {
  if replace(edit is_reader_waiting, false) { key.wake_all() }
}

// Returns the topics of the update's page that the mailbox still awaits.
inline fn Subscription.post(edit self, at: u32, update: Update<T>, values: Table<T>) -> u64 {
  proved require @mailbox.positions.get(update.topic_id / 64) == at
  proved require @mailbox.follows(values.history) and is_next(update, values.history)
  proved require @needs_visit(update)
  claim @has_heard(old self, update, values.history)
  claim every id: TopicId {
    if id / 64 == update.topic_id / 64 { has_bit(result, id % 64) == @mailbox.awaits(id) }
  }

  // Once a mailbox is behind, each routine value that visits it marks more of the page. So it's
  // visited only a few times before its reader catches up, whatever other consoles do.
  claim if update.level == update.previous_level and (old @mailbox).has_unread() {
    mailboxes.has_more_unread(@mailbox.watches[at], (old @mailbox.watches)[at])
  }

  if not update.is_alarm_change() { @mailbox.opt_out_if_behind(at, update.topic_id, values) }
  spec opted = @mailbox.watches[at]
  @mailbox.post(at, update, values)
  proof mailboxes.marks_add_up(
    (old @mailbox.watches)[at],
    opted,
    @mailbox.watches[at],
    Group.of(update.topic_id).members,
  )
  proof mailboxes.marking_only_quiets(old @mailbox, @mailbox, at)
  proof mailboxes.awaited_bits(@mailbox, at)
  if @mailbox.has_unread() { wake(edit @is_reader_waiting, @key) }
  @mailbox.watches[at].awaited()
}

// Takes one step toward the reader's next delivery, and the last step leaves that in its tray.
fn Subscription.collect(
  edit self,
  edit tray: Tray<T>,
  edit values: Table<T>,
  is_closed: Bool,
  budget: Int,
) -> Collected {
  proved require @follows(values) and @watched_branch_count == @branches.size
  claim @follows(values)
    and values.is_armed_after(old values)
    and @watches_as(old self)
    and not @is_reader_waiting
  claim @has_collected(old self, result, tray, values.history, is_closed)
  claim if old @mailbox.is_cut {
    @mailbox.listens_as(old @mailbox)
  } else {
    @mailbox.listens_again(old @mailbox)
  }

  @is_reader_waiting = false
  if not @mailbox.is_cut {
    if is_closed and @mailbox.cut_sequence is not none and not @mailbox.has_unread() {
      return :ended
    }

    @mailbox.cut(edit tray, edit values)
  }

  if not @mailbox.gather(values, budget) { return :unfinished }
  @mailbox.hand_over(edit tray)
  @delivered_through = @mailbox.cut_sequence
  @last_delivery = proof_only(@mailbox.last_cut)
  :delivered
}

// What one step toward a delivery may do.
pub spec fn Subscription.has_collected(
  self,
  before: Subscription<T>,
  outcome: Collected,
  tray: Tray<T>,
  history: [Update<T>],
  is_closed: Bool,
) -> Bool {
  // A cut is of the present, and of all that's watched. It then stays as it is.
  cut = @mailbox.last_cut
  is_cut_right = if before.mailbox.is_cut {
    identical(cut, before.mailbox.last_cut)
  } else {
    identical(cut.history, history)
      and identical(cut.topics, @mailbox.topics)
      and cut.alarm_capacity == @mailbox.alarm_capacity
  }

  match outcome {
    :delivered => is_cut_right
      and tray.is_delivery_of(cut)
      and cut.comes_after(before.last_delivery)
      and identical(@last_delivery, cut)
      and not @mailbox.is_cut
    :unfinished => identical(@last_delivery, before.last_delivery)
      and if @mailbox.is_cut { is_cut_right } else { not before.mailbox.is_cut }
    :ended => is_closed
      and @continues(before)
      and @last_delivery is some(last)
      and every at in last.history.size..history.size {
        not @mailbox.topics.has(history[at].topic_id)
      }
  }
}

// Finds a subscription. Seats are used again, but keys never are.
pub data Ticket { seat: Size, key: tasks.Notify }

// A subscription that watches a page, and the position of that watch in its mailbox. The number
// tells it from a later one in the same seat.
data Watcher { seat: Size, number: Int, watch: u32 }

pub type Subscriptions<T: Plain> {
  pub readonly seats: List<Subscription<T>?> = [],
  added_count: Int = 0,
  // Each page's watchers. Those that have left are dropped when a value next visits them, or the
  // page gets a new name or watcher, so that leaving takes no time.
  watchers: List<List<Watcher>> = [],
  // Those of each page's watchers that await any of its topics. Routine values visit only these.
  listeners: List<List<Watcher>> = [],
}
  // However many have come and gone, a page has at most one watcher for each seat.
  claim every watchers in @watchers { watchers.size <= @seats.size }

  // Only adding makes a seat.
  claim every method except [add] { @seats.size == old @seats.size }

  // The rest are for the proofs, and their words are in proofs/subscriptions.stet.
  claim every page, watchers in @watchers { are_watchers(watchers, page, @seats, @added_count) }
  claim @listeners.size == @watchers.size
  claim every page, listeners in @listeners { are_listeners(listeners, page, @seats, @added_count) }
  claim every seated in @seats {
    if seated is some(subscription) {
      subscription.number <= @added_count
        and every page, _ in subscription.mailbox.positions { page < @watchers.size }
    }
  }

pub spec fn Subscriptions.follow(self, values: Table<T>) -> Bool {
  every seated in @seats {
    if seated is some(subscription) { subscription.follows(values) }
  }
}

// Whether every seat has the subscriber that it had before.
pub spec fn Subscriptions.continue_from(self, before: Subscriptions<T>) -> Bool {
  @continue_beside(before, -1)
}

// The same, but leaving one seat out.
pub spec fn Subscriptions.continue_beside(
  self,
  before: Subscriptions<T>,
  changed_seat: Int,
) -> Bool {
  @seats.size >= before.seats.size and every seat, seated in @seats {
    seat == changed_seat
      or if before.seats.get(seat) is some(some(was)) {
        seated is some(now) and now.continues(was)
      } else {
        seated is none
      }
  }
}

// Whether each subscription watches just the names in its branches, as far as it has got.
pub spec fn Subscriptions.watch_their_branches(self, directory: Directory) -> Bool {
  every seated in @seats {
    if seated is some(subscription) { subscription.watches_its_branches(directory) }
  }
}

pub spec fn Subscriptions.has_waiting(self) -> Bool {
  any seated in @seats {
    seated is some(subscription) and subscription.is_reader_waiting
  }
}

pub fn Subscriptions.new(max_names: Size) -> Subscriptions<T> {
  claim result.seats.is_empty()

  var subscriptions = Subscriptions<T> {}
  subscriptions.watchers.reserve_exact(max_names.ceil_div(page_size))
  subscriptions.listeners.reserve_exact(max_names.ceil_div(page_size))
  subscriptions
}

pub fn Subscriptions.add_page(edit self) {
  claim identical(@seats, old @seats)

  @watchers.push([])
  @listeners.push([])
}

internal fn Subscriptions.add(edit self, take subscription: Subscription<T>) -> Ticket {
  require subscription.is_new()
  claim @has(result)
    and @continue_beside(old self, result.seat)
    and (old @seats).get(result.seat) is not some(some(_))
  claim @seats[result.seat] is some(added) and added.is_new() and added.continues(subscription)
  claim every seat, seated in @seats {
    seat == result.seat or identical(seated, (old @seats)[seat])
  }

  // There's a new seat only if all are taken.
  claim @seats.size == old @seats.size + Int(every seated in old @seats { seated is not none })

  seat = @seats.find_where(seated => seated is none) else @seats.size
  if seat == @seats.size { @seats.push(none) }
  ticket = Ticket { seat, key: subscription.key }
  @added_count += 1
  subscription.number = @added_count
  @seats[seat] = subscription
  ticket
}

pub fn Subscriptions.has(self, ticket: Ticket) -> Bool {
  @seats.get(ticket.seat) is some(some(subscription)) and subscription.key == ticket.key
}

fn seated_at<T: Plain>(seats: [Subscription<T>?], seat: Size) -> edit Subscription<T> {
  edit subscription = seats[seat] else panic("the ticket has been checked")
  subscription
}

fn is_seated<T: Plain>(watcher: Watcher, seats: [Subscription<T>?]) -> Bool {
  seats[watcher.seat] is some(subscription) and subscription.number == watcher.number
}

fn is_listening<T: Plain>(watcher: Watcher, seats: [Subscription<T>?]) -> Bool {
  seats[watcher.seat] is some(subscription)
    and subscription.number == watcher.number
    and subscription.mailbox.is_listening(watcher.watch)
}

// Returns the sequence at the instant of a subscription's last delivery, if it has had one.
pub fn Subscriptions.delivered_through(self, seat: Size) -> Int? {
  claim @seats[seat] is some(subscription)
    and if subscription.last_delivery is some(cut) {
      result is some(sequence) and sequence == cut.history.size
    } else {
      result is none
    }

  seated_at(@seats, seat).delivered_through
}

pub fn Subscriptions.is_watching(self, seat: Size, id: TopicId) -> Bool {
  claim if @seats.get(seat) is some(some(subscription)) {
    result == subscription.mailbox.topics.has(id)
  }

  seated_at(@seats, seat).mailbox.is_watching(id)
}

// Returns those of a group's topics that a subscription watches.
pub fn Subscriptions.watched_of(self, seat: Size, group: Group) -> Group {
  claim result.page == group.page
  claim @seats[seat] is some(subscription) and every id: TopicId {
    result.has(id) == (group.has(id) and subscription.mailbox.topics.has(id))
  }

  seated_at(@seats, seat).mailbox.watched_of(group)
}

pub fn Subscriptions.remove(edit self, ticket: Ticket) -> Subscription<T>? {
  claim (result is not none) == (old self).has(ticket)
  claim identical(
    @seats,
    if result is none { old @seats } else { (old @seats).with_item_at(ticket.seat, none) },
  )

  if @has(ticket) { @seats[ticket.seat].take() } else { none }
}

// Removes the subscriptions whose owners have ended.
pub fn Subscriptions.remove_abandoned(edit self) uses tasks {
  claim @has_lost_only_owned(old self)

  for edit seated in @seats {
    if seated is some(subscription) and subscription.owner is some(owner) and owner.has_ended() {
      seated = none
    }
  }
}

// Whether each seat is just as it was, or else had a subscription with an owner and is now free.
pub spec fn Subscriptions.has_lost_only_owned(self, before: Subscriptions<T>) -> Bool {
  @seats.size == before.seats.size and every seat, seated in @seats {
    identical(seated, before.seats[seat])
      or seated is none and before.seats[seat] is some(was) and was.owner is not none
  }
}

// Returns true if there's something to read or the bus is closed, and otherwise asks for a wake.
pub fn Subscriptions.is_ready_or_wake(edit self, seat: Size, is_closed: Bool) -> Bool {
  claim differ_in_waiting(old @seats, @seats)
  claim if is_closed and @has_waiting() { (old self).has_waiting() }
  claim @seats[seat] is some(subscription)
    and result == (is_closed or subscription.mailbox.has_unread())
    and subscription.is_reader_waiting != result

  edit subscription = seated_at(edit @seats, seat)
  is_ready = is_closed or subscription.mailbox.has_unread()
  subscription.is_reader_waiting = not is_ready
  is_ready
}

pub fn Subscriptions.wake_all(edit self) {
  claim differ_in_waiting(old @seats, @seats) and not @has_waiting()

  for done, edit seated in @seats {
    invariant every seat in 0..done {
      if @seats[seat] is some(subscription) { not subscription.is_reader_waiting }
    }

    if edit seated is some(subscription) {
      wake(edit subscription.is_reader_waiting, subscription.key)
    }
  }
}

// Tells the mailboxes of an update that's about to be stored.
internal fn Subscriptions.post(edit self, update: Update<T>, edit values: Table<T>) {
  proved require @follow(values) and is_next(update, values.history)
  claim identical(values.history, old values.history)
  claim every seat, seated in @seats {
    if (old @seats)[seat] is some(was) {
      seated is some(now) and now.has_heard(was, update, values.history)
    } else {
      seated is none
    }
  }

  // The page stays armed just where some mailbox awaits it.
  claim every id: TopicId {
    values.is_armed(id)
      == ((old values).is_armed(id) and (id / 64 != update.topic_id / 64 or is_awaited(@seats, id)))
  }

  page = Group.of(update.topic_id).page
  audience = if update.is_alarm_change() { @watchers[page][..] } else { @listeners[page][..] }
  (awaited, has_any_left) = post_to_watchers(edit @seats, audience, update, values)
  @listeners[page].retain(listener => is_listening(listener, @seats))

  // The prover can find this alone, but only by its longer search.
  prove every other, listeners in @listeners {
    are_listeners(listeners, other, @seats, @added_count)
  } by {
    drops_listeners(
      (old @listeners)[other],
      listeners,
      other,
      old @seats,
      @seats,
      page,
      @added_count,
    )
  }

  values.disarm(Group { page, members: ~awaited })
  if has_any_left { @drop_left(page) }
}

// Returns the topics of the update's page that some mailbox still awaits, and whether any of the
// watchers has left.
inline fn post_to_watchers<T: Plain>(
  edit seats: [Subscription<T>?],
  watchers: [Watcher],
  update: Update<T>,
  values: Table<T>,
) -> (u64, Bool) {
  proved require if update.is_alarm_change() {
    are_watchers(watchers, update.topic_id / 64, seats, Int.max_value())
  } else {
    are_listeners(watchers, update.topic_id / 64, seats, Int.max_value())
  }

  proved require is_next(update, values.history)
  proved require every seated in seats {
    if seated is some(subscription) { subscription.mailbox.follows(values.history) }
  }

  claim every seat, seated in seats {
    if (old seats)[seat] is some(was) {
      seated is some(now) and now.has_heard(was, update, values.history)
    } else {
      seated is none
    }
  }

  claim every id: TopicId {
    if id / 64 == update.topic_id / 64 { has_bit(result.0, id % 64) == is_awaited(seats, id) }
  }

  var awaited: u64 = 0, has_any_left = false
  for done, watcher in watchers {
    invariant every seat, seated in seats {
      if (any k in 0..done {
        watchers[k].seat == seat and is_seated(watchers[k], old seats)
      }) {
        (old seats)[seat] is some(was)
          and seated is some(now)
          and now.has_heard(was, update, values.history)
      } else {
        identical(seated, (old seats)[seat])
      }
    }

    invariant every id: TopicId {
      if id / 64 == update.topic_id / 64 {
        has_bit(awaited, id % 64) == any k in 0..done {
          is_seated(watchers[k], old seats)
            and seats[watchers[k].seat] is some(now)
            and now.mailbox.awaits(id)
        }
      }
    }

    if edit seats[watcher.seat] is some(subscription) and subscription.number == watcher.number {
      awaited |= subscription.post(watcher.watch, update, values)
    } else {
      has_any_left = true
    }
  }

  // Those that weren't visited didn't need to be.
  prove every seated in old seats {
    if seated is some(was) and not was.needs_visit(update) {
      was.has_heard(was, update, values.history) and every id: TopicId {
        if id / 64 == update.topic_id / 64 { not was.mailbox.awaits(id) }
      }
    }
  } by {
    if seated is some(was) {
      mailboxes.awaits_only_where_it_listens(was.mailbox)
      if update.is_alarm_change() {
        mailboxes.ignores_other_pages(was.mailbox, values.history, update)
      } else {
        mailboxes.ignores_quiet_values(was.mailbox, values.history, values.history + [update])
      }
    }
  }

  (awaited, has_any_left)
}

// Whether all of a page's watchers and listeners are still subscribed.
spec fn Subscriptions.has_none_left(self, page: Page) -> Bool {
  page < @watchers.size
    and (every watcher in @watchers[page] { is_seated(watcher, @seats) })
    and every listener in @listeners[page] { is_seated(listener, @seats) }
}

// This looks at every watcher of the page, so it mustn't be called once for each of them.
inline fn Subscriptions.drop_left(edit self, page: Page) {
  claim identical(@seats, old @seats) and @watchers.size == old @watchers.size
  claim @has_none_left(page)

  @watchers[page].retain(watcher => is_seated(watcher, @seats))
  @listeners[page].retain(listener => is_seated(listener, @seats))
}

// Has each subscription watch a name that was just added, if it's in one of its branches.
internal fn Subscriptions.watch_new_name(edit self, name: Str, id: TopicId, edit values: Table<T>) {
  proved require @follow(values) and every update in values.history { update.topic_id != id }
  claim @follow(values) and values.is_armed_after(old values) and @continue_from(old self)
  claim @has_waiting() == (old self).has_waiting()
  claim every seat in 0..@seats.size {
    has_heard_of_name((old @seats)[seat], @seats[seat], name.bytes, id)
  }

  topic = Group.of(id)
  @drop_left(topic.page)
  for seat in 0..@seats.size {
    invariant @has_none_left(topic.page)
    invariant @follow(values) and values.is_armed_after(old values) and @continue_from(old self)
    invariant @has_waiting() == (old self).has_waiting() and @seats.size == old @seats.size
    invariant every other in 0..@seats.size {
      if other < seat {
        has_heard_of_name((old @seats)[other], @seats[other], name.bytes, id)
      } else {
        identical(@seats[other], (old @seats)[other])
      }
    }

    if @seats[seat] is some(subscription) and names.is_in_branches(name, subscription.branches) {
      @watch(seat, topic, edit values)
    }
  }
}

// Takes one step toward a reader's next delivery, and the last step leaves that in its tray.
internal fn Subscriptions.collect(
  edit self,
  seat: Size,
  directory: Directory,
  edit tray: Tray<T>,
  edit values: Table<T>,
  is_closed: Bool,
  step_size: Int,
) -> Collected {
  proved require @follow(values) and @watch_their_branches(directory) and directory.is_settled()
  claim @watch_their_branches(directory)
  claim @follow(values) and values.is_armed_after(old values) and @continue_beside(old self, seat)
  claim if @has_waiting() { (old self).has_waiting() }
  claim (old @seats)[seat] is some(was)
    and @seats[seat] is some(now)
    and now.key == was.key
    and identical(now.branches, was.branches)
    and now.has_collected(was, result, tray, values.history, is_closed)

  var budget = step_size
  if not @watch_branches(seat, directory, edit values, edit budget) { return :unfinished }
  spec before = self
  edit subscription = seated_at(edit @seats, seat)
  if not subscription.mailbox.is_cut { listen_again(edit @listeners, seat, subscription) }
  collected = subscription.collect(edit tray, edit values, is_closed, budget)
  prove every page, listeners in @listeners {
    are_listeners(listeners, page, @seats, @added_count)
  } by {
    if before.seats[seat] is some(was) { mailboxes.marked_pages_are_quiet(was.mailbox, page) }

    // A page gains this listener just if the cut makes it listen there again.
    adds_listener(before.listeners[page], listeners, page, before.seats, @seats, seat, @added_count)
  }

  collected
}

// A cut leaves nothing unread, so before one, a subscription goes back to the pages that it had
// stopped listening to.
inline fn listen_again<T: Plain>(
  edit listeners: [List<Watcher>],
  seat: Size,
  subscription: Subscription<T>,
) {
  spec mailbox = subscription.mailbox

  claim listeners.size == old listeners.size and every page, was in old listeners {
    listeners[page]
      == if mailbox.has_marked_all(page) and mailbox.positions.get(page) is some(at) {
        was + [Watcher { seat, number: subscription.number, watch: at }]
      } else {
        was
      }
  }

  for done, at in subscription.mailbox.unread_watches {
    invariant listeners.size == old listeners.size and every page, was in old listeners {
      listeners[page]
        == if mailbox.has_marked_all(page)
            and mailbox.positions.get(page) is some(found)
            and (any k in 0..done { mailbox.unread_watches[k] == found }) {
              was + [Watcher { seat, number: subscription.number, watch: found }]
            } else {
              was
            }
    }

    watch = subscription.mailbox.watches[at]
    if watch.awaited() == 0 {
      listeners[watch.page].push(Watcher { seat, number: subscription.number, watch: at })
    }
  }
}

// Has a new subscription watch more of the names that were there before it, as far as the budget
// allows. Returns whether it now watches them all.
fn Subscriptions.watch_branches(
  edit self,
  seat: Size,
  directory: Directory,
  edit values: Table<T>,
  edit budget: Int,
) -> Bool {
  proved require @follow(values) and @watch_their_branches(directory) and directory.is_settled()
  claim @watch_their_branches(directory)
  claim @follow(values) and values.is_armed_after(old values) and @continue_from(old self)
  claim @has_waiting() == (old self).has_waiting()
  claim @seats[seat] is some(subscription)
    and result == (subscription.watched_branch_count == subscription.branches.size)

  loop {
    invariant @follow(values) and values.is_armed_after(old values) and @continue_from(old self)
    invariant @watch_their_branches(directory)

    edit subscription = seated_at(edit @seats, seat)
    if subscription.watched_branch_count == subscription.branches.size { return true }
    if budget <= 0 { return false }

    spec before = subscription
    groups = subscription.next_groups(directory, budget.ceil_div(watch_cost))
    spec stepped = subscription
    budget -= watch_cost * (1 + groups.size)
    @watch_groups(seat, groups, edit values)
    proof if @seats[seat] is some(after) { steps_on(before, stepped, after, groups, directory) }
  }
}

fn Subscriptions.watch_groups(edit self, seat: Size, groups: [Group], edit values: Table<T>) {
  proved require @follow(values)
    and @seats.get(seat) is some(some(subscription))
    and subscription.mailbox.cut_sequence is none
  claim @follow(values) and values.is_armed_after(old values)
  claim has_one_gained(old @seats, @seats, seat, id => any_has(groups, id))

  for done, group in groups {
    invariant has_one_gained(old @seats, @seats, seat, id => any_has(groups[..done], id))

    @drop_left(group.page)
    @watch(seat, group, edit values)
  }
}

fn Subscriptions.watch(edit self, seat: Size, group: Group, edit values: Table<T>) {
  proved require @follow(values)
    and seat < @seats.size
    and @seats[seat] is some(subscription)
    and (subscription.mailbox.cut_sequence is none
      or every update in values.history { not group.has(update.topic_id) })
  proved require @has_none_left(group.page)
  claim @has_none_left(group.page)
  claim @follow(values) and values.is_armed_after(old values)
  claim has_one_gained(old @seats, @seats, seat, id => group.has(id))

  at = @watch_page(seat, group.page)
  proof if (old @seats)[seat] is some(was) and @seats[seat] is some(now) {
    mailboxes.level_follows(was.mailbox, now.mailbox, values.history)
  }

  spec before = self
  edit subscription = seated_at(edit @seats, seat)
  was_listening = subscription.mailbox.is_listening(at)
  subscription.mailbox.watch(at, group.members, edit values)
  if not was_listening and subscription.mailbox.is_listening(at) {
    @listeners[group.page].push(Watcher { seat, number: subscription.number, watch: at })
  }

  prove every page, listeners in @listeners {
    are_listeners(listeners, page, @seats, @added_count)
  } by {
    adds_listener(before.listeners[page], listeners, page, before.seats, @seats, seat, @added_count)
  }
}

// Returns the position of a subscription's watch of a page, and adds that if it has none.
inline fn Subscriptions.watch_page(edit self, seat: Size, page: Page) -> u32 {
  proved require seat < @seats.size and @seats[seat] is not none and @has_none_left(page)
  claim @has_none_left(page) and has_one_gained(old @seats, @seats, seat, _ => false)
  claim (old @seats)[seat] is some(was)
    and @seats[seat] is some(now)
    and now.mailbox.positions.get(page) == result
    and now.mailbox.is_level_with(was.mailbox)

  edit subscription = seated_at(edit @seats, seat)
  if subscription.mailbox.positions.get(page) is some(known) { return known }

  at = subscription.mailbox.add_watch(page)
  @watchers[page].push(Watcher { seat, number: subscription.number, watch: at })
  @listeners[page].reserve(@watchers[page].size - @listeners[page].size)
  proof pigeonhole_in_range(@watchers[page], watcher => watcher.seat, 0, @seats.size)
  at
}
