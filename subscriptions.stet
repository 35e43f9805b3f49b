// A bus's subscriptions, and which of them watch each page of topics.

import tasks
import ./directories { Directory }
import ./groups { Group, page_size }
import ./mailboxes { Mailbox }
import ./names
import ./tables { Table }
import ./updates { TopicId, Update }

// Watching a group, or looking up a branch, costs about as much as copying this many values.
const watch_cost = 24

// The bus's side of a Subscriber.
pub type Subscription<T: Plain> {
  // This identifies the subscription, and its reader waits on it.
  key: tasks.Notify,
  pub is_reader_waiting: Bool = false,
  pub mailbox: Mailbox<T>,
  branches: Set<Text>,
  // How far it has got in watching the names that were there before it: this many branches, and
  // this many groups of the next.
  watched_branch_count: Size = 0,
  watched_group_count: Size = 0,
}

pub fn Subscription.new(branches: [Str], alarm_capacity: Size) -> Subscription<T> uses tasks {
  Subscription {
    key: tasks.Notify.new(),
    mailbox: Mailbox.new(alarm_capacity),
    branches: Set.of(branches.map(branch => Text(branch))),
  }
}

// Returns about this many more of the groups that it should watch, all from one branch.
fn Subscription.next_groups(edit self, directory: Directory, count: Size) -> List<Group> {
  branch = @branches.key_at(@watched_branch_count)
  rest = directory.topics_below(branch)[@watched_group_count..]
  var groups = copy rest.first_items(count)
  if groups.size < rest.size {
    @watched_group_count += groups.size
  } else {
    if directory.id_of(branch) is some(id) { groups.push(Group.of(id)) }
    @watched_branch_count += 1
    @watched_group_count = 0
  }

  groups
}

// A wake costs far more than a post, so a reader gets one only if it's waiting, and only once.
fn Subscription.wake(edit self) {
  if replace(edit @is_reader_waiting, false) { @key.wake_all() }
}

// Finds a subscription. Seats are used again, but keys never are.
pub data Ticket { seat: Size, key: tasks.Notify }

// A subscription that watches a page, and the position of that watch in its mailbox.
data Watcher { ticket: Ticket, watch: u32 }

pub type Subscriptions<T: Plain> {
  seats: List<Subscription<T>?> = [],
  // Each page's watchers. Those that have left are dropped when the page is next visited, so that
  // leaving takes no time.
  watchers: List<List<Watcher>> = [],
}

pub fn Subscriptions.new(max_names: Size) -> Subscriptions<T> {
  var subscriptions = Subscriptions<T> {}
  subscriptions.watchers.reserve_exact(max_names.ceil_div(page_size))
  subscriptions
}

pub fn Subscriptions.add_page(edit self) { @watchers.push([]) }

pub fn Subscriptions.add(edit self, take subscription: Subscription<T>) -> Ticket {
  seat = @seats.find_where(seated => seated is none) else @seats.size
  if seat == @seats.size { @seats.push(none) }
  ticket = Ticket { seat, key: subscription.key }
  @seats[seat] = subscription
  ticket
}

pub fn Subscriptions.get(self, ticket: Ticket) -> edit Subscription<T>? {
  find(edit @seats, ticket)
}

fn find<T: Plain>(seats: [Subscription<T>?], ticket: Ticket) -> edit Subscription<T>? {
  if edit seats.get(ticket.seat) is some(some(subscription)) and subscription.key == ticket.key {
    return subscription
  }

  none
}

pub fn Subscriptions.remove(edit self, ticket: Ticket) -> Subscription<T>? {
  if @get(ticket) is none { none } else { @seats[ticket.seat].take() }
}

pub fn Subscriptions.wake_all(edit self) {
  for edit seated in @seats {
    if edit seated is some(subscription) { subscription.wake() }
  }
}

// Tells the mailboxes of an update that's about to be stored.
pub fn Subscriptions.post(edit self, update: Update<T>, edit values: Table<T>) {
  page = Group.of(update.topic_id).page
  var awaited: u64 = 0
  @watchers[page].retain(watcher => {
    edit subscription = find(edit @seats, watcher.ticket) else return false
    subscription.mailbox.post(watcher.watch, update, values)
    if subscription.mailbox.has_unread() { subscription.wake() }
    watch = subscription.mailbox.watches[watcher.watch]
    awaited |= watch.members & ~watch.unread
    true
  })

  values.disarm(Group { page, members: ~awaited })
}

// Has each subscription watch a name that was just added, if it's in one of its branches.
pub fn Subscriptions.watch_new_name(edit self, name: Str, id: TopicId, edit values: Table<T>) {
  for seat in 0..@seats.size {
    if @seats[seat] is some(subscription) and names.is_in_branches(name, subscription.branches) {
      @watch(Ticket { seat, key: subscription.key }, Group.of(id), edit values)
    }
  }
}

// Has a new subscription watch more of the names that were there before it, as far as the budget
// allows. Returns whether it now watches them all.
pub fn Subscriptions.watch_branches(
  edit self,
  ticket: Ticket,
  directory: Directory,
  edit values: Table<T>,
  edit budget: Int,
) -> Bool {
  loop {
    edit subscription = @get(ticket) else panic("the ticket has been checked")
    if subscription.watched_branch_count == subscription.branches.size { return true }
    if budget <= 0 { return false }

    groups = subscription.next_groups(directory, budget.ceil_div(watch_cost))
    budget -= watch_cost * (1 + groups.size)
    for group in groups { @watch(ticket, group, edit values) }
  }
}

fn Subscriptions.watch(edit self, ticket: Ticket, group: Group, edit values: Table<T>) {
  edit watchers = @watchers[group.page]
  watchers.retain(watcher => find(@seats, watcher.ticket) is not none)
  edit subscription = find(edit @seats, ticket) else panic("the ticket has been checked")
  at = watchers.last_where(watcher => watcher.ticket == ticket)?.watch else {
    added = subscription.mailbox.add_watch(group.page)
    watchers.push(Watcher { ticket, watch: added })
    added
  }

  subscription.mailbox.watch(at, group.members, edit values)
}
