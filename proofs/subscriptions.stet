// How the watchers agree with the mailboxes, and what each change leaves alone.

part of subscriptions

// Whether a page's watchers are just the subscriptions that watch it, and some that have left.
spec fn are_watchers<T: Plain>(
  watchers: [Watcher],
  page: Int,
  seats: [Subscription<T>?],
  added_count: Int,
) -> Bool {
  watchers.all_distinct(watcher => watcher.seat)
    and (every watcher in watchers {
      watcher.seat < seats.size
        and watcher.number <= added_count
        and if seats[watcher.seat] is some(subscription) and subscription.number == watcher.number {
          subscription.mailbox.positions.get(page) == watcher.watch
        } else {
          true
        }
    })
    and every seat, seated in seats {
      if seated is some(subscription) and subscription.mailbox.positions.has(page) {
        any watcher in watchers {
          watcher.seat == seat and watcher.number == subscription.number
        }
      }
    }
}

// Whether a page's listeners are just the subscriptions that listen to it, and some that have left.
spec fn are_listeners<T: Plain>(
  listeners: [Watcher],
  page: Int,
  seats: [Subscription<T>?],
  added_count: Int,
) -> Bool {
  listeners.all_distinct(listener => listener.seat)
    and (every listener in listeners {
      listener.seat < seats.size
        and listener.number <= added_count
        and if seats[listener.seat] is some(subscription) {
          if subscription.number == listener.number {
            subscription.mailbox.positions.get(page) == listener.watch
              and subscription.mailbox.listens_to(page)
          } else {
            not subscription.mailbox.positions.has(page)
          }
        } else {
          true
        }
    })
    and every seat, seated in seats {
      if seated is some(subscription) and subscription.mailbox.listens_to(page) {
        any listener in listeners {
          listener.seat == seat and listener.number == subscription.number
        }
      }
    }
}

// One subscription may have begun to listen to a page, and then it's been added to the listeners.
proof fn adds_listener<T: Plain>(
  before: [Watcher],
  after: [Watcher],
  page: Int,
  earlier_seats: [Subscription<T>?],
  seats: [Subscription<T>?],
  seat: Size,
  added_count: Int,
) {
  require are_listeners(before, page, earlier_seats, added_count)
  require seats.size == earlier_seats.size,
    seat < seats.size,
    every other, seated in seats { other == seat or identical(seated, earlier_seats[other]) }
  require earlier_seats[seat] is some(was)
    and seats[seat] is some(now)
    and now.number == was.number <= added_count
    and identical(now.mailbox.positions, was.mailbox.positions)
    and if now.mailbox.listens_to(page) == was.mailbox.listens_to(page) {
      after == before
    } else {
      now.mailbox.listens_to(page)
        and now.mailbox.positions.get(page) is some(at)
        and after == before + [Watcher { seat, number: now.number, watch: at }]
    }

  claim are_listeners(after, page, seats, added_count)
}

// Subscriptions may have stopped listening to one page, and then they've left its listeners.
proof fn drops_listeners<T: Plain>(
  before: [Watcher],
  after: [Watcher],
  page: Int,
  earlier_seats: [Subscription<T>?],
  seats: [Subscription<T>?],
  changed_page: Int,
  added_count: Int,
) {
  require are_listeners(before, page, earlier_seats, added_count)
  require seats.size == earlier_seats.size,
    every seat, seated in seats {
      if earlier_seats[seat] is some(was) {
        seated is some(now)
          and now.watches_as(was)
          and now.mailbox.listens_less(was.mailbox, changed_page)
      } else {
        seated is none
      }
    }

  require if page == changed_page {
    after.all_distinct(listener => listener.seat)
      and (every listener in after { before.has(listener) and is_listening(listener, seats) })
      and every listener in before { after.has(listener) or not is_listening(listener, seats) }
  } else {
    after == before
  }

  claim are_listeners(after, page, seats, added_count)
}

// However many have come and gone, a page has at most one listener for each seat.
internal proof fn listeners_are_few<T: Plain>(subscriptions: Subscriptions<T>) {
  claim every listeners in subscriptions.listeners {
    listeners.size <= subscriptions.seats.size
  } by {
    pigeonhole_in_range(listeners, listener => listener.seat, 0, subscriptions.seats.size)
  }
}

pub spec fn is_awaited<T: Plain>(seats: [Subscription<T>?], id: TopicId) -> Bool {
  any seated in seats {
    seated is some(subscription) and subscription.mailbox.awaits(id)
  }
}

pub spec fn differ_in_waiting<T: Plain>(
  before: [Subscription<T>?],
  after: [Subscription<T>?],
) -> Bool {
  after.size == before.size and every seat, seated in after {
    if before[seat] is some(was) {
      seated is some(now)
        and identical(now.mailbox, was.mailbox)
        and now.watches_as(was)
        and now.continues(was)
    } else {
      seated is none
    }
  }
}

pub spec fn Subscription.watches_as(self, before: Subscription<T>) -> Bool {
  @has_progress_of(before)
    and identical(@mailbox.topics, before.mailbox.topics)
    and identical(@mailbox.positions, before.mailbox.positions)
}

pub spec fn Subscription.has_progress_of(self, before: Subscription<T>) -> Bool {
  @key == before.key
    and @number == before.number
    and identical(@branches, before.branches)
    and @watched_branch_count == before.watched_branch_count
    and @watched_group_count == before.watched_group_count
}

// Whether it's ready for an update to be stored.
pub spec fn Subscription.has_heard(
  self,
  before: Subscription<T>,
  update: Update<T>,
  history: [Update<T>],
) -> Bool {
  @continues(before)
    and @watches_as(before)
    and (before.is_reader_waiting or not @is_reader_waiting)
    and @mailbox.follows(history + [update])
    and @mailbox.listens_less(before.mailbox, update.topic_id / 64)
    and every id: TopicId {
      if @mailbox.awaits(id) { before.mailbox.awaits(id) and id != update.topic_id }
    }
}

// Whether it has only begun to watch some topics.
pub spec fn Subscription.has_gained(
  self,
  before: Subscription<T>,
  is_added: fn(TopicId) -> Bool,
) -> Bool {
  @continues(before)
    and @has_progress_of(before)
    and @is_reader_waiting == before.is_reader_waiting
    and @mailbox.cut_sequence == before.mailbox.cut_sequence
    and every id: TopicId {
      @mailbox.topics.has(id) == (before.mailbox.topics.has(id) or is_added(id))
    }
}

pub proof fn ignore_quiet_values<T: Plain>(
  subscriptions: Subscriptions<T>,
  before: Table<T>,
  after: Table<T>,
) {
  require subscriptions.follow(before), after.is_quietly_after(before)
  claim subscriptions.follow(after)

  prove every id: TopicId { after.is_armed(id) == before.is_armed(id) }
  prove every seated in subscriptions.seats {
    if seated is some(subscription) { subscription.mailbox.follows(after.history) }
  } by {
    if seated is some(subscription) {
      mailboxes.ignores_quiet_values(subscription.mailbox, before.history, after.history)
    }
  }
}

spec fn has_one_gained<T: Plain>(
  before: [Subscription<T>?],
  after: [Subscription<T>?],
  seat: Int,
  is_added: fn(TopicId) -> Bool,
) -> Bool {
  after.size == before.size
    and before.get(seat) is some(some(was))
    and after[seat] is some(now)
    and now.has_gained(was, is_added)
    and every other, seated in after { other == seat or identical(seated, before[other]) }
}

pub spec fn has_heard_of_name<T: Plain>(
  before: Subscription<T>?,
  after: Subscription<T>?,
  name: [u8],
  new_id: TopicId,
) -> Bool {
  was = before else return after is none
  after is some(now)
    and now.has_gained(was, id => id == new_id and names.is_chosen(name, was.branches))
}

pub spec fn Subscription.watches_its_branches(self, directory: Directory) -> Bool {
  is_watching(@mailbox.topics, @branches, @watched_branch_count, @watched_group_count, directory)
}

// Whether these topics are all in the branches, and have the whole of the first few branches, and
// the first few groups of the next.
spec fn is_watching(
  topics: SpecSet<TopicId>,
  branches: Set<Text>,
  branch_count: Int,
  group_count: Int,
  directory: Directory,
) -> Bool {
  opaque
  if not (0 <= branch_count <= branches.size) { return false }
  below = if branch_count < branches.size {
    directory.groups_below(branches.key_at(branch_count).bytes)
  } else {
    []
  }

  0 <= group_count <= below.size
    and (every id: TopicId {
      if topics.has(id) {
        id < directory.names.size and names.is_chosen(directory.names[id], branches)
      }
    })
    and (every id: TopicId {
      every at in 0..branch_count {
        if id < directory.names.size
            and names.is_in_branch(directory.names[id], branches.key_at(at).bytes) {
          topics.has(id)
        }
      }
    })
    and every id: TopicId {
      every at in 0..group_count {
        if below[at].has(id) { topics.has(id) }
      }
    }
}

// Whether it has got further in its branches by just these groups.
spec fn Subscription.has_stepped(
  self,
  before: Subscription<T>,
  groups: [Group],
  directory: Directory,
) -> Bool {
  if before.watched_branch_count >= before.branches.size { return false }
  branch = before.branches.key_at(before.watched_branch_count).bytes
  below = directory.groups_below(branch)
  is_finished = @watched_branch_count != before.watched_branch_count
  end = if is_finished { below.size } else { @watched_group_count }
  before.watched_group_count <= end <= below.size
    and (not is_finished
      or @watched_branch_count == before.watched_branch_count + 1 and @watched_group_count == 0)
    and every id: TopicId {
      any_has(groups, id)
        == ((any at in before.watched_group_count..end { below[at].has(id) })
          or is_finished and directory.names.get(id) == branch)
    }
}

proof fn steps_on<T: Plain>(
  before: Subscription<T>,
  stepped: Subscription<T>,
  after: Subscription<T>,
  groups: [Group],
  directory: Directory,
) {
  require directory.is_settled(),
    before.watches_its_branches(directory),
    stepped.has_stepped(before, groups, directory)
  require identical(stepped.branches, before.branches), identical(stepped.mailbox, before.mailbox)
  require after.has_gained(stepped, id => any_has(groups, id))
  claim after.watches_its_branches(directory)

  directories.groups_are_below(directory, before.branches.key_at(before.watched_branch_count).bytes)
}

pub proof fn follows_new_name<T: Plain>(
  before: Subscription<T>?,
  after: Subscription<T>?,
  earlier: Directory,
  directory: Directory,
  name: [u8],
  id: TopicId,
) {
  require directory.is_settled(),
    directory.has_grown_from(earlier),
    directory.names == earlier.names + [name],
    id == earlier.names.size
  require has_heard_of_name(before, after, name, id)
  require if before is some(was) { was.watches_its_branches(earlier) }
  claim if after is some(now) { now.watches_its_branches(directory) }

  if before is some(was) and was.watched_branch_count < was.branches.size {
    branch = was.branches.key_at(was.watched_branch_count).bytes
    directories.groups_stay(earlier, directory, branch)
    directories.groups_are_below(directory, branch)
  }
}

// Once it has begun a delivery, a subscription watches all of the names in its branches.
pub proof fn watches_all<T: Plain>(subscription: Subscription<T>, directory: Directory) {
  require subscription.watches_its_branches(directory),
    subscription.mailbox.cut_sequence is not none
  claim every id: TopicId {
    subscription.mailbox.topics.has(id)
      == (id < directory.names.size and names.is_chosen(directory.names[id], subscription.branches))
  }
}
