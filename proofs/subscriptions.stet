// How the watchers agree with the mailboxes, and what each change leaves alone.

part of subscriptions

// Whether a page's watchers are just the subscriptions that watch it, and some that have left.
spec fn are_watchers<T: Plain>(
  watchers: [Watcher],
  page: Int,
  seats: [Subscription<T>?],
  added_count: Int,
) -> Bool {
  watchers.all_distinct(watcher => watcher.seat)
    and (every watcher in watchers {
      watcher.seat < seats.size
        and watcher.number <= added_count
        and if seats[watcher.seat] is some(subscription) and subscription.number == watcher.number {
          subscription.mailbox.positions.get(page) == watcher.watch
        } else {
          true
        }
    })
    and every seat, seated in seats {
      if seated is some(subscription) and subscription.mailbox.positions.has(page) {
        any watcher in watchers {
          watcher.seat == seat and watcher.number == subscription.number
        }
      }
    }
}

pub spec fn is_awaited<T: Plain>(seats: [Subscription<T>?], id: TopicId) -> Bool {
  any seated in seats {
    seated is some(subscription) and subscription.mailbox.awaits(id)
  }
}

pub spec fn differ_in_waiting<T: Plain>(
  before: [Subscription<T>?],
  after: [Subscription<T>?],
) -> Bool {
  after.size == before.size and every seat, seated in after {
    if before[seat] is some(was) {
      seated is some(now)
        and identical(now.mailbox, was.mailbox)
        and now.watches_as(was)
        and now.continues(was)
    } else {
      seated is none
    }
  }
}

pub spec fn Subscription.watches_as(self, before: Subscription<T>) -> Bool {
  @has_progress_of(before)
    and identical(@mailbox.topics, before.mailbox.topics)
    and identical(@mailbox.positions, before.mailbox.positions)
}

pub spec fn Subscription.has_progress_of(self, before: Subscription<T>) -> Bool {
  @key == before.key
    and @number == before.number
    and identical(@branches, before.branches)
    and @watched_branch_count == before.watched_branch_count
    and @watched_group_count == before.watched_group_count
}

// Whether it's ready for an update to be stored.
pub spec fn Subscription.has_heard(
  self,
  before: Subscription<T>,
  update: Update<T>,
  history: [Update<T>],
) -> Bool {
  @continues(before)
    and @watches_as(before)
    and (before.is_reader_waiting or not @is_reader_waiting)
    and @mailbox.follows(history + [update])
    and every id: TopicId {
      if @mailbox.awaits(id) { before.mailbox.awaits(id) and id != update.topic_id }
    }
}

// Whether it has only begun to watch some topics.
pub spec fn Subscription.has_gained(
  self,
  before: Subscription<T>,
  is_added: fn(TopicId) -> Bool,
) -> Bool {
  @continues(before)
    and @has_progress_of(before)
    and @is_reader_waiting == before.is_reader_waiting
    and @mailbox.cut_sequence == before.mailbox.cut_sequence
    and every id: TopicId {
      @mailbox.topics.has(id) == (before.mailbox.topics.has(id) or is_added(id))
    }
}

pub proof fn ignore_quiet_values<T: Plain>(
  subscriptions: Subscriptions<T>,
  before: Table<T>,
  after: Table<T>,
) {
  require subscriptions.follow(before), after.is_quietly_after(before)
  claim subscriptions.follow(after)

  prove every id: TopicId { after.is_armed(id) == before.is_armed(id) }
  prove every seated in subscriptions.seats {
    if seated is some(subscription) { subscription.mailbox.follows(after.history) }
  } by {
    if seated is some(subscription) {
      mailboxes.ignores_quiet_values(subscription.mailbox, before.history, after.history)
    }
  }
}
