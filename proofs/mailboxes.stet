// How a mailbox's fields agree with each other, and lemmas about that.

part of mailboxes

// The watch of a topic's page, which is empty if there's none.
spec fn watch_of(positions: Map<Page, u32>, watches: [Watch], id: TopicId) -> Watch {
  if positions.get(id / 64) is some(at) and at < watches.size {
    watches[at]
  } else {
    Watch { page: 0 }
  }
}

// So no page has two watches.
spec fn are_positions(positions: Map<Page, u32>, watches: [Watch]) -> Bool {
  (every at, watch in watches { positions.get(watch.page) is some(found) and found == at })
    and every page, at in positions { at < watches.size and watches[at].page == page }
}

spec fn are_members(topics: SpecSet<TopicId>, positions: Map<Page, u32>, watches: [Watch]) -> Bool {
  every id: TopicId {
    topics.has(id) == has_bit(watch_of(positions, watches, id).members, id % 64)
  }
}

spec fn are_distinct_below(listed: [u32], limit: Int) -> Bool {
  listed.all_distinct(at => at) and every at in listed { at < limit }
}

// Just the watches that have something unread are listed.
spec fn lists_unread(listed: [u32], watches: [Watch]) -> Bool {
  are_distinct_below(listed, watches.size)
    and (every at in listed { watches[at].unread != 0 })
    and every at, watch in watches {
      watch.unread == 0 or any k in 0..listed.size { listed[k] == at }
    }
}

// Every watch that's owed something is listed after those that have been visited.
spec fn lists_owed(listed: [u32], visited_count: Int, watches: [Watch]) -> Bool {
  are_distinct_below(listed, watches.size) and visited_count >= 0 and every at, watch in watches {
    watch.owed == 0 or any k in visited_count..listed.size { listed[k] == at }
  }
}

proof fn few_positions(listed: [u32], limit: Int) {
  require are_distinct_below(listed, limit), limit >= 0
  claim listed.size <= limit

  pigeonhole_in_range(listed, at => Int(at), 0, limit)
}

spec fn is_owed(positions: Map<Page, u32>, watches: [Watch], id: TopicId) -> Bool {
  has_bit(watch_of(positions, watches, id).owed, id % 64)
}

// These are all of a delivery's values that are no longer owed.
spec fn is_gathered<T: Plain>(
  copies: [Update<T>],
  cut: Cut<T>,
  skipped: Int,
  positions: Map<Page, u32>,
  watches: [Watch],
) -> Bool {
  are_latest(
    copies,
    cut.history,
    skipped,
    id => cut.topics.has(id) and not is_owed(positions, watches, id),
  )
}

// Copying some of what's owed of one watch takes a delivery that much further.
proof fn gathers_watch<T: Plain>(
  mailbox: Mailbox<T>,
  at: Int,
  copied: u64,
  copies: [Update<T>],
  history: [Update<T>],
) {
  spec watch = mailbox.watches[at]
  spec earlier = mailbox.tray.latest

  require 0 <= at < mailbox.watches.size, mailbox.is_cut, mailbox.follows(history)
  require earlier.is_prefix_of(copies), copied & ~watch.owed == 0
  require are_latest(
    copies[earlier.size..],
    history,
    mailbox.delivered_sequence,
    id => Group { page: watch.page, members: copied }.has(id),
  )

  claim is_gathered(
    copies,
    mailbox.last_cut,
    mailbox.delivered_sequence,
    mailbox.positions,
    mailbox.watches.with_item_at(at, Watch { ..watch, owed: watch.owed & ~copied }),
  )

  owed_values_are_kept(mailbox, history)
}

// What a mailbox has to do about an update.
proof fn has_heard<T: Plain>(
  before: Mailbox<T>,
  after: Mailbox<T>,
  history: [Update<T>],
  update: Update<T>,
) {
  spec is_watched = before.topics.has(update.topic_id)
  spec is_alarm = is_watched and update.level != update.previous_level

  require before.follows(history), is_history(history), is_next(update, history)
  require identical(after.topics, before.topics), identical(after.last_cut, before.last_cut)
  require after.cut_sequence == before.cut_sequence, after.alarm_capacity == before.alarm_capacity
  require every id: TopicId {
    if before.is_unread(id) or is_watched and id == update.topic_id { after.is_unread(id) }
  }

  require if is_alarm and before.alarms.size < before.alarm_capacity {
    identical(after.alarms, before.alarms + [update]) and after.lost_alarms == 0
  } else {
    identical(after.alarms, before.alarms)
      and after.lost_alarms == before.lost_alarms + Int(is_alarm)
  }

  claim after.follows(history + [update])
  claim before.cut_sequence is none or every id: TopicId {
    identical(
      after.unread_value(history + [update], id),
      if is_watched and id == update.topic_id { update } else { before.unread_value(history, id) },
    )
  }

  histories.after_next(history, update)
  unread_values_are_all(before, history)
  if before.cut_sequence is some(since) {
    histories.alarms_after_next(history, update, before.topics, since)
  }
}

// A value that's owed is still the one from the cut.
proof fn owed_values_are_kept<T: Plain>(mailbox: Mailbox<T>, history: [Update<T>]) {
  require mailbox.follows(history)
  claim every id: TopicId {
    if is_owed(mailbox.positions, mailbox.watches, id) {
      identical(latest(history, id), latest(mailbox.last_cut.history, id))
    }
  } by {
    prove mailbox.is_cut and mailbox.awaits(id)
    histories.latest_is_unchanged(mailbox.last_cut.history, history, id)
  }
}

// A topic that isn't unread has had no value since the cut.
proof fn unread_values_are_all<T: Plain>(mailbox: Mailbox<T>, history: [Update<T>]) {
  require mailbox.follows(history), is_history(history)
  claim every id: TopicId {
    if mailbox.cut_sequence is some(since)
        and mailbox.awaits(id)
        and latest(history, id) is some(update) {
      update.sequence <= since
    }
  }
}

proof fn few_copies<T: Plain>(copies: [Update<T>], topics: SpecSet<TopicId>) {
  require copies.all_distinct(update => update.topic_id),
    every update in copies { topics.has(update.topic_id) }
  claim copies.size <= topics.size()

  pigeonhole(copies, update => update.topic_id, topics.keys())
}

// Whether it has heard just what another mailbox has.
pub spec fn Mailbox.is_level_with(self, other: Mailbox<T>) -> Bool {
  identical(@topics, other.topics)
    and @cut_sequence == other.cut_sequence
    and identical(@last_cut, other.last_cut)
    and identical(@alarms, other.alarms)
    and @lost_alarms == other.lost_alarms
    and @alarm_capacity == other.alarm_capacity
    and every id: TopicId { @is_unread(id) == other.is_unread(id) }
}

// Whether it listens to just the pages that it did before.
pub spec fn Mailbox.listens_as(self, before: Mailbox<T>) -> Bool {
  every page: Int { @listens_to(page) == before.listens_to(page) }
}

// The same, but leaving one page out.
pub spec fn Mailbox.listens_beside(self, before: Mailbox<T>, changed_page: Int) -> Bool {
  every page: Int {
    page == changed_page or @listens_to(page) == before.listens_to(page)
  }
}

// Whether it has also gone back to the pages that it had all marked.
pub spec fn Mailbox.listens_again(self, before: Mailbox<T>) -> Bool {
  every page: Int {
    @listens_to(page) == (before.listens_to(page) or before.has_marked_all(page))
  }
}

// Whether it has at most stopped listening to one page.
pub spec fn Mailbox.listens_less(self, before: Mailbox<T>, page: Int) -> Bool {
  @listens_beside(before, page) and (before.listens_to(page) or not @listens_to(page))
}

pub proof fn marking_only_quiets<T: Plain>(before: Mailbox<T>, after: Mailbox<T>, at: Int) {
  require 0 <= at < before.watches.size, identical(after.positions, before.positions)
  require are_others_unchanged(before.watches, after.watches, at)
  require after.watches[at].members == before.watches[at].members
  require before.watches[at].unread & ~after.watches[at].unread == 0
  claim after.listens_less(before, before.watches[at].page)
}

pub proof fn marked_pages_are_quiet<T: Plain>(mailbox: Mailbox<T>, page: Int) {
  claim if mailbox.has_marked_all(page) {
    mailbox.positions.has(page) and not mailbox.listens_to(page)
  }
}

pub proof fn level_follows<T: Plain>(before: Mailbox<T>, after: Mailbox<T>, history: [Update<T>]) {
  require after.is_level_with(before), before.follows(history)
  claim after.follows(history)
}

pub proof fn ignores_other_pages<T: Plain>(
  mailbox: Mailbox<T>,
  history: [Update<T>],
  update: Update<T>,
) {
  require mailbox.follows(history), is_history(history), is_next(update, history)
  require not mailbox.positions.has(update.topic_id / 64)
  claim mailbox.follows(history + [update]) and not mailbox.topics.has(update.topic_id)
}

pub proof fn awaits_only_where_it_listens<T: Plain>(mailbox: Mailbox<T>) {
  claim every id: TopicId {
    if mailbox.awaits(id) { mailbox.listens_to(id / 64) }
  }
}

// A mailbox needn't hear of routine values that it doesn't await.
pub proof fn ignores_quiet_values<T: Plain>(
  mailbox: Mailbox<T>,
  earlier: [Update<T>],
  history: [Update<T>],
) {
  require mailbox.follows(earlier), earlier.is_prefix_of(history)
  require every at in earlier.size..history.size {
    history[at].level == history[at].previous_level and not mailbox.awaits(history[at].topic_id)
  }

  claim mailbox.follows(history)

  // Routine values add nothing to what the queue should have.
  if mailbox.cut_sequence is some(since) {
    histories.alarms_are_unchanged(earlier, history, mailbox.topics, since)
  }
}

proof fn one_watch_changes(positions: Map<Page, u32>, before: [Watch], after: [Watch], at: Int) {
  require 0 <= at < before.size, are_positions(positions, before)
  require are_others_unchanged(before, after, at), after[at].page == before[at].page
  claim are_positions(positions, after)
  claim every id: TopicId {
    if id / 64 == before[at].page {
      watch_of(positions, before, id) == before[at] and watch_of(positions, after, id) == after[at]
    } else {
      watch_of(positions, after, id) == watch_of(positions, before, id)
    }
  }
}

// These spare the prover a long search among bits.
pub proof fn awaited_bits<T: Plain>(mailbox: Mailbox<T>, at: Int) {
  require 0 <= at < mailbox.watches.size
  claim every id: TopicId {
    if id / 64 == mailbox.watches[at].page {
      has_bit(mailbox.watches[at].awaited(), id % 64) == mailbox.awaits(id)
    }
  }
}

pub proof fn marks_add_up(first: Watch, second: Watch, third: Watch, topic: u64) {
  require first == second or has_more_unread(second, first)
  require second.unread & ~third.unread == 0
  claim first.unread & ~third.unread == 0
  claim if first.awaited() & topic != 0 { first.members & topic != 0 }
  claim if first != second or first.awaited() & topic != 0 and topic & ~third.unread == 0 {
    has_more_unread(third, first)
  }
}

proof fn marks_stay_apart(before: Watch, after: Watch, topics: u64) {
  require before.unread & ~before.members == 0, before.unread & before.owed == 0
  require topics & ~before.members == 0, topics & before.owed == 0
  require after.members == before.members, after.owed == before.owed
  require after.unread == marked(before.unread, topics, before.members & ~before.owed)
  claim after.unread & ~after.members == 0 and after.unread & after.owed == 0
  claim before.unread & ~after.unread == 0 and topics & ~after.unread == 0
}

// If any topic was owed, then one that wasn't unread has been copied, and so can be marked.
proof fn marks_more(before: Watch, after: Watch, first: u64) {
  require before.awaited() != 0, before.unread & before.owed == 0
  require before.owed & ~before.members == 0, before.unread & ~before.members == 0
  require first & ~before.owed == 0, (first == 0) == (before.owed == 0)
  require after.owed == 0 or after.owed == before.owed & ~first
  require after.unread == before.members & ~after.owed
  claim has_more_unread(after, before)
}

proof fn owes_less(before: Watch, after: Watch, topic: u64, copied: u64) {
  require before.owed & ~before.members == 0, before.unread & before.owed == 0
  require after == Watch { ..before, owed: before.owed & ~copied }
  claim after.owed & ~after.members == 0 and after.unread & after.owed == 0
  claim if copied == before.owed & topic { after.owed == before.owed & ~topic }
  claim every k in 0..64 {
    has_bit(after.owed, k) == (has_bit(before.owed, k) and not has_bit(copied, k))
  }
}

proof fn joins_bits(before: u64, more: u64) {
  claim every k in 0..64 {
    has_bit(more & ~before, k) == (has_bit(more, k) and not has_bit(before, k))
      and has_bit(before | (more & ~before), k) == (has_bit(before, k) or has_bit(more, k))
  }

  claim before | (more & ~before) == before | more
}

proof fn keeps_awaiting(before: Watch, after: Watch, added: u64) {
  require after.members == before.members | added, after.unread == before.unread
  claim if before.awaited() != 0 { after.awaited() != 0 }
  claim if before.unread & ~before.members == 0 { after.unread & ~after.members == 0 }
  claim if before.owed & ~before.members == 0 { before.owed & ~after.members == 0 }
}

proof fn keeps_bits(part: u64, whole: u64) {
  require part & ~whole == 0
  claim every k in 0..64 {
    if has_bit(part, k) { has_bit(whole, k) }
  }
}
