// What one subscriber hasn't read yet.
//
// A mailbox queues alarm changes, but only marks which topics have an unread value. The values
// themselves stay in the bus's table, where each replaces the one before it.
//
// Reading begins with a *cut*, which fixes the instant that the delivery is of. The values that
// were unread then are *owed*. The reader copies them in steps, and publishers run in between. One
// that's about to replace an owed value copies it first. Small values are copied a page at a time,
// and large ones singly.

part proofs/mailboxes

import ./groups { Group, Page }
import ./histories {
  Cut, alarm_changes, are_all_new, are_latest, is_history, is_next, is_queue_of, latest,
}
import ./tables { Table }
import ./updates { TopicId, Update }

// Once more of a page's topics than this are unread, they're all marked, so that the rest of a
// frame is quiet. The reader tells which of them really changed by their sequences.
const most_marked_singly = 2

// Reaching a page costs about as much as copying this many of its values.
const page_cost = 8

pub type Tray<T: Plain> {
  // Alarm changes, oldest first.
  pub readonly alarms: List<Update<T>>,
  // The number of alarm changes that came when there was no room left for them.
  pub readonly lost_alarms: Int = 0,
  // The latest update of each topic that has had one, even if that's an alarm change.
  pub readonly latest: List<Update<T>> = [],
}

// Whether the tray has just what the spec says that it should, for the instant of a cut.
pub spec fn Tray.is_delivery_of(self, cut: Cut<T>) -> Bool {
  @has_alarms_of(cut) and are_latest(@latest, cut.history, cut.skipped(), id => cut.topics.has(id))
}

// Alarm changes from before the opening picture aren't owed.
pub spec fn Tray.has_alarms_of(self, cut: Cut<T>) -> Bool {
  if cut.since is some(since) {
    is_queue_of(
      @alarms,
      @lost_alarms,
      cut.alarm_capacity,
      alarm_changes(cut.history, cut.topics, since),
    )
  } else {
    true
  }
}

// Returns an empty tray. It gets room for values at its first cut.
pub fn Tray.new(alarm_capacity: Size) -> Tray<T> {
  var tray = Tray<T> { alarms: [] }
  tray.alarms.reserve_exact(alarm_capacity)
  tray
}

pub fn Tray.clear(edit self) {
  @alarms.clear()
  @lost_alarms = 0
  @latest.clear()
}

// Rearranges a tray that lost nothing, so that `latest` has all of it in an order that never goes
// backward: the alarm changes, and then the routine values that came after their topics' last ones.
pub fn Tray.put_in_order(edit self) {
  claim if not old @alarms.is_empty() {
    identical(@latest, old @alarms + (old @latest).filter(u => u.level == u.previous_level))
  } else {
    identical(@latest, old @latest)
  }

  if @alarms.is_empty() { return }
  @latest.retain(update => not update.is_alarm_change())
  routine_count = @latest.size
  @latest.extend(@alarms)
  @latest.copy_items(0, @alarms.size, routine_count)
  @latest[..@alarms.size].copy_from(@alarms)
}

// The topics that a mailbox watches in one page, and which of them are unread or owed. Those that
// aren't unread are always armed.
pub data Watch { page: Page, members: u64 = 0, unread: u64 = 0, owed: u64 = 0 }

// Returns the topics whose next value the mailbox has to hear of, even if that's routine.
pub fn Watch.awaited(self) -> u64 { @members & ~@unread }

// Returns the first of the topics that are owed, or no topic if none is.
fn Watch.first_owed(self) -> u64 {
  claim result & ~@owed == 0 and (result == 0) == (@owed == 0)

  @owed & (0 -% @owed)
}

pub spec fn has_more_unread(watch: Watch, before: Watch) -> Bool {
  before.unread & ~watch.unread == 0 and watch.unread != before.unread
}

pub type Mailbox<T: Plain> {
  pub readonly alarm_capacity: Size,
  pub readonly alarms: List<Update<T>>,
  pub readonly lost_alarms: Int = 0,
  pub readonly watches: List<Watch> = [],
  // The same as a set, and each page's position in `watches`.
  pub readonly topics: ProofOnly<SpecSet<TopicId>> = proof_only(SpecSet<TopicId>()),
  pub readonly positions: Map<Page, u32> = Map(),
  watched_count: Size = 0,
  // The positions of the watches that have something unread.
  pub readonly unread_watches: List<u32> = [],
  // The table's last sequence at the last cut, or none before the first.
  pub readonly cut_sequence: Int? = none,
  // What the last cut was of, if there has been one.
  pub readonly last_cut: ProofOnly<Cut<T>> = proof_only(Cut<T> {}),
  // From a cut until it's handed over, this holds the reader's tray.
  pub readonly is_cut: Bool = false,
  tray: Tray<T> = Tray { alarms: [] },
  // The positions of the watches that were owed at the cut, and how many the reader has been to.
  owed_watches: List<u32> = [],
  visited_count: Size = 0,
  // Values up to this sequence were in earlier deliveries. It's 0 for a picture.
  delivered_sequence: Size = 0,
}
  // However much is posted, the queue holds no more than it was made with room for.
  claim @alarms.size <= @alarm_capacity

  // However much is posted, its other lists have at most one item for each page that it watches.
  claim @unread_watches.size <= @watches.size and @owed_watches.size <= @watches.size

  // Nor does it hold more values than it watches names. It only has any during a delivery.
  claim @watched_count == @topics.size()
  claim if @is_cut { @tray.latest.size <= @watched_count } else { @tray.latest.is_empty() }

  // No alarm change is lost while there's room for it.
  claim @lost_alarms >= 0
  claim @lost_alarms == 0 or @alarms.size == @alarm_capacity

  // It never has anything of a topic that it doesn't watch.
  claim every watch in @watches {
    watch.unread & ~watch.members == 0 and watch.owed & ~watch.members == 0
  }

  // While a delivery is gathered, its tray has what it should, apart from what's still owed. So it
  // never has two values of one name.
  claim if @is_cut {
    @cut_sequence is not none
      and @tray.has_alarms_of(@last_cut)
      and @delivered_sequence == @last_cut.skipped()
      and is_gathered(@tray.latest, @last_cut, @delivered_sequence, @positions, @watches)
  }

  // The rest are for the proofs, and their words are in proofs/mailboxes.stet.
  claim are_positions(@positions, @watches) and are_members(@topics, @positions, @watches)
  claim every watch in @watches { watch.unread & watch.owed == 0 }
  claim every id: TopicId {
    if is_owed(@positions, @watches, id) { @last_cut.topics.has(id) }
  }
  claim if @cut_sequence is some(sequence) {
    sequence == @last_cut.history.size
      and are_all_new(@last_cut.topics, @topics, @last_cut.history)
      and @last_cut.alarm_capacity == @alarm_capacity
  }
  claim lists_unread(@unread_watches, @watches)
  claim lists_owed(
    @owed_watches,
    if @is_cut { @visited_count } else { @owed_watches.size },
    @watches,
  )

  // Nothing changes the room that it has.
  claim every method { @alarm_capacity == old @alarm_capacity }

  // The alarm changes that a cut took are kept as they are until they're handed over.
  claim every method except [cut, hand_over] {
    identical(@tray.alarms, old @tray.alarms) and @tray.lost_alarms == old @tray.lost_alarms
  }

  // Only posting and cutting change the queue.
  claim every method except [post, queue, cut] {
    identical(@alarms, old @alarms) and @lost_alarms == old @lost_alarms
  }

  // Reading and posting never change what's watched.
  claim every method except [add_watch, watch] {
    @watches.size == old @watches.size and every at, watch in @watches {
      watch.page == (old @watches)[at].page and watch.members == (old @watches)[at].members
    }
  }

  claim every method except [cut] {
    identical(@last_cut, old @last_cut) and @cut_sequence == old @cut_sequence
  }
  claim every method except [cut, hand_over] { @is_cut == old @is_cut }
  claim every method except [watch] { identical(@topics, old @topics) }
  claim every method except [add_watch] { identical(@positions, old @positions) }

pub spec fn Mailbox.is_unread(self, id: TopicId) -> Bool {
  opaque
  has_bit(watch_of(@positions, @watches, id).unread, id % 64)
}

// The mailbox has to hear of this topic's next value, even if that's routine.
pub spec fn Mailbox.awaits(self, id: TopicId) -> Bool { @topics.has(id) and not @is_unread(id) }

// It awaits some topic of this page.
pub spec fn Mailbox.listens_to(self, page: Int) -> Bool {
  opaque
  @positions.get(page) is some(at) and at < @watches.size and @watches[at].awaited() != 0
}

// It watches some topics of this page, and they're all unread.
pub spec fn Mailbox.has_marked_all(self, page: Int) -> Bool {
  opaque
  @positions.get(page) is some(at)
    and at < @watches.size
    and @watches[at].unread != 0
    and @watches[at].awaited() == 0
}

// Whether the mailbox has missed nothing since its last cut: each watched topic that has had a
// value is unread, and each alarm change is queued or counted.
pub spec fn Mailbox.follows(self, history: [Update<T>]) -> Bool {
  opaque
  since = @cut_sequence else return true
  @last_cut.history.is_prefix_of(history)
    and (every at in @last_cut.history.size..history.size { not @awaits(history[at].topic_id) })
    and is_queue_of(@alarms, @lost_alarms, @alarm_capacity, alarm_changes(history, @topics, since))
}

// What a reader would get for a topic, if it read its changes now.
pub spec fn Mailbox.unread_value(self, history: [Update<T>], id: TopicId) -> Update<T>? {
  if @is_unread(id)
      and latest(history, id) is some(update)
      and update.sequence > (@cut_sequence else 0) {
    update
  } else {
    none
  }
}

pub fn Mailbox.new(alarm_capacity: Size) -> Mailbox<T> {
  claim result.alarm_capacity == alarm_capacity and result.watches.is_empty()
  claim result.topics.is_empty() and result.positions.is_empty() and result.cut_sequence is none

  var mailbox = Mailbox<T> { alarm_capacity, alarms: [] }
  mailbox.alarms.reserve_exact(alarm_capacity)
  mailbox
}

pub fn Mailbox.has_unread(self) -> Bool {
  claim result == any watch in @watches { watch.unread != 0 }

  not @unread_watches.is_empty()
}

pub fn Mailbox.is_watching(self, id: TopicId) -> Bool {
  claim result == @topics.has(id)

  topic = Group.of(id)
  @positions.get(topic.page) is some(at) and @watches[at].members & topic.members != 0
}

// Returns those of a group's topics that it watches.
pub fn Mailbox.watched_of(self, group: Group) -> Group {
  claim result.page == group.page
  claim every id: TopicId { result.has(id) == (group.has(id) and @topics.has(id)) }

  watched: u64 = if @positions.get(group.page) is some(at) { @watches[at].members } else { 0 }
  Group { page: group.page, members: group.members & watched }
}

// Returns whether it awaits any topic of this watch's page.
pub fn Mailbox.is_listening(self, at: u32) -> Bool {
  claim result == @listens_to(@watches[at].page)

  @watches[at].awaited() != 0
}

// Adds an empty watch for a page that has none yet, and returns its position.
internal fn Mailbox.add_watch(edit self, page: Page) -> u32 {
  proved require not @positions.has(page)
  claim every other: Int {
    @positions.get(other) == if other == page { result } else { (old @positions).get(other) }
  }

  claim @watches == old @watches + [Watch { page }]
  claim @is_level_with(old self) and @has_unread() == (old self).has_unread()
  claim @listens_as(old self)

  @watches.push(Watch { page })
  @unread_watches.reserve(@watches.size - @unread_watches.size)
  @owed_watches.reserve(@watches.size - @owed_watches.size)
  at = u32(@watches.size - 1)
  @positions[page] = at
  at
}

// After the first cut, only topics that have no value yet can be added.
internal fn Mailbox.watch(edit self, at: u32, members: u64, edit values: Table<T>) {
  spec group = Group { page: (old @watches)[at].page, members }

  proved require at < @watches.size and @follows(values.history)
  proved require @cut_sequence is none
    or every update in values.history { not group.has(update.topic_id) }
  claim @follows(values.history) and @has_unread() == (old self).has_unread()
  claim @watches[at].members == (old @watches)[at].members | members
  claim @listens_beside(old self, group.page)
    and if (old self).listens_to(group.page) { @listens_to(group.page) }
  claim are_others_unchanged(old @watches, @watches, at)
  claim every id: TopicId {
    @topics.has(id) == ((old @topics).has(id) or group.has(id))
      and @is_unread(id) == (old self).is_unread(id)
      and values.is_armed(id)
        == ((old values).is_armed(id) or group.has(id) and not (old @topics).has(id))
  }

  claim identical(values.history, old values.history)

  edit watch = @watches[at]
  added = members & ~watch.members
  proof joins_bits(watch.members, members)
  @topics = proof_only(groups.with_group(@topics, Group { page: watch.page, members: added }, 64))
  watch.members |= added
  @watched_count += added.count_ones()
  values.arm(Group { page: watch.page, members: added })

  // The prover can find this alone, but only by its longer search.
  proof keeps_awaiting((old @watches)[at], @watches[at], added)

  // No other page's topics change, and nothing becomes unread or owed.
  proof one_watch_changes(@positions, old @watches, @watches, at)
  prove every id: TopicId { @topics.has(id) == ((old @topics).has(id) or group.has(id)) }
  prove every id: TopicId {
    is_owed(@positions, @watches, id) == is_owed(@positions, old @watches, id)
  }

  proof if @cut_sequence is some(since) {
    histories.new_topics_have_no_alarms(values.history, old @topics, @topics, since)
  }
}

// Takes in an update of a topic in this watch's page, just before it's stored in the table. Any
// topic that's armed or has an alarm change must come here.
internal fn Mailbox.post(edit self, at: u32, update: Update<T>, values: Table<T>) {
  spec bit = Group.of(update.topic_id).members
  spec is_watched = (old @watches)[at].members & bit != 0
  spec is_alarm = is_watched and update.level != update.previous_level

  proved require @positions.get(update.topic_id / 64) == at
  proved require @follows(values.history) and is_next(update, values.history)
  claim @follows(values.history + [update])

  // It replaces that name's unread value, and no other's.
  claim @cut_sequence is none or every id: TopicId {
    identical(
      @unread_value(values.history + [update], id),
      if is_watched and id == update.topic_id {
        update
      } else {
        (old self).unread_value(values.history, id)
      },
    )
  }

  claim if is_watched {
    bit & ~@watches[at].unread == 0
      and (old @watches)[at].unread & ~@watches[at].unread == 0
      and are_others_unchanged(old @watches, @watches, at)
  } else {
    identical(self, old self)
  }

  claim every id: TopicId {
    if @awaits(id) { (old self).awaits(id) and id != update.topic_id }
  }

  // An alarm change joins the end of the queue, or else it's counted. Other updates do neither.
  claim if is_alarm and old @alarms.size < @alarm_capacity {
    identical(@alarms, old @alarms + [update]) and @lost_alarms == 0
  } else {
    identical(@alarms, old @alarms) and @lost_alarms == old @lost_alarms + Int(is_alarm)
  }

  spec before = self
  topic = Group.of(update.topic_id).members
  prove (@watches[at].members & topic != 0) == @topics.has(update.topic_id)
  if @watches[at].members & topic == 0 {
    proof has_heard(before, self, values.history, update)
    return
  }

  @copy_owed(at, topic, values)
  @mark(at, topic)
  proof keeps_bits(topic, @watches[at].unread)
  if update.is_alarm_change() { @queue(update) }
  proof has_heard(before, self, values.history, update)
}

// A routine value that the mailbox doesn't await has come for another console's sake, and so may
// many more. If the mailbox is behind anyway, it marks the whole page, and so hears of no others.
// Large values that are still owed are left out, apart from one that it copies.
internal fn Mailbox.opt_out_if_behind(edit self, at: u32, id: TopicId, values: Table<T>) {
  spec watch = (old @watches)[at]

  proved require @positions.get(id / 64) == at and @listens_to(id / 64) and @follows(values.history)
  claim @follows(values.history) and are_others_unchanged(old @watches, @watches, at)
  claim if (old self).has_unread() and watch.awaited() & Group.of(id).members == 0 {
    @watches[at].unread == watch.members & ~@watches[at].owed
      and (values.has_large_values() or @watches[at].owed == 0)
      and has_more_unread(@watches[at], watch)
  } else {
    identical(self, old self)
  }

  claim every other: TopicId {
    if @awaits(other) { (old self).awaits(other) }
  }

  // The new marks give the reader nothing more, since those topics haven't changed.
  claim @cut_sequence is none or every other: TopicId {
    identical(@unread_value(values.history, other), (old self).unread_value(values.history, other))
  } by {
    unread_values_are_all(old self, values.history)
  }

  if not @has_unread() or @watches[at].awaited() & Group.of(id).members != 0 { return }
  @copy_owed(at, @watches[at].first_owed(), values)
  @mark(at, @watches[at].members & ~@watches[at].owed)
  proof marks_more(watch, @watches[at], watch.first_owed())
}

inline fn Mailbox.queue(edit self, update: Update<T>) {
  claim if old @alarms.size < @alarm_capacity {
    identical(@alarms, old @alarms + [update]) and @lost_alarms == 0
  } else {
    identical(@alarms, old @alarms) and @lost_alarms == old @lost_alarms + 1
  }

  claim @watches == old @watches

  if @alarms.size < @alarm_capacity { @alarms.push(update) } else { @lost_alarms += 1 }
}

// Marks some of a watch's topics as unread.
inline fn Mailbox.mark(edit self, at: u32, topics: u64) {
  proved require at < @watches.size and topics & @watches[at].owed == 0
  proved require topics != 0 and topics & ~@watches[at].members == 0
  claim are_others_unchanged(old @watches, @watches, at)
  claim topics & ~@watches[at].unread == 0 and @watches[at].owed == (old @watches)[at].owed
  claim (old @watches)[at].unread & ~@watches[at].unread == 0
  claim every other: TopicId {
    if (old self).is_unread(other) { @is_unread(other) }
  }

  edit watch = @watches[at]
  if watch.unread == 0 { @unread_watches.push(at) }
  watch.unread = marked(watch.unread, topics, watch.members & ~watch.owed)
  proof marks_stay_apart((old @watches)[at], @watches[at], topics)
  proof few_positions(@unread_watches, @watches.size)

  // No other page's topics change, and this one's marks are all kept.
  proof one_watch_changes(@positions, old @watches, @watches, at)
  proof keeps_bits((old @watches)[at].unread, @watches[at].unread)
}

// Returns a watch's unread topics, with more of its members among them.
fn marked(unread: u64, topics: u64, members: u64) -> u64 {
  claim if (unread | topics) & ~members == 0 {
    result & ~members == 0 and unread & ~result == 0 and topics & ~result == 0
  }

  if (unread | topics).count_ones() > most_marked_singly { members } else { unread | topics }
}

// Copies a topic's value to the tray if it's owed. If values are small, it copies all that's owed
// of that watch.
inline fn Mailbox.copy_owed(edit self, at: u32, topic: u64, values: Table<T>) {
  spec was = (old @watches)[at]
  spec still_owed = if values.has_large_values() { was.owed & ~topic } else { u64(0) }

  proved require at < @watches.size and @follows(values.history)
  claim @follows(values.history)
  claim @watches == (old @watches).with_item_at(at, Watch { ..was, owed: still_owed })
  claim @owed_watches == old @owed_watches and @visited_count == old @visited_count
  claim every id: TopicId { @is_unread(id) == (old self).is_unread(id) }

  edit watch = @watches[at]
  copied = if values.has_large_values() { watch.owed & topic } else { watch.owed }
  if copied == 0 { return }
  values.copy_newer(
    Group { page: watch.page, members: copied },
    @delivered_sequence,
    edit @tray.latest,
  )
  proof gathers_watch(old self, at, copied, @tray.latest, values.history)
  proof few_copies(@tray.latest, @topics)
  watch.owed &= ~copied
  proof owes_less((old @watches)[at], @watches[at], topic, copied)
}

// Begins a delivery of all that's unread now, and borrows the reader's tray to put it in. The first
// delivery is a picture, and so is one that lost alarm changes.
internal fn Mailbox.cut(edit self, edit tray: Tray<T>, edit values: Table<T>) {
  require not @is_cut
  proved require @follows(values.history)

  claim @follows(values.history) and @cut_sequence == values.history.size
  claim identical(@last_cut, Cut {
    history: values.history,
    since: old @cut_sequence,
    topics: @topics,
    alarm_capacity: @alarm_capacity,
  })

  claim old @cut_sequence is none or (old @last_cut).leads_to(@last_cut)
  claim identical(@tray.alarms, old @alarms) and @tray.lost_alarms == old @lost_alarms
  claim @alarms.is_empty() and @lost_alarms == 0 and not @has_unread()
  claim @listens_again(old self)
  claim @is_cut and identical(values.history, old values.history)
  claim every id: TopicId {
    if (old values).is_armed(id) or (old self).is_unread(id) { values.is_armed(id) }
  }

  @last_cut = proof_only(
    Cut {
      history: values.history,
      since: @cut_sequence,
      topics: @topics,
      alarm_capacity: @alarm_capacity,
    }
  )

  tray.clear()
  swap(edit @tray, edit tray)
  swap(edit @tray.alarms, edit @alarms)
  swap(edit @tray.lost_alarms, edit @lost_alarms)

  // This allocates only if more names are watched than before. `put_in_order` adds the alarms.
  @tray.latest.reserve(@watched_count + @alarm_capacity)

  // A tray that the runtime copied in has lost its room, and a publisher mustn't have to regrow it.
  @alarms.reserve_exact(@alarm_capacity)

  @owed_watches.clear()
  if @cut_sequence is some(sequence) and @tray.lost_alarms == 0 {
    @delivered_sequence = sequence
    swap(edit @owed_watches, edit @unread_watches)
  } else {
    @delivered_sequence = 0
    @unread_watches.clear()
    for at, edit watch in @watches {
      invariant @owed_watches.size == at and every k in 0..at { @owed_watches[k] == k }
      invariant @watches.size == old @watches.size and every k, was in old @watches {
        @watches[k] == if k < at { Watch { ..was, unread: was.members } } else { was }
      }

      watch.unread = watch.members
      @owed_watches.push(u32(at))
    }
  }

  owe_unread(edit @watches, @owed_watches, edit values)
  prove every id: TopicId {
    is_owed(@positions, @watches, id)
      == (@topics.has(id) and (@last_cut.is_picture() or (old self).is_unread(id)))
  }

  @cut_sequence = values.last_sequence
  @visited_count = 0
  @is_cut = true
}

// Makes what's unread in the listed watches owed, and arms it.
inline fn owe_unread<T: Plain>(edit watches: [Watch], listed: [u32], edit values: Table<T>) {
  proved require are_distinct_below(listed, watches.size)
  proved require every at, watch in watches {
    watch.owed == 0 and (watch.unread == 0 or any k in 0..listed.size { listed[k] == at })
  }

  claim every at, was in old watches { watches[at] == Watch { ..was, unread: 0, owed: was.unread } }
  claim identical(values.history, old values.history)
  claim every id: TopicId {
    if (old values).is_armed(id) { values.is_armed(id) }
  }

  claim every watch in watches {
    every id: TopicId {
      if (Group { page: watch.page, members: watch.owed }).has(id) { values.is_armed(id) }
    }
  }

  for done, at in listed {
    invariant every id: TopicId {
      if (old values).is_armed(id) { values.is_armed(id) }
    }

    invariant every k, was in old watches {
      watches[k]
        == if (any j in 0..done { listed[j] == k }) {
          Watch { ..was, unread: 0, owed: was.unread }
        } else {
          was
        }
    }

    edit watch = watches[at]
    watch.owed = replace(edit watch.unread, 0)
    values.arm(Group { page: watch.page, members: watch.owed })
  }
}

// Copies owed values until they have cost about `budget` small ones, and returns whether that was
// all of them.
internal fn Mailbox.gather(edit self, values: Table<T>, budget: Int) -> Bool {
  proved require @is_cut and @follows(values.history)
  claim @follows(values.history)
  claim if result {
    every watch in @watches { watch.owed == 0 }
  }

  claim every id: TopicId { @is_unread(id) == (old self).is_unread(id) }
  claim @listens_as(old self)

  var spent = 0
  while @visited_count < @owed_watches.size {
    if spent >= budget { return false }
    at = @owed_watches[@visited_count]
    owed = @watches[at].owed
    @copy_owed(at, @watches[at].first_owed(), values)
    copied = owed & ~@watches[at].owed
    spent += if owed == 0 { 1 } else { page_cost + values.value_cost * copied.count_ones() }
    if @watches[at].owed == 0 { @visited_count += 1 }
  }

  true
}

// Gives the reader its tray back, once everything has been gathered.
internal fn Mailbox.hand_over(edit self, edit tray: Tray<T>) {
  proved require @is_cut and every watch in @watches { watch.owed == 0 }
  claim not @is_cut and @is_level_with(old self) and @listens_as(old self)

  // The tray has every value that was unread at the cut, each name's once, and the alarm changes.
  claim identical(tray, old @tray) and tray.is_delivery_of(@last_cut)

  tray.clear()
  swap(edit @tray, edit tray)
  @is_cut = false
}

spec fn are_others_unchanged(before: [Watch], after: [Watch], changed: Int) -> Bool {
  after.size == before.size and every at, watch in after { at == changed or watch == before[at] }
}
