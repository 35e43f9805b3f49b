// What one subscriber hasn't read yet.
//
// A mailbox queues alarm changes, but only marks which topics have an unread value. The values
// themselves stay in the bus's table, where each replaces the one before it.
//
// Reading begins with a *cut*, which fixes the instant that the delivery is of. The values that
// were unread then are *owed*. The reader copies them in steps, and publishers run in between. One
// that's about to replace an owed value copies it first.

part proofs/mailboxes

import ./groups { Group, Page }
import ./tables { Table }
import ./updates { TopicId, Update }

// Once more of a page's topics than this are unread, they're all marked, so that the rest of a
// frame is quiet. The reader tells which of them really changed by their sequences.
const most_marked_singly = 2

// Reaching a page costs about as much as copying this many of its values.
const page_cost = 8

pub type Tray<T: Plain> {
  // Alarm changes, oldest first.
  pub readonly alarms: List<Update<T>>,
  // The number of alarm changes that came when there was no room left for them.
  pub readonly lost_alarms: Int = 0,
  // The latest update of each topic that has had one, even if that's an alarm change.
  pub readonly latest: List<Update<T>> = [],
}

// Returns an empty tray. It gets room for values at its first cut.
pub fn Tray.new(alarm_capacity: Size) -> Tray<T> {
  var tray = Tray<T> { alarms: [] }
  tray.alarms.reserve_exact(alarm_capacity)
  tray
}

pub fn Tray.clear(edit self) {
  @alarms.clear()
  @lost_alarms = 0
  @latest.clear()
}

// Rearranges a tray that lost nothing, so that `latest` has all of it in an order that never goes
// backward: the alarm changes, and then the routine values that came after their topics' last ones.
pub fn Tray.put_in_order(edit self) {
  claim if not old @alarms.is_empty() {
    identical(@latest, old @alarms + (old @latest).filter(u => u.level == u.previous_level))
  } else {
    identical(@latest, old @latest)
  }

  if @alarms.is_empty() { return }
  @latest.retain(update => not update.is_alarm_change())
  routine_count = @latest.size
  @latest.extend(@alarms)
  @latest.copy_items(0, @alarms.size, routine_count)
  @latest[..@alarms.size].copy_from(@alarms)
}

// The topics that a mailbox watches in one page, and which of them are unread or owed. Those that
// aren't unread are always armed.
pub data Watch { page: Page, members: u64 = 0, unread: u64 = 0, owed: u64 = 0 }

pub type Mailbox<T: Plain> {
  pub readonly alarm_capacity: Size,
  pub readonly alarms: List<Update<T>>,
  pub readonly lost_alarms: Int = 0,
  pub readonly watches: List<Watch> = [],
  // The same as a set, and each page's position in `watches`.
  pub readonly topics: ProofOnly<SpecSet<TopicId>> = proof_only(SpecSet<TopicId>()),
  pub readonly positions: ProofOnly<SpecMap<Page, u32>> = proof_only(SpecMap<Page, u32>()),
  watched_count: Size = 0,
  // The positions of the watches that have something unread.
  unread_watches: List<u32> = [],
  // The table's last sequence at the last cut, or none before the first.
  pub readonly cut_sequence: Int? = none,
  // From a cut until it's handed over, this holds the reader's tray.
  pub readonly is_cut: Bool = false,
  tray: Tray<T> = Tray { alarms: [] },
  // The positions of the watches that were owed at the cut, and how many the reader has been to.
  owed_watches: List<u32> = [],
  visited_count: Size = 0,
  // Values up to this sequence were in earlier deliveries. It's 0 for a picture.
  delivered_sequence: Size = 0,
}
  // However much is posted, the queue holds no more than it was made with room for.
  claim @alarms.size <= @alarm_capacity

  // However much is posted, its other lists have at most one item for each page that it watches.
  claim @unread_watches.size <= @watches.size and @owed_watches.size <= @watches.size
  claim @watched_count == @topics.size()

  // No alarm change is lost while there's room for it.
  claim @lost_alarms >= 0
  claim @lost_alarms == 0 or @alarms.size == @alarm_capacity

  // It never has anything of a topic that it doesn't watch.
  claim every watch in @watches {
    watch.unread & ~watch.members == 0 and watch.owed & ~watch.members == 0
  }

  // The rest are for the proofs, and their words are in proofs/mailboxes.stet.
  claim are_positions(@positions, @watches) and are_members(@topics, @positions, @watches)
  claim every watch in @watches { watch.unread & watch.owed == 0 }
  claim lists_unread(@unread_watches, @watches)
  claim lists_owed(
    @owed_watches,
    if @is_cut { @visited_count } else { @owed_watches.size },
    @watches,
  )

  // Nothing changes the room that it has.
  claim every method { @alarm_capacity == old @alarm_capacity }

  // The alarm changes that a cut took are kept as they are until they're handed over.
  claim every method except [cut, hand_over] {
    identical(@tray.alarms, old @tray.alarms) and @tray.lost_alarms == old @tray.lost_alarms
  }

  // Only posting and cutting change the queue.
  claim every method except [post, cut] {
    identical(@alarms, old @alarms) and @lost_alarms == old @lost_alarms
  }

  // Reading and posting never change what's watched.
  claim every method except [add_watch, watch] {
    @watches.size == old @watches.size and every at, watch in @watches {
      watch.page == (old @watches)[at].page and watch.members == (old @watches)[at].members
    }
  }

  claim every method except [watch] { identical(@topics, old @topics) }
  claim every method except [add_watch] { identical(@positions, old @positions) }

pub spec fn Mailbox.is_unread(self, id: TopicId) -> Bool {
  has_bit(watch_of(@positions, @watches, id).unread, id % 64)
}

// The mailbox has to hear of this topic's next value, even if that's routine.
pub spec fn Mailbox.awaits(self, id: TopicId) -> Bool { @topics.has(id) and not @is_unread(id) }

pub fn Mailbox.new(alarm_capacity: Size) -> Mailbox<T> {
  claim result.alarm_capacity == alarm_capacity and result.watches.is_empty()
  claim result.topics.is_empty() and result.positions.is_empty() and result.cut_sequence is none

  var mailbox = Mailbox<T> { alarm_capacity, alarms: [] }
  mailbox.alarms.reserve_exact(alarm_capacity)
  mailbox
}

pub fn Mailbox.has_unread(self) -> Bool {
  claim result == any watch in @watches { watch.unread != 0 }

  not @unread_watches.is_empty()
}

// Adds an empty watch for a page that has none yet, and returns its position.
internal fn Mailbox.add_watch(edit self, page: Page) -> u32 {
  proved require not @positions.has(page)
  claim identical(@positions, (old @positions).with_entry(page, result))
  claim @watches == old @watches + [Watch { page }]
  claim every id: TopicId { @is_unread(id) == (old self).is_unread(id) }

  @watches.push(Watch { page })
  @unread_watches.reserve(@watches.size - @unread_watches.size)
  @owed_watches.reserve(@watches.size - @owed_watches.size)
  at = u32(@watches.size - 1)
  @positions = proof_only(@positions.with_entry(page, at))
  at
}

pub fn Mailbox.watch(edit self, at: u32, members: u64, edit values: Table<T>) {
  spec group = Group { page: (old @watches)[at].page, members }

  claim @watches[at].members == (old @watches)[at].members | members
  claim are_others_unchanged(old @watches, @watches, at)
  claim every id: TopicId {
    @topics.has(id) == ((old @topics).has(id) or group.has(id))
      and @is_unread(id) == (old self).is_unread(id)
      and values.is_armed(id)
        == ((old values).is_armed(id) or group.has(id) and not (old @topics).has(id))
  }

  claim identical(values.history, old values.history)

  edit watch = @watches[at]
  added = members & ~watch.members
  @topics = proof_only(groups.with_group(@topics, Group { page: watch.page, members: added }, 64))
  watch.members |= added
  @watched_count += added.count_ones()
  values.arm(Group { page: watch.page, members: added })
}

// Takes in an update of a topic in this watch's page, just before it's stored in the table. Any
// topic that's armed or has an alarm change must come here.
internal fn Mailbox.post(edit self, at: u32, update: Update<T>, values: Table<T>) {
  spec bit = Group.of(update.topic_id).members
  spec is_watched = (old @watches)[at].members & bit != 0
  spec is_alarm = is_watched and update.level != update.previous_level

  proved require @positions.get(update.topic_id / 64) == at

  claim if is_watched {
    bit & ~@watches[at].unread == 0
      and (old @watches)[at].unread & ~@watches[at].unread == 0
      and are_others_unchanged(old @watches, @watches, at)
  } else {
    identical(self, old self)
  }

  claim is_watched == @topics.has(update.topic_id)
  claim every id: TopicId {
    if (old self).is_unread(id) or is_watched and id == update.topic_id { @is_unread(id) }
  }

  claim every id: TopicId {
    id / 64 == update.topic_id / 64 or @is_unread(id) == (old self).is_unread(id)
  }

  // An alarm change joins the end of the queue, or else it's counted. Other updates do neither.
  claim if is_alarm and old @alarms.size < @alarm_capacity {
    identical(@alarms, old @alarms + [update]) and @lost_alarms == 0
  } else {
    identical(@alarms, old @alarms) and @lost_alarms == old @lost_alarms + Int(is_alarm)
  }

  topic = Group.of(update.topic_id).members
  edit watch = @watches[at]
  if watch.members & topic == 0 { return }
  prove topic & ~watch.members == 0 by bits

  watch.copy_owed(values, @delivered_sequence, edit @tray.latest)
  if watch.unread == 0 { @unread_watches.push(at) }
  watch.unread = marked(watch.unread, topic, watch.members)
  proof few_positions(@unread_watches, @watches.size)

  if not update.is_alarm_change() { return }
  if @alarms.size < @alarm_capacity { @alarms.push(update) } else { @lost_alarms += 1 }
}

// Returns a watch's unread topics, with one more of its members among them.
fn marked(unread: u64, topic: u64, members: u64) -> u64 {
  claim if (unread | topic) & ~members == 0 {
    result & ~members == 0 and unread & ~result == 0 and topic & ~result == 0
  }

  if (unread | topic).count_ones() > most_marked_singly { members } else { unread | topic }
}

fn Watch.copy_owed<T: Plain>(
  edit self,
  values: Table<T>,
  delivered_sequence: Size,
  edit latest: List<Update<T>>,
) {
  claim self == Watch { ..old self, owed: 0 }

  if @owed == 0 { return }
  values.copy_newer(Group { page: @page, members: @owed }, delivered_sequence, edit latest)
  @owed = 0
}

// Begins a delivery of all that's unread now, and borrows the reader's tray to put it in. The first
// delivery is a picture, and so is one that lost alarm changes.
pub fn Mailbox.cut(edit self, edit tray: Tray<T>, edit values: Table<T>) {
  require not @is_cut

  claim identical(@tray.alarms, old @alarms) and @tray.lost_alarms == old @lost_alarms
  claim @alarms.is_empty() and @lost_alarms == 0 and not @has_unread()
  claim @is_cut and identical(values.history, old values.history)
  claim every id: TopicId {
    if (old values).is_armed(id) or (old self).is_unread(id) { values.is_armed(id) }
  }

  tray.clear()
  swap(edit @tray, edit tray)
  swap(edit @tray.alarms, edit @alarms)
  swap(edit @tray.lost_alarms, edit @lost_alarms)

  // This allocates only if more names are watched than before. `put_in_order` adds the alarms.
  @tray.latest.reserve(@watched_count + @alarm_capacity)

  @owed_watches.clear()
  if @cut_sequence is some(sequence) and @tray.lost_alarms == 0 {
    @delivered_sequence = sequence
    swap(edit @owed_watches, edit @unread_watches)
  } else {
    @delivered_sequence = 0
    @unread_watches.clear()
    for at, edit watch in @watches {
      invariant @owed_watches.size == at and every k in 0..at { @owed_watches[k] == k }
      invariant @watches.size == old @watches.size and every k, was in old @watches {
        @watches[k] == if k < at { Watch { ..was, unread: was.members } } else { was }
      }

      watch.unread = watch.members
      @owed_watches.push(u32(at))
    }
  }

  spec marked = @watches
  prove lists_unread(@owed_watches, marked) or @delivered_sequence == 0
  for done, at in @owed_watches {
    invariant identical(values.history, old values.history)
    invariant @watches.size == marked.size and every k, was in marked {
      @watches[k]
        == if (any j in 0..done { @owed_watches[j] == k }) {
          Watch { ..was, unread: 0, owed: was.unread }
        } else {
          was
        }
    }

    invariant every id: TopicId {
      if (old values).is_armed(id) or has_bit(watch_of(@positions, @watches, id).owed, id % 64) {
        values.is_armed(id)
      }
    }

    edit watch = @watches[at]
    watch.owed = replace(edit watch.unread, 0)
    values.arm(Group { page: watch.page, members: watch.owed })
  }

  @cut_sequence = values.last_sequence
  @visited_count = 0
  @is_cut = true
}

// Copies owed values until about `budget` have been, and returns whether that was all of them.
pub fn Mailbox.gather(edit self, values: Table<T>, budget: Int) -> Bool {
  claim if result {
    every watch in @watches { watch.owed == 0 }
  }

  claim @is_cut == old @is_cut
  claim every id: TopicId { @is_unread(id) == (old self).is_unread(id) }

  var spent = 0
  while @visited_count < @owed_watches.size {
    invariant lists_owed(
      @owed_watches,
      if @is_cut { @visited_count } else { @owed_watches.size },
      @watches,
    )
    invariant @watches.size == old @watches.size and every k, was in old @watches {
      @watches[k] == was or @watches[k] == Watch { ..was, owed: 0 }
    }

    if spent >= budget { return false }
    edit watch = @watches[@owed_watches[@visited_count]]
    spent += if watch.owed == 0 { 1 } else { page_cost + watch.owed.count_ones() }
    watch.copy_owed(values, @delivered_sequence, edit @tray.latest)
    @visited_count += 1
  }

  true
}

// Gives the reader its tray back, once everything has been gathered.
internal fn Mailbox.hand_over(edit self, edit tray: Tray<T>) {
  proved require @is_cut and every watch in @watches { watch.owed == 0 }
  claim not @is_cut and @watches == old @watches
  claim identical(tray, old @tray)

  swap(edit @tray, edit tray)
  @is_cut = false
}

spec fn are_others_unchanged(before: [Watch], after: [Watch], changed: Int) -> Bool {
  after.size == before.size and every at, watch in after { at == changed or watch == before[at] }
}
