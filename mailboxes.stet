// What one subscriber hasn't read yet.
//
// Publishers fill a tray. The reader doesn't copy from it, but trades an empty tray for it, so
// reading holds publishers up for the same few nanoseconds however much there is to read.

import ./updates { TopicId, Update }

const unwatched = -1

pub type Tray<T: Plain> {
  // Alarm changes, oldest first.
  pub readonly alarms: List<Update<T>>,
  // The number of alarm changes that came when there was no room left for them.
  pub readonly lost_alarms: Int = 0,
  // The latest update of each topic that has had one, even if that's an alarm change.
  pub readonly latest: List<Update<T>>,
}

// Returns an empty tray, with all the memory that it will ever need.
pub fn Tray.new(max_names: Size, alarm_capacity: Size) -> Tray<T> {
  var tray = Tray<T> { alarms: [], latest: [] }
  tray.alarms.reserve_exact(alarm_capacity)

  // `put_in_order` puts the alarms there too.
  tray.latest.reserve_exact(max_names + alarm_capacity)
  tray
}

pub fn Tray.clear(edit self) {
  @alarms.clear()
  @lost_alarms = 0
  @latest.clear()
}

// Rearranges a tray that lost nothing, so that `latest` has all of it in an order that never goes
// backward: the alarm changes, and then the routine values that came after their topics' last ones.
pub fn Tray.put_in_order(edit self) {
  claim if not old @alarms.is_empty() {
    identical(@latest, old @alarms + (old @latest).filter(u => u.level == u.previous_level))
  } else {
    identical(@latest, old @latest)
  }

  if @alarms.is_empty() { return }
  @latest.retain(update => not update.is_alarm_change())
  routine_count = @latest.size
  @latest.extend(@alarms)
  @latest.copy_items(0, @alarms.size, routine_count)
  @latest[..@alarms.size].copy_from(@alarms)
}

pub type Mailbox<T: Plain> {
  pub readonly tray: Tray<T>,
  pub readonly alarm_capacity: Size,
  // For each topic, either `unwatched` or the place where its latest update was put. Places are
  // numbered on from one tray to the next, and this tray's begin at first_place. So a trade makes
  // them all out of date by raising one number, and doesn't have to visit them.
  places: List<Int>,
  first_place: Int = 1,
}
  // However much is posted, it holds no more than it was made with room for.
  claim @tray.alarms.size <= @alarm_capacity and @tray.latest.size <= @places.size

  // No alarm change is lost while there's room for it.
  claim @tray.lost_alarms >= 0
  claim @tray.lost_alarms == 0 or @tray.alarms.size == @alarm_capacity

  // The places from first_place on are exactly those of the tray's updates. So the tray has no
  // topic twice, and none that isn't watched.
  claim @first_place >= 1
  claim every at, update in @tray.latest {
    update.topic_id < @places.size and @places[update.topic_id] == @first_place + at
  }

  claim every id, place in @places {
    if place >= @first_place {
      place - @first_place < @tray.latest.size and @tray.latest[place - @first_place].topic_id == id
    }
  }

  // Reading and posting never change the room that it has, or what's watched.
  claim every method except [watch] {
    @alarm_capacity == old @alarm_capacity
      and @places.size == old @places.size
      and every id, place in @places { (place == unwatched) == ((old @places)[id] == unwatched) }
  }

pub fn Mailbox.new(max_names: Size, alarm_capacity: Size) -> Mailbox<T> {
  claim result.alarm_capacity == alarm_capacity and result.places.size == max_names
  claim result.places.all(place => place == unwatched)

  Mailbox {
    tray: Tray.new(max_names, alarm_capacity),
    alarm_capacity,
    places: List.filled(max_names, unwatched),
  }
}

pub fn Mailbox.has_unread(self) -> Bool { not @tray.latest.is_empty() }

pub fn Mailbox.is_watching(self, id: TopicId) -> Bool { @places[id] != unwatched }

pub fn Mailbox.watch(edit self, id: TopicId) {
  claim identical(@tray, old @tray) and @alarm_capacity == old @alarm_capacity
  claim @places.size == old @places.size
  claim every other in 0..@places.size {
    (@places[other] != unwatched) == (other == id or (old @places)[other] != unwatched)
  }

  if not @is_watching(id) { @places[id] = 0 }
}

// Takes in an update that has just been published, if its topic is watched.
pub inline fn Mailbox.post(edit self, update: Update<T>) {
  spec is_watched = (old @places)[update.topic_id] != unwatched
  spec is_owed = is_watched and update.level != update.previous_level

  claim if is_watched {
    is_replaced(old @tray.latest, @tray.latest, update)
  } else {
    identical(self, old self)
  }

  // An alarm change joins the end of the queue, or else it's counted. Other updates do neither.
  claim if is_owed and old @tray.alarms.size < @alarm_capacity {
    identical(@tray.alarms, old @tray.alarms + [update]) and @tray.lost_alarms == 0
  } else {
    identical(@tray.alarms, old @tray.alarms)
      and @tray.lost_alarms == old @tray.lost_alarms + Int(is_owed)
  }

  if not @is_watching(update.topic_id) { return }
  @set_latest(update)
  if not update.is_alarm_change() { return }
  if @tray.alarms.size < @alarm_capacity {
    @tray.alarms.push(update)
  } else {
    @tray.lost_alarms += 1
  }
}

// Makes this the latest update of a watched topic, in place of any that's unread.
pub inline fn Mailbox.set_latest(edit self, update: Update<T>) {
  require @is_watching(update.topic_id)

  claim is_replaced(old @tray.latest, @tray.latest, update)

  edit place = @places[update.topic_id]
  if place >= @first_place {
    @tray.latest[place - @first_place] = update
  } else {
    place = @first_place + @tray.latest.size
    @tray.latest.push(update)
    proof pigeonhole_in_range(@tray.latest, unread => Int(unread.topic_id), 0, @places.size)
  }
}

// Gives the reader all that's unread, and keeps the reader's old tray to fill next.
pub fn Mailbox.trade(edit self, edit tray: Tray<T>) {
  claim identical(tray, old @tray)
  claim @tray.latest.is_empty() and @tray.alarms.is_empty() and @tray.lost_alarms == 0

  tray.clear()
  @first_place += @tray.latest.size
  swap(edit @tray, edit tray)
}

// Whether `after` has this update as its topic's only one, and every other topic's as it was.
spec fn is_replaced<T: Plain>(before: [Update<T>], after: [Update<T>], update: Update<T>) -> Bool {
  after.size >= before.size
    and (any kept in after { identical(kept, update) })
    and every at, kept in after {
      if at >= before.size or before[at].topic_id == update.topic_id {
        identical(kept, update)
      } else {
        identical(kept, before[at])
      }
    }
}
