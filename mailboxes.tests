import sim
import ./groups { page_size }
import ./updates { Level, TopicId }

// A mailbox with the table that it reads from, and its reader's tray.
type Rig { mailbox: Mailbox<Int>, values: Table<Int>, tray: Tray<Int> }

// Returns a rig that watches these members of each page, and has read its opening picture.
fn Rig.new(
  alarm_capacity: Size,
  page_count: Size = 1,
  members: u64 = 0b011,
  value_cost: Size = 1,
) -> Rig {
  var rig = Rig {
    mailbox: Mailbox.new(alarm_capacity),
    values: Table.new(page_count * page_size, value_cost),
    tray: Tray.new(alarm_capacity),
  }

  for page in 0..page_count {
    rig.values.add_page()
    rig.mailbox.watch(rig.mailbox.add_watch(u32(page)), members, edit rig.values)
  }

  rig.collect()
  rig
}

fn Rig.post(edit self, id: TopicId, level: Level = :normal) {
  update = @values.next_update(id, 0, level)
  @mailbox.post(id / page_size, update, @values)
  @values.store(update)
}

fn Rig.collect(edit self) {
  if not @mailbox.is_cut { @mailbox.cut(edit @tray, edit @values) }
  while not @mailbox.gather(@values, 1) {}
  @mailbox.hand_over(edit @tray)
}

fn Rig.read_stream(edit self) -> List<Int> {
  @collect()
  @tray.put_in_order()
  sequences(@tray.latest)
}

fn sequences(updates: [Update<Int>]) -> List<Int> { updates.map(update => update.sequence) }

test "an unread routine value is replaced by its successor" {
  var rig = Rig.new(4)
  for id in [0, 1, 0] { rig.post(u32(id)) }
  expect rig.read_stream() == [3, 2]
  expect rig.read_stream() == []

  rig.post(1)
  expect rig.read_stream() == [4]
}

test "alarm changes all come, in order, and ahead of the routine values that followed them" {
  var rig = Rig.new(4)
  rig.post(0)
  rig.post(1)
  rig.post(1, :critical)
  rig.post(0, :critical)
  rig.post(1)
  rig.post(0, :critical)
  expect rig.read_stream() == [3, 4, 5, 6]
}

test "a topic that isn't watched takes no room" {
  var rig = Rig.new(0)
  rig.post(2)
  rig.post(2, :critical)
  expect rig.mailbox.lost_alarms == 0 and not rig.mailbox.has_unread()
  expect rig.read_stream() == []
}

test "a full queue keeps its oldest alarm changes, and counts the rest" {
  var rig = Rig.new(2)
  for level in [Level.critical, :normal, :critical] { rig.post(0, level) }
  rig.post(1, :critical)
  rig.collect()
  expect sequences(rig.tray.alarms) == [1, 2]
  expect rig.tray.lost_alarms == 2
  expect sequences(rig.tray.latest) == [3, 4]
}

test "when a whole page is marked, only the values that changed are delivered" {
  var rig = Rig.new(0, members: 0b11111)
  for id in 0..5 { rig.post(u32(id)) }
  expect rig.read_stream() == [1, 2, 3, 4, 5]

  for id in 1..4 { rig.post(u32(id)) }
  expect rig.mailbox.watches[0].unread == 0b11111
  expect rig.read_stream() == [6, 7, 8]
}

test "what's posted after a cut is left for the next delivery" {
  var rig = Rig.new(4)
  rig.post(0)
  rig.post(1)
  rig.mailbox.cut(edit rig.tray, edit rig.values)
  rig.post(1, :critical)
  rig.post(0)
  expect rig.read_stream() == [1, 2]
  expect rig.read_stream() == [3, 4]
}

test "once it's open, a mailbox never needs more memory, even when it's as full as it can be" {
  var rig = Rig.new(50, page_count: 2, members: u64.max_value())
  allocated = sim.bytes_allocated(
    () => for _ in 0..3 {
      for n in 0..50 {
        rig.post(0, if n % 2 == 0 { :critical } else { :normal })
      }

      for n in 0..1000 { rig.post(u32(n % 128)) }
      rig.collect()
      rig.tray.put_in_order()
    }
  )

  expect allocated == 0 and rig.tray.latest.size == 178
}

type LargeCost = Int where 9 <= it <= 8192
type Budget = Int where 1 <= it <= 8192

// What's done with the bus locked while a delivery is under way.
type Visit = gather(Budget) | post(u8, Level) | opt_out(u8)

test "a publisher copies at most one large value, and a reader at most one beyond its budget" (
  value_cost: LargeCost,
  visits: List<Visit>,
) {
  var rig = Rig.new(4, page_count: 4, members: u64.max_value(), value_cost: value_cost)
  for id in 0..256 { rig.post(u32(id)) }
  rig.mailbox.cut(edit rig.tray, edit rig.values)
  for visit in visits {
    before = rig.mailbox.tray.latest.size
    var allowed = 1
    match visit {
      :gather(budget) => {
        _ = rig.mailbox.gather(rig.values, budget)
        allowed += budget / value_cost
      }
      :post(id, level) => rig.post(id, level)
      :opt_out(id) => if rig.mailbox.is_listening(id / page_size) {
        rig.mailbox.opt_out_if_behind(id / page_size, id, rig.values)
      }
    }

    expect rig.mailbox.tray.latest.size - before <= allowed
  }

  expect rig.read_stream().sorted() == List.filled_by(256, id => id + 1)
}
