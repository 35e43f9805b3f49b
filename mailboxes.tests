import sim

const name_count = 3

fn routine(topic_id: TopicId, sequence: Int) -> Update<Int> {
  Update { topic_id, sequence, value: 0, level: :normal, previous_level: :normal }
}

fn alarm(topic_id: TopicId, sequence: Int) -> Update<Int> {
  Update { topic_id, sequence, value: 0, level: :critical, previous_level: :normal }
}

// Returns a mailbox that watches topics 0 and 1, but not 2.
fn mailbox_with(alarm_capacity: Size, posted: [Update<Int>]) -> Mailbox<Int> {
  var mailbox = Mailbox<Int>.new(name_count, alarm_capacity)
  mailbox.watch(0)
  mailbox.watch(1)
  for update in posted { mailbox.post(update) }
  mailbox
}

fn read_stream(edit mailbox: Mailbox<Int>) -> List<Int> {
  var tray = Tray<Int>.new(name_count, mailbox.alarm_capacity)
  mailbox.trade(edit tray)
  tray.put_in_order()
  tray.latest.map(update => update.sequence)
}

test "an unread routine value is replaced by its successor" {
  var mailbox = mailbox_with(4, [routine(0, 1), routine(1, 2), routine(0, 3)])
  expect read_stream(edit mailbox) == [3, 2]
  expect read_stream(edit mailbox) == []

  mailbox.post(routine(1, 4))
  expect read_stream(edit mailbox) == [4]
}

test "alarm changes all come, in order, and ahead of the routine values that followed them" {
  posted = [routine(0, 1), routine(1, 2), alarm(1, 3), alarm(0, 4), alarm(1, 5), routine(0, 6)]
  var mailbox = mailbox_with(4, posted)
  expect read_stream(edit mailbox) == [3, 4, 5, 6]
}

test "a topic that isn't watched takes no room" {
  var mailbox = mailbox_with(0, [routine(2, 1), alarm(2, 2)])
  expect mailbox.tray.lost_alarms == 0
  expect read_stream(edit mailbox) == []
}

test "a full queue keeps its oldest alarm changes, and counts the rest" {
  mailbox = mailbox_with(2, [alarm(0, 1), alarm(0, 2), alarm(0, 3), alarm(1, 4)])
  expect mailbox.tray.alarms == [alarm(0, 1), alarm(0, 2)]
  expect mailbox.tray.lost_alarms == 2
  expect mailbox.tray.latest == [alarm(0, 3), alarm(1, 4)]
}

test "a new mailbox never needs more memory, even when it's as full as it can be" {
  var mailbox = Mailbox<Int>.new(100, 50), tray = Tray<Int>.new(100, 50)
  allocated = sim.bytes_allocated(() => {
    for id in 0..100 { mailbox.watch(u32(id)) }
    for _ in 0..3 {
      for n in 0..50 { mailbox.post(alarm(0, n)) }
      for n in 0..1000 { mailbox.post(routine(u32(n % 100), n)) }
      mailbox.trade(edit tray)
      tray.put_in_order()
    }
  })

  expect allocated == 0 and tray.latest.size == 150
}
