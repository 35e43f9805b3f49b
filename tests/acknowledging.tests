// Raises and acknowledging, as a program that imports the package sees them.

import sim
import tasks
import telemetry { Acknowledgement, Bus, Level, Problem, Raise, Subscriber, TopicId, Update }

locked port Ground = Bus<Int>

const names: List<Text> = ["sat1/battery", "sat1/wheel", "sat2/heater"]
const battery: TopicId = 0
const wheel: TopicId = 1
const heater: TopicId = 2

fn new_bus() -> Bus<Int> {
  var bus = Bus<Int>.new(names.size)
  for name in names { _ = bus.register(name) }
  bus
}

with Ground = new_bus()

fn publish(id: TopicId, values: [(Int, Level)]) {
  for (value, level) in values { Ground.publish(Ground.register(names[id]), value, level) }
}

// Each update is written as name(sequence, value, level, unacknowledged level).
fn shown(updates: [Update<Int>]) -> Text {
  updates
    .map(update => {
      name = names[update.topic_id].trim_prefix("sat1/")
      "{name}({update.sequence}, {update.value}, {update.level}, {update.unacknowledged_level})"
    })
    .join(" ")
}

fn next(edit console: Subscriber<Int>, timeout: Duration = 0s) -> Text {
  expect console.receive(Ground, timeout)
  match console.delivery() {
    :opening(picture) => "opening {shown(picture)}"
    :changes(changes) => shown(changes)
    :overflowed(overflow) =>
      "{shown(overflow.alarms)}, lost {overflow.lost_alarms}, {shown(overflow.picture)}"
  }
}

// Returns a console on sat1 that has received its empty opening picture.
fn opened(alarm_capacity: Size = 8) -> Subscriber<Int> {
  var console = telemetry.subscribe(Ground, ["sat1"], alarm_capacity)
  expect next(edit console) == "opening "
  console
}

fn dip_battery() {
  publish(battery, [(28, :normal), (22, :critical), (27, :normal), (29, :normal)])
}

test "a brief alarm stays in view, even on a console that opens afterward" {
  var first = opened()
  dip_battery()
  expect next(edit first)
    == "battery(2, 22, critical, critical) battery(3, 27, normal, critical) "
      + "battery(4, 29, normal, critical)"

  var second = telemetry.subscribe(Ground, ["sat1"], 8)
  expect next(edit second) == "opening battery(4, 29, normal, critical)"
  expect Ground.waiting_raise(battery) == Raise { value: 22, level: :critical, sequence: 2 }
  expect Ground.waiting_raise(wheel) is none
}

test "a raise waits while nobody is subscribed, and through any number of quiet values" {
  dip_battery()
  publish(battery, [(30, :normal), (31, :normal)])
  var console = telemetry.subscribe(Ground, ["sat1"], 8)
  expect next(edit console) == "opening battery(6, 31, normal, critical)"
}

test "a raise that's lost in an overflow still shows in the picture" {
  var console = opened(alarm_capacity: 2)
  publish(wheel, [(1, :warning), (2, :normal), (3, :warning)])
  publish(battery, [(22, :critical), (28, :normal)])
  expect next(edit console)
    == "wheel(1, 1, warning, warning) wheel(2, 2, normal, warning), lost 3, "
      + "battery(5, 28, normal, critical) wheel(3, 3, warning, warning)"
}

test "the lookup gives the latest raise at the worst level, and not a value that stayed there" {
  publish(battery, [(22, :critical), (27, :normal), (21, :critical), (20, :critical)])
  publish(battery, [(28, :normal), (25, :warning)])
  expect Ground.waiting_raise(battery) == Raise { value: 21, level: :critical, sequence: 3 }
}

test "the lookup works on a closed bus, and has no answer for an unknown id" {
  publish(wheel, [(9, :warning)])
  Ground.close()
  expect Ground.waiting_raise(wheel) == Raise { value: 9, level: :warning, sequence: 1 }
  expect Ground.waiting_raise(each(3, 64, u32.max_value())) is none
}

fn acknowledge(console: Subscriber<Int>, pairs: [(TopicId, Int)]) {
  console.acknowledge(Ground, pairs.map(((topic_id, sequence)) => Acknowledgement {
    topic_id,
    sequence,
  }))
}

test "an acknowledgement wakes every console with one routine update, and a repeat does nothing" {
  sim.set_max_delay(0ms)
  var first = opened()
  dip_battery()
  var second = telemetry.subscribe(Ground, ["sat1"], 8)
  _ = (next(edit first), next(edit second))

  (woken_by, _) = tasks.all(
    () => next(edit second, forever),
    () => {
      _ = tasks.sleep(1s)
      acknowledge(first, [(battery, 4)])
    },
  )

  expect woken_by == "battery(5, 29, normal, normal)" and next(edit first) == woken_by
  expect first.delivery() is :changes([update]) and not update.is_alarm_change()
  expect Ground.waiting_raise(battery) is none

  acknowledge(second, [(battery, 4)])
  expect next(edit first) == "" and next(edit second) == ""
  publish(wheel, [(1, :normal)])
  expect next(edit first) == "wheel(6, 1, normal, normal)"
}

test "a later warning keeps waiting when a critical raise is acknowledged" {
  var console = opened()
  publish(battery, [(22, :critical), (27, :normal)])
  _ = next(edit console)
  publish(battery, [(25, :warning)])
  acknowledge(console, [(battery, 2)])
  expect next(edit console) == "battery(3, 25, warning, critical) battery(4, 25, warning, warning)"
  expect Ground.waiting_raise(battery) == Raise { value: 25, level: :warning, sequence: 3 }
}

test "a later raise at the same level keeps waiting, so nothing is published" {
  var console = opened()
  publish(battery, [(22, :critical), (27, :normal)])
  _ = next(edit console)
  publish(battery, [(21, :critical)])
  acknowledge(console, [(battery, 2)])
  expect next(edit console) == "battery(3, 21, critical, critical)"
  expect Ground.waiting_raise(battery) == Raise { value: 21, level: :critical, sequence: 3 }
}

test "an acknowledged alarm is raised again only by a change to a worse level" {
  var console = opened()
  publish(battery, [(22, :critical)])
  _ = next(edit console)
  acknowledge(console, [(battery, 1)])
  expect next(edit console) == "battery(2, 22, critical, normal)"

  publish(battery, [(21, :critical), (25, :warning)])
  expect next(edit console) == "battery(4, 25, warning, normal)"
  publish(battery, [(20, :critical)])
  expect next(edit console) == "battery(5, 20, critical, critical)"
}

test "a list's updates come in order, take no place in an alarm queue, and can be replaced" {
  var console = opened(alarm_capacity: 0)
  publish(battery, [(22, :critical)])
  publish(wheel, [(9, :warning)])
  expect next(edit console)
    == ", lost 2, battery(1, 22, critical, critical) wheel(2, 9, warning, warning)"

  acknowledge(console, [(wheel, 2), (battery, 1), (wheel, 2)])
  publish(battery, [(23, :critical)])
  expect next(edit console) == "battery(5, 23, critical, normal) wheel(3, 9, warning, normal)"
}

// Returns a console that has received the battery's raise, but not the wheel's.
fn behind_by_one_raise() -> Subscriber<Int> {
  var console = opened()
  publish(battery, [(22, :critical)])
  publish(heater, [(90, :critical)])
  _ = next(edit console)
  publish(wheel, [(9, :warning)])
  console
}

fn expect_nothing_acknowledged(edit console: Subscriber<Int>) {
  expect Ground.waiting_raise(battery) == Raise { value: 22, level: :critical, sequence: 1 }
  expect Ground.waiting_raise(heater) == Raise { value: 90, level: :critical, sequence: 2 }
  expect next(edit console) == "wheel(3, 9, warning, warning)"
}

test "a list that covers no raise succeeds, and changes nothing" {
  var console = behind_by_one_raise()
  acknowledge(console, [])
  acknowledge(console, [(battery, 0), (battery, Int.min_value()), (wheel, 2)])
  expect_nothing_acknowledged(edit console)
}

test "a list with an id or a sequence that the console can't have seen is refused whole" {
  var console = behind_by_one_raise()
  expect acknowledge(console, [(battery, 1), (heater, 2)]) fails Problem.not_in_branches(heater)
  expect acknowledge(console, [(battery, 1), (wheel, 3)]) fails Problem.beyond_last_delivery(3)
  for id in [u32(7), 64, u32.max_value()] {
    expect acknowledge(console, [(battery, 1), (id, 1)]) fails Problem.not_in_branches(id)
  }

  expect acknowledge(console, [(battery, 99)]) fails Problem.beyond_last_delivery(99)
  expect_nothing_acknowledged(edit console)
}

test "any list is refused before the opening picture, by another bus, and by a closed one" {
  pairs: List<(TopicId, Int)> = if each(false, true) { [(battery, 1)] } else { [] }
  var console = behind_by_one_raise()
  newcomer = telemetry.subscribe(Ground, ["sat1"], 8)
  expect acknowledge(newcomer, pairs) fails Problem.no_opening_picture

  with Ground = new_bus() {
    _same_seat = behind_by_one_raise()
    expect acknowledge(console, pairs) fails Problem.wrong_bus
    expect Ground.waiting_raise(battery) is not none
  }

  Ground.close()
  expect acknowledge(console, pairs) fails Problem.closed
  expect_nothing_acknowledged(edit console)
}

test "a raise between subscribing and the first receive can't be acknowledged until it's shown" {
  var console = telemetry.subscribe(Ground, ["sat1"], 8)
  publish(battery, [(22, :critical)])
  expect next(edit console) == "opening "
  expect acknowledge(console, [(battery, 1)]) fails Problem.beyond_last_delivery(1)
  expect next(edit console, forever) == "battery(1, 22, critical, critical)"
}

test "a console that takes another's place can't acknowledge in the other's branches" {
  behind_by_one_raise().unsubscribe(Ground)
  var console = telemetry.subscribe(Ground, ["sat3"], 8)
  _ = next(edit console)
  expect acknowledge(console, [(battery, 1)]) fails Problem.not_in_branches(battery)
}
