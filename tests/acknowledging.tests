// Raises and acknowledging, as a program that imports the package sees them.

import telemetry { Bus, Level, Raise, Subscriber, TopicId, Update }

locked port Ground = Bus<Int>

const names: List<Text> = ["sat1/battery", "sat1/wheel", "sat2/heater"]
const battery: TopicId = 0
const wheel: TopicId = 1

fn new_bus() -> Bus<Int> {
  var bus = Bus<Int>.new(names.size)
  for name in names { _ = bus.register(name) }
  bus
}

with Ground = new_bus()

fn publish(id: TopicId, values: [(Int, Level)]) {
  for (value, level) in values { Ground.publish(Ground.register(names[id]), value, level) }
}

// Each update is written as name(sequence, value, level, unacknowledged level).
fn shown(updates: [Update<Int>]) -> Text {
  updates
    .map(update => {
      name = names[update.topic_id].trim_prefix("sat1/")
      "{name}({update.sequence}, {update.value}, {update.level}, {update.unacknowledged_level})"
    })
    .join(" ")
}

fn next(edit console: Subscriber<Int>, timeout: Duration = 0s) -> Text {
  expect console.receive(Ground, timeout)
  match console.delivery() {
    :opening(picture) => "opening {shown(picture)}"
    :changes(changes) => shown(changes)
    :overflowed(overflow) =>
      "{shown(overflow.alarms)}, lost {overflow.lost_alarms}, {shown(overflow.picture)}"
  }
}

// Returns a console on sat1 that has received its empty opening picture.
fn opened(alarm_capacity: Size = 8) -> Subscriber<Int> {
  var console = telemetry.subscribe(Ground, ["sat1"], alarm_capacity)
  expect next(edit console) == "opening "
  console
}

fn dip_battery() {
  publish(battery, [(28, :normal), (22, :critical), (27, :normal), (29, :normal)])
}

test "a brief alarm stays in view, even on a console that opens afterward" {
  var first = opened()
  dip_battery()
  expect next(edit first)
    == "battery(2, 22, critical, critical) battery(3, 27, normal, critical) "
      + "battery(4, 29, normal, critical)"

  var second = telemetry.subscribe(Ground, ["sat1"], 8)
  expect next(edit second) == "opening battery(4, 29, normal, critical)"
  expect Ground.waiting_raise(battery) == Raise { value: 22, level: :critical, sequence: 2 }
  expect Ground.waiting_raise(wheel) is none
}

test "a raise waits while nobody is subscribed, and through any number of quiet values" {
  dip_battery()
  publish(battery, [(30, :normal), (31, :normal)])
  var console = telemetry.subscribe(Ground, ["sat1"], 8)
  expect next(edit console) == "opening battery(6, 31, normal, critical)"
}

test "a raise that's lost in an overflow still shows in the picture" {
  var console = opened(alarm_capacity: 2)
  publish(wheel, [(1, :warning), (2, :normal), (3, :warning)])
  publish(battery, [(22, :critical), (28, :normal)])
  expect next(edit console)
    == "wheel(1, 1, warning, warning) wheel(2, 2, normal, warning), lost 3, "
      + "battery(5, 28, normal, critical) wheel(3, 3, warning, warning)"
}

test "the lookup gives the latest raise at the worst level, and not a value that stayed there" {
  publish(battery, [(22, :critical), (27, :normal), (21, :critical), (20, :critical)])
  publish(battery, [(28, :normal), (25, :warning)])
  expect Ground.waiting_raise(battery) == Raise { value: 21, level: :critical, sequence: 3 }
}

test "the lookup works on a closed bus, and has no answer for an unknown id" {
  publish(wheel, [(9, :warning)])
  Ground.close()
  expect Ground.waiting_raise(wheel) == Raise { value: 9, level: :warning, sequence: 1 }
  expect Ground.waiting_raise(each(3, 64, u32.max_value())) is none
}
