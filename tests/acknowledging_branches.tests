// Acknowledging a whole branch, as a program that imports the package sees it.

import sim
import tasks
import telemetry { Bus, Level, Problem, Raise, Subscriber, Update }

locked port Ground = Bus<Int>

const battery = "sat1/power/battery"
const panel = "sat1/power/panel"
const powerpack = "sat1/powerpack"
const wheel = "sat1/wheel"
const heater = "sat2/heater"

fn new_bus() -> Bus<Int> {
  var bus = Bus<Int>.new(200)
  for name in [battery, panel, powerpack, wheel, heater] { _ = bus.register(name) }
  bus
}

with Ground = new_bus()

fn publish(values: [(Str, Int, Level)]) {
  for (name, value, level) in values { Ground.publish(Ground.register(name), value, level) }
}

fn waiting(name: Str) -> Raise<Int>? { Ground.waiting_raise(Ground.register(name).id) }

// Each update is written as its name's last part(sequence, value, level, unacknowledged level).
fn shown(updates: [Update<Int>]) -> Text {
  updates
    .sorted_by(update => update.sequence)
    .map(update => {
      name = Ground.name_of(update.topic_id) else panic("an update's topic is registered")
      part = name.cut_last('/').1 else name
      "{part}({update.sequence}, {update.value}, {update.level}, {update.unacknowledged_level})"
    })
    .join(" ")
}

fn next(edit console: Subscriber<Int>, timeout: Duration = 0s) -> Text {
  expect console.receive(Ground, timeout)
  match console.delivery() {
    :opening(picture) => "opening {shown(picture)}"
    :changes(changes) => shown(changes)
    :overflowed(_) => "overflowed"
  }
}

// Returns a console that has received its opening picture.
fn opened(branches: [Str] = ["sat1"], alarm_capacity: Size = 8) -> Subscriber<Int> {
  var console = telemetry.subscribe(Ground, branches, alarm_capacity)
  expect next(edit console).starts_with("opening")
  console
}

test "a branch's alarms are acknowledged in the order of their ids, and a repeat does nothing" {
  var console = opened()
  publish([(panel, 5, :warning), (battery, 22, :critical), (battery, 28, :normal)])
  publish([(powerpack, 7, :critical)])
  _ = next(edit console)
  expect console.acknowledge_branch(Ground, "sat1/power") == 2
  expect next(edit console) == "battery(5, 28, normal, normal) panel(6, 5, warning, normal)"
  expect waiting(powerpack) == Raise { value: 7, level: :critical, sequence: 4 }

  expect console.acknowledge_branch(Ground, "sat1/power") == 0
  expect next(edit console) == ""
  publish([(wheel, 1, :normal)])
  expect next(edit console) == "wheel(7, 1, normal, normal)"
}

test "only the console's own names are acknowledged, and every console hears of it" {
  sim.set_max_delay(0ms)
  var first = opened()
  publish([(wheel, 9, :warning), (heater, 90, :critical)])
  _ = next(edit first)
  var second = opened([""])

  (woken_by, _) = tasks.all(
    () => next(edit second, forever),
    () => {
      for (branch, count) in [("sat2", 0), ("sat9", 0), ("", 1)] {
        _ = tasks.sleep(1s)
        expect first.acknowledge_branch(Ground, branch) == count
      }
    },
  )

  expect woken_by == "wheel(3, 9, warning, normal)" and next(edit first) == woken_by
  expect waiting(heater) == Raise { value: 90, level: :critical, sequence: 2 }
}

test "a branch can be one name, and its raises that were lost in an overflow are acknowledged" {
  var console = opened(alarm_capacity: 0)
  publish([(battery, 25, :warning), (battery, 22, :critical), (wheel, 9, :warning)])
  expect next(edit console) == "overflowed"
  expect console.acknowledge_branch(Ground, battery) == 1
  expect next(edit console) == "battery(4, 22, critical, normal)"
  expect waiting(battery) is none
  expect waiting(wheel) == Raise { value: 9, level: :warning, sequence: 3 }
}

test "a name that was added later, and is in two of the console's branches, counts once" {
  var console = opened(["sat1/power", "sat1/power/heater"])
  publish([("sat1/power/heater", 3, :critical), (wheel, 9, :warning), (battery, 25, :warning)])
  _ = next(edit console)
  expect console.acknowledge_branch(Ground, "sat1") == 2
  expect next(edit console) == "battery(4, 25, warning, normal) heater(5, 3, critical, normal)"
  expect waiting(wheel) == Raise { value: 9, level: :warning, sequence: 2 }
}

test "a branch is refused for the first reason that applies, and nothing changes" {
  var console = opened()
  publish([(battery, 22, :critical)])
  _ = next(edit console)
  for branch in ["sat1//power", "sat1/", "/sat1", "/"] {
    expect console.acknowledge_branch(Ground, branch) fails Problem.invalid_name(branch)
  }

  branch = each("sat1", "sat1/")
  newcomer = telemetry.subscribe(Ground, ["sat1"], 8)
  expect newcomer.acknowledge_branch(Ground, branch) fails Problem.no_opening_picture

  with Ground = new_bus() {
    publish([(battery, 21, :critical)])
    _same_seat = opened()
    expect console.acknowledge_branch(Ground, branch) fails Problem.wrong_bus
    expect newcomer.acknowledge_branch(Ground, branch) fails Problem.wrong_bus
    expect waiting(battery) == Raise { value: 21, level: :critical, sequence: 1 }

    Ground.close()
    expect console.acknowledge_branch(Ground, branch) fails Problem.closed
  }

  Ground.close()
  expect console.acknowledge_branch(Ground, branch) fails Problem.closed
  expect newcomer.acknowledge_branch(Ground, branch) fails Problem.closed
  expect waiting(battery) == Raise { value: 22, level: :critical, sequence: 1 }
  expect not console.receive(Ground)
}

test "a raise that came after the console's last delivery keeps waiting until it has been shown" {
  var console = opened()
  publish([(battery, 22, :critical), (battery, 28, :normal), (panel, 5, :warning)])
  _ = next(edit console)
  publish([(battery, 25, :warning), (panel, 4, :critical), (wheel, 9, :warning)])

  // The battery falls to its later warning. The panel and the wheel stay as they are.
  expect console.acknowledge_branch(Ground, "sat1") == 1
  expect waiting(battery) == Raise { value: 25, level: :warning, sequence: 4 }
  expect waiting(panel) == Raise { value: 4, level: :critical, sequence: 5 }
  expect waiting(wheel) == Raise { value: 9, level: :warning, sequence: 6 }
  expect next(edit console)
    == "battery(4, 25, warning, critical) panel(5, 4, critical, critical) "
      + "wheel(6, 9, warning, warning) battery(7, 25, warning, warning)"

  expect console.acknowledge_branch(Ground, "sat1") == 3
}

test "an opening picture's raises are acknowledged, but not one from before the first receive" {
  publish([(battery, 22, :critical)])
  var console = telemetry.subscribe(Ground, ["sat1"], 8)
  publish([(wheel, 9, :warning)])
  expect next(edit console) == "opening battery(1, 22, critical, critical)"
  expect console.acknowledge_branch(Ground, "") == 1
  expect next(edit console) == "wheel(2, 9, warning, warning) battery(3, 22, critical, normal)"
}

test "a branch's own name takes its turn by its id, among names that are pages apart" {
  for name in ["sat1/power", "sat1/power/fuse"] {
    for n in 0..70 { _ = Ground.register("sat2/{name}/{n}") }
    publish([(name, 1, :warning)])
  }

  publish([(panel, 5, :warning)])
  var console = opened()
  expect console.acknowledge_branch(Ground, "sat1/power") == 3
  expect next(edit console)
    == "panel(4, 5, warning, normal) power(5, 1, warning, normal) fuse(6, 1, warning, normal)"
}

test "a raise that was received after the press keeps waiting" {
  var console = opened()
  publish([(battery, 22, :critical)])
  _ = next(edit console)
  publish([(panel, 5, :critical)])
  _ = next(edit console)
  expect console.acknowledge_branch(Ground, "sat1/power", 1) == 1
  expect next(edit console) == "battery(3, 22, critical, normal)"
  expect waiting(panel) == Raise { value: 5, level: :critical, sequence: 2 }

  expect console.acknowledge_branch(Ground, "sat1/power") == 1
  expect next(edit console) == "panel(4, 5, critical, normal)"
}

test "a branch's sequence needn't be one of its names', and 0 or less covers nothing" {
  var console = opened()
  publish([(battery, 22, :critical), (wheel, 9, :warning)])
  publish([(battery, 28, :normal), (battery, 25, :warning)])
  _ = next(edit console)
  for sequence in [0, -1, Int.min_value()] {
    expect console.acknowledge_branch(Ground, "sat1/power", sequence) == 0
  }

  expect console.acknowledge_branch(Ground, "sat1/power", 2) == 1
  expect next(edit console) == "battery(5, 25, warning, warning)"
  expect waiting(battery) == Raise { value: 25, level: :warning, sequence: 4 }
  expect waiting(wheel) == Raise { value: 9, level: :warning, sequence: 2 }
}

test "a name that was raised again after the sequence stays unacknowledged" {
  var console = opened()
  publish([(battery, 22, :critical), (battery, 28, :normal), (battery, 21, :critical)])
  _ = next(edit console)
  expect console.acknowledge_branch(Ground, "", 1) == 0
  expect waiting(battery) == Raise { value: 21, level: :critical, sequence: 3 }

  expect console.acknowledge_branch(Ground, "", 3) == 1
  expect next(edit console) == "battery(4, 21, critical, normal)"
  expect console.acknowledge_branch(Ground, "", 1) == 0
  expect waiting(battery) is none
}

test "a sequence beyond the last delivery is refused, if no other reason applies" {
  var console = opened()
  publish([(battery, 22, :critical)])
  _ = next(edit console)
  publish([(panel, 5, :critical)])
  for branch in ["sat1/power", "sat9"] {
    expect console.acknowledge_branch(Ground, branch, 2) fails Problem.beyond_last_delivery(2)
  }

  expect console.acknowledge_branch(Ground, "sat1/", 2) fails Problem.invalid_name("sat1/")
  newcomer = telemetry.subscribe(Ground, ["sat1"], 8)
  expect newcomer.acknowledge_branch(Ground, "sat1", 3) fails Problem.no_opening_picture
  with Ground = new_bus() {
    expect console.acknowledge_branch(Ground, "sat1", 2) fails Problem.wrong_bus
  }

  Ground.close()
  expect console.acknowledge_branch(Ground, "sat1", 2) fails Problem.closed
  expect waiting(battery) == Raise { value: 22, level: :critical, sequence: 1 }
}
