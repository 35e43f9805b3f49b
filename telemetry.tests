locked port Telemetry = Bus<Int>

with Telemetry = Bus<Int>.new(4)

test "a name is registered once, and its topic's id leads back to it" {
  battery = Telemetry.register("sat1/power/battery")
  wheel = Telemetry.register("sat1/wheel")
  expect (battery.id, wheel.id, Telemetry.register("sat1/power/battery").id) == (0, 1, 0)
  expect Telemetry.name_of(1) == "sat1/wheel" and Telemetry.name_of(2) is none
}

test "a name with an empty part is refused" {
  name = each("", "/a", "a/", "a//b")
  expect Telemetry.register(name) fails Problem.invalid_name(name)
  expect Telemetry.name_of(0) is none
}

test "a full bus refuses a new name, but still finds its old ones" {
  for name in ["a", "b", "c", "d"] { _ = Telemetry.register(name) }
  expect Telemetry.register("e") fails Problem.too_many_names(4)
  expect Telemetry.register("d").id == 3
}

test "an alarm change is a value whose level differs from the one before, or from normal" {
  var bus = Bus<Int>.new(1), changes = List<Bool>()
  topic = bus.register("a")
  for level in [Level.warning, :warning, :critical, :normal, :normal] {
    bus.publish(topic, 0, level)
    changes.push(bus.current[0] is some(update) and update.is_alarm_change())
  }

  expect changes == [true, false, true, true, false]
}

test "another bus's topic is refused, even if this bus has one with the same id" {
  var other = Bus<Int>.new(1)
  _ = Telemetry.register("a")
  expect Telemetry.publish(other.register("a"), 1, :normal) fails :wrong_bus
}

test "a problem says what was wrong" {
  expect "{Problem.invalid_name("a/")}" == `"a/" has an empty part, so it isn't a name`
  expect "{Problem.too_many_names(4)}" == "the bus already has its max_names of 4"
  expect "{Problem.wrong_bus}" == "the topic or subscriber belongs to another bus"
}

fn publish(name: Str, value: Int, level: Level = :normal) {
  Telemetry.publish(Telemetry.register(name), value, level)
}

fn shown(updates: [Update<Int>]) -> Text {
  updates.map(update => "{Telemetry.name_of(update.topic_id) else "?"}={update.value}").join(" ")
}

test "the opening picture has the current value of each name in the branches, once" {
  publish("sat1/battery", 1, :critical)
  publish("sat2/battery", 2)
  publish("sat1/battery", 3)
  publish("sat1/wheel", 4)
  _ = Telemetry.register("sat1/unheard")

  console = subscribe(Telemetry, ["sat1", "sat1/wheel"], 4)
  expect shown(console.tray.latest) == "sat1/battery=3 sat1/wheel=4"
}

test "a picture of many names is taken in several steps, and misses none" {
  with Telemetry = Bus<Int>.new(1000) {
    for n in 0..1000 { publish("sensor/{n}", n) }
    console = subscribe(Telemetry, [""], 0)
    expect console.tray.latest.map(update => update.value) == List.filled_by(1000, n => n)
    expect Telemetry.collect.calls.size == 4
  }
}

test "a branch with an empty part is refused, since it could never match" {
  expect subscribe(Telemetry, ["sat1", "sat2/"], 4) fails Problem.invalid_name("sat2/")
}
