// Has one console acknowledge a branch of 100,000 alarms, while one on another thread keeps
// polling.

import cores
import tasks
import telemetry { Bus, Sample, Subscriber }

locked port Telemetry = Bus<Int>

locked port Room = Consoles { open, count }

type Consoles { open_count: Int = 0 }

fn Consoles.open(edit self) { @open_count += 1 }

fn Consoles.count(self) -> Int { @open_count }

const name_count = 100_000

fn main() {
  with Telemetry = Bus<Int>.new(name_count), Room = Consoles {} {
    Telemetry.publish_all(List.filled_by(name_count, n => Sample {
      topic: Telemetry.register("sat1/sensor{n}"),
      value: n,
      level: :critical,
    }))

    cores.each(2, thread => telemetry.with_subscription(Telemetry, [""], 8, (edit console) => {
      _ = console.receive(Telemetry)
      Room.open()
      if thread == 0 { acknowledge(console) } else { watch(edit console) }
    }))
  }

  Console.print("one delivery had all {name_count} updates")
}

fn acknowledge(console: Subscriber<Int>) {
  while Room.count() < 2 {
    if tasks.sleep(1ms) is not :woke { return }
  }

  count = console.acknowledge_branch(Telemetry, "sat1")
  if count != name_count { panic("{count} names were acknowledged") }
}

fn watch(edit console: Subscriber<Int>) {
  while console.receive(Telemetry, 0s) and console.delivery() is :changes([]) {}

  :changes(changes) = console.delivery() else panic("acknowledging overflowed an alarm queue")
  if changes.size != name_count { panic("a delivery had {changes.size} of the updates") }
  for id, update in changes.sorted_by(update => update.topic_id) {
    if update.topic_id != id
        or update.sequence != name_count + 1 + id
        or update.unacknowledged_level is not :normal {
      panic("name {id} got {update}")
    }
  }
}
