// Checks that the process doesn't grow while a thousand scoped subscriptions on 100,000 names each
// change their branches. A mailbox that was left behind would take about 200 KB.

import runtime
import tasks
import telemetry { Bus }

locked port Telemetry = Bus<F64>

const name_count = 100_000
const most_growth = 10 << 20

// What the body does once it has replaced its console.
type Ending = returning | failing | unsubscribing_the_first

data ScreenBroke {}

fn main() {
  with Telemetry = Bus<F64>.new(name_count) {
    for n in 0..name_count {
      Telemetry.publish(Telemetry.register("sat1/sensor{n}"), 0.0, :normal)
    }

    for ending in Ending.all {
      for _ in 0..10 { change_branches(ending) }
      before = resident_bytes()
      for _ in 10..1000 { change_branches(ending) }
      after = resident_bytes()
      Console.print("{ending}: {before >> 20} MB after ten, and {after >> 20} MB at the end")
      if after > before + most_growth { panic("mailboxes were left behind") }
    }
  }
}

fn change_branches(ending: Ending) {
  var has_failed = false
  run_scope(ending) catch ScreenBroke(_) { has_failed = true }
  if has_failed != (ending is :failing) { panic("the body's own failure didn't come out") }
}

fn run_scope(ending: Ending) {
  telemetry.with_subscription(Telemetry, ["sat1"], 64, (edit console) => {
    first = replace(edit console, telemetry.subscribe(Telemetry, ["sat2"], 64))
    match ending {
      :returning => {}
      :failing => fail ScreenBroke {}
      :unsubscribing_the_first => first.unsubscribe(Telemetry)
    }
  })
}

// The runtime takes a sample every 10 ms.
fn resident_bytes() -> Int {
  _ = tasks.sleep(50ms)
  runtime.read(:resident) else panic("a native program knows its memory")
}
