// Checks that a console on every name acknowledges a small branch about as quickly on a bus of a
// million names as on one of a thousand. Even a look at each run of 64 ids would make it about a
// hundred times slower, so the limit can leave room for a busy machine.

import clock { FineClock }
import telemetry { Bus, Level, Sample }

locked port Telemetry = Bus<F64>

const branch_size = 10
const most_slowdown = 10

fn main() {
  (small, large) = (quickest_call(1000), quickest_call(1_000_000))
  Console.print("{branch_size} names took {small} ns on a small bus, and {large} ns on a large one")
  if large > most_slowdown * small { panic("a large bus slows a small branch down") }
}

// Returns the nanoseconds that it takes to acknowledge a branch whose names are spread over the
// bus, while every other name has a raise waiting too.
fn quickest_call(name_count: Size) -> Int {
  with Telemetry = Bus<F64>.new(name_count) {
    spacing = name_count / branch_size
    topics = List.filled_by(name_count, n => {
      Telemetry.register(if n % spacing == 0 { "sat1/power/{n}" } else { "sat1/{n}" })
    })

    Telemetry.publish_all(topics.map(topic => Sample { topic, value: 0.0, level: :critical }))
    var console = telemetry.subscribe(Telemetry, [""], 2 * branch_size)
    _ = console.receive(Telemetry)
    times = List.filled_by(200, _ => {
      for level in [Level.normal, :critical] {
        for n in 0..name_count by spacing { Telemetry.publish(topics[n], 0.0, level) }
      }

      _ = console.receive(Telemetry)
      start = FineClock.nanos()
      count = console.acknowledge_branch(Telemetry, "sat1/power")
      elapsed = FineClock.nanos() - start
      if count != branch_size { panic("{count} names were acknowledged") }
      elapsed
    })

    times.min() else panic("there were calls")
  }
}
