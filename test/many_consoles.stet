// Checks that ten times as many consoles make a call about ten times as slow at most. If each of
// them looked at all the others, it would be a hundred times.

import clock { FineClock }
import telemetry { Bus, Level, Update }

locked port Telemetry = Bus<F64>

const name_count = 10_000
const most_slowdown = 30

// The calls that visit every console with the bus locked. A page is a run of 64 ids.
type Call = first_name_of_page | later_name | first_value | alarm_change | subscribing

// What the consoles have done by then.
type Crowd = caught_up | behind | half_replaced

fn main() {
  var slow_count = 0
  for crowd in Crowd.all {
    (few, many) = (quickest_calls(100, crowd), quickest_calls(1000, crowd))
    for call in Call.all {
      if not is_in_proportion("{call}, {crowd}", few[call], many[call]) { slow_count += 1 }
    }
  }

  if slow_count > 0 {
    panic("{slow_count} calls grow faster than the number of consoles")
  }

  // This is long enough to be interrupted, so on a busy machine it may take a few tries.
  for _ in 0..5 {
    if is_in_proportion("all names", time_to_register(100), time_to_register(1000)) { return }
  }

  panic("consoles slow registering down")
}

fn is_in_proportion(what: Str, few: Int, many: Int) -> Bool {
  Console.print("{what}: {few} ns beside 100 consoles, and {many} ns beside 1,000")
  many <= most_slowdown * few
}

// Returns the fewest nanoseconds that each call took, over twenty pages.
fn quickest_calls(console_count: Size, crowd: Crowd) -> Map<Call, Int> {
  with Telemetry = Bus<F64>.new(name_count) {
    var quickest = Map<Call, Int>()
    var consoles = List.filled_by(console_count, _ => telemetry.subscribe(Telemetry, ["sat1"], 8))
    for page in 0..20 {
      name = "sat1/{page}/first"
      time(edit quickest, :first_name_of_page, () => _ = Telemetry.register(name))
      match crowd {
        :caught_up => for edit console in consoles { _ = console.receive(Telemetry, 0s) }
        :behind => {}
        :half_replaced => for at in 0..console_count by 2 {
          replace(edit consoles[at], telemetry.subscribe(Telemetry, ["sat1"], 8))
            .unsubscribe(Telemetry)
        }
      }

      time(edit quickest, :later_name, () => _ = Telemetry.register("sat1/{page}/second"))
      topic = Telemetry.register(name)
      for (call, level) in [(Call.first_value, Level.normal), (:alarm_change, :critical)] {
        time(edit quickest, call, () => Telemetry.publish(topic, 0.0, level))
      }

      time(edit quickest, :subscribing, () => {
        telemetry.subscribe(Telemetry, [name], 8).unsubscribe(Telemetry)
      })

      for n in 2..64 { _ = Telemetry.register("sat2/{page}/{n}") }
    }

    quickest
  }
}

fn time<E>(edit quickest: Map<Call, Int>, call: Call, work: fn() fails E) fails E {
  start = FineClock.nanos()
  work()
  elapsed = FineClock.nanos() - start
  quickest[call] = min(elapsed, quickest.get(call) else elapsed)
}

fn time_to_register(console_count: Size) -> Int {
  with Telemetry = Bus<F64>.new(name_count) {
    var consoles = List.filled_by(console_count, _ => telemetry.subscribe(Telemetry, ["sat1"], 8))
    start = FineClock.nanos()
    topics = List.filled_by(name_count, n => Telemetry.register("sat1/sensor{n}"))
    elapsed = FineClock.nanos() - start

    Telemetry.publish(topics[name_count - 1], 7.0, :normal)
    for edit console in consoles {
      _ = console.receive(Telemetry)
      if console.delivery() is not :opening([]) { panic("an opening picture isn't empty") }
      _ = console.receive(Telemetry, 0s)
      :changes([Update { topic_id, sequence: 1, value, .. }]) =
        console.delivery() else panic("a console didn't get just the first update")
      if topic_id != name_count - 1 or value != 7.0 { panic("a console got the wrong update") }
    }

    elapsed
  }
}
