// Checks that ten times as many consoles make adding names about ten times as slow. If each of them
// looked at all the others, it would be a hundred times.

import clock { FineClock }
import telemetry { Bus, Update }

locked port Telemetry = Bus<F64>

const name_count = 10_000
const most_slowdown = 30

fn main() {
  (few, many) = (time_to_register(100), time_to_register(1000))
  Console.print("registering took {few} ns beside 100 consoles, and {many} ns beside 1,000")
  if many > most_slowdown * few { panic("consoles slow registering down") }
}

fn time_to_register(console_count: Size) -> Int {
  with Telemetry = Bus<F64>.new(name_count) {
    var consoles = List.filled_by(console_count, _ => telemetry.subscribe(Telemetry, ["sat1"], 8))
    start = FineClock.nanos()
    topics = List.filled_by(name_count, n => Telemetry.register("sat1/sensor{n}"))
    elapsed = FineClock.nanos() - start

    Telemetry.publish(topics[name_count - 1], 7.0, :normal)
    for edit console in consoles {
      _ = console.receive(Telemetry)
      if console.delivery() is not :opening([]) { panic("an opening picture isn't empty") }
      _ = console.receive(Telemetry, 0s)
      :changes([Update { topic_id, sequence: 1, value, .. }]) =
        console.delivery() else panic("a console didn't get just the first update")
      if topic_id != name_count - 1 or value != 7.0 { panic("a console got the wrong update") }
    }

    elapsed
  }
}
