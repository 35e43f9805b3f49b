// Has a console receive an alarm change among a million routine values, on the same thread as a
// display that always has news and is slow to redraw.

import tasks
import telemetry { Bus, Sample }

locked port Telemetry = Bus<F64>

shared port Display = Redraws { add, count }

type Redraws { total: Int = 0 }

fn Redraws.add(edit self) { @total += 1 }

fn Redraws.count(self) -> Int { @total }

const name_count = 1_000_000
const redraw_time = 300ms

fn main() {
  with Telemetry = Bus<F64>.new(name_count + 1), Display = Redraws {} {
    samples = List.filled_by(name_count, n => Sample {
      topic: Telemetry.register("sat1/sensor{n}"),
      value: F64(n),
    })

    var console = telemetry.subscribe(Telemetry, ["sat1"], 8)
    _ = console.receive(Telemetry)
    Telemetry.publish_all(samples)
    Telemetry.publish(samples[0].topic, 0.0, :critical)

    start = Clock.monotonic()
    _ = tasks.all(() => {
      _ = console.receive(Telemetry)
      delay = Clock.monotonic() - start
      Console.print("the alarm arrived after {delay}, and {Display.count()} redraws")
      if delay > 3s { panic("the alarm was late") }
      if Display.count() < 2 { panic("the display had no turn while the console received") }
      Telemetry.close()
    }, keep_redrawing)

    :changes(changes) = console.delivery() else panic("one alarm change fits in the queue")
    if changes.size != name_count
        or not changes[0].is_alarm_change()
        or changes[1..].any(update => update.is_alarm_change()) {
      panic("the delivery isn't the alarm change and then the other names' values")
    }
  }
}

// The first redraw comes before the console starts to receive.
fn keep_redrawing() {
  clock = Telemetry.register("sat2/clock")
  telemetry.with_subscription(Telemetry, ["sat2"], 8, (edit display) => {
    while display.receive(Telemetry) {
      start = Clock.monotonic()
      while Clock.monotonic() - start < redraw_time {}
      Display.add()
      Telemetry.publish(clock, 0.0, :normal) catch :closed { return }
    }
  })
}
