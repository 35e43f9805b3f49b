// Checks that the built bus publishes about as quickly beside a thousand consoles that have fallen
// behind as it does without them. If each value visited their mailboxes, it would be about a
// hundred times slower or worse, so the limit can leave room for a busy machine.

import clock { FineClock }
import telemetry { Acknowledgement, Bus, Level, Sample }

locked port Telemetry = Bus<F64>

const name_count = 2000
const stalled_count = 1000
const most_slowdown = 10

// What the stalled consoles watch. One name in every busy_spacing is under "busy", and has a value
// in each pass. Those between are under "idle", and only the first of them ever has a value.
table Stalled | branch: Str | busy_spacing: Size {
  all_busy    | ""          | 1
  mostly_idle | ""          | 64
  all_idle    | "idle"      | 2
}

// A plotter watches every name, and reads after each frame.
data Case { stalled: Stalled, frame_size: Size, has_plotter: Bool }

fn main() {
  for stalled in Stalled.all {
    for frame_size in [1, 100] {
      for has_plotter in [false, true] { compare(Case { stalled, frame_size, has_plotter }) }
    }
  }

  // Publishers wait while a list is acknowledged.
  (alone, beside) = (quickest_list(0), quickest_list(stalled_count))
  Console.print("a list of acknowledgements took {alone} ns alone, and then {beside} ns")
  if beside > most_slowdown * alone { panic("stalled consoles slow acknowledging down") }
}

fn compare(case: Case) {
  alone = quickest_pass(case, 0)
  beside = quickest_pass(case, stalled_count)
  Console.print("{case}: a pass took {alone} ns alone, and then {beside} ns")
  if beside > most_slowdown * alone { panic("stalled consoles slow publishing down") }
}

// Returns the nanoseconds that it takes to publish under every busy name. A pass is far shorter
// than a time slice, so the quickest of many wasn't interrupted.
fn quickest_pass(case: Case, console_count: Size) -> Int {
  with Telemetry = Bus<F64>.new(name_count) {
    var samples = List<Sample<F64>>()
    for n in 0..name_count {
      is_busy = n % case.stalled.busy_spacing == 0
      topic = Telemetry.register(if is_busy { "busy/{n}" } else { "idle/{n}" })
      if is_busy { samples.push(Sample { topic, value: F64(n) }) }
    }

    _stalled =
      List.filled_by(console_count, _ => telemetry.subscribe(Telemetry, [case.stalled.branch], 4))
    if case.stalled.busy_spacing > 1 {
      Telemetry.publish(Telemetry.register("idle/1"), 0.0, :normal)
    }

    var plotter = telemetry.subscribe(Telemetry, if case.has_plotter { [""] } else { [] }, 4)
    times = List.filled_by(200, _ => {
      start = FineClock.nanos()
      for frame in samples.chunks(case.frame_size) {
        publish(frame)
        if case.has_plotter { _ = plotter.receive(Telemetry, 0s) }
      }

      FineClock.nanos() - start
    })

    times.min() else panic("there were passes")
  }
}

fn publish(frame: [Sample<F64>]) {
  [sample] = frame else return Telemetry.publish_all(frame)
  Telemetry.publish(sample.topic, sample.value, sample.level)
}

// Returns the nanoseconds that it takes to acknowledge a raise of every name.
fn quickest_list(console_count: Size) -> Int {
  with Telemetry = Bus<F64>.new(name_count) {
    topics = List.filled_by(name_count, n => Telemetry.register("busy/{n}"))
    var console = telemetry.subscribe(Telemetry, [""], 0)
    _ = console.receive(Telemetry)
    _stalled = List.filled_by(console_count, _ => telemetry.subscribe(Telemetry, [""], 4))
    times = List.filled_by(20, _ => {
      for level in [Level.normal, :critical] {
        Telemetry.publish_all(topics.map(topic => Sample { topic, value: 0.0, level }))
      }

      _ = console.receive(Telemetry)
      :overflowed(overflow) = console.delivery() else panic("its queue has no room")
      list = overflow.picture.map(update => Acknowledgement {
        topic_id: update.topic_id,
        sequence: update.sequence,
      })

      start = FineClock.nanos()
      console.acknowledge(Telemetry, list)
      FineClock.nanos() - start
    })

    times.min() else panic("there were lists")
  }
}
