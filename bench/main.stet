// Measures what publishing costs, with consoles that read as fast as they can, slowly or never.

import clock { FineClock }
import cores
import tasks
import telemetry { Bus, Sample }

locked port Telemetry = Bus<F64>

const value_count = 20_000_000
const alarm_capacity = 256

// What another thread does while the publisher is timed.
type Neighbor = quick | sluggish | resubscribing | publishing

data Case {
  title: Str,
  name_count: Size = 10_000,
  frame_size: Size = 100,
  // Subscribers that never read, and so don't need a thread.
  stalled_count: Size = 0,
  neighbors: [Neighbor] = [],
}

const cases = [
  Case { title: "no consoles" },
  Case { title: "1 stalled", stalled_count: 1 },
  Case { title: "8 stalled", stalled_count: 8 },
  Case { title: "64 stalled", stalled_count: 64 },
  Case { title: "1 quick, 2 sluggish", neighbors: [:quick, :sluggish, :sluggish] },
  Case { title: "2 publishers, 1 quick", neighbors: [:publishing, :quick] },
  Case { title: "1 stalled", frame_size: 1, stalled_count: 1 },
  Case { title: "1 quick, 2 sluggish", frame_size: 1, neighbors: [:quick, :sluggish, :sluggish] },
  Case { title: "2 sluggish", name_count: 1_000_000, neighbors: [:sluggish, :sluggish] },
  Case { title: "1 resubscribing", name_count: 1_000_000, neighbors: [:resubscribing] },
]

fn main() {
  Console.print(
    "    names  frame  consoles                ns a value  99.9% of calls  slowest call"
  )
  for case in cases { measure(case) }
  for name_count in [10_000, 1_000_000] { measure_picture(name_count) }
}

fn register_all(name_count: Size) -> List<Sample<F64>> {
  List.filled_by(name_count, n => Sample {
    topic: Telemetry.register("sat{n % 10}/unit{n % 97}/sensor{n}"),
    value: F64(n),
  })
}

fn measure_picture(name_count: Size) {
  with Telemetry = Bus<F64>.new(name_count) {
    Telemetry.publish_all(register_all(name_count))
    start = Clock.monotonic()
    _console = telemetry.subscribe(Telemetry, [""], alarm_capacity)
    Console.print("A picture of {name_count.with_commas()} names took {Clock.monotonic() - start}.")
  }
}

fn measure(case: Case) {
  with Telemetry = Bus<F64>.new(case.name_count) {
    samples = register_all(case.name_count)
    _stalled =
      List.filled_by(case.stalled_count, _ => telemetry.subscribe(Telemetry, [""], alarm_capacity))
    cores.each(1 + case.neighbors.size, thread => {
      if thread == 0 { return publish(case, samples) }
      match case.neighbors[thread - 1] {
        :quick => read_until_closed(0s)
        :sluggish => read_until_closed(100ms)
        :resubscribing => while is_open() {
          telemetry.subscribe(Telemetry, ["sat1", "sat2/unit5"], alarm_capacity)
            .unsubscribe(Telemetry)
        }
        :publishing => while publish_if_open(samples[1..=case.frame_size]) {}
      }
    })
  }
}

fn is_open() -> Bool { publish_if_open([]) }

fn publish_if_open(frame: [Sample<F64>]) -> Bool {
  Telemetry.publish_all(frame) catch :closed { return false }
  true
}

fn read_until_closed(pause: Duration) {
  telemetry.with_subscription(Telemetry, [""], alarm_capacity, (edit console) => {
    while console.receive(Telemetry) {
      if pause > 0s { _ = tasks.sleep(pause) }
    }
  })
}

// The first pass is timed as a whole, and the second one call at a time, which slows it down.
fn publish(case: Case, take samples: List<Sample<F64>>) {
  _ = tasks.sleep(200ms)  // The consoles subscribe meanwhile.
  start = FineClock.nanos()
  flood(edit samples, case.frame_size, publish_frame)
  mean = F64(FineClock.nanos() - start) / F64(value_count)

  var times = List.filled(value_count / case.frame_size, 0), call = 0
  flood(edit samples, case.frame_size, frame => {
    before = FineClock.nanos()
    publish_frame(frame)
    times[call] = FineClock.nanos() - before
    call += 1
  })

  Telemetry.close()
  times.sort_by_int(time => time)
  Console.print(
    "{case.name_count.with_commas().pad_start(9)}  {"{case.frame_size}".pad_start(5)}  "
      + "{case.title.pad_end(22)}  {mean.to_fixed(1).pad_start(10)}  "
      + "{micros(times[times.size * 999 / 1000]).pad_start(14)}  {micros(times[times.size - 1]).pad_start(12)}"
  )
}

fn publish_frame(frame: [Sample<F64>]) {
  [sample] = frame else return Telemetry.publish_all(frame)
  Telemetry.publish(sample.topic, sample.value, sample.level)
}

// One name in 1,000 changes its level on each pass, so sluggish consoles overflow all the time.
fn flood<E>(edit samples: [Sample<F64>], frame_size: Size, send: fn([Sample<F64>]) fails E)
    fails E {
  for pass in 0..value_count / samples.size {
    for n in 0..samples.size by 1000 {
      samples[n].level = if pass % 2 == 0 { :critical } else { :normal }
    }

    for frame in samples.chunks(frame_size) { send(frame) }
  }
}

fn micros(nanos: Int) -> Text { "{(F64(nanos) / 1000.0).to_fixed(1)} us" }
