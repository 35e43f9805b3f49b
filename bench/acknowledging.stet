// Measures how long one list or one branch holds the bus's lock, when it acknowledges a raise of
// every name.

import clock { FineClock }
import random
import telemetry { Acknowledgement, Bus, Sample }

locked port Telemetry = Bus<F64>

fn main() {
  Console.print("    names  stalled  order     ns a raise  an acknowledgement  a repeat")
  for (name_count, stalled_count) in [
    (100_000, 0),
    (100_000, 40),
    (100_000, 1000),
    (1_000_000, 0),
  ] {
    for is_shuffled in [false, true] { measure(name_count, stalled_count, is_shuffled) }
  }

  Console.print("\n    names  stalled  ns a name in a branch  a repeat  unwatched")
  for (name_count, stalled_count) in [(100_000, 0), (100_000, 1000), (1_000_000, 0)] {
    measure_branch(name_count, stalled_count)
  }
}

fn measure(name_count: Size, stalled_count: Size, is_shuffled: Bool) {
  with Telemetry = Bus<F64>.new(name_count) {
    var samples = List.filled_by(name_count, n => Sample {
      topic: Telemetry.register("sensor/{n}"),
      value: 0.0,
    })

    Telemetry.publish_all(samples)
    var rng = random.new(1)
    if is_shuffled { rng.shuffle(edit samples) }
    for edit sample in samples { sample.level = :critical }

    var console = telemetry.subscribe(Telemetry, [""], 0)
    _ = console.receive(Telemetry)
    _stalled = List.filled_by(stalled_count, _ => telemetry.subscribe(Telemetry, [""], 0))
    raising = nanos_each(name_count, () => Telemetry.publish_all(samples))

    _ = console.receive(Telemetry)
    list =
      samples.map(sample => Acknowledgement { topic_id: sample.topic.id, sequence: 2 * name_count })
    first = nanos_each(name_count, () => console.acknowledge(Telemetry, list))
    repeat = nanos_each(name_count, () => console.acknowledge(Telemetry, list))
    order = if is_shuffled { "shuffled" } else { "by id" }
    Console.print(
      "{name_count.with_commas().pad_start(9)}  {"{stalled_count}".pad_start(7)}  {order.pad_end(8)}  "
        + "{raising.pad_start(10)}  {first.pad_start(18)}  {repeat.pad_start(8)}"
    )
  }
}

fn measure_branch(name_count: Size, stalled_count: Size) {
  with Telemetry = Bus<F64>.new(name_count) {
    _stalled = List.filled_by(stalled_count, _ => telemetry.subscribe(Telemetry, [""], 0))
    Telemetry.publish_all(List.filled_by(name_count, n => Sample {
      topic: Telemetry.register("sensor/{n}"),
      value: 0.0,
      level: :critical,
    }))

    var console = telemetry.subscribe(Telemetry, [""], 0)
    var narrow = telemetry.subscribe(Telemetry, ["sensor/0"], 0)
    _ = (console.receive(Telemetry), narrow.receive(Telemetry))
    first = nanos_each(name_count, () => _ = console.acknowledge_branch(Telemetry, "sensor"))
    repeat = nanos_each(name_count, () => _ = console.acknowledge_branch(Telemetry, "sensor"))
    unwatched = nanos_each(name_count, () => _ = narrow.acknowledge_branch(Telemetry, "sensor"))
    Console.print(
      "{name_count.with_commas().pad_start(9)}  {"{stalled_count}".pad_start(7)}  "
        + "{first.pad_start(21)}  {repeat.pad_start(8)}  {unwatched.pad_start(9)}"
    )
  }
}

fn nanos_each<E>(count: Size, call: fn() fails E) -> Text fails E {
  start = FineClock.nanos()
  call()
  (F64(FineClock.nanos() - start) / F64(count)).to_fixed(1)
}
