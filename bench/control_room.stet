// Times a control room's flood: two publishers post 200 million values under 100,000 names, while
// 40 consoles read them at their own pace.
//
// Reading the clock costs as much as a publish, so calls are only timed if it's run with `waits`.

import clock { FineClock }
import cores
import random
import tasks
import telemetry { Bus, Level, Sample, Subscriber, Topic, Update }

locked port Telemetry = Bus<F64>
locked port Results = Tally { add_time, add_updates, finish_publisher, is_finished, report }

const publisher_count = 2
const satellite_count = 20
const subsystems_per_satellite = 10
const sensors_per_subsystem = 500
const sensors_per_satellite = subsystems_per_satellite * sensors_per_subsystem
const name_count = satellite_count * sensors_per_satellite
const names_per_publisher = name_count / publisher_count

// A round is 1,000 values: 9 frames, and 100 single values between them.
const rounds_per_publisher = 100_000
const frames_per_round = 9
const singles_per_round = 100
const frame_size = 100
const rounds_per_alarm = 10
const rounds_per_burst = 10_000
const burst_size = 2000

const alarm_capacity = 256
const display_period = 100ms

type Role = publisher(Size) | plotter(List<Text>) | display(Text) | wanderer

fn main() {
  is_timing_calls = Env.args().any(arg => arg == "waits")
  with Telemetry = Bus<F64>.new(name_count), Results = Tally {} {
    start = FineClock.nanos()
    topics = List.filled_by(name_count, n => Telemetry.register(sensor_name(n)))
    Results.add_time("registering every name", FineClock.nanos() - start)
    for topic in topics { Telemetry.publish(topic, 0.0, :normal) }

    _stalled = open([""], "every name")
    roles = all_roles()
    cores.each(roles.size, thread => match roles[thread] {
      :publisher(n) => run_publisher(topics.chunk(n, names_per_publisher), n, is_timing_calls)
      :plotter(sensors) => watch(sensors.map(name => name[..]), "a dozen sensors", 0s)
      :display(branch) => watch([branch], extent_of(branch), display_period)
      :wanderer => wander()
    })

    Console.print(Results.report())
  }
}

fn subsystem_name(n: Size) -> Text {
  "sat{n / subsystems_per_satellite}/system{n % subsystems_per_satellite}"
}

fn sensor_name(n: Size) -> Text {
  "{subsystem_name(n / sensors_per_subsystem)}/sensor{n % sensors_per_subsystem}"
}

fn extent_of(branch: Str) -> Str {
  if branch.is_empty() {
    "every name"
  } else if branch.has('/') {
    "a subsystem"
  } else {
    "a satellite"
  }
}

fn all_roles() -> List<Role> {
  var rng = random.new(1), roles = List<Role>()
  for n in 0..publisher_count { roles.push(:publisher(n)) }
  for _ in 0..2 {
    roles.push(:plotter(List.filled_by(12, _ => sensor_name(rng.below(name_count)))))
  }

  for n in 0..28 { roles.push(:display(subsystem_name(7 * n))) }
  for n in 0..7 { roles.push(:display("sat{3 * n}")) }
  roles.push(:display(""))
  roles.push(:wanderer)
  roles
}

type Publisher {
  topics: [Topic],
  levels: List<Level>,
  frame: List<Sample<F64>>,
  rng: random.Rng,
  // If calls are timed, how many took each number of microseconds.
  waits: List<Int>,
}

fn run_publisher(topics: [Topic], number: Size, is_timing_calls: Bool) {
  var publisher = Publisher {
    topics,
    levels: List.filled(topics.size, Level.normal),
    frame: List.filled(frame_size, Sample { topic: topics[0], value: 0.0 }),
    rng: random.new(number),
    waits: [],
  }

  _ = tasks.sleep(200ms)  // The consoles subscribe meanwhile.
  start = FineClock.nanos()
  for round in 1..=rounds_per_publisher { publisher.post_round(round, is_timing_calls) }
  Results.add_time("a publisher's whole run", FineClock.nanos() - start)
  if is_timing_calls {
    Console.print("publisher {number}: {described_waits(publisher.waits)}")
  }

  if Results.finish_publisher() == publisher_count { Telemetry.close() }
}

fn Publisher.post_round(edit self, round: Int, is_timed: Bool) {
  value = F64(round)
  if round % rounds_per_alarm == 0 { @toggle_alarm(@rng.below(names_per_publisher)) }
  for n in 0..frames_per_round {
    @post_frame(frame_size * @rng.below(names_per_publisher / frame_size), value, is_timed)
    for _ in n..singles_per_round by frames_per_round {
      sensor = @rng.below(names_per_publisher)
      timed(edit @waits, is_timed, () => Telemetry.publish(@topics[sensor], value, @levels[sensor]))
    }
  }

  if round % rounds_per_burst == 0 {
    first = sensors_per_satellite * @rng.below(names_per_publisher / sensors_per_satellite)
    for sensor in first..first + burst_size { @toggle_alarm(sensor) }
    for sensor in first..first + burst_size by frame_size { @post_frame(sensor, value, is_timed) }
  }
}

fn Publisher.toggle_alarm(edit self, sensor: Size) {
  @levels[sensor] = if @levels[sensor] is :normal { :critical } else { :normal }
}

fn Publisher.post_frame(edit self, first: Size, value: F64, is_timed: Bool) {
  for n, edit sample in @frame {
    sample = Sample { topic: @topics[first + n], value, level: @levels[first + n] }
  }

  timed(edit @waits, is_timed, () => Telemetry.publish_all(@frame))
}

inline fn timed<E>(edit waits: List<Int>, is_timed: Bool, call: fn() fails E) fails E {
  if not is_timed { return call() }
  start = FineClock.nanos()
  call()
  micros = (FineClock.nanos() - start) / 1000
  waits.grow_to(micros + 1, 0)
  waits[micros] += 1
}

fn described_waits(waits: [Int]) -> Text {
  parts = [1000, 10_000, 100_000].map(rarity => {
    var slower_count = waits.sum() / rarity, micros = waits.size
    while slower_count >= 0 {
      micros -= 1
      slower_count -= waits[micros]
    }

    "1 call in {rarity.with_commas()} took {micros} us"
  })

  "{parts.join(", ")}, and the slowest {waits.size - 1} us"
}

fn open(branches: [Str], extent: Str) -> Subscriber<F64> {
  start = FineClock.nanos()
  console = telemetry.subscribe(Telemetry, branches, alarm_capacity)
  Results.add_time("opening on {extent}", FineClock.nanos() - start)
  console
}

fn watch(branches: [Str], extent: Str, pause: Duration) {
  var console = open(branches, extent), screen = Screen {}
  loop {
    start = FineClock.nanos()
    if not console.receive(Telemetry) { break }
    if console.delivery() is :overflowed(_) {
      Results.add_time("a fresh picture of {extent}", FineClock.nanos() - start)
    }

    screen.show(console)
    if pause > 0s { _ = tasks.sleep(pause) }
  }

  console.unsubscribe(Telemetry)
  Results.add_updates(extent, screen)
}

fn wander() {
  var subsystem = 0, screen = Screen {}
  _ = tasks.sleep(250ms)  // So all of its pictures are taken during the flood.
  while not Results.is_finished() {
    var console = open([subsystem_name(subsystem)], "a subsystem, mid-flood")
    _ = console.receive(Telemetry)
    screen.show(console)
    _ = tasks.sleep(display_period)
    console.unsubscribe(Telemetry)
    subsystem = (subsystem + 37) % (satellite_count * subsystems_per_satellite)
  }

  Results.add_updates("a subsystem", screen)
}

// Stands for a console's drawing, which looks at every update.
type Screen { update_count: Int = 0, highest: F64 = 0.0 }

fn Screen.show(edit self, console: Subscriber<F64>) {
  match console.delivery() {
    :opening(updates) | :changes(updates) => @draw(updates)
    :overflowed(overflow) => {
      @draw(overflow.alarms)
      @draw(overflow.picture)
    }
  }
}

fn Screen.draw(edit self, updates: [Update<F64>]) {
  @update_count += updates.size
  for update in updates { @highest = max(@highest, update.value) }
}

type Tally {
  nanos: Map<Text, List<Int>> = Map(),
  screens: Map<Text, Screen> = Map(),
  finished_publishers: Int = 0,
}

fn Tally.add_time(edit self, title: Str, nanos: Int) { @nanos.get_or_insert(title, []).push(nanos) }

fn Tally.add_updates(edit self, extent: Str, screen: Screen) {
  edit total = @screens.get_or_insert(extent, Screen {})
  total.update_count += screen.update_count
  total.highest = max(total.highest, screen.highest)
}

fn Tally.finish_publisher(edit self) -> Int {
  @finished_publishers += 1
  @finished_publishers
}

fn Tally.is_finished(self) -> Bool { @finished_publishers == publisher_count }

fn Tally.report(self) -> Text {
  var lines = @nanos.map((title, nanos) => {
    median = nanos.sorted()[nanos.size / 2]
    "{title.pad_end(34)} median {in_ms(median)}, slowest {in_ms(nanos.max() else 0)}, of {nanos.size}"
  })

  lines.sort()
  for extent, screen in @screens {
    lines.push("consoles on {extent} drew {screen.update_count} updates, up to {screen.highest}")
  }

  lines.join("\n")
}

fn in_ms(nanos: Int) -> Text { "{(F64(nanos) / 1e6).to_fixed(3).pad_start(9)} ms" }
