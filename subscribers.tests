// Compares the bus with a plain version that keeps every value ever published, and works out each
// delivery from that log. It's written from the spec and the rules for raises, and shares no logic
// with the package.

import random

locked port Modeled = Bus<Int>

table Name  | spelling: Str {
  sat       | "sat"
  battery   | "sat/power/battery"
  panel     | "sat/power/panel"
  lookalike | "sat/powered"
  ground    | "ground"
}

table Branch | spelling: Str     | members: [Name] {
  everything | ""                | [:sat, :battery, :panel, :lookalike, :ground]
  sat        | "sat"             | [:sat, :battery, :panel, :lookalike]
  power      | "sat/power"       | [:battery, :panel]
  panel      | "sat/power/panel" | [:panel]
  ground     | "ground"          | [:ground]
}

// Number 0 is the name itself, and the others are below it. They're enough to fill several pages.
data Sensor { name: Name, number: u8 = 0 }

fn Sensor.spelling(self) -> Text {
  if @number == 0 { @name.spelling } else { "{@name.spelling}/{@number}" }
}

// An entry's sequence is its position in the log, counting from 1. So is a published value.
data Entry {
  sensor: Sensor,
  sequence: Int,
  value: Int,
  level: Level,
  previous_level: Level,
  unacknowledged_level: Level,
}

fn is_raise(previous_level: Level, level: Level) -> Bool {
  (previous_level, level) is (:normal, :warning | :critical) | (:warning, :critical)
}

// Every raise is kept for as long as it waits.
data PlainRaise { sensor: Sensor, value: Int, level: Level, sequence: Int }

type Seen = opening(List<Entry>) | changes(List<Entry>) | overflowed(List<Entry>, Int, List<Entry>)
type PlainReader { branches: List<Branch>, alarm_capacity: Size, read_count: Size? = none }

fn latest_of_each(entries: [Entry]) -> List<Entry> {
  Map.of(entries, entry => (entry.sensor, entry)).values().sorted_by(entry => entry.sequence)
}

fn PlainReader.watches(self, sensor: Sensor) -> Bool {
  @branches.any(branch => branch.members.has(sensor.name))
}

fn PlainReader.watched(self, entries: [Entry]) -> List<Entry> {
  entries.filter(entry => @watches(entry.sensor))
}

// Returns the delivery for the instant when the log was this long.
fn PlainReader.delivery(self, log: [Entry]) -> Seen {
  read_count = @read_count else return :opening(latest_of_each(@watched(log)))
  unread = @watched(log[read_count..])
  alarms = unread.filter(entry => entry.level != entry.previous_level)
  if alarms.size > @alarm_capacity {
    picture = latest_of_each(@watched(log))
    return :overflowed(copy alarms[..@alarm_capacity], alarms.size - @alarm_capacity, picture)
  }

  :changes(alarms + latest_of_each(unread).filter(entry => entry.level == entry.previous_level))
}

fn World.as_entries(self, received: [Update<Int>]) -> List<Entry> {
  received.map(update => Entry {
    sensor: @sensors[update.topic_id],
    sequence: update.sequence,
    value: update.value,
    level: update.level,
    previous_level: update.previous_level,
    unacknowledged_level: update.unacknowledged_level,
  })
}

// Names come in no set order in a picture, or after the alarm changes, so those parts are sorted.
fn World.as_seen(self, delivery: Delivery<Int>) -> Seen {
  match delivery {
    :opening(picture) => :opening(@in_log_order(picture))
    :changes(changes) => {
      alarm_count = changes.count(update => update.level != update.previous_level)
      :changes(@as_entries(changes[..alarm_count]) + @in_log_order(changes[alarm_count..]))
    }
    :overflowed(Overflow { alarms, lost_alarms, picture }) => {
      :overflowed(@as_entries(alarms), lost_alarms, @in_log_order(picture))
    }
  }
}

fn World.in_log_order(self, received: [Update<Int>]) -> List<Entry> {
  @as_entries(received).sorted_by(entry => entry.sequence)
}

type AlarmCapacity = Int where 0 <= it <= 3
type RunSize = Int where 1 <= it <= 40
type Seat = left | right

// How far a sequence is before the instant of a reader's last delivery.
type Age = Int where -1 <= it <= 30

// `collect_once` locks the bus once for a reader, so other steps can come in the middle of a
// delivery.
type Step =
  | register(Name)
  | publish(Name, Level)
  | publish_frame(List<(Name, Level)>)
  // Publishes a frame with the next few numbers of a name.
  | publish_run(Sensor, RunSize, Level)
  | attach(Seat, Branch, Branch?, AlarmCapacity)
  | collect_once(Seat)
  | acknowledge(Seat, List<(Name, Age)>)
  // Acknowledges each waiting raise in the reader's branches, as far as its last delivery.
  | acknowledge_all(Seat)
  | acknowledge_branch(Seat, Branch, Age?)
  | unsubscribe(Seat)

type Reader {
  real: Subscriber<Int>,
  plain: PlainReader,
  // The log's size at each step of the delivery that's under way.
  step_instants: List<Size> = [],
  // An opening picture may fit several instants. `plain` has the first, and this is the last.
  last_possible_instant: Size = 0,
}

fn Reader.sequence_at(self, age: Age) -> Int {
  if age < 0 { @last_possible_instant + 1 } else { (@plain.read_count else 0) - age }
}

type World {
  log: List<Entry> = [],
  levels: Map<Sensor, Level> = Map(),
  waiting: List<PlainRaise> = [],
  sensors: Map<TopicId, Sensor> = Map(),
  readers: Map<Seat, Reader> = Map(),
}

fn World.unacknowledged_level(self, sensor: Sensor) -> Level {
  levels = @waiting.filter(raise => raise.sensor == sensor).map(raise => raise.level)
  if levels.has(:critical) { :critical } else if levels.has(:warning) { :warning } else { :normal }
}

fn World.check_lookup(self, id: TopicId) {
  sensor = @sensors[id]
  level = @unacknowledged_level(sensor)
  latest = @waiting.last_where(raise => raise.sensor == sensor and raise.level == level)
  expect Modeled.waiting_raise(id)
    == latest.map(raise => Raise { value: raise.value, level, sequence: raise.sequence })
}

fn World.log_sample(edit self, sensor: Sensor, level: Level) -> Sample<Int> {
  value = @log.size + 1
  previous_level = @levels.put(sensor, level) else :normal
  if is_raise(previous_level, level) {
    @waiting.push(PlainRaise { sensor, value, level, sequence: value })
  }

  unacknowledged_level = @unacknowledged_level(sensor)
  @log.push(Entry { sensor, sequence: value, value, level, previous_level, unacknowledged_level })
  Sample { topic: @register(sensor), value, level }
}

fn World.register(edit self, sensor: Sensor) -> Topic {
  topic = Modeled.register(sensor.spelling())
  if @sensors.put(topic.id, sensor) is none {
    expect Modeled.name_of(topic.id) == sensor.spelling()
  }

  topic
}

fn World.log_acknowledgement(edit self, sensor: Sensor, sequence: Int) {
  before = @unacknowledged_level(sensor)
  @waiting.retain(raise => raise.sensor != sensor or raise.sequence > sequence)
  unacknowledged_level = @unacknowledged_level(sensor)
  if unacknowledged_level == before { return }

  last = @log.last_where(entry => entry.sensor == sensor) else panic("it had a raise")
  @log.push(Entry {
    ..last,
    sequence: @log.size + 1,
    previous_level: last.level,
    unacknowledged_level,
  })
}

fn World.acknowledge(edit self, seat: Seat, pairs: [(Sensor, Age)]) {
  plain = @readers[seat].plain
  instant = plain.read_count else 0
  var refusal: Problem? = if plain.read_count is none { :no_opening_picture } else { none }
  var list = List<Acknowledgement>()
  for (sensor, age) in pairs {
    topic_id = @register(sensor).id
    sequence = @readers[seat].sequence_at(age)
    list.push(Acknowledgement { topic_id, sequence })
    if refusal is none and not plain.watches(sensor) { refusal = :not_in_branches(topic_id) }
    if refusal is none and age < 0 { refusal = :beyond_last_delivery(sequence) }
  }

  var problem: Problem? = none
  @readers[seat].real.acknowledge(Modeled, list) catch e { problem = e }
  expect problem == refusal
  if refusal is none {
    for (sensor, age) in pairs { @log_acknowledgement(sensor, instant - age) }
  }

  for acknowledgement in list { @check_lookup(acknowledgement.topic_id) }
}

fn World.acknowledge_branch(edit self, seat: Seat, branch: Branch, age: Age?) {
  plain = @readers[seat].plain
  sequence = age.map(given => @readers[seat].sequence_at(given))
  instant = plain.read_count else {
    expect @readers[seat].real.acknowledge_branch(
      Modeled, branch.spelling, sequence,
    ) fails Problem.no_opening_picture
    return
  }

  if sequence is some(beyond) and beyond > instant {
    expect @readers[seat].real.acknowledge_branch(
      Modeled, branch.spelling, sequence,
    ) fails Problem.beyond_last_delivery(beyond)
    return
  }

  // Even a name that isn't acknowledged is looked up afterward, if it had a raise.
  raised = Set.of(@waiting.map(raise => raise.sensor))
  ids = @sensors.keys().filter(id => raised.has(@sensors[id])).sorted()
  log_size = @log.size
  for id in ids {
    sensor = @sensors[id]
    if branch.members.has(sensor.name) and plain.watches(sensor) {
      @log_acknowledgement(sensor, sequence else instant)
    }
  }

  expect @readers[seat].real.acknowledge_branch(Modeled, branch.spelling, sequence)
    == @log.size - log_size
  for id in ids { @check_lookup(id) }
}

fn World.run(edit self, step: Step) {
  match step {
    :register(name) => _ = Modeled.register(name.spelling)
    :publish(name, level) => {
      sample = @log_sample(Sensor { name }, level)
      Modeled.publish(sample.topic, sample.value, level)
    }
    :publish_frame(frame) =>
      Modeled.publish_all(frame.map(((name, level)) => @log_sample(Sensor { name }, level)))
    :publish_run(first, size, level) => Modeled.publish_all(List.filled_by(size, n => {
      sensor = Sensor { ..first, number: first.number +% u8(n) }
      @log_sample(sensor, if n == 0 { level } else { @levels.get(sensor) else :normal })
    }))
    :attach(seat, first, second, alarm_capacity) => if not @readers.has(seat) {
      branches: List<Branch> = [first, second else first]
      real = attach(Modeled, branches.map(branch => branch.spelling), alarm_capacity)
      @readers[seat] = Reader { real, plain: PlainReader { branches, alarm_capacity } }
    }
    :collect_once(seat) => if @readers.has(seat) { @collect_once(seat) }
    :acknowledge(seat, pairs) => if @readers.has(seat) {
      @acknowledge(seat, pairs.map(((name, age)) => (Sensor { name }, age)))
    }
    :acknowledge_all(seat) => if @readers.get(seat) is some(reader) {
      watched = @waiting.filter(raise => reader.plain.watches(raise.sensor))
      @acknowledge(seat, watched.map(raise => (raise.sensor, Age(0))))
    }
    :acknowledge_branch(seat, branch, age) => if @readers.has(seat) {
      @acknowledge_branch(seat, branch, age)
    }
    :unsubscribe(seat) => if @readers.swap_remove(seat) is some(reader) {
      (take reader.real).unsubscribe(Modeled)
    }
  }
}

// An opening picture may be of the instant of any of its steps. Every other delivery is of its
// first.
fn World.collect_once(edit self, seat: Seat) {
  @readers[seat].step_instants.push(@log.size)
  if @readers[seat].real.collect_once(Modeled) is :unfinished { return }

  seen = @as_seen(@readers[seat].real.delivery())
  edit reader = @readers[seat]
  var instants = reader.step_instants.take()
  if reader.plain.read_count is not none { instants.truncate(1) }
  instant =
    instants.first_where(size => seen == reader.plain.delivery(@log[..size])) else instants[0]
  expect seen == reader.plain.delivery(@log[..instant])
  reader.last_possible_instant =
    instants.last_where(size => seen == reader.plain.delivery(@log[..size])) else instant
  reader.plain.read_count = instant
  reader.real.has_received = true
}

fn compare_with_log(steps: [Step], names_per_step: Int = 2) {
  var bus = Bus<Int>.new(256 * Name.all.size), world = World {}

  // With the second cost, the bus takes its values for large ones, and copies them singly.
  bus.values = Table.new(bus.max_names, value_cost: each(1, 9))
  bus.names_per_step = names_per_step
  with Modeled = bus {
    for step in steps { world.run(step) }
    for id, _ in world.sensors { world.check_lookup(id) }

    // Each reader finishes a delivery that's under way, and reads on after it.
    for seat in world.readers.keys() {
      for _ in 0..2 {
        world.collect_once(seat)
        while not world.readers[seat].step_instants.is_empty() { world.collect_once(seat) }
      }
    }
  }
}

test "every delivery is what the log says it should be" (steps: List<Step>) {
  compare_with_log(steps)
}

test "a long frame is delivered whole" {
  frame =
    List.filled_by(257, n => (Name.all[n % 5], if n == 200 { Level.warning } else { :normal }))
  compare_with_log(
    [:attach(:left, :everything, none, 3), :collect_once(:left), :publish_frame(frame)],
    names_per_step: 100,
  )
}

// Generated lists are mostly too short to overflow a queue in the middle of a picture.
test "every delivery is what the log says it should be, over a long run" (seed: u64) {
  var rng = random.new(seed)
  compare_with_log(List.filled_by(300, _ => random_step(edit rng)))
}

test "every delivery is what the log says it should be, over many pages" (seed: u64) {
  var rng = random.new(seed)
  steps = List.filled_by(200, _ => if rng.below(4) > 0 {
    random_step(edit rng)
  } else {
    first = Sensor { name: pick(edit rng, Name.all), number: u8(rng.below(60)) }
    Step.publish_run(first, pick(edit rng, [1, 2, 3, 4, 40]), pick(edit rng, Level.all))
  })

  compare_with_log(steps, names_per_step: 1 + rng.below(150))
}

const ages = [Age(-1), 0, 0, 0, 1, 3, 10]

fn random_step(edit rng: random.Rng) -> Step {
  seat = pick(edit rng, Seat.all)
  match rng.below(50) {
    0 => :unsubscribe(seat)
    1..=4 => :attach(seat, pick(edit rng, Branch.all), rng.choice(Branch.all), rng.below(4))
    5..=20 => :collect_once(seat)
    21 => :register(pick(edit rng, Name.all))
    22..=30 => :publish(pick(edit rng, Name.all), :normal)
    31..=39 => :publish(pick(edit rng, Name.all), pick(edit rng, Level.all))
    40 => :acknowledge_all(seat)
    41..=42 => :acknowledge_branch(seat, pick(edit rng, Branch.all), none)
    43..=44 => :acknowledge_branch(seat, pick(edit rng, Branch.all), pick(edit rng, ages))
    else => :acknowledge(seat, List.filled_by(1 + rng.below(2), _ => {
      (pick(edit rng, Name.all), pick(edit rng, ages))
    }))
  }
}

fn pick<T: Plain>(edit rng: random.Rng, choices: [T]) -> T { choices[rng.below(choices.size)] }
