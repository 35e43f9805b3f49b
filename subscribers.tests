// Compares the bus with a plain version that keeps every value ever published, and works out each
// delivery from that log. It's written from SPEC.md, and shares no logic with the package.

import random

locked port Modeled = Bus<Int>

table Name  | spelling: Str {
  sat       | "sat"
  battery   | "sat/power/battery"
  panel     | "sat/power/panel"
  lookalike | "sat/powered"
  ground    | "ground"
}

table Branch | spelling: Str     | members: [Name] {
  everything | ""                | [:sat, :battery, :panel, :lookalike, :ground]
  sat        | "sat"             | [:sat, :battery, :panel, :lookalike]
  power      | "sat/power"       | [:battery, :panel]
  panel      | "sat/power/panel" | [:panel]
  ground     | "ground"          | [:ground]
}

// An entry's value and sequence are both its position in the log, counting from 1.
data Entry { name: Name, value: Int, level: Level, previous_level: Level }

type Seen = opening(List<Entry>) | changes(List<Entry>) | overflowed(List<Entry>, Int, List<Entry>)
type PlainReader { branches: List<Branch>, alarm_capacity: Size, read_count: Size? = none }

fn latest_of_each(entries: [Entry]) -> List<Entry> {
  entries.filter(entry => not entries.any(e => e.name == entry.name and e.value > entry.value))
}

fn PlainReader.watched(self, entries: [Entry]) -> List<Entry> {
  entries.filter(entry => @branches.any(branch => branch.members.has(entry.name)))
}

fn PlainReader.receive(edit self, log: [Entry]) -> Seen {
  picture = latest_of_each(@watched(log))
  read_count = replace(edit @read_count, log.size) else return :opening(picture)
  unread = @watched(log[read_count..])
  alarms = unread.filter(entry => entry.level != entry.previous_level)
  if alarms.size > @alarm_capacity {
    return :overflowed(copy alarms[..@alarm_capacity], alarms.size - @alarm_capacity, picture)
  }

  :changes(alarms + latest_of_each(unread).filter(entry => not alarms.has(entry)))
}

fn as_entries(received: [Update<Int>]) -> List<Entry> {
  received.map(update => {
    expect update.sequence == update.value
    spelling = Modeled.name_of(update.topic_id)
    name = Name.all.first_where(name => spelling == name.spelling) else panic("an unknown name")
    Entry { name, value: update.value, level: update.level, previous_level: update.previous_level }
  })
}

// Names come in no set order in a picture, or after the alarm changes, so those parts are sorted.
fn as_seen(delivery: Delivery<Int>) -> Seen {
  match delivery {
    :opening(picture) => :opening(in_log_order(picture))
    :changes(changes) => {
      alarm_count = changes.count(update => update.level != update.previous_level)
      :changes(as_entries(changes[..alarm_count]) + in_log_order(changes[alarm_count..]))
    }
    :overflowed(Overflow { alarms, lost_alarms, picture }) => {
      :overflowed(as_entries(alarms), lost_alarms, in_log_order(picture))
    }
  }
}

fn in_log_order(received: [Update<Int>]) -> List<Entry> {
  as_entries(received).sorted_by(entry => entry.value)
}

type AlarmCapacity = Int where 0 <= it <= 3
type Seat = left | right

// `collect_once` locks the bus once for a reader, so other steps can come in the middle of a
// picture.
type Step =
  | register(Name)
  | publish(Name, Level)
  | publish_frame(List<(Name, Level)>)
  | attach(Seat, Branch, Branch?, AlarmCapacity)
  | collect_once(Seat)
  | unsubscribe(Seat)

type Reader { real: Subscriber<Int>, plain: PlainReader }
type World { log: List<Entry> = [], readers: Map<Seat, Reader> = Map() }

fn World.log_sample(edit self, name: Name, level: Level) -> Sample<Int> {
  value = @log.size + 1
  previous_level = @log.last_where(entry => entry.name == name)?.level else :normal
  @log.push(Entry { name, value, level, previous_level })
  Sample { topic: Modeled.register(name.spelling), value, level }
}

fn World.run(edit self, step: Step) {
  match step {
    :register(name) => _ = Modeled.register(name.spelling)
    :publish(name, level) => {
      sample = @log_sample(name, level)
      Modeled.publish(sample.topic, sample.value, level)
    }
    :publish_frame(frame) =>
      Modeled.publish_all(frame.map(((name, level)) => @log_sample(name, level)))
    :attach(seat, first, second, alarm_capacity) => if not @readers.has(seat) {
      branches: List<Branch> = [first, second else first]
      real = attach(Modeled, branches.map(branch => branch.spelling), alarm_capacity)
      @readers[seat] = Reader { real, plain: PlainReader { branches, alarm_capacity } }
    }
    :collect_once(seat) => if edit @readers.get(seat) is some(reader) {
      if reader.real.collect_once(Modeled) is :traded {
        expect as_seen(reader.real.delivery()) == reader.plain.receive(@log)
      }
    }
    :unsubscribe(seat) => if @readers.swap_remove(seat) is some(reader) {
      (take reader.real).unsubscribe(Modeled)
    }
  }
}

fn compare_with_log(steps: [Step]) {
  var bus = Bus<Int>.new(Name.all.size), world = World {}
  bus.names_per_step = 2
  with Modeled = bus {
    for step in steps { world.run(step) }

    // This is enough to finish a picture that's under way, and to read on after it.
    for _ in 0..Name.all.size {
      for seat in Seat.all { world.run(:collect_once(seat)) }
    }
  }
}

test "every delivery is what the log says it should be" (steps: List<Step>) {
  compare_with_log(steps)
}

test "a frame that's longer than a batch is delivered whole" {
  frame = List.filled_by(
    2 * batch_size + 1,
    n => (Name.all[n % 5], if n == 200 { Level.warning } else { :normal }),
  )
  compare_with_log([
    :attach(:left, :everything, none, 3),
    :collect_once(:left),
    :publish_frame(frame),
  ])
}

// Generated lists are mostly too short to overflow a queue in the middle of a picture.
test "every delivery is what the log says it should be, over a long run" (seed: u64) {
  var rng = random.new(seed)
  compare_with_log(List.filled_by(300, _ => random_step(edit rng)))
}

fn random_step(edit rng: random.Rng) -> Step {
  seat = pick(edit rng, Seat.all)
  match rng.below(40) {
    0 => :unsubscribe(seat)
    1..=4 => :attach(seat, pick(edit rng, Branch.all), rng.choice(Branch.all), rng.below(4))
    5..=20 => :collect_once(seat)
    21..=30 => :publish(pick(edit rng, Name.all), :normal)
    else => :publish(pick(edit rng, Name.all), pick(edit rng, Level.all))
  }
}

fn pick<T: Plain>(edit rng: random.Rng, choices: [T]) -> T { choices[rng.below(choices.size)] }
