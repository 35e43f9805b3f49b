// What publishing and subscribing cost. These tests count work and bytes, so they give the same
// answer on any machine. test/stalled_consoles.stet times the built code.

import sim

const name_count = 4 * 64

// A bus with no lock, since a test allocates to follow each call of a port.
type Bench { bus: Bus<Int>, topics: List<Topic> }

type Seated { ticket: Ticket, tray: Tray<Int> }

// Every name has a value. Those of sat0 and sat1 alternate, so each page has some of both.
fn Bench.new() -> Bench {
  var bus = Bus<Int>.new(name_count)
  topics = List.filled_by(name_count, n => bus.register("sat{n % 2}/sensor{n}"))
  for topic in topics { bus.publish(topic, 0, :normal) }
  Bench { bus, topics }
}

fn Bench.open(edit self, take subscription: Subscription<Int>) -> Seated {
  var console = Seated { ticket: @bus.attach(subscription), tray: Tray.new(4) }
  @read(edit console)
  console
}

fn Bench.read(edit self, edit console: Seated) {
  while @bus.collect(console.ticket, edit console.tray) is :unfinished {}
}

// Publishes a value for every name, and returns how many of them had to visit the mailboxes.
fn Bench.flood(edit self, level: Level = :normal) -> Int {
  var visit_count = 0
  for topic in @topics {
    var values = copy @bus.values
    if not values.store_if_quiet(topic.id, 1, level) { visit_count += 1 }
    @bus.publish(topic, 1, level)
  }

  visit_count
}

test "only a page's first few values visit the mailboxes, however many consoles are behind" {
  var bench = Bench.new()
  var consoles = List.filled_by(each(1, 20), _ => bench.open(Subscription.new([""], 4)))
  for _ in 0..2 {
    expect bench.flood() == 4 * 3
    expect bench.flood() == 0
    for edit console in consoles { bench.read(edit console) }
  }
}

test "a console that keeps up costs publishers nothing outside its own branches" {
  var bench = Bench.new()
  _stalled = bench.open(Subscription.new([""], 4))
  var quick = bench.open(Subscription.new(["sat1/sensor1"], 4))
  _ = bench.flood()
  bench.read(edit quick)
  expect bench.flood() == 1
}

test "values that stay in alarm are quiet again, even beside a console that has overflowed" {
  var bench = Bench.new()
  _stalled = bench.open(Subscription.new([""], 4))
  expect bench.flood(:critical) == name_count
  _ = bench.flood(:critical)
  expect bench.flood(:critical) == 0
}

test "values are quiet again after a raise, though it's still waiting" {
  var bench = Bench.new()
  _stalled = bench.open(Subscription.new([""], 4))
  for level in [Level.critical, :normal, :normal] { _ = bench.flood(level) }
  expect bench.flood() == 0
}

test "a console that has left costs publishers one visit for each page" {
  var bench = Bench.new()
  console = bench.open(Subscription.new([""], 4))
  _ = bench.bus.detach(console.ticket)
  expect bench.flood() == 4
  expect bench.flood() == 0
}

test "publishing allocates nothing, however far behind the consoles are" {
  var bench = Bench.new()
  _stalled = ["", "sat0", "sat1"].map(branch => bench.open(Subscription.new([branch], 4)))
  frames = Level.all.map(level => bench.topics.map(topic => Sample { topic, value: 1, level }))
  allocated = sim.bytes_allocated(() => for n in 0..60 { bench.bus.publish_all(frames[n / 2 % 3]) })
  expect allocated == 0
}

test "raising and acknowledging allocate nothing, however many there are" {
  var bench = Bench.new()
  _stalled = bench.open(Subscription.new([""], 4))
  var console = bench.open(Subscription.new([""], 4))
  frames = Level.all.map(level => bench.topics.map(topic => Sample { topic, value: 1, level }))
  var list = bench.topics.map(topic => Acknowledgement { topic_id: topic.id, sequence: 0 })
  allocated = sim.bytes_allocated(
    () => for _ in 0..5 {
      for n in 0..12 { bench.bus.publish_all(frames[n % 3]) }
      bench.read(edit console)
      for edit acknowledgement in list { acknowledgement.sequence = bench.bus.values.last_sequence }
      bench.bus.acknowledge(console.ticket, true, list)
    }
  )

  expect allocated == 0 and bench.bus.values.last_sequence == (1 + 5 * 13) * name_count
}

test "acknowledging a branch takes no more memory for many raises than for none" {
  var bench = Bench.new()
  var console = bench.open(Subscription.new([""], 4))
  allocations = [Level.normal, :critical].map(level => {
    _ = bench.flood(level)
    bench.read(edit console)
    sim.bytes_allocated(() => _ = bench.bus.acknowledge_branch(console.ticket, true, "sat0", none))
  })

  expect allocations[0] == allocations[1]
  expect bench.bus.values.last_sequence == 3 * name_count + name_count / 2
}

test "catching up allocates nothing, even for many consoles that had stopped listening" {
  var bench = Bench.new()
  var consoles = List.filled_by(20, _ => bench.open(Subscription.new([""], 4)))
  _ = bench.flood()
  expect sim.bytes_allocated(() => for edit console in consoles { bench.read(edit console) }) == 0
  expect consoles.all(console => console.tray.latest.size == name_count)
}

// If the bus kept anything of a console that had left, one of its lists would soon have to grow.
test "the bus's memory stays fixed while consoles come and go" {
  var bench = Bench.new()
  is_publishing = each(false, true)
  var consoles = List.filled_by(3, _ => bench.open(Subscription.new([""], 4)))
  allocations = List.filled_by(300, n => {
    // Consoles leave from every seat in turn.
    _ = bench.bus.detach(consoles.remove(n % 3).ticket)
    if is_publishing { bench.bus.publish(bench.topics[n % name_count], 1, :normal) }

    var subscription: Subscription<Int>? = Subscription.new([""], 4)
    sim.bytes_allocated(() => consoles.push(bench.open(subscription.take() else panic("it's new"))))
  })

  // All that's allocated is the newcomer's own, and is the same each time.
  expect allocations.max() == allocations.min()
}
