import sim

locked port Telemetry = Bus<Int>

with Telemetry = Bus<Int>.new(4)

test "a name is registered once, and its topic's id leads back to it" {
  battery = Telemetry.register("sat1/power/battery")
  wheel = Telemetry.register("sat1/wheel")
  expect (battery.id, wheel.id, Telemetry.register("sat1/power/battery").id) == (0, 1, 0)
  expect Telemetry.name_of(1) == "sat1/wheel" and Telemetry.name_of(2) is none
}

test "a name with an empty part is refused" {
  name = each("", "/a", "a/", "a//b")
  expect Telemetry.register(name) fails Problem.invalid_name(name)
  expect Telemetry.name_of(0) is none
}

test "a full bus refuses a new name, but still finds its old ones" {
  for name in ["a", "b", "c", "d"] { _ = Telemetry.register(name) }
  expect Telemetry.register("e") fails Problem.too_many_names(4)
  expect Telemetry.register("d").id == 3
}

test "an alarm change is a value whose level differs from the one before, or from normal" {
  var changes = List<Bool>()
  for level in [Level.warning, :warning, :critical, :normal, :normal] {
    publish("a", 0, level)
    console = subscribe(Telemetry, ["a"], 0)
    changes.push(console.delivery() is :opening([update]) and update.is_alarm_change())
  }

  expect changes == [true, false, true, true, false]
}

test "another bus's topic is refused, even if this bus has one with the same id" {
  var other = Bus<Int>.new(1)
  _ = Telemetry.register("a")
  expect Telemetry.publish(other.register("a"), 1, :normal) fails :wrong_bus
}

test "a problem says what was wrong" {
  expect "{Problem.invalid_name("a/")}" == `"a/" has an empty part, so it isn't a name`
  expect "{Problem.too_many_names(4)}" == "the bus already has its max_names of 4"
  expect "{Problem.wrong_bus}" == "the topic or subscriber belongs to another bus"
  expect "{Problem.closed}" == "the bus is closed"
  expect "{Problem.no_opening_picture}" == "the subscriber has yet to receive its opening picture"
  expect "{Problem.not_in_branches(7)}" == "no name in the subscriber's branches has the id 7"
  expect "{Problem.beyond_last_delivery(9)}"
    == "sequence 9 is beyond the subscriber's last delivery"
}

fn publish(name: Str, value: Int, level: Level = :normal) {
  Telemetry.publish(Telemetry.register(name), value, level)
}

fn shown(updates: [Update<Int>]) -> Text {
  updates.map(update => "{Telemetry.name_of(update.topic_id) else "?"}={update.value}").join(" ")
}

fn next(edit console: Subscriber<Int>, timeout: Duration = 0s) -> Text {
  if not console.receive(Telemetry, timeout) { return "closed" }
  match console.delivery() {
    :opening(picture) => "opening {shown(picture)}"
    :changes(changes) => "changes {shown(changes)}"
    :overflowed(Overflow { alarms, lost_alarms, picture }) => {
      "alarms {shown(alarms)}, lost {lost_alarms}, picture {shown(picture)}"
    }
  }
}

test "the opening picture has the current value of each name in the branches, once" {
  publish("sat1/battery", 1, :critical)
  publish("sat2/battery", 2)
  publish("sat1/battery", 3)
  publish("sat1/wheel", 4)
  _ = Telemetry.register("sat1/unheard")

  var console = subscribe(Telemetry, ["sat1", "sat1/wheel"], 4)
  expect next(edit console) == "opening sat1/battery=3 sat1/wheel=4"
}

fn bus_with_short_steps(max_names: Size) -> Bus<Int> {
  var bus = Bus<Int>.new(max_names)
  bus.names_per_step = 256
  bus
}

test "a picture of many names is taken in several steps, and misses none" {
  with Telemetry = bus_with_short_steps(1000) {
    for n in 0..1000 { publish("sensor/{n}", n) }
    var console = subscribe(Telemetry, [""], 0)
    expect Telemetry.collect.calls.size == 6
    expect console.delivery() is :opening(picture)
      and picture.map(update => update.value) == List.filled_by(1000, n => n)
  }
}

test "a branch with an empty part is refused, since it could never match" {
  expect subscribe(Telemetry, ["sat1", "sat2/"], 4) fails Problem.invalid_name("sat2/")
}

test "the stream starts where the opening picture was taken, however late that's read" {
  publish("sat1/battery", 1)
  var console = subscribe(Telemetry, ["sat1"], 4)
  publish("sat1/battery", 2, :critical)
  publish("sat1/battery", 3)
  publish("sat1/new", 4)
  publish("sat2/new", 5, :critical)

  expect next(edit console) == "opening sat1/battery=1"
  expect next(edit console) == "changes sat1/battery=2 sat1/battery=3 sat1/new=4"
  expect next(edit console) == "changes "
}

test "a slow console gets merged values, while a quick one gets them all" {
  var quick = subscribe(Telemetry, [""], 4), slow = subscribe(Telemetry, [""], 4)
  expect next(edit quick) == "opening " and next(edit slow) == "opening "
  for value in 1..=3 {
    publish("wheel", value)
    expect next(edit quick) == "changes wheel={value}"
  }

  expect next(edit slow) == "changes wheel=3"
}

test "a console whose queue overflows is told so and given a fresh picture, and no other is" {
  publish("quiet", 0)
  var small = subscribe(Telemetry, [""], 2), large = subscribe(Telemetry, [""], 3)
  expect next(edit small) == "opening quiet=0" and next(edit large) == "opening quiet=0"
  publish("heater", 1, :warning)
  publish("heater", 2, :critical)
  publish("heater", 3, :normal)
  publish("heater", 4, :normal)

  expect next(edit large) == "changes heater=1 heater=2 heater=3 heater=4"
  expect next(edit small) == "alarms heater=1 heater=2, lost 1, picture quiet=0 heater=4"

  publish("heater", 5, :warning)
  expect next(edit small) == "changes heater=5"
}

test "a subscriber that leaves gives up its mailbox, and the others carry on" {
  first = subscribe(Telemetry, [""], 4)
  var second = subscribe(Telemetry, [""], 4)
  ticket = first.ticket
  first.unsubscribe(Telemetry)
  expect Telemetry.detach(ticket) fails :wrong_bus

  publish("wheel", 1)
  expect next(edit second) == "opening " and next(edit second) == "changes wheel=1"
}

test "a subscriber can't read from another bus" {
  var console = subscribe(Telemetry, [""], 4)
  _ = next(edit console)
  with Telemetry = Bus<Int>.new(4) {
    _other = subscribe(Telemetry, [""], 4)
    expect next(edit console) fails Problem.wrong_bus
  }
}

test "a subscriber's first receive refuses another bus too, and keeps the opening picture" {
  publish("heater", 1, :critical)
  var console = subscribe(Telemetry, [""], 4)
  with Telemetry = Bus<Int>.new(4) {
    publish("wheel", 2)
    expect next(edit console) fails Problem.wrong_bus
  }

  expect next(edit console) == "opening heater=1"
}

test "a subscriber's first receive stops if it's canceled, and keeps the opening picture" {
  publish("heater", 1, :critical)
  var console = subscribe(Telemetry, [""], 4)
  _ = tasks.within(1s, () => {
    _ = tasks.sleep(2s)
    expect next(edit console) fails tasks.CancelReason.timed_out
  })

  expect next(edit console) == "opening heater=1"
}

test "a receive that's misdirected or canceled always fails, and the stream goes on after it" {
  timeout = each(0s, 1s, forever)
  stream = ["opening heater=1", "changes heater=2", "closed", "closed"]
  publish("heater", 1)
  var console = subscribe(Telemetry, [""], 4)
  publish("heater", 2, :critical)
  Telemetry.close()

  (mishap_at, is_canceled) = (each(0..stream.size), each(false, true))
  for at, delivery in stream {
    if at == mishap_at and is_canceled {
      _ = tasks.within(1s, () => {
        _ = tasks.sleep(2s)
        expect next(edit console, timeout) fails tasks.CancelReason.timed_out
      })
    } else if at == mishap_at {
      with Telemetry = Bus<Int>.new(4) {
        _same_seat = subscribe(Telemetry, [""], 4)
        expect next(edit console, timeout) fails Problem.wrong_bus
      }
    }

    expect next(edit console, timeout) == delivery
  }
}

// Returns a console that has read its opening picture.
fn opened(branch: Str) -> Subscriber<Int> {
  var console = subscribe(Telemetry, [branch], 4)
  _ = next(edit console)
  console
}

test "a waiting console is woken by its own branch, and by no other" {
  sim.set_max_delay(0ms)
  var console = opened("sat1")
  start = Clock.monotonic()
  (delivery, _) = tasks.all(
    () => next(edit console, forever),
    () => for name in ["sat2/wheel", "sat1/wheel"] {
      _ = tasks.sleep(1s)
      publish(name, 1)
    },
  )

  expect delivery == "changes sat1/wheel=1" and Clock.monotonic() - start == 2s
  expect Telemetry.is_ready_or_wake.calls.size == 2
}

test "a wait that times out delivers no changes" {
  sim.set_max_delay(0ms)
  var console = opened("")
  start = Clock.monotonic()
  expect next(edit console, 5s) == "changes " and Clock.monotonic() - start == 5s
}

test "a canceled console stops, whether or not it had to wait, and loses nothing" {
  var console = opened("")
  _ = tasks.within(1s, () => {
    expect next(edit console, forever) fails tasks.CancelReason.timed_out
    publish("heater", 1, :critical)
    expect next(edit console, forever) fails tasks.CancelReason.timed_out
  })

  expect next(edit console) == "changes heater=1"
}

test "closing ends publishing, and each console ends once it has read everything" {
  var console = opened("")
  publish("heater", 1, :critical)
  Telemetry.close()
  expect publish("heater", 2) fails Problem.closed
  expect Telemetry.publish_all([
    Sample { topic: Telemetry.register("heater"), value: 2 },
  ]) fails :closed
  expect next(edit console, forever) == "changes heater=1"
  expect next(edit console, forever) == "closed" and next(edit console) == "closed"

  var latecomer = subscribe(Telemetry, [""], 4)
  expect next(edit latecomer) == "opening heater=1" and next(edit latecomer) == "closed"
}

test "an overflow is still reported after the bus has closed" {
  var console = subscribe(Telemetry, [""], 0)
  publish("heater", 1, :critical)
  Telemetry.close()
  expect next(edit console) == "opening "
  expect next(edit console) == "alarms , lost 1, picture heater=1"
  expect next(edit console) == "closed"
}

test "closing wakes a waiting console" {
  var console = opened("")
  (delivery, _) = tasks.all(
    () => next(edit console, forever),
    () => {
      _ = tasks.sleep(1s)
      Telemetry.close()
    },
  )

  expect delivery == "closed"
}

test "a frame's values are published in order, with each of its alarm changes" {
  var console = opened("")
  (heater, wheel) = (Telemetry.register("heater"), Telemetry.register("wheel"))
  Telemetry.publish_all([
    Sample { topic: wheel, value: 1 },
    Sample { topic: heater, value: 2, level: :critical },
    Sample { topic: heater, value: 3 },
    Sample { topic: wheel, value: 4 },
  ])

  expect next(edit console) == "changes heater=2 heater=3 wheel=4"
}

test "a frame wakes a waiting console" {
  var console = opened("")
  (delivery, _) = tasks.all(
    () => next(edit console, forever),
    () => {
      _ = tasks.sleep(1s)
      Telemetry.publish_all([Sample { topic: Telemetry.register("wheel"), value: 1 }])
    },
  )

  expect delivery == "changes wheel=1"
}

test "a frame that's refused publishes nothing" {
  var console = opened(""), other = Bus<Int>.new(1)
  frame = [Telemetry.register("a"), other.register("a")].map(topic => Sample { topic, value: 1 })
  expect Telemetry.publish_all(frame) fails :wrong_bus
  expect next(edit console) == "changes "
}

data ScreenBroke {}

test "with_subscription unsubscribes, whether its body returns or fails" {
  expect with_subscription(Telemetry, [""], 4, (edit console) => next(edit console)) == "opening "
  expect Telemetry.detach.calls.size == 1

  expect with_subscription(Telemetry, [""], 4, _ => { fail ScreenBroke {} }) fails ScreenBroke {}
  expect Telemetry.detach.calls.size == 2
}

// Whether the bus has no mailbox in its first few seats, which are the ones that it fills first.
fn has_free_seats(count: Size) -> Bool {
  List.filled_by(count, _ => subscribe(Telemetry, [""], 0).ticket.seat)
    == List.filled_by(count, n => n)
}

fn change_branches(is_failing: Bool, is_tidy: Bool) {
  with_subscription(Telemetry, ["sat1"], 4, (edit console) => {
    first = replace(edit console, subscribe(Telemetry, ["sat2"], 4))
    if is_tidy { first.unsubscribe(Telemetry) }
    if is_failing { fail ScreenBroke {} }
  })
}

test "with_subscription frees its mailbox, even if its body replaces the console" {
  publish("sat1/wheel", 1)
  (is_failing, is_tidy) = (each(false, true), each(false, true))
  for _ in 0..10 {
    var has_failed = false
    change_branches(is_failing, is_tidy) catch ScreenBroke(_) { has_failed = true }
    expect has_failed == is_failing
  }

  expect has_free_seats(20)
}

// What a scoped subscription's body does with its console, and with spares that outlast the scope.
type Move =
  | replace_console
  | swap_with_spare(u8)
  | unsubscribe_spare(u8)
  | drop_spare(u8)
  // Opens another scope, which may trade consoles with this one.
  | nest(Bool)

// is_open has every subscription that there has been, and whether it should still have a mailbox.
type Desk { spares: List<Subscriber<Int>> = [], is_open: Map<Ticket, Bool> = Map() }

fn Desk.scope(edit self, moves: [Move], is_failing: Bool) {
  with_subscription(Telemetry, [""], 4, (edit console) => {
    given = console.ticket
    for move in moves { @make(move, edit console) }
    for ticket in [given, console.ticket] { @is_open[ticket] = false }
    if is_failing { fail ScreenBroke {} }
  })
}

fn Desk.make(edit self, move: Move, edit console: Subscriber<Int>) {
  match move {
    :replace_console => {
      @spares.push(replace(edit console, subscribe(Telemetry, [""], 4)))
      @is_open[console.ticket] = true
    }
    :swap_with_spare(n) => if not @spares.is_empty() {
      swap(edit console, edit @spares[n % @spares.size])
    }
    :unsubscribe_spare(n) => if not @spares.is_empty() {
      spare = @spares.remove(n % @spares.size)
      @is_open[spare.ticket] = false
      spare.unsubscribe(Telemetry)
    }
    :drop_spare(n) => if not @spares.is_empty() { _ = @spares.remove(n % @spares.size) }
    :nest(is_trading) => with_subscription(Telemetry, [""], 4, (edit inner) => {
      @is_open[inner.ticket] = false
      if is_trading { swap(edit inner, edit console) }
      @is_open[inner.ticket] = false
    })
  }
}

test "a scope ends the subscription that it gave and the one that it holds, and no other" (
  scopes: List<(List<Move>, Bool)>,
) {
  var desk = Desk {}
  for (moves, is_failing) in scopes {
    var has_failed = false
    desk.scope(moves, is_failing) catch ScreenBroke(_) { has_failed = true }
    expect has_failed == is_failing
    for ticket, is_open in desk.is_open { expect Telemetry.has_subscriber(ticket) == is_open }
  }
}

test "a scope frees its own mailbox, even if it's left holding another bus's console" {
  var other: Subscriber<Int>? = none
  with Telemetry = Bus<Int>.new(4) { other = subscribe(Telemetry, [""], 4) }
  expect with_subscription(Telemetry, [""], 4, (edit console) => {
    console = other.take() else panic("the body runs once")
  }) fails Problem.wrong_bus

  expect has_free_seats(1)
}

shared port Handover = Shelf { put, collect }

type Shelf { console: Subscriber<Int>? = none }

fn Shelf.put(edit self, take console: Subscriber<Int>) { @console = console }

fn Shelf.collect(edit self) -> Subscriber<Int>? { @console.take() }

test "a task that waits on a scope's console is told when the scope ends" with Handover = Shelf {} {
  sim.set_max_delay(0ms)
  start = Clock.monotonic()
  _ = tasks.all(
    () => with_subscription(Telemetry, [""], 4, (edit console) => {
      _ = next(edit console)
      Handover.put(replace(edit console, subscribe(Telemetry, [""], 4)))
      _ = tasks.sleep(2s)
    }),
    () => {
      _ = tasks.sleep(1s)
      var console = Handover.collect() else panic("it has been handed over")
      expect next(edit console, 1m) fails Problem.wrong_bus
      console.unsubscribe(Telemetry)
    },
  )

  expect Clock.monotonic() - start == 2s
}

test "a console that keeps crashing and being restarted leaves no mailboxes behind" {
  sim.allow_panics(3)
  for _ in 0..3 {
    tasks.isolated(() => with_subscription(Telemetry, [""], 4, _ => {
      panic("the screen broke")
    })) catch tasks.StopReport(_) {}
  }

  expect subscribe(Telemetry, [""], 4).ticket.seat == 0
}

type Ending = returning | failing | canceled | panicking | panicking_in_a_subtask
type Endings = List<Ending> where it.size <= 12

// Subscribes in a unit of work, and publishes its seat in two alarm changes before it ends.
fn visit(ending: Ending) {
  tasks.isolated(() => tasks.limit_waits(1m, () => {
    with_subscription(Telemetry, ["screen"], 4, (edit console) => {
      publish("seat", console.ticket.seat, :critical)
      publish("seat", console.ticket.seat, :normal)
      _ = tasks.sleep(1s)
      expect next(edit console) == "opening " and next(edit console) == "changes "
      match ending {
        :returning => {}
        :failing => fail ScreenBroke {}
        :canceled => _ = next(edit console, forever)
        :panicking => panic("the screen broke")
        :panicking_in_a_subtask => tasks.each_index(2, _ => panic("the screen broke"))
      }
    })
  })) catch _ {}
}

test "however consoles end, they give up their seats, and no other console does" (
  endings: Endings,
) {
  sim.allow_panics(endings.count(ending => ending is :panicking | :panicking_in_a_subtask))
  var by_hand = opened("seat")

  // This one outlasts the others, which come two at a time.
  tasks.isolated(() => with_subscription(Telemetry, ["seat"], 24, (edit console) => {
    _ = next(edit console)
    _ = tasks.map(endings, max_tasks: 2, ending => visit(ending))
    expect console.receive(Telemetry, 0s)
    :changes(seats) = console.delivery() else panic("the queue has room for them all")
    expect seats.size == 2 * endings.size
    expect seats.all(seat => seat.value < 4)
  }))

  expect by_hand.receive(Telemetry, 0s)
}

test "publishing goes on during a picture, and what comes after its instant is in the stream" {
  sim.set_max_delay(0ms)
  with Telemetry = bus_with_short_steps(1000) {
    for n in 0..1000 { publish("sensor/{n}", 0) }
    var console = subscribe(Telemetry, [""], 0)
    _ = next(edit console)
    publish("sensor/500", 1, :critical)
    start = Clock.monotonic()
    _ = tasks.all(
      () => console.receive(Telemetry),
      () => {
        _ = tasks.sleep(pause_between_steps)
        expect Telemetry.collect.calls.last()?.result == Collected.unfinished
        for name in ["sensor/0", "sensor/999"] { publish(name, 2) }
      },
    )

    expect console.delivery() is :overflowed(Overflow { picture, .. })
      and picture.size == 1000
      and shown(picture.filter(update => update.value > 0)) == "sensor/500=1"

    // The reader really slept between its steps, which a yield wouldn't do.
    expect Clock.monotonic() > start
    expect next(edit console) == "changes sensor/0=2 sensor/999=2"
  }
}

test "a picture pauses for publishers after each step, even once its console's deadline has passed" {
  sim.set_max_delay(0ms)
  with Telemetry = bus_with_short_steps(2000) {
    for n in 0..2000 { publish("sensor/{n}", 0) }
    var console = subscribe(Telemetry, [""], 0)
    _ = next(edit console)
    publish("sensor/500", 1, :critical)

    is_opening = each(false, true)
    steps_before = Telemetry.collect.calls.size
    start = Clock.monotonic()
    _ = tasks.within(each(1s, 2ms), () => {
      if is_opening { console = subscribe(Telemetry, [""], 0) } else { _ = next(edit console) }
    })

    // A simulated sleep lasts at least a millisecond.
    pause_count = Telemetry.collect.calls.size - steps_before - 1
    expect pause_count > 5
    expect Clock.monotonic() - start >= 1ms * pause_count
  }
}

test "a name that's added after subscribing is delivered, even if a later one had a value first" {
  var console = opened("sat1")
  _ = Telemetry.register("sat1/wheel")
  publish("sat2/wheel", 1)
  publish("sat1/wheel", 2)
  expect next(edit console) == "changes sat1/wheel=2"
}

test "a console that's far behind gets a name that's added beside those it hasn't read" {
  var console = opened("")
  for name in ["a", "b", "c"] { publish(name, 1) }
  publish("d", 2)
  expect next(edit console) == "changes a=1 b=1 c=1 d=2"
  publish("b", 3)
  expect next(edit console) == "changes b=3"
}

test "a console that's behind gets just what changed, while a plotter reads the names beside it" {
  for name in ["slow/heater", "slow/valve"] { publish(name, 0) }
  var display = opened("slow"), plotter = opened("wheel")
  for round in 1..=2 {
    publish("slow/heater", round)
    for value in 1..=3 {
      publish("wheel", value)
      expect next(edit plotter) == "changes wheel={value}"
    }

    expect next(edit display) == "changes slow/heater={round}"
  }
}

test "a subscriber that takes another's place gets nothing from the other's branches" {
  publish("sat1/wheel", 1)
  publish("sat2/wheel", 2)
  opened("sat1").unsubscribe(Telemetry)
  var console = opened("sat3")
  publish("sat1/wheel", 3, :critical)
  publish("sat3/wheel", 4, :critical)
  expect next(edit console) == "changes sat3/wheel=4"
}

test "a console in an isolated call doesn't carry its last delivery through each step" {
  publish("heater", 1)
  tasks.isolated(() => {
    var console = opened("")
    publish("heater", 2, :critical)
    expect next(edit console) == "changes heater=2"
  })

  expect Telemetry.collect.calls.all(call => call.args.tray.latest.is_empty())
}

// Draws for 2 ms after each delivery, and by then there's news again, as there is in a flood from
// another thread. Returns how many it drew before it was canceled, or else 500.
fn plot_flood(timeout: Duration) -> Int {
  var console = opened("wheel")
  for count in 0..500 {
    publish("wheel", count)
    _ = next(edit console, timeout) catch tasks.CancelReason(_) { return count }
    sim.block_core(2ms)
  }

  500
}

test "a console that always has news lets the other consoles on its thread read" {
  sim.set_max_delay(0ms)
  timeout = each(forever, 1s, 0s)
  var display = opened("heater")
  start = Clock.monotonic()
  ((delivery, delay), _) = tasks.all(
    () => (next(edit display, forever), Clock.monotonic() - start),
    () => {
      _ = tasks.sleep(1ms)
      publish("heater", 1, :critical)
      _ = plot_flood(timeout)
    },
  )

  expect delivery == "changes heater=1"
  expect delay < 20ms
}

test "a console that always has news can be canceled by another task on its thread" {
  sim.set_max_delay(0ms)
  timeout = each(forever, 1s, 0s)
  (_, drawn_count) = tasks.race(() => tasks.sleep(10ms), () => plot_flood(timeout))
  expect drawn_count < 20
}

// A display on sat2 that always has news, and computes for a while after each delivery.
fn keep_redrawing(time: Duration) {
  var display = opened("sat2")
  loop {
    publish("sat2/clock", 0)
    _ = display.receive(Telemetry) catch tasks.CancelReason(_) { return }
    sim.block_core(time)
  }
}

test "an alarm that comes with many routine values waits through only a few redraws" {
  sim.set_max_delay(0ms)
  with Telemetry = bus_with_short_steps(5001) {
    var console = opened("sat1")
    for n in 0..5000 { publish("sat1/{n}", n) }
    publish("sat1/0", -1, :critical)
    start = Clock.monotonic()
    delay = tasks.cancel_when(
      () => {
        _ = console.receive(Telemetry)
        Clock.monotonic() - start
      },
      () => keep_redrawing(300ms) catch _ { panic("the display's calls are valid") },
    )

    expect console.delivery() is :changes(changes) and changes.size == 5000
    expect delay < 3s
  }
}

type DeliveryKind = opening | changes | overflowed
type NameTotal = Int where 1 <= it <= 5000
type RedrawMs = Int where 20 <= it <= 20_000

// Returns a console on sat1 whose next delivery is of this kind, or none if that's its opening.
fn behind_by(name_count: Size, kind: DeliveryKind) -> Subscriber<Int>? {
  console = if kind is :opening { none } else { opened("sat1") }
  for n in 0..name_count { publish("sat1/{n}", n) }
  if kind is :overflowed {
    for n in 0..5 {
      publish("sat1/0", n, if n % 2 == 0 { :critical } else { :normal })
    }
  }

  console
}

// Takes that delivery, and returns how many names it has.
fn catch_up(take behind: Subscriber<Int>?) -> Int {
  var console = take behind else subscribe(Telemetry, ["sat1"], 4)
  expect console.receive(Telemetry)
  match console.delivery() {
    :opening(updates) | :changes(updates) => updates.size
    :overflowed(overflow) => overflow.picture.size
  }
}

test "any delivery waits through only a few redraws, however slow they are" (
  kind: DeliveryKind,
  name_count: NameTotal,
  redraw_ms: RedrawMs,
) {
  sim.set_max_delay(0ms)
  redraw_time = Duration.from_ms(redraw_ms)
  with Telemetry = bus_with_short_steps(name_count + 1) {
    var console = behind_by(name_count, kind)
    start = Clock.monotonic()
    tasks.cancel_when(
      () => {
        expect catch_up(console.take()) == name_count
        expect Clock.monotonic() - start <= redraw_time * 5
      },
      () => keep_redrawing(redraw_time) catch _ { panic("the display's calls are valid") },
    )
  }
}

test "a thread's quick tasks run throughout any delivery, even after one slow turn" {
  sim.set_max_delay(0ms)
  (kind, first_turn) = (each(DeliveryKind.all), each(0ms, 3ms))
  with Telemetry = bus_with_short_steps(10_000) {
    var console = behind_by(10_000, kind)
    tasks.cancel_when(
      () => expect catch_up(console.take()) == 10_000,
      () => {
        _ = tasks.sleep(1ms)
        sim.block_core(first_turn)
        while tasks.sleep(1ms) is :woke { _ = Telemetry.name_of(0) }
      },
    )

    // There are at least 40 steps, and a simulated sleep lasts a millisecond.
    expect Telemetry.name_of.calls.size >= if first_turn == 0ms { 38 } else { 10 }
  }
}
