// Checks that consoles that read 8 KB spectra hold their publisher up only briefly, wherever they
// run and whatever they're sent.

import clock { FineClock }
import cores
import tasks
import telemetry { Bus, Level, Subscriber, Topic }

type Spectrum = [F64; 1024]

locked port Telemetry = Bus<Spectrum>

locked port Waits = Longest { set, get }

type Longest { nanos: Int = 0 }

fn Longest.set(edit self, nanos: Int) { @nanos = nanos }

fn Longest.get(self) -> Int { @nanos }

const name_count = 20_000
const round_count = 10
const longest_allowed = 10ms

// Where the console runs. The runtime copies what goes in and out of the bus for an isolated call.
type Place = own_thread | beside_a_slow_display | isolated_call

// With alarms, every value is an alarm change. The queue has room for half a round of them.
table Traffic | alarm_capacity: Size {
  routine     | 8
  alarms      | name_count / 2
}

fn main() {
  for place in Place.all {
    for traffic in Traffic.all { check(place, traffic) }
  }
}

// The gate runs scripts side by side, and a publisher that's interrupted waits too. So this keeps
// trying until two runs in a row are quick.
fn check(place: Place, traffic: Traffic) {
  var quick_count = 0
  for _ in 0..40 {
    wait = longest_wait(place, traffic)
    Console.print("{place}, {traffic}: the publisher's longest wait was {wait}")
    quick_count = if wait < longest_allowed { quick_count + 1 } else { 0 }
    if quick_count == 2 { return }
  }

  panic("reading holds the publisher up")
}

fn longest_wait(place: Place, traffic: Traffic) -> Duration {
  with Telemetry = Bus<Spectrum>.new(name_count), Waits = Longest {} {
    topics = List.filled_by(name_count, n => Telemetry.register("sat1/spectrum{n}"))
    for topic in topics { Telemetry.publish(topic, [0.0; 1024], :normal) }
    cores.each(2, thread => {
      if thread == 0 { return publish(topics, traffic) }
      match place {
        :own_thread => read(traffic)
        :beside_a_slow_display => tasks.cancel_when(() => read(traffic), keep_redrawing)
        :isolated_call => tasks.isolated(() => read(traffic))
      }
    })

    1us * (Waits.get() / 1000)
  }
}

// Each spectrum's first number is that of its round.
fn publish(topics: [Topic], traffic: Traffic) {
  var longest = 0, spectrum: Spectrum = [0.0; 1024]
  for round in 1..=round_count {
    spectrum[0] = F64(round)
    level: Level = if traffic is :alarms and round % 2 == 1 { :warning } else { :normal }
    for topic in topics {
      start = FineClock.nanos()
      Telemetry.publish(topic, spectrum, level)
      longest = max(longest, FineClock.nanos() - start)
    }
  }

  Telemetry.close()
  Waits.set(longest)
}

fn keep_redrawing() {
  while tasks.sleep(0s) is :woke {
    start = Clock.monotonic()
    while Clock.monotonic() - start < 20ms {}
  }
}

fn read(traffic: Traffic) {
  var rounds = List.filled(name_count, 0.0)
  telemetry.with_subscription(Telemetry, [""], traffic.alarm_capacity, (edit console) => {
    while console.receive(Telemetry) {
      show(edit rounds, console)
      _ = tasks.sleep(50ms)
    }
  })

  if rounds.any(round => round != F64(round_count)) { panic("a name's last value is missing") }
}

fn show(edit rounds: [F64], console: Subscriber<Spectrum>) {
  updates = match console.delivery() {
    :opening(updates) | :changes(updates) => updates
    :overflowed(overflow) => overflow.picture
  }

  for update in updates { rounds[update.topic_id] = update.value[0] }

  // The names take turns, so at any one instant only the first few are a round ahead.
  if not rounds.is_sorted_by(round => -round) or rounds[0] - rounds[name_count - 1] > 1.0 {
    panic("a delivery isn't of one instant")
  }
}
