// Checks that a console that reads 8 KB spectra holds their publisher up only briefly.

import clock { FineClock }
import cores
import tasks
import telemetry { Bus, Subscriber }

type Spectrum = [F64; 1024]

locked port Telemetry = Bus<Spectrum>

locked port Waits = Longest { set, get }

type Longest { nanos: Int = 0 }

fn Longest.set(edit self, nanos: Int) { @nanos = nanos }

fn Longest.get(self) -> Int { @nanos }

const name_count = 20_000
const round_count = 10
const longest_allowed = 10ms

// The gate runs scripts side by side, and a publisher that's interrupted waits too. So this keeps
// trying until two runs in a row are quick.
fn main() {
  var quick_count = 0
  for _ in 0..40 {
    wait = longest_wait()
    Console.print("the publisher's longest wait was {wait}")
    quick_count = if wait < longest_allowed { quick_count + 1 } else { 0 }
    if quick_count == 2 { return }
  }

  panic("reading holds the publisher up")
}

fn longest_wait() -> Duration {
  with Telemetry = Bus<Spectrum>.new(name_count), Waits = Longest {} {
    topics = List.filled_by(name_count, n => Telemetry.register("sat1/spectrum{n}"))
    for topic in topics { Telemetry.publish(topic, [0.0; 1024], :normal) }
    cores.each(2, thread => if thread == 0 { publish(topics) } else { read() })
    1us * (Waits.get() / 1000)
  }
}

// Each spectrum's first number is that of its round.
fn publish(topics: [telemetry.Topic]) {
  var longest = 0, spectrum: Spectrum = [0.0; 1024]
  for round in 1..=round_count {
    spectrum[0] = F64(round)
    for topic in topics {
      start = FineClock.nanos()
      Telemetry.publish(topic, spectrum, :normal)
      longest = max(longest, FineClock.nanos() - start)
    }
  }

  Telemetry.close()
  Waits.set(longest)
}

fn read() {
  var rounds = List.filled(name_count, 0.0)
  telemetry.with_subscription(Telemetry, [""], 8, (edit console) => {
    while console.receive(Telemetry) {
      show(edit rounds, console)
      _ = tasks.sleep(50ms)
    }
  })

  if rounds.any(round => round != F64(round_count)) { panic("a name's last value is missing") }
}

fn show(edit rounds: [F64], console: Subscriber<Spectrum>) {
  updates = match console.delivery() {
    :opening(updates) | :changes(updates) => updates
    :overflowed(overflow) => overflow.picture
  }

  for update in updates { rounds[update.topic_id] = update.value[0] }

  // The names take turns, so at any one instant only the first few are a round ahead.
  if not rounds.is_sorted_by(round => -round) or rounds[0] - rounds[name_count - 1] > 1.0 {
    panic("a delivery isn't of one instant")
  }
}
