# Reviews

## 2027-01-07, at 2f5236f

I tried the package from a program that imports it, in optimized builds on four cores:
- About 4,800 random runs against a model of my own, with 1 to 40,000 names, odd names, overlapping
  branches, alarm capacities from 0 to 100,000, frames, and both kinds of acknowledging.
- Real threads, with frames of 30,000 names while about 1,000 consoles came, went or crashed.
- A million names, a million branches, a name of 100,000 parts, five kinds of value, odd timeouts, a
  cancel during a delivery, and README.md's three examples.

No delivery was wrong, and no alarm change was lost. I found one bug, which is about time.

### Bug: adding names takes minutes once many consoles have subscribed

**Input.** Subscribe 1,000 consoles to a branch, and then register its 100,000 names. The project's
own tests use both sizes, and NOTES.md says that a branch needn't have any names yet.

```stet
import ground/telemetry { Bus }

locked port Telemetry = Bus<F64>

fn main() {
  with Telemetry = Bus<F64>.new(max_names: 100_000) {
    for _ in 0..1000 { _ = telemetry.subscribe(Telemetry, ["sat1"], 8) }
    for n in 0..100_000 { _ = Telemetry.register("sat1/sensor{n}") }
  }
}
```

**The right answer.** It should take seconds, as it does with the two loops swapped (7 s), which
ends with the same names and consoles. SPEC.md says that publishing must stay quick, and README.md's
list of what holds the lock for long doesn't have this.

**What it did.** It took 200 s. A `register` took 2 ms on average, and up to 17 ms. Ten times the
consoles take over 100 times as long, so a control room of 40 would hardly notice:

| Consoles that subscribed first | 10 | 40 | 100 | 300 | 1,000 |
|-|-:|-:|-:|-:|-:|
| Registering 10,000 names | 3 ms | 25 ms | 125 ms | 1.0 s | 17 s |

It stalls publishers too. Another thread tried to publish once a millisecond, under a name that
nobody watched. During 5,000 of those registers (8.6 s) it got 555 calls through, and waited up to
16 ms for one. With no consoles, its longest wait was 2 µs.

### Known gaps, for the owner to decide

README.md or NOTES.md names each of these, and each could hurt a user.

- **Acknowledging a branch goes by what was received, and not by what was shown.** If a console
  calls `receive` between the controller's click and `acknowledge_branch`, it clears, for every
  console, raises that nobody has seen. It also leaves a raise that came after the last `receive`,
  and just returns 0, which is the open question in NOTES.md. Should it take a sequence, as
  `acknowledge` does?
- **A huge number in place of "no limit" ends the whole program.** `Bus<F64>.new(1 << 32)`, which
  its type allows, ran out of memory, and so did one console that subscribed with an alarm capacity
  of `1 << 56`. Should one console's bad setting be refused, and leave the publishers and the other
  consoles running? 100 million names worked, and so did a capacity of a billion.
- **A console that used `subscribe` and then crashes keeps its mailbox for good.** Only
  `with_subscription` is tidied up after, so a display that's restarted again and again would use
  more and more memory. I read this in the code, and didn't measure it.

## 2027-01-08, at c596316

The code hasn't changed since the last review, so its bug and its gaps still stand. I looked where
it didn't, again from a program that imports the package, in optimized builds on four cores:
- About 1,200 consoles on 200,000 names that a limit on CPU time or memory stopped at a random
  point, while the others checked each delivery's instant and counted its alarm changes.
- One subscriber handed between threads and isolated calls through 2 million alarm changes, and
  deadlines that pass during a delivery.
- Consoles that poll, look names up or acknowledge during a flood, and two that share a thread.
- Values of 8 KB and 256 KB, two buses at once, a `shared port`, a bus with room for no names, and
  `stet release` of the importing program. I didn't try a real HTTP server.

No delivery was wrong, no alarm change was lost, and nothing hung. I found one small bug.

### Bug: `with_subscription` never unsubscribes if its body replaces the console

**Input.** No call changes a console's branches, so the body assigns it a new subscriber. That
compiles with no warning.

```stet
import ground/telemetry { Bus }

locked port Telemetry = Bus<F64>

fn main() {
  with Telemetry = Bus<F64>.new(max_names: 100_000) {
    for n in 0..100_000 { Telemetry.publish(Telemetry.register("sat1/sensor{n}"), 0.0, :normal) }
    for _ in 0..1000 {
      telemetry.with_subscription(Telemetry, ["sat1"], 64, (edit console) => {
        console = telemetry.subscribe(Telemetry, ["sat2"], 64)
      })
    }

    for n in 0..100_000 { Telemetry.publish(Telemetry.register("sat1/sensor{n}"), 0.0, :critical) }
  }
}
```

**The right answer.** No mailbox on sat1 should be left. README.md says that `with_subscription`
"subscribes while `body` runs", and rule 8 says that memory doesn't depend on how many consoles have
come and gone. NOTES.md excuses only a dropped subscriber that came from `subscribe`.

**What it did.** It kept the mailboxes, and reached 225 MB. The last loop took 1.1 s. With a body
that unsubscribes the old console by hand, those were 17 MB and 43 ms.

### Known gaps, for the owner to decide

README.md or NOTES.md names the behavior behind most of these, but not how much it can cost.

- **Consoles on a silent satellite slow down the other satellites' publishers.** I registered 10,000
  names, sat1's and sat2's in turn, and had one plotter keep up with sat1. A frame of sat1's 5,000
  routine values took 60 µs. Beside 40 consoles on sat2, which published nothing, it took 300 µs,
  and beside 1,000 it took 8.5 ms. Once each of them had one unread value, it took about 0.1 ms.
  Rule 7 covers only consoles that have fallen behind. Should it cover idle ones too?
- **A storm of alarms stalls publishers, even for consoles that have already overflowed.** A frame
  of 100,000 alarm changes took 2 ms with no consoles, 31 ms beside 40 stalled ones with room for 8,
  and 1.2 s beside 1,000. README.md says that an alarm change visits every mailbox, but SPEC.md says
  that an overflow is handled "without stalling publishers".
- **A large delivery waits for its thread's other tasks at every step.** I put a console on the same
  thread as a display that always has news, and computes for 300 ms after each delivery. An alarm
  change reached the console after 0.3 s if it came with 1,000 routine values, 4.2 s with 100,000
  and 41 s with a million. README.md advises "a thread or a plain task", as if either would do.
- **Large values hold the lock for long,** since a step is about 8,000 values of any size. With
  20,000 spectra of 8 KB and one console, a publisher's longest wait was 45 to 230 ms in three runs.
- **Labeling a picture is slow during a flood of large frames,** even for a console that keeps the
  answers. Calling `name_of` once for each of 100,000 names took 5 ms on a quiet bus, and 5 to 6 s
  beside a publisher of back-to-back frames of 100,000. With frames of 30,000 it took 0.9 s. Should
  there be a call that looks up many ids under one lock?
- **README.md's 78 bytes for a name depend on the order of registering.** A million names of five
  parts under 100 satellites took 82 bytes each when registered a satellite at a time, and 128 when
  the satellites took turns.
- **The crashed `subscribe` that the last review didn't measure** keeps about 210 KB on a branch of
  100,000 names, so 1,000 crashes took the process from 18 MB to 227 MB. Inside `with_subscription`,
  the same crashes left it at 21 MB.
