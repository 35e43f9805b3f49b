# Reviews

## 2027-01-07, at 2f5236f

I tried the package from a program that imports it, in optimized builds on four cores:
- About 4,800 random runs against a model of my own, with 1 to 40,000 names, odd names, overlapping
  branches, alarm capacities from 0 to 100,000, frames, and both kinds of acknowledging.
- Real threads, with frames of 30,000 names while about 1,000 consoles came, went or crashed.
- A million names, a million branches, a name of 100,000 parts, five kinds of value, odd timeouts, a
  cancel during a delivery, and README.md's three examples.

No delivery was wrong, and no alarm change was lost. I found one bug, which is about time.

### Bug: adding names takes minutes once many consoles have subscribed

**Input.** Subscribe 1,000 consoles to a branch, and then register its 100,000 names. The project's
own tests use both sizes, and NOTES.md says that a branch needn't have any names yet.

```stet
import ground/telemetry { Bus }

locked port Telemetry = Bus<F64>

fn main() {
  with Telemetry = Bus<F64>.new(max_names: 100_000) {
    for _ in 0..1000 { _ = telemetry.subscribe(Telemetry, ["sat1"], 8) }
    for n in 0..100_000 { _ = Telemetry.register("sat1/sensor{n}") }
  }
}
```

**The right answer.** It should take seconds, as it does with the two loops swapped (7 s), which
ends with the same names and consoles. SPEC.md says that publishing must stay quick, and README.md's
list of what holds the lock for long doesn't have this.

**What it did.** It took 200 s. A `register` took 2 ms on average, and up to 17 ms. Ten times the
consoles take over 100 times as long, so a control room of 40 would hardly notice:

| Consoles that subscribed first | 10 | 40 | 100 | 300 | 1,000 |
|-|-:|-:|-:|-:|-:|
| Registering 10,000 names | 3 ms | 25 ms | 125 ms | 1.0 s | 17 s |

It stalls publishers too. Another thread tried to publish once a millisecond, under a name that
nobody watched. During 5,000 of those registers (8.6 s) it got 555 calls through, and waited up to
16 ms for one. With no consoles, its longest wait was 2 µs.

### Known gaps, for the owner to decide

README.md or NOTES.md names each of these, and each could hurt a user.

- **Acknowledging a branch goes by what was received, and not by what was shown.** If a console
  calls `receive` between the controller's click and `acknowledge_branch`, it clears, for every
  console, raises that nobody has seen. It also leaves a raise that came after the last `receive`,
  and just returns 0, which is the open question in NOTES.md. Should it take a sequence, as
  `acknowledge` does?
- **A huge number in place of "no limit" ends the whole program.** `Bus<F64>.new(1 << 32)`, which
  its type allows, ran out of memory, and so did one console that subscribed with an alarm capacity
  of `1 << 56`. Should one console's bad setting be refused, and leave the publishers and the other
  consoles running? 100 million names worked, and so did a capacity of a billion.
- **A console that used `subscribe` and then crashes keeps its mailbox for good.** Only
  `with_subscription` is tidied up after, so a display that's restarted again and again would use
  more and more memory. I read this in the code, and didn't measure it.
