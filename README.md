# telemetry

An in-process publishing bus for consoles that may be far slower than its publishers. Publishers
post values under names such as `sat1/power/battery`. A subscriber chooses branches, gets a
consistent opening picture, and then gets what changes. Its mailbox doesn't grow as it falls
behind: an unread routine value is replaced by its successor, while alarm changes are queued in
full. If that queue overflows, the subscriber is told so and given a fresh picture. No publisher
waits for a console to read. An alarm stays in view, however brief it was, until a controller
acknowledges it.

## Using it

Add the package with `stet add PATH/TO/THIS/FOLDER ground/telemetry`, and write `may use tasks`
below its entry in your package.stet.

```stet
import ground/telemetry { Bus, Update }

// A locked port can be shared by every thread. A value can be of any plain type.
locked port Telemetry = Bus<F64>

fn main() {
  with Telemetry = Bus<F64>.new(max_names: 1000) {
    battery = Telemetry.register("sat1/power/battery")
    Telemetry.publish(battery, 28.1, :normal)

    // This mailbox has room for 64 alarm changes.
    telemetry.with_subscription(Telemetry, ["sat1/power"], 64, (edit console) => {
      // These would usually come from another thread.
      Telemetry.publish(battery, 27.5, :normal)
      Telemetry.publish(battery, 22.5, :critical)
      Telemetry.publish(battery, 27.8, :normal)
      Telemetry.publish(battery, 27.9, :normal)
      Telemetry.publish(battery, 28.2, :normal)
      Telemetry.close()

      while console.receive(Telemetry) {
        match console.delivery() {
          :opening(picture) => show("picture", picture)
          :changes(changes) => show("change", changes)
          :overflowed(overflow) => {
            show("change", overflow.alarms)
            Console.print("{overflow.lost_alarms} alarm changes were lost")
            show("picture", overflow.picture)
          }
        }
      }
    })
  }
}

fn show(kind: Str, updates: [Update<F64>]) {
  for update in updates {
    name = Telemetry.name_of(update.topic_id) else panic("an update's topic is registered")
    Console.print("{kind} {name} {update.value} {update.level}")
  }
}
```

It prints both alarm changes, but only the last routine value:

```text
picture sat1/power/battery 28.1 normal
change sat1/power/battery 22.5 critical
change sat1/power/battery 27.8 normal
change sat1/power/battery 28.2 normal
```

demo/main.stet has a publisher, a quick plotter and two sluggish displays, each on its own thread.
To try it: `stet build demo/main.stet -o tmp/demo && tmp/demo`.

| Call | What it does |
|-|-|
| `Bus<T>.new(max_names)` | Makes a bus, and reserves room for that many names. |
| `Telemetry.register(name)` | Returns the name's `Topic`, and adds the name if it's new. |
| `Telemetry.publish(topic, value, level)` | Posts a value as `:normal`, `:warning` or `:critical`. It's an alarm change if that differs from the name's last level. |
| `Telemetry.publish_all(samples)` | Posts a frame of values under one lock. No delivery has just a part of it. |
| `Telemetry.name_of(id)` | Returns the name for an update's `topic_id`. It locks the bus, so a busy console should keep the answers. |
| `Telemetry.close()` | Ends publishing. Subscribers still get what they haven't read. |
| `with_subscription(Telemetry, branches, alarm_capacity, body)` | Subscribes while `body` runs. If the body replaces its console, both subscriptions end. The branch `""` has every name. `subscribe` and `unsubscribe` do the same by hand, but then nothing frees the mailbox of a console that crashes. |
| `console.receive(Telemetry, timeout)` | Waits for news and takes all of it. It returns false once the bus is closed and read to its end. The timeout is optional, and `0s` polls. |
| `console.delivery()` | Returns what `receive` took: `:opening`, `:changes` or `:overflowed`. |
| `console.acknowledge(Telemetry, acknowledgements)` | Acknowledges raises, for every console. No delivery has just a part of the list. |
| `console.acknowledge_branch(Telemetry, branch, sequence)` | Acknowledges the console's names in a branch, as far as a sequence, or with none as far as its last delivery. Returns how many names' unacknowledged levels that lowered. |
| `Telemetry.waiting_raise(id)` | Returns what tripped a name: the value, level and sequence of the latest waiting raise at its unacknowledged level, or none. |

After applying any delivery in order, a console has the values and unacknowledged levels that its
branches all had at one instant. NOTES.md has the finer rules.

## Acknowledging

A *raise* is an alarm change to a worse level. It waits until it's acknowledged, even if the name
returns to normal or nobody is subscribed. Every update has an `unacknowledged_level`, which is the
worst level among its name's waiting raises, or else normal.

```stet
import ground/telemetry { Acknowledgement, Bus }

locked port Telemetry = Bus<F64>

fn main() {
  with Telemetry = Bus<F64>.new(max_names: 1000) {
    // The battery dips before any console is open.
    battery = Telemetry.register("sat1/power/battery")
    Telemetry.publish(battery, 22.5, :critical)
    Telemetry.publish(battery, 27.8, :normal)

    telemetry.with_subscription(Telemetry, ["sat1"], 64, (edit console) => {
      _ = console.receive(Telemetry)
      :opening([seen]) = console.delivery() else panic("one name has a value")
      Console.print("{seen.value} {seen.level}, unacknowledged {seen.unacknowledged_level}")
      if Telemetry.waiting_raise(seen.topic_id) is some(raise) {
        Console.print("tripped by {raise.value} {raise.level}")
      }

      // Give the sequence of the update that the controller saw, so that a later raise still waits.
      console.acknowledge(Telemetry, [
        Acknowledgement { topic_id: seen.topic_id, sequence: seen.sequence },
      ])

      _ = console.receive(Telemetry)
      :changes([next]) = console.delivery() else panic("the acknowledgement published an update")
      Console.print("{next.value} {next.level}, unacknowledged {next.unacknowledged_level}")
    })
  }
}
```

```text
27.8 normal, unacknowledged critical
tripped by 22.5 critical
27.8 normal, unacknowledged normal
```

An acknowledgement that lowers the unacknowledged level publishes one routine update, so every
console on that name sees that the alarm is being handled. Any other succeeds and publishes nothing.
A list that's refused changes nothing, and fails with one of these:

| Problem | Why |
|-|-|
| `:closed` | The bus is closed. |
| `:wrong_bus` | The bus isn't the console's own. |
| `:no_opening_picture` | The console has yet to `receive`. |
| `:not_in_branches(id)` | The id isn't that of a name in the console's branches. |
| `:beyond_last_delivery(sequence)` | The sequence is beyond the instant of the console's last delivery. |

### A whole branch

`acknowledge_branch` acknowledges the names that are both in a branch and in the console's own
branches. They match as in subscribing, so `sat1/power` doesn't have `sat1/powerpack`, and `""` has
all of the console's names. A branch that has none of them is no error.

```stet
import ground/telemetry { Bus }

locked port Telemetry = Bus<F64>

fn main() {
  with Telemetry = Bus<F64>.new(max_names: 1000) {
    for name in ["sat1/power/battery", "sat1/power/panel", "sat1/powerpack"] {
      Telemetry.publish(Telemetry.register(name), 0.0, :critical)
    }

    telemetry.with_subscription(Telemetry, ["sat1"], 64, (edit console) => {
      _ = console.receive(Telemetry)
      :opening(screen) = console.delivery() else panic("this is the first delivery")

      // The controller presses the button. Note the highest sequence that's on the screen now.
      seen = screen.map(update => update.sequence).max() else 0

      // Another alarm arrives before the press is handled, and it has to keep waiting.
      Telemetry.publish(Telemetry.register("sat1/power/heater"), 0.0, :critical)
      _ = console.receive(Telemetry)

      count = console.acknowledge_branch(Telemetry, "sat1/power", seen)
      Console.print("{count} acknowledged")
    })
  }
}
```

```text
2 acknowledged
```

It covers the raises up to and including that sequence, and a later one keeps waiting. The sequence
needn't be one of those names', and 0 or less covers nothing. If you leave it out, the call covers
raises up to the instant of the console's last delivery, whether or not the controller has seen
them.

Each name whose unacknowledged level is lowered publishes one routine update, in the order of their
ids, and no delivery has just a part of them. A call that's refused changes nothing, and fails with
the first of these that applies: `:closed`, `:wrong_bus`, `:no_opening_picture`,
`:invalid_name(branch)` if the branch has an empty part, or `:beyond_last_delivery(sequence)`.

## Speed and memory

The bus has one lock, and keeps each name's current value once. A mailbox queues alarm changes, but
only marks which names are unread. So most values cost a publisher one test and one write, however
many consoles there are. The other routine values visit just the mailboxes that still await a value
in the same run of 64 ids, and one that has fallen behind soon awaits none. An alarm change visits
every mailbox that watches its run.

A reader copies its delivery about 8,000 small values at a time, and publishers run between the
steps. The delivery is still of one instant, because a publisher that would replace a value that the
reader hasn't reached copies it first.

With larger values, a step has fewer of them: about half a megabyte, and at least one value. A
package can't ask for a type's size, so `Bus.new` times some copies, which takes up to 0.3 ms for
small values and about 10 ms for large ones. For that reason it can't be called while a lock is
held, as in a locked type's method. With 20,000 spectra of 8 KB, a publisher's longest wait was 1 to
3 ms beside one console or three, and about 5 ms beside eight.

The other tasks on the reader's thread run between the steps too, as long as they're quick. After a
slow turn of theirs, the reader keeps the thread for a while, and spins for about 0.2 ms between
steps to let publishers in. Beside a display that takes 300 ms to redraw, a delivery of a million
names arrives after two or three redraws.

bench/control_room.stet has two publishers post 200 million values under 100,000 names, nine tenths
of them in frames, beside 40 consoles. These are its medians on four shared x86-64 cores.

| What | How much |
|-|-:|
| The publishers' time | 2.6 s |
| A publisher's wait, one call in 1,000 | 17 µs |
| One call in 100,000 | 150 µs |
| The longest | 4 ms |
| Opening on 500 names | 35 µs |
| A fresh picture of 500 names | 14 µs |
| A fresh picture of 5,000 names | 57 µs |
| A fresh picture of every name | 1.6 ms |
| The process's peak memory | 21 MB |

Most of that time goes on the lock, which the two publishers compete for, so post frames where you
can. A stand-in that only locks and stores, with no consoles, takes about 2.2 s.

These times are from bench/main.stet, with one publisher and every reader on all the names. A
stalled console never reads, and the sluggish ones overflow all the time.

| Names | Values in a call | Consoles | Time for a value | 99.9% of calls |
|-:|-:|-|-:|-:|
| 10,000 | 100 | none | 2 ns | 0.7 µs |
| 10,000 | 100 | 64 stalled | 3 ns | 1.3 µs |
| 10,000 | 100 | 1 quick, 2 sluggish | 4 ns | 45 µs |
| 10,000 | 1 | 1 stalled | 5 ns | 0.2 µs |
| 10,000 | 1 | 1 quick, 2 sluggish | 65 ns | 6 µs |
| 1,000,000 | 100 | 2 sluggish | 14 ns | 60 µs |

A picture of a million names takes its reader 20 ms. Three other things hold the lock for longer on
a large bus:
- The start of a delivery marks all that it will have, and with a million names the slowest calls
  waited 1 to 3 ms.
- A name's first value makes room for those of all the names before it, at up to 15 ns each. That's
  never noticed if first values are published in the order of registering.
- If the names have more different parts or branches than `max_names`, a `register` has to regrow a
  table now and then. With a million names, that took up to 40 ms.

Adding a name holds the lock for about 50 ns for each console, so 10,000 names take half a second
beside 1,000 of them.

A list of acknowledgements holds the lock from start to finish, as a frame does. In
bench/acknowledging.stet, each took 18 ns in the order of their ids and 100 to 130 ns in a random
order, and 1,000 stalled consoles made no difference. So a list of 100,000 holds publishers up for 2
to 10 ms, and one of a million for 18 to 130 ms. Split a list that needn't take effect all at once.

A branch holds the lock throughout too, but looks at no name outside it. Ten names took under 0.5 µs
on a bus of a million, from a console on every name. In a large branch, a name took 13 ns if it was
lowered and 4 ns if it wasn't, so 100,000 hold publishers up for 1.3 ms and a million for 13 ms. The
call briefly takes up to about 50 bytes for each run of 64 ids that has any of the branch's names.

With F64 values, the bus takes about 78 bytes for a name, about 90 for each branch that has names
below it, and one copy of each different part of a name. Of the 78, 36 are room for the name's
latest warning raise and latest critical raise, each with its value, so nothing grows with the
number of raises or acknowledgements. A subscriber takes 24 bytes for each name that it watches,
about 140 for each run of 64 ids that has any of them, and 72 for each place in its alarm queue. It
grows only when names are added to its branches. The room for `max_names` and for an alarm queue is
reserved at the start, so a huge number in place of "no limit" runs out of memory.

In a server's request, a worker or `tasks.isolated`, the runtime copies a delivery out of the bus,
so there its buffers are regrown each time. Give a busy console a thread or a plain task.

## What's proved

These rules are proved of the bus, for any order of calls on it, even if values are published or
names are added while a console is partway through a delivery. The calls that a console makes pass
through a thin layer on their way to the bus, and that layer is only tested (see the next section).
rules.stet has the spec's rules as claims, and histories.stet has the words that they use.

**Publishing**
- A value or a frame is published whole and in order. Nothing else is ever published but the updates
  from acknowledging.
- It's refused just if the bus is closed or a topic is another bus's, and then nothing changes.
- A new value replaces that name's unread routine value, and no other name's.

**Deliveries**
- A delivery is of one instant, however long it takes to copy, and takes up where the last left off.
- A picture has the latest value of each name in the console's branches that has had one, once.
- A delivery of changes has every alarm change since the last delivery, in order. Then comes the
  latest value of each name that has changed, once, if that value is routine.
- If the alarm changes don't all fit, and only then, the console is told that it overflowed. It gets
  the oldest that fit, the count of the rest, and a fresh picture.
- So there's no gap: a console that applies each delivery has the values and unacknowledged levels
  of that delivery's instant. A name's values never go backward, and no alarm change is merged.
- A console is told that the bus has ended only if it's closed and nothing is left to read.

**Raises**
- A raise waits until it's acknowledged. A name's latest update has the worst level among its
  waiting raises, and `waiting_raise` gives the latest raise at that level.
- While a raise waits, a console that watches its name shows that level or a worse one as
  unacknowledged, after any delivery whose instant is later than the raise.

**Acknowledging**
- A list clears just the raises that it covers, and never a later one or another name's.
- One acknowledgement publishes one routine update if it lowers its name's unacknowledged level, and
  otherwise none. Of a whole list, it's proved that it changes no name's value or level, and
  publishes at most one routine update for each item. Which updates, in what order, is only tested.
- Acknowledging a branch clears just the raises, up to its sequence or else the instant of the
  console's last delivery, of the names that are both in that branch and in the console's own. It
  changes no other name. It never clears a raise that's later than the sequence, or than the last
  update that was delivered for that name. Giving the sequence that the controller saw is up to the
  console.
- Acknowledging a branch publishes one routine update for each name whose unacknowledged level it
  lowers, in the order of their ids, and nothing else. It returns how many there were.
- A list or a branch is refused in just the cases given under "Acknowledging" above, and then
  nothing changes.

**Names**
- A console gets just the names in its branches, whether they were added before it subscribed or
  after. A branch has exactly its own name and those below it.
- A name has one topic, and its id leads back to it.

**Memory and cost**
- However far behind a console falls, its mailbox queues no more alarm changes than its capacity,
  and holds no more values than it watches names. A delivery that's being read can hold as many
  alarm changes again. The mailbox's other lists are bounded by the names that it watches too.
- A new console reuses the place of one that has left, if there is one.
- A console that has fallen behind soon stops making work for publishers of routine values. Each one
  that visits its mailbox marks more names as unread, and once all that it watches in a run of 64
  ids are marked, no routine value of that run visits it until it reads.
- Once a visit finds that every console on a name has marked it, `publish` visits no mailbox for
  that name, except for its first value, an alarm change, and the value after one. That
  `publish_all` does the same is only tested.
- Tidying up after crashed consoles removes only subscriptions that are marked for it, and leaves
  the rest as they were. That just `with_subscription` marks them, and that just those whose work
  has ended are removed, is only tested.

**Where the proofs stop**
- They take the lock on trust. It's the lock that keeps a delivery from having just a part of a
  frame, a list or a branch.
- They bound how many items are kept, and not bytes, or how long any call takes or holds the lock.
- They're about calls that return, so they don't rule out a panic. Indexes and counters are checked
  at run time.
- They're for the types of value that this repository uses, which are Int, F64, one record and one
  array.

`stet prove` takes a few minutes on a new machine. A function with a `proved require` is `internal`,
since every program that imports the package would otherwise have to prove it again.

## What's only tested

The layer between a console and the bus, in subscribers.stet, is only tested. That covers:
- That subscribing and acknowledging give the bus the console's own arguments, and that a console
  can't acknowledge before its first `receive`.
- That `subscribe` and `receive` come to an end, and `receive` hands each delivery over once. What
  `delivery()` returns is proved for `collect_unlocked`, a copy of a reader's step with no lock.
- That a waiting console is woken, a busy one lets other tasks run, and timeouts and canceling work.
- That a large delivery waits through only a few turns of its thread's slow tasks.
- That `with_subscription` frees its mailbox, whatever its body does with the console.

Which reason a refusal gives is only tested too, and so is spotting a name or a branch with an empty
part, and how much is copied with the lock held. These are the main tests:

- subscribers.tests compares each delivery with a plain log of everything published, over generated
  steps that also publish and acknowledge in the middle of a delivery. The log keeps every waiting
  raise. tests/acknowledging.tests and tests/acknowledging_branches.tests have worked cases.
- tests/flood.stet has consoles check the spec's rules while several threads publish. It runs in
  simulation, and on real threads with up to a million names.
- tests/shift.stet has two consoles acknowledge a flood of alarms while a third has stalled, and
  checks that no delivery has just a part of a list or a branch. It runs in simulation, and on real
  threads with 100,000 names. test/eclipse.stet acknowledges that many in one branch, and checks
  that a console on another thread gets them all at once.
- bus.tests counts how many values visit the mailboxes of consoles that have fallen behind. It also
  checks that publishing and acknowledging a list allocate nothing, that a branch takes no more for
  many raises than for none, and that the bus's memory stays fixed while consoles come and go.
  mailboxes.tests checks that reading allocates nothing once a mailbox is open, and counts the large
  values that a publisher or a reader copies at a time.
- telemetry.tests has generated deliveries beside displays of any speed, and generated bodies for
  `with_subscription`. test/shared_thread.stet and test/changing_branches.stet try those at full
  size.
- test/large_values.stet fails unless a publisher of 8 KB values waits less than 10 ms, in two runs
  in a row. test/many_consoles.stet fails if ten times the consoles make registering, publishing or
  subscribing thirty times as slow.
- test/stalled_consoles.stet fails if the built bus publishes ten times as slowly beside 1,000
  stalled consoles as it does without them, with or without a plotter that keeps up. It does the
  same for acknowledging a list. test/small_branch.stet fails if a branch of ten names takes ten
  times as long on a bus of a million as on one of a thousand. No test holds the code to the times
  in the tables above.
