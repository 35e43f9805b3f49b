# telemetry

An in-process publishing bus for consoles that may be far slower than its publishers. Publishers
post values under names such as `sat1/power/battery`. A subscriber chooses branches, gets a
consistent opening picture, and then gets what changes. Its mailbox has a fixed size: an unread
routine value is replaced by its successor, while alarm changes are queued in full. If that queue
overflows, the subscriber is told so and given a fresh picture. No publisher waits for a console to
read.

## Using it

Add the package with `stet add PATH/TO/THIS/FOLDER ground/telemetry`, and write `may use tasks`
below its entry in your package.stet.

```stet
import ground/telemetry { Bus, Update }

// A locked port can be shared by every thread. A value can be of any plain type.
locked port Telemetry = Bus<F64>

fn main() {
  with Telemetry = Bus<F64>.new(max_names: 1000) {
    battery = Telemetry.register("sat1/power/battery")
    Telemetry.publish(battery, 28.1, :normal)

    // This mailbox has room for 64 alarm changes.
    telemetry.with_subscription(Telemetry, ["sat1/power"], 64, (edit console) => {
      // These would usually come from another thread.
      Telemetry.publish(battery, 27.5, :normal)
      Telemetry.publish(battery, 22.5, :critical)
      Telemetry.publish(battery, 27.8, :normal)
      Telemetry.publish(battery, 27.9, :normal)
      Telemetry.publish(battery, 28.2, :normal)
      Telemetry.close()

      while console.receive(Telemetry) {
        match console.delivery() {
          :opening(picture) => show("picture", picture)
          :changes(changes) => show("change", changes)
          :overflowed(overflow) => {
            show("change", overflow.alarms)
            Console.print("{overflow.lost_alarms} alarm changes were lost")
            show("picture", overflow.picture)
          }
        }
      }
    })
  }
}

fn show(kind: Str, updates: [Update<F64>]) {
  for update in updates {
    name = Telemetry.name_of(update.topic_id) else panic("an update's topic is registered")
    Console.print("{kind} {name} {update.value} {update.level}")
  }
}
```

It prints both alarm changes, but only the last routine value:

```text
picture sat1/power/battery 28.1 normal
change sat1/power/battery 22.5 critical
change sat1/power/battery 27.8 normal
change sat1/power/battery 28.2 normal
```

demo/main.stet has a publisher, a quick plotter and two sluggish displays, each on its own thread.
To try it: `stet build demo/main.stet -o tmp/demo && tmp/demo`.

| Call | What it does |
|-|-|
| `Bus<T>.new(max_names)` | Makes a bus with room for that many names. |
| `Telemetry.register(name)` | Returns the name's `Topic`, and adds the name if it's new. |
| `Telemetry.publish(topic, value, level)` | Posts a value as `:normal`, `:warning` or `:critical`. It's an alarm change if that differs from the name's last level. |
| `Telemetry.publish_all(samples)` | Posts a frame of values under one lock. No delivery has just a part of it. |
| `Telemetry.name_of(id)` | Returns the name for an update's `topic_id`. It locks the bus, so a busy console should keep the answers. |
| `Telemetry.close()` | Ends publishing. Subscribers still get what they haven't read. |
| `with_subscription(Telemetry, branches, alarm_capacity, body)` | Subscribes while `body` runs. The branch `""` has every name. `subscribe` and `unsubscribe` do the same by hand. |
| `console.receive(Telemetry, timeout)` | Waits for news and takes all of it. It returns false once the bus is closed and read to its end. The timeout is optional, and `0s` polls. |
| `console.delivery()` | Returns what `receive` took: `:opening`, `:changes` or `:overflowed`. |

After applying any delivery in order, a console has the values that its branches all had at one
instant. NOTES.md has the finer rules.

## Speed and memory

The bus has one lock. A reader takes its mail by trading buffers, without a copy. A picture is taken
256 names at a time, and publishers run between the steps. So a publish costs more with more
subscribers, but no more when one falls behind.

These times are from bench/main.stet on four x86-64 cores, with every reader on all the names. A
stalled console never reads, and the sluggish ones overflow all the time.

| Names | Values in a call | Consoles | Time for a value | 99.9% of calls |
|-:|-:|-|-:|-:|
| 10,000 | 100 | none | 3 ns | 0.4 µs |
| 10,000 | 100 | 1 stalled | 5 ns | 0.7 µs |
| 10,000 | 100 | 8 stalled | 17 ns | 12 µs |
| 10,000 | 100 | 64 stalled | 250 ns | 91 µs |
| 10,000 | 100 | 1 quick, 2 sluggish | 9 ns | 12 µs |
| 10,000 | 1 | 1 quick, 2 sluggish | 43 ns | 4 µs |
| 1,000,000 | 100 | 2 sluggish | 10 ns | 17 µs |

A picture takes its reader 2.4 ms for 10,000 names on the bus, and 230 ms for a million. The lock
isn't fair, so with two publishers going flat out, one call in 1,000 waited 240 µs.

With F64 values, a subscriber reserves 72 bytes for each of the bus's `max_names` and 128 for each
place in its alarm queue. In a server's request, a worker or `tasks.isolated`, the runtime copies
the buffers that it would have traded, so there they're regrown for each delivery, up to about the
same size. Give a busy console a thread or a plain task.

## What's proved

The proofs are about matching names, and about one mailbox of Int or F64 values.

- A branch has exactly its own name and the names below it.
- A mailbox never holds more alarm changes than its capacity. Beside them it holds at most one value
  for each name, and none for a name that it doesn't watch.
- Posting a watched name's value replaces that name's unread one, and leaves the others alone.
- A posted alarm change joins the end of the queue if there's room, and is otherwise counted as lost.
- Reading hands over all that the mailbox held, and leaves it empty. Putting that in order keeps
  every alarm change, in order, and puts the routine values after them.

## What's only tested

How the bus feeds the mailboxes is only tested. That includes the rules that a picture is consistent
and has no gap after it, that values never go backward, that an overflow is reported with a fresh
picture, and that a waiting console is woken.

- subscribers.tests compares each delivery with a plain log of everything published, over generated
  steps that also publish in the middle of a picture.
- tests/flood.stet has consoles check those rules while several threads publish. It runs in
  simulation, and on real threads with up to a million names.
- mailboxes.tests checks that a mailbox allocates nothing once it's made. The times above were
  measured, and no test holds the code to them.

The package's indexes and counters are checked at run time.
