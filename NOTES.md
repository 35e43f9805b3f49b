# Notes

## Open questions about the spec
None.

## Rules that must always hold
1. My opening picture shows my branches as they were at one instant, and nothing that's published
   after that instant is missed: I get it, or a later routine value has replaced it.
2. The values that I see for one name never go backward.
3. I get every alarm change in my branches, once and in order, unless I'm told that I overflowed.
4. If my alarm queue overflows, I'm told so, and I get a fresh picture that my stream goes on from.
5. However far behind I fall, my mailbox doesn't grow, and no publisher waits for me to read.
6. I get only the names in the branches that I chose.
7. Consoles that have fallen behind don't slow down a steady flow of routine values, even while
   others keep up.
8. The bus's memory depends on how many consoles it has had at once, and not on how many have come
   and gone. That includes those that crash inside `with_subscription`.
9. However busy my console is, `receive` lets the other tasks on its thread run.
10. Until somebody acknowledges a raise in my branches, my screen shows its name as unacknowledged
    at that level or worse after every later delivery, however late I opened and however often I
    overflowed.
11. Acknowledging never clears a raise that came after the update that I was looking at, or one of
    another name.
12. After any delivery, my values and unacknowledged levels are those that my branches all had at
    one instant.
13. Nothing grows with the number of waiting raises or acknowledgements.
14. Acknowledging a branch never changes a name outside that branch, or outside my own branches.
15. No delivery has just a part of the updates from acknowledging one branch.
16. Acknowledging a branch never clears a raise that's later than the sequence that I gave.
17. However large my values are, my reading holds up a publisher only briefly.
18. The mailbox that `with_subscription` opened is freed, whatever its body did with the console.

## Other rules
- The publisher gives each value its level. The bus knows nothing of limits.
- Names can be added at any time, up to the number that's chosen with the bus, and are never
  removed. The time to add one grows no faster than the number of consoles.
- A name is one or more parts with `/` between them, compared byte for byte. A name or a branch with
  an empty part is refused.
- A branch needn't have any names yet. Those that are added later are delivered too.
- A name that has never had a value isn't in a picture.
- A name starts out normal, so a first value that's in alarm is an alarm change. A value that stays
  at the same alarm level is routine, and may be replaced.
- An alarm change also replaces the unread routine value before it.
- In a delivery of changes, the alarm changes come first, in the order they were published. The
  routine values after them, like a picture's, are in no set order. `sequence` gives the true one.
- A picture may repeat an update that was already delivered, even an alarm change. It has the same
  `sequence`.
- The opening picture is from a moment during the call that subscribes. Alarm changes before that
  moment show only as the levels in it. A raise after that moment, even before the first `receive`,
  shows in the next delivery.
- A full queue keeps its oldest alarm changes. Those that come after, up to the moment of the fresh
  picture, are counted and dropped. With a capacity of 0, every alarm change is an overflow.
- A `receive` that times out delivers no changes. One that has begun a delivery finishes it, even
  past its timeout or a cancel. A large delivery takes several steps, and what's published during
  them is left for the next.
- The thread's other tasks run between those steps while they're quick. If their turn takes over
  2 ms, the console then keeps the thread for a few times as long, which usually finishes the
  delivery. So it waits through only a few redraws of a slow display.
- Any other `receive` in a canceled task fails, even the first, and leaves what's unread for later.
- A closed bus refuses to publish. A late subscriber gets the final picture, and then the end.
- A topic or a subscriber is refused by any bus but its own.
- When the body of `with_subscription` returns or fails, the subscription that it was given ends,
  wherever it is, and so does the one that the body is left holding. Either may have ended already.
  A subscriber that outlives its subscription is refused as another bus's would be, even in a
  `receive` that was waiting, but unsubscribing it is no error.
- If a panic or a limit stops `with_subscription`, its mailbox is freed when anyone next subscribes.
  A subscriber from `subscribe` keeps its mailbox until it's unsubscribed, even if it's dropped.

### Raises and acknowledging
- A *raise* is an alarm change to a worse level. It waits until it's acknowledged, even if its name
  returns to normal or nobody is subscribed. Going from critical to warning isn't one.
- A name's *unacknowledged level* is the worst level among its waiting raises, or else normal. Every
  update has it as it stood just after that update.
- An acknowledgement is a topic id and a sequence. It covers that name's raises up to and including
  that sequence, for every console. The sequence needn't be one of that name's, and one of 0 or less
  covers nothing.
- One that lowers the unacknowledged level publishes one routine update, with the next sequence and
  the name's current value and level. Any other publishes nothing, uses no sequence and succeeds.
- A list of them takes effect in order, and no delivery has just a part of it.
- A whole list, even an empty one, is refused if the bus is closed, if it isn't the console's own,
  or if the console has yet to receive its opening picture. It's also refused if an id isn't that of
  a name in the console's branches, or a sequence is beyond the instant of its last delivery. The
  reason is the first of those that applies, and is about the list's first bad acknowledgement.
- A `receive` that times out is a delivery too, so it moves that instant on.
- Acknowledging a branch acknowledges each name that's both in it and in the console's own branches,
  once, in the order of their ids, at the sequence that's given, or else at the instant of the
  console's last delivery. It returns how many updates that published. Branches match as they do in
  subscribing, and one that has none of the console's names is no error.
- A branch is refused if the bus is closed, if it isn't the console's own, if the console has yet to
  receive its opening picture, if the branch has an empty part, or if the sequence is beyond the
  instant of its last delivery. The reason is the first of those that applies, even for a branch
  that has none of the console's names.
- The time to acknowledge a branch depends on that branch's size, and not on the bus's or on how
  many names the console watches.
- Anyone can look up a name's latest waiting raise at its unacknowledged level, even on a closed
  bus. There's no answer if none is waiting or the id is unknown.
