# Notes

## Open questions about the spec
- **Who decides that a value is in alarm?** The spec doesn't say. Here the publisher gives each
  value a level (normal, warning or critical), and an *alarm change* is a value whose level differs
  from the one before it under that name. The bus knows nothing of limits.
- **How can a mailbox's memory be fixed if names come and go?** It needs room for a value under
  each name that it watches, so it grows when names are added to its branches, and at no other time.
  Names can be added at any time, but only up to a number that's chosen with the bus, and they're
  never removed.
- **Should a subscriber from `subscribe` be freed if its console crashes?** Here it isn't, since it
  may have been handed on to other work, so each one that's lost keeps its mailbox for as long as
  the bus lasts. The alternatives are to tie it to the work that made it, as `with_subscription`
  does, or to offer only `with_subscription`.
- **How long may a publisher be held up on a very large bus?** The spec only says "quick". With a
  million names, starting a delivery takes 1 to 3 ms, a first value that's out of order up to 15 ms,
  and a `register` up to 40 ms if the names have few parts in common (see README.md). Doing those in
  steps would shorten the waits, at some cost to every other call.

## Rules that must always hold
1. My opening picture shows my branches as they were at one instant, and nothing that's published
   after that instant is missed: I get it, or a later routine value has replaced it.
2. The values that I see for one name never go backward.
3. I get every alarm change in my branches, once and in order, unless I'm told that I overflowed.
4. If my alarm queue overflows, I'm told so, and I get a fresh picture that my stream goes on from.
5. However far behind I fall, my mailbox doesn't grow, and no publisher waits for me to read.
6. I get only the names in the branches that I chose.
7. Consoles that have fallen behind don't slow down a steady flow of routine values, even while
   others keep up.
8. The bus's memory depends on how many consoles it has had at once, and not on how many have come
   and gone. That includes those that crash inside `with_subscription`.
9. However busy my console is, `receive` lets the other tasks on its thread run.

## Other rules
- A name is one or more parts with `/` between them, compared byte for byte. A name or a branch with
  an empty part is refused.
- A branch needn't have any names yet. Those that are added later are delivered too.
- A name that has never had a value isn't in a picture.
- A name starts out normal, so a first value that's in alarm is an alarm change. A value that stays
  at the same alarm level is routine, and may be replaced.
- An alarm change also replaces the unread routine value before it.
- In a delivery of changes, the alarm changes come first, in the order they were published. The
  routine values after them, like a picture's, are in no set order. `sequence` gives the true one.
- A picture may repeat an update that was already delivered, even an alarm change. It has the same
  `sequence`.
- The opening picture is from a moment during the call that subscribes. Alarm changes before that
  moment show only as the levels in it.
- A full queue keeps its oldest alarm changes. Those that come after, up to the moment of the fresh
  picture, are counted and dropped. With a capacity of 0, every alarm change is an overflow.
- A `receive` that times out delivers no changes. One that has begun a delivery finishes it, even
  past its timeout or a cancel. A large delivery takes several steps, and what's published during
  them is left for the next.
- Any other `receive` in a canceled task fails, even the first, and leaves what's unread for later.
- A closed bus refuses to publish. A late subscriber gets the final picture, and then the end.
- A topic or a subscriber is refused by any bus but its own.
- If a panic or a limit stops `with_subscription`, its mailbox is freed when anyone next subscribes.
  A subscriber from `subscribe` keeps its mailbox until it's unsubscribed, even if it's dropped.
