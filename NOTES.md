# Notes

## Open questions about the spec
- **Who decides that a value is in alarm?** The spec doesn't say. Here the publisher gives each
  value a level (normal, warning or critical), and an *alarm change* is a value whose level differs
  from the one before it under that name. The bus knows nothing of limits.
- **How can a mailbox's memory be fixed if names come and go?** It needs room for a value under
  each name. So names can be added at any time, but only up to a number that's chosen with the bus,
  and they're never removed.

## Rules that must always hold
1. My opening picture shows my branches as they were at one instant, and nothing that's published
   after that instant is missed: I get it, or a later routine value has replaced it.
2. The values that I see for one name never go backward.
3. I get every alarm change in my branches, once and in order, unless I'm told that I overflowed.
4. If my alarm queue overflows, I'm told so, and I get a fresh picture that my stream goes on from.
5. However far behind I fall, my mailbox doesn't grow, and no publisher waits for me to read.
6. I get only the names in the branches that I chose.
