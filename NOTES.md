# Notes

## Rules that must always hold
These hold across revisions, amendments, merges and crashes. The server only knows a part and its keys until `remember_ms` after its set is acknowledged, and that has no minimum. So rules 1, 5 and 10 don't cover a retry or a latecomer that comes later.

1. **No part is lost or doubled.** Each accepted part ends up in exactly one bundle or one expired set, even if its producer sends it again.
2. **I never get an incomplete bundle.** A bundle is released only when its version of the recipe is satisfied, and never on a count that this version asks for and that wasn't given.
3. **Related parts stay together.** Parts that share a key, directly or through other parts, are in the same set, in whatever order they came.
4. **Redelivery carries the same parts.** Once a set is released or has expired, nothing joins it, leaves it or changes in it.
5. **Latecomers are reported separately.** A part that comes after its set has closed goes to the late queue, and starts no new set. It doesn't count as accepted, so it's in neither a bundle nor an expired set.
6. **A bundle is mine while I hold it, and stays until I acknowledge it.** Nobody else gets it during my lease, and nobody gets it after my acknowledgment.
7. **An expired set says exactly what it lacked** under its version, and no set expires before that version's deadline.
8. **A full server can be emptied by the clients that it has let in,** however many they are, and lack of memory never cuts off a consumer within its lease. It only accepts a part if it has the memory to expire, deliver and acknowledge all that it then holds, with every connection in use.
9. **An order finishes under the rules that it began with.** A set is judged by one version alone, the one that was current when its first part arrived. A revision never changes what an open set needs, or when it expires.
10. **A correction sticks, and spoils nothing.** Once an amendment is confirmed, consumers get the corrected part and never the mistaken one. The part counts once, with its latest counts alone, and never loses a count that its set needs.
11. **A refused amendment changes nothing,** though after `unavailable` it isn't known whether it was saved. One that's refused for its own fault gets that same refusal when memory is short, unless there's no memory even to read or check it.
12. **A part that's sent alone always gets a reply.**

## Other rules
These are the ones that neither SPEC.md nor README.md gives.

### Parts and sets
- A set is released the moment that it's satisfied. So with `or_more`, an extra part is in the bundle if it came before then, and is late otherwise.
- A set with too many parts for a need stays open. If no amendment puts the count right by its deadline, it expires with that need listed in `surplus`.
- A part is late if any of its keys belongs to a closed set. It links nothing: an open set that it also names stays open, and its unused keys stay free. So a payment that only a late header links to an expired order starts a new set.
- A `put` that reuses a part's id with other keys, counts or body than it now has is a `conflict`. The order of keys and counts doesn't matter, and nor does white space, but the order of a body's members does.
- A body that repeats a member's name, or is nested very deeply, is refused, and so is a request with a member that isn't known.
- An amendment that adds no weight is still `full` if the memory is full, or if it would leave the recipe over a quota that has been lowered.
- A stored part whose id or key has a control character can't be retried or amended, and no new part can link to it by that key.
- A large set is forgotten in batches once its time is up, so some of its ids and keys come free shortly before others.

### Versions
- A recipe is never removed. Its closed sets keep their version's number, and a latecomer takes the current version's `remember_ms`.
- A revision that would leave more than 8 versions in use is `full`. A bad recipe, an unknown one and a `conflict` are reported before that, and before lack of memory.
- A part's kind and counts have to fit the same version. If they fit none, the message says why they don't fit the current one.
- A set that's already overdue isn't saved by a link to one of an older version. The linking part is late.
- A count that an amendment left out counts as never given, if its set is later joined to one of an older version that asks for it.

### Time
- A part that arrives exactly at the deadline is late.
- Deadlines and leases follow the machine's clock, so a lease also runs while the server is down. Setting the clock back puts off deadlines, and the redelivery of sets that are leased or were given back. A set that no consumer has had yet is never held up.
- A part that arrived under an older version counts as the earlier one, even if the clock was set back in between. So a part or a set of a newer version never moves a set's deadline.
- Producers aren't slowed when expiry falls behind. No part gets into an overdue set meanwhile, but every recipe's reports are delayed, and the set keeps its version in use.

### Deliveries
- A bundle's parts are in the order of their kinds and then their ids, as text. Keys are sorted, without repeats. A body is passed on as it was written, less its white space.
- A lease doesn't end when its connection does, and any connection may use its receipt. A receipt still works after its lease, until someone else takes the set.
- A receipt that's empty, is over 128 bytes or has a character below U+0020 is a `bad_request`. Any other that isn't known is a `stale_receipt`.
- A set is redelivered without limit, behind those that were ready before it. `attempt` lets a consumer give up on one.
- A waiting `take` ends with no delivery if the client closes its sending side, or the server shuts down. Waiting consumers aren't served in any particular order.
- If a set is acknowledged while a slow consumer, whose lease has run out, is still being sent it, that consumer's connection is reset.

### Connections
- With `TOKENS`, a connection that hasn't signed in takes a place too, but a newcomer may evict it. No other connection is ever evicted. Once three quarters of the places are taken, a public address that holds half of them gets no more.
- A connection is closed after a line that isn't JSON or is too long, a failed sign-in, ten minutes of silence between requests, or a request that takes over 30 seconds to arrive.

### When memory is short
- Changes take turns: about 30 small ones are saved at a time, or three that touch an expired or late set, or one acknowledgment of a very large set.
- A `take`, `ack`, `nack` or `extend` that finds no room in memory or on the disk is tried again for 5 seconds before it's `full`.
- Requests of over 4 KB are read one at a time. The wait counts toward the 30 seconds that a request has to arrive in, so a producer that stalls can cost the others their connections. Shorter requests never wait for it.
- A recipe with many needs can fill the memory with its expired sets' reports while far under its quota. Other recipes' parts are then refused until those are consumed.
- A part that links sets needs room to rewrite the parts of all but the largest. So it can be `full` when other parts fit, and under a small limit it may never fit.
- Data that an earlier build saved while full, or that was saved under a higher memory limit, may leave less room than is now kept back. Until some is consumed, a long request may then be `full` even if it's a retry, and rule 8 may not hold with every connection in use.
