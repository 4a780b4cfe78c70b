# Notes

## Open questions
None.

## Rules that must always hold
1. **No part is lost or doubled.** Each accepted part ends up in exactly one bundle or one expired set, even if its producer sends it again or the server crashes.
2. **I never get an incomplete bundle.** A bundle is released only when its version of the recipe is satisfied, with every count that this version asks of its parts.
3. **Related parts stay together.** Parts that share an identifier, directly or through other parts, are in the same set, in whatever order they came.
4. **Redelivery carries the same parts.** Once a set is released or has expired, nothing joins it, leaves it or changes in it.
5. **Latecomers are reported separately.** A part that comes after its set has closed goes to the late queue, and starts no new set.
6. **A bundle is mine while I hold it, and stays until I acknowledge it.** Nobody else gets it during my lease, and nobody gets it after my acknowledgment.
7. **An expired set says exactly what it lacked** under its version, and no set expires before that version's deadline.
8. **A full server can be emptied by the clients that it has let in,** however many they are, and lack of memory never cuts off a consumer within its lease. It only accepts a part if it has the memory to expire, deliver and acknowledge all that it then holds, with every connection in use.
9. **An order finishes under the rules that it began with.** A set is judged by one version alone, the one that was current when its first part arrived. A revision never changes what an open set needs, or when it expires.
10. **No bundle is released on a count that was never given.**
11. **A correction sticks.** Once an amendment is confirmed, consumers get the corrected part and never the mistaken one.
12. **An amended part counts once,** with its latest counts alone.
13. **An amendment never takes away a count that its set needs.**
14. **A part that's sent alone always gets a reply.**
15. **An amendment that's refused for its own fault gets that same refusal when memory is short,** unless there's no memory even to read or check it.
16. **A refused amendment changes nothing.** After `unavailable`, it isn't known whether it was saved.

These hold across revisions, amendments, merges and crashes.

## Other rules
- A set with too many parts isn't satisfied, unless the need has `or_more`. If no amendment puts the count right by its deadline, it expires with the surplus listed.
- A latecomer isn't an accepted part, and is in neither a bundle nor an expired set. Its producer is told `late`, and it's kept for a third queue.
- A part is recognized as late, or as a retry, until its set has been acknowledged and then for `remember_ms`, which has no minimum. After that its identifiers are free, and the same part starts a new set. So rules 1 and 11 only hold for a retry within that time.
- An expired set's report counts toward no quota. So a recipe with many needs can fill the memory while far under its quota, and other recipes' parts are then refused until it's consumed.
- When memory is short, changes take turns: about 30 small ones are saved at a time, or three that touch an expired or late set, or one acknowledgment of a very large set.
- A `take`, `ack`, `nack` or `extend` that finds no room in memory or on the disk is tried again for 5 seconds before it's `full`.
- When memory is short, requests of over 4 KB are read one at a time. The wait counts toward the 30 seconds that a request has to arrive in, so a producer that stalls can cost the others their connections. Shorter requests never wait for it.
- Data that an earlier build saved while full, or that was saved under a higher memory limit, may leave less room than is now kept back. Until some is consumed, a long request may then be `full` even if it's a retry, and rule 8 may not hold with every connection in use.
- A part that links sets needs room to rewrite the parts of all but the largest, less their bodies. So it can be `full` when other parts fit, and under a small limit it may never fit.
- Producers aren't slowed when expiry falls behind. No part gets into an overdue set meanwhile, but every recipe's reports are delayed, and the set keeps its version in use.
- A set is released the moment that it's satisfied. So with `or_more`, an extra part is in the bundle if it came before then, and is late otherwise.
- A part is late if any of its keys belongs to a closed set. It links nothing: an open set that it also names stays open, and its unused keys stay free. So a payment that only a late header links to an expired order starts a new set.
- A part that arrives exactly at the deadline is late. Time that the server is down counts toward deadlines and leases, which follow the machine's clock.
- Setting the clock back puts off deadlines, and the redelivery of sets that are leased or were given back. A set that no consumer has had yet is never held up.
- A `put` that reuses a part's id with other keys, counts or body than it now has is a `conflict`. The order of keys and counts doesn't matter, and nor does white space, but the order of a body's members does.
- A part that would take its set over a size limit is refused, and the set stays as it was.
- A bundle's parts are in the order of their kinds and then their ids, as text. Keys are sorted, without repeats. A body is passed on as it was written, less its white space.
- A body that repeats a member's name, or is nested very deeply, is refused, and so is a request with a member that isn't known.
- A lease doesn't end when its connection does, and any connection may use its receipt. A receipt still works after its lease, until someone else takes the set.
- A set is redelivered without limit, behind those that were ready before it. `attempt` lets a consumer give up on one.
- A waiting `take` ends with no delivery if the client closes its sending side, or the server shuts down. Waiting consumers aren't served in any particular order.
- If a set is acknowledged while a slow consumer, whose lease has run out, is still being sent it, that consumer's connection is reset.
- The limit on connections is the same whether or not memory is full. With `TOKENS`, a connection that hasn't signed in takes a place too, but a newcomer may evict it. No other connection is ever evicted. Once three quarters of the places are taken, a public address that holds half of them gets no more.
- A connection is closed after a line that isn't JSON or is too long, a failed sign-in, ten minutes of silence between requests, or a request that takes over 30 seconds to arrive.
- A recipe is never removed. Changing it doesn't affect its closed sets, which keep their version's number and its `remember_ms`. A latecomer takes the current version's `remember_ms`.
- `revise` makes the next version current, whatever is open. Repeating the current number with the same content changes nothing, and any other integer is a `conflict`, even 0. A change by `declare` takes the next number too, but needs every version to have no open sets.
- A version is in use while it's current or has open sets. A revision that would leave more than 8 in use, or that memory has no room for, is `full`. A bad recipe, an unknown one and a `conflict` are reported before that.
- A new part has to fit one version in use, with its kind and counts together. If it fits none, the message says why it doesn't fit the current one. A set that it starts follows the current version, whichever one it fits.
- A latecomer that fits no version in use is a `bad_request`, and the late queue never sees it.
- Linked sets follow the oldest of their versions, and are judged afresh by it. A set with a newer version that's already overdue isn't saved by that: the linking part is late.
- A part that arrived under an older version counts as the earlier one, even if the clock was set back in between. So a part or a set of a newer version never moves a set's deadline.
- A set's version ignores a part of a kind that it doesn't list, and a count that it doesn't ask of that part. Both are delivered, and count toward the size limits. If it asks a part for a count that wasn't given, the set expires, unless that part is amended or the set is joined to one of an older version.
- `amend` replaces a part's body and counts, both whole. The part keeps its keys and `received_at`, and its set keeps its version and deadline, and is released at once if it's then satisfied.
- A part can only be amended while its set is open, and before the deadline. Otherwise it's a `conflict` (rule 4), even if no consumer has had the set yet. So is an amendment of a latecomer.
- An amendment with the keys, counts and body that the part already has is a duplicate, even if its set has closed or its version is out of use. Any other is refused for the first of these that applies: `unknown_recipe`, `bad_request` if it fits no version in use, `conflict`, `full` for the quota, `too_large`, and `full` for the memory. Rule 15 has the one exception.
- An amendment needn't fit its set's own version. It may leave out a count that the part never gave, or that this version doesn't ask of it. If the set is later joined to one of an older version that asks for that count, it counts as never given.
- The last amendment to arrive wins. One that's repeated after a later one puts its own content back.
- An amendment that adds no weight is still `full` if the memory is full, or if it would leave the recipe over a quota that has been lowered.
- Data that was saved before there were versions is all version 1.
- A stored part whose id or key has a control character can't be retried or amended, and no new part can link to it by that key.
- A large set is forgotten in batches once its time is up, so some of its ids and keys come free shortly before others.
