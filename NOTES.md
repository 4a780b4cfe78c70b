# Notes

## Open questions
SPEC.md is a short brief. These are the choices that its owner is most likely to want changed.
- **Is a set with too many parts satisfied?** No. Two headers, or three lines where two were announced, suggest a wrong identifier, so the set waits for its deadline and expires with the surplus listed. A need can allow extra parts with `or_more`.
- **Is a latecomer an accepted part?** No, since it can be in neither a bundle nor an expired set. Its producer is told `late`, and it's kept for a third queue.
- **For how long is a part recognized as late, or as a retry?** Until its set has been acknowledged, and then for the recipe's `remember_ms`. After that its identifiers are free again, and the same part would start a new set. So rule 1 only holds for a retry within that time. With `remember_ms` of 0, a producer that misses a reply can have its part delivered twice. A minimum would make that rarer.
- **Should a latecomer's other keys be closed too?** They aren't. If an order expires and its header then comes late, a payment that only the header links to it starts a new set, which expires lacking a header. Closing them would report that payment as late, but one wrong key could then make another order's parts late.
- **Should an expired set's report count toward its recipe's quota?** It doesn't. So a recipe with many needs, whose sets mostly expire, can fill the memory while far under its quota, and other recipes' parts are then refused until it's consumed. Counting it would protect them, and let that recipe hold fewer sets.
- **Should producers be slowed when expiry falls behind?** They aren't. In a burst of 100,000 sets that all timed out, over half were still waiting to expire when it ended. No part gets into an overdue set meanwhile, but every recipe's reports are delayed.

## Rules that must always hold
1. **No part is lost or doubled.** Each accepted part ends up in exactly one bundle or one expired set, even if its producer sends it again or the server crashes.
2. **I never get an incomplete bundle.** A bundle is released only when its recipe is satisfied, with every count that its parts announced.
3. **Related parts stay together.** Parts that share an identifier, directly or through other parts, are in the same set, in whatever order they came.
4. **Redelivery carries the same parts.** Once a set is released or has expired, nothing joins it, leaves it or changes in it.
5. **Latecomers are reported separately.** A part that comes after its set has closed goes to the late queue, and starts no new set.
6. **A bundle is mine while I hold it, and stays until I acknowledge it.** Nobody else gets it during my lease, and nobody gets it after my acknowledgment.
7. **An expired set says exactly what it lacked,** and no set expires before its deadline.
8. **A full server can still be emptied.** It only accepts a part if it has the memory to expire, deliver and acknowledge all that it then holds.

## Other rules
- A set is released the moment that it's satisfied. So with `or_more`, an extra part is in the bundle if it came before then, and is late otherwise.
- A part is late if any of its keys belongs to a closed set. It links nothing: an open set that it also names stays open, and its unused keys stay free.
- A part that arrives exactly at the deadline is late. Time that the server is down counts toward deadlines and leases, which follow the machine's clock.
- Setting the clock back puts off deadlines, and the redelivery of sets that are leased or were given back. A set that no consumer has had yet is never held up.
- Reusing a part's id with other keys, counts or body is a `conflict`. The order of keys and counts doesn't matter, and nor does white space, but the order of a body's members does.
- A part that would take its set over a size limit is refused, and the set stays as it was.
- A bundle's parts are in the order of their kinds and then their ids, as text. Keys are sorted, without repeats. A body is passed on as it was written, less its white space.
- A body that repeats a member's name, or is nested very deeply, is refused, and so is a request with a member that isn't known.
- A lease doesn't end when its connection does, and any connection may use its receipt. A receipt still works after its lease, until someone else takes the set.
- A set is redelivered without limit, behind those that were ready before it. `attempt` lets a consumer give up on one.
- A waiting `take` ends with no delivery if the client closes its sending side, or the server shuts down. Waiting consumers aren't served in any particular order.
- If a set is acknowledged while a slow consumer, whose lease has run out, is still being sent it, that consumer's connection is reset.
- A connection is closed after a line that isn't JSON or is too long, a failed sign-in, ten minutes of silence between requests, or a request that takes over 30 seconds to arrive.
- A recipe is never removed. Changing it doesn't affect its closed sets, which keep the `remember_ms` that they closed with.
- A large set is forgotten in batches once its time is up, so some of its ids and keys come free shortly before others.
