# Reviews

## 2027-01-06, at 0e3f780
One bug, which takes a small memory limit and parts with very many long keys. No part was lost, doubled or put in the wrong set.

### Bug: a part that links heavy sets gets no reply, however often it's sent
**Input.** Start an empty server with `STET_MEMORY=48M`, and send one request at a time. Let `key(i, j)` be the text `i.j`, padded with `k` to 128 bytes.
1. Declare `o`, with `timeout_ms` 15000 and the needs `[{"name":"header"},{"name":"line","count_from":"header"}]`.
2. For each `i` from 0 to 47, put a line with the id `i` and the 1,000 keys `key(i, 0)` to `key(i, 999)`. Each is `held`. Together they weigh 12,300,480, which is within a set's limit.
3. Put a header with the counts `{"line":48}` and the 48 keys `key(i, 0)`. This request has under 7 KB.

**The right answer** is `complete`, or else `full`. README says that a part which memory has no room for is refused with `full`. It only allows a reset when many large requests come at once.

**What it did.** It reset the connection with no reply, and logged `task stopped: Memory`. It did so for all five tries, and again after a restart, while it still accepted a 20 KB part for another recipe. README tells a producer that gets no reply to send the part again, so this one is never told what's wrong. The 48 lines then expired as 48 sets.

With 64 such lines and other data that nearly fills the memory, it also happens at `128M` (12 of 12 tries) and `256M` (2 of 8). I didn't see it at `512M` or `1024M`, nor with keys of 36 bytes.

### For the owner to decide
README.md or NOTES.md names each of these. I saw each one, and each could hurt a user.
1. **A mistaken part can come back after a confirmed amendment.** With `remember_ms` 0: put `"bad"`, amend it to `"good"`, then complete, take and acknowledge the set. A delayed retry of the first `put` is now `held`, and a consumer gets `"bad"` in an expired set. Should `remember_ms` have a minimum?
2. **A delayed amendment undoes a later one.** Amend a body to 1, then to 2, and let a copy of the first amendment arrive. All three are confirmed, and the bundle has 1. Waiting for a reply doesn't rule this out, since a copy that timed out on another connection may still be on its way. Should an amendment say what it replaces?
3. **One recipe can stop all the others while far under its quota.** At `256M`, 1,233 one-line sets of the largest recipe weigh 0.6 MB of its 1,024 MiB, and another recipe's first part is then refused. Should the room for reports count toward the quota?
4. **A late part can miss the late queue.** If a header comes after its order has expired, the payment that only it links is `held` in a new set. And once a revision has dropped a kind, a latecomer of that kind is a `bad_request` (which the owner has settled).

### What I tried
- **The rules:** 42,000 random puts, amendments and revisions over 600 random recipes, with kills between them, against a model of my own. Every status, weight, bundle, report and latecomer agreed.
- **Races and restarts:** 12 producers that amend and 12 consumers that drop or give back leases, through 24 kills and shutdowns. All 48,492 parts came in one set each, with their confirmed bodies, and none after its acknowledgment.
- **Input:** odd numbers, escapes, repeated and unknown members, deep nesting, bad UTF-8, lines at and over 1 MiB, missing and wrong tokens.
- **Full memory,** from `48M` to `512M`: restarts while full, up to 500 consumers, and ten of the largest sets acknowledged at once. It could always be emptied.
- **Time:** 3,000 waiting consumers, a wait of over ten minutes, the order of 3,000 bundles, and 150,000 sets overdue at a restart, which expired in 16 s.
- **The data folder:** a second server is refused, and so is a journal that's damaged, empty or missing. One that's cut short opens with what's left, and logs that.

Two things that I don't count as bugs:
- Just after a restart, a latecomer for 1,000 overdue sets of the largest recipe is `unavailable`, and each try holds up all other changes for over a second. It's `late` once expiry has caught up.
- When the journal reaches a limit on file size, `take` and `ack` are `full` too. Nothing was lost. I couldn't try a disk that's really full.
