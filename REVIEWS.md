# Reviews

## 2027-01-06, at 0e3f780
One bug, which takes a small memory limit and parts with very many long keys. No part was lost, doubled or put in the wrong set.

### Bug: a part that links heavy sets gets no reply, however often it's sent
**Input.** Start an empty server with `STET_MEMORY=48M`, and send one request at a time. Let `key(i, j)` be the text `i.j`, padded with `k` to 128 bytes.
1. Declare `o`, with `timeout_ms` 15000 and the needs `[{"name":"header"},{"name":"line","count_from":"header"}]`.
2. For each `i` from 0 to 47, put a line with the id `i` and the 1,000 keys `key(i, 0)` to `key(i, 999)`. Each is `held`. Together they weigh 12,300,480, which is within a set's limit.
3. Put a header with the counts `{"line":48}` and the 48 keys `key(i, 0)`. This request has under 7 KB.

**The right answer** is `complete`, or else `full`. README says that a part which memory has no room for is refused with `full`. It only allows a reset when many large requests come at once.

**What it did.** It reset the connection with no reply, and logged `task stopped: Memory`. It did so for all five tries, and again after a restart, while it still accepted a 20 KB part for another recipe. README tells a producer that gets no reply to send the part again, so this one is never told what's wrong. The 48 lines then expired as 48 sets.

With 64 such lines and other data that nearly fills the memory, it also happens at `128M` (12 of 12 tries) and `256M` (2 of 8). I didn't see it at `512M` or `1024M`, nor with keys of 36 bytes.

### For the owner to decide
README.md or NOTES.md names each of these. I saw each one, and each could hurt a user.
1. **A mistaken part can come back after a confirmed amendment.** With `remember_ms` 0: put `"bad"`, amend it to `"good"`, then complete, take and acknowledge the set. A delayed retry of the first `put` is now `held`, and a consumer gets `"bad"` in an expired set. Should `remember_ms` have a minimum?
2. **A delayed amendment undoes a later one.** Amend a body to 1, then to 2, and let a copy of the first amendment arrive. All three are confirmed, and the bundle has 1. Waiting for a reply doesn't rule this out, since a copy that timed out on another connection may still be on its way. Should an amendment say what it replaces?
3. **One recipe can stop all the others while far under its quota.** At `256M`, 1,233 one-line sets of the largest recipe weigh 0.6 MB of its 1,024 MiB, and another recipe's first part is then refused. Should the room for reports count toward the quota?
4. **A late part can miss the late queue.** If a header comes after its order has expired, the payment that only it links is `held` in a new set. And once a revision has dropped a kind, a latecomer of that kind is a `bad_request` (which the owner has settled).

### What I tried
- **The rules:** 42,000 random puts, amendments and revisions over 600 random recipes, with kills between them, against a model of my own. Every status, weight, bundle, report and latecomer agreed.
- **Races and restarts:** 12 producers that amend and 12 consumers that drop or give back leases, through 24 kills and shutdowns. All 48,492 parts came in one set each, with their confirmed bodies, and none after its acknowledgment.
- **Input:** odd numbers, escapes, repeated and unknown members, deep nesting, bad UTF-8, lines at and over 1 MiB, missing and wrong tokens.
- **Full memory,** from `48M` to `512M`: restarts while full, up to 500 consumers, and ten of the largest sets acknowledged at once. It could always be emptied.
- **Time:** 3,000 waiting consumers, a wait of over ten minutes, the order of 3,000 bundles, and 150,000 sets overdue at a restart, which expired in 16 s.
- **The data folder:** a second server is refused, and so is a journal that's damaged, empty or missing. One that's cut short opens with what's left, and logs that.

Two things that I don't count as bugs:
- Just after a restart, a latecomer for 1,000 overdue sets of the largest recipe is `unavailable`, and each try holds up all other changes for over a second. It's `late` once expiry has caught up.
- When the journal reaches a limit on file size, `take` and `ack` are `full` too. Nothing was lost. I couldn't try a disk that's really full.

## 2027-01-06, a second review, at 35afdaa
Three bugs, all with the memory full or nearly so. None of them loses a part.

Each input begins on an empty server, with the recipe `x` declared with `timeout_ms` 600000 and the needs `[{"name":"a"}]`. To *fill* it, put parts one at a time, each with an id and a key of its own, until one isn't accepted.

### Bug 1: clients that connect to a full server stop it from being emptied
**Input.** With `STET_MEMORY=64M`, fill it with bodies of 20,000 `x`s, which makes about 1,855 bundles. Then open 1,200 connections, one at a time, send `stats` on each, and keep them open. All are answered. Now send `take` on each in turn, and repeat that every two seconds.

**The right answer** is a bundle, or else for some of the connections to have been turned away. Rule 8 says that a full server can still be emptied, and README that "consumers carry on".

**What it did.** All 36,000 takes in a minute were `full`, with "the server has no room for more data", and every bundle stayed. Once the clients had disconnected, a new one could empty it.

The connections only have to be open. Takes began to be refused at about 1,050 of them at `64M`, 2,950 at `128M` and 11,700 at `512M`. At `256M`, the consumer was reset at 6,500. With `TOKENS` set, 1,500 strangers that each sent 3.9 KB of an unfinished `auth` line made 20 of a signed-in consumer's 156 takes `full` at `64M`, and that cleared by itself.

### Bug 2: a full server cuts off consumers that are on a slow link
**Input.** With `STET_MEMORY=128M`, give the need `"count":2`, and fill it with bodies of 1,000,000 `x`s, two parts to a key. That makes 41 bundles. Then have 40 consumers each send one `take` at the same time, read the reply at 200 KB a second, and acknowledge it. That takes 10 seconds of a 30-second lease. On loopback, set their `TCP_MAXSEG` to 1460, as on Ethernet.

**The right answer** is for each to get its bundle, even if some have to wait. README says that consumers carry on, and allows a reset only for many large requests, which a `take` isn't. NOTES.md allows one only once a consumer's lease has run out.

**What it did.** It reset 16 of the 40 connections. Their bundles stayed leased, so nobody could have them until the leases ran out, when all came back. At `1024M`, it reset 68, 100 and 106 of 330 consumers in three runs, and 2 of 200 in a fourth. The log has `task stopped: Memory`. Consumers that read at full speed weren't reset.

### Bug 3: one large part gets no reply in place of `full`
This has the symptom of the first review's bug, but needs no linking and no long keys.

**Input.** With `STET_MEMORY=64M` and one client, fill it with bodies of 1,000,000 `x`s.

**The right answer** to the part that doesn't fit is `full`, as README says.

**What it did.** It accepted 39 parts. For the 40th it reset the connection and logged `task stopped: Memory`, and all five retries were reset too. I also saw it at `32M`, `48M` and `72M`, but not at `80M`, `96M` or `128M`.

### For the owner to decide
README.md or NOTES.md gives the rule behind each of these, and I saw each one.
1. **A recipe with nothing waiting can be shut for a day.** With `--quota-mb 1`, put, take and acknowledge 2,047 parts with no body. Every queue is empty, and each new part is `full`. README's advice is to lower `remember_ms`, but setting it to 0 now frees nothing, since closed sets keep theirs. The default quota holds 2.1 million such parts, which is 25 a second for a day. Should a lower `remember_ms` apply to sets that have already closed?
2. **At the quota, orders under way can't finish.** With `--quota-mb 1`, 1,358 headers fill it. Each one's payment, with a body of 300 bytes, is then `full`, though it would complete its order, and all 1,358 expire. Should new sets be refused sooner than parts for open ones?
3. **An amendment in the old format spoils a good order.** After a revision adds the count `parcel`, put a header that gives it. While version 1 is still in use, amend that header's body, with only the old counts. The reply is `held`, and the order expires with all of its parts. Should an amendment be allowed to take away a count that its set needs?
4. **An outage expires the orders under way.** Put a header, and keep the server down past its `timeout_ms`. The payment, sent as soon as the server is back, is `late`. Should producers get some time to catch up?

### What I tried
- **Upgrades:** data from the builds at d92de41, 165c4b4 and 1fe6491, with open, leased, acknowledged and late sets. Amendments, a revision, leases and expiry were right on each.
- **Kills while the journal is rewritten:** 3,287 amendments of 500 KB through 25 kills, 14 of them during a rewrite. Every confirmed one stayed. A set of 10,000 parts that was half forgotten at a kill was freed afterward.
- **Requests sent without waiting,** followed by a line that's too long or isn't JSON. Every earlier request was answered first.
- **Text that looks like something else:** bodies that resemble HTTP or the protocol, half surrogate pairs, and recipes, kinds and ids that are prefixes of each other. Also requests with 100,000 members or counts, and the 10,001st recipe.
- **Full memory, in other ways:** 100 producers that keep retrying 1 MB parts, 200 consumers of latecomers that each missed 1,000 sets, and 600 idle connections that had each carried a large part. Consumers were served, and the idle connections kept no part's memory.
- **The data folder while it's in use:** removed, moved, replaced, emptied, and reached through a link by a second server, which is refused.

Two things that I don't count as bugs:
- If the data folder is swapped for a copy under a running server, changes become `unavailable`, but not at once. Up to 22 more parts were confirmed, and those were only in the folder that had been moved away.
- Just after hundreds of consumers connect and begin with a waiting `take`, a new client can wait seconds for its first reply. That seems to be the server library holding off callers.
