# Matching Message Assembler
This server is a queue for work that can't begin until several messages have arrived. For example, an order needs its header, its lines and a payment, and each comes from a different service.

A team declares a *recipe*, which says what makes a complete *set*. Producers send *parts* over TCP, in any order, and the server links them by the *keys* that they share. Once a set is complete, a consumer takes it as one *bundle*, and acknowledges it. A set that isn't complete in time goes to a second queue with a list of what's missing, and a part that comes too late goes to a third. Every change is on disk before it's confirmed.

## A first order
Build the server and start it:

```sh
stet build
tmp/main --listen 127.0.0.1:7400 --data data
```

Each request and each reply is one JSON object on one line. Save this client as order.py, and run `python3 order.py` in another terminal:

```python
import json
import socket

server = socket.create_connection(("127.0.0.1", 7400)).makefile("rw")

def call(**request):
    print(json.dumps(request), file=server, flush=True)
    return json.loads(server.readline())

def put(**part):
    print(part["kind"], call(op="put", recipe="order", **part)["status"])

# An order needs its header, as many lines as that announces, and a payment or a credit approval.
call(op="declare", recipe="order", timeout_ms=60000, needs=[
    {"name": "header"},
    {"name": "line", "count_from": "header"},
    {"name": "funding", "kinds": ["payment", "approval"], "or_more": True},
])

# The line and the payment have no key in common. The header comes last, and links them.
put(kind="line", id="17/1", keys=["order:17"], body={"sku": "tea"})
put(kind="payment", id="p9", keys=["invoice:9"], body={"cents": 450})
put(kind="header", id="17", keys=["order:17", "invoice:9"], counts={"line": 1})

# A consumer takes each bundle, and acknowledges it with the receipt that came with it.
while bundle := call(op="take", recipe="order")["delivery"]:
    print("took", [(part["id"], part["body"]) for part in bundle["parts"]])
    print("acknowledged", call(op="ack", receipt=bundle["receipt"]))
```

It prints this:

```text
line held
payment held
header complete
took [('17', None), ('17/1', {'sku': 'tea'}), ('p9', {'cents': 450})]
acknowledged {'ok': True}
```

If you run it again, the server knows the parts for retries, so there's no second bundle.

## Running the server
For production, build with `stet release`, which writes the program to out/. `--listen` is the address to listen on, and `--data` is the folder to keep the queues in, which is `data` by default. `--quota-mb` and `STET_MEMORY` are described under [Limits](#limits).

To listen where other machines can connect, set `TOKENS=shop:SECRET,billing:SECRET`, with 16 or more random bytes in each secret. A connection's first line must then be `{"op":"auth","token":"SECRET"}`. Any client that's let in may use every recipe. There's no TLS, so use a private network or a tunnel.

| Exit code | What it means |
|-|-|
| 0 | The server was shut down by SIGTERM. |
| 1 | It failed for a reason that isn't listed here, such as a port that's in use. |
| 2 | An option is missing or wrong, or the address needs `TOKENS`. |
| 3 | Another server is using the data. |
| 4 | The data is damaged. |

## Latecomers and expired sets
This section and the next two go on from the first order, and show the lines themselves. A request follows `>`, its reply follows `<`, and `…` stands for what's left out.

An approval for order 17 is now late:

    > {"op":"put","recipe":"order","kind":"approval","id":"a3","keys":["order:17"]}
    < {"ok":true,"duplicate":false,"status":"late","set":"…"}
    > {"op":"take","recipe":"order","queue":"late"}
    < {"ok":true,"delivery":{…,"late_for":[{"set":"…","queue":"bundles","closed_at":"…"}],"parts":[{"kind":"approval",…}]}}

An order that only gets its header expires after a minute:

    > {"op":"put","recipe":"order","kind":"header","id":"18","keys":["order:18"],"counts":{"line":2}}
    < {"ok":true,"duplicate":false,"status":"held"}
    > {"op":"take","recipe":"order","queue":"expired","wait_ms":90000}
    < {"ok":true,"delivery":{…,"version":1,"missing":[{"need":"line","kinds":["line"],"have":0,"needed":2},{"need":"funding","kinds":["payment","approval"],"have":0,"needed":1}],"surplus":[],"parts":[…]}}

## Correcting a part
This header announces three lines, but its order has only one:

    > {"op":"put","recipe":"order","kind":"header","id":"25","keys":["order:25"],"counts":{"line":3},"body":"rush"}
    < {"ok":true,"duplicate":false,"status":"held"}
    > {"op":"put","recipe":"order","kind":"line","id":"25/1","keys":["order:25"]}
    < {"ok":true,"duplicate":false,"status":"held"}
    > {"op":"put","recipe":"order","kind":"payment","id":"p25","keys":["order:25"]}
    < {"ok":true,"duplicate":false,"status":"held"}

Its producer amends it, which releases the order. An amendment replaces the counts and the body, so give both:

    > {"op":"amend","recipe":"order","kind":"header","id":"25","keys":["order:25"],"counts":{"line":1},"body":"rush"}
    < {"ok":true,"duplicate":false,"status":"complete","set":"…"}
    > {"op":"take","recipe":"order"}
    < {"ok":true,"delivery":{…,"parts":[{"kind":"header","id":"25","keys":["order:25"],"counts":{"line":1},"received_at":"…","body":"rush"},…]}}

A part can only be amended until its set is released or reaches its deadline. So if a set has several mistakes, correct the one that's holding it up last.

## Revising a recipe
Orders now need a fraud check too. Order 19 is under way when the recipe is revised:

    > {"op":"put","recipe":"order","kind":"header","id":"19","keys":["order:19"],"counts":{"line":0}}
    < {"ok":true,"duplicate":false,"status":"held"}
    > {"op":"revise","recipe":"order","version":2,"timeout_ms":60000,"needs":[{"name":"header"},{"name":"line","count_from":"header"},{"name":"funding","kinds":["payment","approval"],"or_more":true},{"name":"check"}]}
    < {"ok":true}
    > {"op":"stats","recipe":"order"}
    < {"ok":true,"stats":{…,"versions":[{"version":1,"open":1},{"version":2,"open":0}]}}

It finishes without a check, and that's the end of version 1. Any order that begins now needs one:

    > {"op":"put","recipe":"order","kind":"payment","id":"p19","keys":["order:19"]}
    < {"ok":true,"duplicate":false,"status":"complete","set":"…"}
    > {"op":"take","recipe":"order"}
    < {"ok":true,"delivery":{…,"version":1,"parts":[…]}}
    > {"op":"stats","recipe":"order"}
    < {"ok":true,"stats":{…,"versions":[{"version":2,"open":0}]}}

Update in this order:
1. **Consumers,** to handle both versions. A delivery's `version` says which one its set followed, and it may have parts and counts that only the other one knows.
2. **The recipe.** Until then, a part in the new format is refused.
3. **Producers, straight away,** so have them ready. Every order that begins after the revision follows it, even if its parts are in the old format. It waits until its deadline for a new kind of part, and for a new count. So once a producer is updated, have it `amend` the parts that it has sent without that count since the revision, or their orders will expire. An order of the old version ignores the new count, and one that has closed gives a `conflict`. To have fewer to amend, deploy the producer beforehand, and have it fall back to the old format on `bad_request`.
4. **Stop sending the kinds that only old orders need** once `versions` no longer lists the old version. From then on, a new part that fits only that version is a `bad_request`, even if it's late, and so is such an amendment.

## Requests
| `op` | Members, with their defaults | What it does |
|-|-|-|
| `declare` | `recipe`, `needs`, `timeout_ms`, `remember_ms` (a day) | Adds a recipe, as version 1. Its current version can be repeated at any time. A change takes the next number, and is refused while the recipe has any open sets |
| `revise` | those of `declare`, and `version` | Makes the next version current, whatever is open. It can be repeated while that version is current. Any other number or content is a `conflict` |
| `put` | `recipe`, `kind`, `id`, `keys`, `counts` (none), `body` (null) | Adds a part. Its `status` is `held`, `complete` or `late`, or for a retry `expired` |
| `amend` | those of `put` | Replaces a stored part's `counts` and `body`, and replies as `put` does |
| `take` | `recipe`, `queue` (`bundles`), `lease_ms` (30000), `wait_ms` (0) | Leases the set that has been ready longest in `bundles`, `expired` or `late`. `delivery` is null if there's none |
| `ack` | `receipt` | Finishes with a set. It can be repeated while the set is remembered |
| `nack` | `receipt`, `delay_ms` (0) | Gives a set back |
| `extend` | `receipt`, `lease_ms` | Makes the lease end that long from now |
| `stats` | `recipe` | Counts the open sets and those in each queue, and gives the stored weight and the `versions` in use |

**Deliveries.** A delivery has its `set`, a `receipt`, the number of this `attempt`, `closed_at`, its `version` and its `parts`. Each part has its `kind`, `id`, `keys`, `counts`, `received_at` and `body`. An expired set also has `missing` and `surplus`, and a latecomer has `late_for` in place of `version`.

**Needs.** A need has a `name`, and takes parts of any of its `kinds`, which default to its name. It takes exactly `count` parts (1 by default), or at least that many with `or_more`. With `count_from`, each part of that earlier need has to give a number for it in `counts`. Those numbers add up, so a manifest can announce its pallets, and each pallet its boxes.

**Linking.** Within a recipe, parts that share a key are in one set, directly or through other parts. A set's deadline is `timeout_ms` after its first part arrived. In `missing`, `needed` is left out while some of the parts that announce it haven't come, or if one came without that count.

**Versions.** A set follows the version that was current when its first part arrived, and takes its needs, `timeout_ms` and `remember_ms` from it. Linked sets follow the oldest of their versions. A version is *in use* while it's current or has open sets, and a new part's kind and counts have to fit one that is. A set's own version ignores the kinds that it doesn't list and the counts that it doesn't ask for, though they're delivered and count toward the limits. If it asks for a count that wasn't given, the set isn't released. A recipe's versions share its ids, keys, queues and quota. Data from a build without versions opens as version 1, but that build can't open it again afterward.

**Retries.** A part is known by its recipe, kind and id. If you get no reply, send the same part again: it counts once, and the reply says `"duplicate":true`. Give a part the same id each time, or it will count twice. It also counts twice if its set has been acknowledged and forgotten meanwhile, so keep `remember_ms` longer than any producer goes on retrying.

**Amendments.** The part keeps its `received_at`, and its set keeps its version and deadline, and is released at once if it's then satisfied. The kind and the new counts have to fit a version in use. It's a `conflict` if the id isn't known, the keys aren't the part's own (in any order), the part was late, or its set has been released or has reached its deadline. It's also a `conflict`, whose message names the count, if it leaves out a count that the part now has and that its set's version asks of it. If the part already has that content, nothing changes and the reply says `"duplicate":true`, even once its set has closed or its version is out of use. So repeat an amendment that gets no reply, and wait for the reply before you amend that part again, since the last to arrive wins. `put` never replaces a part: afterward, the corrected content is a retry, and the earlier content is a `conflict`.

An amendment that isn't a duplicate is refused for the first of these that applies: `unknown_recipe`, `bad_request`, `conflict`, `full` for the quota, `too_large`, and `full` for the memory. So one that's at fault gets the same refusal when memory is short. There's one exception: a request that there's no memory even to read or check may be `full`, whatever else is wrong with it.

**Redelivery.** A set is delivered again, with the same `set` and parts, whenever its lease runs out. So use `set` to recognize one that you've already handled.

**Errors.** A refusal is `{"ok":false,"error":CODE,"message":TEXT}`. The codes are `bad_request`, `denied`, `unknown_recipe`, `conflict`, `stale_receipt`, `too_large`, `full` and `unavailable`. Nothing has changed, except perhaps after `unavailable`, when you should send the request again. A `put` or `amend` that's the only request under way is always answered, with `full` if there's no room for it, and a retry is still a duplicate then. But if many large requests come at once and don't fit in memory, some of their connections may be closed with no reply.

## Limits
- A line has at most 1 MiB. Names have at most 64 bytes, and ids and keys 128. Times go up to 366 days.
- An id or a key can't have a control character, which is U+0000 to U+001F or U+007F to U+009F. A `put` or `amend` with one is a `bad_request`. Parts that an earlier build stored with them are delivered unchanged.
- There can be 10,000 recipes, each with 8 versions in use, of 64 needs of 16 kinds. A part has 1 to 1,000 keys.
- A part's *weight* is its body's bytes, plus 256 for itself and for each key and count. A set has at most 10,000 parts, and weighs at most 16 MiB, and a part that would take it past either is `too_large`. An amended part's new weight counts in place of its old one, here and in the quota.
- A recipe may store a weight of 1,024 MiB, or what `--quota-mb` says. Acknowledged parts still count, without their bodies, for `remember_ms`, so declare a busy recipe with a low one.
- Everything is kept in memory too. A part takes about its weight. An expired set's report takes more, which no quota counts: under 1 KB for the order above, and up to 150 KB for the largest recipe.
- When a quota or the memory is full, a new part is refused with `full`, and consumers carry on. An amendment, or a new, changed or revised recipe, is refused then too.
- The memory limit is `STET_MEMORY`, or else the container's or the machine's. Data can fill up to about 63% of `1024M`, 47% of `128M` or 40% of `64M`, and almost none of `24M`. That includes the room that's kept back for each open set to expire, and for each set to be taken and acknowledged. The rest is for connections and their requests. A part that links sets also needs room to rewrite their parts' keys.
- There can be 400 connections for each 64 MiB of that limit, and 16 more, so 416 at `64M` and 6,416 at `1024M`. The next is turned away with `full`, whether or not memory is full. The limit is lower if it's over three quarters of `ulimit -Hn`.
- When memory is short, a `take` may wait for other requests to be saved, even beyond `wait_ms`. Its lease only begins after that. It never waits for another consumer to read, so one that's slow or has stopped holds others up for no time at all. One that reads nothing of a reply for 60 seconds is reset, whether or not memory is short.

Advice for operators:
- **Lowering `remember_ms` frees nothing that has already closed,** since a closed set keeps the time that it had. So a recipe that's shut out by its quota needs a larger one.
- **A full quota also refuses the parts that open sets are waiting for,** so those sets may expire. Raise the quota before `weight` in `stats` reaches it.
- **`timeout_ms` should outlast an outage.** Time that the server is down counts toward deadlines.

## Speed
The server takes about 9,700 small parts a second. That's the median of 15 runs, which ranged from 8,300 to 10,700, on a virtual machine whose four cores were shared with the producers.

slow/throughput.py does the measuring. In each run it starts the program from `stet build` on empty data, and 32 producers each send 1,000 orders of three parts over loopback, without waiting for each reply. The time runs from the first request to the last reply, and nothing is consumed meanwhile.

Expiry doesn't keep up with producers at that pace. So if most of their sets expire, those reach their queue late.

## What's proved
The proofs rule out the mistakes below. They don't show that a good request is accepted, that a timer runs or that a bundle is ever delivered, which is only tested.

A set is *open* until it's released as a bundle or expires, and then it's *closed*. These are proved of every change to the data, including any that's added later:
- **No stored part is lost or doubled.** Each is in exactly one set. Its body is kept until that set is acknowledged, and its id and keys for `remember_ms` after that.
- **No bundle is incomplete.** When a set is released, its parts satisfy its version of the recipe, and have given every count that this version asks of them. No set stays open once they do.
- **Related parts stay together.** Latecomers aside, a recipe's parts that share a key are in the same set.
- **A closed set is final.** No part joins it or moves to another set, and its queue and its report never change. Only a part's counts and body can ever be replaced, and only while its set is open and before the deadline.
- **Latecomers are kept apart.** A new part is late exactly when one of its keys belongs to a set that has closed, or whose deadline has come. It's then alone in a new entry of the late queue, and no set is opened or grows.
- **A set has one consumer at a time.** It can't be leased again until its lease has run out or it has been given back. It's only acknowledged under its latest receipt, and that's final.
- **No set expires early, or is released late.** A set only expires once its first part has waited for all of `timeout_ms`, and is only released before then.
- **An expired set's report is exact.** It lists just the needs that have too few parts, too many, or a count that isn't known, each with the right `kinds`, `have` and `needed`.
- **A set follows the version that it began under.** That's the oldest version that was current when any of its parts arrived, and it's kept unchanged while it has open sets.

These are proved of the functions that carry out today's requests:
- **`declare` and `revise`** store the needs and times that were asked for, and never accept two needs with the same name or kind. They change no open set, nor the version that it follows. A revision never leaves more than 8 versions stored.
- **`put`** stores a new part with its keys, counts and body, and only if its kind and counts fit one stored version. A retry stores nothing. The part starts a set or joins one that has one of its keys, and no other part moves unless its set has one of those keys. The status is that of the part's set.
- **`amend`** stores the counts and body that were sent, and only if the keys are the part's own, the counts fit a stored version and the set is still open. So no consumer has had the mistaken part. It changes nothing else about any part, nor any set's version or deadline, and it never takes away a count that the set's version asks of the part. The status is that of the part's set. No other request, and no timer, replaces a part's counts or body.
- **An amendment is a duplicate** exactly when its keys, its counts and its body's SHA-256 match those that are stored. A duplicate changes nothing, and nor does an amendment that's refused for its own fault or the quota.
- **`take`** leases a set from the recipe and queue that were asked for, for the time that was asked for, and gives its stored version. Each part that's read for the delivery is that set's own, and none is read after the acknowledgment. Each piece that's read of a report, or of a part's keys or body, is as it's stored.
- **`ack`, `nack` and `extend`** change no set but the one that's leased under the receipt that was given. If they succeed, that set is acknowledged, given back with the delay that was asked for, or leased for the time that was asked for.

The proofs stop here:
- They only cover a part until it's forgotten, `remember_ms` after its set's acknowledgment. A retry or a latecomer that comes later is a new part, even if it has a mistake that was amended. Nor do they stop a delayed amendment from undoing a later one.
- They take the store's word for how its tables behave and survive a crash, and the machine's for the time.
- They show that an empty server's data is right, and that each change keeps it so. Nothing checks that of data that an earlier build saved.

As a second line of defense, separate code checks most of the first list again on every change, and refuses to save one that fails. It also checks two things that aren't proved: that no closed set is empty, and that a version is no longer stored once it's out of use.

## What's only tested
Everything else is only tested, and that includes these:
- **The protocol.** A request is parsed, its body is turned into the text that's stored, and it's handed to the right function. The reply is written correctly, a delivery skips and repeats no part, and `late_for` and `stats` are right.
- **Progress.** Good requests are accepted, sets expire and are forgotten on time, and ready sets are delivered, in order, to consumers that may be waiting.
- **Refusals.** Each has the right code, and signing in, the limits and the rule on an id's characters are enforced. `put` stores the right SHA-256, and tells a retry from a `conflict`.
- **All that's said of memory.** A full server can be emptied, a part that's sent alone gets a reply, a shortage doesn't change why an amendment is refused, and a change that's refused for lack of memory is undone.

Most tests run the real server on a simulated network, disk and clock, where src/crashes.tests adds crashes and disk faults. src/model.tests compares putting, amending and the queues with a plain model, while recipes are changed and revised. src/versions.tests and src/part.tests open data that earlier builds saved. The scripts in test/ run the built server at its largest sizes, through a kill, and with its memory full while clients crowd it, read slowly or send the costliest parts.

To check all of this, run `stet prove --thorough` and then `stet test --thorough --scripts`. The scripts in slow/ are run by hand, and each says how. They have the longest cases, and the measurements of speed and memory.

## The code
The modules are in src/. A request passes through the first three groups in order.
- **Connections.** **main** reads the options and listens. **talk** is one connection's loop, and **sign_in** checks its token. **lines** reads a request, however long, and **requests** hands it on. **sending** writes the reply. **protocol** has the wire format, and **refusal** the error codes.
- **Finding room.** **admission** lets in the requests that add data, and **consumers** those that take and settle sets. Both ask **memory** what fits, and save through **storage**. **waiting** lets a `take` wait for a set.
- **Changes.** **versions**, **putting**, **amending** and **queues** are the changes that requests make. **expiring** and **forgetting** are those that time makes, and **timers** runs them. **assembly** has the helpers that putting, amending and expiring share. **linking** works out which sets a part joins, and **reading** reads a closed set for its delivery.
- **Rules on plain values.** These are in **recipe**, **part**, **tally** and **delivery**.
- **The data.** **state** has the stored tables, and **invariants** checks every change to them.
- **Proofs.** **validity** says what's proved of the tables, and **counting** and **putting_proofs** have the lemmas. None of the three runs.
