# Matching Message Assembler
A TCP queue that holds related messages from different producers until a declared set is complete, and then delivers them as one acknowledged bundle. Sets that don't complete in time go to a second queue with a list of what's missing, and latecomers go to a third. Every change is on disk before it's confirmed.

    stet build
    tmp/main --listen 127.0.0.1:7400 --data data

For production, build with `stet release`, which writes the program to out/.

To listen where other machines can connect, set `TOKENS=shop:SECRET,billing:SECRET`, with 16 or more random bytes in each secret. A connection's first line must then be `{"op":"auth","token":"SECRET"}`. Any client that's let in may use every recipe. There's no TLS, so use a private network or a tunnel.

## An order
Each request and each reply is one JSON object on one line, so any line-based TCP client will do. An order needs its header, as many lines as the header announces, and a payment or a credit approval:

    > {"op":"declare","recipe":"order","timeout_ms":60000,"needs":[{"name":"header"},{"name":"line","count_from":"header"},{"name":"funding","kinds":["payment","approval"],"or_more":true}]}
    < {"ok":true}

The line and the payment have no key in common. The header comes last, and links them:

    > {"op":"put","recipe":"order","kind":"line","id":"17/1","keys":["order:17"],"body":{"sku":"tea"}}
    < {"ok":true,"duplicate":false,"status":"held"}
    > {"op":"put","recipe":"order","kind":"payment","id":"p9","keys":["invoice:9"],"body":{"cents":450}}
    < {"ok":true,"duplicate":false,"status":"held"}
    > {"op":"put","recipe":"order","kind":"header","id":"17","keys":["order:17","invoice:9"],"counts":{"line":1}}
    < {"ok":true,"duplicate":false,"status":"complete","set":"…"}

A consumer takes the bundle, and acknowledges it with the receipt that it was given:

    > {"op":"take","recipe":"order","wait_ms":5000}
    < {"ok":true,"delivery":{"set":"…","receipt":"…","attempt":1,"closed_at":"…","parts":[{"kind":"header","id":"17","keys":["invoice:9","order:17"],"counts":{"line":1},"received_at":"…","body":null},…]}}
    > {"op":"ack","receipt":"RECEIPT"}
    < {"ok":true}

An approval for that order is now late:

    > {"op":"put","recipe":"order","kind":"approval","id":"a3","keys":["order:17"]}
    < {"ok":true,"duplicate":false,"status":"late","set":"…"}
    > {"op":"take","recipe":"order","queue":"late"}
    < {"ok":true,"delivery":{…,"late_for":[{"set":"…","queue":"bundles","closed_at":"…"}],"parts":[{"kind":"approval",…}]}}

An order that only gets its header expires after a minute:

    > {"op":"put","recipe":"order","kind":"header","id":"18","keys":["order:18"],"counts":{"line":2}}
    < {"ok":true,"duplicate":false,"status":"held"}
    > {"op":"take","recipe":"order","queue":"expired","wait_ms":90000}
    < {"ok":true,"delivery":{…,"missing":[{"need":"line","kinds":["line"],"have":0,"needed":2},{"need":"funding","kinds":["payment","approval"],"have":0,"needed":1}],"surplus":[],"parts":[…]}}

## Requests
| `op` | Members, with their defaults | What it does |
|-|-|-|
| `declare` | `recipe`, `needs`, `timeout_ms`, `remember_ms` (a day) | Adds a recipe. It can be repeated at any time, but can only be changed while the recipe has no open sets |
| `put` | `recipe`, `kind`, `id`, `keys`, `counts` (none), `body` (null) | Adds a part. Its `status` is `held`, `complete` or `late`, or for a retry `expired` |
| `take` | `recipe`, `queue` (`bundles`), `lease_ms` (30000), `wait_ms` (0) | Leases the set that has been ready longest in `bundles`, `expired` or `late`. `delivery` is null if there's none |
| `ack` | `receipt` | Finishes with a set. It can be repeated while the set is remembered |
| `nack` | `receipt`, `delay_ms` (0) | Gives a set back |
| `extend` | `receipt`, `lease_ms` | Makes the lease end that long from now |
| `stats` | `recipe` | Counts the open sets and those in each queue, and gives the stored weight |

**Needs.** A need has a `name`, and takes parts of any of its `kinds`, which default to its name. It takes exactly `count` parts (1 by default), or at least that many with `or_more`. With `count_from`, each part of that earlier need has to give a number for it in `counts`. Those numbers add up, so a manifest can announce its pallets, and each pallet its boxes.

**Linking.** Within a recipe, parts that share a key are in one set, directly or through other parts. A set's deadline is `timeout_ms` after its first part arrived. In `missing`, `needed` is left out while some of the parts that announce it haven't come.

**Retries.** A part is known by its recipe, kind and id. If you get no reply, send the same part again: it counts once, and the reply says `"duplicate":true`. Give a part the same id each time, or it will count twice.

**Redelivery.** A set is delivered again, with the same `set` and parts, whenever its lease runs out. So use `set` to recognize one that you've already handled.

**Errors.** A refusal is `{"ok":false,"error":CODE,"message":TEXT}`. The codes are `bad_request`, `denied`, `unknown_recipe`, `conflict`, `stale_receipt`, `too_large`, `full` and `unavailable`. Nothing has changed, except perhaps after `unavailable`, when you should send the request again.

## Limits
- A line has at most 1 MiB. Names have at most 64 bytes, and ids and keys 128. Times go up to 366 days.
- There can be 10,000 recipes, each with 64 needs of 16 kinds. A part has 1 to 1,000 keys.
- A part's *weight* is its body's bytes, plus 256 for itself and for each key and count. A set has at most 10,000 parts, and weighs at most 16 MiB.
- A recipe may store a weight of 1,024 MiB, or what `--quota-mb` says. Acknowledged parts still count, without their bodies, for `remember_ms`, so lower that for a busy recipe.
- Everything is kept in memory too, where it takes about its weight. When a quota or the memory is full, `put` is refused with `full`, and consumers carry on.

On a 4-core machine, 32 producers put about 11,000 small parts a second.

## What's proved
- No request or timer adds a part to a closed set, moves one from it to another set, or changes which queue it's in or what it lacked. A closed set is only removed once it has been acknowledged. These take the store's word for how its tables behave.
- A tally of some parts says "complete" exactly when they satisfy the recipe, and adding two tallies counts the parts of both. So a complete tally never has fewer parts than any of them announced.
- A part passes the check against its recipe exactly when its kind is in the recipe and it gives just the counts that are its to announce.
- An incomplete tally's report is never empty, and lists each need that's short of parts.
- For one set's lease: it's never granted while another is running or after the acknowledgment, only the latest receipt can acknowledge, extend or return it, and an acknowledgment is final.

**Checked on every change,** which isn't saved if one is broken (src/invariants.stet): each part is in exactly one set, a part and its body stay as they were sent until they're acknowledged, parts that share a key are in the same set, and a new bundle satisfies its recipe when its parts are counted afresh.

**Only tested:** the rest. That includes the protocol and what's written in a delivery, that each request uses the right tally and lease, deadlines, the rest of an expired set's report, recognizing retries and latecomers, the order of the queues, waiting, signing in and the limits. Assembly and the queues are compared with a plain model (src/model.tests), crashes and disk faults are simulated (src/crashes.tests), and test/ runs the built server at its largest sizes, through a kill and with its memory full.

## The code
- **recipe**, **part**, **tally** and **delivery** have the rules, on plain values.
- **state** has the stored tables, and **invariants** what every change to them must keep.
- **assembly** and **queues** are the changes that producers and consumers make, and **timers** runs those that time makes.
- **main**, **talk**, **protocol**, **refusal**, **sign_in**, **waiting** and **sending** handle connections.
