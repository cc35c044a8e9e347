# Reviews

## 2027-01-09, of 539f283

One bug, which loses nothing but refuses a valid plan.

### Bug: a plan refuses tons such as `310.0`, which each order's own route takes

**Input,** with a new ship at Saltwick. Send this to `POST /ship/trial` or `POST /ship/plan`:

    {"fuel_tons": 310.0}

**The right answer** is 200, with 310 t of fuel and bills of 1,000, which is what
`PUT /ship/fuel {"tons": 310.0}` gives. README.md says that a plan's parts apply "each under the
rules of its own route", and that a part is refused with what "its own route would give".

**What it did:** 400 `bad_request`, "fuel_tons: must be a whole number, without a point".

It's the same wherever a plan has tons. A player meets it by halving a load between port and
starboard in Python, where `380 / 2` is sent as `190.0`. Here ID is `saltwick-2027-01-09-10`, of
380 t, and STOWAGE is `{"lower_2_port": 190.0, "lower_2_starboard": 190.0}`:

| In a trial or a plan | Gets | The same work by its own route | Gets |
|-|-|-|-|
| `{"accept": [{"offer": ID, "stowage": STOWAGE}]}` | 400 | `POST /ship/cargo` | 201 |
| `{"restow": {ID: STOWAGE}}`, once it's aboard | 400 | `PUT /ship/stowage` | 200 |
| `{"ballast": {"fore_peak": 1.0}}` | 400 | `PUT /ship/ballast` | 200 |

### For the owner to decide

- **A standing order can pay for the fuel that gets her held,** as NOTES.md says. Set it to 450 on a
  new ship, and sail to Tern Shoals and Saltwick. She's billed 38,400 at Tern Shoals, and is held
  there, 2.16 m down by the stern, until her player comes back. The fuel can't be sold, though 100 t
  in `fore_peak` frees her. With no order she has the fuel for both legs. She's also held at 388,
  and sails on at 387. Nothing in the reply to either order warns of it, and only a preview or a
  trial does. Should she buy less, or should the player be warned?

### What was tried, and held

All of it was on the built server, with its clock shifted from outside for the voyages.

- **Whole games, against a model written apart from the code:** 30 players, 1,445 trials and 3,419
  legs, on routes of up to 20 calls, with standing orders and a kill before every voyage's end. The
  figures, findings, holds in port, estimates, bills, freight and records all agreed, and each of
  the six limits was broken over 100 times.
- **Odd input,** to orders, trials and plans: nulls, repeated and escaped names, huge numbers, deep
  nesting, bad UTF-8, IDs of 100 KB, and odd retry keys, queries and ship names. None got a 500.
- **Strangers:** no token, a made-up one, another player's cursor, and joining under the name of a
  deleted account.
- **Repeats and races:** 64 twins of a plan, 64 unloadings of one load, 64 fuel orders, and 1,100
  keys from 32 callers at once. Retries after a new login, a kill and an upgrade.
- **Restarts:** after 20 days down, 400 ships caught up on 3,600 arrivals in 0.4 s. Until then, a
  read shows her still at sea on an old leg.
- **Saved data:** a game from the build before standing orders, a second server on one folder, a
  folder reached by a link, and each file cut short or removed. It either gave the same replies, or
  refused to start.

Not tried: a full disk, and slow/flood.sh.

## 2027-01-09, a second review, of a3b5a90

The code is as it was, so the bug above is still open. This review looked where that one didn't:
memory, a full disk, the clock, and years of play. It found one more bug, which loses nothing.

### Bug: with 48M or 64M, a flood of retry keys keeps others from joining and logging in

**Input.** Start the server with `STET_MEMORY=48M`, on a disk with plenty of room.
1. Make 1,000 accounts, each with a ship and the day's ten smallest loads. A restart after 500 saves
   waiting for the limit on joining. The log's next start gives 10 MB in use, so this is within
   README.md's "allow four times what the accounts, ships and records take".
2. Have 400 of them, 12 at a time, each send `PUT /ship/fuel {"tons": 300}` 1,000 times, with a new
   `idempotency-key` each time. That takes two or three minutes.
3. About once a second meanwhile, have another player log in, and a newcomer join.

**The right answer** is 200 to all of it. Rule 7 in NOTES.md says that while the disk has room,
nobody's retry keys can keep me from joining, logging in or commanding my ship. README.md says that
48M works.

**What it did:** logins and joins got 503, on and off through the flood. Some of the flood's own
orders got 503 or 507, though they were within their 1,000 keys.

| Memory | Accounts | Tries where the login or the join got 503 | Of the 400,000 orders |
|-|-|-|-|
| 48M | 1,000 | 27 of 89 | 441 got 507, 211 got 503, and 3 got no reply |
| 48M, again | 1,000 | 22 of 72 | 42 got 507, and 69 got 503 |
| 48M | 402 | 5 of 86 | 5 got 503 |
| 64M | 1,500, which take 12 MB | 17 of 80 | All got 200 |
| 48M, with no keys sent | 1,000 | None of 41 | All got 200 |

A bystander's own orders always got 200, and all was well within seconds of the flood's end. Nothing
failed at 128M with 2,700 accounts, or at 256M with 6,000 accounts and a million keys.
slow/flood.sh passes.

### For the owner to decide

- **Accounts alone can close the game.** NOTES.md lets anyone make any number, and they never expire.
  At 256M, about 23,300 with ten loads each got newcomers 503, and one address can make those in 39
  hours. At 48M it took 3,500, or six hours, and players couldn't log in either. That was still so a
  minute later, and a restart lets only a few more in. Those who were signed in could play on.
  README.md tells only of 507 for writes. Should idle accounts expire, or their number be limited?
- **A disk that keys have filled may stay full after they expire.** With the clock put on by four
  days, orders still got 507 two minutes later, until the disk was given more room. In one run of
  two, 5 of 20 ships also stayed at sea until then. `/healthz` gave 200 with the disk full. The full
  disk was simulated, and only roughly, so try a real one before acting on this.

### What was tried, and held

All of it was on the built server, with its clock shifted and its disk writes refused from outside.

- **A full disk:** no order that got 507 took effect, and retries got their first replies, also
  after a kill. Once there was room, every ship ended with the right freight and fuel bills.
- **Three years of one player,** at 48M: 16,500 records, each listed once at either page size, and
  all erased from the files after the account was deleted. README.md's first voyage was cleared on
  each of those 1,100 days.
- **A ship with 122 loads,** each in every hold, at 48M: restows, trials, plans and retries, and
  plans near the largest body from 64 callers at once. Also 60 joins, and 60 logins, at once.
- **The daily limit on keys,** over several days, with retries in a key's last minutes, quoted keys,
  and a key on `DELETE /me`. An expired key's place is free within about ten seconds.
- **The clock set back** by 48 hours at sea, and by 30 after an arrival: the load was paid for once.
- **A plan against each order's own route,** on content types, malformed stowage and ballast, and
  repeated names. Only a gzipped body differed, with 400 in place of 415.
