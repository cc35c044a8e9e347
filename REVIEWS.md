# Reviews

## 2027-01-09, of 539f283

One bug, which loses nothing but refuses a valid plan.

### Bug: a plan refuses tons such as `310.0`, which each order's own route takes

**Input,** with a new ship at Saltwick. Send this to `POST /ship/trial` or `POST /ship/plan`:

    {"fuel_tons": 310.0}

**The right answer** is 200, with 310 t of fuel and bills of 1,000, which is what
`PUT /ship/fuel {"tons": 310.0}` gives. README.md says that a plan's parts apply "each under the
rules of its own route", and that a part is refused with what "its own route would give".

**What it did:** 400 `bad_request`, "fuel_tons: must be a whole number, without a point".

It's the same wherever a plan has tons. A player meets it by halving a load between port and
starboard in Python, where `380 / 2` is sent as `190.0`. Here ID is `saltwick-2027-01-09-10`, of
380 t, and STOWAGE is `{"lower_2_port": 190.0, "lower_2_starboard": 190.0}`:

| In a trial or a plan | Gets | The same work by its own route | Gets |
|-|-|-|-|
| `{"accept": [{"offer": ID, "stowage": STOWAGE}]}` | 400 | `POST /ship/cargo` | 201 |
| `{"restow": {ID: STOWAGE}}`, once it's aboard | 400 | `PUT /ship/stowage` | 200 |
| `{"ballast": {"fore_peak": 1.0}}` | 400 | `PUT /ship/ballast` | 200 |

### For the owner to decide

- **A standing order can pay for the fuel that gets her held,** as NOTES.md says. Set it to 450 on a
  new ship, and sail to Tern Shoals and Saltwick. She's billed 38,400 at Tern Shoals, and is held
  there, 2.16 m down by the stern, until her player comes back. The fuel can't be sold, though 100 t
  in `fore_peak` frees her. With no order she has the fuel for both legs. She's also held at 388,
  and sails on at 387. Nothing in the reply to either order warns of it, and only a preview or a
  trial does. Should she buy less, or should the player be warned?

### What was tried, and held

All of it was on the built server, with its clock shifted from outside for the voyages.

- **Whole games, against a model written apart from the code:** 30 players, 1,445 trials and 3,419
  legs, on routes of up to 20 calls, with standing orders and a kill before every voyage's end. The
  figures, findings, holds in port, estimates, bills, freight and records all agreed, and each of
  the six limits was broken over 100 times.
- **Odd input,** to orders, trials and plans: nulls, repeated and escaped names, huge numbers, deep
  nesting, bad UTF-8, IDs of 100 KB, and odd retry keys, queries and ship names. None got a 500.
- **Strangers:** no token, a made-up one, another player's cursor, and joining under the name of a
  deleted account.
- **Repeats and races:** 64 twins of a plan, 64 unloadings of one load, 64 fuel orders, and 1,100
  keys from 32 callers at once. Retries after a new login, a kill and an upgrade.
- **Restarts:** after 20 days down, 400 ships caught up on 3,600 arrivals in 0.4 s. Until then, a
  read shows her still at sea on an old leg.
- **Saved data:** a game from the build before standing orders, a second server on one folder, a
  folder reached by a link, and each file cut short or removed. It either gave the same replies, or
  refused to start.

Not tried: a full disk, and slow/flood.sh.
