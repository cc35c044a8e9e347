# Keep the Freighter Level

A tramp shipping game, served as a JSON API. You command a box-shaped freighter: accept loads, give
them holds, trim her with ballast, and name your ports of call. Each leg takes two to four real
days. Come back to your freight, or to the survey that held you in port.

## Run it

    stet build
    tmp/main

It listens on `HOST` and `PORT` (127.0.0.1 and 8080), and keeps its data in `DATA` (data/).
`STET_MEMORY` limits its memory, which is otherwise the container's or the machine's. With less than
128M it refuses to start, and leaves the saved game as it was.

### How many can play

The game admits 24 accounts for each MB of memory above 44. That's 2,016 at 128M, 5,088 at 256M and
23,520 at 1G. It's then full, and a join gets 507 `game_full` until someone leaves or you restart it
with more. Those who have accounts play on, even in a saved game that's past the limit.

### What grows with use

| What | Where it's kept | How much an account can add |
|-|-|-|
| Retry keys and their replies | On the disk, for a day | 1,000 a day. That's about 3 MB with ten loads aboard, and at most about 65 MB |
| Records of unloading | In memory and on the disk, until the account is deleted | 15 a day on average, at 300 bytes each |
| The account, its sessions and its ship | The same | About 8 KB with ten loads aboard. It stops at 20 sessions of 400 bytes, and 152 loads of 650 |

One address can make 600 accounts an hour. The log, on standard error, also grows with each write.

**Add 1 MB to the 128M for every 300 records,** and count each load beyond ten in a ship as two
records. That also covers the accounts that the extra memory admits. At each start, the log says
what "data and code now use". Keep that under 30% of the limit.

The disk's caches and indexes level off at about 40% of the limit, however many keys there are, and
the log may then warn that half of memory is used. Joins fail from 70%, and other writes get 507 from
75%. They also get 507 if the disk is full, and nothing limits the keys of all accounts together, so
give it enough. A flood of 400 accounts takes about 1 GB.

A game from a build that had no standing orders, or kept its keys in memory, opens as it is. That
build can't open it again, so copy `DATA` first if you may want to go back.

## A first voyage

This makes a plan for the day's smallest load, tries it, and carries it out. It needs curl and jq.

    url=127.0.0.1:8080
    token=$(curl -s $url/join --json '{"name": "ann", "password": "a long password"}' | jq -r .token)
    api() { route=$1; shift; curl -s -H "Authorization: Bearer $token" "$url$route" "$@"; }

    api /ship --json '{"name": "Plimsoll"}' | jq .figures
    load=$(api /offers | jq '.offers | min_by(.volume_m3)')
    plan=$(echo "$load" | jq '{accept: [{offer: .id, stowage: {upper_2: .tons}}], calls: [.destination]}')
    api /ship/trial --json "$plan" | jq '.ship.figures, .survey.cleared, .survey.legs[].reasons, .estimate'
    api /ship/plan --json "$plan" | jq '.status, .voyage'

That will hardly pay for the fuel. The money is in filling her for several ports at once.

## The ship

She's 120 m long and 16 m wide. Holds are numbered from the bow, and `GET /handbook` has every size.
She starts at Saltwick with 300 t of free fuel and no money. Fuel can't be sold or pumped out.

    stern                                                            bow
    +----------+----------+----------+----------+----------+-----------+
    | engine   | upper_4  | upper_3  | upper_2  | upper_1  |           |
    | aft_peak | lower_4_ | lower_3_ | lower_2_ | lower_1_ | fore_peak |
    | fuel     | bottom_4_| bottom_3_| bottom_2_| bottom_1_|           |
    +----------+----------+----------+----------+----------+-----------+
    A name that ends in _ is a pair, such as lower_4_port and lower_4_starboard.

Before each leg she's surveyed three ways: as she leaves, as she'll arrive with less fuel, and once
that port's cargo is off. She sails only if she has the fuel, and all three are within these limits:

| Limit | |
|-|-|
| Depth | 7.00 m of draught amidships, and the port's depth at her deeper end |
| Trim | 2.00 m by the head or the stern |
| Stability | GM of at least 0.30 m. A tank that's partly full costs some of it |
| List | 3.0° |
| Bending | 30,000 t·m, hogging or sagging, read at every metre of the hull |

## Routes

| Route | Body | |
|-|-|-|
| `POST /join`, `POST /login` | `{"name", "password"}` | Gives the token for the routes below |
| `POST /logout`, `DELETE /me` | | Ends the session, or deletes the account and its ship |
| `GET /handbook` | | The hull, limits, goods and ports. It needs no token |
| `POST /ship` | `{"name"}` | Launches your one ship |
| `GET /ship` | | Her figures, cargo and earnings, and whether she's `in_port`, `at_sea` or `held` |
| `GET /offers` | | Today's loads at her port |
| `POST /ship/cargo` | `{"offer": ID, "stowage": {HOLD: tons}}` | Accepts a whole load, and stows it |
| `PUT /ship/stowage` | `{"loads": {ID: {HOLD: tons}}}` | Moves the named loads, all at once |
| `POST /ship/cargo/ID/unload` | | Puts a load ashore here, unpaid |
| `PUT /ship/ballast` | `{"tanks": {TANK: tons}}` | Sets every tank. One that's left out is emptied |
| `PUT /ship/fuel` | `{"tons"}` | Buys fuel up to that level, at most 450 t. She burns 2 t an hour |
| `PUT /ship/top-up` | `{"tons"}` | Leaves a standing order to buy fuel up to that level along her routes. 0 cancels it |
| `GET /ship/survey?call=PORT&call=PORT` | | Surveys a route without sailing, as far as she'd get |
| `POST /ship/sail` | `{"calls": [PORT]}` | Sails to up to 20 ports in turn, until a survey holds her. With no top-up, full tanks last four legs at most |
| `POST /ship/trial` | A plan | Shows what the plan would come to, and changes nothing |
| `POST /ship/plan` | A plan | Carries it out, whole or not at all |
| `GET /ship/unloadings?limit=50&from=NEXT` | | Every load that has come off, and what it paid |

A refusal is `{"error": code, "message": text}`. Send an `idempotency-key` header to retry a write.
For a day, a retry of an order gets the first reply and changes nothing. You can use 1,000 keys a
day. After that a new key gets 429 `too_many`, and writes without one still work.

## A standing order for fuel

    api /ship/top-up -X PUT --json '{"tons": 300}' | jq .top_up_tons

At each call that has another leg after it, that port's cargo comes off, and she then buys fuel up to
this level. It's bought on account at that port's price, goes into `fuel_bills`, and takes no time.
She buys none if she already has that much, and no more even if the next leg needs it. The order
buys nothing where you order her to sail from, or at her last call.

The level is a whole number from 0 to 450. You can give it in port or while she's held, and doing so
buys nothing and doesn't release her. It stands from voyage to voyage until you replace it, and 0
cancels it. The ship shows it as `top_up_tons`, which is left out when there's none.

Her next leg is surveyed with the new fuel aboard. Fuel lies aft, so a large top-up can itself get
her held, and it can't be sold back. Previews, trials and plans all count on the order, so try the
route first.

## Loading plans

    {"unload": [ID],
     "restow": {ID: {HOLD: tons}},
     "accept": [{"offer": ID, "stowage": {HOLD: tons}}],
     "ballast": {TANK: tons},
     "fuel_tons": N,
     "calls": [PORT]}

The parts apply in that order, each under the rules of its own route. One that's left out changes
nothing, and `"ballast": {}` empties every tank.

A trial gives the `ship` as she'd lie once the work in port was done. With `calls`, it also gives
her `survey` for them, and an `estimate` of the legs that are cleared: their `hours`,
`fuel_burned_tons` and `freight`, and the loads left `undelivered`. Its `fuel_bill` is for all the
fuel that the plan buys, here and by her standing order, up to and including a call where she'd be
held. A trial reserves no offer, and ignores a retry key.

Carried out without `calls`, a plan may leave her outside the limits, and a ship that's held stays
held. With `calls` she also sails, but only if every leg would be cleared. Otherwise it gets 409
`not_cleared`, with the leg and its first reason, and nothing is done.

Apart from that, both routes refuse a plan in the same words. A load that's named twice gets 400
`named_twice`. Otherwise the first part that's at fault gets the status and code that its own route
would give, and the message has the ID of a load that's to blame.

## What's proved, checked and tested

**Proved, of the survey:**
- Every ton of cargo and ballast is counted once, where its hold or tank is: along her, across her
  and above her keel. A ballast tank costs stability just when it's neither empty nor full.
- A survey is clear exactly when she has the fuel and is within the limits at all three stages, by
  exact arithmetic. So rounding never decides it.
- Each stage names just the limits that she breaks there. A player is given at least one reason
  when she's refused, and none when she's cleared.
- A ship that's cleared is within the load line, trim, stability, list and bending limits at every
  level of fuel on the way.
- With no tank overfilled, she's never cleared with over 10,176 t aboard, or with over 400 t more
  on one side than on the other.
- A route that's sailed straight after its preview gets the preview's surveys, leg by leg. She's
  held just where it said, or else finishes the route. The two refuse the same routes.

**Proved, of orders and voyages:**
- Ordered from one port to another, she sails if the survey is clear, and is otherwise held with
  that survey. The same goes for each later leg. She's due after the chart's hours.
- No order changes her at sea, where only her fuel goes down. On arrival just that port's loads come
  off, and her earnings rise by their freight. Nothing else changes her earnings.
- The tons accepted equal the tons aboard plus the tons unloaded.
- In port, she takes a load or restows her cargo exactly when the order places every ton and the
  holds have the room. Each load goes where the order says, and the others stay where they are.
- A load comes aboard on the terms of today's offer at her port. Any load can be put ashore in port.
- In port, she takes any ballast or further fuel that her tanks can hold. She gets fuel only when
  you buy it, or by her standing order as she arrives.
- After her launch, each ton of fuel that comes aboard is billed once, at the price of the port
  where she takes it, and nothing else is billed.
- On arrival she buys just enough to reach her standing order's level, and none at her last call.
  Ordering her to sail buys none.
- A new ship has no standing order. She takes one exactly when she isn't at sea, and that changes
  nothing else. No other order or arrival changes it.

**Proved, of plans:**
- Carried out at the moment of its trial, a plan saves just the trial's ship and records. With
  calls, that ship has sailed, and every leg of the trial's survey is clear.
- It's refused only with its trial's own refusal, or for the leg that the trial didn't clear, and
  nothing then changes. The compiler checks that the route of a trial saves nothing.
- Just the loads in `unload` get records. Those in `accept` come last in her cargo, in the order
  listed and stowed as it says, and a new load has the terms of today's offer at her port.
- A trial's ship has the ballast and fuel that were asked for, and her old status and standing
  order. The fuel is billed at the port's price, and its surveys are those of a preview.
- An estimate is right for the voyage as far as she gets: its hours, the fuel burned, the freight,
  the loads left aboard, and the cost of her top-ups, which is nothing with no standing order.

Three things about plans are only tested: which ones a trial refuses, where the loads that were
already aboard end up, and that the reply's `fuel_bill` adds the fuel bought in port to the top-ups.

**Proved, of every route and every background job.** The store also checks these on every change,
and saves nothing that breaks one:
- No ship is put to sea without a clear survey of what she then carries.
- A load stays aboard until it has a record of unloading, at the port where the ship is. Records
  are final, and add up to the ship's totals of tons and freight. No load is accepted twice.
- A player changes only their own ship, records and kept replies, and has no records without a ship.
- A ship and her records are removed only once her player's account is gone. The compiler checks
  that only the handler of `DELETE /me` can remove an account.

**Proved, of privacy:** another player's ship, records and kept replies make no difference to what
you get when you ask for your ship, your offers or a trial, even if it's a refusal. Nor do they
change the reply that's kept for your retry. A preview uses only your own ship.

**Where the proofs stop:**
- What each order and each arrival does to her is proved. That the routes, and the job that brings
  ships in, do nothing else to her is only tested. So a slip there could buy fuel that you didn't
  order: the store's rules guard her cargo, freight and clearance, but not her fuel bills or
  standing order.
- The proofs don't cover signing in, reading a request or writing a reply, or that a route acts for
  the player who called it.
- The limits are as src/proofs/seaworthy.stet states them, and the spaces as src/proofs/drawings.stet does. The
  chart's hours, depths and fuel prices, the holds' volumes, and the room that each kind of cargo
  takes are taken as given.
- The proofs cover only work that runs to its end, and trust the store to keep what it's given.
- The rules about cargo end when the account is deleted. That no other route is given the handler
  of `DELETE /me` isn't proved, and is tested only for logging out.
- The store's rules don't stop a change from swapping a ship that has never carried anything for a
  new one. No route does.
- Restowing, that no load is accepted twice, and that the freight matches the records are proved for
  data that this program saved, starting from an empty store.

**Only checked,** on every change: a ship at sea doesn't change until she's due, so she never
arrives early. The job that deletes a leaver's rows checks that the account is gone.

**Only tested:**
- That the formulas are those of a floating box, against a model that adds up thin slices.
- The exact figures that are shown. Which side of a limit each is on is proved.
- The chart, the handbook, what's on offer, and that an open offer is found when you ask for it.
- That ships are brought in when they're due.
- That a plan takes just the values that its parts' own routes do, and what the replies say.
- That the list of unloadings and the replies to writes tell nothing of another player.
- That a retry gets the first reply and is carried out once, and the daily limit on retry keys.
- That a full game turns newcomers away and keeps its players, and that the server refuses too
  little memory.
- That a flood of keys leaves a full game open to its players. test/flood.stet is a small flood, and
  `slow/flood.sh` runs it with 400 accounts.
- That a deleted account's rows are erased, and that an older saved game opens.
- That play survives races, crashes and a failing disk.
