# Keep the Freighter Level

A tramp shipping game, served as a JSON API. You command a box-shaped freighter: accept loads, give
them holds, trim her with ballast, and name your ports of call. Each leg takes two to four real
days. Come back to your freight, or to the survey that held you in port.

## Run it

    stet build
    tmp/main

It listens on `HOST` and `PORT` (127.0.0.1 and 8080), and keeps its data in `DATA` (data/).
`STET_MEMORY` limits its memory. 256M has been tried under a flood, and the least that works is 48M.

### What grows with use

| What | Where it's kept | How much an account can add |
|-|-|-|
| Retry keys and their replies | On the disk, for a day | 1,000 a day. That's about 3 MB with ten loads aboard, and at most about 65 MB |
| Records of unloading | In memory and on the disk, until the account is deleted | 15 a day on average, which is under 3 KB |
| The account, its sessions and its ship | The same | About 10 KB with ten loads aboard. It stops at 20 sessions and 152 loads |

One address can make 600 accounts an hour. The log, on standard error, also grows with each write.

The disk's caches and indexes level off at about half of the memory limit, however many keys there
are, and the log may then warn that half of memory is used. Writes get 507 from three quarters, so
allow four times what the accounts, ships and records take. They also get 507 if the disk is full.

A game from a build that kept its keys in memory opens as it is. That build can't open it again, so
copy `DATA` first if you may want to go back.

## A first voyage

This takes the day's smallest load, asks for a survey, and sails. It needs curl and jq.

    url=127.0.0.1:8080
    token=$(curl -s $url/join --json '{"name": "ann", "password": "a long password"}' | jq -r .token)
    api() { route=$1; shift; curl -s -H "Authorization: Bearer $token" "$url$route" "$@"; }

    api /ship --json '{"name": "Plimsoll"}' | jq .figures
    load=$(api /offers | jq '.offers | min_by(.volume_m3)')
    port=$(echo "$load" | jq -r .destination)
    api /ship/cargo --json "$(echo "$load" | jq '{offer: .id, stowage: {upper_2: .tons}}')" | jq .figures
    api "/ship/survey?call=$port" | jq '.cleared, .legs[].reasons'
    api /ship/sail --json "{\"calls\": [\"$port\"]}" | jq '.status, .voyage'

That will hardly pay for the fuel. The money is in filling her for several ports at once.

## The ship

She's 120 m long and 16 m wide. Holds are numbered from the bow, and `GET /handbook` has every size.

    stern                                                            bow
    +----------+----------+----------+----------+----------+-----------+
    | engine   | upper_4  | upper_3  | upper_2  | upper_1  |           |
    | aft_peak | lower_4_ | lower_3_ | lower_2_ | lower_1_ | fore_peak |
    | fuel     | bottom_4_| bottom_3_| bottom_2_| bottom_1_|           |
    +----------+----------+----------+----------+----------+-----------+
    A name that ends in _ is a pair, such as lower_4_port and lower_4_starboard.

Before each leg she's surveyed three ways: as she leaves, as she'll arrive with less fuel, and once
that port's cargo is off. She sails only if she has the fuel, and all three are within these limits:

| Limit | |
|-|-|
| Depth | 7.00 m of draught amidships, and the port's depth at her deeper end |
| Trim | 2.00 m by the head or the stern |
| Stability | GM of at least 0.30 m. A tank that's partly full costs some of it |
| List | 3.0° |
| Bending | 30,000 t·m, hogging or sagging, read at every metre of the hull |

## Routes

| Route | Body | |
|-|-|-|
| `POST /join`, `POST /login` | `{"name", "password"}` | Gives the token for the routes below |
| `POST /logout`, `DELETE /me` | | Ends the session, or deletes the account and its ship |
| `GET /handbook` | | The hull, limits, goods and ports. It needs no token |
| `POST /ship` | `{"name"}` | Launches your one ship |
| `GET /ship` | | Her figures, cargo and earnings, and whether she's `in_port`, `at_sea` or `held` |
| `GET /offers` | | Today's loads at her port |
| `POST /ship/cargo` | `{"offer": ID, "stowage": {HOLD: tons}}` | Accepts a whole load, and stows it |
| `PUT /ship/stowage` | `{"loads": {ID: {HOLD: tons}}}` | Moves the named loads, all at once |
| `POST /ship/cargo/ID/unload` | | Puts a load ashore here, unpaid |
| `PUT /ship/ballast` | `{"tanks": {TANK: tons}}` | Sets every tank. One that's left out is emptied |
| `PUT /ship/fuel` | `{"tons"}` | Buys fuel up to that level, at most 450 t. She burns 2 t an hour |
| `GET /ship/survey?call=PORT&call=PORT` | | Surveys a route without sailing, as far as she'd get |
| `POST /ship/sail` | `{"calls": [PORT]}` | Sails to up to 20 ports in turn, until a survey holds her. Full tanks last four legs at most |
| `GET /ship/unloadings?limit=50&from=NEXT` | | Every load that has come off, and what it paid |

A refusal is `{"error": code, "message": text}`. Send an `idempotency-key` header to retry a write.
For a day, a retry of an order gets the first reply and changes nothing. You can use 1,000 keys a
day. After that a new key gets 429, and writes without one still work.

## What's proved, checked and tested

**Proved, of the survey:**
- Every ton of cargo and ballast is counted once, where its hold or tank is: along her, across her
  and above her keel. A ballast tank costs stability just when it's neither empty nor full.
- A survey is clear exactly when she has the fuel and is within the limits at all three stages, by
  exact arithmetic. So rounding never decides it.
- Each stage names just the limits that she breaks there. A player is given at least one reason
  when she's refused, and none when she's cleared.
- A ship that's cleared is within the load line, trim, stability, list and bending limits at every
  level of fuel on the way.
- With no tank overfilled, she's never cleared with over 10,176 t aboard, or with over 400 t more
  on one side than on the other.
- A route that's sailed straight after its preview gets the preview's surveys, leg by leg. She's
  held just where it said, or else finishes the route. The two refuse the same routes.

**Proved, of orders and voyages:**
- Ordered from one port to another, she sails if the survey is clear, and is otherwise held with
  that survey. The same goes for each later leg. She's due after the chart's hours.
- No order changes her at sea, where only her fuel goes down. On arrival just that port's loads come
  off, and her earnings rise by their freight. Nothing else changes her earnings.
- The tons accepted equal the tons aboard plus the tons unloaded.
- In port, she takes a load or restows her cargo exactly when the plan places every ton and the holds
  have the room. Each load goes where the plan says, and the others stay where they are.
- A load comes aboard on the terms of today's offer at her port. Any load can be put ashore in port.
- In port, she takes any ballast that her tanks can hold, and any more fuel, at the port's price.
  Only buying fuel changes her bills, and only buying or burning it changes her fuel.

**Proved, of every route and every background job.** The store also checks these on every change,
and saves nothing that breaks one:
- No ship is put to sea without a clear survey of what she then carries.
- A load stays aboard until it has a record of unloading, at the port where the ship is. Records
  are final, and add up to the ship's totals of tons and freight. No load is accepted twice.
- A player changes only their own ship, records and kept replies, and has no records without a ship.
- A ship and her records are removed only once her player's account is gone. The compiler checks
  that only the handler of `DELETE /me` can remove an account.

**Proved, of privacy:** another player's ship, records and kept replies make no difference to the
ship, the offers or the kept reply that are looked up for you, or to a refusal of the first two.
Your previews use only that ship.

**Where the proofs stop:**
- The limits are as src/seaworthy.stet states them, and the spaces as src/plans.stet does. The
  chart's hours and depths, and the holds' volumes, are taken as given.
- They cover calls that return, and take the store's word for its tables.
- The rules about cargo end when the account is deleted. That no other route is given the handler
  of `DELETE /me` isn't proved, and is tested only for logging out.
- The store's rules don't stop a change from swapping a ship that has never carried anything for a
  new one. No route does.
- Restowing, that no load is accepted twice, and that the freight matches the records are proved for
  data that this program saved, starting from an empty store.
- They don't cover signing in, reading a request or writing a reply, or that a handler passes on
  the caller and the order that it was given.

**Only checked,** on every change: a ship at sea doesn't change until she's due, so she never
arrives early. The job that deletes a leaver's rows checks that the account is gone.

**Only tested:** that the formulas are those of a floating box, against a model that adds up thin
slices; the figures that are shown, beyond which side of a limit they're on; the chart and the
handbook; what's on offer, and that an open offer is found when you ask for it; that ships are
brought in when they're due; what the replies say; that the list of unloadings and the replies to
writes tell nothing of another player; the limit on idempotency keys; that a retry gets the first
reply and is carried out once; that a flood of keys leaves the game open; that a deleted account's
rows are erased; that an older saved game opens; and that play survives races, crashes and a failing
disk. test/flood.stet is a small flood, and `slow/flood.sh` runs it with 400 accounts.
