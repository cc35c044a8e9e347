# Keep the Freighter Level

This is a tramp shipping game for apprentice cargo surveyors, who learn from it how the stowing of a
ship decides whether she's safe. You command a box-shaped freighter through a JSON API. You accept
loads, give them holds, trim her with ballast, and name your ports of call. Each leg takes two to
four real days. You come back to your freight, or to the survey that held her in port and says why.

## Run it

    stet build
    tmp/main

The game is then at 127.0.0.1:8080, and keeps its data in data/. To host it for others, see
[Running a server](#running-a-server).

## A first voyage

Run this in another terminal, with curl and jq installed. It joins the game, launches a ship, and
makes a plan to carry the day's smallest load to its port. It tries the plan, and then carries it
out.

    url=127.0.0.1:8080
    token=$(curl -s $url/join --json '{"name": "ann", "password": "a long password"}' | jq -r .token)
    api() { route=$1; shift; curl -s -H "Authorization: Bearer $token" "$url$route" "$@"; }

    api /ship --json '{"name": "Plimsoll"}' | jq .figures
    load=$(api /offers | jq '.offers | min_by(.volume_m3)')
    plan=$(echo "$load" | jq '{accept: [{offer: .id, stowage: {upper_2: .tons}}], calls: [.destination]}')
    api /ship/trial --json "$plan" | jq '.ship.figures, .survey.cleared, .survey.legs[].reasons, .estimate'
    api /ship/plan --json "$plan" | jq '.status, .voyage'

The trial prints her figures, `true` for a route that's cleared, and an estimate of the hours and
the freight. The last line prints `"at_sea"` and when she arrives. After that time,
`api /ship | jq .balance` shows what you've earned. One small load will hardly pay for the fuel that
it burns. The money is in filling her for several ports at once.

## Your account

- A token lasts 30 days from joining or logging in, however often you use it. A long route outlasts
  it, and requests then get 401 `bad_key`. Your ship sails on, so just log in again.
- You can have 20 sessions at most. Another login ends the one that was used least recently.
- `DELETE /me` needs no body for the first ten minutes after you join or log in. From then on it
  needs your password, and gets 403 `bad_password` without it.
- If the game is full, a join gets 507 `game_full`. Those who have accounts play on.

## The ship

She's 120 m long and 16 m wide. Holds are numbered from the bow, and `GET /handbook` has every size.
She starts at Saltwick with 300 t of free fuel and no money. Fuel can't be sold or pumped out.

    stern                                                            bow
    +----------+----------+----------+----------+----------+-----------+
    | engine   | upper_4  | upper_3  | upper_2  | upper_1  |           |
    | aft_peak | lower_4_ | lower_3_ | lower_2_ | lower_1_ | fore_peak |
    | fuel     | bottom_4_| bottom_3_| bottom_2_| bottom_1_|           |
    +----------+----------+----------+----------+----------+-----------+
    A name that ends in _ is a pair, such as lower_4_port and lower_4_starboard.

Before each leg she's surveyed three ways: as she leaves, as she'll arrive with less fuel, and once
that port's cargo is off. She sails only if she has the fuel, and all three are within these limits:

| Limit | |
|-|-|
| Depth | 7.00 m of draught amidships, and the port's depth at her deeper end |
| Trim | 2.00 m by the head or the stern |
| Stability | GM of at least 0.30 m. A tank that's partly full costs some of it |
| List | 3.0° |
| Bending | 30,000 t·m, hogging or sagging, read at every metre of the hull |

## Routes

| Route | Body | |
|-|-|-|
| `POST /join`, `POST /login` | `{"name", "password"}` | Gives the token for the routes below |
| `POST /logout` | | Ends the session |
| `DELETE /me` | `{"password"}` | Deletes the account, its ship and her records |
| `GET /handbook` | | Gives the hull, limits, goods and ports. It needs no token |
| `POST /ship` | `{"name"}` | Launches your one ship |
| `GET /ship` | | Shows her figures, cargo and earnings, and whether she's `in_port`, `at_sea` or `held` |
| `GET /offers` | | Lists today's loads at her port |
| `POST /ship/cargo` | `{"offer": ID, "stowage": {HOLD: tons}}` | Accepts a whole load, and stows it |
| `PUT /ship/stowage` | `{"loads": {ID: {HOLD: tons}}}` | Moves the named loads, all at once |
| `POST /ship/cargo/ID/unload` | | Puts a load ashore here, unpaid |
| `PUT /ship/ballast` | `{"tanks": {TANK: tons}}` | Sets every tank. One that's left out is emptied |
| `PUT /ship/fuel` | `{"tons"}` | Buys fuel up to that level, at most 450 t. She burns 2 t an hour |
| `PUT /ship/top-up` | `{"tons"}` | Leaves a standing order to buy fuel up to that level along her routes. 0 cancels it |
| `GET /ship/survey?call=PORT&call=PORT` | | Previews a route: it surveys each leg without sailing, as far as she'd get |
| `POST /ship/sail` | `{"calls": [PORT]}` | Sails to up to 20 ports in turn, until a survey holds her. With no top-up, full tanks last four legs at most |
| `POST /ship/trial` | A plan | Shows what the plan would come to, and changes nothing |
| `POST /ship/plan` | A plan | Carries it out, whole or not at all |
| `GET /ship/unloadings?limit=50&from=NEXT` | | Lists every load that has come off, and what it paid |

A refusal is `{"error": code, "message": text}`. To make an order safe to retry, send a retry key of
your choice in the `idempotency-key` header. For a day, a retry with that key gets the first reply
and changes nothing. You can use 1,000 keys a day. After that a new key gets 429 `too_many`, and
orders without one still work.

## A standing order for fuel

A route of more than a few legs needs fuel on the way. Before you sail, send `PUT /ship/top-up` a
level such as `{"tons": 300}`.

At each call that has another leg after it, that port's cargo comes off, and she then buys fuel up
to this level. It's bought on account at that port's price, goes into `fuel_bills`, and takes no
time. She buys none if she already has that much, and no more even if the next leg needs it. The
order buys nothing where you order her to sail from, or at her last call.

The level is a whole number from 0 to 450. You can give it in port or while she's held, and doing so
buys nothing and doesn't release her. It stands from voyage to voyage until you replace it, and 0
cancels it. The ship shows it as `top_up_tons`, which is left out when there's none.

Her next leg is surveyed with the new fuel aboard. Fuel lies aft, so a large top-up can itself get
her held. She buys it all the same, and it can't be sold back. Previews, trials and plans all count
on the order, so try the route first.

## Loading plans

A plan gives all of her work in one port at once, so that you can try it before you commit to it.

    {"unload": [ID],
     "restow": {ID: {HOLD: tons}},
     "accept": [{"offer": ID, "stowage": {HOLD: tons}}],
     "ballast": {TANK: tons},
     "fuel_tons": N,
     "calls": [PORT]}

The parts apply in that order, each under the rules of its own route. One that's left out changes
nothing, and `"ballast": {}` empties every tank.

A trial gives the `ship` as she'd lie once the work in port was done. With `calls`, it also gives
her `survey` for them, and an `estimate` of the legs that are cleared: their `hours`,
`fuel_burned_tons` and `freight`, and the loads left `undelivered`. Its `fuel_bill` is for all the
fuel that the plan buys, here and by her standing order, up to and including a call where she'd be
held. A trial reserves no offer, and ignores a retry key.

Carried out without `calls`, a plan may leave her outside the limits, and a ship that's held stays
held. With `calls` she also sails, but only if every leg would be cleared. Otherwise it gets 409
`not_cleared`, with the leg and its first reason, and nothing is done.

Apart from that, both routes refuse a plan in the same words. A load that's named twice gets 400
`named_twice`. Otherwise the first part that's at fault gets the status and code that its own route
would give, and the message has the ID of a load that's to blame.

## Running a server

The server listens on `HOST` and `PORT`, and keeps its data in the folder `DATA`. `GET /healthz`
needs no token, and gets 200 while the server is up, even if the game or the disk is full.

`STET_MEMORY` limits its memory, which is otherwise the container's or the machine's. With less than
128M it refuses to start, and leaves the saved game as it was.

### How many can play

The game admits 24 accounts for each MB of memory above 44. That's 2,016 at 128M, 5,088 at 256M and
23,520 at 1G. It's then full, and a join gets 507 `game_full` until someone leaves or you restart it
with more. Those who have accounts play on, even in a saved game that's past the limit.

### What grows with use

| What | Where it's kept | How much an account can add |
|-|-|-|
| Retry keys and their replies | On the disk, for a day | 1,000 a day. That's about 3 MB with ten loads aboard, and at most about 65 MB |
| Records of unloading | In memory and on the disk, until the account is deleted | 15 a day on average, at 300 bytes each |
| The account, its sessions and its ship | The same | About 8 KB with ten loads aboard. It stops at 20 sessions of 400 bytes, and 152 loads of 650 |

One address can make 600 accounts an hour. The log, on standard error, also grows with each write.

Records stay in memory, so a game needs more of it as it ages. **Add 1 MB to the 128M for every 300
records,** and count each load beyond ten in a ship as two records. That also covers the accounts
that the extra memory admits. At each start, the log says what "data and code now use". Keep that
under 30% of the limit.

The disk's caches and indexes level off at about 40% of the limit, however many keys there are, and
the log may then warn that half of memory is used. Joins fail from 70%, and other writes get 507
from 75%. They also get 507 if the disk is full, and nothing limits the keys of all accounts
together, so give it enough. A flood of 400 accounts takes about 1 GB.

A game from a build that had no standing orders, or kept its keys in memory, opens as it is. That
build can't open it again, so copy `DATA` first if you may want to go back.

## What's proved, and what's only tested

**These are proved,** for every input:
- A ship is cleared exactly when she has the fuel and is within the limits at all three stages, with
  every ton counted where it lies, and no rounding. She's then within the load line, trim,
  stability, list and bending limits all the way. A survey names just the limits that she breaks,
  and gives a reason exactly when she's refused.
- She sails if her survey is clear, and is otherwise held with it. No route or background job can
  put her to sea without a clear one, and no order changes her at sea.
- In port, she takes a load, a restow, ballast or more fuel exactly when it fits as ordered. A load
  comes aboard on the terms of today's offer.
- Every ton accepted is aboard or has a final record of unloading. No load is accepted twice, and
  its freight is paid once, at its destination.
- Each ton of fuel that she buys is billed once, at that port's price. On arrival she buys just what
  her standing order calls for.
- A route that's sailed straight after its preview gets the preview's surveys, and the estimate's
  hours, fuel, freight and top-ups. A plan saves just what its trial showed, or else nothing.
- A change touches only one player's rows, and a ship is removed only once her player's account is
  gone. Other players' ships, records and kept replies make no difference to what you get when you
  ask for your ship, your offers or a trial, or to the reply that's kept for your retry.

**The proofs stop here:**
- They take the chart, the holds' volumes and the room that cargo needs as given, and the limits and
  the hull as src/proofs/ states them. They cover work that runs to its end, on data that this
  program saved, and trust the store to keep it. The rules about cargo end with the account.
- They say what each order and arrival does to her. That the routes and jobs do nothing else, such
  as buy fuel or swap a ship that has never carried anything for a new one, is only tested.
- That she never arrives early, and that only a leaver's rows are deleted, are checked on every
  change instead.

**These are only tested:**
- The formulas are those of a floating box, and the figures, offers and handbook are right.
- Signing in works, requests are read and replies are written correctly, and each route acts for
  the player who called it. Logging out removes no account.
- Ships are brought in when they're due.
- A plan takes and refuses what its parts' own routes do, and moves the loads that were aboard as it
  says. An estimate's `fuel_bill` adds the fuel bought in port to the top-ups.
- The list of unloadings and the replies to orders tell nothing of another player.
- A retried order is carried out once, and the limits on keys, accounts, sessions and memory hold.
  A flood of keys leaves a full game open to its players.
- A deleted account's rows are erased, an older saved game opens, and play survives races, crashes
  and a failing disk.

`stet prove --list-claims` lists the claims word for word. `stet test --scripts` runs the tests, and
`slow/flood.sh` runs the flood at full size.
