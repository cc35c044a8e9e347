# Keep the Freighter Level

A tramp shipping game, served as a JSON API. You command a box-shaped freighter: accept loads, give
them holds, trim her with ballast, and name your ports of call. Each leg takes two to four real
days. Come back to your freight, or to the survey that held you in port.

## Run it

    stet build
    tmp/main

It listens on `HOST` and `PORT` (127.0.0.1 and 8080), and keeps its data in `DATA` (data/).

## A first voyage

This takes the day's smallest load, asks for a survey, and sails. It needs curl and jq.

    url=127.0.0.1:8080
    token=$(curl -s $url/join --json '{"name": "ann", "password": "a long password"}' | jq -r .token)
    api() { route=$1; shift; curl -s -H "Authorization: Bearer $token" "$url$route" "$@"; }

    api /ship --json '{"name": "Plimsoll"}' | jq .figures
    load=$(api /offers | jq '.offers | min_by(.volume_m3)')
    port=$(echo "$load" | jq -r .destination)
    api /ship/cargo --json "$(echo "$load" | jq '{offer: .id, stowage: {upper_2: .tons}}')" | jq .figures
    api "/ship/survey?call=$port" | jq '.cleared, .legs[].reasons'
    api /ship/sail --json "{\"calls\": [\"$port\"]}" | jq '.status, .voyage'

That will hardly pay for the fuel. The money is in filling her for several ports at once.

## The ship

She's 120 m long and 16 m wide. Holds are numbered from the bow, and `GET /handbook` has every size.

    stern                                                            bow
    +----------+----------+----------+----------+----------+-----------+
    | engine   | upper_4  | upper_3  | upper_2  | upper_1  |           |
    | aft_peak | lower_4_ | lower_3_ | lower_2_ | lower_1_ | fore_peak |
    | fuel     | bottom_4_| bottom_3_| bottom_2_| bottom_1_|           |
    +----------+----------+----------+----------+----------+-----------+
    A name that ends in _ is a pair, such as lower_4_port and lower_4_starboard.

Before each leg she's surveyed three ways: as she leaves, as she'll arrive with less fuel, and once
that port's cargo is off. She sails only if she has the fuel, and all three are within these limits:

| Limit | |
|-|-|
| Depth | 7.00 m of draught amidships, and the port's depth at her deeper end |
| Trim | 2.00 m by the head or the stern |
| Stability | GM of at least 0.30 m. A tank that's partly full costs some of it |
| List | 3.0° |
| Bending | 30,000 t·m, hogging or sagging, read at every metre of the hull |

## Routes

| Route | Body | |
|-|-|-|
| `POST /join`, `POST /login` | `{"name", "password"}` | Gives the token for the routes below |
| `POST /logout`, `DELETE /me` | | Ends the session, or deletes the account and its ship |
| `GET /handbook` | | The hull, limits, goods and ports. It needs no token |
| `POST /ship` | `{"name"}` | Launches your one ship |
| `GET /ship` | | Her figures, cargo and earnings, and whether she's `in_port`, `at_sea` or `held` |
| `GET /offers` | | Today's loads at her port |
| `POST /ship/cargo` | `{"offer": ID, "stowage": {HOLD: tons}}` | Accepts a whole load, and stows it |
| `PUT /ship/stowage` | `{"loads": {ID: {HOLD: tons}}}` | Moves the named loads, all at once |
| `POST /ship/cargo/ID/unload` | | Puts a load ashore here, unpaid |
| `PUT /ship/ballast` | `{"tanks": {TANK: tons}}` | Sets every tank. One that's left out is emptied |
| `PUT /ship/fuel` | `{"tons"}` | Buys fuel up to that level, at most 450 t. She burns 2 t an hour |
| `GET /ship/survey?call=PORT&call=PORT` | | Surveys a route without sailing, as far as she'd get |
| `POST /ship/sail` | `{"calls": [PORT]}` | Sails to up to 20 ports in turn, or is held with a survey |
| `GET /ship/unloadings?limit=50&from=NEXT` | | Every load that has come off, and what it paid |

A refusal is `{"error": code, "message": text}`. Send an `idempotency-key` header to retry a write.

## What's proved, checked and tested

**Proved,** of the ship's own code:
- No order or arrival puts a ship to sea without a clear survey of what she then carries.
- A survey is clear exactly when she has the fuel and her weights are within the limits at all three
  stages, by exact arithmetic. So rounding never decides it.
- A ship that's cleared is within the load line, trim, stability, list and bending limits at every
  level of fuel on the way.
- Ordered from one port to another, she sails if the survey is clear, and is otherwise held
  with that survey. The same goes for each later leg.
- Her displacement counts every ton of cargo and ballast once.
- The tons accepted equal the tons aboard plus the tons unloaded.
- No order changes her at sea. On arrival just that port's loads come off, and her earnings rise by
  their freight. Nothing else changes her earnings.

**Checked on every change** to the store, which saves nothing that breaks one of these:
- A load stays aboard until it has a record of unloading. Records are final, and add up to the
  ship's totals of tons and freight. No load is accepted twice.
- A ship at sea had a clear survey, and doesn't change until she's due.
- A player changes only their own ship and records.

**Only tested:** that the formulas are those of a floating box, against a model that adds up thin
slices; where each hold and tank puts its weight, and which tanks count as slack; that cargo fits its
holds; offers, fuel bills and sailing times; what the replies say; that nobody sees another's
ship; and that all of this survives races, crashes and a failing disk.
