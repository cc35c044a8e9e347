# Notes

## Rules that must always hold
1. My ship never gets permission to sail outside the limits for depth, stability or bending: at
   departure, at arrival with emptier fuel tanks, or once that port's cargo has come off.
2. If she's within the limits and has the fuel, she sails. If she's held, a survey tells me why.
3. Every ton that I accept is either aboard or recorded as unloaded. My ship, her cargo and her
   records go only when I delete my account.
4. I'm paid the agreed freight exactly once for each load that reaches its port, and for no other.
5. Nothing aboard changes at sea except the fuel, and she never arrives early.
6. Nobody else can see or change my ship, even by a trial.
7. However many accounts others make, I can still log in and command my ship. While the disk has
   room, their retry keys can't stop that either, or keep me from joining a game that isn't full.
8. An order that I retry with its key within a day is carried out once.
9. A trial changes nothing, and a plan is carried out whole or not at all. Straight after its trial,
   a plan gives just the ship, surveys, freight and fuel bill that the trial showed.
10. A plan takes a value exactly when that part's own route does.
11. She buys only the fuel that I've ordered, and I'm billed once for each ton, at the price of the
    port where she took it.

## Other rules

### Accounts and retry keys
- Anyone may make accounts, with no invitation, until the game is full. They never expire.
- A name that's taken, or a bad name or password, is refused as such even when the game is full.
- While memory is short, an order with a retry key waits for up to 2 s, and a join for up to 10 s.
- An order that's refused doesn't use up its retry key.
- Joining, logging in and logging out ignore a retry key, so those at one address share no quota.
- Deleting an account also deletes its kept replies, and any cargo that's aboard.

### In port
- A ship's name has 1 to 60 characters, and can't be blank.
- Fuel is bought on account, so a balance can be negative and nobody is stranded. Money is in whole
  crowns.
- Players don't compete for loads: each may take every load on offer once.
- Each port has 15 new offers at midnight UTC. A load that's aboard has no deadline.
- A load that's put ashore early costs nothing, but that player can't take it again.
- A player's own work in port may leave her outside the limits. `findings` says so, and only
  sailing is refused.
- An order with a bad body gets its 400 ahead of `at_sea` and `no_ship`.
- A page of unloadings has 1 to 200 records, and a player with no ship gets an empty one. A `from`
  that isn't one of the player's own cursors gets the first page.

### Voyages and surveys
- She needs no reserve of fuel, and may arrive with none.
- Each leg is cleared only as she starts it. Ordered to sail with a bad third leg, or with fuel for
  only two, she sails two and is held.
- Work in port takes no time, and she starts her next leg the moment that she arrives. If the server
  was down, she arrives as of when she was due.
- A voyage can't be changed at sea, where she also gets no offers and no previews.
- Being held is a 200, and costs nothing. Its survey stays as it was written until the next order
  to sail, or a plan that sails her. Either has to name the route again.
- A survey's `reasons` give each fault once, at the first stage that has it. A limit that's broken
  the other way, or another port's depth, is another fault. If she hasn't the fuel to arrive, only
  her departure is surveyed.
- Figures are rounded toward danger. A list of over 30°, or any with no positive GM, is shown as
  null: she would roll over.
- Cargo and ballast act at the middle of their space, however full it is. Fuel tanks always count
  as slack.

### Refusals of a plan
- A part that's null, malformed or out of range, such as 451 t of fuel, gets its 400 in its turn, so
  the fault of an earlier part comes first. Each load in `unload` and `accept` has a turn of its
  own.
- That 400 gives the fault's whole path in the plan, such as `calls[1]`.
- A body that isn't a JSON object, or has a field that's unknown or repeated, is refused ahead of
  `named_twice`. That in turn comes ahead of `at_sea` and `no_ship`.
- If `restow` overfills a hold, the message names each load that it adds to that hold.
