# Notes

## Open questions
- **Should a fault on a later leg stop the whole voyage at its first port?** The spec wants the ship
  stable "at every port along the way", and also wants players to come back to a ship that was held.
  So each leg is cleared at the port where it starts, and that check includes the state that she's
  left in once the next port's cargo has come off. A ship with a bad third leg sails two, and is held.
- **Should a player's own work in port be refused if it would sink her?** Only sailing is refused,
  so that a plan can be reached a step at a time. She can lie in Saltwick's 8 m drawing 9.33 m, with
  nearly twice the bending limit, at no cost.
- **Should she buy fuel on the way?** A route may name 20 ports, but she never refuels by herself,
  and full tanks last four legs at most. So every longer route ends with her held.
- **May anyone make any number of accounts?** One address can make 600 an hour. Each can have 1,000
  replies kept for retries, and about 260 accounts that do so fill a server with 256 MB. For up to a
  day, nobody can then join or send a write with a key. Invitations, a lower rate of sign-ups or
  keeping the replies on disk would each help.
- **Is it enough to read the bending at every metre?** The true peak can lie between two readings,
  so she can pass at 30,000 t·m when it's 30,010.
- **Are the numbers right?** The spec gives no hull, limits, ports or prices, so all are invented.
  Settle them before there are players: a ship at sea is only known to have the fuel and to be safe
  by the numbers that she sailed under.
- **Do players compete for loads?** Here they don't: each may take every load on offer once.

## Rules that must always hold
1. My ship never gets permission to sail outside the limits for depth, stability or bending: at
   departure, at arrival with emptier fuel tanks, or once that port's cargo has come off.
2. If she's within the limits and has the fuel, she sails. If she's held, a survey tells me why.
3. Every ton that I accept is either aboard or recorded as unloaded.
4. I'm paid the agreed freight exactly once for each load that reaches its port, and for no other.
5. Nothing aboard changes at sea except the fuel, and she never arrives early.
6. Nobody else can see or change my ship.

## Other rules
- A ship starts at Saltwick with 300 t of free fuel and no money. Money is in whole crowns.
- Fuel is bought on account, so a balance can be negative and nobody is stranded. It can't be sold
  or pumped out. She needs no reserve, and may arrive with none.
- Each port has 15 new offers at midnight UTC. A load that's aboard has no deadline.
- A load that's put ashore early costs nothing, but that player can't take it again.
- A player's own work in port may leave her outside the limits. `findings` says so, and only
  sailing is refused.
- Work in port takes no time, and she starts her next leg the moment that she arrives. If the server
  was down, she arrives as of when she was due.
- A voyage can't be changed at sea, where she also gets no offers and no surveys.
- Being held is a 200, and costs nothing. Its survey stays as it was written until the next order
  to sail, which has to name the route again.
- A survey's `reasons` give each fault once, at the first stage that has it. A limit that's broken
  the other way, or another port's depth, is another fault. If she hasn't the fuel to arrive, only
  her departure is surveyed.
- Figures are rounded toward danger. A list of over 30°, or any with no positive GM, is shown as
  null: she would roll over.
- Cargo and ballast act at the middle of their space, however full it is. Fuel tanks always count
  as slack.
- A `from` that isn't one of the player's own cursors gets the first page of unloadings.
- Deleting an account deletes its ship and records, with any cargo that's aboard.
