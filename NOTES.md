# Notes

## Open questions
- **Should a fault on a later leg stop the whole voyage at its first port?** The spec wants the ship
  stable "at every port along the way", and also wants players to come back to a ship that was held.
  So each leg is cleared at the port where it starts, and that check includes the state that she's
  left in once the next port's cargo has come off. A ship with a bad third leg sails two, and is held.
- **Are the numbers right?** The spec gives no hull, limits, ports or prices, so all are invented.
- **Do players compete for loads?** Here they don't: each may take every load on offer once.

## Rules that must always hold
1. My ship never gets permission to sail outside the limits for depth, stability or bending: at
   departure, at arrival with emptier fuel tanks, or once that port's cargo has come off.
2. If she's within the limits and has the fuel, she sails. If she's held, a survey tells me why.
3. Every ton that I accept is either aboard or recorded as unloaded.
4. I'm paid the agreed freight exactly once for each load that reaches its port, and for no other.
5. Nothing aboard changes at sea except the fuel, and she never arrives early.
6. Nobody else can see or change my ship.
