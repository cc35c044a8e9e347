// One player's ship, and all that can be done with her. Nothing here reads the clock or the store.
import server/store
import ./chart { Port }

pub type ShipName = Text
  where not it.is_blank() and it.char_count() <= 60, "must be 1 to 60 characters"

pub type Ship { pub readonly name: ShipName, pub readonly port: Port = :saltwick }
pub Ship is store.Row
pub Ship is Equal

pub fn Ship.new(take name: ShipName) -> Ship { Ship { name } }
