// What players are sent. These types are apart from the stored ones, so that either can change.
import json { Json }
import ./chart { Port }
import ./ship { Ship }

pub data ShipView is Json { name: Text, port: Port }

pub fn of_ship(ship: Ship) -> ShipView { ShipView { name: ship.name, port: ship.port } }
