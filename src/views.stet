// What players are sent. These types are apart from the stored ones, so that either can change.
import json { Json }
import ./chart { Port }
import ./lading { Ballast }
import ./ship { Ship }
import ./stability { Figures }

pub data ShipView is Json {
  name: Text,
  port: Port,
  fuel_tons: Int,
  ballast: Ballast,
  figures: Figures,
  fuel_bills: Int,
}

pub fn of_ship(ship: Ship) -> ShipView {
  ShipView {
    name: ship.name,
    port: ship.port,
    fuel_tons: ship.lading.fuel,
    ballast: ship.lading.ballast,
    figures: ship.lading.figures(),
    fuel_bills: ship.fuel_bills,
  }
}
