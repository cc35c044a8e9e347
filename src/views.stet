// What players are sent. These types are apart from the stored ones, so that either can change.
import json { Json }
import ./chart { Port }
import ./lading { Ballast }
import ./market { Commodity, CubicMetres, Offer }
import ./ship { Ship }
import ./stability { Figures }

pub data ShipView is Json {
  name: Text,
  port: Port,
  fuel_tons: Int,
  ballast: Ballast,
  figures: Figures,
  fuel_bills: Int,
}

pub fn of_ship(ship: Ship) -> ShipView {
  ShipView {
    name: ship.name,
    port: ship.port,
    fuel_tons: ship.lading.fuel,
    ballast: ship.lading.ballast,
    figures: ship.lading.figures(),
    fuel_bills: ship.fuel_bills,
  }
}

pub data OfferView is Json {
  id: Text,
  commodity: Commodity,
  tons: Int,
  volume_m3: CubicMetres,
  origin: Port,
  destination: Port,
  freight: Int,
}

fn of_offer(offer: Offer) -> OfferView {
  Offer { id, commodity, tons, origin, destination, freight } = offer
  OfferView { id, commodity, tons, volume_m3: commodity.space * tons, origin, destination, freight }
}

pub data OffersView is Json { offers: List<OfferView>, expire_at: Moment }

pub fn of_offers(offers: [Offer], now: Moment) -> OffersView {
  OffersView { offers: offers.map(of_offer), expire_at: market.next_offers_at(now) }
}
