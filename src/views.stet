// What players are sent. These types are apart from the stored ones, so that either can change.
import format
import json { Json }
import ./chart { Port }
import ./hull { CubicMetres, Hold }
import ./lading { Ballast, Lading, Load, Stowage }
import ./market { Commodity, Offer }
import ./ship { Ship, Unloading }
import ./stability { Figures }

pub data LoadView is Json { offer: format.Flat<OfferView>, stowage: Stowage }
pub data HoldView is Json { tons: Int, free_m3: CubicMetres }

pub data ShipView is Json {
  name: Text,
  port: Port,
  fuel_tons: Int,
  ballast: Ballast,
  cargo: List<LoadView>,
  holds: Map<Hold, HoldView>,
  figures: Figures,
  tons_accepted: Int,
  tons_aboard: Int,
  tons_unloaded: Int,
  fuel_bills: Int,
}

pub fn of_ship(ship: Ship) -> ShipView {
  aboard = ship.lading
  ShipView {
    name: ship.name,
    port: ship.port,
    fuel_tons: aboard.fuel,
    ballast: aboard.ballast,
    cargo: aboard.cargo.map(of_load),
    holds: Map.of(Hold.all, hold => (hold, of_hold(aboard, hold))),
    figures: aboard.figures(),
    tons_accepted: ship.tons_accepted,
    tons_aboard: aboard.cargo_tons(),
    tons_unloaded: ship.tons_unloaded,
    fuel_bills: ship.fuel_bills,
  }
}

fn of_load(load: Load) -> LoadView {
  LoadView { offer: format.Flat(of_offer(load.offer)), stowage: load.stowage }
}

fn of_hold(aboard: Lading, hold: Hold) -> HoldView {
  HoldView {
    tons: aboard.tons_in(hold),
    free_m3: hold.capacity - lading.volume_in(aboard.cargo, hold),
  }
}

pub data OfferView is Json {
  id: Text,
  commodity: Commodity,
  tons: Int,
  volume_m3: CubicMetres,
  origin: Port,
  destination: Port,
  freight: Int,
}

fn of_offer(offer: Offer) -> OfferView {
  Offer { id, commodity, tons, origin, destination, freight } = offer
  OfferView { id, commodity, tons, volume_m3: commodity.space * tons, origin, destination, freight }
}

pub data OffersView is Json { offers: List<OfferView>, expire_at: Moment }

pub fn of_offers(offers: [Offer], now: Moment) -> OffersView {
  OffersView { offers: offers.map(of_offer), expire_at: market.next_offers_at(now) }
}

pub data UnloadingView is Json { offer: format.Flat<OfferView>, unloaded_in: Port, at: Moment }

pub data UnloadingsView { unloadings: List<UnloadingView>, next: Text? }
pub UnloadingsView is Json { writes_null = true }

pub fn of_unloading(unloading: Unloading) -> UnloadingView {
  Unloading { offer, port, at } = unloading
  UnloadingView { offer: format.Flat(of_offer(offer)), unloaded_in: port, at }
}
