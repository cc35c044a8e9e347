// The loads on offer. They follow from the port and the date, so none is stored until it's
// accepted.
import error
import json { Json }
import random
import time
import ./chart { Port }
import ./hull { CubicMetres, Tons }

// `space` is what one ton takes up. `rate` is the usual freight for a ton, in crowns for each 100
// hours of the direct passage. Bulky goods pay more, since they fill the holds sooner.
pub table Commodity | space: CubicMetres | rate: Int | largest_load: Tons {
  iron_ore          | 0.4                | 11        | 4000
  steel_rails       | 0.5                | 13        | 3000
  salt              | 0.9                | 15        | 2500
  wheat             | 1.3                | 19        | 2000
  coffee            | 1.8                | 26        | 1200
  timber            | 2.4                | 29        | 1200
  wool              | 3.5                | 42        | 800
}

pub Commodity is Json

table exports(port: Port) -> [Commodity; 4] {
  :saltwick     => [:salt, :wheat, :steel_rails, :wool]
  :cinder_quay  => [:iron_ore, :steel_rails, :salt, :timber]
  :larkmouth    => [:timber, :wool, :wheat, :iron_ore]
  :port_amber   => [:coffee, :wheat, :timber, :iron_ore]
  :tern_shoals  => [:salt, :wool, :coffee, :timber]
  :old_meridian => [:wheat, :coffee, :steel_rails, :salt]
}

// `freight` is the price for the whole load, which is paid when it comes off at `destination`.
pub data Offer {
  id: Text,
  commodity: Commodity,
  tons: Tons,
  origin: Port,
  destination: Port,
  freight: Int,
}

const offers_per_destination = 3
const smallest_load = 200

pub fn offers(port: Port, now: Moment) -> List<Offer> {
  claim every offer in result { offer.origin == port and offer.destination != port }

  var rng = random.new(u64.wrap(day_number(now) * 1000 + Int(port))), found = List<Offer>()
  for destination in Port.all {
    if destination == port { continue }
    for _ in 0..offers_per_destination {
      commodity = exports(port)[rng.below(4)]
      tons = 10 * rng.between(smallest_load / 10, commodity.largest_load / 10)
      percent_of_usual = rng.between(75, 130)
      hours = chart.hours_between(port, destination)
      found.push(Offer {
        id: "{port}-{time.date(now)}-{found.size + 1}",
        commodity,
        tons,
        origin: port,
        destination,
        freight: tons * commodity.rate * hours * percent_of_usual / 10_000,
      })
    }
  }

  found
}

pub fn no_offer() -> error.Error {
  error.new(404, "That load isn't on offer to you here today.", code: "no_offer")
}

// Offers are replaced at midnight UTC.
pub fn next_offers_at(now: Moment) -> Moment { Moment.epoch() + 24h * (day_number(now) + 1) }

fn day_number(now: Moment) -> Int { now.ms().floor_div(24h.ms()) }
