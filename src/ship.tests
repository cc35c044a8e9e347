import ./fixtures { load_for, stow }
import ./limits

test "a new ship is fit for every port" {
  expect limits.broken(Ship("Plimsoll").lading.figures(), each(Port.all)).is_empty()
}

test "a full bottom tank adds more stability than a slack one" {
  var full = Ship("Full"), slack = Ship("Slack")
  full.set_ballast(Map.of_pairs([(:bottom_2_port, 246), (:bottom_2_starboard, 246)]))
  slack.set_ballast(Map.of_pairs([(:bottom_2_port, 245), (:bottom_2_starboard, 245)]))
  expect full.lading.figures().displacement_tons == 3600 + 300 + 492
  expect full.lading.weights().free_surface_tm == 0
  expect slack.lading.weights().free_surface_tm == 2 * 875
  expect full.lading.figures().gm_m > slack.lading.figures().gm_m
}

test "a tank takes no more than its capacity" {
  var ship = Ship("Plimsoll")
  ship.set_ballast(Map.of_pairs([(:fore_peak, 600)]))
  expect ship.set_ballast(Map.of_pairs([(:aft_peak, 401)])) fails error.Error { status: 400, .. }
  expect ship.lading.ballast == Map.of_pairs([(:fore_peak, 600)])
}

test "fuel is billed by the ton, and can't be sold" {
  var ship = Ship("Plimsoll")
  ship.fill_fuel_to(450)
  ship.fill_fuel_to(450)
  expect ship.fill_fuel_to(449) fails error.Error { status: 409, .. }
  expect ship.lading.fuel == 450 and ship.fuel_bills == 150 * 100
}

test "every ton of an accepted load has to be given a hold" {
  var ship = Ship("Plimsoll")
  ore = load_for(:cinder_quay, 1000)
  expect ship.accept(ore, stow([(:upper_1, each(0, 999, 1001))])) fails error.Error {
    status: 400,
    ..,
  }

  expect ship == Ship("Plimsoll")

  ship.accept(ore, stow([(:upper_1, 400), (:lower_2_port, 600)]))
  expect ship.tons_accepted == 1000 and ship.lading.figures().displacement_tons == 4900
  expect ship.lading.weights().section_tons == [1000, 500, 500, 1100, 900, 600]
  expect ship.lading.weights().heeling_moment_tm == -2400
}

test "a hold takes loads until its space is used up" {
  var ship = Ship("Plimsoll")
  ship.accept(load_for(:larkmouth, 200, :wool), stow([(:lower_1_port, 200)]))
  before = copy ship
  expect ship.accept(load_for(:larkmouth, 251), stow([(:lower_1_port, 251)])) fails error.Error {
    status: 409,
    ..,
  }

  expect ship == before

  ship.accept(load_for(:larkmouth, 250), stow([(:lower_1_port, 250)]))  // 700 m³ and 100 m³
}

test "two loads can swap full holds, but a bad order moves nothing" {
  var ship = Ship("Plimsoll")
  (first, second) = (load_for(:larkmouth, 2000), load_for(:port_amber, 2000))
  (to_port, to_starboard) = (stow([(:lower_1_port, 2000)]), stow([(:lower_1_starboard, 2000)]))
  ship.accept(first, to_port)
  ship.accept(second, to_starboard)

  before = copy ship
  expect ship.restow(Map.of_pairs([(first.id, to_starboard)])) fails error.Error { status: 409, .. }
  expect ship.restow(Map.of_pairs([
    (first.id, stow([(:upper_1, 2000)])),
    ("other", to_port),
  ])) fails error.Error { status: 404, .. }
  expect ship.restow(Map.of_pairs([(first.id, stow([]))])) fails error.Error { status: 400, .. }
  expect ship == before

  ship.restow(Map.of_pairs([(first.id, to_starboard), (second.id, to_port)]))
  expect ship.lading.cargo.map(it => copy it.stowage) == [to_starboard, to_port]
}

// ## Voyages

const start = Moment.epoch()

// She has 500 tons for Cinder Quay, which is 49 hours away, and 300 for Port Amber.
fn laden() -> Ship {
  var ship = Ship("Plimsoll")
  ship.accept(load_for(:cinder_quay, 500), stow([(:upper_2, 500)]))
  ship.accept(load_for(:port_amber, 300), stow([(:upper_3, 300)]))
  ship
}

test "on arrival she has burned her fuel, and is paid for that port's cargo alone" {
  var ship = laden()
  ship.sail([:cinder_quay], start)
  expect ship.status is :at_sea(passage) and passage.arrives_at == start + 49h

  expect ship.arrive()
    == [Unloading { offer: load_for(:cinder_quay, 500), port: :cinder_quay, at: start + 49h }]
  expect ship.status == :in_port and ship.port == :cinder_quay and ship.lading.fuel == 202
  expect ship.freight_earned == 5000
    and ship.tons_unloaded == 500
    and ship.lading.cargo_tons() == 300

  expect ship.put_ashore(load_for(:port_amber, 300).id, start + 50h).freight_paid() == 0
  expect ship.freight_earned == 5000
}

test "she sails on from port to port until a survey holds her" {
  var ship = laden()
  ship.sail([:cinder_quay, :old_meridian, :port_amber, :saltwick], start)
  _ = ship.arrive()
  expect ship.status is :at_sea(passage) and passage.arrives_at == start + 49h + 58h

  expect ship.arrive().is_empty()
  expect ship.status is :held(held)
    and held.since == start + 107h
    and held.survey.fuel_short == 92
    and held.onward == [:saltwick]

  ship.fill_fuel_to(178)
  ship.sail([:port_amber], start + 200h)
  expect ship.arrive().size == 1 and ship.lading.fuel == 0 and ship.freight_earned == 8000
}

test "she tops up at her first port and her last, if she passes through them on the way" {
  var ship = laden()
  ship.set_top_up(320)
  ship.sail([:cinder_quay, :saltwick, :cinder_quay], start)
  expect ship.lading.fuel == 300
  for bills in [118 * 70, 118 * 70 + 98 * 100, 118 * 70 + 98 * 100] {
    _ = ship.arrive()
    expect ship.fuel_bills == bills
  }

  expect ship.status == :in_port and ship.lading.fuel == 222
}

test "nothing can be done to her at sea" {
  var ship = laden()
  ship.sail([:cinder_quay], start)
  (before, id) = (copy ship, load_for(:cinder_quay, 500).id)
  expect ship.set_ballast(Map()) fails error.Error { status: 409, .. }
  expect ship.fill_fuel_to(450) fails error.Error { status: 409, .. }
  expect ship.set_top_up(450) fails error.Error { status: 409, .. }
  expect ship.accept(load_for(:larkmouth, 200), stow([(:upper_1, 200)])) fails error.Error {
    status: 409,
    ..,
  }

  expect ship.restow(Map.of_pairs([(id, stow([(:upper_1, 500)]))])) fails error.Error {
    status: 409,
    ..,
  }

  expect ship.put_ashore(id, start) fails error.Error { status: 409, .. }
  expect ship.sail([:larkmouth], start) fails error.Error { status: 409, .. }
  expect ship == before
}

test "fuel burns by the hour, whatever the clock does" {
  var ship = laden()
  ship.sail([:cinder_quay], start)
  times = [start - 5h, start + 59m, start + 10h, start + 49h, start + 9000h]
  expect times.map(now => ship.lading_at(now).fuel) == [300, 300, 280, 202, 202]
}

// These make ships that no order could, for the tests of the store's rules.
pub fn with_fuel(ship: Ship, fuel: Fuel) -> Ship {
  Ship { ..ship, lading: Lading { ..ship.lading, fuel } }
}

pub fn with_earnings(ship: Ship, freight_earned: Int) -> Ship { Ship { ..ship, freight_earned } }
