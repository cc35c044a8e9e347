import ./fixtures { load_for, stow }
import ./limits

test "a new ship is fit for every port" {
  expect limits.broken(Ship("Plimsoll").lading.figures(), each(Port.all)).is_empty()
}

test "a full bottom tank adds more stability than a slack one" {
  var full = Ship("Full"), slack = Ship("Slack")
  full.set_ballast(Map.of_pairs([(:bottom_2_port, 246), (:bottom_2_starboard, 246)]))
  slack.set_ballast(Map.of_pairs([(:bottom_2_port, 245), (:bottom_2_starboard, 245)]))
  expect full.lading.figures().displacement_tons == 3600 + 300 + 492
  expect full.lading.weights().free_surface_tm == 0
  expect slack.lading.weights().free_surface_tm == 2 * 875
  expect full.lading.figures().gm_m > slack.lading.figures().gm_m
}

test "a tank takes no more than its capacity" {
  var ship = Ship("Plimsoll")
  ship.set_ballast(Map.of_pairs([(:fore_peak, 600)]))
  expect ship.set_ballast(Map.of_pairs([(:aft_peak, 401)])) fails error.Error { status: 400, .. }
  expect ship.lading.ballast == Map.of_pairs([(:fore_peak, 600)])
}

test "fuel is billed by the ton, and can't be sold" {
  var ship = Ship("Plimsoll")
  ship.fill_fuel_to(450)
  ship.fill_fuel_to(450)
  expect ship.fill_fuel_to(449) fails error.Error { status: 409, .. }
  expect ship.lading.fuel == 450 and ship.fuel_bills == 150 * 100
}

test "every ton of an accepted load has to be given a hold" {
  var ship = Ship("Plimsoll")
  ore = load_for(:cinder_quay, 1000)
  expect ship.accept(ore, stow([(:upper_1, each(0, 999, 1001))])) fails error.Error {
    status: 400,
    ..,
  }

  expect ship == Ship("Plimsoll")

  ship.accept(ore, stow([(:upper_1, 400), (:lower_2_port, 600)]))
  expect ship.tons_accepted == 1000 and ship.lading.figures().displacement_tons == 4900
  expect ship.lading.weights().section_tons == [1000, 500, 500, 1100, 900, 600]
  expect ship.lading.weights().heeling_moment_tm == -2400
}

test "a hold takes loads until its space is used up" {
  var ship = Ship("Plimsoll")
  ship.accept(load_for(:larkmouth, 200, :wool), stow([(:lower_1_port, 200)]))
  before = copy ship
  expect ship.accept(load_for(:larkmouth, 251), stow([(:lower_1_port, 251)])) fails error.Error {
    status: 409,
    ..,
  }

  expect ship == before

  ship.accept(load_for(:larkmouth, 250), stow([(:lower_1_port, 250)]))  // 700 m³ and 100 m³
}

test "two loads can swap full holds, but a bad plan moves nothing" {
  var ship = Ship("Plimsoll")
  (first, second) = (load_for(:larkmouth, 2000), load_for(:port_amber, 2000))
  (to_port, to_starboard) = (stow([(:lower_1_port, 2000)]), stow([(:lower_1_starboard, 2000)]))
  ship.accept(first, to_port)
  ship.accept(second, to_starboard)

  before = copy ship
  expect ship.restow(Map.of_pairs([(first.id, to_starboard)])) fails error.Error { status: 409, .. }
  expect ship.restow(Map.of_pairs([
    (first.id, stow([(:upper_1, 2000)])),
    ("other", to_port),
  ])) fails error.Error { status: 404, .. }
  expect ship.restow(Map.of_pairs([(first.id, stow([]))])) fails error.Error { status: 400, .. }
  expect ship == before

  ship.restow(Map.of_pairs([(first.id, to_starboard), (second.id, to_port)]))
  expect ship.lading.cargo.map(it => copy it.stowage) == [to_starboard, to_port]
}
