import ./limits

test "a new ship is fit for every port" {
  expect limits.broken(Ship("Plimsoll").lading.figures(), each(Port.all)).is_empty()
}

test "a full bottom tank adds more stability than a slack one" {
  var full = Ship("Full"), slack = Ship("Slack")
  full.set_ballast(Map.of_pairs([(:bottom_2_port, 246), (:bottom_2_starboard, 246)]))
  slack.set_ballast(Map.of_pairs([(:bottom_2_port, 245), (:bottom_2_starboard, 245)]))
  expect full.lading.figures().displacement_tons == 3600 + 300 + 492
  expect full.lading.weights().free_surface_tm == 0
  expect slack.lading.weights().free_surface_tm == 2 * 875
  expect full.lading.figures().gm_m > slack.lading.figures().gm_m
}

test "a tank takes no more than its capacity" {
  var ship = Ship("Plimsoll")
  ship.set_ballast(Map.of_pairs([(:fore_peak, 600)]))
  expect ship.set_ballast(Map.of_pairs([(:aft_peak, 401)])) fails error.Error { status: 400, .. }
  expect ship.lading.ballast == Map.of_pairs([(:fore_peak, 600)])
}

test "fuel is billed by the ton, and can't be sold" {
  var ship = Ship("Plimsoll")
  ship.fill_fuel_to(450)
  ship.fill_fuel_to(450)
  expect ship.fill_fuel_to(449) fails error.Error { status: 409, .. }
  expect ship.lading.fuel == 450 and ship.fuel_bills == 150 * 100
}
