test "a day's offers stand until midnight, and are then replaced" (day: u16, port: Port) {
  midnight = Moment.epoch() + 24h * day
  today = offers(port, midnight)
  expect offers(port, midnight + 24h - 1ms) == today
  expect next_offers_at(midnight) == midnight + 24h
  expect next_offers_at(midnight + 24h - 1ms) == midnight + 24h
  expect offers(port, midnight + 24h).map(it => it.tons) != today.map(it => it.tons)
}

test "every offer pays, and goes to another port" (day: u16, port: Port) {
  for offer in offers(port, Moment.epoch() + 24h * day) {
    expect offer.origin == port and offer.destination != port
    expect offer.freight > 0 and 200 <= offer.tons <= 4000
  }
}

test "no two offers have the same id" {
  var ids = List<Text>()
  for day in 0..40 {
    for port in Port.all {
      ids.append(offers(port, Moment.epoch() + 24h * day).map(it => copy it.id))
    }
  }

  expect ids.size == 40 * 6 * 15 and Set.of(ids).size == ids.size
}
