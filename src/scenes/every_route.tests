// These tests find every route by themselves, and check that it keeps the rules and tells nothing
// of another player. A new route needs a request in `set_up_customer`.
import json
import server/access_test { Customer }
import server/request_search
import server/scenarios { anonymous, wait }
import server/two_worlds
import ./helpers { acceptance, captain, carry_out, log_in, sign_up, top_up, trial, with_server }
import /test/helpers/stowing { spread }

fn set_up_customer(name: Str) -> Customer {
  (owner, spare) = (captain(name), log_in(name))

  // She's held, which leaves her in port for the other routes.
  expect owner.put("/ship/ballast", `{"tanks":{"aft_peak":400}}`).status() == 200
  expect owner.post("/ship/sail", `{"calls":["cinder_quay","saltwick"]}`).text_at("status")
    == "held"

  expect owner.put("/ship/ballast", `{"tanks":{"fore_peak":100,"aft_peak":10}}`).status() == 200
  expect owner.put("/ship/fuel", `{"tons":320}`).status() == 200
  expect top_up(owner, 300).status() == 200

  offers = owner.get("/offers")
  var moves = json.object()
  for position in 0..2 {
    expect owner.post("/ship/cargo", acceptance(offers, position)).status() == 201
    load = "offers.{position}"
    moves = moves.put(offers.text_at("{load}.id"), spread(offers.int_at("{load}.tons")))
  }

  expect owner.put("/ship/stowage", json.object().object("loads", moves).finish()).status() == 200
  expect owner.post("/ship/cargo/{offers.text_at("offers.1.id")}/unload", "").status() == 200
  expect owner.get("/ship/survey?call=cinder_quay").status() == 200
  expect trial(owner, `{"fuel_tons":330}`).status() == 200
  expect carry_out(owner, `{"fuel_tons":330}`).status() == 200
  Customer { people: [owner], leavers: [(spare, spare.new_request("POST", "/logout", ""))] }
}

test "each route keeps players apart" with scenarios {
  set_time_limit(5m)
  access_test.run(with_server, set_up_customer)
}

// The search replays the set-up's requests as these people. So that a launch and an acceptance can
// succeed again, one of them has no ship yet, and one has taken no load.
fn set_up_players(name: Str) -> Customer {
  var players = set_up_customer(name)
  players.people.push(sign_up("{name}-new"))
  players.people.push(captain("{name}-empty"))
  players
}

test "no sequence of requests breaks a rule" (seed: request_search.Seed) with scenarios {
  request_search.run(with_server, seed, set_up_players)
}

test "nobody else can tell that Ann has a ship" with scenarios {
  set_time_limit(5m)
  two_worlds.run(with_server, worlds => {
    (ann, bo) = (sign_up("ann"), set_up_customer("bo").people[0])
    _ = worlds.secretly(
      owner: ann,
      outsiders: [bo, anonymous()],
      () => ann.post("/ship", `{"name":"Plimsoll"}`),
    )

    // If this were in the set-up, every pair of words would be tried as its ports.
    worlds.also_get(["/ship/survey?call=cinder_quay&call=saltwick"])
  })
}

test "nobody else can tell what Ann carries, has unloaded or has earned" with scenarios {
  set_time_limit(5m)
  two_worlds.run(with_server, worlds => {
    (ann, bo) = (captain("ann"), captain("bo"))
    _ = worlds.secretly(owner: ann, outsiders: [bo, anonymous()], () => {
      offers = ann.get("/offers")
      for position in [0, 1, 3] {
        expect ann.post("/ship/cargo", acceptance(offers, position)).status() == 201
      }

      expect ann.post("/ship/cargo/{offers.text_at("offers.1.id")}/unload", "").status() == 200
      expect top_up(ann, 300).status() == 200
      sailed = ann.post("/ship/sail", `{"calls":["cinder_quay","saltwick"]}`)
      expect sailed.text_at("status") == "at_sea"
      sailed
    })

    // Bo handles the loads that she has aboard or has put ashore, and one that she didn't take.
    offers = bo.get("/offers")
    for position in 0..3 {
      id = offers.text_at("offers.{position}.id")
      _ = trial(bo, "\{\"unload\":[\"{id}\"]}")
      expect trial(bo, "\{\"accept\":[{acceptance(offers, position)}]}").status() == 200
      _ = bo.post("/ship/cargo/{id}/unload", "")
      expect bo.post("/ship/cargo", acceptance(offers, position)).status() == 201
    }

    expect bo.post("/ship/cargo/{offers.text_at("offers.1.id")}/unload", "").status() == 200
    moves = json.object().put(offers.text_at("offers.0.id"), spread(offers.int_at("offers.0.tons")))
    expect bo.put("/ship/stowage", json.object().object("loads", moves).finish()).status() == 200
    expect bo.put("/ship/ballast", `{"tanks":{"fore_peak":100}}`).status() == 200
    expect bo.put("/ship/fuel", `{"tons":320}`).status() == 200
    expect top_up(bo, 250).status() == 200
    swap = "\{\"unload\":[\"#1\"],\"accept\":[{acceptance(offers, 3)}]}"
    expect trial(bo, swap).status() == 200 and carry_out(bo, swap).status() == 200
    wait(50h)  // She has been paid at Cinder Quay, and is at sea again.
    worlds.also_get(["/ship/survey?call=cinder_quay&call=saltwick", "/ship/unloadings?limit=1"])
  })
}
