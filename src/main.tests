// These tests run the real server on a simulated network, disk and clock.
import tasks
import server/access_test { Customer }
import server/request_search
import server/scenarios { TestClient, anonymous, as_user, day, kill, start, wait }
import server/two_worlds

fn with_server(scenario: fn()) { scenarios.run(main, scenario) }

fn sign_up(name: Str) -> TestClient {
  as_user(name).with_login(anonymous().post("/join", "name={name}&password={name}+password", :form))
}

fn log_in(name: Str) -> TestClient {
  as_user(name)
    .with_login(anonymous().post("/login", "name={name}&password={name}+password", :form))
}

// Signs up a player, and launches their ship.
fn captain(name: Str) -> TestClient {
  player = sign_up(name)
  expect player.post("/ship", "\{\"name\":\"Lucky {name}\"}").status() == 201
  player
}

test "a player has one ship, which survives a crash" with scenarios {
  with_server(() => {
    ann = sign_up("ann")
    expect ann.get("/ship").text_at("error") == "no_ship"
    expect ann.post("/ship", `{"name":" "}`).status() == 400
    launches = simulate(only: [], () => {
      tasks.map_index(2, _ => ann.post("/ship", `{"name":"Plimsoll"}`).status())
    })

    expect launches.sorted() == [201, 409]
    kill()
    start([])
    expect ann.get("/ship").text_at("name") == "Plimsoll"
  })
}

test "ballast and fuel change how she floats" with scenarios {
  with_server(() => {
    ann = captain("ann")
    expect ann.get("/ship").json_at("figures.trim_m") == "1.78"

    // 600 tons, 50 m forward of amidships, turns her by 1.52 m.
    ballasted = ann.put("/ship/ballast", `{"tanks":{"fore_peak":600}}`)
    expect ballasted.json_at("figures.trim_m") == "0.26"
    expect ann.put("/ship/fuel", `{"tons":400}`).int_at("fuel_bills") == 10_000

    for tanks in [`{"fore_peak":601}`, `{"fore_peak":-1}`, `{"bilge":1}`] {
      expect ann.put("/ship/ballast", "\{\"tanks\":{tanks}}").status() == 400
    }

    expect ann.put("/ship/fuel", `{"tons":451}`).status() == 400
    expect ann.get("/ship").int_at("figures.displacement_tons") == 3600 + 600 + 400
  })
}

test "the port has new offers each day" with scenarios {
  with_server(() => {
    ann = captain("ann")
    today = ann.get("/offers")
    expect today.int_at("offers.size") == 15
    expect today.text_at("offers.0.id") == "saltwick-2027-03-01-1"
    expect today.text_at("expire_at").starts_with("2027-03-02T00:00:00")
    wait(day)
    expect ann.get("/offers").text_at("offers.0.id") == "saltwick-2027-03-02-1"
  })
}

test "an old session needs the password to delete the account" with scenarios {
  with_server(() => {
    ann = captain("ann")
    wait(day)
    expect ann.delete("/me").status() == 403
    expect ann.call("DELETE", "/me", `{"password":"ann password"}`).status() == 204
  })
}

// ## Tests that find every route by themselves

fn set_up_customer(name: Str) -> Customer {
  (owner, spare) = (captain(name), log_in(name))
  expect owner.put("/ship/ballast", `{"tanks":{"fore_peak":100,"aft_peak":10}}`).status() == 200
  expect owner.put("/ship/fuel", `{"tons":320}`).status() == 200
  Customer { people: [owner], leavers: [(spare, spare.new_request("POST", "/logout", ""))] }
}

test "each route keeps players apart" with scenarios {
  set_time_limit(5m)
  access_test.run(with_server, set_up_customer)
}

test "no sequence of requests breaks a rule" (seed: request_search.Seed) with scenarios {
  request_search.run(with_server, seed, set_up_customer)
}

test "nobody else can tell that Ann has a ship" with scenarios {
  two_worlds.run(with_server, worlds => {
    (ann, bo) = (sign_up("ann"), set_up_customer("bo").people[0])
    _ = worlds.secretly(
      owner: ann,
      outsiders: [bo, anonymous()],
      () => ann.post("/ship", `{"name":"Plimsoll"}`),
    )
  })
}
