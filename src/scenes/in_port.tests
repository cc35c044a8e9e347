// Launching a ship, and the orders that she takes in port, one at a time.
import json
import tasks
import server/scenarios { anonymous, day, kill, start, wait }
import ./helpers { acceptance, captain, fault_of, sign_up, with_server }

test "anyone can read the handbook" with scenarios {
  with_server(() => {
    handbook = anonymous().get("/handbook")
    expect handbook.json_at("holds.lower_1_port")
      == `{"capacity_m3":800.0,"centre":{"forward_m":30,"starboard_m":-4,"height_m":4.00}}`
    expect handbook.json_at("limits")
      == `{"load_line_m":7.00,"max_trim_m":2.00,"min_gm_m":0.30,"max_list_degrees":3.0,"max_bending_tm":30000}`
    expect handbook.json_at("ballast_tanks.bottom_4_starboard")
      == `{"capacity_tons":246,"centre":{"forward_m":-30,"starboard_m":4,"height_m":0.75},"free_surface_tm":875}`
    expect handbook.int_at("fuel_tanks.centre.forward_m") == -50
    expect handbook.int_at("ports.saltwick.hours_to.cinder_quay") == 49
  })
}

test "a player has one ship, which survives a crash" with scenarios {
  with_server(() => {
    ann = sign_up("ann")
    expect ann.get("/ship").text_at("error") == "no_ship"
    expect ann.post("/ship", `{"name":" "}`).status() == 400
    launches = simulate(only: [], () => {
      tasks.map_index(2, _ => ann.post("/ship", `{"name":"Plimsoll"}`).status())
    })

    expect launches.sorted() == [201, 409]
    kill()
    start([])
    expect ann.get("/ship").text_at("name") == "Plimsoll"
  })
}

test "a ship's name has 60 characters at most, however many bytes they take" with scenarios {
  with_server(() => {
    ann = sign_up("ann")
    expect ann.post("/ship", json.object().put("name", "é".repeat(61)).finish()).status() == 400
    expect ann.post("/ship", json.object().put("name", "é".repeat(60)).finish()).status() == 201
    expect fault_of(ann.post("/ship", `{"name":"Plimsoll"}`)) == "409 has_ship"
  })
}

test "a player with no ship is told to launch one" with scenarios {
  with_server(() => {
    ann = sign_up("ann")
    replies = [
      ann.get("/offers"),
      ann.get("/ship/survey?call=larkmouth"),
      ann.put("/ship/fuel", `{"tons":400}`),
      ann.post("/ship/cargo", `{"offer":"saltwick-2027-03-01-2","stowage":{"upper_2":480}}`),
      ann.post("/ship/cargo/saltwick-2027-03-01-2/unload", ""),
      ann.post("/ship/sail", `{"calls":["larkmouth"]}`),
    ]

    for reply in replies { expect reply.text_at("error") == "no_ship" }
  })
}

test "ballast and fuel change how she floats" with scenarios {
  with_server(() => {
    ann = captain("ann")
    expect ann.get("/ship").json_at("figures.trim_m") == "1.78"

    // 600 tons, 50 m forward of amidships, turns her by 1.52 m.
    ballasted = ann.put("/ship/ballast", `{"tanks":{"fore_peak":600}}`)
    expect ballasted.json_at("figures.trim_m") == "0.26"
    expect ann.put("/ship/fuel", `{"tons":400}`).int_at("fuel_bills") == 10_000

    for tanks in [`{"fore_peak":601}`, `{"fore_peak":-1}`, `{"bilge":1}`] {
      expect ann.put("/ship/ballast", "\{\"tanks\":{tanks}}").status() == 400
    }

    expect ann.put("/ship/fuel", `{"tons":451}`).status() == 400
    expect ann.get("/ship").int_at("figures.displacement_tons") == 3600 + 600 + 400
  })
}

// ## Cargo

test "the port has new offers each day" with scenarios {
  with_server(() => {
    ann = captain("ann")
    today = ann.get("/offers")
    expect today.int_at("offers.size") == 15
    expect today.text_at("offers.0.id") == "saltwick-2027-03-01-1"
    expect today.text_at("expire_at").starts_with("2027-03-02T00:00:00")
    wait(day)
    expect ann.get("/offers").text_at("offers.0.id") == "saltwick-2027-03-02-1"
  })
}

test "an offer can be accepted once, and only on its day" with scenarios {
  with_server(() => {
    (ann, bo) = (captain("ann"), captain("bo"))
    offers = ann.get("/offers")
    statuses = simulate(only: [], () => {
      tasks.map_index(2, _ => ann.post("/ship/cargo", acceptance(offers, 0)).status())
    })

    expect statuses.sorted() == [201, 404]
    expect ann.get("/ship").int_at("tons_aboard") == offers.int_at("offers.0.tons")
    expect ann.get("/offers").int_at("offers.size") == 14
    expect bo.post("/ship/cargo", acceptance(offers, 0)).status() == 201
    wait(day)
    expect ann.post("/ship/cargo", acceptance(offers, 1)).text_at("error") == "no_offer"
  })
}

test "a load that's put ashore is recorded, and can't be taken again" with scenarios {
  with_server(() => {
    ann = captain("ann")
    offers = ann.get("/offers")
    ids = [0, 1].map(position => offers.text_at("offers.{position}.id"))
    for position, id in ids {
      expect ann.post("/ship/cargo", acceptance(offers, position)).status() == 201
      expect ann.post("/ship/cargo/{id}/unload", "").int_at("tons_aboard") == 0
      expect ann.post("/ship/cargo/{id}/unload", "").text_at("error") == "not_aboard"
      expect ann.post("/ship/cargo", acceptance(offers, position)).text_at("error") == "no_offer"
      wait(1m)
    }

    tons = offers.int_at("offers.0.tons") + offers.int_at("offers.1.tons")
    expect ann.get("/ship").int_at("tons_unloaded") == tons

    latest = ann.get("/ship/unloadings?limit=1")
    expect latest.text_at("unloadings.0.id") == ids[1]
    expect latest.text_at("unloadings.0.unloaded_in") == "saltwick"
    earlier = ann.get("/ship/unloadings?from={latest.text_at("next")}")
    expect earlier.int_at("unloadings.size") == 1 and earlier.text_at("unloadings.0.id") == ids[0]
  })
}

test "a page has 1 to 200 unloadings, and is empty for a player with no ship" with scenarios {
  with_server(() => {
    ann = sign_up("ann")
    for query in ["", "?limit=200", "?from=junk"] {
      page = ann.get("/ship/unloadings{query}")
      expect page.status() == 200 and page.body == `{"unloadings":[],"next":null}`
    }

    for limit in [0, 201] {
      expect ann.get("/ship/unloadings?limit={limit}").status() == 400
    }
  })
}

test "her books and her holds show what was ordered" with scenarios {
  with_server(() => {
    // These are 480 t of salt for Cinder Quay, 390 t for Larkmouth, and 290 t of rails.
    ann = captain("ann")
    for order in [
      `{"offer":"saltwick-2027-03-01-2","stowage":{"upper_2":480}}`,
      `{"offer":"saltwick-2027-03-01-6","stowage":{"upper_2":300,"lower_1_port":90}}`,
      `{"offer":"saltwick-2027-03-01-12","stowage":{"upper_3":290}}`,
    ] {
      expect ann.post("/ship/cargo", order).status() == 201
    }

    expect ann.post("/ship/cargo/saltwick-2027-03-01-12/unload", "").status() == 200
    expect ann.put("/ship/fuel", `{"tons":310}`).status() == 200
    moved =
      ann.put("/ship/stowage", `{"loads":{"saltwick-2027-03-01-2":{"upper_2":80,"upper_1":400}}}`)
    expect moved.json_at("cargo.0.stowage") == `{"upper_2":80,"upper_1":400}`
    expect moved.json_at("cargo.1.stowage") == `{"upper_2":300,"lower_1_port":90}`
    expect moved.json_at("cargo.1.volume_m3") == "351.0"
    expect moved.json_at("holds.upper_2") == `{"tons":380,"free_m3":1098.0}`
    expect moved.json_at("holds.upper_3") == `{"tons":0,"free_m3":1440.0}`

    expect ann.post("/ship/sail", `{"calls":["cinder_quay"]}`).text_at("status") == "at_sea"
    wait(50h)
    ship = ann.get("/ship")
    tons = ["tons_accepted", "tons_aboard", "tons_unloaded"].map(field => ship.int_at(field))
    crowns = ["freight_earned", "fuel_bills", "balance"].map(field => ship.int_at(field))
    expect tons == [1160, 390, 770] and crowns == [3810, 1000, 2810]

    records = ann.get("/ship/unloadings")
    expect records.text_at("unloadings.0.unloaded_in") == "cinder_quay"
    expect records.text_at("unloadings.0.at").starts_with("2027-03-03T10:00")
    expect [0, 1].map(at => records.int_at("unloadings.{at}.freight_paid")) == [3810, 0]
  })
}
