// Joining, logging in and leaving. test/crowd.stet has the game that's full.
import runtime
import server/scenarios { anonymous, day, wait }
import ./helpers {
  acceptance, captain, fault_of, fuel_log, give_every_order, load_for_cinder_quay, log_in, sign_up,
  top_up, with_server,
}
import /test/helpers/calls { sailing_to, shuttle }

// ## Joining

test "a join that finds no disk or memory isn't told that the game is full" with scenarios {
  code = each("full", "memory")
  with_server(() => {
    if code == "full" {
      scenarios.set_disk_fault(:full)
    } else {
      runtime.simulate_memory_shortage(true)
    }

    refused = anonymous().post("/join", "name=ann&password=ann+password", :form)
    expect refused.status() == 507 and refused.text_at("error") == code
  })
}

test "whatever fails, a join that's answered with a token has made its account" with scenarios {
  with_server(() => {
    joined = simulate(() => anonymous().post("/join", "name=ann&password=ann+password", :form))
    login = anonymous().post("/login", "name=ann&password=ann+password", :form)
    if joined.end is :status(200) { expect login.status() == 200 }
    expect joined.end is not :status(409) and not joined.body.contains("game_full")
  })
}

// ## Sessions

test "a token lasts 30 days however much it's used, and a long route outlasts it" with scenarios {
  with_server(() => {
    ann = captain("ann")
    expect top_up(ann, 300).status() == 200
    expect ann.post("/ship/sail", sailing_to(shuttle(20))).text_at("status") == "at_sea"
    for _ in 0..29 {
      wait(day)
      expect ann.get("/ship").status() == 200
    }

    wait(23h)
    expect ann.get("/ship").status() == 200
    wait(2h)
    expect fault_of(ann.get("/ship")) == "401 bad_key"
    wait(11 * day)
    expect fuel_log(log_in("ann")) == ("in_port", "saltwick", 202, 156_800)
  })
}

test "a player has 20 sessions at most" with scenarios {
  with_server(() => {
    first = captain("ann")
    later = List.filled_by(20, _ => {
      wait(1m)
      log_in("ann")
    })

    expect first.get("/ship").status() == 401
    for session in later { expect session.get("/ship").status() == 200 }
  })
}

test "logging out leaves a ship and her records as they were" with scenarios {
  with_server(() => {
    bo = captain("bo")
    offers = bo.get("/offers")
    for position in 0..2 {
      expect bo.post("/ship/cargo", acceptance(offers, position)).status() == 201
    }

    expect bo.post("/ship/cargo/{offers.text_at("offers.1.id")}/unload", "").status() == 200
    (ship, records) = (bo.get("/ship"), bo.get("/ship/unloadings"))
    expect ship.int_at("cargo.size") == 1 and records.int_at("unloadings.size") == 1

    expect bo.post("/logout", "").status() == 204
    expect bo.get("/ship").status() == 401
    wait(1m)  // An account's rows are deleted in the background.
    again = log_in("bo")
    expect again.get("/ship").body == ship.body
    expect again.get("/ship/unloadings").body == records.body
  })
}

test "a ship sails on while her player is logged out" with scenarios {
  with_server(() => {
    cy = captain("cy")
    freight = load_for_cinder_quay(cy)
    expect cy.post("/ship/sail", `{"calls":["cinder_quay"]}`).text_at("status") == "at_sea"
    expect cy.post("/logout", "").status() == 204

    wait(49h)
    again = log_in("cy")
    (ship, records) = (again.get("/ship"), again.get("/ship/unloadings"))
    expect ship.text_at("status") == "in_port" and ship.text_at("port") == "cinder_quay"
    expect ship.int_at("freight_earned") == freight and ship.int_at("tons_aboard") == 0
    expect records.int_at("unloadings.size") == 1
    expect records.int_at("unloadings.0.freight_paid") == freight
  })
}

// ## Leaving

test "an account can be deleted without its password for just ten minutes" with scenarios {
  with_server(() => {
    (ann, bo) = (captain("ann"), captain("bo"))
    wait(9m)
    expect ann.delete("/me").status() == 204
    wait(2m)
    expect fault_of(bo.delete("/me")) == "403 bad_password"
    expect fault_of(bo.call("DELETE", "/me", `{"password":"ann password"}`)) == "403 bad_password"
    expect bo.get("/ship").text_at("name") == "Lucky bo"
  })
}

test "an old session needs the password to delete the account" with scenarios {
  with_server(() => {
    ann = captain("ann")
    wait(day)
    expect ann.delete("/me").status() == 403
    expect ann.call("DELETE", "/me", `{"password":"ann password"}`).status() == 204
  })
}

test "a player can leave while their ship is at sea" with scenarios {
  with_server(() => {
    (ann, bo) = (captain("ann"), captain("bo"))
    for player in [ann, bo] {
      _ = load_for_cinder_quay(player)
      expect player.post("/ship/sail", `{"calls":["cinder_quay"]}`).text_at("status") == "at_sea"
    }

    expect ann.delete("/me").status() == 204
    wait(3 * day)
    expect sign_up("ann").get("/ship").text_at("error") == "no_ship"
    expect bo.get("/ship").text_at("port") == "cinder_quay"
  })
}

test "deleting an account erases its ship, records and kept replies" with scenarios {
  with_server(() => {
    ann = sign_up("ann")
    _ = give_every_order(ann, "key")
    traces = ["Plimsoll", "saltwick-2027-03-01-12"]
    for trace in traces { expect scenarios.count_files_containing(trace) > 0 }

    expect ann.delete("/me").status() == 204
    wait(day - 1h)  // The replies haven't expired yet.
    for trace in traces { expect scenarios.count_files_containing(trace) == 0 }
  })
}
