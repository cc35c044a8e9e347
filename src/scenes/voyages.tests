// Previewing a route, sailing it, and arriving or being held.
import tasks
import server/scenarios { day, kill, start, wait }
import ./helpers {
  captain, carry_out, fault_of, load_for_cinder_quay, refusal_of, trial, with_server,
}
import /test/helpers/calls { sailing_to, shuttle }

// ## Previews

test "a preview says in advance where she'd be held, and why" with scenarios {
  with_server(() => {
    ann = captain("ann")
    expect ann.get("/ship/survey?call=cinder_quay").json_at("cleared") == "true"

    too_far = ann.get("/ship/survey?call=cinder_quay&call=old_meridian&call=port_amber")
    expect too_far.json_at("cleared") == "false" and too_far.json_at("legs.1.cleared") == "true"
    expect too_far.text_at("legs.2.reasons.0") == "She needs 92 t more fuel to reach Port Amber."

    by_the_stern = ann.put("/ship/ballast", `{"tanks":{"aft_peak":100}}`)
    expect by_the_stern.text_at("findings.0.limit") == "trim"
    expect ann.get("/ship/survey?call=cinder_quay").text_at("legs.0.reasons.0")
      == "On leaving Saltwick: She's down 2.04 m by the stern, and the limit is 2.00 m. Move weight forward."

    for query in ["", "?call=", "?call=atlantis", "?call=saltwick"] {
      expect ann.get("/ship/survey{query}").status() == 400
    }
  })
}

test "a fault that lasts the whole leg is given as one reason" with scenarios {
  with_server(() => {
    ann = captain("ann")
    expect ann.put("/ship/ballast", `{"tanks":{"aft_peak":400}}`).status() == 200
    preview = ann.get("/ship/survey?call=cinder_quay")
    expect preview.text_at("legs.0.conditions.2.findings.0.limit") == "trim"
    expect preview.int_at("legs.0.reasons.size") == 1
  })
}

test "a voyage goes leg by leg as its preview said" with scenarios {
  with_server(() => {
    ann = captain("ann")
    _ = load_for_cinder_quay(ann)
    expect ann.put("/ship/ballast", `{"tanks":{"fore_peak":100}}`).status() == 200
    preview =
      ann.get("/ship/survey?call=cinder_quay&call=old_meridian&call=port_amber&call=saltwick")
    expect preview.int_at("legs.size") == 3

    sailed =
      ann.post("/ship/sail", `{"calls":["cinder_quay","old_meridian","port_amber","saltwick"]}`)
    expect sailed.json_at("figures") == preview.json_at("legs.0.conditions.0.figures")
    expect ann.get("/ship/survey?call=larkmouth").text_at("error") == "at_sea"

    wait(49h + 1m)
    expect ann.get("/ship").json_at("figures") == preview.json_at("legs.0.conditions.2.figures")

    wait(58h)
    held = ann.get("/ship")
    expect held.json_at("figures") == preview.json_at("legs.1.conditions.2.figures")
    expect held.json_at("held.survey") == preview.json_at("legs.2")
    expect held.json_at("held.onward") == `["saltwick"]`
  })
}

// ## Sailing

test "a ship that's outside the limits is held where she lies" with scenarios {
  with_server(() => {
    ann = captain("ann")
    expect ann.put("/ship/ballast", `{"tanks":{"aft_peak":100}}`).status() == 200
    for calls in ["[]", `["saltwick"]`, `["atlantis"]`] {
      expect ann.post("/ship/sail", "\{\"calls\":{calls}}").status() == 400
    }

    expect ann.post("/ship/sail", `{"calls":["cinder_quay"]}`).text_at("status") == "held"
    wait(7 * day)
    held = ann.get("/ship")
    expect held.text_at("port") == "saltwick" and held.int_at("fuel_tons") == 300
    expect held.text_at("held.survey.conditions.0.findings.0.limit") == "trim"
  })
}

test "a route has 20 calls at most" with scenarios {
  with_server(() => {
    ann = captain("ann")
    (longest, too_long) = (shuttle(20), shuttle(21))
    expect ann.get("/ship/survey?call={too_long.join("&call=")}").status() == 400
    expect refusal_of(ann, sailing_to(too_long)).status() == 400
    expect ann.post("/ship/sail", sailing_to(too_long)).status() == 400

    expect ann.get("/ship/survey?call={longest.join("&call=")}").status() == 200
    expect trial(ann, sailing_to(longest)).status() == 200
    refused = carry_out(ann, sailing_to(longest))
    expect fault_of(refused) == "409 not_cleared"
    expect refused.text_at("message")
      == "Leg 4, from Cinder Quay to Saltwick, wouldn't be cleared. She needs 92 t more fuel to "
        + "reach Saltwick."
  })
}

test "orders that race with a sailing either come before it or are refused" with scenarios {
  with_server(() => {
    ann = captain("ann")
    replies = simulate(only: [], () => {
      tasks.map_index(2, i => match i {
        0 => ann.post("/ship/sail", `{"calls":["cinder_quay"]}`)
        else => ann.put("/ship/ballast", `{"tanks":{"aft_peak":400}}`)
      })
    })

    ship = ann.get("/ship")
    outcome = (replies[1].status(), ship.text_at("status"), ship.json_at("ballast"))
    expect outcome == (409, "at_sea", "\{}") or outcome == (200, "held", `{"aft_peak":400}`)
  })
}

// ## Arriving

test "a player comes back to their freight" with scenarios {
  with_server(() => {
    ann = captain("ann")
    freight = load_for_cinder_quay(ann)
    expect ann.post("/ship/sail", `{"calls":["cinder_quay"]}`).text_at("status") == "at_sea"
    expect ann.put("/ship/ballast", `{"tanks":{}}`).text_at("error") == "at_sea"
    expect ann.get("/offers").text_at("error") == "at_sea"

    wait(48h + 59m)
    nearly_there = ann.get("/ship")
    expect nearly_there.text_at("voyage.to") == "cinder_quay"
    expect nearly_there.int_at("fuel_tons") == 204 and nearly_there.int_at("balance") == 0

    wait(2m)
    arrived = ann.get("/ship")
    expect arrived.text_at("status") == "in_port" and arrived.text_at("port") == "cinder_quay"
    expect arrived.int_at("balance") == freight and arrived.int_at("tons_aboard") == 0
    expect ann.get("/ship/unloadings").int_at("unloadings.0.freight_paid") == freight
    expect ann.get("/offers").text_at("offers.0.origin") == "cinder_quay"
  })
}

test "a player comes back to a survey, though the server was down all the while" with scenarios {
  with_server(() => {
    ann = captain("ann")
    freight = load_for_cinder_quay(ann)
    order = `{"calls":["cinder_quay","old_meridian","port_amber"]}`
    expect ann.post("/ship/sail", order).text_at("status") == "at_sea"
    kill()
    wait(7 * day)
    start([])
    wait(1m)

    held = ann.get("/ship")
    expect held.text_at("status") == "held" and held.text_at("port") == "old_meridian"
    expect held.text_at("held.since").starts_with("2027-03-05T20:00")  // 107 hours on
    expect held.text_at("held.survey.reasons.0") == "She needs 92 t more fuel to reach Port Amber."
    expect held.int_at("freight_earned") == freight

    expect ann.put("/ship/fuel", `{"tons":200}`).status() == 200
    expect ann.post("/ship/sail", `{"calls":["port_amber"]}`).text_at("status") == "at_sea"
  })
}

test "whatever fails as she arrives, the load is recorded and paid for once" with scenarios {
  with_server(() => {
    ann = captain("ann")
    freight = load_for_cinder_quay(ann)
    sailed = ann.post("/ship/sail", `{"calls":["cinder_quay","saltwick"]}`)
    wait(49h - 2s)
    simulate(() => wait(5s))
    wait(5m)

    ship = ann.get("/ship")
    expect ship.text_at("voyage.to") == "saltwick" and ship.int_at("fuel_tons") == 202
    expect ship.text_at("voyage.departed_at") == sailed.text_at("voyage.arrives_at")
    expect ship.int_at("freight_earned") == freight
    expect ship.int_at("tons_unloaded") == sailed.int_at("tons_aboard")
    expect ann.get("/ship/unloadings").int_at("unloadings.size") == 1
  })
}
