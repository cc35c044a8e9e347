// Standing orders for fuel, and the top-ups that they buy along a route.
import tasks
import server/scenarios { TestClient, day, kill, power_loss, start, wait }
import ./helpers { captain, carry_out, fault_of, fuel_log, sign_up, top_up, trial, with_server }
import ./sample_plans { loads_1_and_14, sound_plan }

const round = `{"calls":["cinder_quay","old_meridian","tern_shoals","port_amber","larkmouth"]}`

fn sail_round(player: TestClient, top_up_tons: Int) {
  expect top_up(player, top_up_tons).int_at("fuel_bills") == 0
  expect player.post("/ship/sail", round).text_at("status") == "at_sea"
  wait(1s)  // so that a wait of whole hours ends once her arrival is saved, and not as it falls due
}

// ## Giving an order

test "a standing order buys nothing as it's given, and is shown until it's canceled"
    with scenarios {
  with_server(() => {
    ann = captain("ann")
    new = ann.get("/ship")
    expect not new.contains("top_up_tons")
    for tons in [1, 450, 300] {
      ordered = top_up(ann, tons)
      expect ordered.status() == 200 and ordered.int_at("top_up_tons") == tons
      expect ordered.body.replace("\"top_up_tons\":{tons},", "") == new.body
      expect ann.get("/ship").body == ordered.body
      expect trial(ann, `{}`).json_at("ship") == ordered.body
    }

    expect top_up(ann, 0).body == new.body
  })
}

test "a standing order is refused with a bad body, at sea, or with no ship" with scenarios {
  with_server(() => {
    ann = captain("ann")
    expect top_up(ann, 200).status() == 200
    for tons in ["451", "-1", "1.5", "null", `"300"`, `300,"tons":0`, `300,"port":"saltwick"`] {
      expect ann.put("/ship/top-up", "\{\"tons\":{tons}}").status() == 400
    }

    for body in [`{}`, "", "300", "[300]"] { expect ann.put("/ship/top-up", body).status() == 400 }

    expect ann.post("/ship/sail", `{"calls":["larkmouth"]}`).text_at("status") == "at_sea"
    expect fault_of(top_up(ann, 0)) == "409 at_sea" and top_up(ann, 451).status() == 400
    expect ann.get("/ship").int_at("top_up_tons") == 200

    bo = sign_up("bo")
    expect fault_of(top_up(bo, 300)) == "404 no_ship" and top_up(bo, 451).status() == 400
  })
}

test "a retry doesn't bring back a standing order that was replaced" with scenarios {
  with_server(() => {
    ann = captain("ann")
    keyed = ann.with_header("idempotency-key", "a")
    first = top_up(keyed, 300)
    expect first.int_at("top_up_tons") == 300 and top_up(ann, 200).status() == 200
    for _ in 0..2 {
      expect top_up(keyed, 300).body == first.body
      expect ann.get("/ship").int_at("top_up_tons") == 200
      power_loss()
      start([])
    }
  })
}

test "a standing order that races with a sailing buys fuel only if it was taken" with scenarios {
  with_server(() => {
    ann = captain("ann")
    replies = simulate(only: [], () => {
      tasks.map_index(2, i => if i == 0 { ann.post("/ship/sail", round) } else { top_up(ann, 300) })
    })

    wait(49h + 1m)
    outcome = (replies[1].status(), ann.get("/ship").int_at("fuel_bills"))
    expect outcome == (409, 0) or outcome == (200, 6860)
  })
}

// ## Topping up

test "she tops up between the legs of a route, from voyage to voyage" with scenarios {
  with_server(() => {
    ann = captain("ann")
    sail_round(ann, 300)
    wait(49h)
    expect fuel_log(ann) == ("at_sea", "cinder_quay", 300, 6860)
    expect ann.get("/ship").text_at("voyage.to") == "old_meridian"
    wait(58h)
    expect fuel_log(ann) == ("at_sea", "old_meridian", 300, 6860 + 116 * 110)
    wait(54h)
    expect fuel_log(ann) == ("at_sea", "tern_shoals", 300, 19_620 + 108 * 150)
    wait(54h)
    expect fuel_log(ann) == ("at_sea", "port_amber", 300, 35_820 + 108 * 90)
    wait(60h)
    expect fuel_log(ann) == ("in_port", "larkmouth", 180, 45_540)

    expect ann.post("/ship/sail", `{"calls":["saltwick","cinder_quay"]}`).status() == 200
    expect fuel_log(ann) == ("at_sea", "larkmouth", 180, 45_540)
    wait(98h + 1s)
    expect fuel_log(ann) == ("in_port", "cinder_quay", 202, 67_340)
  })
}

test "she tops up the same though the server was down all the while" with scenarios {
  with_server(() => {
    ann = captain("ann")
    sail_round(ann, 300)
    kill()
    wait(275h)
    start([])
    wait(1s)
    expect fuel_log(ann) == ("in_port", "larkmouth", 180, 45_540)
  })
}

test "she buys none where she already has as much as was ordered" with scenarios {
  with_server(() => {
    ann = captain("ann")
    sail_round(ann, 150)
    wait(49h)
    expect fuel_log(ann) == ("at_sea", "cinder_quay", 202, 0)
    wait(58h)
    expect fuel_log(ann) == ("at_sea", "old_meridian", 150, 64 * 110)
    wait(168h)
    expect fuel_log(ann) == ("in_port", "larkmouth", 30, 32_960)
  })
}

test "she buys no more than was ordered, and a new order doesn't release her" with scenarios {
  with_server(() => {
    ann = captain("ann")
    sail_round(ann, 100)
    wait(107h)
    held = ann.get("/ship")
    expect held.json_at("held.survey.reasons")
      == `["She needs 8 t more fuel to reach Tern Shoals."]`
    expect fuel_log(ann) == ("held", "old_meridian", 100, 1540)

    ordered = top_up(ann, 300)
    expect ordered.status() == 200 and ordered.json_at("held") == held.json_at("held")
    wait(day)
    expect fuel_log(ann) == ("held", "old_meridian", 100, 1540)
    expect ann.post("/ship/sail", `{"calls":["tern_shoals","port_amber"]}`).status() == 200
    expect fuel_log(ann) == ("held", "old_meridian", 100, 1540)
  })
}

test "a standing order that's canceled buys nothing" with scenarios {
  with_server(() => {
    ann = captain("ann")
    expect top_up(ann, 300).status() == 200
    sail_round(ann, 0)
    wait(107h)
    held = ann.get("/ship")
    expect held.text_at("held.survey.reasons.0") == "She needs 22 t more fuel to reach Tern Shoals."
    expect fuel_log(ann) == ("held", "old_meridian", 86, 0) and not held.contains("top_up_tons")
  })
}

test "she's held if her top-up puts her outside the limits" with scenarios {
  with_server(() => {
    (ann, bo) = (captain("ann"), captain("bo"))
    sail_round(ann, 388)
    sail_round(bo, 387)
    wait(49h)
    expect fuel_log(ann) == ("held", "cinder_quay", 388, 186 * 70)
    expect ann.get("/ship")
      .text_at("held.survey.reasons.0")
      .starts_with("On leaving Cinder Quay: She's down 2.01 m by the stern")
    expect fuel_log(bo) == ("at_sea", "cinder_quay", 387, 185 * 70)
  })
}

test "whatever fails as she arrives, her top-up is billed once" with scenarios {
  with_server(() => {
    ann = captain("ann")
    sail_round(ann, 300)
    wait(49h - 2s)
    simulate(() => wait(5s))
    wait(5m)
    expect fuel_log(ann) == ("at_sea", "cinder_quay", 300, 6860)
  })
}

// ## Previews, trials and plans

test "a preview, a trial and a plan count on her standing order" with scenarios {
  with_server(() => {
    ann = captain("ann")
    query = "call=cinder_quay&call=old_meridian&call=tern_shoals&call=port_amber&call=larkmouth"

    // Each row has an order, and the fuel that she'd have at the start of each leg.
    cases: List<(Int, List<Int>)> = [
      (0, [300, 202, 86]),
      (100, [300, 202, 100]),
      (450, [300, 450]),
      (150, [300, 202, 150, 150, 150]),
    ]

    for (tons, fuels) in cases {
      expect top_up(ann, tons).status() == 200
      preview = ann.get("/ship/survey?{query}")
      legs = preview.int_at("legs.size")
      expect List.filled_by(legs, at => preview.int_at("legs.{at}.conditions.0.fuel_tons")) == fuels
      expect trial(ann, round).json_at("survey") == preview.body
      if legs < 5 { expect fault_of(carry_out(ann, round)) == "409 not_cleared" }
    }

    expect carry_out(ann, round).text_at("status") == "at_sea"
    wait(275h + 1s)
    expect fuel_log(ann) == ("in_port", "larkmouth", 30, 32_960)
  })
}

test "a laden ship is paid her freight, and billed for the fuel that a trial showed"
    with scenarios {
  is_by_plan = each(false, true)
  with_server(() => {
    ann = captain("ann")
    expect top_up(ann, 320).status() == 200
    expect trial(ann, sound_plan).json_at("estimate")
      == `{"hours":107,"fuel_burned_tons":214,"freight":41887,"undelivered":[],"fuel_bill":8860}`

    if is_by_plan {
      expect carry_out(ann, sound_plan).status() == 200
    } else {
      expect carry_out(ann, "\{\"accept\":[{loads_1_and_14}]}").status() == 200
      expect ann.put("/ship/fuel", `{"tons":320}`).status() == 200
      expect ann.post("/ship/sail", `{"calls":["cinder_quay","old_meridian"]}`).status() == 200
    }

    wait(107h + 1s)
    expect fuel_log(ann) == ("in_port", "old_meridian", 204, 8860)
    ship = ann.get("/ship")
    expect ship.int_at("freight_earned") == 41_887 and ship.int_at("balance") == 33_027
  })
}

test "an estimate bills her top-ups as far as the call where she'd be held" with scenarios {
  with_server(() => {
    ann = captain("ann")
    for (tons, bill) in [(0, 0), (100, 1540), (150, 32_960), (300, 45_540), (450, 248 * 70)] {
      expect top_up(ann, tons).status() == 200
      expect trial(ann, round).int_at("estimate.fuel_bill") == bill
    }
  })
}
