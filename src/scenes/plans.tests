// Trying a loading plan, and carrying it out. plan_refusals.tests has the plans that are at fault.
import tasks
import server/scenarios { power_loss, start, wait }
import ./helpers {
  captain, captain_with_loads_2_and_4, carry_out, fault_in, fault_of, game_of, trial, with_ids,
  with_server,
}
import ./sample_plans { shuffle, sound_plan, too_deep_plan }

// ## Trials and estimates

test "a trial shows her laden, with her surveys and an estimate, and changes nothing"
    with scenarios {
  with_server(() => {
    ann = captain("ann")
    before = game_of(ann)
    tried = trial(ann, sound_plan)
    expect tried.text_at("ship.status") == "in_port" and tried.int_at("ship.tons_aboard") == 4810
    figures = ["draught_m", "trim_m", "gm_m"].map(it => tried.json_at("ship.figures.{it}"))
    expect figures == ["4.44", "1.52", "1.72"] and tried.int_at("ship.balance") == -2000
    expect tried.json_at("survey.cleared") == "true" and tried.int_at("survey.legs.size") == 2
    expect tried.json_at("estimate")
      == `{"hours":107,"fuel_burned_tons":214,"freight":41887,"undelivered":[],"fuel_bill":2000}`
    expect game_of(ann) == before
  })
}

test "a trial reserves neither its offers nor its key" with scenarios {
  with_server(() => {
    ann = captain("ann")
    keyed = ann.with_header("idempotency-key", "a")
    wait(14h + 59m)  // until 23:59
    expect trial(keyed, sound_plan).json_at("survey.cleared") == "true"
    wait(2m)
    expect fault_in(ann, sound_plan) == "404 no_offer"
    expect ann.get("/ship").int_at("fuel_bills") == 0
    expect keyed.put("/ship/fuel", `{"tons":310}`).status() == 200
    expect trial(keyed, `{"fuel_tons":320}`).int_at("ship.fuel_tons") == 320
  })
}

test "an estimate goes only as far as she'd get" with scenarios {
  with_server(() => {
    tried = trial(captain("ann"), too_deep_plan)
    expect [0, 1].map(leg => tried.json_at("survey.legs.{leg}.cleared")) == ["true", "false"]
    expect tried.json_at("survey.legs.1.conditions.1.figures.draught_aft_m") == "5.33"
    expect tried.json_at("estimate") == with_ids(
      `{"hours":49,"fuel_burned_tons":98,"freight":2493,"undelivered":["#1","#14","#11"],"fuel_bill":0}`
    )
  })
}

test "an estimate bills just this plan's fuel, even if she'd get nowhere" with scenarios {
  with_server(() => {
    ann = captain_with_loads_2_and_4("ann")
    expect ann.put("/ship/fuel", `{"tons":310}`).status() == 200
    tried = trial(ann, `{"ballast":{"aft_peak":400},"fuel_tons":450,"calls":["larkmouth"]}`)
    expect tried.status() == 200 and tried.int_at("ship.findings.size") > 0
    expect tried.json_at("estimate") == with_ids(
      `{"hours":0,"fuel_burned_tons":0,"freight":0,"undelivered":["#2","#4"],"fuel_bill":14000}`
    )
  })
}

test "an estimate pays a load once, though she calls at its port twice" with scenarios {
  with_server(() => {
    plan = `{"accept":[{"offer":"#2","stowage":{"upper_2":480}}],`
      + `"calls":["cinder_quay","saltwick","cinder_quay"]}`
    expect trial(captain("ann"), plan).json_at("estimate")
      == `{"hours":147,"fuel_burned_tons":294,"freight":3810,"undelivered":[],"fuel_bill":0}`
  })
}

// ## Carrying a plan out

test "a load may take the room that another has left" with scenarios {
  with_server(() => {
    ann = captain_with_loads_2_and_4("ann")
    before = game_of(ann)
    plan = "\{\"unload\":[\"#4\"],{shuffle}}"
    tried = trial(ann, plan)
    expect tried.status() == 200 and tried.body == "\{\"ship\":{tried.json_at("ship")}}"
    tons = ["accepted", "aboard", "unloaded"].map(it => tried.int_at("ship.tons_{it}"))
    expect tons == [1540, 770, 770]
    expect game_of(ann) == before

    expect carry_out(ann, plan).body == tried.json_at("ship")
    expect ann.get("/ship").body == tried.json_at("ship")
    records = ann.get("/ship/unloadings")
    expect records.int_at("unloadings.size") == 1
    expect records.text_at("unloadings.0.id") == with_ids("#4")
    expect records.int_at("unloadings.0.freight_paid") == 0

    again = trial(ann, `{"accept":[{"offer":"#4","stowage":{"upper_2":770}}]}`)
    expect again.status() == 404
      and again.body == with_ids(
        `{"error":"no_offer","message":"#4: That load isn't on offer to you here today."}`
      )
  })
}

test "a part that's left out of a plan changes nothing" with scenarios {
  with_server(() => {
    ann = captain_with_loads_2_and_4("ann")
    ballasted = ann.put("/ship/ballast", `{"tanks":{"fore_peak":100}}`)
    before = game_of(ann)
    expect trial(ann, `{}`).json_at("ship") == ballasted.body
    expect carry_out(ann, `{}`).body == ballasted.body and game_of(ann) == before
    expect trial(ann, `{"fuel_tons":310}`).json_at("ship.ballast") == `{"fore_peak":100}`
    expect trial(ann, `{"ballast":{}}`).json_at("ship.ballast") == `{}`
  })
}

test "a plan is carried out once, and pays what its trial showed" with scenarios {
  with_server(() => {
    ann = captain("ann")
    keyed = ann.with_header("idempotency-key", "a")
    sailed = carry_out(keyed, sound_plan)
    expect sailed.status() == 200 and sailed.text_at("status") == "at_sea"
    expect sailed.text_at("voyage.to") == "cinder_quay"
    expect carry_out(keyed, sound_plan).body == sailed.body
    power_loss()
    start([])
    expect carry_out(keyed, sound_plan).body == sailed.body
    expect fault_in(ann, `{}`) == "409 at_sea"

    wait(107h)
    ship = ann.get("/ship")
    expect ship.text_at("status") == "in_port" and ship.text_at("port") == "old_meridian"
    expect ship.int_at("fuel_tons") == 106 and ship.int_at("balance") == 39_887
    expect ann.get("/ship/unloadings").int_at("unloadings.size") == 2
  })
}

test "a plan with a leg that wouldn't be cleared is refused whole" with scenarios {
  with_server(() => {
    ann = captain("ann")
    before = game_of(ann)
    refused = carry_out(ann, too_deep_plan)
    expect refused.status() == 409 and refused.text_at("error") == "not_cleared"
    expect refused.text_at("message")
      == "Leg 2, from Larkmouth to Tern Shoals, wouldn't be cleared. On reaching Tern Shoals: She "
        + "draws 5.33 m at her deeper end, and Tern Shoals takes 5.00 m. Level her, or lighten her."
    expect game_of(ann) == before and ann.get("/offers").int_at("offers.size") == 15

    bo = captain_with_loads_2_and_4("bo")
    laden = game_of(bo)
    too_far =
      `{"unload":["#2","#4"],"fuel_tons":301,"calls":["larkmouth","old_meridian","saltwick"]}`
    expect carry_out(bo, too_far).text_at("message")
      == "Leg 3, from Old Meridian to Saltwick, wouldn't be cleared. She needs 93 t more fuel to "
        + "reach Saltwick."
    expect game_of(bo) == laden
  })
}

test "a ship that's held stays held until a plan sails her" with scenarios {
  with_server(() => {
    ann = captain("ann")
    expect ann.put("/ship/ballast", `{"tanks":{"aft_peak":400}}`).status() == 200
    held = ann.post("/ship/sail", `{"calls":["larkmouth"]}`)
    expect held.text_at("held.survey.conditions.0.findings.0.limit") == "trim"

    wait(1m)
    fuelled = carry_out(ann, `{"fuel_tons":310}`)
    expect fuelled.text_at("status") == "held" and fuelled.json_at("held") == held.json_at("held")
    expect fuelled.json_at("ballast") == `{"aft_peak":400}` and fuelled.int_at("balance") == -1000

    expect carry_out(ann, `{"calls":["larkmouth"]}`).text_at("error") == "not_cleared"
    expect ann.get("/ship").body == fuelled.body

    cure = `{"ballast":{},"calls":["larkmouth"]}`
    expect trial(ann, cure).json_at("ship.held") == held.json_at("held")
    sailed = carry_out(ann, cure)
    expect sailed.text_at("status") == "at_sea" and sailed.json_at("ballast") == `{}`
  })
}

const whole_plan = `{"unload":["#4"],`
  + shuffle
  + `,"ballast":{"bottom_1_port":190},"fuel_tons":310,"calls":["larkmouth"]}`

test "whatever fails, a plan is carried out whole or not at all" with scenarios {
  with_server(() => {
    ann = captain_with_loads_2_and_4("ann")
    (before, tried) = (game_of(ann), trial(ann, whole_plan))
    keyed = ann.with_header("idempotency-key", "a")
    reply = simulate(() => carry_out(keyed, whole_plan))
    if ann.get("/ship").text_at("status") != "at_sea" {
      expect reply.end is not :status(200) and game_of(ann) == before
    }

    expect carry_out(keyed, whole_plan).status() == 200
    ship = ann.get("/ship")
    for field in ["cargo", "ballast", "figures", "fuel_bills", "tons_unloaded"] {
      expect ship.json_at(field) == tried.json_at("ship.{field}")
    }

    expect ann.get("/ship/unloadings").int_at("unloadings.size") == 1
  })
}

test "of two plans that race, one is carried out, and a trial sees all of it or none"
    with scenarios {
  with_server(() => {
    ann = captain_with_loads_2_and_4("ann")
    before = ann.get("/ship").body
    replies = simulate(only: [], () => {
      tasks.map_index(3, i => match i {
        0 => carry_out(ann, "\{\"unload\":[\"#4\"],{shuffle}}")
        1 => carry_out(ann, `{"unload":["#4","#2"],"fuel_tons":400}`)
        else => trial(ann, `{}`)
      })
    })

    (winner, loser) = if replies[0].status() == 200 { (0, 1) } else { (1, 0) }
    expect fault_of(replies[loser]) == "404 not_aboard"
    expect ann.get("/ship").body == replies[winner].body
    expect ann.get("/ship/unloadings").int_at("unloadings.size") == [1, 2][winner]
    expect [before, replies[winner].body].has(replies[2].json_at("ship"))
  })
}
