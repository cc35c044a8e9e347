// Which fault a trial or a plan is refused for, and in what words.
import server/scenarios
import ./helpers {
  captain, captain_with_loads_2_and_4, fault_in, fault_of, game_of, refusal_of, sign_up, trial,
  with_ids, with_server,
}
import ./sample_plans { shuffle }

test "a plan is refused for its first fault, and none of it is done" with scenarios {
  with_server(() => {
    ann = captain_with_loads_2_and_4("ann")
    before = game_of(ann)
    whole = "\"unload\":[\"#4\"],{shuffle}"
    expect fault_in(ann, "\{{shuffle}}") == "409 hold_overfilled"
    expect fault_in(ann, "\{{whole},\"fuel_tons\":299}") == "409 fuel_not_sold"
    expect fault_in(ann, "\{{whole},\"fuel_tons\":299,\"ballast\":\{\"aft_peak\":401}}")
      == "400 tank_overfilled"
    expect fault_in(ann, "\{{whole},\"calls\":[\"saltwick\"]}") == "400 same_port"
    expect game_of(ann) == before
    expect fault_in(sign_up("bo"), `{}`) == "404 no_ship"
  })
}

test "a refusal names the load that's at fault, and no other" with scenarios {
  with_server(() => {
    ann = captain_with_loads_2_and_4("ann")
    cases: List<(Text, Text)> = [
      (`{"unload":["#2","#6"]}`, "#6: No such load is aboard."),
      (`{"unload":["a \"b\"\n{message}"]}`, "a \"b\"\n\{message}: No such load is aboard."),
      (`{"restow":{"#2":{"upper_1":480},"#6":{"upper_2":390}}}`, "#6: No such load is aboard."),
      (
        `{"restow":{"#2":{"lower_1_starboard":480},"#4":{"upper_2":77}}}`,
        "#4: The load is 770 t, and the plan stows 77 t.",
      ),
      (
        `{"restow":{"#4":{"lower_1_starboard":700,"upper_2":70},"#2":{"lower_1_starboard":480}}}`,
        "#2: lower_1_starboard has 800.0 m³, and the plan needs 1062.0 m³.",
      ),
      (
        `{"restow":{"#2":{"lower_2_port":480},"#4":{"lower_2_port":770}}}`,
        "#2, #4: lower_2_port has 800.0 m³, and the plan needs 1125.0 m³.",
      ),
      (
        `{"accept":[{"offer":"#6","stowage":{"upper_2":390}},{"offer":"#12","stowage":{}}]}`,
        "#12: The load is 290 t, and the plan stows 0 t.",
      ),
      (
        `{"accept":[{"offer":"#12","stowage":{"lower_1_starboard":290}}]}`,
        "#12: lower_1_starboard has 800.0 m³, and the plan needs 838.0 m³.",
      ),
      (
        `{"accept":[{"offer":"#2","stowage":{"upper_2":480}}]}`,
        "#2: That load isn't on offer to you here today.",
      ),
    ]

    for (plan, message) in cases {
      expect refusal_of(ann, plan).text_at("message") == with_ids(message)
    }
  })
}

test "a load that's named twice is refused ahead of any fault of a part" with scenarios {
  with_server(() => {
    (ann, shipless) = (captain("ann"), sign_up("bo"))
    load_2 = with_ids(`{"offer":"#2","stowage":{"upper_2":480}}`)
    expect ann.post("/ship/cargo", load_2).status() == 201
    before = game_of(ann)
    for plan in [
      `{"unload":["#2"],"restow":{"#2":{"upper_1":480}}}`,
      `{"unload":["#9","#2","#2"]}`,
      `{"restow":{"#2":{"upper_1":480},"#2":{"upper_3":480}}}`,
      `{"unload":["#2"],"accept":[{"offer":"#2","stowage":{"upper_1":480}}]}`,
      `{"restow":{"#2":{"bilge":-1}},"accept":[7,{"offer":"#2"}],"fuel_tons":451}`,
    ] {
      for player in [ann, shipless] {
        expect fault_in(player, plan) == "400 named_twice"
        expect trial(player, plan).text_at("message") == with_ids("#2: It's named twice.")
      }
    }

    load_12 = `{"offer":"#12","stowage":{"upper_3":290}}`
    expect fault_in(ann, "\{\"accept\":[{load_12},{load_12}]}") == "400 named_twice"
    expect game_of(ann) == before
  })
}

test "a body that isn't a plan is refused" with scenarios {
  with_server(() => {
    ann = captain("ann")
    expect fault_in(ann, `{"balast":{}}`) == "400 unknown_name"
    for body in ["", "\{", "[]", "null", `{"fuel_tons":310,"fuel_tons":320}`, `{"unload":"#2"}`] {
      expect fault_in(ann, body) == "400 bad_request"
    }
  })
}

test "a malformed part is refused in its turn, and names its load" with scenarios {
  with_server(() => {
    ann = captain_with_loads_2_and_4("ann")
    before = game_of(ann)
    cases: List<(Text, Text)> = [
      (`{"fuel_tons":451,"unload":["#6"]}`, "404 not_aboard"),
      (`{"fuel_tons":451,"unload":["#4"]}`, "400 bad_request"),
      (`{"calls":[],"fuel_tons":299}`, "409 fuel_not_sold"),
      (`{"fuel_tons":299,"ballast":{"bilge":1}}`, "400 bad_request"),
      (`{"accept":[{"offer":"#2","stowage":{}},{"offer":"#6"}]}`, "404 no_offer"),
      (`{"accept":[{"offer":"#6"},{"offer":"#2","stowage":{}}]}`, "400 bad_request"),
    ]

    for (plan, fault) in cases { expect fault_in(ann, plan) == fault }
    for plan in [
      `{"restow":{"#2":{"upper_1":480},"#4":{"bilge":770}}}`,
      `{"restow":{"#4":{"upper_1":770,"upper_1":770}}}`,
      `{"accept":[{"offer":"#4","stowage":{"upper_1":-770}}]}`,
    ] {
      expect refusal_of(ann, plan).text_at("message").contains(with_ids("#4"))
    }

    expect game_of(ann) == before
  })
}

test "a fault is given its whole path in the plan" with scenarios {
  with_server(() => {
    ann = captain("ann")
    bracketed = refusal_of(ann, `{"restow": {"[a]": {"upper_1": -1}}}`)
    expect bracketed.status() == 400 and bracketed.text_at("field") == "restow.[a].upper_1"
    expect bracketed.text_at("message") == "restow.[a].upper_1: must be 0 to 20000"

    no_port = refusal_of(ann, `{"calls": ["larkmouth", "atlantis"]}`)
    expect fault_of(no_port) == "400 bad_request" and no_port.text_at("field") == "calls[1]"

    unknown = refusal_of(ann, `{"accept": [{"offer": "x", "stowage": {}, "tons": 1}]}`)
    expect fault_of(unknown) == "400 unknown_name"
    expect unknown.text_at("message") == "x: accept[0].tons: isn't a known field"
  })
}
