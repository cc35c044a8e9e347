// These tests run the real server on a simulated network, disk and clock.
import codec
import json
import random
import tasks
import server/access_test { Customer }
import server/request_search
import server/scenarios { TestClient, anonymous, day, kill, power_loss, start, wait }
import server/two_worlds
import ./scenes/helpers {
  acceptance, captain, captain_with_loads_2_and_4, carry_out, fault_in, fault_of, fuel_log, game_of,
  log_in, refusal_of, sign_up, spread, top_up, trial, with_ids, with_server,
}
import ./scenes/sample_plans { loads_1_and_14, shuffle, sound_plan }

test "a plan is refused for its first fault, and none of it is done" with scenarios {
  with_server(() => {
    ann = captain_with_loads_2_and_4("ann")
    before = game_of(ann)
    whole = "\"unload\":[\"#4\"],{shuffle}"
    expect fault_in(ann, "\{{shuffle}}") == "409 hold_overfilled"
    expect fault_in(ann, "\{{whole},\"fuel_tons\":299}") == "409 fuel_not_sold"
    expect fault_in(ann, "\{{whole},\"fuel_tons\":299,\"ballast\":\{\"aft_peak\":401}}")
      == "400 tank_overfilled"
    expect fault_in(ann, "\{{whole},\"calls\":[\"saltwick\"]}") == "400 same_port"
    expect game_of(ann) == before
    expect fault_in(sign_up("bo"), `{}`) == "404 no_ship"
  })
}

test "a refusal names the load that's at fault, and no other" with scenarios {
  with_server(() => {
    ann = captain_with_loads_2_and_4("ann")
    cases: List<(Text, Text)> = [
      (`{"unload":["#2","#6"]}`, "#6: No such load is aboard."),
      (`{"unload":["a \"b\"\n{message}"]}`, "a \"b\"\n\{message}: No such load is aboard."),
      (`{"restow":{"#2":{"upper_1":480},"#6":{"upper_2":390}}}`, "#6: No such load is aboard."),
      (
        `{"restow":{"#2":{"lower_1_starboard":480},"#4":{"upper_2":77}}}`,
        "#4: The load is 770 t, and the plan stows 77 t.",
      ),
      (
        `{"restow":{"#4":{"lower_1_starboard":700,"upper_2":70},"#2":{"lower_1_starboard":480}}}`,
        "#2: lower_1_starboard has 800.0 m³, and the plan needs 1062.0 m³.",
      ),
      (
        `{"restow":{"#2":{"lower_2_port":480},"#4":{"lower_2_port":770}}}`,
        "#2, #4: lower_2_port has 800.0 m³, and the plan needs 1125.0 m³.",
      ),
      (
        `{"accept":[{"offer":"#6","stowage":{"upper_2":390}},{"offer":"#12","stowage":{}}]}`,
        "#12: The load is 290 t, and the plan stows 0 t.",
      ),
      (
        `{"accept":[{"offer":"#12","stowage":{"lower_1_starboard":290}}]}`,
        "#12: lower_1_starboard has 800.0 m³, and the plan needs 838.0 m³.",
      ),
      (
        `{"accept":[{"offer":"#2","stowage":{"upper_2":480}}]}`,
        "#2: That load isn't on offer to you here today.",
      ),
    ]

    for (plan, message) in cases {
      expect refusal_of(ann, plan).text_at("message") == with_ids(message)
    }
  })
}

test "a load that's named twice is refused ahead of any fault of a part" with scenarios {
  with_server(() => {
    (ann, shipless) = (captain("ann"), sign_up("bo"))
    load_2 = with_ids(`{"offer":"#2","stowage":{"upper_2":480}}`)
    expect ann.post("/ship/cargo", load_2).status() == 201
    before = game_of(ann)
    for plan in [
      `{"unload":["#2"],"restow":{"#2":{"upper_1":480}}}`,
      `{"unload":["#9","#2","#2"]}`,
      `{"restow":{"#2":{"upper_1":480},"#2":{"upper_3":480}}}`,
      `{"unload":["#2"],"accept":[{"offer":"#2","stowage":{"upper_1":480}}]}`,
      `{"restow":{"#2":{"bilge":-1}},"accept":[7,{"offer":"#2"}],"fuel_tons":451}`,
    ] {
      for player in [ann, shipless] {
        expect fault_in(player, plan) == "400 named_twice"
        expect trial(player, plan).text_at("message") == with_ids("#2: It's named twice.")
      }
    }

    load_12 = `{"offer":"#12","stowage":{"upper_3":290}}`
    expect fault_in(ann, "\{\"accept\":[{load_12},{load_12}]}") == "400 named_twice"
    expect game_of(ann) == before
  })
}

test "a body that isn't a plan is refused" with scenarios {
  with_server(() => {
    ann = captain("ann")
    expect fault_in(ann, `{"balast":{}}`) == "400 unknown_name"
    for body in ["", "\{", "[]", "null", `{"fuel_tons":310,"fuel_tons":320}`, `{"unload":"#2"}`] {
      expect fault_in(ann, body) == "400 bad_request"
    }
  })
}

test "a malformed part is refused in its turn, and names its load" with scenarios {
  with_server(() => {
    ann = captain_with_loads_2_and_4("ann")
    before = game_of(ann)
    cases: List<(Text, Text)> = [
      (`{"fuel_tons":451,"unload":["#6"]}`, "404 not_aboard"),
      (`{"fuel_tons":451,"unload":["#4"]}`, "400 bad_request"),
      (`{"calls":[],"fuel_tons":299}`, "409 fuel_not_sold"),
      (`{"fuel_tons":299,"ballast":{"bilge":1}}`, "400 bad_request"),
      (`{"accept":[{"offer":"#2","stowage":{}},{"offer":"#6"}]}`, "404 no_offer"),
      (`{"accept":[{"offer":"#6"},{"offer":"#2","stowage":{}}]}`, "400 bad_request"),
    ]

    for (plan, fault) in cases { expect fault_in(ann, plan) == fault }
    for plan in [
      `{"restow":{"#2":{"upper_1":480},"#4":{"bilge":770}}}`,
      `{"restow":{"#4":{"upper_1":770,"upper_1":770}}}`,
      `{"accept":[{"offer":"#4","stowage":{"upper_1":-770}}]}`,
    ] {
      expect refusal_of(ann, plan).text_at("message").contains(with_ids("#4"))
    }

    expect game_of(ann) == before
  })
}

test "each part is refused as its own order is, also at sea or with no ship" with scenarios {
  with_server(() => {
    (in_port, at_sea, shipless) = (captain_with_loads_2_and_4("ann"), captain("bo"), sign_up("cy"))
    expect at_sea.post("/ship/sail", `{"calls":["larkmouth"]}`).text_at("status") == "at_sea"

    // Each row has a part, the route and the field of its order, and values that are refused.
    parts: List<(Text, Text, Text, Text, List<Text>)> = [
      ("restow", "PUT", "/ship/stowage", "loads", [`{"#6":{}}`, `{"#2":{}}`, `{"#2":{"a":1}}`]),
      ("ballast", "PUT", "/ship/ballast", "tanks", [`{"aft_peak":401}`, `{"aft_peak":-1}`]),
      ("fuel_tons", "PUT", "/ship/fuel", "tons", ["299", "451", "310.5", `"310"`]),
      ("calls", "POST", "/ship/sail", "calls", [`["saltwick"]`, `["atlantis"]`]),
    ]

    for player in [in_port, at_sea, shipless] {
      for (part, method, path, field, values) in parts {
        for value in values + ["null", "[]"] {
          order = player.call(method, path, with_ids("\{\"{field}\":{value}}"))
          expect fault_in(player, "\{\"{part}\":{value}}") == fault_of(order)
        }
      }

      for load in [
        `{"offer":"#2","stowage":{}}`,
        `{"offer":"#6"}`,
        `{"offer":"#6","tons":1}`,
        "7",
      ] {
        order = player.post("/ship/cargo", with_ids(load))
        expect fault_in(player, "\{\"accept\":[{load}]}") == fault_of(order)
      }

      order = player.post(with_ids("/ship/cargo/#6/unload"), "")
      expect fault_in(player, `{"unload":["#6"]}`) == fault_of(order)
    }

    expect fault_in(at_sea, `{"ballast":{},"fuel_tons":451}`) == "409 at_sea"
  })
}

test "a plan takes tons that are written with a point, as its parts' own routes do" with scenarios {
  with_server(() => {
    ann = captain("ann")
    plan = `{"fuel_tons":310.0,"ballast":{"fore_peak":100.0}}`
    tried = trial(ann, plan)
    expect tried.int_at("ship.fuel_tons") == 310 and tried.int_at("ship.fuel_bills") == 1000
    expect tried.json_at("ship.ballast") == `{"fore_peak":100}`
    expect carry_out(ann, plan).body == tried.json_at("ship")

    bo = captain("bo")
    ends = `{"lower_1_port":550.0,"lower_1_starboard":550.0,`
      + `"lower_4_port":550.0,"lower_4_starboard":550.0}`
    accepted = carry_out(bo, "\{\"accept\":[\{\"offer\":\"#1\",\"stowage\":{ends}}]}")
    expect accepted.status() == 200 and accepted.int_at("tons_aboard") == 2200
    middle = ends.replace("_1_", "_2_").replace("_4_", "_3_")
    moved = carry_out(bo, "\{\"restow\":\{\"#1\":{middle}}}")
    expect moved.status() == 200 and moved.json_at("cargo.0.stowage") == middle.replace(".0", "")
    for hold in ["1_port", "1_starboard", "4_port", "4_starboard"] {
      expect moved.int_at("holds.lower_{hold}.tons") == 0
    }
  })
}

test "a plan refuses the tons that a fuel order does" with scenarios {
  with_server(() => {
    ann = captain("ann")
    before = game_of(ann)
    for tons in ["310.5", "310.00", "3.1e2", `"310"`, "451.0", "299.0"] {
      refused = refusal_of(ann, "\{\"fuel_tons\":{tons}}")
      expect refused.status() == if tons == "299.0" { 409 } else { 400 }
      expect fault_of(refused) == fault_of(ann.put("/ship/fuel", "\{\"tons\":{tons}}"))
    }

    expect trial(ann, `{"fuel_tons":451.0}`).text_at("message") == "fuel_tons: must be 0 to 450"
    expect fault_in(ann, `{"unload":["nothing"],"fuel_tons":310.5}`) == "404 not_aboard"
    expect game_of(ann) == before
  })
}

// {"fuel_tons": 310}
const gzipped_plan = "1f8b0800000000000203ab564a2b4dcd892fc9cf2b56b252303634a80500a73f46f612000000"

test "a gzipped plan is refused as any gzipped order is" with scenarios {
  with_server(() => {
    ann = captain("ann").with_header("content-encoding", "gzip")
    body = codec.from_hex(gzipped_plan) else panic("that's hex")
    for path in ["/ship/trial", "/ship/plan", "/ship/cargo"] {
      expect fault_of(ann.call_with_bytes("POST", path, body)) == "415 bad_type"
    }
  })
}

fn one_of(edit rng: random.Rng, choices: [Str]) -> Text { copy choices[rng.below(choices.size)] }

// Usually the JSON that's given, and sometimes a value of any kind.
fn or_odd(edit rng: random.Rng, take usual: Text) -> Text {
  if rng.below(12) > 0 { return usual }
  one_of(edit rng, ["null", "true", "[]", "\{}", "7", `"7"`, `"\ud800"`, "[[1]]", "NaN", ""])
}

// A number, in any way that someone might write it.
fn drawn_tons(edit rng: random.Rng, tons: Int) -> Text {
  sign = if rng.below(12) == 0 {
    one_of(edit rng, ["-", "+", "0", " ", "99999999999999999"])
  } else {
    ""
  }

  tail = one_of(edit rng, ["", "", "", ".0", ".0", ".0", ".00", ".5", "e0", ".0E+0", "0e-1", "."])
  or_odd(edit rng, "{sign}{tons}{tail}")
}

// An object with these members in any order. Their names may be escaped, misspelled or repeated.
fn drawn_object(
  edit rng: random.Rng,
  take members: List<(Text, Text)>,
  may_repeat: Bool = true,
) -> Text {
  if rng.below(12) == 0 {
    members.push((one_of(edit rng, ["bilge", "", `\udc00`]), "1"))
  }

  if may_repeat and rng.below(12) == 0 { members.push(copy members[0]) }
  rng.shuffle(edit members)
  written = members.map(((name, value)) => {
    spelled = if rng.below(6) == 0 { name.replace("e", `\u0065`) } else { copy name }
    "\"{spelled}\":{value}"
  })

  or_odd(edit rng, "\{{written.join(",")}}")
}

fn drawn_stowage(edit rng: random.Rng, tons: Int) -> Text {
  halves: List<(Text, Text)> = [
    ("upper_2", drawn_tons(edit rng, tons / 2)),
    ("upper_3", drawn_tons(edit rng, tons / 2)),
  ]
  drawn_object(edit rng, halves)
}

// The same work, as an order to its own route and as a plan.
data Work { method: Text, path: Text, order: Text, plan: Text }

fn work_of(method: Str, path: Str, field: Str, part: Str, value: Str) -> Work {
  Work { method, path, order: "\{\"{field}\":{value}}", plan: "\{\"{part}\":{value}}" }
}

fn drawn_work(edit rng: random.Rng) -> Work {
  match rng.below(5) {
    0 => {
      tons = [0, 299, 310, 450, 451][rng.below(5)]
      work_of("PUT", "/ship/fuel", "tons", "fuel_tons", drawn_tons(edit rng, tons))
    }
    1 => {
      tons = drawn_tons(edit rng, [0, 100, 601][rng.below(3)])
      work_of("PUT", "/ship/ballast", "tanks", "ballast", drawn_object(edit rng, [
        ("fore_peak", tons),
      ]))
    }
    2 => {
      // A load that's named twice has a refusal of its own in a plan.
      stowage = drawn_stowage(edit rng, 480)
      moves = drawn_object(edit rng, [(with_ids("#2"), stowage)], may_repeat: false)
      work_of("PUT", "/ship/stowage", "loads", "restow", moves)
    }
    3 => {
      (offer, stowage) = (or_odd(edit rng, with_ids(`"#12"`)), drawn_stowage(edit rng, 290))
      order = drawn_object(edit rng, [("offer", offer), ("stowage", stowage)])
      plan = "\{\"accept\":[{if order.is_empty() { "," } else { order }}]}"
      Work { method: "POST", path: "/ship/cargo", order, plan }
    }
    else => {
      // She lies at Saltwick, so this never sails her.
      calls = "[\"saltwick\",{or_odd(edit rng, `"larkmouth"`)}]"
      work_of("POST", "/ship/sail", "calls", "calls", or_odd(edit rng, calls))
    }
  }
}

test "a plan takes a value exactly when its part's own route does" (seed: u64) with scenarios {
  with_server(() => {
    var rng = random.new(seed)
    (ann, bo) = (captain_with_loads_2_and_4("ann"), captain_with_loads_2_and_4("bo"))
    for _ in 0..20 {
      work = drawn_work(edit rng)
      header = one_of(edit rng, ["content-encoding", "content-type", "x-other"])
      value = one_of(edit rng, ["gzip", "identity", "text/plain"])
      prefixes: List<List<u8>> = [[0x1f, 0x8b], [0xef, 0xbb, 0xbf], [0x20]]
      prefix = if rng.below(8) == 0 { prefixes[rng.below(3)] } else { List<u8>() }

      order = ann.with_header(header, value)
        .call_with_bytes(work.method, work.path, concat([prefix, work.order]))
      for path in ["/ship/trial", "/ship/plan"] {
        reply =
          bo.with_header(header, value).call_with_bytes("POST", path, concat([prefix, work.plan]))
        if order.status() < 300 {
          expect reply.status() == 200
        } else {
          expect fault_of(reply) == fault_of(order)
        }
      }

      expect bo.get("/ship").body == ann.get("/ship").body.replace("Lucky ann", "Lucky bo")
    }
  })
}

// ## Standing orders for fuel

test "a standing order buys nothing as it's given, and is shown until it's canceled"
    with scenarios {
  with_server(() => {
    ann = captain("ann")
    new = ann.get("/ship")
    expect not new.contains("top_up_tons")
    for tons in [1, 450, 300] {
      ordered = top_up(ann, tons)
      expect ordered.status() == 200 and ordered.int_at("top_up_tons") == tons
      expect ordered.body.replace("\"top_up_tons\":{tons},", "") == new.body
      expect ann.get("/ship").body == ordered.body
      expect trial(ann, `{}`).json_at("ship") == ordered.body
    }

    expect top_up(ann, 0).body == new.body
  })
}

test "a standing order is refused with a bad body, at sea, or with no ship" with scenarios {
  with_server(() => {
    ann = captain("ann")
    expect top_up(ann, 200).status() == 200
    for tons in ["451", "-1", "1.5", "null", `"300"`, `300,"tons":0`, `300,"port":"saltwick"`] {
      expect ann.put("/ship/top-up", "\{\"tons\":{tons}}").status() == 400
    }

    for body in [`{}`, "", "300", "[300]"] { expect ann.put("/ship/top-up", body).status() == 400 }

    expect ann.post("/ship/sail", `{"calls":["larkmouth"]}`).text_at("status") == "at_sea"
    expect fault_of(top_up(ann, 0)) == "409 at_sea" and top_up(ann, 451).status() == 400
    expect ann.get("/ship").int_at("top_up_tons") == 200

    bo = sign_up("bo")
    expect fault_of(top_up(bo, 300)) == "404 no_ship" and top_up(bo, 451).status() == 400
  })
}

test "a retry doesn't bring back a standing order that was replaced" with scenarios {
  with_server(() => {
    ann = captain("ann")
    keyed = ann.with_header("idempotency-key", "a")
    first = top_up(keyed, 300)
    expect first.int_at("top_up_tons") == 300 and top_up(ann, 200).status() == 200
    for _ in 0..2 {
      expect top_up(keyed, 300).body == first.body
      expect ann.get("/ship").int_at("top_up_tons") == 200
      power_loss()
      start([])
    }
  })
}

const round = `{"calls":["cinder_quay","old_meridian","tern_shoals","port_amber","larkmouth"]}`

fn sail_round(player: TestClient, top_up_tons: Int) {
  expect top_up(player, top_up_tons).int_at("fuel_bills") == 0
  expect player.post("/ship/sail", round).text_at("status") == "at_sea"
  wait(1s)  // so that a wait of whole hours ends once her arrival is saved, and not as it falls due
}

test "she tops up between the legs of a route, from voyage to voyage" with scenarios {
  with_server(() => {
    ann = captain("ann")
    sail_round(ann, 300)
    wait(49h)
    expect fuel_log(ann) == ("at_sea", "cinder_quay", 300, 6860)
    expect ann.get("/ship").text_at("voyage.to") == "old_meridian"
    wait(58h)
    expect fuel_log(ann) == ("at_sea", "old_meridian", 300, 6860 + 116 * 110)
    wait(54h)
    expect fuel_log(ann) == ("at_sea", "tern_shoals", 300, 19_620 + 108 * 150)
    wait(54h)
    expect fuel_log(ann) == ("at_sea", "port_amber", 300, 35_820 + 108 * 90)
    wait(60h)
    expect fuel_log(ann) == ("in_port", "larkmouth", 180, 45_540)

    expect ann.post("/ship/sail", `{"calls":["saltwick","cinder_quay"]}`).status() == 200
    expect fuel_log(ann) == ("at_sea", "larkmouth", 180, 45_540)
    wait(98h + 1s)
    expect fuel_log(ann) == ("in_port", "cinder_quay", 202, 67_340)
  })
}

test "she tops up the same though the server was down all the while" with scenarios {
  with_server(() => {
    ann = captain("ann")
    sail_round(ann, 300)
    kill()
    wait(275h)
    start([])
    wait(1s)
    expect fuel_log(ann) == ("in_port", "larkmouth", 180, 45_540)
  })
}

test "she buys none where she already has as much as was ordered" with scenarios {
  with_server(() => {
    ann = captain("ann")
    sail_round(ann, 150)
    wait(49h)
    expect fuel_log(ann) == ("at_sea", "cinder_quay", 202, 0)
    wait(58h)
    expect fuel_log(ann) == ("at_sea", "old_meridian", 150, 64 * 110)
    wait(168h)
    expect fuel_log(ann) == ("in_port", "larkmouth", 30, 32_960)
  })
}

test "she buys no more than was ordered, and a new order doesn't release her" with scenarios {
  with_server(() => {
    ann = captain("ann")
    sail_round(ann, 100)
    wait(107h)
    held = ann.get("/ship")
    expect held.json_at("held.survey.reasons")
      == `["She needs 8 t more fuel to reach Tern Shoals."]`
    expect fuel_log(ann) == ("held", "old_meridian", 100, 1540)

    ordered = top_up(ann, 300)
    expect ordered.status() == 200 and ordered.json_at("held") == held.json_at("held")
    wait(day)
    expect fuel_log(ann) == ("held", "old_meridian", 100, 1540)
    expect ann.post("/ship/sail", `{"calls":["tern_shoals","port_amber"]}`).status() == 200
    expect fuel_log(ann) == ("held", "old_meridian", 100, 1540)
  })
}

test "a standing order that's canceled buys nothing" with scenarios {
  with_server(() => {
    ann = captain("ann")
    expect top_up(ann, 300).status() == 200
    sail_round(ann, 0)
    wait(107h)
    held = ann.get("/ship")
    expect held.text_at("held.survey.reasons.0") == "She needs 22 t more fuel to reach Tern Shoals."
    expect fuel_log(ann) == ("held", "old_meridian", 86, 0) and not held.contains("top_up_tons")
  })
}

test "she's held if her top-up puts her outside the limits" with scenarios {
  with_server(() => {
    (ann, bo) = (captain("ann"), captain("bo"))
    sail_round(ann, 388)
    sail_round(bo, 387)
    wait(49h)
    expect fuel_log(ann) == ("held", "cinder_quay", 388, 186 * 70)
    expect ann.get("/ship")
      .text_at("held.survey.reasons.0")
      .starts_with("On leaving Cinder Quay: She's down 2.01 m by the stern")
    expect fuel_log(bo) == ("at_sea", "cinder_quay", 387, 185 * 70)
  })
}

test "whatever fails as she arrives, her top-up is billed once" with scenarios {
  with_server(() => {
    ann = captain("ann")
    sail_round(ann, 300)
    wait(49h - 2s)
    simulate(() => wait(5s))
    wait(5m)
    expect fuel_log(ann) == ("at_sea", "cinder_quay", 300, 6860)
  })
}

test "a standing order that races with a sailing buys fuel only if it was taken" with scenarios {
  with_server(() => {
    ann = captain("ann")
    replies = simulate(only: [], () => {
      tasks.map_index(2, i => if i == 0 { ann.post("/ship/sail", round) } else { top_up(ann, 300) })
    })

    wait(49h + 1m)
    outcome = (replies[1].status(), ann.get("/ship").int_at("fuel_bills"))
    expect outcome == (409, 0) or outcome == (200, 6860)
  })
}

test "a preview, a trial and a plan count on her standing order" with scenarios {
  with_server(() => {
    ann = captain("ann")
    query = "call=cinder_quay&call=old_meridian&call=tern_shoals&call=port_amber&call=larkmouth"

    // Each row has an order, and the fuel that she'd have at the start of each leg.
    cases: List<(Int, List<Int>)> = [
      (0, [300, 202, 86]),
      (100, [300, 202, 100]),
      (450, [300, 450]),
      (150, [300, 202, 150, 150, 150]),
    ]

    for (tons, fuels) in cases {
      expect top_up(ann, tons).status() == 200
      preview = ann.get("/ship/survey?{query}")
      legs = preview.int_at("legs.size")
      expect List.filled_by(legs, at => preview.int_at("legs.{at}.conditions.0.fuel_tons")) == fuels
      expect trial(ann, round).json_at("survey") == preview.body
      if legs < 5 { expect fault_of(carry_out(ann, round)) == "409 not_cleared" }
    }

    expect carry_out(ann, round).text_at("status") == "at_sea"
    wait(275h + 1s)
    expect fuel_log(ann) == ("in_port", "larkmouth", 30, 32_960)
  })
}

test "a laden ship is paid her freight, and billed for the fuel that a trial showed"
    with scenarios {
  is_by_plan = each(false, true)
  with_server(() => {
    ann = captain("ann")
    expect top_up(ann, 320).status() == 200
    expect trial(ann, sound_plan).json_at("estimate")
      == `{"hours":107,"fuel_burned_tons":214,"freight":41887,"undelivered":[],"fuel_bill":8860}`

    if is_by_plan {
      expect carry_out(ann, sound_plan).status() == 200
    } else {
      expect carry_out(ann, "\{\"accept\":[{loads_1_and_14}]}").status() == 200
      expect ann.put("/ship/fuel", `{"tons":320}`).status() == 200
      expect ann.post("/ship/sail", `{"calls":["cinder_quay","old_meridian"]}`).status() == 200
    }

    wait(107h + 1s)
    expect fuel_log(ann) == ("in_port", "old_meridian", 204, 8860)
    ship = ann.get("/ship")
    expect ship.int_at("freight_earned") == 41_887 and ship.int_at("balance") == 33_027
  })
}

test "an estimate bills her top-ups as far as the call where she'd be held" with scenarios {
  with_server(() => {
    ann = captain("ann")
    for (tons, bill) in [(0, 0), (100, 1540), (150, 32_960), (300, 45_540), (450, 248 * 70)] {
      expect top_up(ann, tons).status() == 200
      expect trial(ann, round).int_at("estimate.fuel_bill") == bill
    }
  })
}

// ## Tests that find every route by themselves

fn set_up_customer(name: Str) -> Customer {
  (owner, spare) = (captain(name), log_in(name))

  // She's held, which leaves her in port for the other routes.
  expect owner.put("/ship/ballast", `{"tanks":{"aft_peak":400}}`).status() == 200
  expect owner.post("/ship/sail", `{"calls":["cinder_quay","saltwick"]}`).text_at("status")
    == "held"

  expect owner.put("/ship/ballast", `{"tanks":{"fore_peak":100,"aft_peak":10}}`).status() == 200
  expect owner.put("/ship/fuel", `{"tons":320}`).status() == 200
  expect top_up(owner, 300).status() == 200

  offers = owner.get("/offers")
  var plan = json.object()
  for position in 0..2 {
    expect owner.post("/ship/cargo", acceptance(offers, position)).status() == 201
    load = "offers.{position}"
    plan = plan.object(offers.text_at("{load}.id"), spread(offers.int_at("{load}.tons")))
  }

  expect owner.put("/ship/stowage", json.object().object("loads", plan).finish()).status() == 200
  expect owner.post("/ship/cargo/{offers.text_at("offers.1.id")}/unload", "").status() == 200
  expect owner.get("/ship/survey?call=cinder_quay").status() == 200
  expect trial(owner, `{"fuel_tons":330}`).status() == 200
  expect carry_out(owner, `{"fuel_tons":330}`).status() == 200
  Customer { people: [owner], leavers: [(spare, spare.new_request("POST", "/logout", ""))] }
}

test "each route keeps players apart" with scenarios {
  set_time_limit(5m)
  access_test.run(with_server, set_up_customer)
}

// The search replays the set-up's requests as these people. So that a launch and an acceptance can
// succeed again, one of them has no ship yet, and one has taken no load.
fn set_up_players(name: Str) -> Customer {
  var players = set_up_customer(name)
  players.people.push(sign_up("{name}-new"))
  players.people.push(captain("{name}-empty"))
  players
}

test "no sequence of requests breaks a rule" (seed: request_search.Seed) with scenarios {
  request_search.run(with_server, seed, set_up_players)
}

test "nobody else can tell that Ann has a ship" with scenarios {
  set_time_limit(5m)
  two_worlds.run(with_server, worlds => {
    (ann, bo) = (sign_up("ann"), set_up_customer("bo").people[0])
    _ = worlds.secretly(
      owner: ann,
      outsiders: [bo, anonymous()],
      () => ann.post("/ship", `{"name":"Plimsoll"}`),
    )

    // If this were in the set-up, every pair of words would be tried as its ports.
    worlds.also_get(["/ship/survey?call=cinder_quay&call=saltwick"])
  })
}

test "nobody else can tell what Ann carries, has unloaded or has earned" with scenarios {
  set_time_limit(5m)
  two_worlds.run(with_server, worlds => {
    (ann, bo) = (captain("ann"), captain("bo"))
    _ = worlds.secretly(owner: ann, outsiders: [bo, anonymous()], () => {
      offers = ann.get("/offers")
      for position in [0, 1, 3] {
        expect ann.post("/ship/cargo", acceptance(offers, position)).status() == 201
      }

      expect ann.post("/ship/cargo/{offers.text_at("offers.1.id")}/unload", "").status() == 200
      expect top_up(ann, 300).status() == 200
      ann.post("/ship/sail", `{"calls":["cinder_quay","saltwick"]}`)
    })

    // Bo handles the loads that she has aboard or has put ashore, and one that she didn't take.
    offers = bo.get("/offers")
    for position in 0..3 {
      id = offers.text_at("offers.{position}.id")
      _ = trial(bo, "\{\"unload\":[\"{id}\"]}")
      expect trial(bo, "\{\"accept\":[{acceptance(offers, position)}]}").status() == 200
      _ = bo.post("/ship/cargo/{id}/unload", "")
      expect bo.post("/ship/cargo", acceptance(offers, position)).status() == 201
    }

    expect bo.post("/ship/cargo/{offers.text_at("offers.1.id")}/unload", "").status() == 200
    plan =
      json.object().object(offers.text_at("offers.0.id"), spread(offers.int_at("offers.0.tons")))
    expect bo.put("/ship/stowage", json.object().object("loads", plan).finish()).status() == 200
    expect bo.put("/ship/ballast", `{"tanks":{"fore_peak":100}}`).status() == 200
    expect bo.put("/ship/fuel", `{"tons":320}`).status() == 200
    expect top_up(bo, 250).status() == 200
    swap = "\{\"unload\":[\"#1\"],\"accept\":[{acceptance(offers, 3)}]}"
    expect trial(bo, swap).status() == 200 and carry_out(bo, swap).status() == 200
    wait(50h)  // She has been paid at Cinder Quay, and is at sea again.
    worlds.also_get(["/ship/survey?call=cinder_quay&call=saltwick", "/ship/unloadings?limit=1"])
  })
}
