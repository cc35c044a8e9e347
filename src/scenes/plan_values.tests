// A plan takes a value exactly when that part's own route does.
import codec
import random
import server/scenarios
import ./helpers {
  captain, captain_with_loads_2_and_4, carry_out, fault_in, fault_of, game_of, refusal_of, sign_up,
  trial, with_ids, with_server,
}

test "each part is refused as its own order is, also at sea or with no ship" with scenarios {
  with_server(() => {
    (in_port, at_sea, shipless) = (captain_with_loads_2_and_4("ann"), captain("bo"), sign_up("cy"))
    expect at_sea.post("/ship/sail", `{"calls":["larkmouth"]}`).text_at("status") == "at_sea"

    // Each row has a part, the route and the field of its order, and values that are refused.
    parts: List<(Text, Text, Text, Text, List<Text>)> = [
      ("restow", "PUT", "/ship/stowage", "loads", [`{"#6":{}}`, `{"#2":{}}`, `{"#2":{"a":1}}`]),
      ("ballast", "PUT", "/ship/ballast", "tanks", [`{"aft_peak":401}`, `{"aft_peak":-1}`]),
      ("fuel_tons", "PUT", "/ship/fuel", "tons", ["299", "451", "310.5", `"310"`]),
      ("calls", "POST", "/ship/sail", "calls", [`["saltwick"]`, `["atlantis"]`]),
    ]

    for player in [in_port, at_sea, shipless] {
      for (part, method, path, field, values) in parts {
        for value in values + ["null", "[]"] {
          order = player.call(method, path, with_ids("\{\"{field}\":{value}}"))
          expect fault_in(player, "\{\"{part}\":{value}}") == fault_of(order)
        }
      }

      for load in [
        `{"offer":"#2","stowage":{}}`,
        `{"offer":"#6"}`,
        `{"offer":"#6","tons":1}`,
        "7",
      ] {
        order = player.post("/ship/cargo", with_ids(load))
        expect fault_in(player, "\{\"accept\":[{load}]}") == fault_of(order)
      }

      order = player.post(with_ids("/ship/cargo/#6/unload"), "")
      expect fault_in(player, `{"unload":["#6"]}`) == fault_of(order)
    }

    expect fault_in(at_sea, `{"ballast":{},"fuel_tons":451}`) == "409 at_sea"
  })
}

test "a plan takes tons that are written with a point, as its parts' own routes do" with scenarios {
  with_server(() => {
    ann = captain("ann")
    plan = `{"fuel_tons":310.0,"ballast":{"fore_peak":100.0}}`
    tried = trial(ann, plan)
    expect tried.int_at("ship.fuel_tons") == 310 and tried.int_at("ship.fuel_bills") == 1000
    expect tried.json_at("ship.ballast") == `{"fore_peak":100}`
    expect carry_out(ann, plan).body == tried.json_at("ship")

    bo = captain("bo")
    ends = `{"lower_1_port":550.0,"lower_1_starboard":550.0,`
      + `"lower_4_port":550.0,"lower_4_starboard":550.0}`
    accepted = carry_out(bo, "\{\"accept\":[\{\"offer\":\"#1\",\"stowage\":{ends}}]}")
    expect accepted.status() == 200 and accepted.int_at("tons_aboard") == 2200
    middle = ends.replace("_1_", "_2_").replace("_4_", "_3_")
    moved = carry_out(bo, "\{\"restow\":\{\"#1\":{middle}}}")
    expect moved.status() == 200 and moved.json_at("cargo.0.stowage") == middle.replace(".0", "")
    for hold in ["1_port", "1_starboard", "4_port", "4_starboard"] {
      expect moved.int_at("holds.lower_{hold}.tons") == 0
    }
  })
}

test "a plan refuses the tons that a fuel order does" with scenarios {
  with_server(() => {
    ann = captain("ann")
    before = game_of(ann)
    for tons in ["310.5", "310.00", "3.1e2", `"310"`, "451.0", "299.0"] {
      refused = refusal_of(ann, "\{\"fuel_tons\":{tons}}")
      expect refused.status() == if tons == "299.0" { 409 } else { 400 }
      expect fault_of(refused) == fault_of(ann.put("/ship/fuel", "\{\"tons\":{tons}}"))
    }

    expect trial(ann, `{"fuel_tons":451.0}`).text_at("message") == "fuel_tons: must be 0 to 450"
    expect fault_in(ann, `{"unload":["nothing"],"fuel_tons":310.5}`) == "404 not_aboard"
    expect game_of(ann) == before
  })
}

// {"fuel_tons": 310}
const gzipped_plan = "1f8b0800000000000203ab564a2b4dcd892fc9cf2b56b252303634a80500a73f46f612000000"

test "a gzipped plan is refused as any gzipped order is" with scenarios {
  with_server(() => {
    ann = captain("ann").with_header("content-encoding", "gzip")
    body = codec.from_hex(gzipped_plan) else panic("that's hex")
    for path in ["/ship/trial", "/ship/plan", "/ship/cargo"] {
      expect fault_of(ann.call_with_bytes("POST", path, body)) == "415 bad_type"
    }
  })
}

// ## Drawn values

fn one_of(edit rng: random.Rng, choices: [Str]) -> Text { copy choices[rng.below(choices.size)] }

// Usually the JSON that's given, and sometimes a value of any kind.
fn or_odd(edit rng: random.Rng, take usual: Text) -> Text {
  if rng.below(12) > 0 { return usual }
  one_of(edit rng, ["null", "true", "[]", "\{}", "7", `"7"`, `"\ud800"`, "[[1]]", "NaN", ""])
}

// A number, in any way that someone might write it.
fn drawn_tons(edit rng: random.Rng, tons: Int) -> Text {
  sign = if rng.below(12) == 0 {
    one_of(edit rng, ["-", "+", "0", " ", "99999999999999999"])
  } else {
    ""
  }

  tail = one_of(edit rng, ["", "", "", ".0", ".0", ".0", ".00", ".5", "e0", ".0E+0", "0e-1", "."])
  or_odd(edit rng, "{sign}{tons}{tail}")
}

// An object with these members in any order. Their names may be escaped, misspelled or repeated.
fn drawn_object(
  edit rng: random.Rng,
  take members: List<(Text, Text)>,
  may_repeat: Bool = true,
) -> Text {
  if rng.below(12) == 0 {
    members.push((one_of(edit rng, ["bilge", "", `\udc00`]), "1"))
  }

  if may_repeat and rng.below(12) == 0 { members.push(copy members[0]) }
  rng.shuffle(edit members)
  written = members.map(((name, value)) => {
    spelled = if rng.below(6) == 0 { name.replace("e", `\u0065`) } else { copy name }
    "\"{spelled}\":{value}"
  })

  or_odd(edit rng, "\{{written.join(",")}}")
}

fn drawn_stowage(edit rng: random.Rng, tons: Int) -> Text {
  halves: List<(Text, Text)> = [
    ("upper_2", drawn_tons(edit rng, tons / 2)),
    ("upper_3", drawn_tons(edit rng, tons / 2)),
  ]
  drawn_object(edit rng, halves)
}

// The same work, as an order to its own route and as a plan.
data Work { method: Text, path: Text, order: Text, plan: Text }

fn work_of(method: Str, path: Str, field: Str, part: Str, value: Str) -> Work {
  Work { method, path, order: "\{\"{field}\":{value}}", plan: "\{\"{part}\":{value}}" }
}

fn drawn_work(edit rng: random.Rng) -> Work {
  match rng.below(5) {
    0 => {
      tons = [0, 299, 310, 450, 451][rng.below(5)]
      work_of("PUT", "/ship/fuel", "tons", "fuel_tons", drawn_tons(edit rng, tons))
    }
    1 => {
      tons = drawn_tons(edit rng, [0, 100, 601][rng.below(3)])
      work_of("PUT", "/ship/ballast", "tanks", "ballast", drawn_object(edit rng, [
        ("fore_peak", tons),
      ]))
    }
    2 => {
      // A load that's named twice has a refusal of its own in a plan.
      stowage = drawn_stowage(edit rng, 480)
      moves = drawn_object(edit rng, [(with_ids("#2"), stowage)], may_repeat: false)
      work_of("PUT", "/ship/stowage", "loads", "restow", moves)
    }
    3 => {
      (offer, stowage) = (or_odd(edit rng, with_ids(`"#12"`)), drawn_stowage(edit rng, 290))
      order = drawn_object(edit rng, [("offer", offer), ("stowage", stowage)])
      plan = "\{\"accept\":[{if order.is_empty() { "," } else { order }}]}"
      Work { method: "POST", path: "/ship/cargo", order, plan }
    }
    else => {
      // She lies at Saltwick, so this never sails her.
      calls = "[\"saltwick\",{or_odd(edit rng, `"larkmouth"`)}]"
      work_of("POST", "/ship/sail", "calls", "calls", or_odd(edit rng, calls))
    }
  }
}

test "a plan takes a value exactly when its part's own route does" (seed: u64) with scenarios {
  with_server(() => {
    var rng = random.new(seed)
    (ann, bo) = (captain_with_loads_2_and_4("ann"), captain_with_loads_2_and_4("bo"))
    for _ in 0..20 {
      work = drawn_work(edit rng)
      header = one_of(edit rng, ["content-encoding", "content-type", "x-other"])
      value = one_of(edit rng, ["gzip", "identity", "text/plain"])
      prefixes: List<List<u8>> = [[0x1f, 0x8b], [0xef, 0xbb, 0xbf], [0x20]]
      prefix = if rng.below(8) == 0 { prefixes[rng.below(3)] } else { List<u8>() }

      order = ann.with_header(header, value)
        .call_with_bytes(work.method, work.path, concat([prefix, work.order]))
      for path in ["/ship/trial", "/ship/plan"] {
        reply =
          bo.with_header(header, value).call_with_bytes("POST", path, concat([prefix, work.plan]))
        if order.status() < 300 {
          expect reply.status() == 200
        } else {
          expect fault_of(reply) == fault_of(order)
        }
      }

      expect bo.get("/ship").body == ann.get("/ship").body.replace("Lucky ann", "Lucky bo")
    }
  })
}
