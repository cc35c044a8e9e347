// Retry keys, and the replies that are kept for them. test/flood.stet has a flood of them.
import tasks
import server/scenarios { anonymous, day, power_loss, start, wait }
import ./helpers {
  accept_with_key, acceptance, captain, fault_of, give_every_order, sign_up, trial, with_server,
}

test "for a day, a retry of any order gets its first reply and changes nothing" with scenarios {
  prefix = "k".repeat(each(1, 10_000))
  with_server(() => {
    ann = sign_up("ann")
    firsts = give_every_order(ann, prefix)
    expect firsts.map(it => it.status()) == [201, 201, 201, 200, 200, 200, 200, 200]

    power_loss()
    start([])
    wait(day - 1m)
    before = ann.get("/ship")
    for number, retry in give_every_order(ann, prefix) {
      expect retry.status() == firsts[number].status() and retry.body == firsts[number].body
      expect retry.header("content-type") == "application/json"
      expect retry.header("x-already-done") == "1"
    }

    expect ann.get("/ship").body == before.body
  })
}

test "a key gets a reply only for its own player, request and day" with scenarios {
  with_server(() => {
    (ann, bo) = (captain("ann"), captain("bo"))
    (anns, bos) = (ann.with_header("idempotency-key", "a"), bo.with_header("idempotency-key", "a"))
    for _ in 0..2 {
      expect anns.put("/ship/fuel", `{"tons":310}`).text_at("name") == "Lucky ann"
      expect bos.put("/ship/fuel", `{"tons":310}`).text_at("name") == "Lucky bo"
    }

    expect anns.put("/ship/fuel", `{"tons":320}`).text_at("error") == "key_reused"

    // The key is free again a little before its old reply is removed.
    wait(day + 1m)
    expect anns.put("/ship/fuel", `{"tons":320}`).int_at("fuel_tons") == 320
    wait(1h)
    expect ann.put("/ship/fuel", `{"tons":330}`).status() == 200
    expect anns.put("/ship/fuel", `{"tons":320}`).int_at("fuel_tons") == 320
  })
}

test "an order that's refused leaves its key free" with scenarios {
  with_server(() => {
    keyed = captain("ann").with_header("idempotency-key", "a")
    expect fault_of(keyed.put("/ship/fuel", `{"tons": 299}`)) == "409 fuel_not_sold"
    expect keyed.put("/ship/fuel", `{"tons": 310}`).status() == 200
  })
}

test "twins with one key get one reply" with scenarios {
  with_server(() => {
    ann = captain("ann")
    offers = ann.get("/offers")
    twins = simulate(only: [], () => tasks.map_index(3, _ => accept_with_key(ann, offers, 0)))
    ship = ann.get("/ship")
    expect twins.all(it => it.status() == 201 and it.body == ship.body)
    expect ship.int_at("cargo.size") == 1
  })
}

test "whatever fails, a load that's accepted is aboard once" with scenarios {
  with_server(() => {
    ann = captain("ann")
    offers = ann.get("/offers")
    replies = simulate(() => tasks.map_index(2, i => accept_with_key(ann, offers, i)))

    saved = ann.get("/ship")
    for i, reply in replies {
      if reply.end is :status(201) {
        expect saved.contains("\"{offers.text_at("offers.{i}.id")}\"")
      }
    }

    // A client that got no reply can't tell what was saved, so it tries again.
    for i in 0..2 { expect accept_with_key(ann, offers, i).status() == 201 }
    tons = offers.int_at("offers.0.tons") + offers.int_at("offers.1.tons")
    ship = ann.get("/ship")
    expect ship.int_at("tons_accepted") == tons and ship.int_at("tons_aboard") == tons
  })
}

test "a kept reply leaves the disk after its day" with scenarios {
  with_server(() => {
    // Only a reply has this text, since a saved ship isn't JSON.
    in_a_reply = `"name":"Plimsoll"`
    _ = give_every_order(sign_up("ann"), "key")
    expect scenarios.count_files_containing(in_a_reply) > 0
    wait(3 * day)
    expect scenarios.count_files_containing(in_a_reply) == 0
  })
}

// ## The daily limit

const out_of_keys =
  "You've used your 1,000 retry keys for the day. An order without a key still works."

test "a player has 1,000 replies a day kept for retries, and no more" with scenarios {
  set_time_limit(120s)
  with_server(() => {
    (ann, bo) = (captain("ann"), captain("bo"))
    offers = ann.get("/offers")
    accepted = accept_with_key(ann, offers, 0)
    expect trial(ann.with_header("idempotency-key", "a trial uses none"), `{}`).status() == 200

    // The busiest honest day takes about 350: moving each of 152 loads, putting it ashore, and
    // taking every offer at two ports.
    for number in 1..1000 {
      keyed = ann.with_header("idempotency-key", "fuel-{number}")
      expect keyed.put("/ship/fuel", `{"tons":300}`).status() == 200
    }

    over = ann.with_header("idempotency-key", "one more")
    for reply in [
      over.put("/ship/fuel", `{"tons":400}`),
      over.put("/ship/top-up", `{"tons":400}`),
      over.put("/ship/ballast", `{"tanks":{"fore_peak":100}}`),
      over.put("/ship/stowage", `{"loads":{}}`),
      over.post("/ship/cargo", acceptance(offers, 1)),
      over.post("/ship/cargo/{offers.text_at("offers.0.id")}/unload", ""),
      over.post("/ship/sail", `{"calls":["cinder_quay"]}`),
      over.post("/ship/plan", `{"fuel_tons":400}`),
      over.post("/ship", `{"name":"Plimsoll"}`),
      over.delete("/me"),
    ] {
      expect reply.status() == 429 and reply.text_at("error") == "too_many"
      expect reply.header("retry-after").to_int() is some(seconds) and 86_380 <= seconds <= 86_400
      expect reply.text_at("message") == out_of_keys
    }

    expect ann.get("/ship").body == accepted.body

    // She can still try a plan, retry, and give orders without a key. Nobody else is held up.
    expect trial(over, `{"fuel_tons":400}`).status() == 200
    expect ann.put("/ship/fuel", `{"tons":310}`).status() == 200
    expect accept_with_key(ann, offers, 0).body == accepted.body
    expect accept_with_key(bo, offers, 0).status() == 201

    wait(day + 1h)
    expect over.put("/ship/fuel", `{"tons":400}`).int_at("fuel_tons") == 400
  })
}

test "a classmate's keys don't keep others at that address from joining or logging in"
    with scenarios {
  set_time_limit(120s)
  with_server(() => {
    _ = sign_up("ann")
    for number in 0..=1000 {
      keyed = anonymous().with_header("idempotency-key", "{number}")
      expect keyed.post("/login", "name=ann&password=ann+password", :form).status() == 200
    }

    bos = anonymous().with_header("idempotency-key", "0")
    for path in ["/join", "/login"] {
      expect bos.post(path, "name=bo&password=bo+password", :form).text_at("name") == "bo"
    }
  })
}
