// Opens a game that an earlier build saved.
import time
import server/scenarios { as_user, kill, start, wait }
import ../main
import ./helpers { top_up }

// The last build with no table on disk saved this game, and sent these replies, on 2027-01-08. Ann
// has just sailed, under the key "a". Bo has put a load ashore, and is held.
const old_game = embed "../../test/old_game/saved/"
const anns_old_ship: [u8] = embed "../../test/old_game/anns_ship.json"
const bos_old_ship: [u8] = embed "../../test/old_game/bos_ship.json"
const bos_old_records: [u8] = embed "../../test/old_game/bos_records.json"

test "a game that was saved with its keys in memory still opens" with scenarios {
  scenarios.run(main.main, autostart: false, () => {
    for (name, bytes) in old_game { scenarios.write_file("data/{name}", bytes) }
    sailed_at = time.parse("2027-01-08T20:21:55.951Z") else panic("that's a time")
    scenarios.move_clock(sailed_at + 1m - Moment.from_ms(scenarios.checkpoint().at))
    ann = as_user("ann").with_header("authorization", "Bearer [REDACTED]")
    bo = as_user("bo").with_header("authorization", "Bearer [REDACTED]")

    // The first start moves the keys to the disk, and the second finds them there.
    for _ in 0..2 {
      start([])
      expect ann.get("/ship").bytes() == anns_old_ship
      expect bo.get("/ship").bytes() == bos_old_ship
      expect bo.get("/ship/unloadings").bytes() == bos_old_records
      retry =
        ann.with_header("idempotency-key", "a").post("/ship/sail", `{"calls": ["cinder_quay"]}`)
      expect retry.status() == 200 and retry.bytes() == anns_old_ship
      kill()
    }

    start([])
    wait(49h - 2m)
    expect ann.get("/ship").text_at("status") == "at_sea"
    wait(2m)
    arrived = ann.get("/ship")
    expect arrived.text_at("port") == "cinder_quay" and arrived.int_at("freight_earned") == 4346
    expect ann.get("/ship/unloadings").text_at("unloadings.0.at") == "2027-01-10T21:21:55.951Z"

    // Her ship can take a standing order, though it was saved before there were any.
    expect top_up(ann, 300).status() == 200
    kill()
    start([])
    expect ann.get("/ship").int_at("top_up_tons") == 300 and bo.get("/ship").bytes() == bos_old_ship
  })
}
