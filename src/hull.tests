// The handbook is written from these tables, so this checks each space against its name.
fn place_named(name: Str) -> Place {
  words = name.split('_').list()
  number = words[1].to_int() else panic("the name has its hold's number")
  Place {
    section: 5 - number,
    across_m: match words.get(2) {
      some("port") => -4
      some("starboard") => 4
      else => 0
    },
    height_cm: match words[0] {
      "upper" => 875
      "lower" => 400
      else => 75
    },
  }
}

test "each hold and bottom tank is where its name says" {
  for hold in Hold.all { expect hold.place() == place_named(hold.name) }
  for tank in Tank.all {
    if tank.name.starts_with("bottom") { expect tank.place() == place_named(tank.name) }
  }

  expect Tank.fore_peak.section == 5 and Tank.aft_peak.section == 0
}

// The proof that cargo fits takes these sizes as given.
test "every upper deck is one size, and every lower hold another" {
  for hold in Hold.all {
    expect hold.capacity == if hold.name.starts_with("upper") { 1440 } else { 800 }
  }
}
