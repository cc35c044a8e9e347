import ./fixtures { load_for, stow }
import ./hull { Hold, Tons }
import ./lading { Load }

// Each part is a load of ore that has a hold to itself.
fn laden(fuel: Fuel, parts: [(Hold, Tons, Port)]) -> Lading {
  cargo = parts.map(((hold, tons, port)) => Load {
    offer: load_for(port, tons),
    stowage: stow([(hold, tons)]),
  })

  Lading { fuel, cargo }
}

// The limits that are broken at each stage.
fn faults(leg: Survey) -> List<List<Limit>> { leg.conditions.map(it => copy it.broken) }

test "an empty ship needs only the fuel to arrive" {
  expect fuel_needed(:saltwick, :cinder_quay) == 98
  enough = of_leg(laden(98, []), :saltwick, :cinder_quay)
  expect enough.is_clear() and enough.conditions.map(it => it.fuel) == [98, 0, 0]

  short = of_leg(laden(97, []), :saltwick, :cinder_quay)
  expect not short.is_clear() and short.fuel_short == 1 and faults(short) == [[]]
}

test "she's held if burning fuel would put her down by the head" {
  // The cargo's 72,000 t·m forward is offset by 35,000 aft at departure, and 30,100 on arrival.
  cargo = laden(300, [(:lower_1_port, 1200, :larkmouth), (:lower_1_starboard, 1200, :larkmouth)])
  leg = of_leg(cargo, :saltwick, :cinder_quay)
  expect not leg.is_clear() and faults(leg) == [[], [:trim], [:trim]]
}

test "she's held if burning fuel would leave her top-heavy" {
  // With 2,750 tons on the upper decks, her GM falls from 0.318 m to 0.283 m.
  var aboard = laden(
    300,
    [Hold.upper_1, :upper_2, :upper_3, :upper_4].map(hold => (hold, 400, Port.cinder_quay)),
  )
  aboard.cargo.append(
    laden(0, [(:upper_1, 575, :cinder_quay), (:upper_4, 575, :cinder_quay)]).cargo
  )
  leg = of_leg(aboard, :saltwick, :cinder_quay)
  expect not leg.is_clear() and faults(leg) == [[], [:stability], []]
}

test "she's held if she would list once the next port's cargo is off" {
  aboard = laden(300, [(:lower_2_port, 900, :cinder_quay), (:lower_2_starboard, 900, :larkmouth)])
  leg = of_leg(aboard, :saltwick, :cinder_quay)
  expect not leg.is_clear() and faults(leg) == [[], [], [:list]]
}

test "she's held if ballast on one side heels her past the limit" {
  (forward, aft, side) = each(
    (hull.Tank.bottom_1_port, hull.Tank.bottom_4_port, -1),
    (hull.Tank.bottom_1_starboard, hull.Tank.bottom_4_starboard, 1),
  )

  // 492 tons, 4 m off the centreline, against 19,471 t·m of displacement × GM.
  heeled = Lading { fuel: 300, ballast: Map.of_pairs([(forward, 246), (aft, 246)]) }
  leg = of_leg(heeled, :saltwick, :cinder_quay)
  expect faults(leg) == [[:list], [:list], [:list]]
  expect leg.conditions[0].figures.list_degrees?.units == side * 58
}

test "she's held if she's too deep for the port at either end of the leg" {
  lower_holds = Hold.all.filter(hold => hold.across_m != 0)
  aboard = laden(300, lower_holds.map(hold => (hold, 700, Port.larkmouth)))
  expect of_leg(aboard, :saltwick, :port_amber).is_clear()
  expect faults(of_leg(aboard, :saltwick, :tern_shoals)) == [[], [:port_depth], [:port_depth]]
  expect faults(of_leg(aboard, :tern_shoals, :saltwick)) == [[:port_depth], [], []]
}

test "she can be loaded to her load line, if the weight is toward her ends" {
  by_section: [Tons; 6] = [0, 1600, 850, 850, 1700, 0]
  lower_holds = Hold.all.filter(hold => hold.across_m != 0)
  stowed = laden(176, lower_holds.map(hold => (hold, by_section[hold.section], Port.cinder_quay)))
  leg = of_leg(stowed, :saltwick, :cinder_quay)
  expect leg.is_clear() and leg.conditions[0].figures.draught_m == 7.00
  expect faults(of_leg(Lading { ..stowed, fuel: 177 }, :saltwick, :cinder_quay))
    == [[:load_line], [], []]

  evenly = laden(176, lower_holds.map(hold => (hold, 1250, Port.cinder_quay)))
  expect faults(of_leg(evenly, :saltwick, :cinder_quay)) == [[:bending], [:bending], []]
}

test "a preview carries fuel and cargo from leg to leg, and stops where she'd be held" {
  aboard = laden(300, [(:upper_2, 500, :cinder_quay), (:upper_3, 300, :port_amber)])
  legs = preview(aboard, 0, :saltwick, [:cinder_quay, :old_meridian, :port_amber, :saltwick])
  expect legs.map(it => it.is_clear()) == [true, true, false]
  expect legs[1].conditions[0].figures == legs[0].conditions[2].figures
  expect legs[1].conditions[0].figures.displacement_tons == 3600 + 202 + 300
  expect legs[2].fuel_short == 98 + 116 + 178 - 300
}

test "a leg has to go somewhere" {
  expect preview(laden(300, []), 0, :saltwick, [:saltwick]) fails error.Error { status: 400, .. }
  expect preview(laden(300, []), 0, :saltwick, [:larkmouth, :larkmouth]) fails error.Error {
    status: 400,
    ..,
  }
}
