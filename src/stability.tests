fn light_ship_with(loads: [(Place, Int)]) -> Weights {
  var weights = Weights.light_ship()
  for (place, tons) in loads { weights.add(place, tons) }
  weights
}

fn low_in(section: hull.Section, across_m: Int = 0) -> Place {
  Place { section, across_m, height_cm: 400 }
}

test "a box that's loaded evenly floats level and doesn't bend" {
  // 1,640 tons in each section is 5 m of draught. KB is 2.5 m, BM 4.267 m, and KG 5.098 m, and the
  // slack fuel takes off 0.165 m.
  weights = light_ship_with([
    (low_in(0), 640),
    (low_in(1), 1140),
    (low_in(2), 1140),
    (low_in(3), 1140),
    (low_in(4), 1140),
    (low_in(5), 1040),
  ])

  expect figures(weights, 0) == Figures {
    displacement_tons: 9840,
    draught_m: 5.00,
    draught_aft_m: 5.00,
    draught_forward_m: 5.00,
    trim_m: 0.00,
    gm_m: 1.50,
    list_degrees: 0.0,
    bending_tm: 0,
    bending_at_m: 0,
  }
}

test "the empty ship hogs, and weight amidships makes her sag" {
  expect figures(Weights.light_ship(), 0).bending_tm > 0
  sagging = figures(light_ship_with([(low_in(2), 2000), (low_in(3), 2000)]), 0)

  // Amidships it's 40,000 from the cargo, less her own 6,000. The engine moves the peak forward.
  expect sagging.bending_tm == -34_020 and sagging.bending_at_m == 61
}

test "burning fuel lifts the stern and costs a laden ship stability" {
  weights = light_ship_with([(low_in(1), 4000), (low_in(4), 4000)])
  (full, empty) = (figures(weights, 450), figures(weights, 0))
  expect empty.trim_m < full.trim_m and empty.gm_m < full.gm_m
}

test "she lists toward the weight, and has no list to give once she would roll over" {
  expect figures(light_ship_with([(low_in(2, -4), 100)]), 0).list_degrees == -1.3
  expect figures(light_ship_with([(low_in(2, 4), 100)]), 0).list_degrees == 1.3
  expect figures(light_ship_with([(low_in(2, 4), 4000)]), 0).list_degrees is none

  top_heavy =
    figures(light_ship_with([(Place { section: 2, across_m: 0, height_cm: 900 }, 6000)]), 0)
  expect top_heavy.gm_m < 0 and top_heavy.list_degrees is none
}

// ## A plain model
// It follows the textbook in floating point, and finds the bending by adding up thin slices.

type Tons = Int where 0 <= it <= 3000
type Across = Int where -4 <= it <= 4
type Height = Int where 0 <= it <= 1100
data Weight { section: hull.Section, across_m: Across, height_cm: Height, tons: Tons }

fn is_near(shown: F64, exact: F64, step: F64) -> Bool { (shown - exact).abs() <= step * 1.001 }
fn metres(figure: Metres) -> F64 { F64(figure.units) / 100.0 }

test "the figures match a plain model" (cargo: [Weight; 5], fuel: Fuel) {
  var all = copy cargo[..]
  all.push(Weight { section: 0, across_m: 0, height_cm: 75, tons: fuel })
  for section, tons in [1000, 500, 500, 500, 500, 600] {
    all.push(Weight { section, across_m: 0, height_cm: 700, tons })
  }

  var total = 0.0, along = 0.0, across = 0.0, up = 0.0
  for weight in all {
    tons = F64(weight.tons)
    total += tons
    along += tons * (F64(weight.section) * 20.0 + 10.0 - 60.0)
    across += tons * F64(weight.across_m)
    up += tons * F64(weight.height_cm) / 100.0
  }

  draught = total / (1.025 * 120.0 * 16.0)
  slope = along / (1.025 * 16.0 * 120.0.powi(3) / 12.0)
  gm = draught / 2.0 + 16.0 * 16.0 / (12.0 * draught) - up / total - 1620.0 / total

  var shear = 0.0, bending = 0.0, by_metre: List<F64> = [0.0]
  for slice in 0..12_000 {
    buoyancy = 1.025 * 16.0 * (draught + slope * ((F64(slice) + 0.5) / 100.0 - 60.0))
    load =
      F64(all.sum(weight => if weight.section == slice / 2000 { weight.tons } else { 0 })) / 20.0
    next_shear = shear + (load - buoyancy) / 100.0
    bending += (shear + next_shear) / 200.0
    shear = next_shear
    if slice % 100 == 99 { by_metre.push(bending) }
  }

  // The hull's ends are free, so this shows that the model's own waterline is right.
  expect shear.abs() < 0.01 and bending.abs() < 0.01

  loads = cargo.map(it => {
    (Place { section: it.section, across_m: it.across_m, height_cm: it.height_cm }, Int(it.tons))
  })

  found = figures(light_ship_with(loads), fuel)
  expect F64(found.displacement_tons) == total
  expect is_near(metres(found.draught_m), draught, 0.01)
  expect is_near(metres(found.draught_aft_m), draught - 60.0 * slope, 0.01)
  expect is_near(metres(found.draught_forward_m), draught + 60.0 * slope, 0.01)
  expect is_near(metres(found.trim_m), -120.0 * slope, 0.01)
  expect is_near(metres(found.gm_m), gm, 0.01)
  expect is_near(F64(found.bending_tm), by_metre[found.bending_at_m], 1.01)
  expect by_metre.all(moment => moment.abs() <= F64(found.bending_tm.abs()) + 0.01)

  list = 57.3 * across / (total * gm)
  match found.list_degrees {
    some(degrees) => expect gm > 0.0 and is_near(F64(degrees.units) / 10.0, list, 0.1)
    none => expect gm <= 0.0 or list.abs() > 30.0
  }
}
