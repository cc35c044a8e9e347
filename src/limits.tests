const at_the_limits = Figures {
  displacement_tons: 13_776,
  draught_m: 7.00,
  draught_aft_m: 8.00,
  draught_forward_m: 6.00,
  trim_m: 2.00,
  gm_m: 0.30,
  list_degrees: 3.0,
  bending_tm: 30_000,
  bending_at_m: 60,
}

// The one limit that these figures break, and its explanation.
fn finding(figures: Figures, port: Port = :saltwick) -> (Limit, Text) {
  found = broken(figures, port)
  expect found.size == 1
  (found[0], explain(found[0], figures, port))
}

test "a figure that's exactly at its limit passes" {
  expect broken(at_the_limits, :saltwick).is_empty()
  mirrored = Figures { ..at_the_limits, trim_m: -2.00, list_degrees: -3.0, bending_tm: -30_000 }
  expect broken(mirrored, :saltwick).is_empty()
}

test "too deep" {
  expect finding(Figures { ..at_the_limits, draught_m: 7.01 })
    == (
      :load_line,
      "She draws 7.01 m amidships, and her load line is at 7.00 m. Pump out ballast, or carry less.",
    )
  expect finding(at_the_limits, :larkmouth)
    == (
      :port_depth,
      "She draws 8.00 m at her deeper end, and Larkmouth takes 6.00 m. Level her, or lighten her.",
    )
  expect finding(Figures { ..at_the_limits, draught_aft_m: 8.01 }).0 == :port_depth
  expect finding(Figures { ..at_the_limits, draught_forward_m: 8.01 }).0 == :port_depth
}

test "tilted" {
  expect finding(Figures { ..at_the_limits, trim_m: 2.01 })
    == (:trim, "She's down 2.01 m by the stern, and the limit is 2.00 m. Move weight forward.")
  expect finding(Figures { ..at_the_limits, trim_m: -2.01 })
    == (:trim, "She's down 2.01 m by the head, and the limit is 2.00 m. Move weight aft.")
  expect finding(Figures { ..at_the_limits, list_degrees: 3.1 })
    == (:list, "She lists 3.1° to starboard, and the limit is 3.0°. Move weight to port.")
  expect finding(Figures { ..at_the_limits, list_degrees: -3.1 })
    == (:list, "She lists 3.1° to port, and the limit is 3.0°. Move weight to starboard.")
}

test "unstable" {
  expect finding(Figures { ..at_the_limits, gm_m: 0.29 }).0 == :stability
  expect finding(Figures { ..at_the_limits, list_degrees: none }).1.contains("roll over")
}

test "bent" {
  (hogging, hog_text) = finding(Figures { ..at_the_limits, bending_tm: 30_001 })
  expect hogging == :bending and hog_text.starts_with("She hogs by 30,001 t·m, 60 m from the stern")
  (sagging, sag_text) = finding(Figures { ..at_the_limits, bending_tm: -30_001 })
  expect sagging == :bending and sag_text.ends_with("Move weight toward her ends.")
}
