// The ports, and how long it takes to sail between them.
import json { Json }

pub type Metres = Decimal(2)

// `depth` is the deepest draught that the port takes. `east` and `north` place it on the chart, in
// hours of steaming.
pub table Port | title: Str     | depth: Metres | east: Int | north: Int {
  saltwick     | "Saltwick"     | 8.00          | 40        | 40
  cinder_quay  | "Cinder Quay"  | 8.00          | 0         | 30
  larkmouth    | "Larkmouth"    | 6.00          | 30        | 78
  port_amber   | "Port Amber"   | 7.20          | 74        | 60
  tern_shoals  | "Tern Shoals"  | 5.00          | 78        | 18
  old_meridian | "Old Meridian" | 6.60          | 36        | 0
}

pub Port is Json
