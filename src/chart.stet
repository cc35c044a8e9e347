// The ports, and how long it takes to sail between them.
import json { Json }

pub type Metres = Decimal(2)

// `depth` is the deepest draught that the port takes, and `fuel_price` is in crowns a ton. `east`
// and `north` place it on the chart, in hours of steaming.
pub table Port | title: Str     | depth: Metres | fuel_price: Int | east: Int | north: Int {
  saltwick     | "Saltwick"     | 8.00          | 100             | 48        | 50
  cinder_quay  | "Cinder Quay"  | 8.00          | 70              | 0         | 38
  larkmouth    | "Larkmouth"    | 6.00          | 120             | 36        | 98
  port_amber   | "Port Amber"   | 7.20          | 90              | 92        | 76
  tern_shoals  | "Tern Shoals"  | 5.00          | 150             | 94        | 22
  old_meridian | "Old Meridian" | 6.60          | 110             | 44        | 0
}

pub Port is Json

pub fn hours_between(from: Port, to: Port) -> Int {
  (east, north) = (to.east - from.east, to.north - from.north)
  (east * east + north * north).isqrt()
}

test "every passage takes two to five days, and as long both ways" {
  (from, to) = (each(Port.all), each(Port.all))
  expect from == to or 48 <= hours_between(from, to) <= 120
  expect hours_between(from, to) == hours_between(to, from)
}

// The proofs take the chart as given. The ports are in the table's order.
test "each passage takes the hours that the chart shows, and each port has its depth" {
  expect Port.all.map(from => Port.all.map(to => hours_between(from, to))) == [
    [0, 49, 49, 51, 53, 50],
    [49, 0, 69, 99, 95, 58],
    [49, 69, 0, 60, 95, 98],
    [51, 99, 60, 0, 54, 89],
    [53, 95, 95, 54, 0, 54],
    [50, 58, 98, 89, 54, 0],
  ]

  expect Port.all.map(port => port.depth) == [8.00, 8.00, 6.00, 7.20, 5.00, 6.60]
}
