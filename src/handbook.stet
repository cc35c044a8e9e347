// All that a player needs to work out a stowage by hand: the hull, the limits, the goods and the
// chart.
import json { Json }
import ./chart { Metres, Port }
import ./hull { CubicMetres, Hold, Place, Tank }
import ./limits
import ./market { Commodity }
import ./stability { Degrees }

// The middle of a space. Arms are from amidships and the centreline, and height is above the keel.
data Centre { forward_m: Int, starboard_m: Int, height_m: Metres }

data HoldPage { capacity_m3: CubicMetres, centre: Centre }
data TankPage { capacity_tons: Int, centre: Centre, free_surface_tm: Int }
data PortPage { title: Text, depth_m: Metres, fuel_price: Int, hours_to: Map<Text, Int> }

data HullPage {
  length_m: Int,
  beam_m: Int,
  tons_per_metre_of_draught: Int,
  light_tons_by_section_from_stern: List<Int>,
  light_height_m: Metres,
  fuel_tons_per_hour: Int,
}

data LimitsPage {
  load_line_m: Metres,
  max_trim_m: Metres,
  min_gm_m: Metres,
  max_list_degrees: Degrees,
  max_bending_tm: Int,
}

pub type Handbook {
  hull: HullPage,
  limits: LimitsPage,
  holds: Map<Hold, HoldPage>,
  ballast_tanks: Map<Tank, TankPage>,
  fuel_tanks: TankPage,
  m3_per_ton: Map<Text, CubicMetres>,
  ports: Map<Text, PortPage>,
}

pub Handbook is Json

pub fn Handbook.new() -> Handbook {
  Handbook {
    hull: HullPage {
      length_m: hull.length_m,
      beam_m: hull.beam_m,
      tons_per_metre_of_draught: hull.tons_per_metre,
      light_tons_by_section_from_stern: copy hull.light_tons[..],
      light_height_m: Metres.units(hull.light_height_cm),
      fuel_tons_per_hour: hull.fuel_per_hour,
    },
    limits: LimitsPage {
      load_line_m: limits.load_line_m,
      max_trim_m: limits.max_trim_m,
      min_gm_m: limits.min_gm_m,
      max_list_degrees: limits.max_list_degrees,
      max_bending_tm: limits.max_bending_tm,
    },
    holds: Map.of(
      Hold.all,
      hold => (hold, HoldPage { capacity_m3: hold.capacity, centre: centre_of(hold.place()) }),
    ),
    ballast_tanks: Map.of(
      Tank.all,
      tank => (tank, tank_page(tank.capacity, tank.place(), tank.free_surface_tm)),
    ),
    fuel_tanks: tank_page(hull.fuel_capacity, hull.fuel_place, hull.fuel_free_surface_tm),
    m3_per_ton: Map.of(Commodity.all, goods => (copy goods.name, goods.space)),
    ports: Map.of(Port.all, port => (copy port.name, port_page(port))),
  }
}

fn centre_of(place: Place) -> Centre {
  from_stern = hull.section_length_m * place.section + hull.section_length_m / 2
  Centre {
    forward_m: from_stern - hull.length_m / 2,
    starboard_m: place.across_m,
    height_m: Metres.units(place.height_cm),
  }
}

fn tank_page(capacity_tons: Int, place: Place, free_surface_tm: Int) -> TankPage {
  TankPage { capacity_tons, centre: centre_of(place), free_surface_tm }
}

fn port_page(port: Port) -> PortPage {
  others = Port.all.filter(other => other != port)
  PortPage {
    title: port.title,
    depth_m: port.depth,
    fuel_price: port.fuel_price,
    hours_to: Map.of(others, other => (copy other.name, chart.hours_between(port, other))),
  }
}
