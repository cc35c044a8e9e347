// The one class of freighter that everyone sails: a box of six equal sections. From the stern,
// they're the engine room, holds 4 to 1, and the bow.

pub const length_m = 120
pub const beam_m = 16
pub const section_count = 6
pub const section_length_m = 20

// The seawater, at 1.025 t/m³, that she displaces with each metre of draught.
pub const tons_per_metre = 1968

pub type Section = Int where 0 <= it < section_count

// Where a weight acts. It's spread evenly along its section. `across_m` is to starboard of the
// centreline, and `height_cm` is above the keel.
pub data Place { section: Section, across_m: Int, height_cm: Int }

// The empty ship's weight in each section.
pub const light_tons: [Int; section_count] = [1000, 500, 500, 500, 500, 600]
pub const light_height_cm = 700

// Two tanks lie side by side under the engine room, and are drawn on evenly.
pub const fuel_capacity = 450
pub const fuel_per_hour = 2
pub const fuel_place = Place { section: 0, across_m: 0, height_cm: 75 }

// One of them is always being drawn on, so they count as slack at any level.
pub const fuel_free_surface_tm = 1620

pub type Fuel = Int where 0 <= it <= fuel_capacity

// No single weight comes near this, which is more than the whole ship displaces at her load line.
pub type Tons = Int where 0 <= it <= 20_000

// `free_surface_tm` is what a tank costs in displacement × GM while it's neither empty nor full.
pub table Tank | section: Section | across_m: Int | height_cm: Int | capacity: Tons
    | free_surface_tm: Int {
  fore_peak          | 5 | 0  | 400 | 600 | 900
  bottom_1_port      | 4 | -4 | 75  | 246 | 875
  bottom_1_starboard | 4 | 4  | 75  | 246 | 875
  bottom_2_port      | 3 | -4 | 75  | 246 | 875
  bottom_2_starboard | 3 | 4  | 75  | 246 | 875
  bottom_3_port      | 2 | -4 | 75  | 246 | 875
  bottom_3_starboard | 2 | 4  | 75  | 246 | 875
  bottom_4_port      | 1 | -4 | 75  | 246 | 875
  bottom_4_starboard | 1 | 4  | 75  | 246 | 875
  aft_peak           | 0 | 0  | 500 | 400 | 600
}

// These let a tank be a key in a JSON object.
pub Tank is Shown {
  fn text(self) -> Text { copy @name }
}

pub Tank is FromText {
  misfit = "must be the name of a ballast tank"
  fn read(text: Str) -> Tank? { Tank.from_name(text) }
}

pub fn Tank.place(self) -> Place {
  Place { section: @section, across_m: @across_m, height_cm: @height_cm }
}

pub type CubicMetres = Decimal(1)

// Each hold has two lower halves, and an upper deck across its whole width. Cargo acts at the
// middle of its space, however little of that it fills.
pub table Hold      | section: Section | across_m: Int | height_cm: Int | capacity: CubicMetres {
  upper_1           | 4                | 0             | 875            | 1440
  lower_1_port      | 4                | -4            | 400            | 800
  lower_1_starboard | 4                | 4             | 400            | 800
  upper_2           | 3                | 0             | 875            | 1440
  lower_2_port      | 3                | -4            | 400            | 800
  lower_2_starboard | 3                | 4             | 400            | 800
  upper_3           | 2                | 0             | 875            | 1440
  lower_3_port      | 2                | -4            | 400            | 800
  lower_3_starboard | 2                | 4             | 400            | 800
  upper_4           | 1                | 0             | 875            | 1440
  lower_4_port      | 1                | -4            | 400            | 800
  lower_4_starboard | 1                | 4             | 400            | 800
}

pub Hold is Shown {
  fn text(self) -> Text { @name }
}

pub Hold is FromText {
  misfit = "must be the name of a hold"
  fn read(text: Str) -> Hold? { Hold.from_name(text) }
}

pub fn Hold.place(self) -> Place {
  Place { section: @section, across_m: @across_m, height_cm: @height_cm }
}
