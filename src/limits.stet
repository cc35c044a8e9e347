// The game's limits for depth, stability and bending. A figure that's exactly at one is within it.
import json { Json }
import ./chart { Metres, Port }
import ./stability { Degrees, Figures }

pub const load_line_m: Metres = 7.00
pub const max_trim_m: Metres = 2.00
pub const min_gm_m: Metres = 0.30
pub const max_list_degrees: Degrees = 3.0
pub const max_bending_tm = 30_000

pub type Limit = load_line | port_depth | trim | stability | list | bending
pub Limit is Json

// The limits that a ship with these figures breaks while she's at this port.
pub fn broken(figures: Figures, port: Port) -> List<Limit> {
  Limit.all.filter(limit => not is_within(limit, figures, port))
}

fn is_within(limit: Limit, figures: Figures, port: Port) -> Bool {
  match limit {
    :load_line => figures.draught_m <= load_line_m
    :port_depth => figures.draught_aft_m <= port.depth and figures.draught_forward_m <= port.depth
    :trim => figures.trim_m.abs() <= max_trim_m
    :stability => figures.gm_m >= min_gm_m
    :list => figures.list_degrees is some(list) and list.abs() <= max_list_degrees
    :bending => figures.bending_tm.abs() <= max_bending_tm
  }
}

// The way in which a limit is broken. Two faults that differ need different cures.
pub type Fault =
  | overladen
  | too_deep_for(Port)
  | down(by_the_stern: Bool)
  | unstable
  | lists(to_starboard: Bool)
  | rolls_over
  | bends(hogs: Bool)

pub fn fault(limit: Limit, figures: Figures, port: Port) -> Fault {
  match limit {
    :load_line => :overladen
    :port_depth => :too_deep_for(port)
    :trim => :down(by_the_stern: figures.trim_m > 0)
    :stability => :unstable
    :list => if figures.list_degrees is some(list) {
      :lists(to_starboard: list > 0)
    } else {
      :rolls_over
    }
    :bending => :bends(hogs: figures.bending_tm > 0)
  }
}

// Tells an apprentice how a broken limit is broken, and what would help.
pub fn explain(limit: Limit, figures: Figures, port: Port) -> Text {
  match limit {
    :load_line => "She draws {figures.draught_m} m amidships, and her load line is at "
      + "{load_line_m} m. Pump out ballast, or carry less."
    :port_depth => "She draws {max(figures.draught_aft_m, figures.draught_forward_m)} m at her "
      + "deeper end, and {port.title} takes {port.depth} m. Level her, or lighten her."
    :trim => {
      (low_end, cure) = if figures.trim_m > 0 { ("stern", "forward") } else { ("head", "aft") }
      "She's down {figures.trim_m.abs()} m by the {low_end}, and the limit is {max_trim_m} m. "
        + "Move weight {cure}."
    }
    :stability => "Her GM is {figures.gm_m} m, and has to be at least {min_gm_m} m. Stow weight "
      + "lower, and fill the bottom tanks to the top, since slack ones cost stability."
    :list => explain_list(figures)
    :bending => {
      (bend, cure) = if figures.bending_tm > 0 {
        ("hogs", "amidships")
      } else {
        ("sags", "toward her ends")
      }

      "She {bend} by {figures.bending_tm.abs().with_commas()} t·m, {figures.bending_at_m} m from "
        + "the stern, and the limit is {max_bending_tm.with_commas()} t·m. Move weight {cure}."
    }
  }
}

fn explain_list(figures: Figures) -> Text {
  list = figures.list_degrees
    else return "She would roll over. Stow weight lower, and evenly on both sides."
  (low_side, cure) = if list > 0 { ("starboard", "port") } else { ("port", "starboard") }
  "She lists {list.abs()}° to {low_side}, and the limit is {max_list_degrees}°. "
    + "Move weight to {cure}."
}
