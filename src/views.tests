import ./fixtures { load_for, stow }
import ./hull { Tons }

// The reasons against a leg from Saltwick to Cinder Quay. Each part is a load in one hold.
fn reasons_against(fuel: hull.Fuel, parts: [(Hold, Tons, Port)]) -> List<Text> {
  cargo = parts.map(((hold, tons, port)) => Load.stowed(load_for(port, tons), stow([(hold, tons)])))
  of_survey(survey.of_leg(Lading { fuel, cargo }, :saltwick, :cinder_quay)).reasons
}

test "a reason names the stage and the port where its fault would first arise" {
  // 41,900 t·m forward on arrival, at 19,680 t·m to a metre of trim.
  expect reasons_against(300, [
    (:lower_1_port, 1200, :larkmouth),
    (:lower_1_starboard, 1200, :larkmouth),
  ])
    == [
      "On reaching Cinder Quay: She's down 2.13 m by the head, and the limit is 2.00 m. Move weight aft.",
    ]

  // 3,600 t·m to starboard, against 17,030 t·m of displacement × GM.
  expect reasons_against(300, [
    (:lower_2_port, 900, :cinder_quay),
    (:lower_2_starboard, 900, :larkmouth),
  ])
    == [
      "After unloading at Cinder Quay: She lists 12.2° to starboard, and the limit is 3.0°. Move weight to port.",
    ]
}

test "every fault has its reason, and so has a shortage of fuel" {
  reasons = reasons_against(97, [(:lower_4_port, 900, :larkmouth)])
  expect reasons.size == 3
  expect reasons[0].starts_with("On leaving Saltwick: She's down 2.64 m by the stern")
  expect reasons[1].starts_with("On leaving Saltwick: She lists 12.3° to port")
  expect reasons[2] == "She needs 1 t more fuel to reach Cinder Quay."
}

test "she's told of both ends, if unloading would tip her from one to the other" {
  expect reasons_against(300, [
    (:lower_4_port, 1400, :cinder_quay),
    (:lower_4_starboard, 1400, :cinder_quay),
    (:lower_1_port, 1300, :larkmouth),
    (:lower_1_starboard, 1300, :larkmouth),
  ])
    == [
      "On leaving Saltwick: She's down 2.09 m by the stern, and the limit is 2.00 m. Move weight forward.",
      "After unloading at Cinder Quay: She's down 2.44 m by the head, and the limit is 2.00 m. Move weight aft.",
    ]
}

test "she's told of both ports, if she's too deep for each" {
  cargo = Hold.all.filter(hold => hold.across_m != 0).map(hold => {
    tons: Tons = if hold.section is 1 | 4 { 1300 } else { 700 }
    Load.stowed(load_for(:tern_shoals, tons), stow([(hold, tons)]))
  })

  expect of_survey(survey.of_leg(Lading { fuel: 300, cargo }, :larkmouth, :tern_shoals)).reasons
    == [
      "On leaving Larkmouth: She draws 6.94 m at her deeper end, and Larkmouth takes 6.00 m. Level her, or lighten her.",
      "On reaching Tern Shoals: She draws 6.60 m at her deeper end, and Tern Shoals takes 5.00 m. Level her, or lighten her.",
    ]
}

// What an explanation says once its numbers are taken out: what's wrong, which way, and the cure.
fn gist(text: Str) -> Text {
  var words = ""
  for letter in text.chars {
    if letter is not '0'..='9' | ',' | '.' | '-' { words.push_char(letter) }
  }

  words
}

type Part = Int where 0 <= it <= 3000

test "the reasons give every different fault that any stage has, once" (
  parts: [(Hold, Part, Bool); 6],
  from: Port,
  to: Port,
) {
  onward = Port.all.first_where(port => port != to) else panic("there are other ports")
  cargo = parts.map(((hold, tons, comes_off)) => {
    Load.stowed(load_for(if comes_off { to } else { onward }, tons), stow([(hold, tons)]))
  })

  view = of_survey(survey.of_leg(Lading { fuel: 300, cargo }, from, to))
  var found = List<Text>()
  for condition in view.conditions {
    for finding in condition.findings { found.push_unique(gist(finding.explanation)) }
  }

  expect view.reasons.map(reason => gist(reason.cut_text(": ").1 else "")) == found
}
