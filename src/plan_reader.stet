// Reads a plan a part at a time. The library would refuse the whole body for one bad value, or for
// a load that's twice in `restow`, and those faults have their own places in the order of refusals.
import error
import json { Json, Node }
import ./hull { Fuel }
import ./lading { Ballast, Stowage }
import ./loading_plan { Acceptance, Plan }
import ./refusals
import ./survey { Route }

// A plan's fields, in the order that they apply.
table Part  | has_turn_per_load: Bool {
  unload    | true
  restow    | false
  accept    | true
  ballast   | false
  fuel_tons | false
  calls     | false
}

const part_names: List<Text> = Part.all.map(part => copy part.name)

// What's read at one time: a whole part, or the load at `index` in it.
data Turn { part: Part, index: Int?, value: Node }

pub fn read(body: Str) -> Plan {
  var plan = Plan {}, has_work = false
  for_each_turn(body, turn => {
    add_to(edit plan, turn)
    has_work = true
  }) catch e {
    refusal = match e {
      json.Error(fault) => bad_value(fault)
      error.Error(worded) => worded
    }

    // An order's body is judged before its ship is looked for, so only earlier work can come first.
    if not has_work { fail refusal }
    plan.unreadable = refusal
  }

  plan
}

// Checks the body as a whole, and then goes through its parts until one is at fault.
fn for_each_turn(body: Str, take_turn: fn(Turn) fails json.Error | error.Error) {
  doc = json.parse_with(body, json.Options { allow_duplicates: true, from_request: true })
  sent = doc.root()
  check_fields(sent)
  if first_repeat(named_loads(sent)) is some(id) {
    fail refusals.for_loads([id], error.bad_request("It's named twice.", code: "named_twice"))
  }

  for part in Part.all {
    value = sent.get(part.name) else continue
    if part.has_turn_per_load {
      for index, load in value.items() { take_turn(Turn { part, index, value: load }) }
    } else {
      take_turn(Turn { part, index: none, value })
    }
  }
}

fn check_fields(sent: Node) {
  fields = sent.entries()
  sent.deny_unknown_names(part_names) catch fault { fail unknown_field(fault) }
  if first_repeat(fields.map(field => copy field.name)) is some(name) {
    fail sent.at(name).error("appears twice")
  }
}

// Every ID that can be made out, even in a part that's malformed.
fn named_loads(sent: Node) -> List<Text> {
  unloaded = sent.at("unload").as_list() else json.no_items
  restowed = sent.at("restow").as_object() else json.no_members
  accepted = sent.at("accept").as_list() else json.no_items
  unloaded.filter_map(id_in) + restowed.map(it => copy it.name) + accepted.filter_map(offer_in)
}

fn id_in(node: Node) -> Text? { copy try node.as_text() }
fn offer_in(acceptance: Node) -> Text? { id_in(acceptance.at("offer")) }

fn first_repeat(names: [Text]) -> Text? {
  var seen = Set<Text>()
  for name in names {
    if seen.has(name) { return name }
    seen.add(name)
  }

  none
}

fn add_to(edit plan: Plan, turn: Turn) {
  match turn.part {
    :unload => plan.unload.push(decode<Text>(turn))
    :restow => plan.restow = decode<Map<Text, Stowage>>(turn)
    :accept => plan.accept.push(decode<Acceptance>(turn) catch error.Error(e) {
      fail if offer_in(turn.value) is some(id) { refusals.for_loads([id], e) } else { e }
    })
    :ballast => plan.ballast = decode<Ballast>(turn)
    :fuel_tons => plan.fuel_tons = decode<Fuel>(turn)
    :calls => plan.calls = decode<Route>(turn)
  }
}

// These are the reader and the settings that the library uses for an order's body, so a plan takes
// just what the order would. Node's own readers are stricter: they refuse 310.0 for a whole number.
fn decode<T: Json + Owned>(turn: Turn) -> T {
  json.decode_known<T>(
    turn.value.raw().text(),
    mode: :known,  // so an unknown field is refused
    accepts_quoted_numbers: false,
    accepts_null_as_empty: false,
  ) catch json.Stop(stop) {
    fault = json.Error { ..stop.error, path: path_in_plan(turn, stop.error.path) }

    // `unknown` is also true of an unknown case, such as a port, but that has the wrong form.
    is_unknown_field = stop.unknown and not fault.has_wrong_form()
    fail if is_unknown_field { unknown_field(fault) } else { bad_value(fault) }
  }
}

// The reader sees only this turn's value, so the path that it gives a fault starts from there.
fn path_in_plan(turn: Turn, inner: Str) -> Text {
  outer = if turn.index is some(index) { "{turn.part}[{index}]" } else { "{turn.part}" }

  // A dot comes before a name, and not before an index, as in `calls[1]`. A load's ID may begin
  // with a bracket too, so only the kind of value tells which of those `inner` begins with.
  begins_with_name = not inner.is_empty() and turn.value.as_list() is none
  if begins_with_name { "{outer}.{inner}" } else { "{outer}{inner}" }
}

// These two are worded as the library refuses the body of any other route.

fn bad_value(fault: json.Error) -> error.Error {
  fault.copy_path_to(error.bad_request(fault.reason_as_sentence(), code: "bad_request"))
}

fn unknown_field(fault: json.Error) -> error.Error {
  fault.copy_path_to(error.bad_request("isn't a known field", code: "unknown_name"))
}
