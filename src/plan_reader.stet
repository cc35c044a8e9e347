// Reads a plan a part at a time. The library would refuse the whole body for one bad value, or for
// a load that's twice in `restow`, and those faults have their own places in the order of refusals.
import error
import json { Json, Node }
import ./hull { Fuel }
import ./lading { Ballast, Stowage }
import ./loading_plan { Acceptance, Plan }
import ./refusals
import ./survey { Route }

const part_names = ["unload", "restow", "accept", "ballast", "fuel_tons", "calls"]

pub fn read(body: Str) -> Plan {
  doc = json.parse_with(body, json.Options { allow_duplicates: true, from_request: true }) catch e {
    fail bad_input(e)
  }

  sent = doc.root()
  check_fields(sent)
  if first_repeat(named_loads(sent)) is some(id) {
    fail refusals.for_loads([id], error.bad_request("It's named twice.", code: "named_twice"))
  }

  var plan = Plan {}
  read_parts(edit plan, sent) catch fault {
    // An order's body is judged before its ship is looked for, so only earlier work can come first.
    if not has_work(plan) { fail fault }
    plan.unreadable = fault
  }

  plan
}

fn has_work(plan: Plan) -> Bool {
  not plan.unload.is_empty()
    or plan.restow is not none
    or not plan.accept.is_empty()
    or plan.ballast is not none
    or plan.fuel_tons is not none
}

fn check_fields(sent: Node) {
  fields = sent.entries() catch e { fail bad_input(e) }
  sent.deny_unknown_names(part_names) catch e { fail bad_input(e) }
  if first_repeat(fields.map(field => copy field.name)) is some(name) {
    fail bad_input(sent.at(name).error("appears twice"))
  }
}

// Every ID that can be made out, even in a part that's malformed.
fn named_loads(sent: Node) -> List<Text> {
  unloaded = sent.at("unload").as_list() else json.no_items
  restowed = sent.at("restow").as_object() else json.no_members
  accepted = sent.at("accept").as_list() else json.no_items
  unloaded.filter_map(id_in) + restowed.map(it => copy it.name) + accepted.filter_map(offer_in)
}

fn id_in(node: Node) -> Text? { copy try node.as_text() }
fn offer_in(acceptance: Node) -> Text? { id_in(acceptance.at("offer")) }

fn first_repeat(names: [Text]) -> Text? {
  var seen = Set<Text>()
  for name in names {
    if seen.has(name) { return name }
    seen.add(name)
  }

  none
}

fn read_parts(edit plan: Plan, sent: Node) {
  for item in items_of(sent, "unload") { plan.unload.push(decode<Text>(item)) }
  if sent.get("restow") is some(part) { plan.restow = decode<Map<Text, Stowage>>(part) }
  for item in items_of(sent, "accept") {
    plan.accept.push(decode<Acceptance>(item) catch e {
      fail if offer_in(item) is some(id) { refusals.for_loads([id], e) } else { e }
    })
  }

  if sent.get("ballast") is some(part) { plan.ballast = decode<Ballast>(part) }
  if sent.get("fuel_tons") is some(part) { plan.fuel_tons = decode<Fuel>(part) }
  if sent.get("calls") is some(part) { plan.calls = decode<Route>(part) }
}

fn items_of(sent: Node, name: Str) -> json.Items {
  part = sent.get(name) else return json.no_items
  part.items() catch e { fail bad_input(e) }
}

// This is the reader that the library uses for an order's body. Node's own are stricter: they
// refuse 310.0 for a whole number.
fn decode<T: Json + Owned>(node: Node) -> T {
  sent = node.raw() catch e { fail bad_input(e) }
  json.decode_known<T>(sent.text(), :known, false, false) catch stop {
    fail bad_input(within(node, stop.error))
  }
}

// Gives a fault its path in the whole plan.
fn within(node: Node, take fault: json.Error) -> json.Error {
  dot = if fault.path.is_empty() or node.as_list() is not none { "" } else { "." }
  fault.path = "{node.error("").path}{dot}{fault.path}"
  fault
}

// As the library refuses the body of any other route.
fn bad_input(fault: json.Error) -> error.Error {
  // Only its wording tells an unknown field from other faults.
  refusal = if fault.reason == "isn't allowed here" {
    error.bad_request("isn't a known field", code: "unknown_name")
  } else {
    error.bad_request(fault.reason_as_sentence(), code: "bad_request")
  }

  fault.copy_path_to(refusal)
}
