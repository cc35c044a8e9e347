// Long routes, for scenes and scripts.
import json

// This many calls, at Cinder Quay and Saltwick in turn.
pub fn shuttle(calls: Int) -> List<Text> {
  List.filled_by(calls, at => if at % 2 == 0 { Text("cinder_quay") } else { Text("saltwick") })
}

// It's both a plan and an order to sail.
pub fn sailing_to(calls: List<Text>) -> Text { json.object().put("calls", calls).finish() }
