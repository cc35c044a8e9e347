// Loading plans that several scenes send, for the first day's offers at Saltwick.

// These parts move load 2 to where load 4 is, and take load 12 in its place.
pub const shuffle = `"restow":{"#2":{"lower_1_starboard":480}},`
  + `"accept":[{"offer":"#12","stowage":{"lower_1_port":290}}]`

pub const loads_1_and_14 = `{"offer":"#1","stowage":{"lower_1_port":550,"lower_1_starboard":550,`
  + `"lower_4_port":550,"lower_4_starboard":550}},`
  + `{"offer":"#14","stowage":{"lower_2_port":805,"lower_2_starboard":805,`
  + `"lower_3_port":500,"lower_3_starboard":500}}`

pub const sound_plan =
  `{"accept":[` + loads_1_and_14 + `],` + `"fuel_tons":320,"calls":["cinder_quay","old_meridian"]}`

pub const too_deep_plan = `{"accept":[`
  + loads_1_and_14
  + `,`
  + `{"offer":"#6","stowage":{"upper_2":390}},`
  + `{"offer":"#11","stowage":{"upper_1":1200,"upper_4":770}}],`
  + `"calls":["larkmouth","tern_shoals"]}`
