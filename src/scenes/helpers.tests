// What the scenes share: ways to call the server, and to read its replies.
import json
import server/scenarios { udp_connect_to, write_bytes }

// Sends a datagram, and returns the reply, which is empty if none came.
pub fn send(datagram: [u8], caller: Str = "computer") -> Text {
  udp_connect_to(caller, 8090)
  write_bytes(caller, datagram, 1s).bytes().utf8_lossy()
}

// A request that leaves the ground and raises the lever.
pub fn takeoff(rig: Str, seq: Int? = none, airspeed: F64 = 180.0, run_ms: Int = 20_000) -> Text {
  numbered = if seq is some(number) { "\"seq\":{number}," } else { "" }
  run_request(rig, "{numbered}\"weight_on\":[],\"airspeed\":{airspeed},\"lever\":\"up\"", run_ms)
}

// Sends a rig some fields. By default, it then runs for long enough that the gear comes to rest.
pub fn fly(rig: Str, fields: Str, run_ms: Int = 20_000) -> Text {
  send(run_request(rig, fields, run_ms))
}

fn run_request(rig: Str, fields: Str, run_ms: Int) -> Text {
  "\{\"rig\":{json.quote(rig)},{fields},\"run_ms\":{run_ms}}"
}

// Leaves a rig in the air with its gear up, no faults and its clock at 20 seconds.
pub fn stow(rig: Str) {
  _ = fly(rig, `"reset":true`, run_ms: 0)
  expect jammed(send(takeoff(rig))) is none
}

// Sends a datagram that has to be a bad request, and returns the rig and seq that its reply names.
pub fn named_in_refusal(datagram: Str) -> (Text?, Int?) {
  reply = json.parse(send(datagram))
  expect reply.at("ok").bool() == false and reply.at("error").text() == "bad_request"
  reply.deny_unknown_names(["ok", "rig", "seq", "error", "detail"])
  (reply.root().get("rig").map(rig => rig.text()), reply.root().get("seq").map(seq => seq.int()))
}

// Returns the JSON at a path such as "state.time_ms".
pub fn field(reply: Str, path: Str) -> Text {
  doc = json.parse(reply) catch _ { panic("the reply isn't JSON") }
  var node = doc.root()
  for name in path.split('.') { node = node.at(name) }
  node.json()
}

pub fn state(reply: Str) -> Text {
  expect field(reply, "ok") == "true"
  field(reply, "state")
}

// The nose's, the left and the right lamp, as in "locked_down unlocked locked_down".
pub fn lamps(reply: Str) -> Text {
  legs = ["nose", "left", "right"]
  shown = json.parse(field(reply, "state.cockpit.lamps"))
  expect shown.root().entries().map(lamp => lamp.name) == legs
  legs.map(leg => shown.at(leg).text()).join(" ")
}

pub fn warnings(reply: Str) -> Text { field(reply, "state.cockpit.warnings") }
pub fn jammed(reply: Str) -> Text? { json.parse(reply).at("state").get("jammed")?.json() }

// Lists what an `ok` reply has besides its usual fields, as in "created=true".
pub fn remarks(reply: Str) -> Text {
  expect field(reply, "ok") == "true"
  json.parse(reply)
    .root()
    .entries()
    .filter(member => member.name is not ("ok" | "rig" | "seq" | "state"))
    .map(member => "{member.name}={member.value.json()}")
    .join(" ")
}

pub fn without_repeat(reply: Str) -> Text { reply.replace(`"repeat":true,`, "") }
