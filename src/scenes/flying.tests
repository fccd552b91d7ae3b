// A caller's settings reach the aircraft, and its reply shows what they did.
import json
import server/scenarios
import ../main { with_server }
import ./helpers { field, fly, lamps, remarks, send, takeoff, warnings }

with scenarios

fn for_each_leg(value: Str) -> Text { "\{\"nose\":{value},\"left\":{value},\"right\":{value}}" }

fn lever_inhibit(reply: Str) -> Text? {
  json.parse(field(reply, "state.cockpit")).root().get("lever_inhibit")?.json()
}

test "a new rig's reply describes a parked aircraft, and has no other fields" {
  greens = for_each_leg(`"locked_down"`)
  truth = for_each_leg(`{"door":0,"leg":1,"uplock":0,"downlock":1}`)
  sensors = for_each_leg(
    `{"door_open":false,"door_closed":true,"uplock":false,`
      + `"downlock_a":true,"downlock_b":true,"weight":true}`
  )
  expected = `{"ok":true,"rig":"a","created":true,"state":{"time_ms":0,`
    + `"cockpit":{"lamps":`
    + greens
    + `,"warnings":[]},"sensors":`
    + sensors
    + `,"hydraulics":{"psi":3000,"reserve_ml":500,"reservoir_ml":7500},"truth":`
    + truth
    + `}}`
  with_server(() => { expect send(`{"rig":"a"}`) == expected })
}

test "each rig has a clock of its own, which runs only when asked" {
  with_server(() => {
    expect field(send(`{"rig":"a","run_ms":20}`), "state.time_ms") == "20"
    expect field(send(`{"rig":"b","run_ms":7}`), "state.time_ms") == "7"
    expect field(send(`{"rig":"a"}`, caller: "instructor"), "state.time_ms") == "20"
  })
}

test "names are the same only if their bytes are, once their escapes are read" {
  with_server(() => {
    _ = send(`{"rig":"a","run_ms":1}`)
    for name in [`A`, `a `, `a\u0000`, `\u00e9`, `e\u0301`] {
      other = send(`{"rig":"` + name + `"}`)
      expect remarks(other) == "created=true" and field(other, "state.time_ms") == "0"
    }

    same = send(`{"rig":"\u0061"}`)
    expect remarks(same) == "" and field(same, "state.time_ms") == "1"
  })
}

test "a null keeps a setting or frees a leg's sensors, but isn't a leak, a time or a reset" {
  with_server(() => {
    _ = send(`{"rig":"a","stuck":{"left":{"weight":false}},"leaks":{"supply":100}}`)
    kept = send(`{"rig":"a","stuck":null,"leaks":null,"run_ms":1000}`)
    expect field(kept, "state.sensors.left.weight") == "false"
    expect field(kept, "state.hydraulics.reservoir_ml") == "7400"
    expect field(send(`{"rig":"a","stuck":{"left":null}}`), "state.sensors.left.weight") == "true"

    for (bad, detail) in [
      (`{"rig":"a","leaks":{"left":null}}`, `"leaks.left": is null`),
      (`{"rig":"a","run_ms":null}`, `"run_ms": is null`),
      (`{"rig":"a","reset":null}`, `"reset": is null`),
    ] {
      reply = json.parse(send(bad))
      expect reply.at("error").text() == "bad_request" and reply.at("detail").text() == detail
    }
  })
}

test "a stuck sensor keeps its reading until it's freed" {
  leg = each("nose", "left", "right")
  sensor = each("door_open", "door_closed", "uplock", "downlock_a", "downlock_b", "weight")
  path = "state.sensors.{leg}.{sensor}"
  with_server(() => {
    _ = send(`{"rig":"a"}`)
    healthy = send(`{"rig":"a"}`)
    wrong = "{field(healthy, path) == "false"}"
    _ = send("\{\"rig\":\"a\",\"stuck\":\{\"{leg}\":\{\"{sensor}\":{wrong}}}}")
    expect field(send(`{"rig":"a"}`), path) == wrong
    expect send(`{"rig":"a","stuck":{}}`) == healthy
  })
}

test "each wheel senses its own weight" {
  with_server(() => {
    reply = send(`{"rig":"a","weight_on":["left"]}`)
    expect field(reply, "state.sensors.nose.weight") == "false"
    expect field(reply, "state.sensors.left.weight") == "true"
    expect field(reply, "state.sensors.right.weight") == "false"
  })
}

test "weight holds the gear down until a request takes it off" {
  landing = each(`{"rig":"b"}`, `{"rig":"a","weight_on":["right"]}`, `{"rig":"a","reset":true}`)
  with_server(() => {
    _ = send(landing)
    held = send(`{"rig":"a","airspeed":160,"lever":"up","run_ms":20000}`)
    expect field(held, "state.truth") == field(send(`{"rig":"parked"}`), "state.truth")
    expect field(held, "state.cockpit.lever_inhibit") == `"weight_on_wheels"`

    // The lever wasn't forgotten.
    flying = send(`{"rig":"a","weight_on":[],"run_ms":20000}`)
    expect lamps(flying) == "locked_up locked_up locked_up"
  })
}

test "the lever waits until the airspeed allows it, and the cockpit says why" {
  down = "locked_down locked_down locked_down"
  up = "locked_up locked_up locked_up"
  with_server(() => {
    slow = send(takeoff("a", airspeed: 99.9))
    expect lamps(slow) == down and warnings(slow) == `["gear_unsafe"]`
    expect lever_inhibit(slow) == `"too_slow"`

    fast = send(`{"rig":"a","airspeed":270.1}`)
    expect lamps(fast) == down and warnings(fast) == `["gear_unsafe","overspeed"]`
    expect lever_inhibit(fast) is none

    raised = send(`{"rig":"a","run_ms":20000}`)
    expect lamps(raised) == up and warnings(raised) == "[]" and lever_inhibit(raised) is none

    held = fly("a", `"lever":"down"`)
    expect lamps(held) == up and warnings(held) == `["gear_unsafe"]`
    expect lever_inhibit(held) == `"too_fast"`

    lowered = fly("a", `"airspeed":270`)
    expect lamps(lowered) == down and warnings(lowered) == "[]" and lever_inhibit(lowered) is none
  })
}

test "a burst line and a failed pump show on the gauges" {
  with_server(() => {
    reply = send(`{"rig":"a","leaks":{"supply":500000},"pump_failed":true,"run_ms":1}`)
    expect field(reply, "state.hydraulics") == `{"psi":0,"reserve_ml":0,"reservoir_ml":7500}`
  })
}

test "a flight loses its fluid, and lands by gravity" {
  with_server(() => {
    up = send(takeoff("a", airspeed: 160.5))
    expect field(up, "state.truth.left") == `{"door":0,"leg":0,"uplock":1,"downlock":0}`

    _ = send(`{"rig":"a","leaks":{"supply":300},"run_ms":60000}`)
    dry = send(`{"rig":"a","lever":"down","run_ms":20000}`)
    expect field(dry, "state.truth") == field(up, "state.truth")

    down = send(`{"rig":"a","gravity_drop":true,"run_ms":13500}`)
    expect field(down, "state.truth.left") == `{"door":1,"leg":1,"uplock":0,"downlock":1}`
    expect lamps(down) == "locked_down locked_down locked_down"
    expect warnings(down) == `["doors_open","low_pressure","low_fluid"]`
  })
}

test "the gravity handle stays pulled through a caller's frames, until it's stowed" {
  with_server(() => {
    up = send(takeoff("a", airspeed: 210.0))
    _ = send(`{"rig":"a","gravity_drop":true}`, caller: "instructor")
    for _ in 0..8 { _ = send(`{"rig":"a","run_ms":1500}`) }
    expect lamps(send(`{"rig":"a","run_ms":1500}`)) == "locked_down locked_down locked_down"

    stowed = send(`{"rig":"a","gravity_drop":false,"run_ms":20000}`)
    expect field(stowed, "state.truth") == field(up, "state.truth")
  })
}
