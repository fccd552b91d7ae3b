// A caller's settings reach the aircraft, and its reply shows what they did.
import server/scenarios
import ../main { with_server }
import ./helpers { field, lamps, send, takeoff, warnings }

with scenarios

fn for_each_leg(value: Str) -> Text { "\{\"nose\":{value},\"left\":{value},\"right\":{value}}" }

test "a new rig's reply describes a parked aircraft, and has no other fields" {
  greens = for_each_leg(`"locked_down"`)
  truth = for_each_leg(`{"door":0,"leg":1,"uplock":0,"downlock":1}`)
  sensors = for_each_leg(
    `{"door_open":false,"door_closed":true,"uplock":false,`
      + `"downlock_a":true,"downlock_b":true,"weight":true}`
  )
  expected = `{"ok":true,"rig":"a","created":true,"state":{"time_ms":0,`
    + `"cockpit":{"lamps":`
    + greens
    + `,"warnings":[]},"sensors":`
    + sensors
    + `,"hydraulics":{"psi":3000,"reserve_ml":500,"reservoir_ml":7500},"truth":`
    + truth
    + `}}`
  with_server(() => { expect send(`{"rig":"a"}`) == expected })
}

test "each rig has a clock of its own, which runs only when asked" {
  with_server(() => {
    expect field(send(`{"rig":"a","run_ms":20}`), "state.time_ms") == "20"
    expect field(send(`{"rig":"b","run_ms":7}`), "state.time_ms") == "7"
    expect field(send(`{"rig":"a"}`, caller: "instructor"), "state.time_ms") == "20"
  })
}

test "a stuck sensor keeps its reading until it's freed" {
  leg = each("nose", "left", "right")
  sensor = each("door_open", "door_closed", "uplock", "downlock_a", "downlock_b", "weight")
  path = "state.sensors.{leg}.{sensor}"
  with_server(() => {
    _ = send(`{"rig":"a"}`)
    healthy = send(`{"rig":"a"}`)
    wrong = "{field(healthy, path) == "false"}"
    _ = send("\{\"rig\":\"a\",\"stuck\":\{\"{leg}\":\{\"{sensor}\":{wrong}}}}")
    expect field(send(`{"rig":"a"}`), path) == wrong
    expect send(`{"rig":"a","stuck":{}}`) == healthy
  })
}

test "each wheel senses its own weight" {
  with_server(() => {
    reply = send(`{"rig":"a","weight_on":["left"]}`)
    expect field(reply, "state.sensors.nose.weight") == "false"
    expect field(reply, "state.sensors.left.weight") == "true"
    expect field(reply, "state.sensors.right.weight") == "false"
  })
}

test "weight holds the gear down until a request takes it off" {
  landing = each(`{"rig":"b"}`, `{"rig":"a","weight_on":["right"]}`, `{"rig":"a","reset":true}`)
  with_server(() => {
    _ = send(landing)
    held = send(`{"rig":"a","airspeed":160,"lever":"up","run_ms":20000}`)
    expect field(held, "state.truth") == field(send(`{"rig":"parked"}`), "state.truth")
    expect field(held, "state.cockpit.lever_inhibit") == `"weight_on_wheels"`

    // The lever wasn't forgotten.
    flying = send(`{"rig":"a","weight_on":[],"run_ms":20000}`)
    expect lamps(flying) == "locked_up locked_up locked_up"
  })
}

test "a burst line and a failed pump show on the gauges" {
  with_server(() => {
    reply = send(`{"rig":"a","leaks":{"supply":500000},"pump_failed":true,"run_ms":1}`)
    expect field(reply, "state.hydraulics") == `{"psi":0,"reserve_ml":0,"reservoir_ml":7500}`
  })
}

test "a flight loses its fluid, and lands by gravity" {
  with_server(() => {
    up = send(takeoff("a", airspeed: 160.5))
    expect field(up, "state.truth.left") == `{"door":0,"leg":0,"uplock":1,"downlock":0}`

    _ = send(`{"rig":"a","leaks":{"supply":300},"run_ms":60000}`)
    dry = send(`{"rig":"a","lever":"down","run_ms":20000}`)
    expect field(dry, "state.truth") == field(up, "state.truth")

    down = send(`{"rig":"a","gravity_drop":true,"run_ms":13500}`)
    expect field(down, "state.truth.left") == `{"door":1,"leg":1,"uplock":0,"downlock":1}`
    expect lamps(down) == "locked_down locked_down locked_down"
    expect warnings(down) == `["doors_open","low_pressure","low_fluid"]`
  })
}

test "the gravity handle stays pulled through a caller's frames, until it's stowed" {
  with_server(() => {
    up = send(takeoff("a", airspeed: 210.0))
    _ = send(`{"rig":"a","gravity_drop":true}`, caller: "instructor")
    for _ in 0..8 { _ = send(`{"rig":"a","run_ms":1500}`) }
    expect lamps(send(`{"rig":"a","run_ms":1500}`)) == "locked_down locked_down locked_down"

    stowed = send(`{"rig":"a","gravity_drop":false,"run_ms":20000}`)
    expect field(stowed, "state.truth") == field(up, "state.truth")
  })
}
