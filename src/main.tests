// These tests run the real main on a simulated network and clock.
import json
import server/scenarios { checkpoint, kill, send_sigterm, start }
import ./scenes/helpers {
  field, fly, jammed, lamps, named_in_refusal, remarks, send, state, stow, takeoff, warnings,
  without_repeat,
}

with scenarios

const arguments: List<Text> = ["--port", "8090"]

pub fn with_server(scene: fn()) { scenarios.run(main, settings: arguments, scene) }

pub fn restart() {
  kill()
  start(arguments)
}

// Makes the rigs "0", "1" and so on, each with the number 1. Tests of a full lab call `reply_to`
// without a server, since that's quicker for so many rigs.
fn make_rigs(count: Int) {
  for i in 0..count { _ = reply_to("\{\"rig\":\"{i}\",\"seq\":1}") }
}

test "each rig has a clock of its own, which runs only when asked" {
  with_server(() => {
    expect field(send(`{"rig":"a","run_ms":20}`), "state.time_ms") == "20"
    expect field(send(`{"rig":"b","run_ms":7}`), "state.time_ms") == "7"
    expect field(send(`{"rig":"a"}`, caller: "instructor"), "state.time_ms") == "20"
  })
}

fn for_each_leg(value: Str) -> Text { "\{\"nose\":{value},\"left\":{value},\"right\":{value}}" }

test "a new rig's reply describes a parked aircraft, and has no other fields" {
  greens = for_each_leg(`"locked_down"`)
  truth = for_each_leg(`{"door":0,"leg":1,"uplock":0,"downlock":1}`)
  sensors = for_each_leg(
    `{"door_open":false,"door_closed":true,"uplock":false,`
      + `"downlock_a":true,"downlock_b":true,"weight":true}`
  )
  expected = `{"ok":true,"rig":"a","created":true,"state":{"time_ms":0,`
    + `"cockpit":{"lamps":`
    + greens
    + `,"warnings":[]},"sensors":`
    + sensors
    + `,"hydraulics":{"psi":3000,"reserve_ml":500,"reservoir_ml":7500},"truth":`
    + truth
    + `}}`
  with_server(() => { expect send(`{"rig":"a"}`) == expected })
}

test "callers that run one rig at once each get their own turn" {
  with_server(() => {
    replies = simulate(only: [], () => {
      tasks.map_index(3, i => send(`{"rig":"a","run_ms":1}`, caller: "caller-{i}"))
    })

    expect replies.map(reply => field(reply, "state.time_ms")).sorted() == ["1", "2", "3"]
  })
}

test "a stuck sensor keeps its reading until it's freed" {
  leg = each("nose", "left", "right")
  sensor = each("door_open", "door_closed", "uplock", "downlock_a", "downlock_b", "weight")
  path = "state.sensors.{leg}.{sensor}"
  with_server(() => {
    _ = send(`{"rig":"a"}`)
    healthy = send(`{"rig":"a"}`)
    wrong = "{field(healthy, path) == "false"}"
    _ = send("\{\"rig\":\"a\",\"stuck\":\{\"{leg}\":\{\"{sensor}\":{wrong}}}}")
    expect field(send(`{"rig":"a"}`), path) == wrong
    expect send(`{"rig":"a","stuck":{}}`) == healthy
  })
}

test "each wheel senses its own weight" {
  with_server(() => {
    reply = send(`{"rig":"a","weight_on":["left"]}`)
    expect field(reply, "state.sensors.nose.weight") == "false"
    expect field(reply, "state.sensors.left.weight") == "true"
    expect field(reply, "state.sensors.right.weight") == "false"
  })
}

test "weight holds the gear down until a request takes it off" {
  landing = each(`{"rig":"b"}`, `{"rig":"a","weight_on":["right"]}`, `{"rig":"a","reset":true}`)
  with_server(() => {
    _ = send(landing)
    held = send(`{"rig":"a","airspeed":160,"lever":"up","run_ms":20000}`)
    expect field(held, "state.truth") == field(send(`{"rig":"parked"}`), "state.truth")
    expect field(held, "state.cockpit.lever_inhibit") == `"weight_on_wheels"`

    // The lever wasn't forgotten.
    flying = send(`{"rig":"a","weight_on":[],"run_ms":20000}`)
    expect lamps(flying) == "locked_up locked_up locked_up"
  })
}

test "a burst line and a failed pump show on the gauges" {
  with_server(() => {
    reply = send(`{"rig":"a","leaks":{"supply":500000},"pump_failed":true,"run_ms":1}`)
    expect field(reply, "state.hydraulics") == `{"psi":0,"reserve_ml":0,"reservoir_ml":7500}`
  })
}

test "a flight loses its fluid, and lands by gravity" {
  with_server(() => {
    up = send(takeoff("a", airspeed: 160.5))
    expect field(up, "state.truth.left") == `{"door":0,"leg":0,"uplock":1,"downlock":0}`

    _ = send(`{"rig":"a","leaks":{"supply":300},"run_ms":60000}`)
    dry = send(`{"rig":"a","lever":"down","run_ms":20000}`)
    expect field(dry, "state.truth") == field(up, "state.truth")

    down = send(`{"rig":"a","gravity_drop":true,"run_ms":13500}`)
    expect field(down, "state.truth.left") == `{"door":1,"leg":1,"uplock":0,"downlock":1}`
    expect lamps(down) == "locked_down locked_down locked_down"
    expect field(down, "state.cockpit.warnings") == `["doors_open","low_pressure","low_fluid"]`
  })
}

test "the gravity handle stays pulled through a caller's frames, until it's stowed" {
  with_server(() => {
    up = send(takeoff("a", airspeed: 210.0))
    _ = send(`{"rig":"a","gravity_drop":true}`, caller: "instructor")
    for _ in 0..8 { _ = send(`{"rig":"a","run_ms":1500}`) }
    expect lamps(send(`{"rig":"a","run_ms":1500}`)) == "locked_down locked_down locked_down"

    stowed = send(`{"rig":"a","gravity_drop":false,"run_ms":20000}`)
    expect field(stowed, "state.truth") == field(up, "state.truth")
  })
}

test "a numbered request runs once, however often it arrives" {
  with_server(() => {
    replies = simulate(only: [], () => {
      tasks.map_index(3, i => send(`{"rig":"a","seq":0,"run_ms":20}`, caller: "caller-{i}"))
    })

    expect replies.map(reply => remarks(reply)).sorted()
      == ["created=true", "created=true repeat=true", "created=true repeat=true"]
    expect replies.all(reply => without_repeat(reply) == without_repeat(replies[0]))
    expect field(replies[0], "seq") == "0" and field(replies[0], "state.time_ms") == "20"
  })
}

test "a late request is refused, and so is a different one with the same number" {
  late = each(`{"rig":"a","seq":6,"run_ms":1}`, `{"rig":"a","seq":7,"run_ms":1}`)
  with_server(() => {
    _ = send(`{"rig":"a","seq":7,"run_ms":20}`)
    _ = send(`{"rig":"a","pump_failed":true}`, caller: "instructor")
    reply = send(late)
    expect field(reply, "error") == `"stale"` and field(reply, "last_seq") == "7"
    expect field(reply, "ok") == "false"
    expect field(reply, "rig") == `"a"` and field(reply, "seq") == field(late, "seq")
    expect field(send(`{"rig":"a","seq":9,"run_ms":20}`), "state.time_ms") == "40"
  })
}

test "a reset gives a parked aircraft with no faults, but old requests stay stale" {
  with_server(() => {
    first = takeoff("a", seq: 1, run_ms: 5000)
    _ = send(first)
    _ = send(`{"rig":"a","leaks":{"supply":300},"run_ms":1000}`)
    expect field(send(`{"rig":"a","seq":2,"reset":true}`), "state")
      == field(send(`{"rig":"b"}`), "state")
    expect field(send(first), "error") == `"stale"`
    expect field(send(`{"rig":"a","reset":true,"run_ms":3}`), "state.time_ms") == "3"
  })
}

test "a bad request is refused whole" {
  bad = each(
    `{"rig":"a","run_ms":5`,
    `{"run_ms":5}`,
    `{"rig":"","run_ms":5}`,
    "\{\"rig\":\"{"a".repeat(65)}\"}",
    `{"rig":"a","run_ms":-1}`,
    `{"rig":"a","run_ms":60001}`,
    `{"rig":"a","run_ms":5,"flaps":1}`,
    `{"rig":"a","run_ms":5,"seq":-1}`,
    `{"rig":"a","run_ms":5,"leaks":{"supply":-1}}`,
    `{"rig":"a","run_ms":5,"leaks":{"nose":500001}}`,
    `{"rig":"a","run_ms":5,"lever":"sideways"}`,
    `{"rig":"a","run_ms":5,"airspeed":-1}`,
    `{"rig":"a","run_ms":5,"airspeed":1e999}`,
    `{"rig":"a","run_ms":5,"weight_on":["tail"]}`,
    `{"rig":"a","run_ms":5,"weight_on":["left"],"weight_on":[]}`,
    `{"rig":"a","run_ms":5,"stuck":{"tail":{"uplock":true}}}`,
    `{"rig":"a","run_ms":5,"stuck":{"left":{"downlock_c":true}}}`,
  )
  with_server(() => {
    expect field(send(bad), "error") == `"bad_request"`
    expect field(send(`{"rig":"a"}`), "state.time_ms") == "0"
  })
}

test "a bad request's detail names the field that's at fault" {
  (bad, path) = each(
    (`{"rig":"a","flaps":1}`, "flaps"),
    (`{"rig":"a","stuck":{"left":{"squat":true}}}`, "stuck.left.squat"),
    (`{"rig":"\ud800"}`, "rig"),
    (`{"rig":"a","leaks":{"nose":500001}}`, "leaks.nose"),
  )
  with_server(() => { expect field(send(bad), "detail").contains(path) })
}

test "a bad request's reply names its rig and seq, and uses up neither" {
  with_server(() => {
    expect field(send(takeoff("a", seq: 1, run_ms: 1000)), "state.time_ms") == "1000"

    backward = `{"rig":"a","seq":2,"airspeed":-0.2,"run_ms":20}`
    expect named_in_refusal(backward) == ("a", 2)
    expect field(send(backward), "detail").contains("airspeed")
    expect field(send(`{"rig":"a","seq":2,"airspeed":160,"run_ms":20}`), "state.time_ms") == "1020"

    expect named_in_refusal(`{"flaps":1,"seq":9,"rig":"a"}`) == ("a", 9)
    expect named_in_refusal(`{"rig":"a","seq":1,"run_ms":60001}`) == ("a", 1)  // It isn't stale.

    for rest in [`"seq":-1}`, `"seq":"4"}`, `"seq":5.0}`, `"lever":"sideways"}`] {
      expect named_in_refusal(`{"rig":"a",` + rest) == ("a", none)
    }

    expect named_in_refusal(`{"seq":4}`) == (none, 4)
    expect named_in_refusal(`{"rig":"","seq":4}`) == (none, 4)
    expect named_in_refusal(`{"rig":7,"seq":4}`) == (none, 4)
    expect named_in_refusal("\{\"rig\":\"{"a".repeat(65)}\",\"seq\":4}") == (none, 4)

    expect named_in_refusal(`{"rig":"a","seq":5,"lever":`) == (none, none)
    expect named_in_refusal(`{"stuck":{"rig":"a","seq":5}}`) == (none, none)

    expect named_in_refusal(`{"rig":"b","seq":7,"run_ms":16.67}`) == ("b", 7)
    expect field(send(`{"rig":"b","seq":0}`), "state.time_ms") == "0"
    expect field(send(`{"rig":"a","seq":3}`), "state.time_ms") == "1020"
  })
}

test "a rig or seq that appears twice is left out of the reply, and the other stays" {
  with_server(() => {
    expect named_in_refusal(`{"rig":"a","seq":1,"rig":"b"}`) == (none, 1)
    expect named_in_refusal(`{"rig":"a","seq":1,"r\u0069g":"b"}`) == (none, 1)
    expect named_in_refusal(`{"rig":"a","seq":1,"seq":1}`) == ("a", none)
    expect named_in_refusal(`{"rig":"a","seq":null,"seq":1}`) == ("a", none)
    expect named_in_refusal(`{"rig":"a","seq":1,"run_ms":1,"run_ms":2}`) == ("a", 1)
  })
}

test "a bare NaN or Infinity is refused like any other bad value" {
  with_server(() => {
    for bad in [
      `{"rig":"n","seq":1,"airspeed":NaN,"run_ms":20}`,
      `{"airspeed": -Infinity, "rig": "n", "seq": 1}`,
      `{"rig":"n","seq":1,"jams":{"left":{"leg":{"at":Infinity}}}}`,
    ] {
      expect named_in_refusal(bad) == ("n", 1)
      detail = field(send(bad), "detail")
      expect not detail.contains("null") and not detail.contains("string")
    }

    expect named_in_refusal(`{"rig":"n","seq":NaN}`) == ("n", none)
    expect named_in_refusal(`{"rig":NaN,"seq":1}`) == (none, 1)
    expect named_in_refusal(`{"rig":"a\":NaN","seq":1,"airspeed":NaN}`) == (`a":NaN`, 1)
    for ending in [`,"airspeed":nan}`, `NaN}`, `,"airspeed":NaN`] {
      expect named_in_refusal(`{"rig":"n","seq":1` + ending) == (none, none)
    }

    for good in [`{"rig":"n","seq":1}`, `{"rig":"NaN"}`] {
      reply = send(good)
      expect remarks(reply) == "created=true" and field(reply, "state.time_ms") == "0"
    }
  })
}

test "a bad request takes no room, and isn't told that the lab is full" with Shared = lab.new() {
  make_rigs(9999)
  bad = `{"rig":"bad","seq":1,"run_ms":-1}`
  refusal = reply_to(bad)
  expect refusal.starts_with(`{"ok":false,"rig":"bad","seq":1,"error":"bad_request","detail":`)
  expect field(reply_to(`{"rig":"last"}`), "ok") == "true"
  expect field(reply_to(`{"rig":"bad"}`), "error") == `"full"`
  expect reply_to(bad) == refusal
}

test "other protocols and the server's own replies get no answer" {
  with_server(() => {
    expect send([0, 1, 0, 0]) == ""
    expect send(send(`{"rig":"a"}`)) == ""
    expect send(send(`{}`)) == ""
    expect send(send(`{"rig":"a","seq":1,"flaps":1}`)) == ""
  })
}

test "a rig that's named ok isn't taken for a reply" {
  with_server(() => { expect field(send(`{"rig":"ok"}`), "ok") == "true" })
}

test "a datagram over 8,192 bytes gets no answer, and moves nothing" {
  with_server(() => {
    expect send(`{"rig":"a","run_ms":5}`.pad_end(8193)) == ""
    expect field(send(`{"rig":"a","run_ms":1}`.pad_start(8192)), "state.time_ms") == "1"
  })
}

test "a restart parks every rig, and forgets its numbers" {
  with_server(() => {
    parked = send(`{"rig":"a","seq":1}`)
    _ = send(takeoff("a", seq: 2, run_ms: 5000))
    restart()
    expect send(`{"rig":"a","seq":1}`) == parked
  })
}

test "a rig that was lost shows three greens, and says that it was created" {
  with_server(() => {
    _ = send(takeoff("a"))
    expect field(send(`{"rig":"a","pump_failed":true,"run_ms":20}`), "state.time_ms") == "20020"
    restart()

    reply = send(`{"rig":"a","run_ms":20}`)
    expect remarks(reply) == "created=true" and field(reply, "state.time_ms") == "20"
    expect lamps(reply) == "locked_down locked_down locked_down"
    expect field(reply, "state.cockpit.warnings") == "[]"
  })
}

test "the server stops cleanly when it's told to" {
  with_server(() => {
    expect field(send(`{"rig":"a"}`), "ok") == "true"
    since = checkpoint()
    send_sigterm()
    expect since.exit_codes() == [0]
  })
}

test "a rig is idle by the server's clock, and not by its own" with Shared = lab.new() {
  make_rigs(10_000)
  _ = tasks.sleep(59m)
  expect field(reply_to(`{"rig":"new","run_ms":60000}`), "error") == `"full"`
  _ = tasks.sleep(1m)
  expect field(reply_to(`{"rig":"new"}`), "ok") == "true"
}

test "a jammed leg stays put for the lever and the gravity drop, until it's freed" {
  with_server(() => {
    stow("j")
    caught = fly("j", `"jams":{"left":{"leg":{"at":0.6}}},"lever":"down"`)
    expect lamps(caught) == "locked_down unlocked locked_down"
    expect warnings(caught) == `["gear_unsafe","doors_open"]`
    expect field(caught, "state.truth.left") == `{"door":1,"leg":0.6,"uplock":0,"downlock":0}`
    expect jammed(caught) == `{"left":["leg"]}`
    expect field(fly("j", `"gravity_drop":true`), "state.truth.left.leg") == "0.6"

    raised = fly("j", `"gravity_drop":false,"lever":"up"`)
    expect lamps(raised) == "locked_up unlocked locked_up"
    expect field(raised, "state.truth.left.leg") == "0.6"

    freed = fly("j", `"jams":{}`)
    expect lamps(freed) == "locked_up locked_up locked_up" and jammed(freed) is none
  })
}

test "a leg backs away from a one-way jam, and passes it the other way" {
  with_server(() => {
    stow("j")
    caught = fly("j", `"jams":{"left":{"leg":{"at":0.6,"toward":1}}},"lever":"down"`)
    expect field(caught, "state.truth.left.leg") == "0.6"

    raised = fly("j", `"lever":"up"`)
    expect lamps(raised) == "locked_up locked_up locked_up"
    expect warnings(raised) == "[]" and jammed(raised) is none

    dropped = fly("j", `"jams":{"left":{"leg":{"at":0.6,"toward":0}}},"gravity_drop":true`, 13_500)
    expect lamps(dropped) == "locked_down locked_down locked_down"
  })
}

test "a door that's jammed half open keeps its leg up, whatever its sensor says" {
  with_server(() => {
    stow("j")
    held = `{"door":0.5,"leg":0,"uplock":1,"downlock":0}`
    caught = fly("j", `"jams":{"nose":{"door":{"at":0.5}}},"lever":"down"`)
    expect field(caught, "state.truth.nose") == held
    expect lamps(caught) == "locked_up locked_down locked_down"
    expect field(fly("j", `"stuck":{"nose":{"door_open":true}}`), "state.truth.nose") == held
    expect field(fly("j", `"gravity_drop":true`), "state.truth.nose") == held
  })
}

test "a leg whose downlock is jammed half way isn't locked, and doesn't collapse" {
  with_server(() => {
    stow("j")
    caught = fly("j", `"jams":{"right":{"downlock":{"at":0.5}}},"lever":"down"`)
    expect field(caught, "state.truth.right") == `{"door":1,"leg":1,"uplock":0,"downlock":0.5}`
    expect lamps(caught) == "locked_down locked_down unlocked"

    landed = fly("j", `"weight_on":["nose","left","right"],"airspeed":120`)
    expect field(landed, "state.truth") == field(caught, "state.truth")
    expect warnings(landed) == `["gear_unsafe","gear_not_down","doors_open"]`
  })
}

const stiff_leg = `"jams":{"left":{"leg":{"at":0.5,"psi":2800}}},"lever":"down"`

test "a stiff leg waits until the others leave it enough pressure, in frames of any length" {
  with_server(() => {
    stow("j")
    waiting = fly("j", stiff_leg, 10_000)
    expect field(waiting, "state.truth.left.leg") == "0.5" and jammed(waiting) == `{"left":["leg"]}`

    down = send(`{"rig":"j","run_ms":10000}`)
    expect lamps(down) == "locked_down locked_down locked_down" and jammed(down) is none

    stow("j")
    for _ in 1..1000 { _ = fly("j", stiff_leg, 20) }
    expect fly("j", stiff_leg, 20) == down
  })
}

test "a stiff leg stops the gravity drop with the reserve full, but not the hydraulics" {
  with_server(() => {
    stow("j")
    dropped = fly("j", stiff_leg + `,"gravity_drop":true`)
    expect field(dropped, "state.truth.left.leg") == "0.5"
    expect field(dropped, "state.hydraulics.psi") == "3000"

    driven = fly("j", `"gravity_drop":false`)
    expect lamps(driven) == "locked_down locked_down locked_down" and warnings(driven) == "[]"
  })
}

test "a jammed uplock takes no fluid, but keeps its bay's valve open" {
  with_server(() => {
    stow("j")
    caught = fly("j", `"jams":{"left":{"uplock":{}}},"lever":"down"`)
    expect field(caught, "state.truth.left.door") == "1"
    expect lamps(caught) == "locked_down locked_up locked_down"
    expect jammed(caught) == `{"left":["uplock"]}`
    expect field(fly("j", `"pump_failed":true`, 10_000), "state.hydraulics.reserve_ml") == "500"

    leaking = fly("j", `"pump_failed":false,"leaks":{"left":100}`, 10_000)
    expect field(leaking, "state.hydraulics.reservoir_ml") == "6500"
  })
}

test "a bad jam uses up no seq, and a good one can be retried" {
  with_server(() => {
    stow("j")
    for bad in [
      `{"leg":{"at":1.5}}`,
      `{"leg":{"toward":0.5}}`,
      `{"leg":{"psi":0}}`,
      `{"leg":{"psi":3001}}`,
      `{"wheel":{}}`,
    ] {
      expect named_in_refusal(`{"rig":"j","seq":1,"jams":{"left":` + bad + `}}`) == ("j", 1)
    }

    good = `{"rig":"j","seq":1,"jams":{"right":{"downlock":{},"leg":{"at":0.3},"door":{"at":0}}}}`
    reply = send(good)
    expect field(reply, "ok") == "true" and field(reply, "state.time_ms") == "20000"
    expect jammed(reply) == `{"right":["door","downlock"]}`
    again = send(good)
    expect remarks(again) == "repeat=true" and without_repeat(again) == reply
    expect field(send(`{"rig":"j","seq":1,"jams":{}}`), "error") == `"stale"`
  })
}

// Leaves rig "a" leaking in mid-extension, with a jam ahead of its left leg, and returns its state.
fn reach_bad_moment() -> Text {
  _ = send(takeoff("a"))
  state(
    send(
      `{"rig":"a","seq":40,"lever":"down","jams":{"left":{"leg":{"at":0.6}}},`
        + `"leaks":{"supply":10},"run_ms":5000}`
    )
  )
}

test "a copy has its original's state, under its own name" {
  with_server(() => {
    moment = reach_bad_moment()
    expect field(moment, "time_ms") == "25000" and field(moment, "hydraulics.psi") == "1651"
    expect field(moment, "truth.left.leg") == "0.237855"
    expect send(`{"rig":"b","copy_from":"a"}`)
      == `{"ok":true,"rig":"b","created":true,"state":` + moment + `}`
  })
}

test "a copy runs as its original would, and leaves it where it was" {
  with_server(() => {
    moment = reach_bad_moment()
    tried = send(`{"rig":"b","copy_from":"a","run_ms":20000}`)
    expect field(tried, "state.time_ms") == "45000"
    expect field(tried, "state.truth.left.leg") == "0.6" and jammed(tried) == `{"left":["leg"]}`
    expect field(tried, "state.hydraulics.reservoir_ml") == "7285.48"

    expect state(send(`{"rig":"a"}`)) == moment
    expect state(send(`{"rig":"a","run_ms":20000}`)) == state(tried)
  })
}

test "a copy takes its request's settings, outlasts its original's reset and can be copied" {
  with_server(() => {
    _ = reach_bad_moment()
    dropped = send(`{"rig":"b","copy_from":"a","jams":{},"gravity_drop":true,"run_ms":13500}`)
    expect field(dropped, "state.time_ms") == "38500"
    expect lamps(dropped) == "locked_down locked_down locked_down"
    expect warnings(dropped) == `["doors_open"]`
    expect field(dropped, "state.hydraulics.reservoir_ml") == "7325.975"

    _ = send(`{"rig":"a","reset":true}`)
    expect state(send(`{"rig":"b"}`)) == state(dropped)
    expect state(send(`{"rig":"c","copy_from":"b"}`)) == state(dropped)
  })
}

test "a copy leaves nothing of the aircraft that it replaces" {
  with_server(() => {
    _ = reach_bad_moment()
    fresh = state(send(`{"rig":"new","copy_from":"a","run_ms":20000}`))
    _ = send(`{"rig":"b","pump_failed":true,"stuck":{"nose":{"downlock_a":false}},"run_ms":60000}`)
    expect send(`{"rig":"b","copy_from":"a","run_ms":20000}`)
      == `{"ok":true,"rig":"b","state":` + fresh + `}`
  })
}

test "the original's seq stays with the original" {
  with_server(() => {
    _ = reach_bad_moment()
    _ = send(`{"rig":"b","copy_from":"a"}`)
    first = state(send(`{"rig":"b","seq":1,"run_ms":1000}`))
    expect field(first, "time_ms") == "26000" and field(first, "truth.left.leg") == "0.337998"

    late = send(`{"rig":"a","seq":1}`)
    expect field(late, "error") == `"stale"` and field(late, "last_seq") == "40"
  })
}

test "a late or doubled request from the last try doesn't move the next" {
  with_server(() => {
    moment = reach_bad_moment()
    first = `{"rig":"b","seq":1,"copy_from":"a","run_ms":1000}`
    delayed = `{"rig":"b","seq":2,"gravity_drop":true,"run_ms":1000}`
    last = `{"rig":"b","seq":3,"run_ms":1000}`
    _ = send(first)
    _ = send(last)
    expect state(send(`{"rig":"b","copy_from":"a"}`)) == moment

    for late in [first, delayed] {
      reply = send(late)
      expect field(reply, "error") == `"stale"` and field(reply, "last_seq") == "3"
    }

    expect state(send(last)) == moment
    expect field(send(`{"rig":"b","seq":4,"run_ms":1000}`), "state.time_ms") == "26000"
  })
}

test "a copy of an unknown rig is refused, and makes no rig, moves none and uses up no seq" {
  with_server(() => {
    moment = reach_bad_moment()
    for (request, named) in [
      (`{"rig":"b","seq":1,"copy_from":"x"}`, `"rig":"b","seq":1`),
      (`{"rig":"c","copy_from":"b"}`, `"rig":"c"`),
      (`{"rig":"a","copy_from":"x"}`, `"rig":"a"`),
      (`{"rig":"a","seq":41,"copy_from":"x","run_ms":20}`, `"rig":"a","seq":41`),
    ] {
      expect send(request).starts_with(`{"ok":false,` + named + `,"error":"unknown_rig","detail":"`)
    }

    expect state(send(`{"rig":"a"}`)) == moment
    expect state(send(`{"rig":"a","seq":41}`)) == moment
  })
}

test "copy_from has to name another rig, without a reset, and a null counts as left out" {
  with_server(() => {
    moment = reach_bad_moment()
    for bad in [`""`, `7`, "\"{"a".repeat(65)}\"", `"b"`, `"\u0062"`, `"a","reset":true`] {
      request = `{"rig":"b","seq":1,"copy_from":` + bad + `}`
      expect named_in_refusal(request) == ("b", 1)
      expect field(send(request), "detail").contains("copy_from")
    }

    parked = state(send(`{"rig":"b","copy_from":null}`))
    expect parked == state(send(`{"rig":"new"}`)) and field(parked, "time_ms") == "0"
    expect state(send(`{"rig":"b","copy_from":"a","reset":false}`)) == moment
    expect state(send(`{"rig":"b","copy_from":null,"reset":true}`)) == parked
  })
}

test "callers that copy each other's rigs at once each get their own turn" {
  requests = [`{"rig":"a","copy_from":"b","run_ms":1}`, `{"rig":"b","copy_from":"a","run_ms":2}`]
  with_server(() => {
    _ = send(`{"rig":"a","run_ms":10}`)
    _ = send(`{"rig":"b","run_ms":20}`)
    replies = simulate(only: [], () => {
      tasks.map_index(2, i => send(requests[i], caller: "caller-{i}"))
    })

    clocks = replies.map(reply => field(reply, "state.time_ms"))
    expect clocks == ["21", "23"] or clocks == ["13", "12"]
  })
}

test "a rig that was lost before it ran doesn't pass for the one that was set up" {
  is_lost = each(false, true)
  with_server(() => {
    set_up = send(`{"rig":"f","seq":1,"jams":{"left":{"leg":{"at":0.6,"toward":1}}}}`)
    if is_lost { restart() }

    up = send(takeoff("f", seq: 2))
    down = send(`{"rig":"f","seq":3,"lever":"down","run_ms":20000}`)
    expect field(down, "state.time_ms") == "40000"
    if is_lost {
      expect remarks(up) == "created=true" and lamps(down) == "locked_down locked_down locked_down"
    } else {
      expect remarks(up) == "" and field(down, "state.truth.left.leg") == "0.6"
    }

    expect remarks(set_up) == "created=true" and remarks(down) == ""
  })
}

test "a look, a copy or a reset says created only under a new name" {
  with_server(() => {
    copying = `{"rig":"b","copy_from":"a"}`
    expect field(send(copying), "error") == `"unknown_rig"`
    for request in [`{"rig":"a"}`, copying] {
      expect remarks(send(request)) == "created=true"
      expect remarks(send(request)) == ""
    }

    expect remarks(send(`{"rig":"b","reset":true}`)) == ""
    expect remarks(send(`{"rig":"c","reset":true}`)) == "created=true"
  })
}

test "a rig that was dropped says created when it comes back" with Shared = lab.new() {
  make_rigs(10_000)
  _ = tasks.sleep(1h)
  expect remarks(reply_to(`{"rig":"0"}`)) == ""
  expect remarks(reply_to(`{"rig":"new","copy_from":"1"}`)) == "created=true"
  expect remarks(reply_to(`{"rig":"0"}`)) == ""
  for request in [`{"rig":"1"}`, `{"rig":"2","seq":1}`, `{"rig":"3","seq":5}`] {
    expect remarks(reply_to(request)) == "created=true"
  }
}

test "a jam's psi is refused with the range that's accepted" {
  opening = `{"rig":"k","jams":{"left":{"leg":{"psi":`
  with_server(() => {
    for psi in ["3001", "0", "-1"] {
      reply = json.parse(send(opening + psi + `}}}}`))
      expect reply.at("error").text() == "bad_request"
      expect reply.at("detail").text() == `"jams.left.leg.psi": must be 1 to 3000`
    }

    expect remarks(send(opening + `1}}}}`)) == "created=true"
    expect remarks(send(opening + `3000}}}}`)) == ""
  })
}

test "a second try that's taken for a retry says that it didn't run" {
  copying = `{"rig":"t","copy_from":"a"}`
  dropping = `{"rig":"t","seq":1,"gravity_drop":true,"run_ms":15000}`
  with_server(() => {
    _ = send(takeoff("a"))
    expect remarks(send(copying)) == "created=true"
    first = send(dropping)
    expect remarks(first) == "" and field(first, "state.time_ms") == "35000"
    expect lamps(first) == "locked_down locked_down locked_down"

    expect remarks(send(copying)) == ""
    second = send(dropping)
    expect remarks(second) == "repeat=true" and field(second, "state.time_ms") == "20000"
    expect lamps(second) == "locked_up locked_up locked_up"
  })
}

test "a repeat still says created after an unnumbered request" {
  copying = `{"rig":"u","seq":1,"copy_from":"a"}`
  with_server(() => {
    _ = send(takeoff("a"))
    expect remarks(send(copying)) == "created=true"
    expect remarks(send(`{"rig":"u","gravity_drop":true,"run_ms":15000}`)) == ""
    again = send(copying)
    expect remarks(again) == "created=true repeat=true" and field(again, "state.time_ms") == "35000"
  })
}

test "a request that follows a lost one says so, and so does its repeat" {
  raising = `{"rig":"g","seq":3,"lever":"up","run_ms":20000}`
  with_server(() => {
    expect remarks(send(`{"rig":"g","seq":1,"weight_on":[],"airspeed":120}`)) == "created=true"
    first = send(raising)
    expect remarks(first) == "skipped=1" and lamps(first) == "locked_up locked_up locked_up"
    again = send(raising)
    expect remarks(again) == "repeat=true skipped=1" and field(again, "state.time_ms") == "20000"

    late = send(`{"rig":"g","seq":2,"weight_on":["left"]}`)
    expect field(late, "error") == `"stale"` and field(late, "last_seq") == "3"
    expect remarks(send(`{"rig":"g"}`)) == ""
    expect remarks(send(`{"rig":"g","seq":4}`)) == ""
  })
}

test "skipped counts from a rig's own last seq, through refusals and resets" {
  with_server(() => {
    expect remarks(send(`{"rig":"h"}`)) == "created=true"
    expect remarks(send(`{"rig":"h","seq":7}`)) == ""
    expect field(send(`{"rig":"h","seq":8,"copy_from":"x"}`), "error") == `"unknown_rig"`
    expect remarks(send(`{"rig":"h","seq":10,"reset":true}`)) == "skipped=2"

    expect remarks(send(`{"rig":"i","seq":0,"copy_from":"h"}`)) == "created=true"
    expect remarks(send(`{"rig":"i","seq":9223372036854775807}`)) == "skipped=9223372036854775806"
  })
}

// With so few names and numbers, drawn requests often meet, repeat and come late.
type Name = a | b
type SmallSeq = Int where 0 <= it <= 6
type Aircraft = kept | reset | copied
data Call { name: Name, seq: SmallSeq?, aircraft: Aircraft }
type Step = call(Call) | call_again(back: u8) | restart
type Steps = List<Step> where it.size <= 24

fn Name.other(self) -> Name {
  if self is :a { :b } else { :a }
}

// Each call runs for a millisecond, so its rig's clock shows whether it was carried out.
fn Call.datagram(self) -> Text {
  seq = if @seq is some(number) { "\"seq\":{number}," } else { "" }
  aircraft = match @aircraft {
    :kept => ""
    :reset => `"reset":true,`
    :copied => "\"copy_from\":\"{@name.other().name}\","
  }

  "\{\"rig\":\"{@name.name}\",{seq}{aircraft}\"run_ms\":1}"
}

// A plain model of the server: every call that it has carried out since it started.
data Entry { call: Call, remarks: List<Text>, time_ms: Int }
data Logbook { entries: List<Entry> = [] }

fn Logbook.clock(self, name: Name) -> Int? {
  @entries.last_where(entry => entry.call.name == name)?.time_ms
}

// Returns the remarks that a call's reply should have, or none if it should be refused.
fn Logbook.enter(edit self, call: Call) -> List<Text>? {
  earlier = @entries.filter(entry => entry.call.name == call.name)
  var expected = List<Text>()
  if earlier.is_empty() { expected.push("created=true") }

  if call.seq is some(seq)
      and earlier.last_where(entry => entry.call.seq is not none) is some(last) {
    if last.call == call { return last.remarks + ["repeat=true"] }
    last_seq = try last.call.seq
    if seq <= last_seq { return none }
    skipped = [0, 1, 2, 3, 4, 5, 6].count(number => last_seq < number < seq)
    if skipped > 0 { expected.push("skipped={skipped}") }
  }

  start_ms = match call.aircraft {
    :kept => @clock(call.name) else 0
    :reset => 0
    :copied => try @clock(call.name.other())
  }

  @entries.push(Entry { call, remarks: expected, time_ms: start_ms + 1 })
  expected
}

fn Logbook.expect_same_reply(edit self, call: Call) {
  reply = send(call.datagram())
  if @enter(call) is some(expected) {
    expect remarks(reply) == expected.sorted().join(" ")
    expect field(reply, "state.time_ms").to_int() == @clock(call.name)
  } else {
    expect field(reply, "ok") == "false"
    json.parse(reply).deny_unknown_names(["ok", "rig", "seq", "error", "detail", "last_seq"])
  }
}

test "every reply says what became of its request, as a logbook would" (steps: Steps) {
  with_server(() => {
    var logbook = Logbook {}, sent = List<Call>()
    for step in steps {
      match step {
        :call(call) => {
          sent.push(call)
          logbook.expect_same_reply(call)
        }
        :call_again(back) => if not sent.is_empty() {
          logbook.expect_same_reply(sent.reversed()[Int(back) % sent.size])
        }
        :restart => {
          restart()
          logbook = Logbook {}
        }
      }
    }
  })
}
