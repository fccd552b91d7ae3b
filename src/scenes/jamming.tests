// Flights with jams, as a caller sets and sees them.
import json
import server/scenarios
import ../main { with_server }
import ./helpers {
  field, fly, jammed, lamps, named_in_refusal, remarks, send, stow, takeoff, warnings,
  without_repeat,
}

with scenarios

const stiff_leg = `"jams":{"left":{"leg":{"at":0.5,"psi":2800}}},"lever":"down"`

test "a jammed leg stays put for the lever and the gravity drop, until it's freed" {
  with_server(() => {
    stow("j")
    caught = fly("j", `"jams":{"left":{"leg":{"at":0.6}}},"lever":"down"`)
    expect lamps(caught) == "locked_down unlocked locked_down"
    expect warnings(caught) == `["gear_unsafe","doors_open"]`
    expect field(caught, "state.truth.left") == `{"door":1,"leg":0.6,"uplock":0,"downlock":0}`
    expect jammed(caught) == `{"left":["leg"]}`
    expect field(fly("j", `"gravity_drop":true`), "state.truth.left.leg") == "0.6"

    raised = fly("j", `"gravity_drop":false,"lever":"up"`)
    expect lamps(raised) == "locked_up unlocked locked_up"
    expect field(raised, "state.truth.left.leg") == "0.6"

    freed = fly("j", `"jams":{}`)
    expect lamps(freed) == "locked_up locked_up locked_up" and jammed(freed) is none
  })
}

test "a leg backs away from a one-way jam, and passes it the other way" {
  with_server(() => {
    stow("j")
    caught = fly("j", `"jams":{"left":{"leg":{"at":0.6,"toward":1}}},"lever":"down"`)
    expect field(caught, "state.truth.left.leg") == "0.6"

    raised = fly("j", `"lever":"up"`)
    expect lamps(raised) == "locked_up locked_up locked_up"
    expect warnings(raised) == "[]" and jammed(raised) is none

    dropped = fly("j", `"jams":{"left":{"leg":{"at":0.6,"toward":0}}},"gravity_drop":true`, 13_500)
    expect lamps(dropped) == "locked_down locked_down locked_down"
  })
}

test "a door that's jammed half open keeps its leg up, whatever its sensor says" {
  with_server(() => {
    stow("j")
    held = `{"door":0.5,"leg":0,"uplock":1,"downlock":0}`
    caught = fly("j", `"jams":{"nose":{"door":{"at":0.5}}},"lever":"down"`)
    expect field(caught, "state.truth.nose") == held
    expect lamps(caught) == "locked_up locked_down locked_down"
    expect field(fly("j", `"stuck":{"nose":{"door_open":true}}`), "state.truth.nose") == held
    expect field(fly("j", `"gravity_drop":true`), "state.truth.nose") == held
  })
}

test "a door doesn't close on a jammed leg that shows a false green" {
  with_server(() => {
    _ = send(takeoff("a"))
    _ = fly("a", `"jams":{"left":{"leg":{"at":0.6}}},"lever":"down"`)
    one_stuck = send(`{"rig":"a","stuck":{"left":{"downlock_a":true}}}`)
    expect lamps(one_stuck) == "locked_down disagree locked_down"
    expect warnings(one_stuck) == `["gear_unsafe","doors_open"]`

    both_stuck = fly("a", `"stuck":{"left":{"downlock_a":true,"downlock_b":true}}`)
    expect lamps(both_stuck) == "locked_down locked_down locked_down"
    expect warnings(both_stuck) == `["doors_open"]`
    expect field(both_stuck, "state.truth.left") == `{"door":1,"leg":0.6,"uplock":0,"downlock":0}`
  })
}

test "a leg whose downlock is jammed half way isn't locked, and doesn't collapse" {
  with_server(() => {
    stow("j")
    caught = fly("j", `"jams":{"right":{"downlock":{"at":0.5}}},"lever":"down"`)
    expect field(caught, "state.truth.right") == `{"door":1,"leg":1,"uplock":0,"downlock":0.5}`
    expect lamps(caught) == "locked_down locked_down unlocked"

    landed = fly("j", `"weight_on":["nose","left","right"],"airspeed":120`)
    expect field(landed, "state.truth") == field(caught, "state.truth")
    expect warnings(landed) == `["gear_unsafe","gear_not_down","doors_open"]`
  })
}

test "a stiff leg waits until the others leave it enough pressure, in frames of any length" {
  with_server(() => {
    stow("j")
    waiting = fly("j", stiff_leg, 10_000)
    expect field(waiting, "state.truth.left.leg") == "0.5" and jammed(waiting) == `{"left":["leg"]}`

    down = send(`{"rig":"j","run_ms":10000}`)
    expect lamps(down) == "locked_down locked_down locked_down" and jammed(down) is none

    stow("j")
    for _ in 1..1000 { _ = fly("j", stiff_leg, 20) }
    expect fly("j", stiff_leg, 20) == down
  })
}

test "a stiff leg stops the gravity drop with the reserve full, but not the hydraulics" {
  with_server(() => {
    stow("j")
    dropped = fly("j", stiff_leg + `,"gravity_drop":true`)
    expect field(dropped, "state.truth.left.leg") == "0.5"
    expect field(dropped, "state.hydraulics.psi") == "3000"

    driven = fly("j", `"gravity_drop":false`)
    expect lamps(driven) == "locked_down locked_down locked_down" and warnings(driven) == "[]"
  })
}

test "a jammed uplock takes no fluid, but keeps its bay's valve open" {
  with_server(() => {
    stow("j")
    caught = fly("j", `"jams":{"left":{"uplock":{}}},"lever":"down"`)
    expect field(caught, "state.truth.left.door") == "1"
    expect lamps(caught) == "locked_down locked_up locked_down"
    expect jammed(caught) == `{"left":["uplock"]}`
    expect field(fly("j", `"pump_failed":true`, 10_000), "state.hydraulics.reserve_ml") == "500"

    leaking = fly("j", `"pump_failed":false,"leaks":{"left":100}`, 10_000)
    expect field(leaking, "state.hydraulics.reservoir_ml") == "6500"
  })
}

test "a bad jam uses up no seq, and a good one can be retried" {
  with_server(() => {
    stow("j")
    for bad in [
      `{"leg":{"at":1.5}}`,
      `{"leg":{"toward":0.5}}`,
      `{"leg":{"psi":0}}`,
      `{"leg":{"psi":3001}}`,
      `{"wheel":{}}`,
    ] {
      expect named_in_refusal(`{"rig":"j","seq":1,"jams":{"left":` + bad + `}}`) == ("j", 1)
    }

    good = `{"rig":"j","seq":1,"jams":{"right":{"downlock":{},"leg":{"at":0.3},"door":{"at":0}}}}`
    reply = send(good)
    expect field(reply, "ok") == "true" and field(reply, "state.time_ms") == "20000"
    expect jammed(reply) == `{"right":["door","downlock"]}`
    again = send(good)
    expect remarks(again) == "repeat=true" and without_repeat(again) == reply
    expect field(send(`{"rig":"j","seq":1,"jams":{}}`), "error") == `"stale"`
  })
}

test "a jam's psi is refused with the range that's accepted" {
  opening = `{"rig":"k","jams":{"left":{"leg":{"psi":`
  with_server(() => {
    for psi in ["3001", "0", "-1"] {
      reply = json.parse(send(opening + psi + `}}}}`))
      expect reply.at("error").text() == "bad_request"
      expect reply.at("detail").text() == `"jams.left.leg.psi": must be 1 to 3000`
    }

    expect remarks(send(opening + `1}}}}`)) == "created=true"
    expect remarks(send(opening + `3000}}}}`)) == ""
  })
}
