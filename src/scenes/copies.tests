// Trying several things from one moment, with `copy_from`.
import tasks
import server/scenarios
import ../main { with_server }
import ./helpers { field, jammed, lamps, named_in_refusal, send, state, takeoff, warnings }

with scenarios

// Leaves rig "a" leaking in mid-extension, with a jam ahead of its left leg, and returns its state.
fn reach_bad_moment() -> Text {
  _ = send(takeoff("a"))
  state(
    send(
      `{"rig":"a","seq":40,"lever":"down","jams":{"left":{"leg":{"at":0.6}}},`
        + `"leaks":{"supply":10},"run_ms":5000}`
    )
  )
}

test "a copy has its original's state, under its own name" {
  with_server(() => {
    moment = reach_bad_moment()
    expect field(moment, "time_ms") == "25000" and field(moment, "hydraulics.psi") == "1651"
    expect field(moment, "truth.left.leg") == "0.237855"
    expect send(`{"rig":"b","copy_from":"a"}`)
      == `{"ok":true,"rig":"b","created":true,"state":` + moment + `}`
  })
}

test "a copy runs as its original would, and leaves it where it was" {
  with_server(() => {
    moment = reach_bad_moment()
    tried = send(`{"rig":"b","copy_from":"a","run_ms":20000}`)
    expect field(tried, "state.time_ms") == "45000"
    expect field(tried, "state.truth.left.leg") == "0.6" and jammed(tried) == `{"left":["leg"]}`
    expect field(tried, "state.hydraulics.reservoir_ml") == "7285.48"

    expect state(send(`{"rig":"a"}`)) == moment
    expect state(send(`{"rig":"a","run_ms":20000}`)) == state(tried)
  })
}

test "a copy takes its request's settings, outlasts its original's reset and can be copied" {
  with_server(() => {
    _ = reach_bad_moment()
    dropped = send(`{"rig":"b","copy_from":"a","jams":{},"gravity_drop":true,"run_ms":13500}`)
    expect field(dropped, "state.time_ms") == "38500"
    expect lamps(dropped) == "locked_down locked_down locked_down"
    expect warnings(dropped) == `["doors_open"]`
    expect field(dropped, "state.hydraulics.reservoir_ml") == "7325.975"

    _ = send(`{"rig":"a","reset":true}`)
    expect state(send(`{"rig":"b"}`)) == state(dropped)
    expect state(send(`{"rig":"c","copy_from":"b"}`)) == state(dropped)
  })
}

test "a copy leaves nothing of the aircraft that it replaces" {
  with_server(() => {
    _ = reach_bad_moment()
    fresh = state(send(`{"rig":"new","copy_from":"a","run_ms":20000}`))
    _ = send(`{"rig":"b","pump_failed":true,"stuck":{"nose":{"downlock_a":false}},"run_ms":60000}`)
    expect send(`{"rig":"b","copy_from":"a","run_ms":20000}`)
      == `{"ok":true,"rig":"b","state":` + fresh + `}`
  })
}

test "the original's seq stays with the original" {
  with_server(() => {
    _ = reach_bad_moment()
    _ = send(`{"rig":"b","copy_from":"a"}`)
    first = state(send(`{"rig":"b","seq":1,"run_ms":1000}`))
    expect field(first, "time_ms") == "26000" and field(first, "truth.left.leg") == "0.337998"

    late = send(`{"rig":"a","seq":1}`)
    expect field(late, "error") == `"stale"` and field(late, "last_seq") == "40"
  })
}

test "a late or doubled request from the last try doesn't move the next" {
  with_server(() => {
    moment = reach_bad_moment()
    first = `{"rig":"b","seq":1,"copy_from":"a","run_ms":1000}`
    delayed = `{"rig":"b","seq":2,"gravity_drop":true,"run_ms":1000}`
    last = `{"rig":"b","seq":3,"run_ms":1000}`
    _ = send(first)
    _ = send(last)
    expect state(send(`{"rig":"b","copy_from":"a"}`)) == moment

    for late in [first, delayed] {
      reply = send(late)
      expect field(reply, "error") == `"stale"` and field(reply, "last_seq") == "3"
    }

    expect state(send(last)) == moment
    expect field(send(`{"rig":"b","seq":4,"run_ms":1000}`), "state.time_ms") == "26000"
  })
}

test "a copy of an unknown rig is refused, and makes no rig, moves none and uses up no seq" {
  with_server(() => {
    moment = reach_bad_moment()
    for (request, named) in [
      (`{"rig":"b","seq":1,"copy_from":"x"}`, `"rig":"b","seq":1`),
      (`{"rig":"c","copy_from":"b"}`, `"rig":"c"`),
      (`{"rig":"a","copy_from":"x"}`, `"rig":"a"`),
      (`{"rig":"a","seq":41,"copy_from":"x","run_ms":20}`, `"rig":"a","seq":41`),
    ] {
      expect send(request).starts_with(`{"ok":false,` + named + `,"error":"unknown_rig","detail":"`)
    }

    expect state(send(`{"rig":"a"}`)) == moment
    expect state(send(`{"rig":"a","seq":41}`)) == moment
  })
}

test "copy_from has to name another rig, without a reset, and a null counts as left out" {
  with_server(() => {
    moment = reach_bad_moment()
    for bad in [`""`, `7`, "\"{"a".repeat(65)}\"", `"b"`, `"\u0062"`, `"a","reset":true`] {
      request = `{"rig":"b","seq":1,"copy_from":` + bad + `}`
      expect named_in_refusal(request) == ("b", 1)
      expect field(send(request), "detail").contains("copy_from")
    }

    parked = state(send(`{"rig":"b","copy_from":null}`))
    expect parked == state(send(`{"rig":"new"}`)) and field(parked, "time_ms") == "0"
    expect state(send(`{"rig":"b","copy_from":"a","reset":false}`)) == moment
    expect state(send(`{"rig":"b","copy_from":null,"reset":true}`)) == parked
  })
}

test "callers that copy each other's rigs at once each get their own turn" {
  requests = [`{"rig":"a","copy_from":"b","run_ms":1}`, `{"rig":"b","copy_from":"a","run_ms":2}`]
  with_server(() => {
    _ = send(`{"rig":"a","run_ms":10}`)
    _ = send(`{"rig":"b","run_ms":20}`)
    replies = simulate(only: [], () => {
      tasks.map_index(2, i => send(requests[i], caller: "caller-{i}"))
    })

    clocks = replies.map(reply => field(reply, "state.time_ms"))
    expect clocks == ["21", "23"] or clocks == ["13", "12"]
  })
}
