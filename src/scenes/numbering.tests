// Requests that come twice, late or after a gap, and what `created`, `repeat` and `skipped` say.
import tasks
import server/scenarios
import ../main { with_server }
import ./helpers { field, lamps, remarks, send, takeoff, without_repeat }

with scenarios

test "a numbered request runs once, however often it arrives" {
  with_server(() => {
    replies = simulate(only: [], () => {
      tasks.map_index(3, i => send(`{"rig":"a","seq":0,"run_ms":20}`, caller: "caller-{i}"))
    })

    expect replies.map(reply => remarks(reply)).sorted()
      == ["created=true", "created=true repeat=true", "created=true repeat=true"]
    expect replies.all(reply => without_repeat(reply) == without_repeat(replies[0]))
    expect field(replies[0], "seq") == "0" and field(replies[0], "state.time_ms") == "20"
  })
}

test "a late request is refused, and so is a different one with the same number" {
  late = each(`{"rig":"a","seq":6,"run_ms":1}`, `{"rig":"a","seq":7,"run_ms":1}`)
  with_server(() => {
    _ = send(`{"rig":"a","seq":7,"run_ms":20}`)
    _ = send(`{"rig":"a","pump_failed":true}`, caller: "instructor")
    reply = send(late)
    expect field(reply, "error") == `"stale"` and field(reply, "last_seq") == "7"
    expect field(reply, "ok") == "false"
    expect field(reply, "rig") == `"a"` and field(reply, "seq") == field(late, "seq")
    expect field(send(`{"rig":"a","seq":9,"run_ms":20}`), "state.time_ms") == "40"
  })
}

test "a reset gives a parked aircraft with no faults, but old requests stay stale" {
  with_server(() => {
    first = takeoff("a", seq: 1, run_ms: 5000)
    _ = send(first)
    _ = send(`{"rig":"a","leaks":{"supply":300},"run_ms":1000}`)
    expect field(send(`{"rig":"a","seq":2,"reset":true}`), "state")
      == field(send(`{"rig":"b"}`), "state")
    expect field(send(first), "error") == `"stale"`
    expect field(send(`{"rig":"a","reset":true,"run_ms":3}`), "state.time_ms") == "3"
  })
}

test "a look, a copy or a reset says created only under a new name" {
  with_server(() => {
    copying = `{"rig":"b","copy_from":"a"}`
    expect field(send(copying), "error") == `"unknown_rig"`
    for request in [`{"rig":"a"}`, copying] {
      expect remarks(send(request)) == "created=true"
      expect remarks(send(request)) == ""
    }

    expect remarks(send(`{"rig":"b","reset":true}`)) == ""
    expect remarks(send(`{"rig":"c","reset":true}`)) == "created=true"
  })
}

test "a second try that's taken for a retry says that it didn't run" {
  copying = `{"rig":"t","copy_from":"a"}`
  dropping = `{"rig":"t","seq":1,"gravity_drop":true,"run_ms":15000}`
  with_server(() => {
    _ = send(takeoff("a"))
    expect remarks(send(copying)) == "created=true"
    first = send(dropping)
    expect remarks(first) == "" and field(first, "state.time_ms") == "35000"
    expect lamps(first) == "locked_down locked_down locked_down"

    expect remarks(send(copying)) == ""
    second = send(dropping)
    expect remarks(second) == "repeat=true" and field(second, "state.time_ms") == "20000"
    expect lamps(second) == "locked_up locked_up locked_up"
  })
}

test "a repeat still says created after an unnumbered request" {
  copying = `{"rig":"u","seq":1,"copy_from":"a"}`
  with_server(() => {
    _ = send(takeoff("a"))
    expect remarks(send(copying)) == "created=true"
    expect remarks(send(`{"rig":"u","gravity_drop":true,"run_ms":15000}`)) == ""
    again = send(copying)
    expect remarks(again) == "created=true repeat=true" and field(again, "state.time_ms") == "35000"
  })
}

test "a request that follows a lost one says so, and so does its repeat" {
  raising = `{"rig":"g","seq":3,"lever":"up","run_ms":20000}`
  with_server(() => {
    expect remarks(send(`{"rig":"g","seq":1,"weight_on":[],"airspeed":120}`)) == "created=true"
    first = send(raising)
    expect remarks(first) == "skipped=1" and lamps(first) == "locked_up locked_up locked_up"
    again = send(raising)
    expect remarks(again) == "repeat=true skipped=1" and field(again, "state.time_ms") == "20000"

    late = send(`{"rig":"g","seq":2,"weight_on":["left"]}`)
    expect field(late, "error") == `"stale"` and field(late, "last_seq") == "3"
    expect remarks(send(`{"rig":"g"}`)) == ""
    expect remarks(send(`{"rig":"g","seq":4}`)) == ""
  })
}

test "skipped counts from a rig's own last seq, through refusals and resets" {
  with_server(() => {
    expect remarks(send(`{"rig":"h"}`)) == "created=true"
    expect remarks(send(`{"rig":"h","seq":7}`)) == ""
    expect field(send(`{"rig":"h","seq":8,"copy_from":"x"}`), "error") == `"unknown_rig"`
    expect remarks(send(`{"rig":"h","seq":10,"reset":true}`)) == "skipped=2"

    expect remarks(send(`{"rig":"i","seq":0,"copy_from":"h"}`)) == "created=true"
    expect remarks(send(`{"rig":"i","seq":9223372036854775807}`)) == "skipped=9223372036854775806"
  })
}

test "a repeat has to read the same, and not just have the same effect" {
  with_server(() => {
    expect remarks(send(`{"rig":"a","seq":1,"airspeed":160,"run_ms":20}`)) == "created=true"
    respelled = send(
      `{ "run_ms": 20, "airspeed": 1.6e2, "lever": null, "reset": false, `
        + `"seq": 1, "rig": "\u0061" }`
    )
    expect remarks(respelled) == "created=true repeat=true"
    expect field(respelled, "state.time_ms") == "20"

    same_effect = send(`{"rig":"a","seq":1,"airspeed":160,"lever":"down","run_ms":20}`)
    expect field(same_effect, "error") == `"stale"` and field(same_effect, "last_seq") == "1"
  })
}

test "a copy's skipped is repeated after a reset, until the next number" {
  copying = `{"rig":"b","seq":5,"copy_from":"a","run_ms":1}`
  with_server(() => {
    _ = send(`{"rig":"a","seq":40,"run_ms":100}`)
    _ = send(`{"rig":"b","seq":2}`)
    first = send(copying)
    expect remarks(first) == "skipped=2" and field(first, "state.time_ms") == "101"

    _ = send(`{"rig":"b","reset":true}`)
    again = send(copying)
    expect remarks(again) == "repeat=true skipped=2" and field(again, "state.time_ms") == "0"

    expect remarks(send(`{"rig":"b","seq":6}`)) == ""
    expect remarks(send(`{"rig":"b","seq":6}`)) == "repeat=true"
  })
}
