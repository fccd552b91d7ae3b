// A request that can't be read changes nothing, and its refusal says which request it was.
import server/scenarios
import ../main { with_server }
import ./helpers { field, named_in_refusal, remarks, send, takeoff }

with scenarios

test "a bad request is refused whole" {
  bad = each(
    `{"rig":"a","run_ms":5`,
    `{"run_ms":5}`,
    `{"rig":"","run_ms":5}`,
    "\{\"rig\":\"{"a".repeat(65)}\"}",
    `{"rig":"a","run_ms":-1}`,
    `{"rig":"a","run_ms":60001}`,
    `{"rig":"a","run_ms":5,"flaps":1}`,
    `{"rig":"a","run_ms":5,"seq":-1}`,
    `{"rig":"a","run_ms":5,"leaks":{"supply":-1}}`,
    `{"rig":"a","run_ms":5,"leaks":{"nose":500001}}`,
    `{"rig":"a","run_ms":5,"lever":"sideways"}`,
    `{"rig":"a","run_ms":5,"airspeed":-1}`,
    `{"rig":"a","run_ms":5,"airspeed":1e999}`,
    `{"rig":"a","run_ms":5,"weight_on":["tail"]}`,
    `{"rig":"a","run_ms":5,"weight_on":["left"],"weight_on":[]}`,
    `{"rig":"a","run_ms":5,"stuck":{"tail":{"uplock":true}}}`,
    `{"rig":"a","run_ms":5,"stuck":{"left":{"downlock_c":true}}}`,
  )
  with_server(() => {
    expect field(send(bad), "error") == `"bad_request"`
    expect field(send(`{"rig":"a"}`), "state.time_ms") == "0"
  })
}

test "a bad request's detail names the field that's at fault" {
  (bad, path) = each(
    (`{"rig":"a","flaps":1}`, "flaps"),
    (`{"rig":"a","stuck":{"left":{"squat":true}}}`, "stuck.left.squat"),
    (`{"rig":"\ud800"}`, "rig"),
    (`{"rig":"a","leaks":{"nose":500001}}`, "leaks.nose"),
  )
  with_server(() => { expect field(send(bad), "detail").contains(path) })
}

test "a bad request's reply names its rig and seq, and uses up neither" {
  with_server(() => {
    expect field(send(takeoff("a", seq: 1, run_ms: 1000)), "state.time_ms") == "1000"

    backward = `{"rig":"a","seq":2,"airspeed":-0.2,"run_ms":20}`
    expect named_in_refusal(backward) == ("a", 2)
    expect field(send(backward), "detail").contains("airspeed")
    expect field(send(`{"rig":"a","seq":2,"airspeed":160,"run_ms":20}`), "state.time_ms") == "1020"

    expect named_in_refusal(`{"flaps":1,"seq":9,"rig":"a"}`) == ("a", 9)
    expect named_in_refusal(`{"rig":"a","seq":1,"run_ms":60001}`) == ("a", 1)  // It isn't stale.

    for rest in [`"seq":-1}`, `"seq":"4"}`, `"seq":5.0}`, `"lever":"sideways"}`] {
      expect named_in_refusal(`{"rig":"a",` + rest) == ("a", none)
    }

    expect named_in_refusal(`{"seq":4}`) == (none, 4)
    expect named_in_refusal(`{"rig":"","seq":4}`) == (none, 4)
    expect named_in_refusal(`{"rig":7,"seq":4}`) == (none, 4)
    expect named_in_refusal("\{\"rig\":\"{"a".repeat(65)}\",\"seq\":4}") == (none, 4)

    expect named_in_refusal(`{"rig":"a","seq":5,"lever":`) == (none, none)
    expect named_in_refusal(`{"stuck":{"rig":"a","seq":5}}`) == (none, none)

    expect named_in_refusal(`{"rig":"b","seq":7,"run_ms":16.67}`) == ("b", 7)
    expect field(send(`{"rig":"b","seq":0}`), "state.time_ms") == "0"
    expect field(send(`{"rig":"a","seq":3}`), "state.time_ms") == "1020"
  })
}

test "a rig or seq that appears twice is left out of the reply, and the other stays" {
  with_server(() => {
    expect named_in_refusal(`{"rig":"a","seq":1,"rig":"b"}`) == (none, 1)
    expect named_in_refusal(`{"rig":"a","seq":1,"r\u0069g":"b"}`) == (none, 1)
    expect named_in_refusal(`{"rig":"a","seq":1,"seq":1}`) == ("a", none)
    expect named_in_refusal(`{"rig":"a","seq":null,"seq":1}`) == ("a", none)
    expect named_in_refusal(`{"rig":"a","seq":1,"run_ms":1,"run_ms":2}`) == ("a", 1)
  })
}

test "a bare NaN or Infinity is refused like any other bad value" {
  with_server(() => {
    for bad in [
      `{"rig":"n","seq":1,"airspeed":NaN,"run_ms":20}`,
      `{"airspeed": -Infinity, "rig": "n", "seq": 1}`,
      `{"rig":"n","seq":1,"jams":{"left":{"leg":{"at":Infinity}}}}`,
    ] {
      expect named_in_refusal(bad) == ("n", 1)
      detail = field(send(bad), "detail")
      expect not detail.contains("null") and not detail.contains("string")
    }

    expect named_in_refusal(`{"rig":"n","seq":NaN}`) == ("n", none)
    expect named_in_refusal(`{"rig":NaN,"seq":1}`) == (none, 1)
    expect named_in_refusal(`{"rig":"a\":NaN","seq":1,"airspeed":NaN}`) == (`a":NaN`, 1)
    for ending in [`,"airspeed":nan}`, `NaN}`, `,"airspeed":NaN`] {
      expect named_in_refusal(`{"rig":"n","seq":1` + ending) == (none, none)
    }

    for good in [`{"rig":"n","seq":1}`, `{"rig":"NaN"}`] {
      reply = send(good)
      expect remarks(reply) == "created=true" and field(reply, "state.time_ms") == "0"
    }
  })
}
