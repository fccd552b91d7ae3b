// The socket, the process and its clock. The rest of the protocol is tried in scenes/.
import server/scenarios { checkpoint, kill, send_sigterm, start }
import ./scenes/helpers { field, lamps, remarks, send, takeoff, warnings }

with scenarios

const arguments: List<Text> = ["--port", "8090"]

// Plays a scene against the real main, on a simulated network and clock.
pub fn with_server(scene: fn()) { scenarios.run(main, settings: arguments, scene) }

pub fn restart() {
  kill()
  start(arguments)
}

// Makes the rigs "0", "1" and so on, each with the number 1. Tests of a full lab call `reply_to`
// without a server, since that's quicker for so many rigs.
fn make_rigs(count: Int) {
  for i in 0..count { _ = reply_to("\{\"rig\":\"{i}\",\"seq\":1}") }
}

test "other protocols and the server's own replies get no answer" {
  with_server(() => {
    expect send([0, 1, 0, 0]) == ""
    expect send(send(`{"rig":"a"}`)) == ""
    expect send(send(`{}`)) == ""
    expect send(send(`{"rig":"a","seq":1,"flaps":1}`)) == ""
  })
}

test "a rig that's named ok isn't taken for a reply" {
  with_server(() => { expect field(send(`{"rig":"ok"}`), "ok") == "true" })
}

test "a datagram over 8,192 bytes gets no answer, and moves nothing" {
  with_server(() => {
    expect send(`{"rig":"a","run_ms":5}`.pad_end(8193)) == ""
    expect field(send(`{"rig":"a","run_ms":1}`.pad_start(8192)), "state.time_ms") == "1"
  })
}

test "callers that run one rig at once each get their own turn" {
  with_server(() => {
    replies = simulate(only: [], () => {
      tasks.map_index(3, i => send(`{"rig":"a","run_ms":1}`, caller: "caller-{i}"))
    })

    expect replies.map(reply => field(reply, "state.time_ms")).sorted() == ["1", "2", "3"]
  })
}

test "the server stops cleanly when it's told to" {
  with_server(() => {
    expect field(send(`{"rig":"a"}`), "ok") == "true"
    since = checkpoint()
    send_sigterm()
    expect since.exit_codes() == [0]
  })
}

test "a restart parks every rig, and forgets its numbers" {
  with_server(() => {
    parked = send(`{"rig":"a","seq":1}`)
    _ = send(takeoff("a", seq: 2, run_ms: 5000))
    restart()
    expect send(`{"rig":"a","seq":1}`) == parked
  })
}

test "a rig that was lost shows three greens, and says that it was created" {
  with_server(() => {
    _ = send(takeoff("a"))
    expect field(send(`{"rig":"a","pump_failed":true,"run_ms":20}`), "state.time_ms") == "20020"
    restart()

    reply = send(`{"rig":"a","run_ms":20}`)
    expect remarks(reply) == "created=true" and field(reply, "state.time_ms") == "20"
    expect lamps(reply) == "locked_down locked_down locked_down"
    expect warnings(reply) == "[]"
  })
}

test "a rig that was lost before it ran doesn't pass for the one that was set up" {
  is_lost = each(false, true)
  with_server(() => {
    set_up = send(`{"rig":"f","seq":1,"jams":{"left":{"leg":{"at":0.6,"toward":1}}}}`)
    if is_lost { restart() }

    up = send(takeoff("f", seq: 2))
    down = send(`{"rig":"f","seq":3,"lever":"down","run_ms":20000}`)
    expect field(down, "state.time_ms") == "40000"
    if is_lost {
      expect remarks(up) == "created=true" and lamps(down) == "locked_down locked_down locked_down"
    } else {
      expect remarks(up) == "" and field(down, "state.truth.left.leg") == "0.6"
    }

    expect remarks(set_up) == "created=true" and remarks(down) == ""
  })
}

test "a bad request takes no room, and isn't told that the lab is full" with Shared = lab.new() {
  make_rigs(9999)
  bad = `{"rig":"bad","seq":1,"run_ms":-1}`
  refusal = reply_to(bad)
  expect refusal.starts_with(`{"ok":false,"rig":"bad","seq":1,"error":"bad_request","detail":`)
  expect field(reply_to(`{"rig":"last"}`), "ok") == "true"
  expect field(reply_to(`{"rig":"bad"}`), "error") == `"full"`
  expect reply_to(bad) == refusal
}

test "a rig is idle by the server's clock, and not by its own" with Shared = lab.new() {
  make_rigs(10_000)
  _ = tasks.sleep(59m)
  expect field(reply_to(`{"rig":"new","run_ms":60000}`), "error") == `"full"`
  _ = tasks.sleep(1m)
  expect field(reply_to(`{"rig":"new"}`), "ok") == "true"
}

test "a rig that was dropped says created when it comes back" with Shared = lab.new() {
  make_rigs(10_000)
  _ = tasks.sleep(1h)
  expect remarks(reply_to(`{"rig":"0"}`)) == ""
  expect remarks(reply_to(`{"rig":"new","copy_from":"1"}`)) == "created=true"
  expect remarks(reply_to(`{"rig":"0"}`)) == ""
  for request in [`{"rig":"1"}`, `{"rig":"2","seq":1}`, `{"rig":"3","seq":5}`] {
    expect remarks(reply_to(request)) == "created=true"
  }
}

test "a repeat counts as use, and a refusal doesn't" with Shared = lab.new() {
  make_rigs(10_000)
  _ = tasks.sleep(59m)
  expect remarks(reply_to(`{"rig":"0","seq":1}`)) == "created=true repeat=true"
  expect field(reply_to(`{"rig":"1","seq":0}`), "error") == `"stale"`

  _ = tasks.sleep(1m)
  expect remarks(reply_to(`{"rig":"new"}`)) == "created=true"
  expect remarks(reply_to(`{"rig":"0"}`)) == ""
  expect remarks(reply_to(`{"rig":"1"}`)) == "created=true"
}
