// Tries the built server on a real socket, at the largest sizes that it allows.
import exec
import net
import settings
import tasks

fn expect_reply(socket: net.Socket, request: Str, wanted: Str) {
  if Udp.write(socket, request) is not :sent { panic("couldn't send a request") }
  var reply = List<u8>()
  received = tasks.limit_waits(10s, () => Udp.receive(socket, edit reply, 65_535))
  if received is not :ok(_, _) { panic("no reply to {request}") }
  if not reply.contains(wanted) { panic("{request} got {reply.utf8_lossy()}") }
}

fn fill_the_lab(socket: net.Socket) {
  for i in 1..10_000 {
    expect_reply(socket, "\{\"rig\":\"{i.zero_pad(64)}\"}", `"created":true`)
  }

  expect_reply(socket, `{"rig":"one too many"}`, `"error":"full"`)
}

// Hands the aircraft with every part jammed along all the longest names, and then runs the last.
fn copy_through_the_lab(socket: net.Socket) {
  var original = "a"
  for i in 1..10_000 {
    name = i.zero_pad(64)
    expect_reply(socket, "\{\"rig\":\"{name}\",\"copy_from\":\"{original}\"}", `"jammed":`)
    original = name
  }

  longest_run = "\{\"rig\":\"a\",\"copy_from\":\"{original}\",\"run_ms\":60000}"
  expect_reply(socket, longest_run.pad_end(8192), `"time_ms":180000`)
  expect_reply(socket, `{"rig":"one too many","copy_from":"a"}`, `"error":"full"`)
  expect_reply(socket, `{"rig":"one too many","copy_from":"b"}`, `"error":"unknown_rig"`)
}

fn skip_the_most_numbers(socket: net.Socket) {
  expect_reply(socket, `{"rig":"a","seq":0}`, `"seq":0,"state":`)
  last = `{"rig":"a","seq":9223372036854775807,"run_ms":60000}`.pad_end(8192)
  expect_reply(socket, last, `807,"skipped":9223372036854775806,"state":`)
  expect_reply(socket, last, `807,"repeat":true,"skipped":9223372036854775806,"state":`)
}

// The deepest and the widest objects that fit in a datagram, and the one with the most NaNs, still
// get their rig and seq back.
fn send_largest_bad_requests(socket: net.Socket) {
  deepest = `"flaps":` + "[".repeat(4082) + "]".repeat(4082) + ","
  widest = `"":0,`.repeat(1634)
  most_nans = `"weight_on":[` + "NaN,".repeat(2038) + "NaN],"
  for fields in [deepest, widest, most_nans] {
    request = (`{` + fields + `"rig":"a","seq":1}`).pad_end(8192)
    expect_reply(socket, request, `"rig":"a","seq":1,"error":"bad_request"`)
  }
}

// All twelve parts are stiff, so each is at its jam for the whole of the longest run.
fn jam_every_part(socket: net.Socket) {
  in_bay = `{"door":{"psi":1},"leg":{"psi":1},"uplock":{"psi":1},"downlock":{"psi":1}}`
  jams = "\{\"nose\":{in_bay},\"left\":{in_bay},\"right\":{in_bay}}"
  takeoff = `{"rig":"a","reset":true,"weight_on":[],"airspeed":160,"lever":"up","run_ms":60000`
  expect_reply(
    socket,
    (takeoff + `,"jams":` + jams + `}`).pad_end(8192),
    `"lamps":{"nose":"locked_up","left":"locked_up","right":"locked_up"}`,
  )

  parts = `["door","leg","uplock","downlock"]`
  expect_reply(
    socket,
    `{"rig":"a","gravity_drop":true,"run_ms":60000}`,
    `"right":{"door":0,"leg":0,"uplock":1,"downlock":0}},`
      + "\"jammed\":\{\"nose\":{parts},\"left\":{parts},\"right\":{parts}}",
  )
}

fn main() {
  program = Env.get("PROGRAM") else panic("PROGRAM isn't set")
  port = settings.port("PORT") else panic("PORT isn't set")
  command = exec.any_program(program, ["--port", "{port}"])
  :started(server) = exec.start(command, exec.Start { output: :pipe, error: :inherit })
    else panic("the server didn't start")
  if Exec.stream(server, :output)?.next() is none { panic("the server didn't start") }
  :ok(socket) = Udp.connect("127.0.0.1", port) else panic("couldn't open a socket")

  expect_reply(socket, `{"rig":"a","run_ms":60000}`.pad_end(8192), `"time_ms":60000`)
  expect_reply(
    socket,
    `{"rig":"a","weight_on":[],"airspeed":160,"lever":"up","run_ms":60000}`,
    `"lamps":{"nose":"locked_up","left":"locked_up","right":"locked_up"}`,
  )
  expect_reply(
    socket,
    `{"rig":"a","leaks":{"supply":500000},"gravity_drop":true,"run_ms":60000}`,
    `"lamps":{"nose":"locked_down","left":"locked_down","right":"locked_down"}`,
  )
  jam_every_part(socket)
  send_largest_bad_requests(socket)
  fill_the_lab(socket)
  copy_through_the_lab(socket)
  skip_the_most_numbers(socket)

  if exec.stop(server, :term, 10s) is not :exited(0) { panic("the server didn't stop cleanly") }
}
