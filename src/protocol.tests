import ./bay { Bay }
import ./flights { retracting }

// A generated flight, made of any requests that a caller could send.
fn after(requests: [Request]) -> Rig {
  var rig = retracting()
  for request in requests { request.apply_to(edit rig) }
  rig
}

test "a request with no settings leaves every one as it was" {
  var rig = Rig()
  parse(`{"rig":"a","lever":"up","gravity_drop":true,"airspeed":90,"weight_on":["left"]}`)
    .apply_to(edit rig)
  parse(`{"rig":"a","stuck":{"nose":{"uplock":true}},"leaks":{"right":5},"pump_failed":true}`)
    .apply_to(edit rig)
  parse(`{"rig":"a","run_ms":10}`).apply_to(edit rig)

  weight_on = PerLeg { nose: false, left: true, right: false }
  expect rig.flight == Flight { lever: :up, gravity_drop: true, airspeed: 90.0, weight_on }
  expect rig.stuck == PerLeg { nose: Stuck { uplock: true }, left: Stuck {}, right: Stuck {} }
  expect rig.leaks == Leaks { right: 5 } and rig.pump_failed
}

test "the length of a caller's frames makes no difference" (requests: [Request; 2], frame_ms: u8) {
  var whole = after(requests), framed = copy whole
  whole.run(Int(frame_ms) * 20)
  for _ in 0..20 { framed.run(frame_ms) }
  expect framed == whole
}

test "once its faults are mended, a rig with fluid left can land" (requests: [Request; 4]) {
  var rig = after(requests)
  parse(`{"rig":"a","stuck":{},"leaks":{},"pump_failed":false,"gravity_drop":false}`)
    .apply_to(edit rig)
  parse(`{"rig":"a","lever":"down","airspeed":150,"run_ms":30000}`).apply_to(edit rig)
  if rig.hydraulics.reservoir > 0 { expect rig.bays == per_leg(_ => Bay.parked()) }
}

test "a damaged request is read, or refused in JSON" (request: Request, at: Size, byte: u8) {
  var datagram = json.encode(request).into_bytes()
  expect parse(datagram) == request
  datagram[at % datagram.size] = byte
  _ = parse(datagram) catch reason {
    expect json.parse(malformed(datagram, reason)).at("error").text() == "bad_request"
  }
}

test "a full lab's refusal says which request it answers" {
  reply = refused(Request { rig: "a", seq: 3 }, :full)
  expect reply.starts_with(`{"ok":false,"rig":"a","seq":3,"error":"full","detail":`)
}
