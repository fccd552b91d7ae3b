import ./bay { Bay }
import ./fixtures { jam_on, leak_in, retracting }
import ./jams { BayJams, Jam }
import ./protocol { parse }

// A generated flight, made of any requests that a caller could send.
fn after(requests: [Request]) -> Rig {
  var rig = retracting()
  for request in requests { request.apply_to(edit rig) }
  rig
}

test "a request with no settings leaves every one as it was" {
  var rig = Rig()
  parse(`{"rig":"a","lever":"up","gravity_drop":true,"airspeed":90,"weight_on":["left"]}`)
    .apply_to(edit rig)
  parse(`{"rig":"a","stuck":{"nose":{"uplock":true}},"leaks":{"right":5},"pump_failed":true}`)
    .apply_to(edit rig)
  parse(`{"rig":"a","jams":{"left":{"uplock":{"at":0.25,"toward":1,"psi":9}}}}`).apply_to(edit rig)
  parse(`{"rig":"a","run_ms":10}`).apply_to(edit rig)

  weight_on = PerLeg { nose: false, left: true, right: false }
  expect rig.flight == Flight { lever: :up, gravity_drop: true, airspeed: 90.0, weight_on }
  expect rig.stuck == PerLeg { nose: Stuck { uplock: true }, left: Stuck {}, right: Stuck {} }
  expect rig.jams == jam_on(:left, :uplock, Jam { at: 250_000, toward: 1, psi: 9 })
  expect rig.leaks == leak_in(:right, 5) and rig.pump_failed
}

test "the length of a caller's frames makes no difference" (requests: [Request; 2], frame_ms: u8) {
  var whole = after(requests), framed = copy whole
  whole.run(Int(frame_ms) * 20)
  for _ in 0..20 { framed.run(frame_ms) }
  expect framed == whole
}

test "once its faults are mended, a rig with fluid left can land" (requests: [Request; 4]) {
  var rig = after(requests)
  parse(`{"rig":"a","stuck":{},"jams":{},"leaks":{},"pump_failed":false,"gravity_drop":false}`)
    .apply_to(edit rig)
  parse(`{"rig":"a","lever":"down","airspeed":150,"run_ms":30000}`).apply_to(edit rig)
  if rig.hydraulics.reservoir > 0 { expect rig.bays == per_leg(_ => Bay.parked()) }
}

test "jams are replaced whole without moving anything, and a reset clears them" {
  (change, jams) = each(
    (`{"nose":{"door":{}}}`, jam_on(:nose, :door, Jam {})),
    (`{"left":{"leg":{"psi":1}}}`, jam_on(:left, :leg, Jam { psi: 1 })),
    (`null`, jam_on(:left, :leg, Jam { toward: 0 })),
    (`{}`, per_leg(_ => BayJams {})),
  )
  var rig = retracting()
  parse(`{"rig":"a","jams":{"left":{"leg":{"toward":0}}}}`).apply_to(edit rig)
  parse(`{"rig":"a","jams":` + change + `}`).apply_to(edit rig)
  expect rig.jams == jams and rig.bays == retracting().bays

  parse(`{"rig":"a","reset":true}`).apply_to(edit rig)
  expect rig == Rig()
}
