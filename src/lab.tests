import ./request { RigName }

// A full lab. Rig "old" was last used at `start`, with the number 9, and its clock is at 7 ms. The
// others, from "rig-1" on, were last used `others_after` that, and their clocks are at 1 ms.
fn full_lab(start: MonotonicTime, others_after: Duration = 1m) -> Lab {
  var lab = Lab {}
  _ = lab.handle(Request { rig: "old", seq: 9, run_ms: 7 }, start)
  for i in 1..max_rigs {
    _ = lab.handle(Request { rig: "rig-{i}", run_ms: 1 }, start + others_after)
  }

  lab
}

// Sends what a generated request asks of its aircraft to the rig with this name.
fn Lab.fly(edit self, name: RigName, request: Request) -> Rig {
  @handle(Request { ..request, rig: name, seq: none, copy_from: none }, Clock.monotonic()).rig
}

test "a full lab makes room only by dropping abandoned rigs" {
  start = Clock.monotonic()
  var lab = full_lab(start, others_after: 0s)

  expect lab.handle(Request { rig: "new" }, start + 59m) fails :full
  expect lab.handle(Request { rig: "old" }, start + 59m).rig.time_ms == 7

  expect lab.handle(Request { rig: "new" }, start + 1h).rig.time_ms == 0
  expect lab.handle(Request { rig: "old" }, start + 1h).rig.time_ms == 7
  expect lab.handle(Request { rig: "rig-1" }, start + 1h).rig.time_ms == 0
}

test "one idle rig is enough to make room, and its numbers go with it" {
  start = Clock.monotonic()
  var lab = full_lab(start)
  expect lab.handle(Request { rig: "new" }, start + 1h).rig == Rig()
  expect lab.handle(Request { rig: "old", seq: 1 }, start + 1h) fails :full
  expect lab.handle(Request { rig: "old", seq: 1 }, start + 2h).rig == Rig()
}

test "an idle rig is kept for as long as there's room" {
  start = Clock.monotonic()
  var lab = Lab {}
  _ = lab.handle(Request { rig: "idle", run_ms: 1 }, start)
  _ = lab.handle(Request { rig: "new" }, start + 24h)
  expect lab.handle(Request { rig: "idle" }, start + 24h).rig.time_ms == 1
}

test "a stale request's settings are ignored, and a repeat doesn't undo a later setting" {
  now = Clock.monotonic()
  var lab = Lab {}
  takeoff = Request { rig: "a", seq: 2, weight_on: [], airspeed: 160.0, lever: :up }
  _ = lab.handle(takeoff, now)
  landed = lab.handle(Request { rig: "a", weight_on: [:left] }, now).rig

  expect lab.handle(Request { ..takeoff, seq: 1, reset: true }, now) fails :stale(2)
  expect lab.handle(takeoff, now).rig == landed
}

test "a new copy needs room, may take its idle original's, and can then be retried" {
  start = Clock.monotonic()
  var lab = full_lab(start)
  copying = Request { rig: "new", seq: 2, copy_from: "old", run_ms: 1 }
  expect lab.handle(copying, start + 59m) fails :full

  // A name that's in use needs no room, and being copied doesn't keep a rig from going idle.
  expect lab.handle(Request { rig: "rig-1", copy_from: "old" }, start + 59m).rig.time_ms == 7
  expect lab.handle(copying, start + 1h).rig.time_ms == 8
  expect lab.handle(Request { rig: "rig-1", copy_from: "old" }, start + 1h) fails :unknown_rig

  expect lab.handle(copying, start + 1h).rig.time_ms == 8
  expect lab.handle(Request { ..copying, seq: 1 }, start + 1h) fails :stale(2)
}

test "an unknown original comes before a full lab, and no rig is dropped for it" {
  start = Clock.monotonic()
  var lab = full_lab(start)
  slip = Request { rig: "new", copy_from: "odl" }
  expect lab.handle(slip, start + 59m) fails :unknown_rig
  expect lab.handle(slip, start + 2h) fails :unknown_rig
  expect lab.benches.size() == max_rigs
}

test "a retried copy doesn't copy again" {
  now = Clock.monotonic()
  var lab = Lab {}
  copying = Request { rig: "b", seq: 1, copy_from: "a", run_ms: 1 }
  _ = lab.handle(Request { rig: "a", run_ms: 10 }, now)
  _ = lab.handle(copying, now)
  _ = lab.handle(Request { rig: "a", run_ms: 100 }, now)
  _ = lab.handle(Request { rig: "b", run_ms: 1000 }, now)
  expect lab.handle(copying, now).rig.time_ms == 1011
}

test "a copy and its original fly alike, and neither moves the other" (
  past: Request,
  replaced: Request,
  future: [Request; 2],
) {
  var lab = Lab {}
  var moment = lab.fly("a", past)
  _ = lab.fly("b", replaced)
  expect lab.handle(Request { rig: "b", copy_from: "a" }, Clock.monotonic()).rig == moment

  for request in future {
    tried = lab.fly("b", request)
    expect lab.benches.at("a").rig == moment
    moment = lab.fly("a", request)
    expect moment == tried and lab.benches.at("b").rig == tried
  }
}
