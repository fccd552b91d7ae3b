test "a full lab makes room only by dropping abandoned rigs" {
  start = Clock.monotonic()
  var lab = Lab {}
  for i in 0..max_rigs { _ = lab.handle(Request { rig: "rig-{i}", run_ms: 1 }, start) }

  expect lab.handle(Request { rig: "new" }, start + 59m) fails :full
  expect lab.handle(Request { rig: "rig-0" }, start + 59m).time_ms == 1

  expect lab.handle(Request { rig: "new" }, start + 1h).time_ms == 0
  expect lab.handle(Request { rig: "rig-0" }, start + 1h).time_ms == 1
  expect lab.handle(Request { rig: "rig-1" }, start + 1h).time_ms == 0
}

test "one idle rig is enough to make room, and its numbers go with it" {
  start = Clock.monotonic()
  var lab = Lab {}
  _ = lab.handle(Request { rig: "idle", seq: 9 }, start)
  for i in 1..max_rigs { _ = lab.handle(Request { rig: "rig-{i}" }, start + 1m) }

  expect lab.handle(Request { rig: "new" }, start + 1h) == Rig()
  expect lab.handle(Request { rig: "idle", seq: 1 }, start + 1h) fails :full
  expect lab.handle(Request { rig: "idle", seq: 1 }, start + 2h) == Rig()
}

test "an idle rig is kept for as long as there's room" {
  start = Clock.monotonic()
  var lab = Lab {}
  _ = lab.handle(Request { rig: "idle", run_ms: 1 }, start)
  _ = lab.handle(Request { rig: "new" }, start + 24h)
  expect lab.handle(Request { rig: "idle" }, start + 24h).time_ms == 1
}

test "a stale request's settings are ignored, and a repeat doesn't undo a later setting" {
  now = Clock.monotonic()
  var lab = Lab {}
  takeoff = Request { rig: "a", seq: 2, weight_on: [], airspeed: 160.0, lever: :up }
  _ = lab.handle(takeoff, now)
  landed = lab.handle(Request { rig: "a", weight_on: [:left] }, now)

  expect lab.handle(Request { ..takeoff, seq: 1, reset: true }, now) fails :stale(2)
  expect lab.handle(takeoff, now) == landed
}
