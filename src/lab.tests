test "a full lab makes room only by dropping abandoned rigs" {
  start = Clock.monotonic()
  var lab = Lab {}
  for i in 0..max_rigs { _ = lab.handle(Request { rig: "rig-{i}", run_ms: 1 }, start) }

  expect lab.handle(Request { rig: "new" }, start + 59m) fails :full
  expect lab.handle(Request { rig: "rig-0" }, start + 59m).time_ms == 1

  expect lab.handle(Request { rig: "new" }, start + 1h).time_ms == 0
  expect lab.handle(Request { rig: "rig-0" }, start + 1h).time_ms == 1
  expect lab.handle(Request { rig: "rig-1" }, start + 1h).time_ms == 0
}
