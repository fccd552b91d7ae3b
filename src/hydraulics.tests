// Runs the actuators together for ten seconds, and returns the first one's speed at the end.
fn settled_speed(actuators: [Actuator]) -> Travel {
  var hydraulics = Hydraulics.charged()
  for _ in 0..10_000 {
    for actuator in actuators { _ = hydraulics.drive(actuator) }
    hydraulics.pump()
  }

  hydraulics.drive(actuators[0])
}

test "one main leg rises at full speed, and two share the pump" {
  expect settled_speed([:main_raising]) == 200
  expect settled_speed([:main_raising, :main_raising]) == pump_flow / 2
}

test "without the pump, the reserve drives a part until it stalls" {
  actuator = each(Actuator.all)
  var hydraulics = Hydraulics.charged()
  while hydraulics.drive(actuator) > 0 {}
  expect actuator.stall_psi <= hydraulics.psi() < actuator.stall_psi + 60
}

test "the pump gives 250 mL a second" {
  var hydraulics = Hydraulics.charged()
  hydraulics.leak(500_000)
  for _ in 0..1000 { hydraulics.pump() }
  expect hydraulics.reserve == 250_000
}
