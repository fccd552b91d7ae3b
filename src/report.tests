import ./flights { airborne }

// The right leg never left its lock, the airflow holds the left, and the nose leg is half locked.
fn with_legs_apart() -> Rig {
  var rig = airborne()
  rig.stuck.right.door_open = false
  rig.flight.lever = :up
  rig.run(20_000)

  rig.flight.airspeed = 250.0
  rig.flight.gravity_drop = true
  rig.run(13_250)
  rig
}

test "each bay's truth is given under its own name" {
  expect of(with_legs_apart()).truth == PerLeg {
    nose: Positions { door: 1.0, leg: 1.0, uplock: 0.0, downlock: 0.5 },
    left: Positions { door: 1.0, leg: 0.9, uplock: 0.0, downlock: 0.0 },
    right: Positions { door: 1.0, leg: 1.0, uplock: 0.0, downlock: 1.0 },
  }
}

test "half of the reserve gives half of the pressure" {
  var rig = Rig()
  rig.pump_failed = true
  rig.leaks.supply = 250_000
  rig.run(1)
  expect of(rig).hydraulics == Gauges { psi: 1500, reserve_ml: 250.0, reservoir_ml: 7500.0 }
}
