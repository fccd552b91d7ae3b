import ./fixtures { airborne }
import ./jams { BayJams }

// The right leg never left its lock, the airflow holds the left, and the nose leg is half locked.
fn with_legs_apart() -> Rig {
  var rig = airborne()
  rig.stuck.right.door_open = false
  rig.flight.lever = :up
  rig.run(20_000)

  rig.flight.airspeed = 250.0
  rig.flight.gravity_drop = true
  rig.run(13_250)
  rig
}

test "each bay's truth is given under its own name" {
  expect of(with_legs_apart()).truth == PerLeg {
    nose: Positions { door: 1.0, leg: 1.0, uplock: 0.0, downlock: 0.5 },
    left: Positions { door: 1.0, leg: 0.9, uplock: 0.0, downlock: 0.0 },
    right: Positions { door: 1.0, leg: 1.0, uplock: 0.0, downlock: 1.0 },
  }
}

test "half of the reserve gives half of the pressure" {
  var rig = Rig()
  rig.pump_failed = true
  rig.leaks.supply = 250_000
  rig.run(1)
  expect of(rig).hydraulics == Gauges { psi: 1500, reserve_ml: 250.0, reservoir_ml: 7500.0 }
}

test "the parts that are at their jams are listed in order, whichever way those work" {
  var rig = with_legs_apart()
  rig.jams.nose.downlock = Jam { at: 500_000, toward: 0, psi: 1 }
  rig.jams.right = BayJams { door: Jam {}, leg: Jam {}, uplock: Jam { at: 0 }, downlock: Jam {} }
  expect json.encode(of(rig))
    .ends_with(`"jammed":{"nose":["downlock"],"right":["door","leg","uplock","downlock"]}}`)
}

test "a part that's a millionth from its jam isn't jammed" {
  var rig = with_legs_apart()
  rig.jams.left.leg = Jam { at: each(899_999, 900_001) }
  expect of(rig) == of(with_legs_apart())
  expect not json.encode(of(rig)).contains("jammed")
}
