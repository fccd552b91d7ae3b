// Rigs at the points in a flight that tests start from.
import ./legs { per_leg }
import ./rig { Rig }

// Just after takeoff, with the gear still down.
pub fn airborne() -> Rig {
  var rig = Rig()
  rig.flight.airspeed = 160.0
  rig.flight.weight_on = per_leg(_ => false)
  rig
}

// The legs are partway up.
pub fn retracting() -> Rig {
  var rig = airborne()
  rig.flight.lever = :up
  rig.run(6000)
  rig
}

// The gear is up, and its doors are closed.
pub fn cruising() -> Rig {
  var rig = retracting()
  rig.run(20_000)
  rig
}
