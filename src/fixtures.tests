// What the simulation's tests share: rigs to start from, faults to give them, and ways to tell
// where they end up.
import ./bay { Bay, Part, Travel }
import ./flight { Lever }
import ./hydraulics { LeakFlow, Psi }
import ./jams { BayJams, Jam, Jams }
import ./legs { Leg, per_leg }
import ./rig { Leaks, Rig }

// A pause in tenths of a second, which can end at any stage of the gear's travel.
pub type Tenths = Int where 0 <= it <= 160

// Just after takeoff, with the gear still down.
pub fn airborne() -> Rig {
  var rig = Rig()
  rig.flight.airspeed = 160.0
  rig.flight.weight_on = per_leg(_ => false)
  rig
}

// The gear is at one end of its travel, and the lever has just been moved to the other.
pub fn about_to_go(lever: Lever) -> Rig {
  var rig = if lever == :up { airborne() } else { cruising() }
  rig.flight.lever = lever
  rig
}

// The legs are partway up.
pub fn retracting() -> Rig {
  var rig = about_to_go(:up)
  rig.run(6000)
  rig
}

// The legs are partway up, and have only what's left in the reserve.
pub fn retracting_at(psi: Psi) -> Rig {
  var rig = retracting()
  rig.pump_failed = true
  rig.leaks.supply = 500
  while rig.hydraulics.psi() > psi { rig.run(1) }
  rig.leaks.supply = 0
  rig
}

// The gear is up, and its doors are closed.
pub fn cruising() -> Rig {
  var rig = retracting()
  rig.run(20_000)
  rig
}

pub fn leak_in(leg: Leg, flow: LeakFlow) -> Leaks {
  Leaks { bays: per_leg(other => if other == leg { flow } else { 0 }) }
}

pub fn jam_on(leg: Leg, part: Part, jam: Jam) -> Jams {
  in_bay = match part {
    :door => BayJams { door: jam }
    :leg => BayJams { leg: jam }
    :uplock => BayJams { uplock: jam }
    :downlock => BayJams { downlock: jam }
  }

  per_leg(other => if other == leg { in_bay } else { BayJams {} })
}

pub fn is_stowed(rig: Rig) -> Bool {
  rig.bays.all(bay => bay.is_locked_up() and bay.is_door_closed())
}

pub fn is_ready_to_land(rig: Rig) -> Bool { rig.bays == per_leg(_ => Bay.parked()) }

// Where a bay's parts are. Unlike a Bay, a test can write one down.
pub data Pose { door: Travel, leg: Travel, uplock: Travel, downlock: Travel }

pub fn pose(bay: Bay) -> Pose {
  Pose { door: bay.door, leg: bay.leg, uplock: bay.uplock, downlock: bay.downlock }
}
