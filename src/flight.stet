// What the aircraft and its crew are doing, as callers have last described it.
import json { Json }
import ./legs { Leg, PerLeg }

pub type Lever = up | down
pub Lever is Json

pub type Knots = F64 where 0.0 <= it <= F64.max_value()

// The defaults are those of a parked aircraft.
pub data Flight {
  lever: Lever = :down,
  gravity_drop: Bool = false,
  airspeed: Knots = 0.0,
  weight_on: PerLeg<Bool> = PerLeg { nose: true, left: true, right: true },
}

pub fn Flight.has_weight_on_wheels(self) -> Bool { @weight_on.any(has_weight => has_weight) }
