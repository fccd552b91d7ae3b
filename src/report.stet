// What a caller is told about a rig, in the protocol's units.
import json { Json }
import ./bay { Bay, Travel, full_travel }
import ./hydraulics { Psi, Volume }
import ./legs { PerLeg, per_leg }
import ./rig { Rig }
import ./sensors { Sensors }

data Gauges { psi: Psi, reserve_ml: F64, reservoir_ml: F64 }

// Where a bay's parts really are, from 0 to 1, to compare with what its sensors say.
data Positions { door: F64, leg: F64, uplock: F64, downlock: F64 }

pub data Report is Json {
  time_ms: Int,
  sensors: PerLeg<Sensors>,
  hydraulics: Gauges,
  truth: PerLeg<Positions>,
}

pub fn of(rig: Rig) -> Report {
  Report {
    time_ms: rig.time_ms,
    sensors: rig.sensors(),
    hydraulics: Gauges {
      psi: rig.hydraulics.psi(),
      reserve_ml: milliliters(rig.hydraulics.reserve),
      reservoir_ml: milliliters(rig.hydraulics.reservoir),
    },
    truth: per_leg(leg => positions(rig.bays.at(leg))),
  }
}

fn positions(bay: Bay) -> Positions {
  Positions {
    door: fraction(bay.door),
    leg: fraction(bay.leg),
    uplock: fraction(bay.uplock),
    downlock: fraction(bay.downlock),
  }
}

fn fraction(travel: Travel) -> F64 { F64(travel) / F64(full_travel) }
fn milliliters(volume: Volume) -> F64 { F64(volume) / 1000.0 }
