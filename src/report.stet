// What a caller is told about a rig, in the protocol's units.
import json { Json }
import ./bay { Bay, Part, fraction, full_travel }
import ./cockpit { Panel }
import ./hydraulics { Psi, Volume }
import ./jams { Jam }
import ./legs { Leg, PerLeg, per_leg }
import ./rig { Rig }
import ./sensors { Sensors }

data Gauges { psi: Psi, reserve_ml: F64, reservoir_ml: F64 }

// Where a bay's parts really are, from 0 to 1, to compare with what its sensors say.
data Positions { door: F64, leg: F64, uplock: F64, downlock: F64 }

pub data Report is Json {
  time_ms: Int,
  cockpit: Panel,
  sensors: PerLeg<Sensors>,
  hydraulics: Gauges,
  truth: PerLeg<Positions>,
  jammed: PerLeg<List<Part>?>?,
}

// This restates `positions` and `fraction` on purpose. If it called them, a slip in one would
// change the claim too, and still be proved.
spec fn Positions.are_those_of(self, bay: Bay) -> Bool {
  identical(@door, F64(bay.door) / 1_000_000.0)
    and identical(@leg, F64(bay.leg) / 1_000_000.0)
    and identical(@uplock, F64(bay.uplock) / 1_000_000.0)
    and identical(@downlock, F64(bay.downlock) / 1_000_000.0)
}

// Whether a leg's entry in `jammed` lists a part just when that part is at its jam.
spec fn lists_if_caught(parts: [Part], part: Part, jam: Jam?, position: Int) -> Bool {
  parts.has(part) == (jam is some(found) and (found.at else position) == position)
}

pub fn of(rig: Rig) -> Report {
  claim result.time_ms == rig.time_ms
  claim result.cockpit == cockpit.panel(rig)

  // Each leg's truth is where its own parts are, whatever its sensors say.
  claim every leg: Leg { result.truth.at(leg).are_those_of(rig.bays.at(leg)) }

  // A part is listed as jammed just when it's at its own jam.
  claim every leg: Leg {
    bay = rig.bays.at(leg)
    jams = rig.jams.at(leg)
    parts = result.jammed?.at(leg) else []
    lists_if_caught(parts, :door, jams.door, bay.door)
      and lists_if_caught(parts, :leg, jams.leg, bay.leg)
      and lists_if_caught(parts, :uplock, jams.uplock, bay.uplock)
      and lists_if_caught(parts, :downlock, jams.downlock, bay.downlock)
  }

  // A sensor tells the truth about its own part, unless a caller has stuck it.
  claim every leg: Leg {
    bay = rig.bays.at(leg)
    stuck = rig.stuck.at(leg)
    result.sensors.at(leg) == Sensors {
      door_open: stuck.door_open else (bay.door == full_travel),
      door_closed: stuck.door_closed else (bay.door == 0),
      uplock: stuck.uplock else (bay.uplock == full_travel),
      downlock_a: stuck.downlock_a else (bay.downlock == full_travel),
      downlock_b: stuck.downlock_b else (bay.downlock == full_travel),
      weight: stuck.weight else rig.flight.weight_on.at(leg),
    }
  }

  // A leg shows as locked down just when both downlock sensors say so, and the uplock's is off.
  claim every leg: Leg {
    readings = result.sensors.at(leg)
    is_green = result.cockpit.lamps.at(leg) == :locked_down
    is_green == (readings.downlock_a and readings.downlock_b and not readings.uplock)
  }

  // While either downlock sensor works, the crew is never told that an unlocked leg is safe.
  claim every leg: Leg {
    stuck = rig.stuck.at(leg)
    has_working_sensor = stuck.downlock_a is none or stuck.downlock_b is none
    if has_working_sensor and result.cockpit.lamps.at(leg) == :locked_down {
      rig.bays.at(leg).leg == full_travel and rig.bays.at(leg).downlock == full_travel
    }
  }

  Report {
    time_ms: rig.time_ms,
    cockpit: cockpit.panel(rig),
    sensors: rig.sensors(),
    hydraulics: Gauges {
      psi: rig.hydraulics.psi(),
      reserve_ml: milliliters(rig.hydraulics.reserve),
      reservoir_ml: milliliters(rig.hydraulics.reservoir),
    },
    truth: per_leg(leg => positions(rig.bays.at(leg))),
    jammed: jammed(rig),
  }
}

// A leg with no part at its jam is left out, and so is the whole if that's true of all three.
fn jammed(rig: Rig) -> PerLeg<List<Part>?>? {
  by_leg = per_leg(leg => jammed_parts(rig, leg))
  if by_leg.all(parts => parts is none) { none } else { by_leg }
}

fn jammed_parts(rig: Rig, leg: Leg) -> List<Part>? {
  parts = Part.all.filter(part => rig.jams.at(leg).has_caught(rig.bays.at(leg), part))
  if parts.is_empty() { none } else { parts }
}

fn positions(bay: Bay) -> Positions {
  Positions {
    door: fraction(bay.door),
    leg: fraction(bay.leg),
    uplock: fraction(bay.uplock),
    downlock: fraction(bay.downlock),
  }
}

fn milliliters(volume: Volume) -> F64 { F64(volume) / 1000.0 }
