// One simulated airliner's landing gear. It advances a millisecond at a time, and only when asked.
import ./bay { Bay }
import ./flight { Flight }
import ./legs { PerLeg, per_leg }
import ./sensors { Sensors, Stuck, sense }

// One request may simulate up to a minute, so that it can't keep other callers waiting.
pub type RunMs = Int where 0 <= it <= 60_000

// Callers set the flight and the faults as they like. Only the passing of time changes the rest.
pub type Rig {
  pub flight: Flight = Flight {},
  pub stuck: PerLeg<Stuck> = per_leg(_ => Stuck {}),
  pub readonly bays: PerLeg<Bay> = per_leg(_ => Bay.parked()),
  pub readonly time_ms: Int = 0,
}

pub fn Rig.new() -> Rig { Rig {} }

pub fn Rig.sensors(self) -> PerLeg<Sensors> {
  per_leg(leg => sense(@bays.at(leg), @flight.weight_on.at(leg), @stuck.at(leg)))
}

pub fn Rig.run(edit self, ms: RunMs) { @time_ms += ms }
