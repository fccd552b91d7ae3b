// The hydraulic supply. One pump fills a small reserve from the reservoir, and every actuator draws
// on that reserve. Pressure falls as it empties, which is how the parts slow each other down.
//
// Volumes are in microliters. Each method is one millisecond's work, so a flow's number is both
// microliters a call and milliliters a second.
import ./bay { Travel }

const total_fluid = 8_000_000
const reserve_capacity = 500_000
const pump_flow = 250
pub const full_psi = 3000

pub type Volume = Int where 0 <= it <= total_fluid
pub type Psi = Int where 0 <= it <= full_psi

// What a leak spills at full pressure. The largest empties the reserve in one millisecond.
pub type LeakFlow = Int where 0 <= it <= reserve_capacity

// An actuator takes `full_flow` at full pressure, and proportionally less down to `stall_psi`,
// where it can't move its load. Each microliter moves its part by `gearing` millionths.
pub table Actuator | full_flow: Int | stall_psi: Psi | gearing: Int {
  door             | 125            | 300            | 4
  lock             | 40             | 600            | 50
  nose_lowering    | 125            | 150            | 2
  nose_raising     | 125            | 900            | 2
  main_lowering    | 200            | 150            | 1
  main_raising     | 200            | 1200           | 1
}

pub type Hydraulics {
  pub readonly reservoir: Volume,
  pub readonly reserve: Volume,
  pub readonly spilled: Volume = 0,
}
  claim @reservoir + @reserve + @spilled == total_fluid
  claim @reserve <= reserve_capacity
  claim every method except [pump] { @reserve <= old @reserve }

pub fn Hydraulics.charged() -> Hydraulics {
  Hydraulics { reservoir: total_fluid - reserve_capacity, reserve: reserve_capacity }
}

pub fn Hydraulics.psi(self) -> Psi { @reserve * full_psi / reserve_capacity }

pub fn Hydraulics.pump(edit self) {
  claim @reserve <= old @reserve + pump_flow

  flow = min(pump_flow, min(@reservoir, reserve_capacity - @reserve))
  @reservoir -= flow
  @reserve += flow
}

// Runs fluid through an actuator and back to the reservoir, and returns how far that moves its
// part.
pub fn Hydraulics.drive(edit self, actuator: Actuator) -> Travel {
  // All movement is paid for out of the reserve.
  claim result == (old @reserve - @reserve) * actuator.gearing

  spare_psi = @psi() - actuator.stall_psi
  if spare_psi <= 0 { return 0 }
  flow = actuator.full_flow * spare_psi / (full_psi - actuator.stall_psi)
  @reserve -= flow
  @reservoir += flow
  flow * actuator.gearing
}

// Whether a millisecond's loss fits leaks that are rated at `full_flow` in all. They spill no more
// than that, they spill something if there's any pressure, and only they run the reserve dry.
pub spec fn spills_through(before: Hydraulics, after: Hydraulics, full_flow: Int) -> Bool {
  spilled = after.spilled - before.spilled
  if full_flow > 0 and before.reserve > 0 { return 0 < spilled <= full_flow }
  spilled == 0 and (after.reserve > 0 or before.reserve == 0)
}

// A leak slows as the pressure falls. It's rounded up, so that even the smallest never seals
// itself.
pub fn Hydraulics.leak(edit self, full_flow: LeakFlow) {
  claim if full_flow == 0 { self == old self }
  claim spills_through(old self, self, full_flow)

  flow = (full_flow * @reserve).ceil_div(reserve_capacity)
  @reserve -= flow
  @spilled += flow
}
