// One simulated airliner's landing gear. It advances a millisecond at a time, and only when asked.
part proofs/rig

import ./bay { Bay, Command, Motion, clears_door, full_travel, has_retracted }
import ./flight { Flight }
import ./gravity { ms_to_fall }
import ./hydraulics { Actuator, Hydraulics, LeakFlow, spills_through }
import ./legs { Leg, PerLeg, per_leg }
import ./sensors { Sensors, Stuck, sense }
import ./sequencer

// One request may simulate up to a minute, so that it can't keep other callers waiting.
pub type RunMs = Int where 0 <= it <= 60_000

// The supply line is always under pressure. A bay's own line is only while its valve is open.
pub data Leaks { supply: LeakFlow = 0, nose: LeakFlow = 0, left: LeakFlow = 0, right: LeakFlow = 0 }

fn Leaks.in_bay(self, leg: Leg) -> LeakFlow {
  match leg {
    :nose => @nose
    :left => @left
    :right => @right
  }
}

// Callers set the flight and the faults as they like. Only the passing of time changes the rest.
pub type Rig {
  pub flight: Flight = Flight {},
  pub stuck: PerLeg<Stuck> = per_leg(_ => Stuck {}),
  pub leaks: Leaks = Leaks {},
  pub pump_failed: Bool = false,
  pub readonly bays: PerLeg<Bay> = per_leg(_ => Bay.parked()),
  pub readonly hydraulics: Hydraulics = Hydraulics.charged(),
  pub readonly time_ms: Int = 0,
}

spec fn must_stay_down(flight: Flight) -> Bool {
  flight.weight_on.nose or flight.weight_on.left or flight.weight_on.right or flight.lever == :down
}

pub spec fn none_retracted(before: PerLeg<Bay>, after: PerLeg<Bay>) -> Bool {
  every leg: Leg { not has_retracted(before.at(leg), after.at(leg)) }
}

spec fn falls_freely(flight: Flight) -> Bool { flight.gravity_drop and flight.airspeed <= 210.0 }

// Whether each leg is `ms` nearer to the end of its fall, or has reached it.
spec fn have_fallen_for(before: PerLeg<Bay>, after: PerLeg<Bay>, ms: Int) -> Bool {
  every leg: Leg {
    ms_to_fall(after.at(leg)) == max(ms_to_fall(before.at(leg)) - ms, 0)
  }
}

// Whether a bay's line is under pressure during the next tick.
spec fn Rig.is_valve_open(self, leg: Leg) -> Bool {
  is_inhibited = sequencer.inhibit(@flight.lever, @flight.airspeed, @sensors()) is not none
  not @flight.gravity_drop
    and sequencer.command(@flight.lever, is_inhibited, @sensors().at(leg)) is not none
}

// The total rating of the bays' leaks that run during the next tick.
spec fn Rig.running_bay_leaks(self) -> Int {
  (if @is_valve_open(:nose) { @leaks.nose } else { 0 })
    + (if @is_valve_open(:left) { @leaks.left } else { 0 })
    + (if @is_valve_open(:right) { @leaks.right } else { 0 })
}

// The total rating of the leaks that could run with these settings.
spec fn Rig.possible_leaks(self) -> Int {
  @leaks.supply + if @flight.gravity_drop { 0 } else { @leaks.nose + @leaks.left + @leaks.right }
}

// The least fluid that could take a bay's parts from one place to another, in hundredths of a
// microliter. A full stroke takes 250 mL for a door, 20 for a lock, 500 for the nose leg and 1,000
// for a main leg.
spec fn fluid_to_move(leg: Leg, before: Bay, after: Bay) -> Int {
  25 * (after.door - before.door).abs()
    + 2 * (after.uplock - before.uplock).abs()
    + 2 * (after.downlock - before.downlock).abs()
    + (if leg == :nose { 50 } else { 100 }) * (after.leg - before.leg).abs()
}

spec fn fluid_to_move_all(before: PerLeg<Bay>, after: PerLeg<Bay>) -> Int {
  opaque
  fluid_to_move(:nose, before.nose, after.nose)
    + fluid_to_move(:left, before.left, after.left)
    + fluid_to_move(:right, before.right, after.right)
}

// Whether the reserve and `ms` of pumping account for all that has been spilled, and for all
// movement but a fall.
spec fn is_paid_for(before: Rig, after: Rig, ms: Int) -> Bool {
  pumped = if before.pump_failed { 0 } else { 250 * ms }
  drawn = before.hydraulics.reserve - after.hydraulics.reserve
  spilled = after.hydraulics.spilled - before.hydraulics.spilled
  used = if before.flight.gravity_drop { 0 } else { fluid_to_move_all(before.bays, after.bays) }
  used <= 100 * (pumped + drawn - spilled)
}

// A claim can't call a method that edits, so this stands in for `tick`.
fn Rig.ticked(take self) -> Rig {
  claim never panics
  claim terminates
  claim identical(result.flight, old @flight)
  claim is_safe_step(old @flight, old @bays, result.bays)

  @tick()
  self
}

// The rig as it stands `ms` into a run. Its clock isn't set until the run ends.
pub spec fn Rig.after(self, ms: Int) -> Rig {
  claim identical(result.flight, @flight)

  if ms <= 0 { self } else { @after(ms - 1).ticked() }
}

// Whether `end` is this rig after `ms` ticks and nothing else, and each tick kept the rules on
// doors and weight. A run's two ends can't show that, since a door may open and close in between.
pub spec fn Rig.runs_safely_to(self, end: Rig, ms: Int) -> Bool {
  end.time_ms == @time_ms + ms
    and identical(@after(ms), Rig { ..end, time_ms: @time_ms })
    and every at in 0..ms { is_safe_step(@flight, @after(at).bays, @after(at + 1).bays) }
}

spec fn is_safe_step(flight: Flight, before: PerLeg<Bay>, after: PerLeg<Bay>) -> Bool {
  (every leg: Leg { clears_door(before.at(leg), after.at(leg)) })
    and (not must_stay_down(flight) or none_retracted(before, after))
}

pub spec fn Rig.has_settings_of(self, other: Rig) -> Bool {
  identical(@flight, other.flight)
    and @stuck == other.stuck
    and @leaks == other.leaks
    and @pump_failed == other.pump_failed
}

pub fn Rig.new() -> Rig {
  // A new aircraft stands on three locked legs.
  claim every leg: Leg {
    result.flight.weight_on.at(leg) and result.bays.at(leg).downlock == full_travel
  }

  Rig {}
}

pub fn Rig.sensors(self) -> PerLeg<Sensors> {
  per_leg(leg => sense(@bays.at(leg), @flight.weight_on.at(leg), @stuck.at(leg)))
}

pub fn Rig.run(edit self, ms: RunMs) {
  claim (old self).runs_safely_to(self, ms)

  // The gear never retracts with weight on the wheels, or with the lever down.
  claim if must_stay_down(old @flight) { none_retracted(old @bays, @bays) }

  // The parts get no more fluid than the pump and the reserve can give.
  claim is_paid_for(old self, self, ms)

  // Fluid is lost only through a leak, no faster than its rating, and never comes back.
  claim 0 <= @hydraulics.spilled - old @hydraulics.spilled <= ms * @possible_leaks()

  // The gravity drop locks every leg down in 13.5 seconds, whatever has failed.
  claim if falls_freely(old @flight) and ms >= 13_500 {
    every leg: Leg { @bays.at(leg).downlock == full_travel }
  }

  // That time can be spread over any number of runs.
  claim if falls_freely(old @flight) { have_fallen_for(old @bays, @bays, ms) }

  for elapsed in 0..ms {
    invariant identical(self, (old self).after(elapsed))
    invariant if falls_freely(@flight) { have_fallen_for(old @bays, @bays, elapsed) }
    invariant if must_stay_down(@flight) { none_retracted(old @bays, @bays) }
    invariant is_paid_for(old self, self, elapsed)
    invariant 0 <= @hydraulics.spilled - old @hydraulics.spilled <= elapsed * @possible_leaks()

    spec so_far = @bays
    @tick()
    proof detours_save_no_fluid(old @bays, so_far, @bays)
  }

  @time_ms = @time_ms.checked_add(ms) else panic("no rig runs for 290 million years")
}

fn Rig.tick(edit self) {
  // A leg never moves through a door that isn't fully open.
  claim every leg: Leg { clears_door(old @bays.at(leg), @bays.at(leg)) }

  claim is_paid_for(old self, self, 1)
  claim if falls_freely(@flight) { have_fallen_for(old @bays, @bays, 1) }

  // A leak spills only while its own line is under pressure, and then it always does.
  claim spills_through(old @hydraulics, @hydraulics, @leaks.supply + (old self).running_bay_leaks())

  // The gravity handle shuts every bay's valve, so it overrides the lever.
  if @flight.gravity_drop {
    for leg in Leg.all { gravity.fall(edit @bays.at(leg), leg, @flight) }
  } else {
    @follow_sequencer()
  }

  @hydraulics.leak(@leaks.supply)
  if not @pump_failed { @hydraulics.pump() }
}

fn Rig.follow_sequencer(edit self) {
  claim every leg: Leg { clears_door(old @bays.at(leg), @bays.at(leg)) }
  claim is_paid_for(old self, self, 0)
  claim if not @flight.gravity_drop {
    spills_through(old @hydraulics, @hydraulics, (old self).running_bay_leaks())
  }

  readings = @sensors()
  is_inhibited = sequencer.inhibit(@flight.lever, @flight.airspeed, readings) is not none
  for leg in Leg.all {
    if sequencer.command(@flight.lever, is_inhibited, readings.at(leg)) is some(command) {
      @drive(leg, command)
    }
  }
}

// Opens a bay's valve for one tick. A part that an interlock holds takes no fluid.
fn Rig.drive(edit self, leg: Leg, command: Command) {
  claim is_paid_for(old self, self, 0)
  claim spills_through(old @hydraulics, @hydraulics, @leaks.in_bay(leg))

  @hydraulics.leak(@leaks.in_bay(leg))
  has_weight = @flight.has_weight_on_wheels()
  edit bay = @bays.at(leg)
  if bay.next_motion(command) is some(motion) and bay.allows(motion, has_weight) {
    bay.move(motion, @hydraulics.drive(actuator_for(motion, leg)), has_weight)
  }
}

table actuator_for(motion: Motion, leg: Leg) -> Actuator {
  :open_door or :close_door             | _               => :door
  :release_uplock or :engage_uplock     | _               => :lock
  :release_downlock or :engage_downlock | _               => :lock
  :lower_leg                            | :nose           => :nose_lowering
  :lower_leg                            | :left or :right => :main_lowering
  :raise_leg                            | :nose           => :nose_raising
  :raise_leg                            | :left or :right => :main_raising
}
