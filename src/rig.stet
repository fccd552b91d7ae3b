// One simulated airliner's landing gear. It advances a millisecond at a time, and only when asked.
part rig_terms, proofs/rig

import ./bay { Bay, Command, Motion, clears_door, full_travel, has_retracted }
import ./flight { Flight }
import ./gravity { has_fallen_for, is_way_clear }
import ./hydraulics { Actuator, Hydraulics, LeakFlow, spills_through }
import ./jams { BayJams, Jams, obeys_jams }
import ./legs { Leg, PerLeg, per_leg }
import ./sensors { Sensors, Stuck, sense }
import ./sequencer

// A request may simulate up to a minute, so that no single one keeps other callers waiting long.
pub type RunMs = Int where 0 <= it <= 60_000

// The supply line is always under pressure. A bay's own line is only while its valve is open.
pub data Leaks { supply: LeakFlow = 0, bays: PerLeg<LeakFlow> = per_leg(_ => 0) }

// Callers set the flight and the faults as they like. Only the passing of time changes the rest.
pub type Rig {
  pub flight: Flight = Flight {},
  pub stuck: PerLeg<Stuck> = per_leg(_ => Stuck {}),
  pub jams: Jams = per_leg(_ => BayJams {}),
  pub leaks: Leaks = Leaks {},
  pub pump_failed: Bool = false,
  pub readonly bays: PerLeg<Bay> = per_leg(_ => Bay.parked()),
  pub readonly hydraulics: Hydraulics = Hydraulics.charged(),
  pub readonly time_ms: Int = 0,
}

pub fn Rig.new() -> Rig {
  // A new aircraft stands on three locked legs.
  claim every leg: Leg {
    result.flight.weight_on.at(leg) and result.bays.at(leg).downlock == full_travel
  }

  Rig {}
}

pub fn Rig.sensors(self) -> PerLeg<Sensors> {
  per_leg(leg => sense(@bays.at(leg), @flight.weight_on.at(leg), @stuck.at(leg)))
}

pub fn Rig.run(edit self, ms: RunMs) {
  claim (old self).runs_safely_to(self, ms)

  // The gear never retracts with weight on the wheels, with the lever down, in a gravity drop or
  // below 100 knots.
  claim if must_stay_down(old @flight) { none_retracted(old @bays, @bays) }

  // The parts get no more fluid than the pump and the reserve can give.
  claim is_paid_for(old self, self, ms)

  // Fluid is lost only through a leak, no faster than its rating, and never comes back.
  claim is_loss_explained(old self, self, ms)

  // In 13.5 seconds, the gravity drop locks down every leg that no jam of its own stands in the way
  // of, whatever else has failed. Nothing is in the way of a leg that's already locked down.
  claim if falls_freely(old @flight) and ms >= 13_500 {
    every leg: Leg {
      before = old @bays.at(leg)
      if is_way_clear(before, @jams.at(leg)) or before.downlock == full_travel {
        @bays.at(leg).downlock == full_travel
      }
    }
  }

  // That time can be spread over any number of runs.
  claim if falls_freely(old @flight) { have_fallen_for(old @bays, @bays, @jams, ms) }

  for elapsed in 0..ms {
    // Each rule holds of the ticks so far.
    invariant identical(self, (old self).after(elapsed))
    invariant if falls_freely(@flight) { have_fallen_for(old @bays, @bays, @jams, elapsed) }
    invariant if must_stay_down(@flight) { none_retracted(old @bays, @bays) }
    invariant is_paid_for(old self, self, elapsed)
    invariant is_loss_explained(old self, self, elapsed)

    // A part may turn back, so its net movement costs no more than its ticks did.
    spec so_far = @bays
    @tick()
    proof detours_save_no_fluid(old @bays, so_far, @bays)
  }

  @time_ms = @time_ms.checked_add(ms) else panic("no rig runs for 290 million years")
}

fn Rig.tick(edit self) {
  // A leg never moves through a door that isn't fully open.
  claim every leg: Leg { clears_door(old @bays.at(leg), @bays.at(leg)) }

  // A part never moves against its jam or through it, unless the hydraulics have the jam's psi.
  claim all_obey_jams(old @bays, @bays, @jams, (old self).driving_psi())

  claim is_paid_for(old self, self, 1)
  claim if falls_freely(@flight) { have_fallen_for(old @bays, @bays, @jams, 1) }

  // A leak spills only while its own line is under pressure, and then it always does.
  claim spills_through(old @hydraulics, @hydraulics, @leaks.supply + (old self).running_bay_leaks())

  // The gravity handle shuts every bay's valve, so it overrides the lever.
  if @flight.gravity_drop {
    for leg in Leg.all {
      gravity.fall(edit @bays.at(leg), leg, @flight, @jams.at(leg))
    }
  } else {
    @follow_sequencer()
  }

  @hydraulics.leak(@leaks.supply)
  if not @pump_failed { @hydraulics.pump() }
}

fn Rig.follow_sequencer(edit self) {
  claim every leg: Leg { clears_door(old @bays.at(leg), @bays.at(leg)) }
  claim all_obey_jams(old @bays, @bays, @jams, old @hydraulics.psi())
  claim is_paid_for(old self, self, 0)
  claim if not @flight.gravity_drop {
    spills_through(old @hydraulics, @hydraulics, (old self).running_bay_leaks())
  }

  readings = @sensors()
  is_inhibited = sequencer.inhibit(@flight.lever, @flight.airspeed, readings) is not none

  // Choosing all three commands before the loop is faster than choosing each in its turn.
  commands = per_leg(leg => sequencer.command(@flight.lever, is_inhibited, readings.at(leg)))
  for leg in Leg.all {
    if commands.at(leg) is some(command) { @drive(leg, command) }
  }
}

// Opens a bay's valve for one tick. A part that an interlock or a jam holds takes no fluid.
fn Rig.drive(edit self, leg: Leg, command: Command) {
  claim is_paid_for(old self, self, 0)
  claim spills_through(old @hydraulics, @hydraulics, @leaks.bays.at(leg))
  claim obeys_jams(old @bays.at(leg), @bays.at(leg), @jams.at(leg), old @hydraulics.psi())

  edit bay = @bays.at(leg)
  jams = @jams.at(leg)
  @hydraulics.leak(@leaks.bays.at(leg))
  has_weight = @flight.has_weight_on_wheels()
  if bay.next_motion(command) is some(motion) and bay.allows(motion, has_weight) {
    free_travel = jams.free_travel(bay, motion, @hydraulics.psi())
    if free_travel == 0 { return }
    bay.move(motion, min(@hydraulics.drive(actuator_for(motion, leg)), free_travel), has_weight)
  }
}

table actuator_for(motion: Motion, leg: Leg) -> Actuator {
  :open_door or :close_door             | _               => :door
  :release_uplock or :engage_uplock     | _               => :lock
  :release_downlock or :engage_downlock | _               => :lock
  :lower_leg                            | :nose           => :nose_lowering
  :lower_leg                            | :left or :right => :main_lowering
  :raise_leg                            | :nose           => :nose_raising
  :raise_leg                            | :left or :right => :main_raising
}
