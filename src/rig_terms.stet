// The terms that claims about a rig are written in. The server runs none of this.
part of rig

spec fn must_stay_down(flight: Flight) -> Bool {
  has_weight = flight.weight_on.nose or flight.weight_on.left or flight.weight_on.right
  has_weight or flight.lever == :down or flight.gravity_drop or flight.airspeed < 100.0
}

pub spec fn none_retracted(before: PerLeg<Bay>, after: PerLeg<Bay>) -> Bool {
  every leg: Leg { not has_retracted(before.at(leg), after.at(leg)) }
}

pub spec fn falls_freely(flight: Flight) -> Bool {
  flight.gravity_drop and flight.airspeed <= 210.0
}

pub spec fn have_fallen_for(before: PerLeg<Bay>, after: PerLeg<Bay>, jams: Jams, ms: Int) -> Bool {
  every leg: Leg {
    has_fallen_for(before.at(leg), after.at(leg), jams.at(leg), ms)
  }
}

spec fn all_obey_jams(before: PerLeg<Bay>, after: PerLeg<Bay>, jams: Jams, psi: Int) -> Bool {
  every leg: Leg { obeys_jams(before.at(leg), after.at(leg), jams.at(leg), psi) }
}

// The most pressure that any part is driven with during the next tick.
spec fn Rig.driving_psi(self) -> Int {
  if @flight.gravity_drop { 0 } else { @hydraulics.psi() }
}

// Whether a bay's line is under pressure during the next tick.
spec fn Rig.is_valve_open(self, leg: Leg) -> Bool {
  is_inhibited = sequencer.inhibit(@flight.lever, @flight.airspeed, @sensors()) is not none
  not @flight.gravity_drop
    and sequencer.command(@flight.lever, is_inhibited, @sensors().at(leg)) is not none
}

// The total rating of the bays' leaks that run during the next tick.
spec fn Rig.running_bay_leaks(self) -> Int {
  (if @is_valve_open(:nose) { @leaks.bays.nose } else { 0 })
    + (if @is_valve_open(:left) { @leaks.bays.left } else { 0 })
    + (if @is_valve_open(:right) { @leaks.bays.right } else { 0 })
}

// Whether the leaks that could run with these settings account for all that was lost in `ms`.
pub spec fn is_loss_explained(before: Rig, after: Rig, ms: Int) -> Bool {
  leaks = before.leaks
  in_bays = if before.flight.gravity_drop {
    0
  } else {
    leaks.bays.nose + leaks.bays.left + leaks.bays.right
  }

  0 <= after.hydraulics.spilled - before.hydraulics.spilled <= ms * (leaks.supply + in_bays)
}

// The least fluid that could take a bay's parts from one place to another, in hundredths of a
// microliter. A full stroke takes 250 mL for a door, 20 for a lock, 500 for the nose leg and 1,000
// for a main leg.
spec fn fluid_to_move(leg: Leg, before: Bay, after: Bay) -> Int {
  25 * (after.door - before.door).abs()
    + 2 * (after.uplock - before.uplock).abs()
    + 2 * (after.downlock - before.downlock).abs()
    + (if leg == :nose { 50 } else { 100 }) * (after.leg - before.leg).abs()
}

spec fn fluid_to_move_all(before: PerLeg<Bay>, after: PerLeg<Bay>) -> Int {
  opaque
  fluid_to_move(:nose, before.nose, after.nose)
    + fluid_to_move(:left, before.left, after.left)
    + fluid_to_move(:right, before.right, after.right)
}

// Whether the reserve and `ms` of pumping account for all that has been spilled, and for all
// movement but a fall.
pub spec fn is_paid_for(before: Rig, after: Rig, ms: Int) -> Bool {
  pumped = if before.pump_failed { 0 } else { 250 * ms }
  drawn = before.hydraulics.reserve - after.hydraulics.reserve
  spilled = after.hydraulics.spilled - before.hydraulics.spilled
  used = if before.flight.gravity_drop { 0 } else { fluid_to_move_all(before.bays, after.bays) }
  used <= 100 * (pumped + drawn - spilled)
}

// A claim can't call a method that edits, so this stands in for `tick`.
fn Rig.ticked(take self) -> Rig {
  claim never panics
  claim terminates
  claim identical(result.flight, old @flight)
  claim result.jams == old @jams
  claim is_safe_step(old @flight, old @bays, result.bays)
  claim all_obey_jams(old @bays, result.bays, old @jams, (old self).driving_psi())

  @tick()
  self
}

// The rig as it stands `ms` into a run. Its clock isn't set until the run ends.
pub spec fn Rig.after(self, ms: Int) -> Rig {
  claim identical(result.flight, @flight)
  claim result.jams == @jams

  if ms <= 0 { self } else { @after(ms - 1).ticked() }
}

// Whether `end` is this rig after `ms` ticks and nothing else, and each tick kept the rules on
// doors, weight and jams. A run's two ends can't show that, since a door may open and close in
// between.
pub spec fn Rig.runs_safely_to(self, end: Rig, ms: Int) -> Bool {
  end.time_ms == @time_ms + ms
    and identical(@after(ms), Rig { ..end, time_ms: @time_ms })
    and every at in 0..ms { is_safe_step(@flight, @after(at).bays, @after(at + 1).bays) }
    and every at in 0..ms {
      all_obey_jams(@after(at).bays, @after(at + 1).bays, @jams, @after(at).driving_psi())
    }
}

spec fn is_safe_step(flight: Flight, before: PerLeg<Bay>, after: PerLeg<Bay>) -> Bool {
  (every leg: Leg { clears_door(before.at(leg), after.at(leg)) })
    and (not must_stay_down(flight) or none_retracted(before, after))
}

pub spec fn Rig.has_settings_of(self, other: Rig) -> Bool {
  identical(@flight, other.flight)
    and @stuck == other.stuck
    and @jams == other.jams
    and @leaks == other.leaks
    and @pump_failed == other.pump_failed
}
