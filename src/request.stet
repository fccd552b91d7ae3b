// What a caller can ask of a rig, what that does to its aircraft, and what can become of the
// request.
import json { Json }
import ./flight { Flight, Knots, Lever }
import ./hydraulics { LeakFlow }
import ./jams { BayJams }
import ./legs { Leg, PerLeg, per_leg }
import ./rig {
  Leaks, Rig, RunMs, falls_freely, have_fallen_for, is_loss_explained, is_paid_for, none_retracted,
}
import ./sensors { Stuck }

pub type RigName = Text where 1 <= it.size <= 64
pub type Seq = Int where it >= 0

// The rig holds jams and leaks by PerLeg, but their JSON needs shapes of its own. A PerLeg can't
// let a leg be left out without also letting it be null, and `supply` stands beside the legs.
pub data WrittenJams {
  nose: BayJams = BayJams {},
  left: BayJams = BayJams {},
  right: BayJams = BayJams {},
}

pub data WrittenLeaks {
  supply: LeakFlow = 0,
  nose: LeakFlow = 0,
  left: LeakFlow = 0,
  right: LeakFlow = 0,
}

// A setting that's left out stays as it was, and one that's given is replaced whole.
pub data Request is Json {
  rig: RigName,
  seq: Seq? = none,
  reset: Bool = false,
  copy_from: RigName? = none,
  lever: Lever? = none,
  gravity_drop: Bool? = none,
  airspeed: Knots? = none,
  weight_on: List<Leg>? = none,
  stuck: PerLeg<Stuck?>? = none,
  jams: WrittenJams? = none,
  leaks: WrittenLeaks? = none,
  pump_failed: Bool? = none,
  run_ms: RunMs = 0,
}
  where copy_from != rig, "copy_from must name another rig",
    copy_from is none or not reset, "copy_from can't come with reset"

// The rig with this request's settings, before any time passes. This restates `apply_to` on
// purpose. If the two shared code, a slip in it would change the claim too, and still be proved.
pub spec fn Request.set_up(self, before: Rig) -> Rig {
  var rig = if @reset { Rig() } else { before }
  rig.flight = Flight {
    lever: @lever else rig.flight.lever,
    gravity_drop: @gravity_drop else rig.flight.gravity_drop,
    airspeed: @airspeed else rig.flight.airspeed,
    weight_on: if @weight_on is some(loaded) {
      PerLeg { nose: loaded.has(:nose), left: loaded.has(:left), right: loaded.has(:right) }
    } else {
      rig.flight.weight_on
    },
  }

  if @stuck is some(stuck) {
    rig.stuck = PerLeg {
      nose: stuck.nose else Stuck {},
      left: stuck.left else Stuck {},
      right: stuck.right else Stuck {},
    }
  }

  if @jams is some(jams) {
    rig.jams = PerLeg { nose: jams.nose, left: jams.left, right: jams.right }
  }

  if @leaks is some(leaks) {
    rig.leaks.supply = leaks.supply
    rig.leaks.bays = PerLeg { nose: leaks.nose, left: leaks.left, right: leaks.right }
  }

  rig.pump_failed = @pump_failed else rig.pump_failed
  rig
}

// Whether any wheel has weight on it during this request. Weight counts from the start of the
// request that reports it, or that parks the aircraft, until another takes it off.
pub spec fn Request.is_on_ground(self, before: Rig) -> Bool {
  if @weight_on is some(loaded) { return not loaded.is_empty() }
  earlier = before.flight.weight_on
  @reset or earlier.nose or earlier.left or earlier.right
}

// Whether carrying this request out leads from one rig to the other, within every rule of a run.
pub spec fn Request.leads(self, before: Rig, after: Rig) -> Bool {
  opaque
  start = @set_up(before)
  after.has_settings_of(start)
    and start.runs_safely_to(after, @run_ms)
    and is_paid_for(start, after, @run_ms)
    and is_loss_explained(start, after, @run_ms)
    and (not falls_freely(start.flight)
      or have_fallen_for(start.bays, after.bays, start.jams, @run_ms))
}

// A copied aircraft behaves exactly as its original would. Where a request leads depends only on
// its settings, its time and the aircraft that it starts from, so two that are alike stay alike.
pub proof fn copies_behave_alike(request: Request, name: RigName, seq: Seq?, start: Rig) {
  to_original = Request { ..request, rig: name, seq, copy_from: none }
  claim every copied: Rig {
    every original: Rig {
      if request.leads(start, copied) and to_original.leads(start, original) {
        identical(copied, original)
      }
    }
  }
}

// Changes the rig's settings, and then lets time pass. The lab has already made any copy.
pub fn Request.apply_to(self, edit rig: Rig) {
  claim @leads(old rig, rig)
  claim if @is_on_ground(old rig) { none_retracted(old rig.bays, rig.bays) }

  if @reset { rig = Rig() }
  if @lever is some(lever) { rig.flight.lever = lever }
  if @gravity_drop is some(is_pulled) { rig.flight.gravity_drop = is_pulled }
  if @airspeed is some(airspeed) { rig.flight.airspeed = airspeed }
  if @weight_on is some(loaded) { rig.flight.weight_on = per_leg(leg => loaded.has(leg)) }
  if @stuck is some(stuck) { rig.stuck = per_leg(leg => stuck.at(leg) else Stuck {}) }
  if @jams is some(WrittenJams { nose, left, right }) { rig.jams = PerLeg { nose, left, right } }
  if @leaks is some(WrittenLeaks { supply, nose, left, right }) {
    rig.leaks = Leaks { supply, bays: PerLeg { nose, left, right } }
  }

  if @pump_failed is some(has_failed) { rig.pump_failed = has_failed }
  rig.run(@run_ms)
}

pub type Refusal = full | stale(last_seq: Seq) | unknown_rig

// What became of a request that wasn't refused. A repeat tells of the time that it was carried out.
pub data Receipt { created: Bool, skipped: Int = 0, is_repeat: Bool = false }
