// Mechanical faults that catch a door, a leg or a lock. A jam only ever takes movement away, so the
// interlocks hold as they do without it.
import json { Json }
import ./bay { Bay, End, Motion, Part, Travel, fraction, full_travel }
import ./hydraulics { Psi, full_psi }
import ./legs { PerLeg }

// The pressure that moves a stiff part. Both limits are in one `where`, since a refusal quotes only
// the one that failed.
pub type StiffPsi = Int where 1 <= it <= full_psi

// Without `at` a part is held wherever it is, without `toward` it's held both ways, and without
// `psi` no pressure is enough.
pub data Jam { at: Travel? = none, toward: End? = none, psi: StiffPsi? = none }

// A request gives `at` from 0 to 1, and it's taken to the nearest millionth.
type Fraction = F64 where 0.0 <= it <= 1.0
data WrittenJam { at: Fraction? = none, toward: End? = none, psi: StiffPsi? = none }
WrittenJam is Json { null_is_none = false }

pub Jam is StandIn {
  fn stand_in(self) -> WrittenJam {
    at = @at.map(travel => {
      Fraction.of(fraction(travel)) else panic("no part goes past its full travel")
    })

    WrittenJam { at, toward: @toward, psi: @psi }
  }

  fn from_stand_in(take written: WrittenJam) -> Jam? {
    var jam = Jam { toward: written.toward, psi: written.psi }
    if written.at is some(at) {
      jam.at = try (at * F64(full_travel)).round().to_int(0, full_travel)
    }

    jam
  }
}

pub data BayJams { door: Jam? = none, leg: Jam? = none, uplock: Jam? = none, downlock: Jam? = none }
pub BayJams is Json { null_is_none = false }

pub type Jams = PerLeg<BayJams>

pub fn BayJams.on(self, part: Part) -> read Jam? {
  match part {
    :door => @door
    :leg => @leg
    :uplock => @uplock
    :downlock => @downlock
  }
}

// Whether a part would have to move against this jam or through it, to get from one place to
// another.
pub spec fn stands_between(fault: Jam?, from: Int, to: Int) -> Bool {
  jam = fault else return false
  at = jam.at else from
  (from <= at < to and jam.toward != 0) or (to < at <= from and jam.toward != 1)
}

// Whether no part moved against its jam or through it, unless `psi` is enough for that jam.
pub spec fn obeys_jams(before: Bay, after: Bay, jams: BayJams, psi: Int) -> Bool {
  obeys(jams.door, before.door, after.door, psi)
    and obeys(jams.leg, before.leg, after.leg, psi)
    and obeys(jams.uplock, before.uplock, after.uplock, psi)
    and obeys(jams.downlock, before.downlock, after.downlock, psi)
}

spec fn obeys(jam: Jam?, from: Int, to: Int, psi: Int) -> Bool {
  not stands_between(jam, from, to) or (jam?.psi is some(needed) and needed <= psi)
}

// How far a motion that's driven with this pressure can go before a jam stops it, which is 0 if its
// part is held. Even a stiff part stops when it gets to its jam, and only then is forced on.
pub fn BayJams.free_travel(self, bay: Bay, motion: Motion, psi: Psi) -> Travel {
  jam = @on(motion.part) else return full_travel
  if jam.toward is some(end) and end != motion.toward { return full_travel }

  position = bay.position(motion.part)
  at = jam.at else position
  ahead = if motion.toward == 1 { at - position } else { position - at }
  is_forced = ahead == 0 and jam.psi is some(needed) and psi >= needed
  if ahead < 0 or is_forced { full_travel } else { ahead }
}

// Whether a part is at its jam, whether or not anything pushes it.
pub fn BayJams.has_caught(self, bay: Bay, part: Part) -> Bool {
  @on(part) is some(jam) and (jam.at is none or jam.at == bay.position(part))
}
