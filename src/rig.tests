import ./bay { End, Part, Travel }
import ./flight { Lever }
import ./fixtures {
  Pose, Tenths, about_to_go, airborne, cruising, is_ready_to_land, is_stowed, jam_on, leak_in, pose,
  retracting, retracting_at,
}
import ./hydraulics { Psi }
import ./jams { BayJams, Jam }

test "the gear retracts in 16 to 17 seconds, and takes as long to extend" {
  var rig = about_to_go(:up)
  rig.run(16_000)
  expect not is_stowed(rig)
  rig.run(1000)
  expect is_stowed(rig)

  rig.flight.lever = :down
  rig.run(16_000)
  expect not is_ready_to_land(rig)
  rig.run(1000)
  expect is_ready_to_land(rig)
}

test "a reversal turns the legs around where they are" {
  var rig = retracting()
  turned_at = rig.bays.left.leg
  expect 0 < turned_at < full_travel
  rig.flight.lever = :down
  rig.run(1)
  expect turned_at < rig.bays.left.leg <= turned_at + 200
}

test "a leg moves faster when it has the pump to itself" {
  var alone = about_to_go(:up)
  alone.stuck.nose.uplock = true
  alone.stuck.right.uplock = true
  alone.run(6000)
  expect alone.bays.right == Bay.parked()
  expect alone.bays.left.leg < retracting().bays.left.leg - full_travel / 10
}

test "weight on one wheel holds every leg down, even if its sensor is stuck" {
  loaded = each(Leg.all)
  var rig = about_to_go(:up)
  rig.flight.weight_on.at(loaded) = true
  rig.stuck.at(loaded).weight = each(true, false)
  rig.run(20_000)
  expect rig.bays.all(bay => bay.is_locked_down())
}

test "settling back on the runway brings rising legs down again" {
  var rig = retracting()
  rig.flight.weight_on.at(each(Leg.all)) = true
  rig.run(20_000)
  expect is_ready_to_land(rig)
}

test "any one weight sensor that's stuck on keeps the gear down in the air" {
  var rig = about_to_go(:up)
  rig.stuck.at(each(Leg.all)).weight = true
  rig.run(20_000)
  expect is_ready_to_land(rig)
}

test "weight that no sensor reports stops rising legs where they are" {
  var rig = retracting()
  rig.stuck = per_leg(_ => Stuck { weight: false })
  rig.flight.weight_on.at(each(Leg.all)) = true
  rig.run(20_000)
  expect rig.bays == retracting().bays
}

test "weight that no sensor reports keeps a raised leg from locking up" {
  var rig = retracting()
  while rig.bays.nose.leg > 0 { rig.run(1) }
  at_touchdown = rig.bays
  rig.stuck.left.weight = false
  rig.flight.weight_on.left = true
  rig.run(20_000)
  expect rig.bays == at_touchdown

  rig.stuck.left.weight = none
  rig.run(20_000)
  expect is_ready_to_land(rig)
}

test "slowing below 100 knots brings rising legs down again, but leaves stowed ones up" {
  var rising = retracting(), stowed = cruising()
  rising.flight.airspeed = 99.9
  stowed.flight.airspeed = 99.9
  rising.run(20_000)
  stowed.run(20_000)
  expect is_ready_to_land(rising) and is_stowed(stowed)
}

test "passing 270 knots before the legs unlock closes their doors again" {
  var rig = about_to_go(:down)
  rig.run(1000)
  rig.flight.airspeed = 300.0
  rig.run(20_000)
  expect is_stowed(rig)
}

test "passing 270 knots doesn't stop a leg that has left its uplock" {
  var rig = about_to_go(:down)
  while rig.bays.any(bay => bay.is_locked_up()) { rig.run(1) }
  rig.flight.airspeed = 300.0
  rig.run(20_000)
  expect is_ready_to_land(rig)
}

test "the gear retracts at 100 knots or more" {
  var rig = about_to_go(:up)
  rig.flight.airspeed = each(99.0, 100.0)
  rig.run(20_000)
  expect if rig.flight.airspeed == 100.0 { is_stowed(rig) } else { is_ready_to_land(rig) }
}

test "the gear extends at 270 knots or less" {
  var rig = about_to_go(:down)
  rig.flight.airspeed = each(270.0, 271.0)
  rig.run(20_000)
  expect if rig.flight.airspeed == 270.0 { is_ready_to_land(rig) } else { is_stowed(rig) }
}

test "an uplock sensor that's stuck off lets its leg down while the lever is inhibited" {
  (lever, airspeed) = each((Lever.down, 300.0), (Lever.up, 90.0))
  var rig = cruising()
  rig.stuck.left.uplock = false
  rig.flight.lever = lever
  rig.flight.airspeed = airspeed
  rig.run(20_000)
  expect rig.bays == PerLeg { ..cruising().bays, left: Bay.parked() }
}

test "a door sensor that's stuck either way strands only its own leg" {
  var rig = about_to_go(:down)
  rig.stuck.left.door_open = each(true, false)
  rig.run(20_000)
  expect rig.bays.left.is_locked_up()
  expect rig.bays.nose == Bay.parked() and rig.bays.right == Bay.parked()
}

test "a door that always reads as closed is left open, once its leg is through" {
  var rig = about_to_go(:down)
  rig.stuck.left.door_closed = true
  rig.run(20_000)
  expect rig.bays.left.is_locked_down() and rig.bays.left.is_door_open()
}

test "a part that an interlock holds takes no fluid" {
  var rig = about_to_go(:down)
  rig.stuck = per_leg(_ => Stuck { door_open: true })
  rig.pump_failed = true
  rig.run(1000)
  expect rig.hydraulics == Hydraulics.charged()
}

test "a main leg needs over 1,200 psi to rise" {
  psi = each(1200, 1220)
  var rig = retracting_at(psi)
  rig.run(1)
  expect (rig.bays.left.leg < retracting_at(psi).bays.left.leg) == (psi > 1200)
}

test "a pressure that can't lift any leg still lowers them all" {
  var rig = retracting_at(500)
  rig.flight.lever = :down
  rig.run(1)
  expect Leg.all.all(leg => rig.bays.at(leg).leg > retracting_at(500).bays.at(leg).leg)
}

test "a small leak slows the gear, and spills about what it's rated at" {
  var rig = airborne()
  rig.leaks.supply = 50
  rig.run(10_000)
  expect rig.hydraulics.spilled == 500_000

  rig.flight.lever = :up
  rig.run(17_000)
  expect not is_stowed(rig)
  rig.run(3000)
  expect is_stowed(rig)
}

test "a large leak leaves enough pressure to open the doors, but not to lift the legs" {
  var rig = about_to_go(:up)
  rig.leaks.supply = 900
  rig.run(60_000)
  expect rig.bays.all(bay => bay.downlock == 0 and bay.leg == full_travel)
  expect rig.hydraulics.reservoir == 0 and rig.hydraulics.reserve == 0
}

test "a leak in a bay's line hides until its valve opens" {
  var rig = cruising()
  rig.leaks = each(Leaks { nose: 2000 }, Leaks { left: 2000 }, Leaks { right: 500_000 })
  rig.run(10_000)
  expect rig.hydraulics == Hydraulics.charged()

  rig.flight.lever = :down
  rig.run(60_000)
  expect rig.hydraulics.reservoir == 0
  expect not rig.bays.any(bay => bay.is_locked_down())
}

test "a bay's leak runs with its own valve, and with no other" {
  leaking = each(Leg.all)
  commanded = each(Leg.all)
  var rig = Rig()
  rig.leaks = leak_in(leaking, 50)
  rig.stuck.at(commanded).door_closed = false  // The sequencer keeps trying to close this door.
  rig.run(1000)
  expect rig.hydraulics.spilled == if leaking == commanded { 50_000 } else { 0 }
}

test "the gravity drop stops a bay's leak, but not the supply's" {
  var rig = cruising()
  rig.leaks = Leaks { ..leak_in(each(Leg.all), 2000), supply: 7 }
  rig.flight.lever = each(Lever.all)
  rig.flight.gravity_drop = true
  rig.run(20_000)
  expect rig.hydraulics.spilled == 140_000
}

test "mending a leak doesn't bring back the fluid" {
  var rig = Rig()
  rig.leaks.supply = 100
  rig.run(10_000)
  rig.leaks = Leaks {}
  rig.run(10_000)
  expect rig.hydraulics.reservoir == 6_500_000
}

test "the reserve hides a failed pump, but can't even open the doors" {
  var rig = cruising()
  rig.pump_failed = true
  rig.run(10_000)
  expect rig.hydraulics.psi() == 3000

  rig.flight.lever = :down
  rig.run(20_000)
  expect not rig.bays.any(bay => bay.is_door_closed() or bay.is_door_open())

  rig.pump_failed = false
  rig.run(20_000)
  expect is_ready_to_land(rig)
}

test "legs that lose their pressure stay where they are" {
  var rig = retracting()
  rig.pump_failed = true
  rig.leaks.nose = 500_000
  rig.flight.lever = each(Lever.all)
  rig.run(5000)
  expect rig.bays == retracting().bays
}

test "the gravity drop overrides the lever, needs no fluid, and leaves the doors open" {
  var rig = cruising()
  rig.leaks.supply = 500_000
  rig.stuck = per_leg(_ => Stuck { door_open: false })
  rig.flight.gravity_drop = true
  rig.run(13_499)
  expect not rig.bays.any(bay => bay.is_locked_down())
  rig.run(1)
  expect rig.bays.all(bay => bay.is_locked_down() and bay.is_door_open())
}

test "above 210 knots, dropped main legs hang unlocked until the aircraft slows" {
  var rig = cruising()
  rig.flight.airspeed = each(211.0, 400.0)
  rig.flight.lever = each(Lever.all)
  rig.flight.gravity_drop = true
  rig.run(60_000)
  expect rig.bays.nose.is_locked_down()
  expect rig.bays.left.leg == 900_000 and rig.bays.right.leg == 900_000

  rig.flight.airspeed = 210.0
  rig.run(1500)
  expect rig.bays.left.is_locked_down() and rig.bays.right.is_locked_down()
}

test "the airflow holds a main leg that was dropped in mid-travel" {
  var rig = retracting()
  rig.flight.airspeed = 211.0
  rig.flight.gravity_drop = true
  rig.run(20_000)
  expect 900_000 <= rig.bays.left.leg < 900_100
}

test "the airflow doesn't stop a leg that's fully down from locking" {
  var rig = about_to_go(:up)
  while rig.bays.left.is_locked_down() { rig.run(1) }
  rig.flight.airspeed = 211.0
  rig.flight.gravity_drop = true
  rig.run(500)
  expect rig.bays.left.is_locked_down()
}

test "stowing the gravity handle gives the gear back to the lever" {
  var rig = retracting()
  rig.flight.gravity_drop = true
  rig.run(each(1000, 20_000))
  rig.flight.gravity_drop = false
  rig.run(20_000)
  expect is_stowed(rig)
}

test "healthy gear ends up where the lever does" (pauses: [Tenths; 3], last: Lever) {
  var rig = airborne()
  for pause in pauses {
    rig.flight.lever = if rig.flight.lever == :up { :down } else { :up }
    rig.run(pause * 100)
  }

  rig.flight.lever = last
  rig.run(20_000)
  expect if last == :up { is_stowed(rig) } else { is_ready_to_land(rig) }
}

test "a jam stops its own part exactly where it catches, and no later step is taken" {
  at = 333_333
  full = full_travel
  (lever, part, stopped) = each(
    (Lever.down, Part.door, Pose { door: at, leg: 0, uplock: full, downlock: 0 }),
    (Lever.down, Part.uplock, Pose { door: full, leg: 0, uplock: at, downlock: 0 }),
    (Lever.down, Part.leg, Pose { door: full, leg: at, uplock: 0, downlock: 0 }),
    (Lever.down, Part.downlock, Pose { door: full, leg: full, uplock: 0, downlock: at }),
    (Lever.up, Part.door, Pose { door: at, leg: full, uplock: 0, downlock: full }),
    (Lever.up, Part.downlock, Pose { door: full, leg: full, uplock: 0, downlock: at }),
    (Lever.up, Part.leg, Pose { door: full, leg: at, uplock: 0, downlock: 0 }),
    (Lever.up, Part.uplock, Pose { door: full, leg: 0, uplock: at, downlock: 0 }),
  )
  jammed = each(Leg.all)
  var rig = about_to_go(lever)
  rig.jams = jam_on(jammed, part, Jam { at })
  rig.run(20_000)
  expect pose(rig.bays.at(jammed)) == stopped

  arrived = if lever == :up { cruising().bays.nose } else { Bay.parked() }
  expect Leg.all.all(leg => leg == jammed or rig.bays.at(leg) == arrived)
}

test "a jam with no position holds its part wherever it is, until it's cleared" {
  var rig = retracting()
  rig.jams.left.leg = Jam {}
  rig.flight.lever = each(Lever.all)
  rig.run(20_000)
  expect rig.bays.left == retracting().bays.left

  rig.jams = Jams {}
  rig.run(20_000)
  expect if rig.flight.lever == :up { is_stowed(rig) } else { is_ready_to_land(rig) }
}

test "a door that jams only as it closes lets its leg through" {
  var rig = about_to_go(:down)
  rig.jams.right.door = Jam { at: 250_000, toward: 0 }
  rig.run(20_000)
  expect pose(rig.bays.right)
    == Pose { door: 250_000, leg: full_travel, uplock: 0, downlock: full_travel }
}

test "a jam that's behind a part doesn't slow it" {
  var healthy = retracting(), jammed = retracting()
  jammed.jams.left.leg = Jam { at: jammed.bays.left.leg + 1 }
  healthy.run(5000)
  jammed.run(5000)
  expect jammed.bays == healthy.bays and jammed.hydraulics == healthy.hydraulics
}

test "a held part takes no fluid, but its bay's leak runs" {
  var rig = about_to_go(:down)
  held = BayJams { door: Jam {} }
  rig.jams = Jams { nose: held, left: held, right: held }
  rig.pump_failed = true
  rig.run(1000)
  expect rig.hydraulics == Hydraulics.charged()

  rig.pump_failed = false
  rig.leaks.left = 50
  rig.run(1000)
  expect rig.hydraulics.spilled == 50_000
}

test "a held leg leaves more fluid for the others" {
  var rig = about_to_go(:up)
  rig.jams.right.leg = Jam {}
  rig.run(6000)
  expect rig.bays.left.leg < retracting().bays.left.leg
}

test "the gravity drop takes a leg as far as its own jam allows, and the others all the way" {
  at = 333_333
  full = full_travel
  (part, stopped) = each(
    (Part.door, Pose { door: at, leg: 0, uplock: full, downlock: 0 }),
    (Part.uplock, Pose { door: full, leg: 0, uplock: at, downlock: 0 }),
    (Part.leg, Pose { door: full, leg: at, uplock: 0, downlock: 0 }),
    (Part.downlock, Pose { door: full, leg: full, uplock: 0, downlock: at }),
  )
  jammed = each(Leg.all)
  var rig = cruising()
  rig.jams = jam_on(jammed, part, Jam { at })
  rig.flight.gravity_drop = true
  rig.run(13_500)
  expect pose(rig.bays.at(jammed)) == stopped
  expect Leg.all.all(leg => leg == jammed or rig.bays.at(leg).is_locked_down())
}

test "jams that aren't in a falling leg's way cost it no time" {
  var rig = cruising()
  at_the_end = Jam { at: full_travel }
  going_up = Jam { toward: 0 }
  rig.jams.nose = BayJams {
    door: at_the_end,
    leg: at_the_end,
    uplock: Jam { at: 0 },
    downlock: at_the_end,
  }

  rig.jams.left = BayJams {
    door: going_up,
    leg: going_up,
    uplock: Jam { toward: 1 },
    downlock: going_up,
  }

  rig.flight.gravity_drop = true
  rig.run(13_500)
  expect rig.bays.all(bay => bay.is_locked_down())
}

test "a leg falls past jams on a door that's open and an uplock that's released" {
  var rig = retracting()
  rig.jams.left = BayJams { door: Jam {}, uplock: Jam {} }
  rig.flight.gravity_drop = true
  rig.run(13_500)
  expect rig.bays.left.is_locked_down()
}

test "above 210 knots, a dropped leg stops at its jam or in the airflow, whichever comes first" {
  at = each(850_050, 950_000)
  var rig = cruising()
  rig.jams.left.leg = Jam { at }
  rig.flight.airspeed = 211.0
  rig.flight.gravity_drop = true
  rig.run(20_000)
  expect rig.bays.left.leg == min(at, 900_000)
}

test "a stiff part moves at its usual speed with its psi, and not at all with less" {
  var usual = retracting_at(1500), stiff = copy usual
  needed = usual.hydraulics.psi() + each(0, 1)
  stiff.jams.nose.leg = Jam { psi: needed }
  is_enough = needed == usual.hydraulics.psi()
  held_at = usual.bays.nose
  usual.run(1)
  stiff.run(1)
  expect usual.bays.nose != held_at
  expect stiff.bays.nose == if is_enough { usual.bays.nose } else { held_at }
}

test "a stiff part stops at its jam, and is forced on in the next millisecond" {
  var rig = about_to_go(:down)
  rig.jams.nose.door = Jam { at: 7, psi: 1 }
  rig.run(1)
  expect rig.bays.nose.door == 7
  rig.run(1)
  expect rig.bays.nose.door > 7
}

test "a stiff part with no position is held again whenever the pressure sags" {
  var rig = about_to_go(:down)
  rig.jams.left.door = Jam { psi: 2500 }
  rig.stuck.nose.door_open = true  // An interlock holds these two legs, so they take no fluid.
  rig.stuck.right.door_open = true
  rig.pump_failed = true
  rig.run(20_000)
  expect 0 < rig.bays.left.door < full_travel
  expect rig.hydraulics.psi() == 2499
}

test "a stiff part gets the pressure that's left after its leak and the bays before it" {
  (leg, leak, moves) = each((Leg.nose, 0, true), (Leg.nose, 1, false), (Leg.left, 0, false))
  var rig = about_to_go(:down)
  rig.jams = jam_on(leg, :door, Jam { psi: 3000 })
  rig.leaks = leak_in(leg, leak)
  rig.run(1)
  expect (rig.bays.at(leg).door > 0) == moves
}

test "the interlocks still hold a stiff part" {
  var rig = about_to_go(:up)
  rig.jams.left = BayJams { downlock: Jam { psi: 1 }, leg: Jam { psi: 1 } }
  if each(true, false) {
    rig.flight.weight_on.nose = true
    rig.stuck.nose.weight = false
  } else {
    rig.stuck.left.door_open = true
  }

  rig.run(20_000)
  expect rig.bays.left.is_locked_down()
}

test "the gravity drop doesn't force even the least stiff part" {
  var rig = about_to_go(:down)
  rig.jams.left.uplock = Jam { psi: 1 }
  rig.flight.gravity_drop = true
  rig.run(20_000)
  expect rig.bays.left.is_locked_up() and rig.hydraulics.psi() == 3000
}

// Takes a part toward one end as far as its jam allows, and returns whether it got there.
fn stroke(edit position: Travel, fault: Jam?, toward: End) -> Bool {
  from = position
  to = toward * full_travel
  position = to
  if fault is some(jam) and jam.toward != 1 - toward {
    at = jam.at else from
    if min(from, to) <= at <= max(from, to) { position = at }
  }

  position == to
}

// Where a fall ends, worked out a whole stroke at a time. This restates `fall` on purpose, and
// shares no code with it, so that one slip can't be in both.
fn resting_place(bay: Bay, jams: BayJams) -> Pose {
  var place = pose(bay)
  _ = stroke(edit place.door, jams.door, toward: 1)
    and stroke(edit place.uplock, jams.uplock, toward: 0)
    and stroke(edit place.leg, jams.leg, toward: 1)
    and stroke(edit place.downlock, jams.downlock, toward: 1)
  place
}

test "a fall ends at the first jam in its way" (jams: Jams, lever: Lever, pause: Tenths) {
  var rig = about_to_go(lever)
  rig.run(pause * 100)
  before = rig.bays
  rig.jams = jams
  rig.flight.gravity_drop = true
  rig.run(13_500)
  for leg in Leg.all {
    expect pose(rig.bays.at(leg)) == resting_place(before.at(leg), jams.in_bay(leg))
  }
}
