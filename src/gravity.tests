import ./bay { End, Part }
import ./fixtures {
  Pose, Tenths, about_to_go, cruising, is_stowed, jam_on, leak_in, pose, retracting,
}
import ./flight { Lever }
import ./jams { Jam, Jams }
import ./legs { per_leg }
import ./rig { Leaks }
import ./sensors { Stuck }

// Takes a part toward one end as far as its jam allows, and returns whether it got there.
fn stroke(edit position: Travel, fault: Jam?, toward: End) -> Bool {
  from = position
  to = toward * full_travel
  position = to
  if fault is some(jam) and jam.toward != 1 - toward {
    at = jam.at else from
    if min(from, to) <= at <= max(from, to) { position = at }
  }

  position == to
}

// Where a fall ends, worked out a whole stroke at a time. This restates `fall` on purpose, and
// shares no code with it, so that one slip can't be in both.
fn resting_place(bay: Bay, jams: BayJams) -> Pose {
  var place = pose(bay)
  _ = stroke(edit place.door, jams.door, toward: 1)
    and stroke(edit place.uplock, jams.uplock, toward: 0)
    and stroke(edit place.leg, jams.leg, toward: 1)
    and stroke(edit place.downlock, jams.downlock, toward: 1)
  place
}

test "the gravity drop overrides the lever, needs no fluid, and leaves the doors open" {
  var rig = cruising()
  rig.leaks.supply = 500_000
  rig.stuck = per_leg(_ => Stuck { door_open: false })
  rig.flight.gravity_drop = true
  rig.run(13_499)
  expect not rig.bays.any(bay => bay.is_locked_down())
  rig.run(1)
  expect rig.bays.all(bay => bay.is_locked_down() and bay.is_door_open())
}

test "the gravity drop stops a bay's leak, but not the supply's" {
  var rig = cruising()
  rig.leaks = Leaks { ..leak_in(each(Leg.all), 2000), supply: 7 }
  rig.flight.lever = each(Lever.all)
  rig.flight.gravity_drop = true
  rig.run(20_000)
  expect rig.hydraulics.spilled == 140_000
}

test "stowing the gravity handle gives the gear back to the lever" {
  var rig = retracting()
  rig.flight.gravity_drop = true
  rig.run(each(1000, 20_000))
  rig.flight.gravity_drop = false
  rig.run(20_000)
  expect is_stowed(rig)
}

test "above 210 knots, dropped main legs hang unlocked until the aircraft slows" {
  var rig = cruising()
  rig.flight.airspeed = each(211.0, 400.0)
  rig.flight.lever = each(Lever.all)
  rig.flight.gravity_drop = true
  rig.run(60_000)
  expect rig.bays.nose.is_locked_down()
  expect rig.bays.left.leg == 900_000 and rig.bays.right.leg == 900_000

  rig.flight.airspeed = 210.0
  rig.run(1500)
  expect rig.bays.left.is_locked_down() and rig.bays.right.is_locked_down()
}

test "the airflow holds a main leg that was dropped in mid-travel" {
  var rig = retracting()
  rig.flight.airspeed = 211.0
  rig.flight.gravity_drop = true
  rig.run(20_000)
  expect 900_000 <= rig.bays.left.leg < 900_100
}

test "the airflow doesn't stop a leg that's fully down from locking" {
  var rig = about_to_go(:up)
  while rig.bays.left.is_locked_down() { rig.run(1) }
  rig.flight.airspeed = 211.0
  rig.flight.gravity_drop = true
  rig.run(500)
  expect rig.bays.left.is_locked_down()
}

test "the gravity drop takes a leg as far as its own jam allows, and the others all the way" {
  at = 333_333
  full = full_travel
  (part, stopped) = each(
    (Part.door, Pose { door: at, leg: 0, uplock: full, downlock: 0 }),
    (Part.uplock, Pose { door: full, leg: 0, uplock: at, downlock: 0 }),
    (Part.leg, Pose { door: full, leg: at, uplock: 0, downlock: 0 }),
    (Part.downlock, Pose { door: full, leg: full, uplock: 0, downlock: at }),
  )
  jammed = each(Leg.all)
  var rig = cruising()
  rig.jams = jam_on(jammed, part, Jam { at })
  rig.flight.gravity_drop = true
  rig.run(13_500)
  expect pose(rig.bays.at(jammed)) == stopped
  expect Leg.all.all(leg => leg == jammed or rig.bays.at(leg).is_locked_down())
}

test "jams that aren't in a falling leg's way cost it no time" {
  var rig = cruising()
  at_the_end = Jam { at: full_travel }
  going_up = Jam { toward: 0 }
  rig.jams.nose = BayJams {
    door: at_the_end,
    leg: at_the_end,
    uplock: Jam { at: 0 },
    downlock: at_the_end,
  }

  rig.jams.left = BayJams {
    door: going_up,
    leg: going_up,
    uplock: Jam { toward: 1 },
    downlock: going_up,
  }

  rig.flight.gravity_drop = true
  rig.run(13_500)
  expect rig.bays.all(bay => bay.is_locked_down())
}

test "a leg falls past jams on a door that's open and an uplock that's released" {
  var rig = retracting()
  rig.jams.left = BayJams { door: Jam {}, uplock: Jam {} }
  rig.flight.gravity_drop = true
  rig.run(13_500)
  expect rig.bays.left.is_locked_down()
}

test "above 210 knots, a dropped leg stops at its jam or in the airflow, whichever comes first" {
  at = each(850_050, 950_000)
  var rig = cruising()
  rig.jams.left.leg = Jam { at }
  rig.flight.airspeed = 211.0
  rig.flight.gravity_drop = true
  rig.run(20_000)
  expect rig.bays.left.leg == min(at, 900_000)
}

test "the gravity drop doesn't force even the least stiff part" {
  var rig = about_to_go(:down)
  rig.jams.left.uplock = Jam { psi: 1 }
  rig.flight.gravity_drop = true
  rig.run(20_000)
  expect rig.bays.left.is_locked_up() and rig.hydraulics.psi() == 3000
}

test "a fall ends at the first jam in its way" (jams: Jams, lever: Lever, pause: Tenths) {
  var rig = about_to_go(lever)
  rig.run(pause * 100)
  before = rig.bays
  rig.jams = jams
  rig.flight.gravity_drop = true
  rig.run(13_500)
  for leg in Leg.all {
    expect pose(rig.bays.at(leg)) == resting_place(before.at(leg), jams.at(leg))
  }
}
