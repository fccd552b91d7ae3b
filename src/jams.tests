// What jams do to parts that the hydraulics drive. gravity.tests has what they do to a fall.
import ./fixtures {
  Pose, about_to_go, cruising, is_ready_to_land, is_stowed, jam_on, leak_in, pose, retracting,
  retracting_at,
}
import ./flight { Lever }
import ./hydraulics { Hydraulics }
import ./legs { Leg, per_leg }

test "a jam stops its own part exactly where it catches, and no later step is taken" {
  at = 333_333
  full = full_travel
  (lever, part, stopped) = each(
    (Lever.down, Part.door, Pose { door: at, leg: 0, uplock: full, downlock: 0 }),
    (Lever.down, Part.uplock, Pose { door: full, leg: 0, uplock: at, downlock: 0 }),
    (Lever.down, Part.leg, Pose { door: full, leg: at, uplock: 0, downlock: 0 }),
    (Lever.down, Part.downlock, Pose { door: full, leg: full, uplock: 0, downlock: at }),
    (Lever.up, Part.door, Pose { door: at, leg: full, uplock: 0, downlock: full }),
    (Lever.up, Part.downlock, Pose { door: full, leg: full, uplock: 0, downlock: at }),
    (Lever.up, Part.leg, Pose { door: full, leg: at, uplock: 0, downlock: 0 }),
    (Lever.up, Part.uplock, Pose { door: full, leg: 0, uplock: at, downlock: 0 }),
  )
  jammed = each(Leg.all)
  var rig = about_to_go(lever)
  rig.jams = jam_on(jammed, part, Jam { at })
  rig.run(20_000)
  expect pose(rig.bays.at(jammed)) == stopped

  arrived = if lever == :up { cruising().bays.nose } else { Bay.parked() }
  expect Leg.all.all(leg => leg == jammed or rig.bays.at(leg) == arrived)
}

test "a jam with no position holds its part wherever it is, until it's cleared" {
  var rig = retracting()
  rig.jams.left.leg = Jam {}
  rig.flight.lever = each(Lever.all)
  rig.run(20_000)
  expect rig.bays.left == retracting().bays.left

  rig.jams = per_leg(_ => BayJams {})
  rig.run(20_000)
  expect if rig.flight.lever == :up { is_stowed(rig) } else { is_ready_to_land(rig) }
}

test "a door that jams only as it closes lets its leg through" {
  var rig = about_to_go(:down)
  rig.jams.right.door = Jam { at: 250_000, toward: 0 }
  rig.run(20_000)
  expect pose(rig.bays.right)
    == Pose { door: 250_000, leg: full_travel, uplock: 0, downlock: full_travel }
}

test "a jam that's behind a part doesn't slow it" {
  var healthy = retracting(), jammed = retracting()
  jammed.jams.left.leg = Jam { at: jammed.bays.left.leg + 1 }
  healthy.run(5000)
  jammed.run(5000)
  expect jammed.bays == healthy.bays and jammed.hydraulics == healthy.hydraulics
}

test "a held part takes no fluid, but its bay's leak runs" {
  var rig = about_to_go(:down)
  rig.jams = per_leg(_ => BayJams { door: Jam {} })
  rig.pump_failed = true
  rig.run(1000)
  expect rig.hydraulics == Hydraulics.charged()

  rig.pump_failed = false
  rig.leaks.bays.left = 50
  rig.run(1000)
  expect rig.hydraulics.spilled == 50_000
}

test "a held leg leaves more fluid for the others" {
  var rig = about_to_go(:up)
  rig.jams.right.leg = Jam {}
  rig.run(6000)
  expect rig.bays.left.leg < retracting().bays.left.leg
}

test "a stiff part moves at its usual speed with its psi, and not at all with less" {
  var usual = retracting_at(1500), stiff = copy usual
  needed = usual.hydraulics.psi() + each(0, 1)
  stiff.jams.nose.leg = Jam { psi: needed }
  is_enough = needed == usual.hydraulics.psi()
  held_at = usual.bays.nose
  usual.run(1)
  stiff.run(1)
  expect usual.bays.nose != held_at
  expect stiff.bays.nose == if is_enough { usual.bays.nose } else { held_at }
}

test "a stiff part stops at its jam, and is forced on in the next millisecond" {
  var rig = about_to_go(:down)
  rig.jams.nose.door = Jam { at: 7, psi: 1 }
  rig.run(1)
  expect rig.bays.nose.door == 7
  rig.run(1)
  expect rig.bays.nose.door > 7
}

test "a stiff part with no position is held again whenever the pressure sags" {
  var rig = about_to_go(:down)
  rig.jams.left.door = Jam { psi: 2500 }
  rig.stuck.nose.door_open = true  // An interlock holds these two legs, so they take no fluid.
  rig.stuck.right.door_open = true
  rig.pump_failed = true
  rig.run(20_000)
  expect 0 < rig.bays.left.door < full_travel
  expect rig.hydraulics.psi() == 2499
}

test "a stiff part gets the pressure that's left after its leak and the bays before it" {
  (leg, leak, moves) = each((Leg.nose, 0, true), (Leg.nose, 1, false), (Leg.left, 0, false))
  var rig = about_to_go(:down)
  rig.jams = jam_on(leg, :door, Jam { psi: 3000 })
  rig.leaks = leak_in(leg, leak)
  rig.run(1)
  expect (rig.bays.at(leg).door > 0) == moves
}

test "the interlocks still hold a stiff part" {
  var rig = about_to_go(:up)
  rig.jams.left = BayJams { downlock: Jam { psi: 1 }, leg: Jam { psi: 1 } }
  if each(true, false) {
    rig.flight.weight_on.nose = true
    rig.stuck.nose.weight = false
  } else {
    rig.stuck.left.door_open = true
  }

  rig.run(20_000)
  expect rig.bays.left.is_locked_down()
}
