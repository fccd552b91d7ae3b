import ./flight { Knots }
import ./fixtures { about_to_go, airborne, cruising, retracting }
import ./legs { Leg }
import ./sensors { Stuck }

test "the lamps follow healthy gear" {
  expect panel(Rig()).lamps == per_leg(_ => Lamp.locked_down)
  expect panel(Rig()).warnings.is_empty()
  expect panel(retracting()).lamps == per_leg(_ => Lamp.unlocked)
  expect panel(retracting()).warnings == [:gear_unsafe, :doors_open]
  expect panel(cruising()).lamps == per_leg(_ => Lamp.locked_up)
  expect panel(cruising()).warnings.is_empty()
}

test "one dead downlock sensor takes away a leg's green, and keeps its door open" {
  var rig = about_to_go(:down)
  rig.stuck.right = each(Stuck { downlock_a: false }, Stuck { downlock_b: false })
  rig.run(20_000)
  expect rig.bays.right.is_locked_down()
  expect panel(rig).lamps == PerLeg { nose: :locked_down, left: :locked_down, right: :disagree }
  expect panel(rig).warnings == [:gear_unsafe, :doors_open]
}

test "a false green takes two stuck sensors" {
  var rig = retracting()
  rig.stuck.left.downlock_a = true
  expect panel(rig).lamps.left == :disagree
  rig.stuck.left.downlock_b = true
  expect panel(rig).lamps.left == :locked_down

  rig.run(20_000)  // The uplock's sensor then contradicts them.
  expect panel(rig).lamps.left == :disagree
}

test "the panel says why the lever isn't followed" {
  var rig = Rig()
  expect panel(rig).lever_inhibit is none
  rig.flight.lever = :up
  expect panel(rig).lever_inhibit == :weight_on_wheels
  rig.flight.weight_on = per_leg(_ => false)
  expect panel(rig).lever_inhibit == :too_slow
  rig.flight.lever = :down
  rig.flight.airspeed = 271.0
  expect panel(rig).lever_inhibit == :too_fast
}

test "the panel doesn't know of weight that no sensor reports" {
  var rig = about_to_go(:up)
  rig.flight.weight_on.left = true
  rig.stuck.left.weight = false
  rig.run(20_000)
  expect panel(rig) == Panel {
    lamps: per_leg(_ => Lamp.locked_down),
    warnings: [:gear_unsafe, :doors_open],
    lever_inhibit: none,
  }
}

fn warnings_at(take rig: Rig, airspeed: Knots) -> List<Warning> {
  rig.flight.airspeed = airspeed
  panel(rig).warnings
}

test "the crew is warned of flying too slowly with the gear up, or too fast with it down" {
  expect warnings_at(cruising(), 139.0) == [:gear_not_down]
  expect warnings_at(cruising(), 140.0).is_empty()
  expect warnings_at(cruising(), 271.0).is_empty()
  expect warnings_at(airborne(), 270.0).is_empty()
  expect warnings_at(airborne(), 271.0) == [:overspeed]
}

test "dropped gear counts as down, but is unsafe until the lever matches it" {
  var rig = cruising()
  rig.flight.gravity_drop = true
  rig.run(13_500)
  expect warnings_at(rig, 130.0) == [:gear_unsafe, :doors_open]
  rig.flight.lever = :down
  expect warnings_at(rig, 130.0) == [:doors_open]
}

test "one bay that doesn't read as stowed is enough for a warning" {
  leg = each(Leg.all)
  var rig = cruising()
  rig.stuck.at(leg) = Stuck { uplock: false }
  expect warnings_at(rig, 271.0) == [:gear_unsafe, :overspeed]
  rig.stuck.at(leg) = Stuck { door_closed: false }
  expect warnings_at(rig, 271.0) == [:doors_open, :overspeed]
}

test "the pressure is low once it's below 1,400 psi" {
  var rig = Rig()
  rig.pump_failed = true
  rig.leaks.supply = 100
  for _ in 0..5000 {
    rig.run(1)
    expect panel(rig).warnings.has(:low_pressure) == (rig.hydraulics.psi() < 1400)
  }

  expect panel(rig).warnings == [:low_pressure]
}

test "a slow leak warns of low fluid before the pressure goes" {
  var rig = cruising()
  rig.leaks.supply = 100
  rig.run(55_000)
  expect panel(rig).warnings.is_empty()
  rig.run(1)
  expect panel(rig).warnings == [:low_fluid]
  rig.run(30_000)
  expect panel(rig).warnings == [:low_pressure, :low_fluid]
}
