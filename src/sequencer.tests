import ./bay { Bay }
import ./fixtures { about_to_go, cruising, is_ready_to_land, is_stowed, retracting }
import ./legs { Leg }

test "settling back on the runway brings rising legs down again" {
  var rig = retracting()
  rig.flight.weight_on.at(each(Leg.all)) = true
  rig.run(20_000)
  expect is_ready_to_land(rig)
}

test "any one weight sensor that's stuck on keeps the gear down in the air" {
  var rig = about_to_go(:up)
  rig.stuck.at(each(Leg.all)).weight = true
  rig.run(20_000)
  expect is_ready_to_land(rig)
}

test "the gear retracts at 100 knots or more" {
  var rig = about_to_go(:up)
  rig.flight.airspeed = each(99.0, 100.0)
  rig.run(20_000)
  expect if rig.flight.airspeed == 100.0 { is_stowed(rig) } else { is_ready_to_land(rig) }
}

test "slowing below 100 knots brings rising legs down again, but leaves stowed ones up" {
  var rising = retracting(), stowed = cruising()
  rising.flight.airspeed = 99.9
  stowed.flight.airspeed = 99.9
  rising.run(20_000)
  stowed.run(20_000)
  expect is_ready_to_land(rising) and is_stowed(stowed)
}

test "the gear extends at 270 knots or less" {
  var rig = about_to_go(:down)
  rig.flight.airspeed = each(270.0, 271.0)
  rig.run(20_000)
  expect if rig.flight.airspeed == 270.0 { is_ready_to_land(rig) } else { is_stowed(rig) }
}

test "passing 270 knots before the legs unlock closes their doors again" {
  var rig = about_to_go(:down)
  rig.run(1000)
  rig.flight.airspeed = 300.0
  rig.run(20_000)
  expect is_stowed(rig)
}

test "passing 270 knots doesn't stop a leg that has left its uplock" {
  var rig = about_to_go(:down)
  while rig.bays.any(bay => bay.is_locked_up()) { rig.run(1) }
  rig.flight.airspeed = 300.0
  rig.run(20_000)
  expect is_ready_to_land(rig)
}

test "an uplock sensor that's stuck off lets its leg down while the lever is inhibited" {
  (lever, airspeed) = each((Lever.down, 300.0), (Lever.up, 90.0))
  var rig = cruising()
  rig.stuck.left.uplock = false
  rig.flight.lever = lever
  rig.flight.airspeed = airspeed
  rig.run(20_000)
  expect rig.bays == PerLeg { ..cruising().bays, left: Bay.parked() }
}

test "a door sensor that's stuck either way strands only its own leg" {
  var rig = about_to_go(:down)
  rig.stuck.left.door_open = each(true, false)
  rig.run(20_000)
  expect rig.bays.left.is_locked_up()
  expect rig.bays.nose == Bay.parked() and rig.bays.right == Bay.parked()
}

test "a door that always reads as closed is left open, once its leg is through" {
  var rig = about_to_go(:down)
  rig.stuck.left.door_closed = true
  rig.run(20_000)
  expect rig.bays.left.is_locked_down() and rig.bays.left.is_door_open()
}
