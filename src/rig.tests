// The whole gear at work: its timing, its interlocks, and how its bays share and lose their fluid.
import ./fixtures {
  Tenths, about_to_go, airborne, cruising, is_ready_to_land, is_stowed, leak_in, retracting,
  retracting_at,
}
import ./flight { Lever }

test "the gear retracts in 16 to 17 seconds, and takes as long to extend" {
  var rig = about_to_go(:up)
  rig.run(16_000)
  expect not is_stowed(rig)
  rig.run(1000)
  expect is_stowed(rig)

  rig.flight.lever = :down
  rig.run(16_000)
  expect not is_ready_to_land(rig)
  rig.run(1000)
  expect is_ready_to_land(rig)
}

test "a reversal turns the legs around where they are" {
  var rig = retracting()
  turned_at = rig.bays.left.leg
  expect 0 < turned_at < full_travel
  rig.flight.lever = :down
  rig.run(1)
  expect turned_at < rig.bays.left.leg <= turned_at + 200
}

test "healthy gear ends up where the lever does" (pauses: [Tenths; 3], last: Lever) {
  var rig = airborne()
  for pause in pauses {
    rig.flight.lever = if rig.flight.lever == :up { :down } else { :up }
    rig.run(pause * 100)
  }

  rig.flight.lever = last
  rig.run(20_000)
  expect if last == :up { is_stowed(rig) } else { is_ready_to_land(rig) }
}

test "weight on one wheel holds every leg down, even if its sensor is stuck" {
  loaded = each(Leg.all)
  var rig = about_to_go(:up)
  rig.flight.weight_on.at(loaded) = true
  rig.stuck.at(loaded).weight = each(true, false)
  rig.run(20_000)
  expect rig.bays.all(bay => bay.is_locked_down())
}

test "weight that no sensor reports stops rising legs where they are" {
  var rig = retracting()
  rig.stuck = per_leg(_ => Stuck { weight: false })
  rig.flight.weight_on.at(each(Leg.all)) = true
  rig.run(20_000)
  expect rig.bays == retracting().bays
}

test "weight that no sensor reports keeps a raised leg from locking up" {
  var rig = retracting()
  while rig.bays.nose.leg > 0 { rig.run(1) }
  at_touchdown = rig.bays
  rig.stuck.left.weight = false
  rig.flight.weight_on.left = true
  rig.run(20_000)
  expect rig.bays == at_touchdown

  rig.stuck.left.weight = none
  rig.run(20_000)
  expect is_ready_to_land(rig)
}

test "a part that an interlock holds takes no fluid" {
  var rig = about_to_go(:down)
  rig.stuck = per_leg(_ => Stuck { door_open: true })
  rig.pump_failed = true
  rig.run(1000)
  expect rig.hydraulics == Hydraulics.charged()
}

test "a leg moves faster when it has the pump to itself" {
  var alone = about_to_go(:up)
  alone.stuck.nose.uplock = true
  alone.stuck.right.uplock = true
  alone.run(6000)
  expect alone.bays.right == Bay.parked()
  expect alone.bays.left.leg < retracting().bays.left.leg - full_travel / 10
}

test "a main leg needs over 1,200 psi to rise" {
  psi = each(1200, 1220)
  var rig = retracting_at(psi)
  rig.run(1)
  expect (rig.bays.left.leg < retracting_at(psi).bays.left.leg) == (psi > 1200)
}

test "a pressure that can't lift any leg still lowers them all" {
  var rig = retracting_at(500)
  rig.flight.lever = :down
  rig.run(1)
  expect Leg.all.all(leg => rig.bays.at(leg).leg > retracting_at(500).bays.at(leg).leg)
}

test "the reserve hides a failed pump, but can't even open the doors" {
  var rig = cruising()
  rig.pump_failed = true
  rig.run(10_000)
  expect rig.hydraulics.psi() == 3000

  rig.flight.lever = :down
  rig.run(20_000)
  expect not rig.bays.any(bay => bay.is_door_closed() or bay.is_door_open())

  rig.pump_failed = false
  rig.run(20_000)
  expect is_ready_to_land(rig)
}

test "legs that lose their pressure stay where they are" {
  var rig = retracting()
  rig.pump_failed = true
  rig.leaks.bays.nose = 500_000
  rig.flight.lever = each(Lever.all)
  rig.run(5000)
  expect rig.bays == retracting().bays
}

test "a small leak slows the gear, and spills about what it's rated at" {
  var rig = airborne()
  rig.leaks.supply = 50
  rig.run(10_000)
  expect rig.hydraulics.spilled == 500_000

  rig.flight.lever = :up
  rig.run(17_000)
  expect not is_stowed(rig)
  rig.run(3000)
  expect is_stowed(rig)
}

test "a large leak leaves enough pressure to open the doors, but not to lift the legs" {
  var rig = about_to_go(:up)
  rig.leaks.supply = 900
  rig.run(60_000)
  expect rig.bays.all(bay => bay.downlock == 0 and bay.leg == full_travel)
  expect rig.hydraulics.reservoir == 0 and rig.hydraulics.reserve == 0
}

test "a leak in a bay's line hides until its valve opens" {
  var rig = cruising()
  rig.leaks = each(leak_in(:nose, 2000), leak_in(:left, 2000), leak_in(:right, 500_000))
  rig.run(10_000)
  expect rig.hydraulics == Hydraulics.charged()

  rig.flight.lever = :down
  rig.run(60_000)
  expect rig.hydraulics.reservoir == 0
  expect not rig.bays.any(bay => bay.is_locked_down())
}

test "a bay's leak runs with its own valve, and with no other" {
  leaking = each(Leg.all)
  commanded = each(Leg.all)
  var rig = Rig()
  rig.leaks = leak_in(leaking, 50)
  rig.stuck.at(commanded).door_closed = false  // The sequencer keeps trying to close this door.
  rig.run(1000)
  expect rig.hydraulics.spilled == if leaking == commanded { 50_000 } else { 0 }
}

test "mending a leak doesn't bring back the fluid" {
  var rig = Rig()
  rig.leaks.supply = 100
  rig.run(10_000)
  rig.leaks = Leaks {}
  rig.run(10_000)
  expect rig.hydraulics.reservoir == 6_500_000
}
