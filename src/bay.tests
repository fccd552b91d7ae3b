// Carries out a command in the air, a whole motion at a time, and returns the motions.
fn Bay.finish(edit self, command: Command) -> List<Motion> {
  var motions = List<Motion>()
  while @next_motion(command) is some(motion) and @allows(motion, false) {
    @move(motion, full_travel, false)
    motions.push(motion)
  }

  motions
}

test "a leg is unlocked, moved and locked again, in each direction" {
  var bay = Bay.parked()
  expect bay.finish(:open_door) == [:open_door]
  expect bay.finish(:retract) == [:release_downlock, :raise_leg, :engage_uplock]
  expect bay.finish(:extend) == [:release_uplock, :lower_leg, :engage_downlock]
  expect bay.finish(:close_door) == [:close_door]
  expect bay == Bay.parked()
}

test "a door that's a hair short of open holds the leg" {
  var bay = Bay.parked()
  bay.move(:open_door, full_travel - 1, false)
  expect bay.finish(:retract).is_empty()
}

test "a door won't close until its leg is fully locked" {
  var bay = Bay.parked()
  _ = bay.finish(:open_door)
  bay.move(:release_downlock, 1, false)
  expect bay.finish(:close_door).is_empty()
}

test "nothing unlocks a parked leg" (moves: List<(Motion, Travel)>) {
  var bay = Bay.parked()
  for (motion, distance) in moves { bay.move(motion, distance, true) }
  expect bay.is_locked_down()
}
