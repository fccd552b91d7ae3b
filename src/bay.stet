// One wheel bay's machinery: a door, a leg, and the locks that hold the leg up and down.
//
// The interlocks here are mechanical. They go by where the parts really are, so they hold whatever
// the sensors read and whatever the sequencer commands.

pub const full_travel = 1_000_000

// How far a door is open, a leg is extended or a lock is engaged, in millionths.
pub type Travel = Int where 0 <= it <= full_travel

// A travel as callers read and write it, from 0 to 1.
pub fn fraction(travel: Travel) -> F64 { F64(travel) / F64(full_travel) }

pub type Command = open_door | close_door | extend | retract

pub type Part = door | leg | uplock | downlock

// An end of a part's travel. At 1 a door is open, a leg is extended and a lock is engaged.
pub type End = Int where 0 <= it <= 1

// To extend or retract a leg takes three motions, since it has a lock at each end.
pub table Motion   | part: Part | toward: End {
  open_door        | :door      | 1
  close_door       | :door      | 0
  release_uplock   | :uplock    | 0
  lower_leg        | :leg       | 1
  engage_downlock  | :downlock  | 1
  release_downlock | :downlock  | 0
  raise_leg        | :leg       | 0
  engage_uplock    | :uplock    | 1
}

pub type Bay {
  pub readonly door: Travel,
  pub readonly leg: Travel,
  pub readonly uplock: Travel,
  pub readonly downlock: Travel,
}
  // A lock holds only a leg that has reached it.
  claim @uplock == 0 or @leg == 0
  claim @downlock == 0 or @leg == full_travel

  // The door is fully open unless the leg is locked out of its way.
  claim @door == full_travel or @uplock == full_travel or @downlock == full_travel

  // A leg never moves through a door that isn't fully open.
  claim every method { clears_door(old self, self) }

pub fn Bay.parked() -> Bay {
  Bay { door: 0, leg: full_travel, uplock: 0, downlock: full_travel }
}

pub fn Bay.is_door_open(self) -> Bool { @door == full_travel }
pub fn Bay.is_door_closed(self) -> Bool { @door == 0 }
pub fn Bay.is_locked_up(self) -> Bool { @uplock == full_travel }
pub fn Bay.is_locked_down(self) -> Bool { @downlock == full_travel }

pub fn Bay.position(self, part: Part) -> Travel {
  match part {
    :door => @door
    :leg => @leg
    :uplock => @uplock
    :downlock => @downlock
  }
}

// Whether the leg stayed still, or else its door was fully open throughout.
pub spec fn clears_door(before: Bay, after: Bay) -> Bool {
  after.leg == before.leg or (before.door == full_travel and after.door == full_travel)
}

// Whether any stage of a retraction has advanced: the downlock, the leg or the uplock.
pub spec fn has_retracted(before: Bay, after: Bay) -> Bool {
  after.downlock < before.downlock or after.leg < before.leg or after.uplock > before.uplock
}

// Returns what has to move next to carry out a command, or none if it's done. It depends only on
// where the parts are, so a command can be reversed at any moment.
pub fn Bay.next_motion(self, command: Command) -> Motion? {
  match command {
    :open_door if not @is_door_open() => :open_door
    :close_door if not @is_door_closed() => :close_door
    :extend if @uplock > 0 => :release_uplock
    :extend if @leg < full_travel => :lower_leg
    :extend if not @is_locked_down() => :engage_downlock
    :retract if @downlock > 0 => :release_downlock
    :retract if @leg > 0 => :raise_leg
    :retract if not @is_locked_up() => :engage_uplock
    :open_door | :close_door | :extend | :retract => none
  }
}

// The interlocks. `has_weight` is true if any of the aircraft's wheels has weight on it.
pub fn Bay.allows(self, motion: Motion, has_weight: Bool) -> Bool {
  match motion {
    :open_door => true
    :close_door => @is_locked_up() or @is_locked_down()
    :release_uplock => @is_door_open()
    :lower_leg => @is_door_open() and @uplock == 0
    :engage_downlock => @leg == full_travel
    :release_downlock => @is_door_open() and not has_weight
    :raise_leg => @is_door_open() and @downlock == 0 and not has_weight
    :engage_uplock => @leg == 0 and not has_weight
  }
}

// Moves one part by `distance` or to its stop, unless an interlock holds it.
pub fn Bay.move(edit self, motion: Motion, distance: Travel, has_weight: Bool) {
  claim if has_weight { not has_retracted(old self, self) }

  // Only the motion's own part moves, and toward the end that the Motion table gives.
  claim every part: Part {
    from = (old self).position(part)
    is_moved = part == motion.part and (old self).allows(motion, has_weight)
    step = if motion.toward == 1 { distance } else { -distance }
    @position(part) == if is_moved { (from + step).clamp(0, full_travel) } else { from }
  }

  if not @allows(motion, has_weight) { return }

  // This spells the table out for speed. Looking up `part` and `toward` made a gravity drop take at
  // least 15% longer to simulate.
  match motion {
    :open_door => @door = forward(@door, distance)
    :close_door => @door = back(@door, distance)
    :release_uplock => @uplock = back(@uplock, distance)
    :lower_leg => @leg = forward(@leg, distance)
    :engage_downlock => @downlock = forward(@downlock, distance)
    :release_downlock => @downlock = back(@downlock, distance)
    :raise_leg => @leg = back(@leg, distance)
    :engage_uplock => @uplock = forward(@uplock, distance)
  }
}

fn forward(position: Travel, distance: Travel) -> Travel { min(position + distance, full_travel) }
fn back(position: Travel, distance: Travel) -> Travel { max(position - distance, 0) }
