// Decides what each bay should do next. It knows the gear only through its sensors, so a stuck one
// misleads it. It remembers nothing, so the lever can be reversed at any moment.
import ./bay { Command }
import ./flight { Knots, Lever }
import ./legs { PerLeg }
import ./sensors { Sensors }

const min_retraction_airspeed = 100.0
pub const max_gear_airspeed = 270.0

// A reason not to follow the lever.
pub type Inhibit = weight_on_wheels | too_slow | too_fast

pub fn inhibit(lever: Lever, airspeed: Knots, sensors: PerLeg<Sensors>) -> Inhibit? {
  match lever {
    :up if sensors.any(leg => leg.weight) => :weight_on_wheels
    :up if airspeed < min_retraction_airspeed => :too_slow
    :down if airspeed > max_gear_airspeed => :too_fast
    :up | :down => none
  }
}

// While the lever is inhibited, a leg that's locked up stays there, and any other goes down.
pub fn command(lever: Lever, is_inhibited: Bool, sensors: Sensors) -> Command? {
  claim if result == :retract { lever == :up and not is_inhibited }

  wants_up = if is_inhibited { sensors.uplock } else { lever == :up }
  has_arrived = if wants_up { sensors.uplock } else { sensors.downlock_a and sensors.downlock_b }
  if has_arrived {
    return if sensors.door_closed { none } else { :close_door }
  }

  if not sensors.door_open { return :open_door }
  if wants_up { :retract } else { :extend }
}
