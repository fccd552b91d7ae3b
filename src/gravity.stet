// The gravity drop. A cable frees the doors and then the uplocks, the legs fall by their own
// weight, and springs set the downlocks. It needs no fluid and no sensor, and nothing closes the
// doors.
import ./bay { Bay, Motion, Travel, full_travel }
import ./flight { Flight }
import ./legs { Leg }

// The airflow helps the nose leg down, but above this speed it holds a main leg short of its lock.
const max_locking_airspeed = 210.0
const held_by_airflow_at = full_travel * 9 / 10

const door_speed = 400
const lock_speed = 2000
const leg_speed = 100

// In millionths of the part's travel each millisecond.
table speed(motion: Motion) -> Travel {
  :open_door                          => door_speed
  :release_uplock or :engage_downlock => lock_speed
  :lower_leg                          => leg_speed
  :close_door or :release_downlock or :raise_leg or :engage_uplock => 0
}

// How long a bay takes to finish falling, if the airflow doesn't hold it.
pub spec fn ms_to_fall(bay: Bay) -> Int {
  claim 0 <= result <= 13_500
  claim if result == 0 { bay.leg == full_travel and bay.downlock == full_travel }

  (full_travel - bay.door).ceil_div(door_speed)
    + bay.uplock.ceil_div(lock_speed)
    + (full_travel - bay.leg).ceil_div(leg_speed)
    + (full_travel - bay.downlock).ceil_div(lock_speed)
}

// Lets a bay fall for one millisecond.
pub fn fall(edit bay: Bay, leg: Leg, flight: Flight) {
  claim if flight.airspeed <= max_locking_airspeed {
    ms_to_fall(bay) == max(ms_to_fall(old bay) - 1, 0)
  }

  motion = bay.next_motion(if bay.is_door_open() { :extend } else { :open_door }) else return
  fights_airflow = leg != :nose and flight.airspeed > max_locking_airspeed
  if motion == :lower_leg and fights_airflow and bay.leg >= held_by_airflow_at { return }
  bay.move(motion, speed(motion), flight.has_weight_on_wheels())
}
