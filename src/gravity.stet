// The gravity drop. A cable frees the doors and then the uplocks, the legs fall by their own
// weight, and springs set the downlocks. It needs no fluid and no sensor, and nothing closes the
// doors. No pressure is behind it, so it never overcomes a jam, even a stiff one.
import ./bay { Bay, Motion, Travel, full_travel }
import ./flight { Flight }
import ./jams { BayJams, obeys_jams, stands_between }
import ./legs { Leg }

// The airflow helps the nose leg down, but above this speed it holds a main leg short of its lock.
const max_locking_airspeed = 210.0
const held_by_airflow_at = full_travel * 9 / 10

const door_speed = 400
const lock_speed = 2000
const leg_speed = 100

// In millionths of the part's travel each millisecond.
table speed(motion: Motion) -> Travel {
  :open_door                          => door_speed
  :release_uplock or :engage_downlock => lock_speed
  :lower_leg                          => leg_speed
  :close_door or :release_downlock or :raise_leg or :engage_uplock => 0
}

// How long a bay takes to finish falling, if neither the airflow nor a jam holds it.
pub spec fn ms_to_fall(bay: Bay) -> Int {
  claim 0 <= result <= 13_500
  claim if result == 0 { bay.leg == full_travel and bay.downlock == full_travel }

  (full_travel - bay.door).ceil_div(door_speed)
    + bay.uplock.ceil_div(lock_speed)
    + (full_travel - bay.leg).ceil_div(leg_speed)
    + (full_travel - bay.downlock).ceil_div(lock_speed)
}

// Whether no jam stands between any of a bay's parts and the end of its fall.
pub spec fn is_way_clear(bay: Bay, jams: BayJams) -> Bool {
  not stands_between(jams.door, bay.door, full_travel)
    and not stands_between(jams.uplock, bay.uplock, 0)
    and not stands_between(jams.leg, bay.leg, full_travel)
    and not stands_between(jams.downlock, bay.downlock, full_travel)
}

// Whether a bay whose way was clear is `ms` nearer to the end of its fall, or has reached it.
pub spec fn has_fallen_for(before: Bay, after: Bay, jams: BayJams, ms: Int) -> Bool {
  not is_way_clear(before, jams)
    or (is_way_clear(after, jams) and ms_to_fall(after) == max(ms_to_fall(before) - ms, 0))
}

// Lets a bay fall for one millisecond.
pub fn fall(edit bay: Bay, leg: Leg, flight: Flight, jams: BayJams) {
  claim if flight.airspeed <= max_locking_airspeed { has_fallen_for(old bay, bay, jams, 1) }
  claim obeys_jams(old bay, bay, jams, 0)

  motion = bay.next_motion(if bay.is_door_open() { :extend } else { :open_door }) else return
  fights_airflow = leg != :nose and flight.airspeed > max_locking_airspeed
  if motion == :lower_leg and fights_airflow and bay.leg >= held_by_airflow_at { return }
  distance = min(speed(motion), jams.free_travel(bay, motion, psi: 0))
  bay.move(motion, distance, flight.has_weight_on_wheels())
}
