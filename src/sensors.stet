// The switches in each bay. Each trips only at the very end of its part's travel.
import ./bay { Bay }

pub data Sensors {
  door_open: Bool,
  door_closed: Bool,
  uplock: Bool,
  downlock_a: Bool,
  downlock_b: Bool,
  weight: Bool,
}

// What each of a bay's sensors is stuck at, or none if it works.
pub data Stuck {
  door_open: Bool? = none,
  door_closed: Bool? = none,
  uplock: Bool? = none,
  downlock_a: Bool? = none,
  downlock_b: Bool? = none,
  weight: Bool? = none,
}

pub fn sense(bay: Bay, has_weight: Bool, stuck: Stuck) -> Sensors {
  Sensors {
    door_open: stuck.door_open else bay.is_door_open(),
    door_closed: stuck.door_closed else bay.is_door_closed(),
    uplock: stuck.uplock else bay.is_locked_up(),
    downlock_a: stuck.downlock_a else bay.is_locked_down(),
    downlock_b: stuck.downlock_b else bay.is_locked_down(),
    weight: stuck.weight else has_weight,
  }
}
