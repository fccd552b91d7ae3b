// What the crew sees. Like the sequencer, the panel knows the gear only through its sensors.
import ./bay { full_travel }
import ./hydraulics { Psi, Volume }
import ./legs { Leg, PerLeg, per_leg }
import ./rig { Rig }
import ./sequencer { Inhibit, max_gear_airspeed }

const landing_airspeed = 140.0
const min_normal_psi: Psi = 1400
const min_normal_reservoir: Volume = 2_000_000

pub type Lamp = locked_down | locked_up | unlocked | disagree

pub type Warning = gear_unsafe | gear_not_down | doors_open | overspeed | low_pressure | low_fluid

pub data Panel { lamps: PerLeg<Lamp>, warnings: List<Warning>, lever_inhibit: Inhibit? }

table lamp(uplock: Bool, downlock_a: Bool, downlock_b: Bool) -> Lamp {
  false | true  | true  => :locked_down
  true  | false | false => :locked_up
  false | false | false => :unlocked
  _     | _     | _     => :disagree
}

pub fn panel(rig: Rig) -> Panel {
  // A lamp shows a disagreement just when its lock sensors contradict each other. Otherwise it
  // shows locked up just when the uplock's sensor does.
  claim every leg: Leg {
    locks = rig.sensors().at(leg)
    contradict = locks.downlock_a != locks.downlock_b or (locks.uplock and locks.downlock_a)
    (result.lamps.at(leg) == :disagree) == contradict
      and (result.lamps.at(leg) == :locked_up) == (locks.uplock and not contradict)
  }

  // While either of its downlock sensors works, no leg is unlocked for landing without a warning.
  claim every leg: Leg {
    stuck = rig.stuck.at(leg)
    has_working_sensor = stuck.downlock_a is none or stuck.downlock_b is none
    if has_working_sensor and rig.bays.at(leg).downlock < full_travel {
      (rig.flight.lever == :up or result.warnings.has(:gear_unsafe))
        and (rig.flight.airspeed >= 140.0 or result.warnings.has(:gear_not_down))
    }
  }

  flight = rig.flight
  sensors = rig.sensors()
  lamps = per_leg(leg => {
    readings = sensors.at(leg)
    lamp(readings.uplock, readings.downlock_a, readings.downlock_b)
  })

  all_down = lamps.all(shown => shown == :locked_down)
  all_up = lamps.all(shown => shown == :locked_up)
  doors_closed = sensors.all(readings => readings.door_closed)
  warnings = Warning.all.filter(warning => match warning {
    :gear_unsafe => if flight.lever == :up { not all_up } else { not all_down }
    :gear_not_down => flight.airspeed < landing_airspeed and not all_down
    :doors_open => not doors_closed
    :overspeed => flight.airspeed > max_gear_airspeed and not (all_up and doors_closed)
    :low_pressure => rig.hydraulics.psi() < min_normal_psi
    :low_fluid => rig.hydraulics.reservoir < min_normal_reservoir
  })

  Panel {
    lamps,
    warnings,
    lever_inhibit: sequencer.inhibit(flight.lever, flight.airspeed, sensors),
  }
}
