// What a caller is told about a rig, in the protocol's units.
import json { Json }
import ./legs { PerLeg }
import ./rig { Rig }
import ./sensors { Sensors }

pub data Report is Json { time_ms: Int, sensors: PerLeg<Sensors> }

pub fn of(rig: Rig) -> Report { Report { time_ms: rig.time_ms, sensors: rig.sensors() } }
