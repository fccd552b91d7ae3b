// What a caller is told about a rig, in the protocol's units.
import json { Json }
import ./rig { Rig }

pub data Report is Json { time_ms: Int }

pub fn of(rig: Rig) -> Report { Report { time_ms: rig.time_ms } }
