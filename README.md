# Landing Gear Test Rig

A UDP server that simulates an invented airliner's landing gear, for flight computer developers who need it to fail in instructive ways. Three legs, their doors and their locks share one pump and a small pressure reserve. You send the lever, the airspeed, the weight on the wheels and any faults, and get back raw sensors, cockpit indications and where the parts really are.

    stet build
    tmp/main --port 9000

It listens on 127.0.0.1 only, and keeps its rigs in memory. This flight loses its fluid, and lands by gravity:

```python
import json, socket

server = socket.socket(type=socket.SOCK_DGRAM)
server.connect(("127.0.0.1", 9000))

def step(**request):
    server.send(json.dumps({"rig": "demo", **request}).encode())
    print(*json.loads(server.recv(2048))["state"]["cockpit"]["lamps"].values())

step(reset=True, weight_on=[], airspeed=230, lever="up", run_ms=20000)
step(leaks={"left": 1500}, lever="down", run_ms=40000)
step(gravity_drop=True, run_ms=15000)
step(airspeed=180, run_ms=2000)
step(stuck={"right": {"downlock_b": False}})
```
```text
locked_up locked_up locked_up
locked_up locked_up locked_up
locked_down unlocked unlocked
locked_down locked_down locked_down
locked_down locked_down disagree
```

## Requests
A request is one JSON object in a datagram of up to 8,192 bytes. Only `rig` is required. A setting that's left out stays as it was, and one that's given is replaced whole, so `"leaks": {}` mends every leak.

| Field | Meaning |
|-|-|
| `rig` | A name of 1 to 64 bytes. A new name gets a parked aircraft. Callers that use the same name share a rig. |
| `seq` | A number that rises with each request to this rig. Sending the last numbered request again just returns the present state, so it's safe to retry. A request with no `seq` always runs. |
| `reset` | `true` first restores a parked aircraft with all its fluid, no faults and its clock at 0. |
| `lever` | `"up"` or `"down"`. It can be reversed at any moment. |
| `gravity_drop` | `true` pulls the handle, and `false` stows it. |
| `airspeed` | Knots, from 0. |
| `weight_on` | A list of the wheels with weight on them, from `"nose"`, `"left"` and `"right"`. |
| `stuck` | For any leg, what any of its sensors is stuck at. |
| `leaks` | Whole mL/s at full pressure, up to 500,000. A `supply` leak always runs. A `nose`, `left` or `right` leak runs only while that bay is commanded to move. |
| `pump_failed` | `true` leaves only the reserve. |
| `run_ms` | How long to simulate once the settings are applied, up to 60,000. **Time passes only when you ask,** so every run repeats exactly. |

## Replies
A reply is `{"ok": true, "rig": …, "seq": …, "state": …}`, with `seq` only if you sent one. The state has:

| Field | Meaning |
|-|-|
| `time_ms` | The rig's clock. |
| `sensors` | For each leg, the switches `door_open`, `door_closed`, `uplock`, `downlock_a`, `downlock_b` and `weight`. |
| `cockpit.lamps` | For each leg, `locked_down`, `locked_up`, `unlocked`, or `disagree` if its lock sensors contradict each other. |
| `cockpit.warnings` | Any of `gear_unsafe` (a lamp doesn't match the lever), `gear_not_down` (below 140 knots), `doors_open`, `overspeed` (not stowed above 270 knots), `low_pressure` (below 1,400 psi) and `low_fluid` (below 2 L in the reservoir). |
| `cockpit.lever_inhibit` | Only there if the lever is overruled. Retraction is by `weight_on_wheels` or `too_slow` (below 100 knots), and extension by `too_fast` (above 270). |
| `hydraulics` | `psi`, `reserve_ml` and `reservoir_ml`. |
| `truth` | For each leg, how far its `door` is open, its `leg` is extended, and its `uplock` and `downlock` are engaged, from 0 to 1. |

A refusal changes nothing. It has `"ok": false`, a `detail` in words, and one of these as its `error`:
- `bad_request`: the JSON is malformed, or a field is unknown or out of range.
- `stale`: the `seq` isn't above the rig's last, which is given as `last_seq`.
- `full`: there are 10,000 rigs, all used within the hour. Any that were idle for longer would have been dropped to make room.

## The aircraft
Each bay opens its door, releases one lock, moves its leg, engages the other lock and closes its door. That takes about 16 seconds. The pump moves 250 mL/s from a 7.5 L reservoir into a 500 mL reserve, which is at 3,000 psi when it's full. The three legs want 525 mL/s, so the pressure sags and they all slow down. Below 1,200 psi, a main leg can't be lifted.

The sequencer goes by the sensors, so a stuck one can strand a leg or leave a door open. The interlocks for the doors and for weight are mechanical, and no sensor fools them.

The gravity drop overrides the lever and leaves the doors open. Above 210 knots, the airflow holds the main legs short of their locks.

## What's proved
For any flight and any faults:
- With weight on any wheel, or with the lever down, no leg rises and no downlock loosens.
- A leg moves only while its door is fully open, and the door stays fully open until the leg is locked. A reset replaces the aircraft, and doesn't count as movement.
- A leg shows as locked down exactly when both of its downlock sensors say so and its uplock sensor is off. If either downlock sensor works, such a leg really is down and locked.
- Fluid is never created, and is lost only through a leak. Only the pump fills the reserve, by no more than its rate each time it runs, and the distance that an actuator gives matches the fluid that it takes. That the rig runs the pump once a millisecond, and moves each part by its own actuator, is only tested.
- At 210 knots or less, the gravity drop has all three legs locked down after a run of 13.5 seconds.
- A numbered request that arrives twice, or late, doesn't move its rig, for as long as the server keeps that rig. A request never moves another rig, though it may drop one to make room.

These are only tested: the timings and the slowing, that healthy gear ends up where the lever does, the airspeed inhibits, the other lamps and the warnings, that only idle rigs are dropped, reading and writing JSON, and the socket. The ranges of a request's fields are checked as it arrives.
