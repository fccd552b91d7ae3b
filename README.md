# Landing Gear Test Rig

This is a UDP server that simulates an invented airliner's landing gear, for flight computer developers who need it to fail in instructive ways. Three legs, their doors and their locks share one pump and a small pressure reserve. You send the lever, the airspeed, the weight on the wheels and any faults, and get back raw sensors, cockpit indications and where the parts really are.

Each simulated aircraft is called a *rig*, and has a name that you choose. The server keeps up to 10,000 of them, in memory. It listens on 127.0.0.1 only, and trusts its callers not to disturb each other. Any of them can change any rig, hold every name, or send long runs so fast that the others' datagrams are lost.

## Running it
You need Stet to build the server, and Python 3 for these examples. Run these commands in the project's folder:

    stet build
    tmp/main --port 9000

The server prints `listening on UDP port 9000`. Leave it running, and stop it with Ctrl-C when you've finished.

Save this script as flight.py, and run `python3 flight.py` in a second terminal. Its aircraft takes off, loses its fluid and lowers its gear by gravity, and then a sensor sticks. Each step prints the cockpit's lamps for the nose, left and right legs.

```python
import json, socket

server = socket.socket(type=socket.SOCK_DGRAM)
server.connect(("127.0.0.1", 9000))

def step(**request):
    server.send(json.dumps({"rig": "demo", **request}).encode())
    print(*json.loads(server.recv(2048))["state"]["cockpit"]["lamps"].values())

step(reset=True, weight_on=[], airspeed=230, lever="up", run_ms=20000)
step(leaks={"left": 1500}, lever="down", run_ms=40000)
step(gravity_drop=True, run_ms=15000)
step(airspeed=180, run_ms=2000)
step(stuck={"right": {"downlock_b": False}})
```
```text
locked_up locked_up locked_up
locked_up locked_up locked_up
locked_down unlocked unlocked
locked_down locked_down locked_down
locked_down locked_down disagree
```

The next two examples need that script's `step`, so add them to the end of flight.py and run it again. Their lamps are printed after those above.

In this one the left leg jams partway down. Neither the lever nor the gravity drop frees it, so the aircraft lands on two legs:

```python
step(reset=True, weight_on=[], airspeed=180, lever="up", run_ms=20000)
step(jams={"left": {"leg": {"at": 0.6}}}, lever="down", run_ms=20000)
step(gravity_drop=True, run_ms=15000)
step(weight_on=["nose", "right"], airspeed=120, run_ms=5000)
```
```text
locked_up locked_up locked_up
locked_down unlocked locked_down
locked_down unlocked locked_down
locked_down unlocked locked_down
```

Here a line bursts in mid-extension, and two recoveries are tried from that moment, each on a copy. Cycling the lever leaves the legs hanging, and the gravity drop locks them down. The original is still where it was:

```python
step(reset=True, weight_on=[], airspeed=180, lever="up", run_ms=20000)
step(lever="down", run_ms=5000)
step(leaks={"supply": 1500}, run_ms=1000)

step(rig="try", copy_from="demo", lever="up", run_ms=5000)
step(rig="try", lever="down", run_ms=10000)

step(rig="try", copy_from="demo", gravity_drop=True, run_ms=15000)

step()
```
```text
locked_up locked_up locked_up
unlocked unlocked unlocked
unlocked unlocked unlocked
unlocked unlocked unlocked
unlocked unlocked unlocked
locked_down locked_down locked_down
unlocked unlocked unlocked
```

## Requests
A request is one JSON object in a datagram of up to 8,192 bytes. Only `rig` is required. A setting that's left out stays as it was, and one that's given is replaced whole, so `"leaks": {}` mends every leak.

A datagram gets no reply if it's too long, doesn't begin as a JSON object, or begins with `{"ok":` as the server's replies do.

| Field | Meaning |
|-|-|
| `rig` | A name of 1 to 64 bytes. A new name gets a parked aircraft, unless it's a copy. Callers that use the same name share a rig. |
| `seq` | A number that rises with each request to this rig. Sending the last numbered request again just returns the present state, with `repeat`, so it's safe to retry. A request with no `seq` always runs. |
| `reset` | `true` first restores a parked aircraft with all its fluid, no faults and its clock at 0. |
| `copy_from` | Another rig's name. This rig's aircraft is first replaced by a copy of that one's. See [Copies](#copies). |
| `lever` | `"up"` or `"down"`. It can be reversed at any moment. |
| `gravity_drop` | `true` pulls the handle, and `false` stows it. |
| `airspeed` | Knots, from 0. |
| `weight_on` | A list of the wheels with weight on them, from `"nose"`, `"left"` and `"right"`. |
| `stuck` | For any leg, what any of its sensors is stuck at. |
| `jams` | For any leg, a jam for any of its `door`, `leg`, `uplock` and `downlock`. See [Jams](#jams). |
| `leaks` | Whole mL/s at full pressure, up to 500,000. A `supply` leak always runs. A `nose`, `left` or `right` leak runs only while that bay is commanded to move. |
| `pump_failed` | `true` leaves only the reserve. |
| `run_ms` | How long to simulate once the settings are applied, up to 60,000. **Time passes only when you ask,** so every run repeats exactly. For real time, send your frame's length with each frame. |

## Replies
A reply is `{"ok": true, "rig": …, "seq": …, "state": …}`, with `seq` only if you sent one. These stand beside `seq`, and say what became of your request. Each is left out where it doesn't apply, and no refusal has any.

| Field | Meaning |
|-|-|
| `created` | `true` if the request made the rig, because no rig had that name. That includes a copy under a new name, and a rig that had been lost. Resetting or copying over a rig that exists doesn't count. |
| `repeat` | `true` if the request repeats the rig's last numbered one, and so wasn't carried out this time. The reply also has whichever of `created` and `skipped` the first reply had, since that one may have been lost. |
| `skipped` | How many numbers lie between the rig's last `seq` and this one, if any do. Those requests were lost, refused or overtaken, and this one ran without them. A rig with no last `seq` has nothing to count from, so `skipped` can't show a loss before a rig's first number. |

The state has:

| Field | Meaning |
|-|-|
| `time_ms` | The rig's clock. |
| `sensors` | For each leg, the switches `door_open`, `door_closed`, `uplock`, `downlock_a`, `downlock_b` and `weight`. |
| `cockpit.lamps` | For each leg, `locked_down`, `locked_up`, `unlocked`, or `disagree` if its lock sensors contradict each other. |
| `cockpit.warnings` | Any of `gear_unsafe` (a lamp doesn't match the lever), `gear_not_down` (below 140 knots), `doors_open`, `overspeed` (not stowed above 270 knots), `low_pressure` (below 1,400 psi) and `low_fluid` (below 2 L in the reservoir). |
| `cockpit.lever_inhibit` | Only there if the sequencer overrules the lever. Retraction is by `weight_on_wheels` (on any weight sensor) or `too_slow` (below 100 knots), and extension by `too_fast` (above 270). |
| `hydraulics` | `psi`, `reserve_ml` and `reservoir_ml`. |
| `truth` | For each leg, how far its `door` is open, its `leg` is extended, and its `uplock` and `downlock` are engaged, from 0 to 1. |
| `jammed` | Only there if a part is at its jam, as in `{"left": ["leg"]}`. For each leg that has any, it lists those parts in the order `door`, `leg`, `uplock`, `downlock`. A part is at its jam if it's exactly at `at`, or the jam has no `at`, whether or not anything pushes it. |

A refusal changes nothing. It has `"ok": false`, a `detail` in words, and the first of these that applies as its `error`:
- `bad_request`: the JSON is malformed, a field is unknown or out of range, or `copy_from` is the request's own `rig` or comes with `"reset": true`.
- `stale`: the `seq` isn't above the rig's last, which is given as `last_seq`. A caller that restarts can go on from there, or pick a new name.
- `unknown_rig`: no rig has the name in `copy_from`.
- `full`: there are 10,000 rigs, all used within the hour. Any that were idle for longer would have been dropped to make room.

A refusal also has your `rig` and `seq`, so you can match it to its request. A `bad_request` has whichever of those fields it can read:
- Each is there if it would be valid in an accepted request, whatever else is wrong. Only the object's own fields count, and not those nested in it.
- One that's missing or invalid is left out. So is one that appears twice, even with the same value.
- Both are left out if the datagram isn't one well-formed JSON object in UTF-8.
- A bare `NaN`, `Infinity` or `-Infinity` that stands where a value belongs, as Python writes them, counts as a value that no field accepts. Other spellings are malformed JSON, and text inside a string is only text.

**A lost rig comes back looking healthy.** If your rig was dropped, or the server restarted, your next request gets `ok` and a parked aircraft, with three greens, no faults and its clock at 0. Its last `seq` is gone too, so a retry runs again. You can tell by `created`, so check it in every reply. Only the request that brings the rig back gets it, even if that's just a look, or another caller's. So `created` is missed if the reply to an unnumbered request is lost.

## The aircraft
Each bay opens its door, releases one lock, moves its leg, engages the other lock and closes its door. That takes about 16 seconds. The pump moves 250 mL/s from a 7.5 L reservoir into a 500 mL reserve, which is at 3,000 psi when it's full. The three legs want 525 mL/s, so the pressure sags and they all slow down. Below 1,200 psi, a main leg can't be lifted.

The sequencer and the cockpit go by the sensors, so a stuck one can strand a leg or leave a door open. Two downlock sensors that are stuck on show a false green, unless the uplock sensor contradicts them. The interlocks for the doors and for weight are mechanical. They go by where each door really is and by the weight that you sent, so no sensor fools them.

The gravity drop overrides the lever, stops the leaks in the bays' lines and leaves the doors open. At 210 knots or less, it takes up to 13.5 seconds to lock down every leg that no jam of its own stands in the way of, whatever else has failed. Above 210 knots, the airflow holds the main legs short of their locks.

## Jams
    "jams": {"left": {"leg": {"at": 0.6, "toward": 1}}, "nose": {"uplock": {}}}

| Field | Meaning | If it's left out |
|-|-|-|
| `at` | Where the part catches, from 0 to 1 as in `truth`, to the nearest millionth. It moves as usual elsewhere, and stops exactly there. | The part is held wherever it is. |
| `toward` | 0 or 1. Only movement toward that end is stopped, so 1 stops a door opening, a leg extending or a lock engaging. | The jam works both ways. |
| `psi` | A whole number from 1 to 3,000. The part is merely stiff, and moves at its usual speed in each millisecond in which the hydraulics drive it with at least this pressure. | No pressure is enough. |

A jam never wears off, and setting or clearing one moves nothing by itself.
- The gravity drop never overcomes a jam, even a stiff one. It takes each leg as far as that leg's own jams allow.
- A held part takes no fluid. Its bay's valve stays open while the sequencer commands it, so a leak there keeps running.
- No step is skipped. A door that's held short of fully open keeps its leg where it is, and a lock that's held half way is neither engaged nor released.
- The sequencer and the cockpit learn of a jam only through the sensors. A leg that isn't locked doesn't collapse under weight.

## Copies
`copy_from` gives this rig the other's parts, fluid, settings, faults and clock, as they are now. The request's own settings and `run_ms` then apply. It acts once, and after that the two rigs are independent.
- This rig may be new or in use. The aircraft that it had is gone, so one name can serve for try after try.
- The original's `seq` doesn't come along, so requests to a copy under a new name can be numbered from 1.
- **A name that's in use keeps its own last `seq`,** as it does through a reset, so that a late datagram from one try can't move the next. If you number your requests, go on counting from try to try, or give each try a new name. A number that's used again gets `stale` or `repeat`, and doesn't run.
- Being copied doesn't count as use, so it doesn't keep the original from being dropped as idle. A copy under a new name needs room like any new rig, and succeeds even if its original is dropped to make that room.

## What's proved
Stet proves the following for any requests and any faults, and for every millisecond of a run. To check the proofs, run `stet prove --thorough`.

They begin once a request has been read from its JSON, and end before its reply is written, except where they say otherwise. Each request is checked as it arrives, to see that its fields are in range, and that a copy names another rig and has no reset. The proofs rely on Stet's `shared_state` to commit each change once, in turn. A reset or a copy replaces the aircraft, which doesn't count as moving its parts or its fluid.

**The gear**
- The gear never retracts with weight on any wheel, with the lever down, in a gravity drop, or below 100 knots: no downlock loosens, no leg rises and no uplock engages. It doesn't matter which request put the weight there.
- A leg moves only while its door is fully open, and the door stays fully open until the leg is locked.
- No part moves against its jam or through it, unless the gravity handle is stowed and that millisecond began with at least the jam's `psi`.
- At 210 knots or less, after 13.5 seconds of gravity drop in one run or in several, every leg is locked down, unless a jam of its own stands in its way.

**The fluid**
- Fluid is never created, and is lost only through a leak, no faster than the leak's rating. A bay's leak spills only while its own valve is open, and never during a gravity drop. While any leak is under pressure, some fluid spills.
- Parts never move further than the fluid allows, except by gravity. That fluid is the reserve, plus 250 mL/s from a working pump, less what's spilled.

**The state that you're shown**
- Each leg's `truth` is where its own parts are, and `jammed` lists a part exactly when it's at its jam. Each sensor reads its own part, or what it's stuck at.
- The lamps follow the lock sensors exactly, so a leg shows as locked down just when both of its downlock sensors say so and its uplock sensor is off.
- While either of its downlock sensors works, a leg that isn't locked down never shows as locked down. It raises `gear_unsafe` with the lever down, and `gear_not_down` below 140 knots.

**What becomes of a request**
- A request is carried out once, unless it's a repeat, its `seq` is stale, it copies a rig that doesn't exist, or it names a new rig when there are 10,000 and none has been idle for an hour. If several apply, the first decides.
- A setting that's given is replaced whole, and one that's left out stays as it was, apart from a reset or a copy. The rig's next request starts from the state that was reported.
- A copy starts from its original's whole aircraft, even if the original is dropped to make room. Given the same settings and time, it ends up exactly as the original would.
- For as long as the server keeps a rig, a numbered request that arrives twice, or late, doesn't move it. Its last `seq` changes only by a numbered request to it, so a copy neither takes its original's nor loses its own.
- An `ok` reply has `created`, `repeat` and `skipped` exactly as [Replies](#replies) describes them. This proof reaches into the reply's JSON.
- A refusal of any kind makes no rig, moves none and uses up no `seq`. For `stale`, `unknown_rig` and `full`, the right `error` and `last_seq` are chosen, and the reply's JSON has exactly the request's `rig` and `seq`.
- A request never moves another rig or counts as using it, even one that it copies. Rigs are dropped only when a new one needs room, and only if they've been idle for an hour, though one new rig may drop many.

## What's only tested
The rest is covered by tests and not by proofs. To run them, use `stet test --thorough --scripts`.

- **The sequencer.** Tests check what it commands, and so when a valve is open. They check that it won't extend the gear above 270 knots, and that healthy gear ends up where the lever does.
- **The aircraft's numbers.** Tests check how much pressure the reserve gives, how long the parts take, how they slow and stall, how much each leak spills, and that the airflow holds a dropped leg above 210 knots. They also check the state of a new or reset rig, of which it's only proved that it has weight on its wheels and its legs locked down.
- **Jams.** Tests check that the hydraulics move a part freely as far as its jam, and that it takes no fluid while it's held. They check that a stiff part moves exactly when it gets its `psi`, once its bay's leak and the bays before it have taken their fluid.
- **The cockpit.** Tests check the gauges, `lever_inhibit` and the other warnings, and that no warning is raised without cause.
- **Reading requests.** Tests check how each field is read, how a jam's `at` is rounded, and that a bare `NaN`, `Infinity` or `-Infinity` is refused like any other bad value. They check that a `bad_request` names each valid `rig` and `seq` that was sent once, and never one that wasn't sent, and that a range in its `detail` is the one that's accepted.
- **Writing replies.** Tests check the rest of each reply's JSON, including the state, `error` and `last_seq`. They check that `jammed` is in order and leaves out what's empty, and that no refusal has `created`, `repeat` or `skipped`.
- **The server.** Tests check the socket, which datagrams get no reply, and callers that act at once. They check that the server keeps one set of rigs from each request to the next, and tells idle rigs by its own clock.
