# Reviews

## 2027-01-08, at fa15f5e
**No bug found.**

### Tried
On the built server:
- 1,500 random flights with jams, leaks, stuck sensors and reversals, at the edge of each speed limit. Every frame's sensors, lamps, warnings, inhibit and `jammed` matched README.md, and the rules on weight, doors and jams held. A copy given one long run matched its original given many frames. Each flight ended with a gravity drop, and with its faults mended and the lever each way.
- 60,000 repeated, late, reset and copying requests against a model of `seq`, and 60,000 damaged ones against another JSON reader.
- The edges of the fields, nulls, repeated and escaped names, deep nesting, and datagrams of 0, 8,192, 8,193 and 65,507 bytes.
- Eight callers on one rig at once, bursts of 100 requests, callers that leave before their reply, a second server on the port, a restart, a full lab and README.md's examples. A 60,000 ms run with every part stiff took 3 ms.

Dropping idle rigs was tried in a test that isn't committed, with a simulated clock.

### For the owner to decide
The program does each of these as README.md or NOTES.md says, but a user could be hurt. The worst is first.

1. **A script that numbers each try from 1 under one name can get `ok` for a try that never ran.** This is the open question in NOTES.md. The ticket for `copy_from` offers both one name for try after try and numbering from 1. Together they usually give `stale`, but a request that equals the name's last numbered one is taken for a retry, and nothing says so. Start with `{"rig":"a","weight_on":[],"airspeed":180,"lever":"up","run_ms":20000}`.
   - Send `{"rig":"u","seq":1,"copy_from":"a"}`, then `{"rig":"u","gravity_drop":true,"run_ms":15000}`, and then the first again. It's `ok` but copies nothing, so the second try starts with the first's three greens at `time_ms` 35000. By the ticket, the gear would be stowed at 20000.
   - Send `{"rig":"t","copy_from":"a"}` and `{"rig":"t","seq":1,"gravity_drop":true,"run_ms":15000}`, and then both again. The second drop is `ok` but doesn't run, so it seems to have failed, with three `locked_up` at `time_ms` 20000. By the ticket, it would give three greens at 35000.
2. **A saved moment can be lost while it's still being copied, and then pass for a healthy aircraft.** With 10,000 rigs, one new name drops every rig that has been idle for an hour, and not just one. In the test that was 9,999 of them, including an original that had been copied a minute before. Copying it then gives `unknown_rig`, as it does after a restart. But one look at it, as by `{"rig":"a"}`, makes a parked aircraft under its name, and later copies are `ok` with three greens. Only `time_ms` gives that away.

NOTES.md's other gaps behave as it says, and the owner has already settled them: two downlock sensors that are stuck on show a false green (here with the leg at 0.25), an uplock sensor that's stuck off lets its leg down at 300 knots, and any caller can change any rig or take every name.

## 2027-01-08, at 2aebca7
**No bug found.** This review looked where the one above didn't.

### Tried
On the built server:
- Each of the 32,682 milliseconds of a healthy retraction and extension, as the start of the lever each way, of a 13.5 second gravity drop at 210 knots with no pump, and of weight on a wheel whose sensor denies it.
- All 729 ways to stick the left bay's sensors, from 48 stages of that cycle, in five flight conditions. No run ended with a leg retracted under weight or a door closed on a leg, and a false green always took both downlock sensors.
- Jams on every part at the positions that `truth` had just given, at 2,000 moments. Each part was held and listed. Also a dry reservoir, and extending on the reserve alone.
- The builds from before jams and from before copies, with 40,000 random requests each that use no newer field. Today's replies were the same to the byte, and as fast.
- 40 odd values in each of 23 places in a request, such as `"NaN"`, `-0`, `1e999`, numbers past 64 bits and lists in place of objects. Names that differ only in case, a NUL or Unicode form stayed apart. The longest reply seen was 1,304 bytes, which fits README.md's `recv(2048)`.
- Order, with long and short runs sent without waiting, and the server paused 300 times while busy, once for 35 seconds. None was reordered. Also a flood of junk, and SIGTERM while busy.
- A million requests to a full lab whose rigs each began with a request of nearly 8 KB. Memory stayed under 30 MB.

### For the owner to decide
The program follows its rules in each of these, but a user could be hurt. The worst is first.

1. **`time_ms` doesn't give away a rig that was lost before it ran,** though README.md says that you can tell by it. Set a fault with `{"rig":"f","seq":1,"jams":{"left":{"leg":{"at":0.6,"toward":1}}}}`, and restart the server. Then send `{"rig":"f","seq":2,"weight_on":[],"airspeed":180,"lever":"up","run_ms":20000}` and `{"rig":"f","seq":3,"lever":"down","run_ms":20000}`. The clock reads 0, 20000 and 40000, just as it does with no restart. But the flight ends with three greens, where the left leg would have jammed, so a test can pass without meeting its fault.
2. **A gap in `seq` is accepted silently, and `stale` doesn't say whether a request ran.** Send `{"rig":"g","seq":1,"weight_on":[],"airspeed":120}`, lose `{"rig":"g","seq":2,"weight_on":["left"]}`, and send `{"rig":"g","seq":3,"lever":"up","run_ms":20000}`. The gear retracts, though the caller had put weight on it. Retrying 2 gives the same `stale` as it does if 2 ran and only its reply was lost. This needs a caller that doesn't wait for each reply, but it does happen on loopback: of 3,000 frames of 1,000 ms sent that way, 984 ran, and every reply was `ok`. The missing replies show the loss, and so does `time_ms` if a lost frame had a `run_ms`.
3. **A frame with a NaN airspeed still looks like a lost datagram** to a caller that matches replies by `rig` and `seq`. Python's `json.dumps`, which README.md uses, writes `{"rig": "n", "seq": 1, "airspeed": NaN, "run_ms": 20}`. That isn't JSON, so its `bad_request` has neither field, and such a caller would retry for ever. `Infinity` is the same. The `detail` says to "send null or a string", but `"NaN"` is refused too, and `null` keeps the last airspeed.
