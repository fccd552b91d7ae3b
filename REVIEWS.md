# Reviews

## 2027-01-08, at fa15f5e
**No bug found.**

### Tried
On the built server:
- 1,500 random flights with jams, leaks, stuck sensors and reversals, at the edge of each speed limit. Every frame's sensors, lamps, warnings, inhibit and `jammed` matched README.md, and the rules on weight, doors and jams held. A copy given one long run matched its original given many frames. Each flight ended with a gravity drop, and with its faults mended and the lever each way.
- 60,000 repeated, late, reset and copying requests against a model of `seq`, and 60,000 damaged ones against another JSON reader.
- The edges of the fields, nulls, repeated and escaped names, deep nesting, and datagrams of 0, 8,192, 8,193 and 65,507 bytes.
- Eight callers on one rig at once, bursts of 100 requests, callers that leave before their reply, a second server on the port, a restart, a full lab and README.md's examples. A 60,000 ms run with every part stiff took 3 ms.

Dropping idle rigs was tried in a test that isn't committed, with a simulated clock.

### For the owner to decide
The program does each of these as README.md or NOTES.md says, but a user could be hurt. The worst is first.

1. **A script that numbers each try from 1 under one name can get `ok` for a try that never ran.** This is the open question in NOTES.md. The ticket for `copy_from` offers both one name for try after try and numbering from 1. Together they usually give `stale`, but a request that equals the name's last numbered one is taken for a retry, and nothing says so. Start with `{"rig":"a","weight_on":[],"airspeed":180,"lever":"up","run_ms":20000}`.
   - Send `{"rig":"u","seq":1,"copy_from":"a"}`, then `{"rig":"u","gravity_drop":true,"run_ms":15000}`, and then the first again. It's `ok` but copies nothing, so the second try starts with the first's three greens at `time_ms` 35000. By the ticket, the gear would be stowed at 20000.
   - Send `{"rig":"t","copy_from":"a"}` and `{"rig":"t","seq":1,"gravity_drop":true,"run_ms":15000}`, and then both again. The second drop is `ok` but doesn't run, so it seems to have failed, with three `locked_up` at `time_ms` 20000. By the ticket, it would give three greens at 35000.
2. **A saved moment can be lost while it's still being copied, and then pass for a healthy aircraft.** With 10,000 rigs, one new name drops every rig that has been idle for an hour, and not just one. In the test that was 9,999 of them, including an original that had been copied a minute before. Copying it then gives `unknown_rig`, as it does after a restart. But one look at it, as by `{"rig":"a"}`, makes a parked aircraft under its name, and later copies are `ok` with three greens. Only `time_ms` gives that away.

NOTES.md's other gaps behave as it says, and the owner has already settled them: two downlock sensors that are stuck on show a false green (here with the leg at 0.25), an uplock sensor that's stuck off lets its leg down at 300 knots, and any caller can change any rig or take every name.
