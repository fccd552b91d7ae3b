# Notes

## Rules that must always hold
1. The gear never retracts with weight on the wheels: no leg unlocks from down, rises or locks up.
2. A leg never moves through a door that isn't fully open, and a door never closes on a leg.
3. A leg shows as locked down only when both of its lock sensors agree.
4. The parts get no more fluid than the pump and the reserve can give, and fluid is lost only through a leak.
5. At 210 knots or less, the gravity drop locks down in 13.5 seconds every leg that no jam of its own stands in the way of, whatever else has failed.
6. A numbered request that arrives twice, or late, never moves the rig again, for as long as the server keeps that rig.
7. A request for one rig never moves another. So copying never moves the original, and nothing that's done to either one afterwards moves the other.
8. A refusal never names a rig or a number that its request didn't send.
9. A refused request changes nothing: it makes no rig, moves none and uses up no `seq`.
10. A part never moves against its jam or through it, unless the hydraulics drive it with the jam's `psi`.
11. A copied aircraft behaves exactly as its original would, given the same settings and time.
12. An `ok` reply says `created` exactly when its request made the rig, and `skipped` exactly when it passed over numbers, however often it's retried.
13. An `ok` reply says `repeat` exactly when its request wasn't carried out this time.

## Other rules
- Time passes only by `run_ms`. A caller that wants real time sends its frame's length with each frame.
- The server listens only on loopback, and its callers trust each other. One can change any rig, hold all 10,000 names, or send long runs so fast that the others' datagrams are lost.
- The interlocks of rules 1 and 2 go by the true state: the weight that the caller sent, and where the door really is. Stuck sensors mislead only the sequencer and the cockpit.
- Two downlock sensors that are stuck on agree, so they may show a false green, unless the uplock sensor contradicts them.
- While the lever is inhibited, a leg whose uplock sensor is on stays up, and any other goes down. So touching the runway or slowing below 100 knots in mid-retraction brings the legs back, and passing 270 knots doesn't stop a leg that has left its uplock. A stowed leg whose uplock sensor is stuck off comes down too.
- Weight that no sensor reports holds retracting legs and their locks where they are, with no `lever_inhibit`. The doors still move.
- An inhibited lever isn't forgotten. One that was raised on the ground retracts the gear as soon as the aircraft is flying at 100 knots.
- A part without pressure stays where it is. Only the gravity drop lets a leg fall.
- The gravity drop works at any airspeed, and stops the leaks in the bays' lines. The airflow never pushes a leg back, and one that's already fully down still locks, unless its downlock is jammed. Stowing its handle gives the gear back to the lever.
- A jam stands in a leg's way only if a part still has to leave it or pass it, in a direction that it stops. So one at the very end of a part's stroke doesn't, nor does one on an uplock that's already released, or on the door of a leg that's already locked down.
- A stiff part stops exactly at its `at` too, however high the pressure is, and can move on from the next millisecond.
- A jam's `psi` is compared with the pressure that would drive its part: what's left once its bay's leak, and the bays before it in the order nose, left, right, have taken that millisecond's fluid. So the gauge can read a little more than a held part gets.
- In the millisecond in which a part reaches its jam, it takes a whole millisecond's fluid, as it does at the end of its stroke.
- A jam's `at` has to be from 0 to 1 before it's rounded. Its `toward` and `psi` are written like the other whole numbers, so `1.0` is a `bad_request`. So is a `null` anywhere inside `jams`, though `"jams": null` counts as left out, as for `stuck`.
- Mending a leak doesn't bring back the fluid. Only replacing the aircraft does, by a reset or a copy.
- A reset or a copy keeps the rig's own last `seq`, so that a late datagram can't reach the new aircraft. A caller that restarts goes on from `last_seq`, or picks a new name.
- A repeat is a request that reads the same as the rig's last numbered one, whatever its spacing, the order of its fields or its sender. Unnumbered requests in between don't change that. A different request with the same `seq` is `stale`.
- A copy's `seq` is checked before its original is looked up. So a late one is `stale`, and a retry is `ok` and copies nothing, even if the original has gone.
- A rig that was dropped, or lost in a restart, comes back parked with `ok` and `created`, its clock at 0 and no last `seq`. So a retry from before then runs again, which is the limit in rule 6.
- A `bad_request` carries each of `rig` and `seq` that's valid, if the datagram is one well-formed JSON object that has that field just once. Half a surrogate pair, a repeated name, deep nesting or a value of `NaN`, `Infinity` or `-Infinity` in another field doesn't make the object malformed, but bytes that aren't UTF-8 do.
- The `detail` for one of those three values names its field, and says that it "can't be NaN or Infinity", unless another fault is found first.
- A datagram gets no reply if it's too long, doesn't begin as a JSON object, or begins as the server's replies do.
