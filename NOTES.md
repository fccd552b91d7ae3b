# Notes

## Rules that must always hold
1. The gear never retracts with weight on the wheels: no leg unlocks from down, rises or locks up.
2. A leg never moves through a door that isn't fully open, and a door never closes on a leg.
3. A leg shows as locked down only when both of its lock sensors agree.
4. The parts get no more fluid than the pump and the reserve can give, and fluid is lost only through a leak.
5. At 210 knots or less, the gravity drop locks down in 13.5 seconds every leg that no jam of its own stands in the way of, whatever else has failed.
6. A part never moves against its jam or through it, unless the hydraulics drive it with the jam's `psi`.
7. A numbered request that arrives twice, or late, never moves the rig again, for as long as the server keeps that rig.
8. A request for one rig never moves another, even if one is a copy of the other.
9. A copied aircraft behaves exactly as its original would, given the same settings and time.
10. A refusal changes nothing: it makes no rig, moves none and uses up no `seq`. It never names a rig or a number that its request didn't send.
11. An `ok` reply says `repeat` exactly when its request wasn't carried out this time. However often it's retried, it says `created` exactly when that request made the rig, and `skipped` exactly when it passed over numbers.

## Other rules

### The lever and the sensors
- While the lever is inhibited, a leg whose uplock sensor is on stays up, and any other goes down. So touching the runway or slowing below 100 knots in mid-retraction brings the legs back, and passing 270 knots doesn't stop a leg that has left its uplock. A stowed leg whose uplock sensor is stuck off comes down too.
- An inhibited lever isn't forgotten. One that was raised on the ground retracts the gear as soon as the aircraft is flying at 100 knots.
- Weight that no sensor reports holds retracting legs and their locks where they are, with no `lever_inhibit`. The doors still move.

### The fluid and the gravity drop
- A part without pressure stays where it is. Only the gravity drop lets a leg fall.
- Mending a leak doesn't bring back the fluid. Only replacing the aircraft does, by a reset or a copy.
- The gravity drop works at any airspeed. The airflow never pushes a leg back, and one that's already fully down still locks, unless its downlock is jammed. Stowing the handle gives the gear back to the lever.

### Jams
- A jam stands in a leg's way only if a part still has to leave it or pass it, in a direction that it stops. So one at the very end of a part's stroke doesn't, nor does one on an uplock that's already released, or on the door of a leg that's already locked down.
- In the millisecond in which a part reaches its jam, it takes a whole millisecond's fluid, as it does at the end of its stroke. A stiff part stops exactly there too, however high the pressure is, and can move on from the next millisecond.
- A jam's `psi` is compared with the pressure that would drive its part: what's left once its bay's leak, and the bays before it in the order nose, left, right, have taken that millisecond's fluid. So the gauge can read a little more than a held part gets.

### Requests
- Two names are the same only if their bytes are, once their escapes are read.
- A repeat is a request that reads the same as the rig's last numbered one, whatever its spacing, the order of its fields or its sender. Unnumbered requests in between don't change that. A different request with the same `seq` is `stale`.
- A whole number has no decimal point, so `1.0` is a `bad_request`, in a jam's `toward` and `psi` as elsewhere. A jam's `at` has to be from 0 to 1 before it's rounded.
- A field that's `null` counts as left out. But that's a `bad_request` for `rig`, `reset` and `run_ms`, and for any field inside `jams` or `leaks`.
- Half a surrogate pair, a repeated name or deep nesting in another field doesn't make an object malformed, so its `bad_request` still has `rig` and `seq`.
- The `detail` for a bare `NaN`, `Infinity` or `-Infinity` names its field, and says that it "can't be NaN or Infinity", unless another fault is found first.
