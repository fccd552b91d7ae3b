# Notes

## Open questions
- **Whose clock does the rig follow?** The spec doesn't say. Here time passes only when a caller asks for it, so a failure repeats exactly and a flight computer can stop at a breakpoint. A caller that wants real time sends its frame's length with each frame.
- **Must other machines reach it?** The spec has no sign-in, and a reply is larger than its request, so a forged sender could use an open port to flood someone. The server listens only on the loopback address.
- **May a stuck sensor defeat a safety rule?** Here it can't. Rules 1 and 2 are about the weight that the caller sent and where the door really is. Stuck sensors mislead only the sequencer and the cockpit.
- **What if both downlock sensors are stuck on?** They agree, so the leg shows as locked down when it isn't, unless the uplock sensor contradicts them. That's kept, as a failure worth studying.

## Rules that must always hold
1. The gear never retracts with weight on the wheels.
2. A leg never moves through a door that isn't fully open, and a door never closes on a leg.
3. A leg shows as locked down only when both of its lock sensors agree.
4. The parts get no more fluid than the pump and the reserve can give, and fluid is lost only through a leak.
5. At a low enough airspeed, the gravity drop locks all three legs down, whatever has failed.
6. A numbered request that arrives twice, or late, never moves the rig again.
7. A request for one rig never moves another.
