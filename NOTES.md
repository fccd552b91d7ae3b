# Notes

## Open questions
- **Whose clock does the rig follow?** The spec doesn't say. Here time passes only when a caller asks for it, so a failure repeats exactly and a flight computer can stop at a breakpoint. A caller that wants real time sends its frame's length with each frame.
- **Must other machines reach it?** The spec has no sign-in, and a reply is larger than its request, so a forged sender could use an open port to flood someone. The server listens only on the loopback address.
- **May a stuck sensor defeat a safety rule?** Here it can't. Rules 1 and 2 are about the weight that the caller sent and where the door really is. Stuck sensors mislead only the sequencer and the cockpit.
- **What if both downlock sensors are stuck on?** They agree, so the leg shows as locked down when it isn't, unless the uplock sensor contradicts them. That's kept, as a failure worth studying.
- **Should a caller be told that its rig is gone?** A rig that was dropped, or lost in a restart, comes back parked with its clock at 0 and no last `seq`, and the reply still says `ok`. So a retry from before then runs again. The alternative is to refuse an unknown name unless the request has `reset`.
- **Must callers be protected from each other?** Here they trust each other. One can change any rig, hold all 10,000 names, or send long runs so fast that the others' datagrams are lost. The alternative is an owner for each rig, and a quota for each caller.
- **Should a `bad_request` say which request it answers?** It has no `rig` or `seq`, so a caller with several requests in flight can't match it by those. The alternative is to read the two from a request that's otherwise refused.

## Rules that must always hold
1. The gear never retracts with weight on the wheels: no leg unlocks from down, rises or locks up.
2. A leg never moves through a door that isn't fully open, and a door never closes on a leg.
3. A leg shows as locked down only when both of its lock sensors agree.
4. The parts get no more fluid than the pump and the reserve can give, and fluid is lost only through a leak.
5. At a low enough airspeed, the gravity drop locks all three legs down, whatever has failed.
6. A numbered request that arrives twice, or late, never moves the rig again, for as long as the server keeps that rig.
7. A request for one rig never moves another.

## Other rules
- While the lever is inhibited, a leg whose uplock sensor is on stays up, and any other goes down. So touching the runway or slowing below 100 knots in mid-retraction brings the legs back, and passing 270 knots doesn't stop a leg that has left its uplock. A stowed leg whose uplock sensor is stuck off comes down too.
- Weight that no sensor reports holds retracting legs and their locks where they are, with no `lever_inhibit`. The doors still move.
- An inhibited lever isn't forgotten. One that was raised on the ground retracts the gear as soon as the aircraft is flying at 100 knots.
- A part without pressure stays where it is. Only the gravity drop lets a leg fall.
- The gravity drop works at any airspeed, and stops the leaks in the bays' lines. The airflow never pushes a leg back, and one that's already fully down still locks. Stowing its handle gives the gear back to the lever.
- Mending a leak doesn't bring back the fluid. Only a reset does.
- A reset keeps the rig's last `seq`, so that a late datagram can't reach the new aircraft. A caller that restarts goes on from `last_seq`, or picks a new name.
- A datagram gets no reply if it's too long, doesn't begin as a JSON object, or begins as the server's replies do.
