// The rigs that the server holds, by name.
import shared_state { SharedState, Table, Visitor }
import ./bench { Bench, Numbered }
import ./request { Receipt, Refusal, Request, Seq }
import ./rig { Rig, none_retracted }

const max_rigs = 10_000
const abandoned_after = 1h

pub shared port Shared = SharedState<Lab>

pub type Lab { benches: Table<Text, Bench> = Table() }
  claim @benches.size() <= max_rigs

fn Lab.visit_tables(edit self, edit visitor: Visitor) { @benches.visit(edit visitor) }

pub fn new() -> SharedState<Lab> { shared_state.new(Lab {}, Lab.visit_tables) }

// The bench that a request for this name would find.
spec fn Lab.bench_for(self, name: Text, now: MonotonicTime) -> Bench {
  @benches.get(name) else Bench { last_used: now }
}

// The aircraft that a request starts from, which for a copy is its original's.
spec fn Lab.aircraft_for(self, request: Request) -> Rig {
  @benches.get(request.copy_from else request.rig)?.rig else Rig()
}

spec fn Lab.lacks_original_for(self, request: Request) -> Bool {
  request.copy_from is some(name) and not @benches.has(name)
}

spec fn Lab.lacks_room_for(self, name: Text) -> Bool {
  not @benches.has(name) and @benches.size() == 10_000
}

spec fn is_idle(bench: Bench, now: MonotonicTime) -> Bool { now - bench.last_used >= 1h }

spec fn Lab.has_idle_rig(self, now: MonotonicTime) -> Bool {
  any name: Text { @benches.get(name) is some(bench) and is_idle(bench, now) }
}

// Whether each rig is as it was, or else had been idle for an hour and is gone.
spec fn keeps_busy_rigs(before: Lab, after: Lab, now: MonotonicTime) -> Bool {
  every name: Text {
    was_idle = before.benches.get(name) is some(bench) and is_idle(bench, now)
    identical(after.benches.get(name), before.benches.get(name))
      or (was_idle and not after.benches.has(name))
  }
}

// This avoids `retain`, since a proof can't tell which rows that keeps.
fn Lab.make_room(edit self, now: MonotonicTime) fails Refusal {
  claim if succeeds { @benches.size() < old @benches.size() }
  claim if fails { fails :full and identical(self, old self) }
  claim if fails { not (old self).has_idle_rig(now) }
  claim keeps_busy_rigs(old self, self, now)

  abandoned = @benches.keys_where((_, bench) => now - bench.last_used >= abandoned_after)
  prove every name in abandoned { @benches.get(name) is some(bench) and is_idle(bench, now) }
  prove every name: Text {
    if @benches.get(name) is some(bench) and is_idle(bench, now) { abandoned.has(name) }
  }

  if abandoned.is_empty() { fail :full }
  for dropped, name in abandoned {
    invariant if dropped == 0 {
      identical(self, old self)
    } else {
      @benches.size() < old @benches.size()
    }

    @benches.remove(name)
  }
}

// A rig as a request left it, and what became of that request.
pub data Outcome { rig: Rig, receipt: Receipt }

// Carries out a request, on a new rig if its name is new.
pub fn Lab.handle(edit self, request: Request, now: MonotonicTime) -> Outcome fails Refusal {
  spec found = (old self).bench_for(request.rig, now)
  spec start = if found.is_repeat(request) { found.rig } else { (old self).aircraft_for(request) }

  // The rig that's returned is the one that's kept, so the next request starts from it.
  claim if succeeds {
    @benches.get(request.rig) is some(after)
      and identical(after.rig, result.rig)
      and after.last_used == now
  }

  // The gear never retracts with weight on the wheels, whichever request put it there.
  claim if succeeds and request.is_on_ground(start) { none_retracted(start.bays, result.rig.bays) }

  // Any request but a repeat is carried out, within the rules on doors, fluid and the gravity drop.
  claim if succeeds {
    if found.is_repeat(request) {
      identical(result.rig, found.rig)
    } else {
      request.leads(start, result.rig)
    }
  }

  // So a request is told that it's a repeat exactly when it isn't carried out.
  claim if succeeds { result.receipt.is_repeat == found.is_repeat(request) }

  // A request that's carried out is told whether it made its rig, and how many numbers it passed
  // over.
  claim if succeeds and not found.is_repeat(request) {
    result.receipt.created == not (old @benches).has(request.rig)
  }

  claim if succeeds and not found.is_repeat(request) {
    if found.last_seq() is some(last_seq) and request.seq is some(seq) {
      last_seq + result.receipt.skipped + 1 == seq
    } else {
      result.receipt.skipped == 0
    }
  }

  // A repeat gets the receipt that was kept.
  claim if succeeds and found.is_repeat(request) {
    found.last_numbered is some(last)
      and result.receipt == Receipt { ..last.receipt, is_repeat: true }
  }

  // A request is refused only for its number, for lack of a rig to copy or for lack of room, in
  // that order, and a refusal changes nothing.
  claim if found.is_stale(request) {
    fails :stale(_)
  } else if (old self).lacks_original_for(request) and not found.is_repeat(request) {
    fails :unknown_rig
  } else {
    succeeds or (fails :full and (old self).lacks_room_for(request.rig))
  }

  claim if fails { identical(self, old self) }

  // A refusal tells the truth: no rig could have been dropped, or this is the number to go on from.
  claim if fails :full { not (old self).has_idle_rig(now) }
  claim every seq: Seq {
    if fails :stale(seq) { found.last_seq() == seq }
  }

  // A rig is dropped only to make room, and only if it has been idle for an hour.
  claim every name: Text {
    if (old @benches).get(name) is some(before) and not @benches.has(name) {
      (old self).lacks_room_for(request.rig) and is_idle(before, now)
    }
  }

  // A request's number is remembered, and one that arrives twice or late doesn't move the rig.
  claim if succeeds and request.seq is some(seq) {
    @benches.get(request.rig) is some(after) and after.has_reached(seq)
  }

  claim every seq: Int {
    if (old @benches).get(request.rig) is some(before) and before.has_reached(seq) {
      @benches.get(request.rig) is some(after)
        and after.has_reached(seq)
        and (request.seq != seq or after.rig == before.rig)
    }
  }

  // Only a numbered request changes which number is the last, and its receipt is kept with it.
  claim if succeeds {
    @bench_for(request.rig, now).last_numbered
      == if request.seq is none or found.is_repeat(request) {
        found.last_numbered
      } else {
        Numbered { request, receipt: result.receipt }
      }
  }

  // A request for one rig never moves another.
  claim every name: Text {
    if name != request.rig and @benches.get(name) is some(after) {
      (old @benches).get(name) == after
    }
  }

  created = not @benches.has(request.rig)
  var bench = @benches.get(request.rig) else Bench { last_used: now }
  receipt = bench.admit(request, created)
  if not receipt.is_repeat {
    // The original is read first, since making room may drop it. Only the aircraft is replaced: the
    // bench keeps its own last number, so that a late request can't move the copy.
    if request.copy_from is some(name) {
      original = @benches.get(name) else fail :unknown_rig
      bench.rig = original.rig
    }

    if created and @benches.size() >= max_rigs { @make_room(now) }
    request.apply_to(edit bench.rig)
  }

  bench.last_used = now
  @benches.put(request.rig, bench)
  Outcome { rig: bench.rig, receipt }
}
