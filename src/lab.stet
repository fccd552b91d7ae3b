// The rigs that the server holds, by name.
part lab_terms

import shared_state { SharedState, Table, Visitor }
import ./bench { Bench, Numbered }
import ./request { Receipt, Refusal, Request }
import ./rig { Rig, none_retracted }

const max_rigs = 10_000
const abandoned_after = 1h

pub shared port Shared = SharedState<Lab>

pub type Lab { benches: Table<Text, Bench> = Table() }
  claim @benches.size() <= max_rigs

fn Lab.visit_tables(edit self, edit visitor: Visitor) { @benches.visit(edit visitor) }

pub fn new() -> SharedState<Lab> { shared_state.new(Lab {}, Lab.visit_tables) }

// This avoids `retain`, since a proof can't tell which rows that keeps.
fn Lab.make_room(edit self, now: MonotonicTime) fails Refusal {
  claim if succeeds { @benches.size() < old @benches.size() }
  claim if fails { fails :full and identical(self, old self) }
  claim if fails { not (old self).has_idle_rig(now) }
  claim keeps_busy_rigs(old self, self, now)

  abandoned = @benches.keys_where((_, bench) => now - bench.last_used >= abandoned_after)
  prove every name in abandoned { @benches.get(name) is some(bench) and is_idle(bench, now) }
  prove every name: Text {
    if @benches.get(name) is some(bench) and is_idle(bench, now) { abandoned.has(name) }
  }

  if abandoned.is_empty() { fail :full }
  for dropped, name in abandoned {
    invariant if dropped == 0 {
      identical(self, old self)
    } else {
      @benches.size() < old @benches.size()
    }

    @benches.remove(name)
  }
}

// A rig as a request left it, and what became of that request.
pub data Outcome { rig: Rig, receipt: Receipt }

// Carries out a request, on a new rig if its name is new.
pub fn Lab.handle(edit self, request: Request, now: MonotonicTime) -> Outcome fails Refusal {
  spec before = old self
  spec found = before.bench_for(request.rig, now)
  spec start = if found.is_repeat(request) { found.rig } else { before.aircraft_for(request) }

  // A request is refused only for its number, for lack of a rig to copy or for lack of room, in
  // that order. A refusal tells the truth, and changes nothing.
  claim if found.is_stale(request) {
    fails :stale(last_seq) and last_seq == found.last_seq()
  } else if before.lacks_original_for(request) and not found.is_repeat(request) {
    fails :unknown_rig
  } else {
    succeeds
      or (fails :full and before.lacks_room_for(request.rig) and not before.has_idle_rig(now))
  }

  claim if fails { identical(self, before) }

  // An accepted request is carried out unless it's a repeat. The gear never retracts with weight on
  // the wheels, whichever request put it there.
  claim if succeeds { is_carried_out(before, request, now, result.rig) }
  claim if succeeds and request.is_on_ground(start) { none_retracted(start.bays, result.rig.bays) }

  // The caller is told what became of its request, and the next request starts from there. One that
  // arrives twice or late doesn't move the rig.
  claim if succeeds { is_receipt_true(before, request, now, result.receipt) }
  claim if succeeds {
    @benches.get(request.rig) is some(kept)
      and is_recorded(found, kept, request, result)
      and kept.last_used == now
  }

  claim ignores_old_numbers(before, self, request)

  // No other rig moves. One is dropped only to make room, and only if it has been idle for an hour.
  claim changes_only(before, self, request.rig)
  claim drops_only_for_room(before, self, request.rig, now)

  created = not @benches.has(request.rig)
  var bench = @benches.get(request.rig) else Bench { last_used: now }
  receipt = bench.admit(request, created)
  if not receipt.is_repeat {
    // The original is read first, since making room may drop it. Only the aircraft is replaced: the
    // bench keeps its own last number, so that a late request can't move the copy.
    if request.copy_from is some(name) {
      original = @benches.get(name) else fail :unknown_rig
      bench.rig = original.rig
    }

    if created and @benches.size() >= max_rigs { @make_room(now) }
    request.apply_to(edit bench.rig)
  }

  bench.last_used = now
  @benches.put(request.rig, bench)
  Outcome { rig: bench.rig, receipt }
}
