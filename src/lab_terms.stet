// The terms that claims about the lab are written in. The server runs none of this.
//
// They spell out README.md's limits, 10_000 and 1h, on purpose. If they used `max_rigs` and
// `abandoned_after`, a slip in one of those would change the claims too, and still be proved.
part of lab

// The bench that a request for this name would find.
spec fn Lab.bench_for(self, name: Text, now: MonotonicTime) -> Bench {
  @benches.get(name) else Bench { last_used: now }
}

// The aircraft that a request starts from, which for a copy is its original's.
spec fn Lab.aircraft_for(self, request: Request) -> Rig {
  @benches.get(request.copy_from else request.rig)?.rig else Rig()
}

spec fn Lab.lacks_original_for(self, request: Request) -> Bool {
  request.copy_from is some(name) and not @benches.has(name)
}

spec fn Lab.lacks_room_for(self, name: Text) -> Bool {
  not @benches.has(name) and @benches.size() == 10_000
}

spec fn is_idle(bench: Bench, now: MonotonicTime) -> Bool { now - bench.last_used >= 1h }

spec fn Lab.has_idle_rig(self, now: MonotonicTime) -> Bool {
  any name: Text { @benches.get(name) is some(bench) and is_idle(bench, now) }
}

// Whether each rig is as it was, or else had been idle for an hour and is gone.
spec fn keeps_busy_rigs(before: Lab, after: Lab, now: MonotonicTime) -> Bool {
  every name: Text {
    was_idle = before.benches.get(name) is some(bench) and is_idle(bench, now)
    identical(after.benches.get(name), before.benches.get(name))
      or (was_idle and not after.benches.has(name))
  }
}

// Whether a repeat left its rig alone, or any other request was carried out within the rules on
// doors, fluid and the gravity drop.
spec fn is_carried_out(before: Lab, request: Request, now: MonotonicTime, end: Rig) -> Bool {
  found = before.bench_for(request.rig, now)
  if found.is_repeat(request) { return identical(end, found.rig) }
  request.leads(before.aircraft_for(request), end)
}

// Whether a repeat is told that it's one, along with what it was first told. Any other request is
// told whether it made its rig, and how many numbers it passed over.
spec fn is_receipt_true(before: Lab, request: Request, now: MonotonicTime, told: Receipt) -> Bool {
  found = before.bench_for(request.rig, now)
  if found.is_repeat(request) {
    return found.last_numbered is some(last) and told == Receipt { ..last.receipt, is_repeat: true }
  }

  gap = if found.last_seq() is some(last) and request.seq is some(seq) { seq - last - 1 } else { 0 }
  not told.is_repeat
    and told.created == (not before.benches.has(request.rig))
    and told.skipped == gap
}

// Whether a bench holds the rig that was returned. Only a numbered request
// that's carried out changes which is the last, and its receipt is kept with it.
spec fn is_recorded(found: Bench, kept: Bench, request: Request, outcome: Outcome) -> Bool {
  last_numbered = if request.seq is none or found.is_repeat(request) {
    found.last_numbered
  } else {
    some(Numbered { request, receipt: outcome.receipt })
  }

  identical(kept.rig, outcome.rig) and kept.last_numbered == last_numbered
}

// Whether each number that the request's rig had reached stays reached, and didn't move it again.
spec fn ignores_old_numbers(before: Lab, after: Lab, request: Request) -> Bool {
  every seq: Int {
    if before.benches.get(request.rig) is some(found) and found.has_reached(seq) {
      after.benches.get(request.rig) is some(kept)
        and kept.has_reached(seq)
        and (request.seq != seq or kept.rig == found.rig)
    }
  }
}

// Whether every rig that's left, apart from this one, is as it was.
spec fn changes_only(before: Lab, after: Lab, name: Text) -> Bool {
  every other: Text {
    if other != name and after.benches.get(other) is some(kept) {
      before.benches.get(other) == kept
    }
  }
}

// Whether each rig that's gone was idle, and went to make room for this name.
spec fn drops_only_for_room(before: Lab, after: Lab, name: Text, now: MonotonicTime) -> Bool {
  every dropped: Text {
    if before.benches.get(dropped) is some(bench) and not after.benches.has(dropped) {
      before.lacks_room_for(name) and is_idle(bench, now)
    }
  }
}
