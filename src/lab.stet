// The rigs that the server holds, by name.
import shared_state { SharedState, Table, Visitor }
import ./protocol { Refusal, Request }
import ./rig { Rig }

const max_rigs = 10_000
const abandoned_after = 1h

pub shared port Shared = SharedState<Lab>

// A rig, and what the server remembers about its callers.
type Bench { rig: Rig = Rig(), last_numbered: Request? = none, last_used: MonotonicTime }

// Whether the rig has carried out a request with this number or a later one.
spec fn Bench.has_reached(self, seq: Int) -> Bool {
  @last_numbered?.seq is some(last_seq) and seq <= last_seq
}

// A repeat of the last numbered request succeeds without running again, so that a caller can retry
// when a reply is lost.
fn Bench.handle(edit self, request: Request) fails Refusal {
  if request.seq is some(seq) {
    if @last_numbered == request { return }
    if @last_numbered?.seq is some(last_seq) and seq <= last_seq { fail :stale(last_seq) }
    @last_numbered = request
  }

  request.apply_to(edit @rig)
}

pub type Lab { benches: Table<Text, Bench> = Table() }
  claim @benches.size() <= max_rigs

fn Lab.visit_tables(edit self, edit visitor: Visitor) { @benches.visit(edit visitor) }

pub fn new() -> SharedState<Lab> { shared_state.new(Lab {}, Lab.visit_tables) }

// Carries out a request, on a new rig if its name is new, and returns the rig as it then stands.
pub fn Lab.handle(edit self, request: Request, now: MonotonicTime) -> Rig fails Refusal {
  // A request's number is remembered, and one that arrives twice or late doesn't move the rig.
  claim if succeeds and request.seq is some(seq) {
    @benches.get(request.rig) is some(after) and after.has_reached(seq)
  }

  claim every seq: Int {
    if (old @benches).get(request.rig) is some(before) and before.has_reached(seq) {
      @benches.get(request.rig) is some(after)
        and after.has_reached(seq)
        and (request.seq != seq or after.rig == before.rig)
    }
  }

  // A request for one rig never moves another.
  claim every name: Text {
    if name != request.rig and @benches.get(name) is some(after) {
      (old @benches).get(name) == after
    }
  }

  if not @benches.has(request.rig) and @benches.size() >= max_rigs {
    @benches.retain((_, bench) => now - bench.last_used < abandoned_after)
    if @benches.size() >= max_rigs { fail :full }
  }

  var bench = @benches.get(request.rig) else Bench { last_used: now }
  bench.handle(request)
  bench.last_used = now
  @benches.put(request.rig, bench)
  bench.rig
}
