// The rigs that the server holds, by name.
import shared_state { SharedState, Table, Visitor }
import ./protocol { Refusal, Request }
import ./rig { Rig }

const max_rigs = 10_000
const abandoned_after = 1h

pub shared port Shared = SharedState<Lab>

// A rig, and what the server remembers about its callers.
type Bench { rig: Rig = Rig(), last_used: MonotonicTime }

pub type Lab { benches: Table<Text, Bench> = Table() }
  claim @benches.size() <= max_rigs

fn Lab.visit_tables(edit self, edit visitor: Visitor) { @benches.visit(edit visitor) }

pub fn new() -> SharedState<Lab> { shared_state.new(Lab {}, Lab.visit_tables) }

// Carries out a request, on a new rig if its name is new, and returns the rig as it then stands.
pub fn Lab.handle(edit self, request: Request, now: MonotonicTime) -> Rig fails Refusal {
  if not @benches.has(request.rig) and @benches.size() >= max_rigs {
    @benches.retain((_, bench) => now - bench.last_used < abandoned_after)
    if @benches.size() >= max_rigs { fail :full }
  }

  var bench = @benches.get(request.rig) else Bench { last_used: now }
  request.apply_to(edit bench.rig)
  bench.last_used = now
  @benches.put(request.rig, bench)
  bench.rig
}
