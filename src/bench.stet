// A rig, and what the server remembers about its callers.
import ./request { Receipt, Refusal, Request, Seq }
import ./rig { Rig }

// A numbered request that was carried out, and what it was told then.
pub data Numbered { request: Request, receipt: Receipt }

pub data Bench { rig: Rig = Rig(), last_numbered: Numbered? = none, last_used: MonotonicTime }

pub spec fn Bench.last_seq(self) -> Seq? { @last_numbered?.request.seq }

// Whether the rig has carried out a request with this number or a later one.
pub spec fn Bench.has_reached(self, seq: Int) -> Bool {
  @last_seq() is some(last_seq) and seq <= last_seq
}

pub spec fn Bench.is_repeat(self, request: Request) -> Bool {
  request.seq is not none and @last_numbered?.request == request
}

pub spec fn Bench.is_stale(self, request: Request) -> Bool {
  request.seq is some(seq) and @has_reached(seq) and not @is_repeat(request)
}

// Records a request's number, and returns its receipt. A repeat of the last numbered request
// succeeds without running again, so that a caller can retry when a reply is lost.
pub fn Bench.admit(edit self, request: Request, created: Bool) -> Receipt fails Refusal {
  claim if (old self).is_stale(request) { fails :stale(_) } else { succeeds }
  claim if succeeds { result.is_repeat == (old self).is_repeat(request) }

  var receipt = Receipt { created }
  seq = request.seq else return receipt
  if @last_numbered is some(last) and last.request.seq is some(last_seq) {
    if request == last.request { return Receipt { ..last.receipt, is_repeat: true } }
    if seq <= last_seq { fail :stale(last_seq) }
    receipt.skipped = seq - last_seq - 1
  }

  @last_numbered = Numbered { request, receipt }
  receipt
}
