// What goes over the wire: one JSON object in each datagram, and one reply to each request.
import json { Json }
import ./report { Report }
import ./rig { RunMs }

pub type RigName = Text where 1 <= it.size <= 64

pub data Request is Json { rig: RigName, run_ms: RunMs = 0 }

pub table Refusal | detail: Str {
  full            | "there's no room for another rig"
}

data Success is Json { ok: Bool = true, rig: RigName, state: Report }
data Failure is Json { ok: Bool = false, rig: RigName? = none, error: Text, detail: Text }

// Other protocols get no answer. Nor do replies, or two servers could answer each other forever.
pub fn deserves_reply(datagram: [u8]) -> Bool {
  datagram.trim_start().starts_with(`{`) and not datagram.starts_with(`{"ok":`)
}

pub fn parse(datagram: [u8]) -> Request { json.decode_strict<Request>(datagram) }

pub fn accepted(request: Request, state: Report) -> Text {
  json.encode(Success { rig: request.rig, state })
}

pub fn refused(request: Request, refusal: Refusal) -> Text {
  json.encode(Failure { rig: request.rig, error: refusal.name, detail: refusal.detail })
}

pub fn malformed(reason: json.Error) -> Text {
  json.encode(Failure { error: "bad_request", detail: "{reason}" })
}
