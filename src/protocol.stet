// What goes over the wire: one JSON object in each datagram, and one reply to each request.
import json { Json }
import ./non_finite
import ./report { Report }
import ./request { Receipt, Refusal, Request, RigName, Seq }

// What's wrong with a datagram that isn't a valid request, and whichever of its rig and seq are
// valid.
pub data BadRequest { rig: RigName? = none, seq: Seq? = none, detail: Text }

data Success is Json {
  ok: Bool = true,
  rig: RigName,
  seq: Seq?,
  created: Bool?,
  repeat: Bool?,
  skipped: Int?,
  state: Report,
}

data Failure is Json {
  ok: Bool = false,
  rig: RigName? = none,
  seq: Seq? = none,
  error: Text,
  detail: Text,
  last_seq: Seq? = none,
}

// Other protocols get no answer. Nor do replies, or two servers could answer each other forever.
pub fn deserves_reply(datagram: [u8]) -> Bool {
  datagram.trim_start().starts_with(`{`) and not datagram.starts_with(`{"ok":`)
}

pub fn parse(datagram: [u8]) -> Request fails BadRequest {
  json.decode_strict<Request>(datagram) catch reason { fail diagnose(datagram, reason) }
}

// Works out what to tell the sender of a datagram that couldn't be read. Only here is a NaN or an
// Infinity masked, so a masked request never runs.
fn diagnose(datagram: [u8], reason: json.Error) -> BadRequest {
  masked = non_finite.masked(datagram) else return identify(datagram, reason)
  if reason.cause is :not_json {
    _ = json.decode_strict<Request>(masked.bytes) catch fault {
      return identify(masked.bytes, masked.reword(fault))
    }
  }

  identify(masked.bytes, reason)
}

// Adds to a reason the rig and seq of the request that it's about, as far as they can be told.
fn identify(source: [u8], reason: json.Error) -> BadRequest {
  detail = reason.public_message()

  // A repeated name or deep nesting is still well-formed JSON, and mustn't hide the other fields.
  options = json.Options { allow_duplicates: true, keep_deeper_raw: true }
  doc = json.parse_with(source, options) catch _ { return BadRequest { detail } }
  BadRequest {
    rig: valid_field<RigName>(doc.root(), "rig"),
    seq: valid_field<Seq>(doc.root(), "seq"),
    detail,
  }
}

// Reads one of an object's own fields as strictly as `parse` would, whatever the others hold.
// Returns none if it's missing, invalid or given more than once.
fn valid_field<T: Json + Owned>(object: json.Node, name: Str) -> T? {
  [field] = (try object.as_object()).filter(member => member.name == name) else return none
  field.value.decode_strict<T>() catch _ { none }
}

// A flag that's false is left out of a reply.
fn flag(is_set: Bool) -> Bool? {
  if is_set { true } else { none }
}

pub fn accepted(request: Request, receipt: Receipt, state: Report) -> Text {
  claim json.try_decode<Success>(result) is some(reply)
    and reply.created == (if receipt.created { true } else { none })
    and reply.repeat == (if receipt.is_repeat { true } else { none })
    and reply.skipped == (if receipt.skipped > 0 { receipt.skipped } else { none })

  json.encode(Success {
    rig: request.rig,
    seq: request.seq,
    created: flag(receipt.created),
    repeat: flag(receipt.is_repeat),
    skipped: if receipt.skipped > 0 { receipt.skipped } else { none },
    state,
  })
}

pub fn refused(request: Request, refusal: Refusal) -> Text {
  claim json.try_decode<Failure>(result) is some(reply)
    and reply.rig == request.rig
    and reply.seq == request.seq

  (error, detail) = wording(refusal)
  last_seq: Seq? = if refusal is :stale(last) { last } else { none }
  json.encode(Failure { rig: request.rig, seq: request.seq, error, detail, last_seq })
}

table wording(refusal: Refusal) -> (Str, Str) {
  :full        => ("full", "there's no room for another rig")
  :stale(_)    => ("stale", "seq must be above last_seq")
  :unknown_rig => ("unknown_rig", "no rig has the name in copy_from")
}

pub fn bad_request(take bad: BadRequest) -> Text {
  json.encode(Failure { rig: bad.rig, seq: bad.seq, error: "bad_request", detail: bad.detail })
}
