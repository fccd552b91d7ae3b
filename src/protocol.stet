// What goes over the wire: one JSON object in each datagram, and one reply to each request.
import json { Json }
import ./non_finite
import ./report { Report }
import ./request { Receipt, Refusal, Request, RigName, Seq }

data Success is Json {
  ok: Bool = true,
  rig: RigName,
  seq: Seq?,
  created: Bool?,
  repeat: Bool?,
  skipped: Int?,
  state: Report,
}

data Failure is Json {
  ok: Bool = false,
  rig: RigName? = none,
  seq: Seq? = none,
  error: Text,
  detail: Text,
  last_seq: Seq? = none,
}

// Other protocols get no answer. Nor do replies, or two servers could answer each other forever.
pub fn deserves_reply(datagram: [u8]) -> Bool {
  datagram.trim_start().starts_with(`{`) and not datagram.starts_with(`{"ok":`)
}

pub fn parse(datagram: [u8]) -> Request {
  json.decode_strict<Request>(datagram) catch reason {
    // This second reading can only find a better reason, so a masked request never runs.
    if reason.cause is :not_json {
      _ = json.decode_strict<Request>(non_finite.masked(datagram)) catch fault {
        fail non_finite.unmasked(datagram, fault)
      }
    }

    fail reason
  }
}

// A flag that's false is left out of a reply.
fn flag(is_set: Bool) -> Bool? {
  if is_set { true } else { none }
}

pub fn accepted(request: Request, receipt: Receipt, state: Report) -> Text {
  claim json.try_decode<Success>(result) is some(reply)
    and reply.created == (if receipt.made_rig { true } else { none })
    and reply.repeat == (if receipt.is_repeat { true } else { none })
    and reply.skipped == (if receipt.skipped > 0 { receipt.skipped } else { none })

  json.encode(Success {
    rig: request.rig,
    seq: request.seq,
    created: flag(receipt.made_rig),
    repeat: flag(receipt.is_repeat),
    skipped: if receipt.skipped > 0 { receipt.skipped } else { none },
    state,
  })
}

pub fn refused(request: Request, refusal: Refusal) -> Text {
  claim json.try_decode<Failure>(result) is some(reply)
    and reply.rig == request.rig
    and reply.seq == request.seq

  json.encode(match refusal {
    :full => Failure {
      rig: request.rig,
      seq: request.seq,
      error: "full",
      detail: "there's no room for another rig",
    }
    :stale(last_seq) => Failure {
      rig: request.rig,
      seq: request.seq,
      error: "stale",
      detail: "seq must be above last_seq",
      last_seq,
    }
    :unknown_rig => Failure {
      rig: request.rig,
      seq: request.seq,
      error: "unknown_rig",
      detail: "no rig has the name in copy_from",
    }
  })
}

// Reads one of an object's own fields as strictly as `parse` would, whatever the others hold.
// Returns none if it's missing, invalid or given more than once.
fn valid_field<T: Json + Owned>(object: json.Node, name: Str) -> T? {
  [field] = (try object.as_object()).filter(member => member.name == name) else return none
  field.value.decode_strict<T>() catch _ { none }
}

// Refuses a datagram that `parse` couldn't read, and says which request it was if that can be told.
pub fn malformed(datagram: [u8], reason: json.Error) -> Text {
  var failure = Failure { error: "bad_request", detail: reason.public_message() }

  // A repeated name or deep nesting is still well-formed JSON, and mustn't hide the other fields.
  options = json.Options { allow_duplicates: true, keep_deeper_raw: true }
  doc = json.parse_with(non_finite.masked(datagram), options) catch _ {
    return json.encode(failure)
  }

  failure.rig = valid_field<RigName>(doc.root(), "rig")
  failure.seq = valid_field<Seq>(doc.root(), "seq")
  json.encode(failure)
}
