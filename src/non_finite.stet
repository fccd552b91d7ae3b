// A bare NaN, Infinity or -Infinity isn't JSON, but Python writes them. To refuse one like any
// other bad value, it's masked by JSON that no field accepts. `json.make_strict` wouldn't do, since
// it also mends comments, trailing commas and half a surrogate pair, which could name a rig that
// wasn't sent.
import json

const words: List<Text> = ["NaN", "Infinity", "-Infinity"]

// A list can't be a member's name or join up with the text beside it, so it's well-formed only
// where a value belongs.
const mask = "[0]"

// A datagram with its words masked. Every other byte keeps its place, so an error's offset holds
// for the datagram too.
pub type Masked { pub readonly bytes: List<u8>, mask_offsets: List<Size> }

// Masks each of the words that's outside a string, or returns none if there aren't any.
pub fn masked(source: [u8]) -> Masked? {
  claim if result is some(found) { found.bytes.size == source.size }

  if not words.any(word => source.contains(word)) { return none }

  var bytes = copy source, mask_offsets = List<Size>(), is_in_string = false, is_escaped = false
  for at in 0..source.size {
    if is_escaped {
      is_escaped = false
    } else if bytes[at] == '"' {
      is_in_string = not is_in_string
    } else if is_in_string {
      is_escaped = bytes[at] == '\\'
    } else if words.first_where(word => bytes[at..].starts_with(word)) is some(found) {
      for i in 0..found.size { bytes[at + i] = mask.get(i) else ' ' }
      mask_offsets.push(at)
    }
  }

  if mask_offsets.is_empty() { none } else { Masked { bytes, mask_offsets } }
}

// Rewords an error from decoding these bytes, if it's about a mask, which the caller never sent.
pub fn Masked.reword(self, take fault: json.Error) -> json.Error {
  if fault.cause is not :invalid { return fault }
  at = fault.offset else return fault
  start = @mask_offsets.first_where(offset => offset <= at < offset + mask.size) else return fault

  // Most fields refuse the whole mask. One that takes a list goes inside it and refuses its item,
  // which adds an index to the field's path.
  path = if at == start { fault.path } else { without_last_index(fault.path) }
  json.Error { path, reason: "can't be NaN or Infinity" }
}

// Turns "weight_on[0]" into "weight_on".
fn without_last_index(path: Str) -> Str { path.cut_last('[').0 }
