// A bare NaN, Infinity or -Infinity isn't JSON, but Python writes them. To refuse one like any
// other bad value, it's masked by JSON that no field accepts. `json.make_strict` wouldn't do, since
// it also mends comments, trailing commas and half a surrogate pair, which could name a rig that
// wasn't sent.
import json

const words: List<Text> = ["NaN", "Infinity", "-Infinity"]

// A list can't be a member's name or join up with the text beside it, so it's well-formed only
// where a value belongs.
const mask = "[0]"

// Masks each of the words that's outside a string. Every other byte keeps its place, so an error's
// offset holds for the source too.
pub fn masked(source: [u8]) -> List<u8> {
  claim result.size == source.size

  if not words.any(word => source.contains(word)) { return source }

  var bytes = copy source, is_in_string = false, is_escaped = false
  for at in 0..source.size {
    if is_escaped {
      is_escaped = false
    } else if bytes[at] == '"' {
      is_in_string = not is_in_string
    } else if is_in_string {
      is_escaped = bytes[at] == '\\'
    } else if words.first_where(word => bytes[at..].starts_with(word)) is some(found) {
      for i in 0..found.size { bytes[at + i] = mask.get(i) else ' ' }
    }
  }

  bytes
}

// Rewords an error from decoding `masked(source)`, if it's about a mask, which the caller never
// sent.
pub fn unmasked(source: [u8], take fault: json.Error) -> json.Error {
  at = fault.offset else return fault
  refused = masked(source).get(at)
  if fault.cause is not :invalid or refused == source.get(at) { return fault }

  // A field that takes a list refuses the mask's item, and any other refuses the whole mask.
  path = if refused == '0' { fault.path.trim_suffix("[0]") } else { fault.path }
  json.Error { path, reason: "can't be NaN or Infinity" }
}
