import ./jams { BayJams, Jam }
import ./legs { Leg }
import ./request { WrittenJams }

test "a damaged request is read, or refused in JSON" (request: Request, at: Size, byte: u8) {
  var datagram = json.encode(request).into_bytes()
  expect parse(datagram) == request
  datagram[at % datagram.size] = byte
  _ = parse(datagram) catch bad {
    expect json.parse(bad_request(bad)).at("error").text() == "bad_request"
  }
}

test "a full lab's refusal says which request it answers" {
  reply = refused(Request { rig: "a", seq: 3 }, :full)
  expect reply.starts_with(`{"ok":false,"rig":"a","seq":3,"error":"full","detail":`)
}

// Returns the rig and seq that a datagram's reply names, whether it's accepted or a bad request.
fn named_in_reply(datagram: [u8]) -> (Text?, Int?) {
  request = parse(datagram) catch bad {
    failure = json.decode_strict<Failure>(bad_request(bad))
    expect failure.error == "bad_request" and failure.detail == bad.detail
    expect failure.last_seq is none
    if not datagram.contains("NaN") and not datagram.contains("Infinity") {
      _ = json.decode_strict<Request>(datagram) catch reason {
        expect failure.detail == reason.public_message()
      }
    }

    return (failure.rig, failure.seq)
  }

  (request.rig, request.seq)
}

// Members that a caller might send, each with its name and the valid rig or seq that it gives.
table SampleMember       | written: Str                          | key: Str   | rig: Str? | seq: Int? {
  plain_rig              | `"rig":"a"`                           | "rig"      | "a"       | none
  escaped_rig            | `"r\u0069g" : "\u0062\""`             | "rig"      | `b"`      | none
  empty_rig              | `"rig":""`                            | "rig"      | none      | none
  half_surrogate_rig     | `"rig":"a\ud800"`                     | "rig"      | none      | none
  listed_rig             | `"rig":["a"]`                         | "rig"      | none      | none
  plain_seq              | `"seq":0`                             | "seq"      | none      | 0
  largest_seq            | `"seq":9223372036854775807`           | "seq"      | none      | Int.max_value()
  overflowing_seq        | `"seq":9223372036854775808`           | "seq"      | none      | none
  exponent_seq           | `"seq":1e2`                           | "seq"      | none      | none
  null_seq               | `"seq":null`                          | "seq"      | none      | none
  good_setting           | `"run_ms":20`                         | "run_ms"   | none      | none
  huge_setting           | `"airspeed":1e999`                    | "airspeed" | none      | none
  half_surrogate_setting | `"lever":"\ud800"`                    | "lever"    | none      | none
  nested                 | `"stuck":{"rig":"c","seq":3,"seq":4}` | "stuck"    | none      | none
  quoted                 | `"note":"\",\"seq\":5,\"rig\":\"d"`   | "note"     | none      | none
  capital_rig            | `"Rig":"e"`                           | "Rig"      | none      | none
  nan_rig                | `"rig":NaN`                           | "rig"      | none      | none
  nan_inside_rig         | `"rig":"\":NaN\\"`                    | "rig"      | `":NaN\`  | none
  infinite_seq           | `"seq":Infinity`                      | "seq"      | none      | none
  infinite_setting       | `"airspeed": -Infinity`               | "airspeed" | none      | none
}

test "a reply names each valid rig and seq that was sent once, and no other" {
  members = [each(SampleMember.all), each(SampleMember.all), each(SampleMember.all)]
  rigs = members.filter(member => member.key == "rig")
  seqs = members.filter(member => member.key == "seq")
  (rig, seq) = named_in_reply(`{` + members.map(member => member.written).join(",") + `}`)
  expect rig == if rigs is [only] { only.rig } else { none }
  expect seq == if seqs is [only] { only.seq } else { none }
}

test "a bad request names any rig and seq that an accepted one can have" (request: Request) {
  spoiled = `{"flaps":1,` + json.encode(request)[1..]
  expect named_in_reply(spoiled) == (request.rig, request.seq)
}

test "a name is measured in bytes, after its escapes are read" {
  (written, name) = each((`\u00e9`, "é"), ("é", "é"), (`\n\t`, "\n\t"))
  longest = `{"flaps":1,"rig":"` + written.repeat(32)
  expect named_in_reply(longest + `"}`) == (name.repeat(32), none)
  expect named_in_reply(longest + `a"}`) == (none, none)
}

test "a seq of 2^53 or more may be in quotes, in a bad request as in an accepted one" {
  start = each(`{"rig":"a",`, `{"rig":"a","flaps":1,`)
  expect named_in_reply(start + `"seq":"9007199254740992"}`) == ("a", 9_007_199_254_740_992)
  expect named_in_reply(start + `"seq":"9007199254740991"}`) == ("a", none)
}

test "malformed JSON names nothing, wherever the fault is" {
  ending = each("", `,}`, `} x`, `}{}`, `,"airspeed":nan}`, `,"run_ms":01}`, `,"flaps":1,"x":[}`)
  expect named_in_reply(`{"rig":"a","seq":1` + ending) == (none, none)
}

test "a value at any depth hides the rig and seq only if it's malformed" {
  depth = each(0, 99, 100, 4000)
  start = `{"flaps":` + "[".repeat(depth)
  end = "]".repeat(depth) + `,"rig":"a","seq":1}`
  expect named_in_reply(start + `"x"` + end) == ("a", 1)
  expect named_in_reply(start + `"\x"` + end) == (none, none)
  expect named_in_reply(concat([start, ['"', 0xff, '"'], end])) == (none, none)
}

data Spoiled { path: Text, written: Text }

// Every way to put a word in place of this value, or of one inside it.
fn spoilings(value: json.Node, path: Str, word: Str) -> List<Spoiled> {
  var all: List<Spoiled> = [Spoiled { path, written: word }]
  for member in value.as_object() else json.no_members {
    for inner in spoilings(member.value, "{path}.{member.name}", word) {
      all.push(Spoiled { ..inner, written: "\{\"{member.name}\":{inner.written}}" })
    }
  }

  for item in value.as_list() else json.no_items {
    all.push(Spoiled { path: "{path}[1]", written: "[{item.json()},{word}]" })
  }

  all
}

fn detail_for(datagram: [u8]) -> Text? {
  _ = parse(datagram) catch bad { return bad.detail }
  none
}

test "no field takes NaN or Infinity, and the refusal says which field and which request" (
  request: Request,
) {
  word = each("NaN", "Infinity", "-Infinity")
  doc = json.parse(json.encode(request))
  for member in doc.root().entries() {
    others = doc.root()
      .entries()
      .filter(other => other.name != member.name)
      .map(other => "\"{other.name}\":{other.value.json()},")
      .join("")

    for spoiled in spoilings(member.value, member.name, word) {
      datagram = "\{{others}\"{member.name}\":{spoiled.written}}"
      (rig, seq) = named_in_reply(datagram)
      expect rig == if member.name == "rig" { none } else { request.rig }
      expect seq == if member.name == "seq" { none } else { request.seq }
      expect detail_for(datagram) == "\"{spoiled.path}\": can't be NaN or Infinity"
    }
  }
}

test "NaN or Infinity is well-formed just where `true` would be, and gets no advice elsewhere" {
  word = each("NaN", "-Infinity")
  before = each(
    "",
    " \n",
    "-",
    "+",
    "1",
    "1e",
    "1.",
    "NaN",
    "[",
    "[NaN,",
    `{`,
    `{"x":`,
    `"`,
    `"x"`,
    "/**/",
  )
  after = each("", "\t", "0", ".5", "e1", "x", "NaN", ",", "]", ",]", `}`, `:1}`, `"`, "/**/")
  start = `{"rig":"a","seq":1,"airspeed":` + before
  expect named_in_reply(start + word + after + `}`) == named_in_reply(start + "true" + after + `}`)
  expect detail_for(start + word + after + `}`) is some(detail) and not detail.contains("null")
}

// A request that gives a number for the field at a path such as "leaks.nose".
fn with_number(path: Str, number: Int) -> Text {
  var written = "{number}"
  for name in reverse path.split('.').list() { written = "\{\"{name}\":{written}}" }
  `{"rig":"a",` + written[1..]
}

// Reads the range in "must be 1 to 9" or "must be at least 1".
fn stated_range(detail: Str) -> (Int, Int)? {
  range = (try detail.cut_text("must be ").1).replace(".0", "")
  if range.strip_prefix("at least ") is some(least) { return (try least.to_int(), Int.max_value()) }
  (low, high) = range.cut_text(" to ")
  (try low.to_int(), try high?.to_int())
}

test "a range in a refusal is exactly the range that its field accepts" (drawn: Int) {
  var paths: List<Text> = ["seq", "run_ms", "leaks.supply"]
  for leg in Leg.all {
    paths.push("leaks.{leg.name}")
    for name in ["at", "toward", "psi"] { paths.push("jams.{leg.name}.door.{name}") }
  }

  for path in paths {
    for bad in [-1, 0, drawn, Int.max_value()] {
      detail = detail_for(with_number(path, bad)) else continue
      (low, high) = stated_range(detail) else panic("no range is given")
      for number in [low - 1, low, high, high.saturating_add(1), bad, drawn] {
        expect (detail_for(with_number(path, number)) is none) == (low <= number <= high)
      }
    }
  }
}

fn with_jams(jams: Str) -> Text { `{"rig":"a","jams":` + jams + `}` }

test "a jam's position is taken to the nearest millionth" {
  (written, at) = each(
    ("0", 0),
    ("-0.0", 0),
    ("1e-300", 0),
    ("0.00000049", 0),
    ("0.00000051", 1),
    ("0.000249", 249),  // As a float, this is a little under 249 millionths.
    ("0.1234564", 123_456),
    ("0.1234566", 123_457),
    ("0.9999996", 1_000_000),
    ("1", 1_000_000),
  )
  request = parse(with_jams(`{"nose":{"door":{"at":` + written + `}}}`))
  expect request.jams == WrittenJams { nose: BayJams { door: Jam { at } } }
}

test "any other name or value in jams is refused, with its path" {
  (jams, path) = each(
    (`[]`, "jams"),
    (`{"tail":{}}`, "jams.tail"),
    (`{"left":null}`, "jams.left"),
    (`{"left":{"leg":null}}`, "jams.left.leg"),
    (`{"left":{"leg":true}}`, "jams.left.leg"),
    (`{"left":{"leg":{},"leg":{}}}`, "jams.left"),
    (`{"left":{"leg":{"until":1}}}`, "jams.left.leg.until"),
    (`{"left":{"leg":{"at":null}}}`, "jams.left.leg.at"),
    (`{"left":{"leg":{"at":-0.0000001}}}`, "jams.left.leg.at"),
    (`{"left":{"leg":{"at":1.0000001}}}`, "jams.left.leg.at"),
    (`{"left":{"leg":{"at":"NaN"}}}`, "jams.left.leg.at"),
    (`{"left":{"leg":{"at":"0.5"}}}`, "jams.left.leg.at"),
    (`{"left":{"leg":{"toward":-1}}}`, "jams.left.leg.toward"),
    (`{"left":{"leg":{"toward":2}}}`, "jams.left.leg.toward"),
    (`{"left":{"leg":{"toward":1.0}}}`, "jams.left.leg.toward"),
    (`{"left":{"leg":{"psi":2800.5}}}`, "jams.left.leg.psi"),
  )
  expect detail_for(with_jams(jams)) is some(detail) and detail.contains(path)
}
