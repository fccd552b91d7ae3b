// Compares the server with a plain model, over drawn requests, retries and restarts. The model
// restates the lab's rules on purpose, and calls none of its code, so that one slip can't be in
// both.
import json
import server/scenarios
import ../main { restart, with_server }
import ./helpers { field, remarks, send }

with scenarios

// With so few names and numbers, drawn requests often meet, repeat and come late.
type Name = a | b
type SmallSeq = Int where 0 <= it <= 6
type Aircraft = kept | reset | copied
data Call { name: Name, seq: SmallSeq?, aircraft: Aircraft }
type Step = call(Call) | call_again(back: u8) | restart
type Steps = List<Step> where it.size <= 24

fn Name.other(self) -> Name {
  if self is :a { :b } else { :a }
}

// Each call runs for a millisecond, so its rig's clock shows whether it was carried out.
fn Call.datagram(self) -> Text {
  seq = if @seq is some(number) { "\"seq\":{number}," } else { "" }
  aircraft = match @aircraft {
    :kept => ""
    :reset => `"reset":true,`
    :copied => "\"copy_from\":\"{@name.other().name}\","
  }

  "\{\"rig\":\"{@name.name}\",{seq}{aircraft}\"run_ms\":1}"
}

// A plain model of the server: every call that it has carried out since it started.
data Entry { call: Call, remarks: List<Text>, time_ms: Int }
data Logbook { entries: List<Entry> = [] }

fn Logbook.clock(self, name: Name) -> Int? {
  @entries.last_where(entry => entry.call.name == name)?.time_ms
}

// Returns the remarks that a call's reply should have, or none if it should be refused.
fn Logbook.enter(edit self, call: Call) -> List<Text>? {
  earlier = @entries.filter(entry => entry.call.name == call.name)
  var expected = List<Text>()
  if earlier.is_empty() { expected.push("created=true") }

  if call.seq is some(seq)
      and earlier.last_where(entry => entry.call.seq is not none) is some(last) {
    if last.call == call { return last.remarks + ["repeat=true"] }
    last_seq = try last.call.seq
    if seq <= last_seq { return none }
    skipped = [0, 1, 2, 3, 4, 5, 6].count(number => last_seq < number < seq)
    if skipped > 0 { expected.push("skipped={skipped}") }
  }

  start_ms = match call.aircraft {
    :kept => @clock(call.name) else 0
    :reset => 0
    :copied => try @clock(call.name.other())
  }

  @entries.push(Entry { call, remarks: expected, time_ms: start_ms + 1 })
  expected
}

fn Logbook.expect_same_reply(edit self, call: Call) {
  reply = send(call.datagram())
  if @enter(call) is some(expected) {
    expect remarks(reply) == expected.sorted().join(" ")
    expect field(reply, "state.time_ms").to_int() == @clock(call.name)
  } else {
    expect field(reply, "ok") == "false"
    json.parse(reply).deny_unknown_names(["ok", "rig", "seq", "error", "detail", "last_seq"])
  }
}

test "every reply says what became of its request, as a logbook would" (steps: Steps) {
  with_server(() => {
    var logbook = Logbook {}, sent = List<Call>()
    for step in steps {
      match step {
        :call(call) => {
          sent.push(call)
          logbook.expect_same_reply(call)
        }
        :call_again(back) => if not sent.is_empty() {
          logbook.expect_same_reply(sent.reversed()[Int(back) % sent.size])
        }
        :restart => {
          restart()
          logbook = Logbook {}
        }
      }
    }
  })
}
