// gear-rig --port PORT
//
// A UDP server that simulates an airliner's landing gear. README.md describes the protocol.
//
// It listens only on this machine. Its replies are larger than its requests, so on an open network
// a forged sender could use it to flood someone else.
must only panic explicitly

import cli
import error
import net { LocalPort }
import serving
import shared_state
import tasks
import ./lab { Shared }
import ./protocol
import ./report

const host: Host = "127.0.0.1"
const max_datagram_size = 8192

data Options is cli.Cli {
  port: net.Port,  // the UDP port to listen on, or 0 for any that is free
}

data Datagram { sender: net.Peer, bytes: List<u8> }

fn reply_to(bytes: [u8]) -> Text {
  // The lab gets the request as it was read, and the caller hears what the lab returned.
  claim before lab.Lab.handle(_, handled, _) {
    last protocol.parse(bytes) returned parsed and identical(handled, parsed)
  }

  claim before protocol.accepted(_, receipt, state) {
    any lab.Lab.handle(_, _, _) returned given {
      receipt == given.receipt and identical(state, report.of(given.rig))
    }
  }

  // A caller is refused only for what was wrong with this datagram, or for the lab's reason.
  claim before protocol.bad_request(told) {
    any protocol.parse(source) failed given { source == bytes and told == given }
  }

  claim before protocol.refused(_, told) {
    any lab.Lab.handle(_, _, _) failed given { told == given }
  }

  // The lab's refusal names this request, and one that couldn't be read never reaches the lab.
  claim before protocol.refused(answered, _) {
    last protocol.parse(bytes) returned parsed and identical(answered, parsed)
  }

  claim if protocol.bad_request called { shared_state.change never called }

  claim protocol.accepted returned result
    or protocol.refused returned result
    or protocol.bad_request returned result

  request = protocol.parse(bytes) catch bad { return protocol.bad_request(bad) }
  now = Clock.monotonic()
  outcome = shared_state.change(Shared, (state, _) => state.handle(request, now)) catch refusal {
    return protocol.refused(request, refusal)
  }

  protocol.accepted(request, outcome.receipt, report.of(outcome.rig))
}

fn answer(socket: net.Socket, datagram: Datagram) {
  // One datagram changes the lab once at most.
  claim shared_state.change.calls.size <= 1

  if not protocol.deserves_reply(datagram.bytes) { return }

  // A reply that can't be sent is like one that's lost, and the caller will ask again.
  _ = Udp.reply(socket, datagram.sender, reply_to(datagram.bytes))
}

fn next_datagram(socket: net.Socket) -> tasks.Next<Datagram> {
  var bytes = List<u8>()
  match Udp.receive(socket, edit bytes, max_datagram_size) {
    :ok(_, sender) => :ok(Datagram { sender, bytes })
    :refused | :timed_out => :not_yet
    :closed | :canceled | :malformed => :done
  }
}

// Answers datagrams until it's canceled.
fn serve(socket: net.Socket) {
  tasks.workers<Datagram>(
    limits: tasks.request_limits,
    () => next_datagram(socket),
    datagram => answer(socket, datagram),
  )
  if not tasks.is_canceled() { fail error.other("the socket failed") }
}

fn main() {
  Options { port } = cli.read<Options>("gear-rig")
  _serving = serving.begin()
  socket = net.listen_udp(host, port)
  bound_port = LocalPort.of_socket(socket) else fail error.other("the socket has no port")
  Console.line("listening on UDP port {bound_port}")
  with Shared = lab.new() {
    tasks.cancel_when(() => serve(socket), () => { _ = Signal.wait_for_term() })
  }
}
