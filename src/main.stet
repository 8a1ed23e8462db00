// shelter --listen HOST:PORT
//
// Tells a diver which sites will be calm. Each request is one datagram, and so is its reply.
// Nothing is remembered about a caller, so one who hears nothing just asks again.

import cli
import io
import net
import serving
import tasks
import ./reply

const max_datagram_size = 512

data Options is cli.Cli {
  listen: net.Address,  // where requests arrive
}

data Datagram { sender: net.Peer, bytes: List<u8> }

fn next_datagram(socket: net.Socket) -> tasks.Next<Datagram> {
  var bytes = List<u8>()

  // A longer datagram is dropped.
  match Udp.receive(socket, edit bytes, max_datagram_size) {
    :ok(_, sender) => :ok(Datagram { sender, bytes })
    :refused | :timed_out => :not_yet
    :closed | :canceled | :malformed => :done
  }
}

fn answer(socket: net.Socket, datagram: Datagram) {
  text = reply.reply_to(datagram.bytes) else return
  _ = Udp.reply(socket, datagram.sender, text)  // To the diver, a failure is one more lost reply.
}

// Returns true if it was canceled, and false if the socket failed.
fn serve(socket: net.Socket) -> Bool {
  tasks.workers<Datagram>(
    limits: tasks.request_limits,
    () => next_datagram(socket),
    datagram => answer(socket, datagram),
  )
  tasks.is_canceled()
}

fn main() -> u8 {
  Options { listen } = cli.read<Options>("shelter")
  _serving = serving.begin()
  socket = net.listen_udp(listen.host, listen.port)
  Console.line("listening on {listen}")
  was_told_to_stop = tasks.cancel_when(() => serve(socket), () => { _ = Signal.wait_for_term() })
  if was_told_to_stop { 0 } else { io.report(1, "shelter: the socket failed") }
}
