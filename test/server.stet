// Starts, asks and stops the built server, for the scripts beside this file.
import exec
import net
import settings
import tasks

pub type Server { process: exec.Child, port: net.Port }

// Starts it on the files `coast`, `places` and `forecast`, and doesn't wait for it to listen.
pub fn Server.start() -> Server {
  program = Env.get("PROGRAM") else panic("PROGRAM isn't set")
  port = settings.port("PORT") else panic("PORT isn't set")
  command = exec.any_program(program, [
    "--listen=127.0.0.1:{port}",
    "--coast=coast",
    "--places=places",
    "--forecast=forecast",
  ])

  :started(process) = exec.start(command, exec.Start { output: :pipe, error: :inherit })
    else panic("the server didn't start")
  Server { process, port }
}

// The first thing that it prints is that it's listening.
pub fn Server.wait_until_listening(self) {
  if Exec.stream(@process, :output)?.next() is none { panic("the server didn't start") }
}

pub fn Server.ask(self, request: Str) -> Text {
  :ok(socket) = Udp.connect("127.0.0.1", @port) else panic("no socket")
  if Udp.write(socket, request) is not :sent { panic("the request wasn't sent") }
  var reply = List<u8>()
  if tasks.limit_waits(30s, () => Udp.receive(socket, edit reply, 2000)) is not :ok(_, _) {
    panic("no reply")
  }

  reply.utf8_lossy()
}

pub fn Server.stop(self) {
  if exec.stop(@process, :term, 10s) is not :exited(0) { panic("the server didn't stop cleanly") }
}
