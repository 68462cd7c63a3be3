// Runs the built server over real sockets. PROGRAM has its path, and PORT has a free port.
import exec
import net
import settings

fn main() {
  program = Env.get("PROGRAM") else panic("PROGRAM isn't set")
  port = settings.port("PORT") else panic("PORT isn't set")
  command = exec.any_program(program, ["--listen", "127.0.0.1:{port}"])
  :started(server) = exec.start(command, exec.Start { output: :pipe, error: :inherit })
    else panic("the server didn't start")
  if Exec.stream(server, :output)?.next() is none { panic("the server didn't start") }

  expect_reply(net.connect("127.0.0.1", port), "OPEN clean", "ERR not_passed")

  if exec.stop(server, :term, 10s) is not :exited(0) { panic("the server didn't stop cleanly") }
}

fn expect_reply(client: net.Conn, command: Str, expected: Str) {
  client.add("{command}\n".bytes)
  reply = read_reply(client)
  if not reply.contains(expected) { panic("{command} got {reply}") }
}

fn read_reply(client: net.Conn) -> Text {
  var reply = List<u8>()
  while not reply.ends_with("\n") { reply.extend(client.next() else panic("no reply")) }
  reply.utf8_lossy()
}
