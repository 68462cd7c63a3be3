// Runs the built server over real sockets. PROGRAM has its path, and PORT has a free port.
import exec
import net
import settings
import tasks

fn main() {
  program = Env.get("PROGRAM") else panic("PROGRAM isn't set")
  port = settings.port("PORT") else panic("PORT isn't set")
  command = exec.any_program(program, ["--listen", "127.0.0.1:{port}", "--speed", "10000"])
  :started(server) = exec.start(command, exec.Start { output: :pipe, error: :inherit })
    else panic("the server didn't start")
  if Exec.stream(server, :output)?.next() is none { panic("the server didn't start") }

  client = net.connect("127.0.0.1", port)
  run_a_cycle_by_the_clock(client)
  race_to_load(client, port)
  overflow_the_records(client)
  recall_the_most_loads(client)

  if exec.stop(server, :term, 10s) is not :exited(0) { panic("the server didn't stop cleanly") }
}

fn run_a_cycle_by_the_clock(client: net.Conn) {
  expect_reply(client, "OPEN clean", "ERR not_passed")
  for command in [
    "OPEN dirty",
    "LOAD {"x".repeat(200)} instruments 100",
    "CLOSE dirty",
    "START solid_134",
  ] {
    expect_reply(client, command, "OK")
  }

  for _ in 0..600 {
    if ask(client, "RECORD 1") != "ERR running\n" { break }
    _ = tasks.sleep(50ms)
  }

  expect_reply(client, "RECORD 1", `"outcome":"passed"`)
  for command in ["OPEN clean", "UNLOAD", "CLOSE clean", "ADVANCE 86400"] {
    expect_reply(client, command, "OK")
  }
}

fn race_to_load(porter: net.Conn, port: net.Port) {
  expect_reply(porter, "OPEN dirty", "OK")
  var clients = List<net.Conn>(), loaded = 0
  for _ in 0..100 { clients.push(net.connect("127.0.0.1", port)) }
  for client in clients { client.add("LOAD {"x".repeat(200)} liquid 1\n".bytes) }
  for client in clients {
    if read_reply(client) == "OK\n" { loaded += 1 }
  }

  if loaded != 1 { panic("{loaded} loads went in") }
  expect_reply(porter, "CLOSE dirty", "OK")
}

// These are liquid cycles that fail after all of their pulses, so each record is a long one.
fn overflow_the_records(client: net.Conn) {
  expect_reply(client, "SET superheat 5", "OK")
  for number in 2..=10_001 {
    expect_reply(client, "START liquid_121", "OK {number}\n")
    expect_reply(client, "ADVANCE 1000", "OK")
  }

  expect_reply(client, "RECORD 1", "ERR expired")
  expect_reply(client, "RECORD 2", `"reason":"superheated"`)
  expect_reply(client, "RECORD 10001", `"reason":"superheated"`)
}

// Each byte of these labels takes six in JSON, so this is as long as a recall gets.
fn recall_the_most_loads(client: net.Conn) {
  label = "{Char(1)}".repeat(200)
  perform(client, ["ADVANCE 86400", "SET superheat 0", "OPEN dirty", "UNLOAD", "CLOSE dirty"])
  perform(client, ["START leak_test", "ADVANCE 5000"])
  for _ in 0..10_000 {
    perform(client, ["OPEN dirty", "LOAD {label} instruments 1", "CLOSE dirty", "START solid_134"])
    perform(client, ["ADVANCE 1000", "OPEN clean", "UNLOAD", "CLOSE clean"])
  }

  perform(client, ["SET leak 1", "START leak_test", "ADVANCE 5000"])
  loads = List.filled_by(9_999, index => {
    `{"cycle":` + "{10_004 + index}" + `,"label":"` + `\u0001`.repeat(200) + `"}`
  })

  expected = `OK {"since":10002,"loads":[` + loads.join(",") + `],"complete":false}` + "\n"
  if ask(client, "RECALL 20003") != expected { panic("the longest recall is wrong") }
}

fn perform(client: net.Conn, commands: [Str]) {
  for command in commands { expect_reply(client, command, "OK") }
}

fn ask(client: net.Conn, command: Str) -> Text {
  client.add("{command}\n".bytes)
  read_reply(client)
}

fn expect_reply(client: net.Conn, command: Str, expected: Str) {
  reply = ask(client, command)
  if not reply.contains(expected) { panic("{command} got {reply}") }
}

fn read_reply(client: net.Conn) -> Text {
  var reply = List<u8>()
  while not reply.ends_with("\n") { reply.extend(client.next() else panic("no reply")) }
  reply.utf8_lossy()
}
