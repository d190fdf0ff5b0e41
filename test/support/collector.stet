// Starts the built collector, whose path is in PROGRAM, and talks to it as the author.
import exec
import net
import tasks

pub fn start(port: net.Port, folder: Str = "data", settings: List<exec.EnvVar> = []) -> exec.Child {
  program = Env.get("PROGRAM") else panic("PROGRAM isn't set")
  arguments: List<Text> = [
    "--reports",
    "127.0.0.1:{port}",
    "--author-port",
    "{port}",
    "--data",
    folder,
  ]
  options = exec.Start { output: :pipe, error: :inherit, settings }
  :started(server) = exec.start(exec.any_program(program, arguments), options)
    else panic("the collector didn't start")
  if Exec.stream(server, :output)?.next() is none { panic("the collector isn't ready") }
  server
}

pub fn ask(port: net.Port, command: Str) -> Text {
  connection = net.connect("127.0.0.1", port)
  connection.add("{command}\nQUIT\n".bytes)
  var reply = List<u8>()
  while connection.next() is some(bytes) { reply.extend(bytes) }
  reply.utf8_lossy()
}

pub fn expect_reply(port: net.Port, command: Str, part: Str) {
  for _ in 0..200 {
    if ask(port, command).contains(part) { return }
    _ = tasks.sleep(50ms)
  }

  panic("{command.first_bytes(20)} never gave {part}")
}
