// Starts the built collector, whose path is in PROGRAM, and talks to it as the author.
import exec
import net

pub fn start(port: net.Port, folder: Str = "data", settings: List<exec.EnvVar> = []) -> exec.Child {
  program = Env.get("PROGRAM") else panic("PROGRAM isn't set")
  arguments: List<Text> = [
    "--reports",
    "127.0.0.1:{port}",
    "--author-port",
    "{port}",
    "--data",
    folder,
  ]
  options = exec.Start { output: :pipe, error: :inherit, settings }
  :started(server) = exec.start(exec.any_program(program, arguments), options)
    else panic("the collector didn't start")
  if Exec.stream(server, :output)?.next() is none { panic("the collector isn't ready") }
  server
}

pub fn ask(port: net.Port, command: Str) -> Text {
  connection = net.connect("127.0.0.1", port)
  connection.add("{command}\nQUIT\n".bytes)
  var reply = List<u8>()
  while connection.next() is some(bytes) { reply.extend(bytes) }
  reply.utf8_lossy()
}
