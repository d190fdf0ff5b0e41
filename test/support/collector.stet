// Starts the built collector, whose path is in PROGRAM, and talks to it as the author.
import exec
import net
import tasks

// Returns the collector's command line.
pub fn command(arguments: [Text]) -> exec.Command {
  exec.any_program(Env.get("PROGRAM") else panic("PROGRAM isn't set"), arguments)
}

// The same number serves for both ports, since one is UDP and the other TCP.
pub fn arguments_for(port: net.Port, folder: Str) -> List<Text> {
  ["--reports", "127.0.0.1:{port}", "--author-port", "{port}", "--data", folder]
}

pub fn start(port: net.Port, folder: Str = "data", settings: List<exec.EnvVar> = []) -> exec.Child {
  options = exec.Start { output: :pipe, error: :inherit, settings }
  :started(server) = exec.start(command(arguments_for(port, folder)), options)
    else panic("the collector didn't start")
  if Exec.stream(server, :output)?.next() is none { panic("the collector isn't ready") }
  server
}

pub fn stop(take server: exec.Child) {
  if exec.stop(server, :term, 10s) is not :exited(0) { panic("it didn't stop cleanly") }
}

pub fn ask(port: net.Port, command: Str) -> Text {
  connection = net.connect("127.0.0.1", port)
  connection.add("{command}\nQUIT\n".bytes)
  var reply = List<u8>()
  while connection.next() is some(bytes) { reply.extend(bytes) }
  reply.utf8_lossy()
}

pub fn expect_reply(port: net.Port, command: Str, part: Str) {
  for _ in 0..200 {
    if ask(port, command).contains(part) { return }
    _ = tasks.sleep(50ms)
  }

  panic("{command.first_bytes(20)} never gave {part}")
}
