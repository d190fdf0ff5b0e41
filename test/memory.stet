// Sends the built collector more visits than its memory can hold. The author has to be able to go
// on publishing.
import exec
import net
import settings
import tasks
import ./support/collector { ask, start }

const burst_size = 25  // This many of the largest reports here fit in the system's buffer.

fn publish(port: net.Port, markdown: Str) {
  reply = ask(port, "PUBLISH post {markdown.size}\n{markdown}")
  if not reply.starts_with("OK") { panic("a revision was refused: {reply}") }
}

// This has 1000 paragraphs and 1 MiB.
fn largest_article(draft: Str) -> Text {
  words = List.filled_by(225, i => "w{i}").join(" ")
  List.filled_by(1_000, i => "{draft}{i} {words}").join("\n\n").pad_end(1 << 20)
}

// Returns whether STATUS comes to count this many datagrams within ten seconds.
fn comes_to(port: net.Port, total: Int) -> Bool {
  deadline = Clock.monotonic() + 10s
  while Clock.monotonic() < deadline {
    counts = ask(port, "STATUS").lines()[1..].filter_map(line => line.words().last()?.to_int())
    if counts.sum() == total { return true }
    _ = tasks.sleep(1ms)
  }

  false
}

fn main() {
  port = settings.port("PORT") else panic("PORT isn't set")
  server = start(port, [exec.EnvVar { name: "STET_MEMORY", value: "128M" }])
  publish(port, largest_article("old"))

  :ok(web) = Udp.connect("127.0.0.1", port) else panic("there's no UDP socket")
  screen = List.filled_by(1_000, i => "{i + 1}").join(" ")
  for visit in 1..=7_000 {
    _ = Udp.write(web, "scroll/1 post 1 v{visit}\nactive 1000 {screen}")
    if visit % burst_size == 0 and not comes_to(port, visit) { break }
  }

  publish(port, largest_article("new"))
  if exec.stop(server, :term, 10s) is not :exited(0) { panic("it didn't stop cleanly") }
}
