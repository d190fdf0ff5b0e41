// Sends the built collector more visits than its memory can hold, in each way that they can add up.
// STATUS has to count every report, and the author has to be able to go on reading and publishing.
import exec
import net
import settings
import tasks
import ./support/collector { ask, start }

const burst_size = 25  // This many of the largest reports here fit in the system's buffer.

fn publish(port: net.Port, markdown: Str) {
  reply = ask(port, "PUBLISH post {markdown.size}\n{markdown}")
  if not reply.starts_with("OK") { panic("a revision was refused: {reply}") }
}

// This has 1000 paragraphs and 1 MiB.
fn largest_article(draft: Str) -> Text {
  words = List.filled_by(225, i => "w{i}").join(" ")
  List.filled_by(1_000, i => "{draft}{i} {words}").join("\n\n").pad_end(1 << 20)
}

// Returns whether STATUS comes to count this many datagrams within ten seconds.
fn comes_to(port: net.Port, total: Int) -> Bool {
  deadline = Clock.monotonic() + 10s
  while Clock.monotonic() < deadline {
    counts = ask(port, "STATUS").lines()[1..].filter_map(line => line.words().last()?.to_int())
    if counts.sum() == total { return true }
    _ = tasks.sleep(1ms)
  }

  false
}

// Has the same visits report once for each of `widths`, with that many paragraphs on screen.
fn flood(port: net.Port, visits: Int, widths: [Int]) {
  :ok(web) = Udp.connect("127.0.0.1", port) else panic("there's no UDP socket")
  var sent = 0
  for width in widths {
    screen = List.filled_by(width, i => "{i + 1}").join(" ")
    for visit in 0..visits {
      _ = Udp.write(web, "scroll/1 post 1 v{visit}\nactive {width} {screen}")
      sent += 1
      if sent % burst_size == 0 and not comes_to(port, sent) { panic("STATUS missed a report") }
    }
  }
}

fn try_flood(port: net.Port, folder: Str, visits: Int, widths: [Int]) {
  server = start(port, folder, [exec.EnvVar { name: "STET_MEMORY", value: "128M" }])
  publish(port, largest_article("old"))
  flood(port, visits, widths)

  // A third of the memory holds over 1,500 of the largest visits. Each skims the first paragraph.
  top_row = ask(port, "SHOW post").lines()[2].words().list()
  if (top_row[2].to_int() else 0) < 1_500 { panic("too few visits were counted: {top_row}") }
  publish(port, largest_article("new"))
  if exec.stop(server, :term, 10s) is not :exited(0) { panic("it didn't stop cleanly") }
}

fn main() {
  port = settings.port("PORT") else panic("PORT isn't set")
  try_flood(port, "large", visits: 7_000, widths: [1_000])
  try_flood(port, "small", visits: 30_000, widths: [200])
  try_flood(port, "growing", visits: 7_000, widths: [1, 1_000])
}
