// Sends the built collector more visits than its memory can hold, in each way that they can add up.
// STATUS has to count the reports, and the author has to be able to go on reading and publishing.
import error
import exec
import net
import settings
import tasks
import ./support/collector { ask, start, stop }
import ./support/tables { Table }

fn publish(port: net.Port, slug: Str, markdown: Str) {
  reply = ask(port, "PUBLISH {slug} {markdown.size}\n{markdown}")
  if not reply.starts_with("OK") { panic("a revision was refused: {reply}") }
}

// This is 1 MiB of different words, which takes the most memory to match with its rewrite.
fn costliest_article(first_word: Int) -> Text {
  List.filled_by(209_715, i => (first_word + i).to_radix(36, 4)).join(" ")
}

fn numbers(count: Int, separator: Str) -> Text {
  List.filled_by(count, i => "{i + 1}").join(separator)
}

// The lines of a visit that skims this many paragraphs. It ends at the top, since nothing is saved
// of skimming further down the last screen.
fn skimming(count: Int) -> Text { "active {count} {numbers(count, " ")}\nactive 0 1" }

// Returns whether STATUS comes to count this many datagrams within ten seconds.
fn comes_to(port: net.Port, total: Int) -> Bool {
  deadline = Clock.monotonic() + 10s
  while Clock.monotonic() < deadline {
    counts = ask(port, "STATUS").lines()[1..].filter_map(line => line.words().last()?.to_int())
    if counts.sum() == total { return true }
    _ = tasks.sleep(1ms)
  }

  false
}

// Has the same visits report once for each of `widths`, with that many paragraphs on screen.
fn send_steadily(port: net.Port, web: net.Socket, visits: Int, widths: [Int]) {
  var sent = 0
  for width in widths {
    lines = skimming(width)
    burst_size = if width <= 200 { 100 } else { 25 }  // A burst has to fit in the system's buffer.
    for visit in 0..visits {
      _ = Udp.write(web, "scroll/1 post 1 v{visit}\n{lines}")
      sent += 1
      if sent % burst_size == 0 and not comes_to(port, sent) { panic("STATUS missed a report") }
    }
  }
}

// This keeps as many batches on their way as there can be, so the system drops some datagrams.
fn send_at_once(port: net.Port, web: net.Socket, revisions: Int = 1) {
  lines = skimming(1_000)
  deadline = Clock.monotonic() + 2m
  var sent = 0
  while ask(port, "STATUS").contains("no_room 0") {
    if Clock.monotonic() > deadline { panic("no report was turned away") }
    for _ in 0..2_000 {
      _ = Udp.write(web, "scroll/1 post {1 + sent % revisions} v{sent}\n{lines}")
      sent += 1
    }
  }
}

// Each revision's first report starts its headcounts. These come when memory is nearly short.
fn send_to_every_revision(port: net.Port, web: net.Socket) {
  for i in 2..=1_000 {
    publish(port, "post", "{numbers(999, "\n\n")}\n\nlast{i % 2}")
  }

  send_steadily(port, web, visits: 1_500, widths: [1_000])
  send_at_once(port, web, revisions: 1_000)
  compared = ask(port, "COMPARE post 1-500 501-1000")
  if compared.count(" same ") != 1_000 { panic("the longest ranges weren't compared") }
}

// A third of the memory holds over 3,000 of the largest visits, unless revisions take some of it.
fn try_flood(
  port: net.Port,
  folder: Str,
  flood: fn(net.Socket) fails error.Error,
  min_visits: Int = 3_000,
) {
  server = start(port, folder, [exec.EnvVar { name: "STET_MEMORY", value: "256M" }])
  publish(port, "post", numbers(1_000, "\n\n"))
  :ok(web) = Udp.connect("127.0.0.1", port) else panic("there's no UDP socket")
  flood(web)

  // Each visit skims the first paragraph.
  visits = Table.of_reply(ask(port, "SHOW post")).cell(1, "skimmers")
  if (visits.to_int() else 0) < min_visits { panic("too few visits were counted: {visits}") }
  for first_word in [0, 100_000] { publish(port, "other", costliest_article(first_word)) }
  stop(server)
}

fn main() {
  port = settings.port("PORT") else panic("PORT isn't set")
  try_flood(port, "large", web => send_steadily(port, web, visits: 10_000, widths: [1_000]))
  try_flood(port, "small", web => send_steadily(port, web, visits: 50_000, widths: [200]))
  try_flood(port, "growing", web => send_steadily(port, web, visits: 10_000, widths: [1, 1_000]))
  try_flood(port, "sudden", web => send_at_once(port, web))
  try_flood(port, "spread", web => send_to_every_revision(port, web), min_visits: 1_500)
}
