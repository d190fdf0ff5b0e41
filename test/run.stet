// Tries the built collector on real sockets, with the largest article and the largest datagram.
// It starts in an empty folder, with the program's path in PROGRAM and a free port in PORT.
import exec
import net
import settings
import ./support/collector { ask, expect_reply, start, stop }
import ./support/tables { Table }

const max_datagram_size = 65_507

// This has 1000 paragraphs and 1 MiB. They're nearly alike, which makes matching them slowest.
fn largest_article(draft: Str) -> Text {
  words = List.filled_by(225, i => "w{i}").join(" ")
  List.filled_by(1_000, i => "{draft}{i} {words}").join("\n\n").pad_end(1 << 20)
}

// This has every paragraph on screen for a minute at a time. It ends at the top, so it skims them
// all.
fn largest_report() -> Text {
  stretch = "\nactive 60000 {List.filled_by(1_000, i => "{i + 1}").join(" ")}"
  "scroll/1 post 2 large{stretch.repeat(16)}\nactive 0 1".pad_end(max_datagram_size)
}

// Each of these is one paragraph of about 1 MiB, with its usual time. The marks that are never
// closed would take minutes if each were followed to the end.
fn crowded_paragraphs() -> List<(Text, Text)> {
  ever_longer_backticks = List.filled_by(1_000, i => "`".repeat(i + 2)).join("a")
  [
    ("![a](b)".repeat(100_000), "1000000.0s"),
    ("<img>".repeat(209_715), "2097150.0s"),
    ("{"[".repeat(200_000)}<img>{"](a)".repeat(200_000)}", "10.0s"),
    ("![".repeat(500_000), "1.0s"),
    ("- ".repeat(500_000), "125000.0s"),
    ("#".repeat(1 << 20), "1.0s"),
    ("=".repeat(1 << 20), "1.0s"),
    ("![](".repeat(250_000), "1.0s"),
    ("[](".repeat(340_000), "1.0s"),
    ("[](a)".repeat(200_000), "1.0s"),
    (`[]( "a`.repeat(159_999), "40000.0s"),
    (">a\n".repeat(340_000), "85000.0s"),
    (">a\n>\n".repeat(200_000), "50000.0s"),
    ("{">".repeat(500_000)}{"\na".repeat(249_999)}", "62500.0s"),
    ("<img\n>".repeat(170_000), "1700000.0s"),
    (`![]( "a`.repeat(139_999), "35000.0s"),
    ("[<img>][".repeat(124_999), "1281240.0s"),
    ("<img/".repeat(200_000), "1.0s"),
    (`<img/"a="`.repeat(110_000), "1.0s"),
    ("{ever_longer_backticks}{"a`".repeat(250_000)}", "1.0s"),
  ]
}

fn try_crowded_paragraphs(port: net.Port) {
  for i, (markdown, usual) in crowded_paragraphs() {
    started = Clock.monotonic()
    shown = ask(port, "PUBLISH crowded{i} {markdown.size}\n{markdown}\nSHOW crowded{i}")
    if not shown.contains(" {usual} ") { panic("crowded{i} should take {usual}: {shown}") }
    if Clock.monotonic() - started > 10s { panic("crowded{i} took over ten seconds") }
  }
}

fn main() {
  port = settings.port("PORT") else panic("PORT isn't set")
  server = start(port)
  for i, draft in ["old", "new"] {
    expect_reply(port, "PUBLISH post 1048576\n{largest_article(draft)}", "revision {i + 1} ")
  }

  :ok(web) = Udp.connect("127.0.0.1", port) else panic("there's no UDP socket")
  _ = Udp.write(web, largest_report())
  expect_reply(port, "STATUS", "new_visit 1\n")

  // These come in bursts that fit in the system's buffer.
  for burst in 1..=20 {
    for i in 0..50 {
      _ = Udp.write(web, "scroll/1 post 2 v{burst}-{i}\nactive 50000 7")
    }

    expect_reply(port, "STATUS", "new_visit {1 + 50 * burst}\n")
  }

  try_crowded_paragraphs(port)

  // No article has more paragraphs than this one.
  expect_reply(port, "PUBLISH headings 1048576\n{"#\n".repeat(1 << 19)}", "ERR bad_article")

  // A fraction may be as long as the datagram, and this paragraph is a sliver.
  _ = Udp.write(web, "scroll/1 post 2 long\nactive 5.5 7:0.".pad_end(max_datagram_size, '9'))
  expect_reply(port, "STATUS", "new_visit 1002\n")

  shown = ask(port, "SHOW post")
  if shown.lines().size != 1_002 { panic("SHOW should have a row for each paragraph") }
  if not Table.of_reply(shown).row_has(7, "# 7, readers 1000, skimmers 1") {
    panic("the tally is wrong")
  }

  compared = ask(port, "COMPARE post 1 2")
  if compared.count(" rewritten ") != 1_000 { panic("COMPARE should match each paragraph") }
  if not Table.of_reply(compared).row_has(7, "new_readers 1000") { panic("the headcount is wrong") }

  _ = exec.stop(server, :kill, 10s)
  restarted = start(port)
  if ask(port, "SHOW post") != shown { panic("the figures didn't survive a kill") }
  if ask(port, "COMPARE post 1 2") != compared { panic("the headcounts didn't survive a kill") }
  stop(restarted)
}
