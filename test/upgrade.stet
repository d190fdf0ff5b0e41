// Starts the built collector on data that earlier builds saved. Their paragraphs usually take 2.0s.
import error
import io
import net
import settings
import ./support/collector { ask, expect_reply, start, stop }
import ./support/tables { Table }

// This is from the last build that judged everyone at a fixed pace. It published two revisions of
// six paragraphs, and then the visits v and w each gave every paragraph of the first four seconds.
const fixed_pace_files = embed "support/fixed_pace/"

// This is from the last build in which nobody gave up. It published six paragraphs, and then the
// visits v and w each gave the top four two seconds.
const nobody_left_files = embed "support/nobody_left/"

// Runs `check` while the collector has these files as its data.
fn with_data(port: net.Port, build: Str, files: [(Str, [u8])], check: fn() fails error.Error) {
  folder: Path = "data/{build}"
  io.make_folders(folder)
  for (name, contents) in files { io.save("{folder}/{name}", contents) }
  server = start(port, "data/{build}")
  check()
  stop(server)
}

// The saved visits gave `ms` to each of the top `count` paragraphs. This has w report the same
// again, and v go on for one more line.
fn report_again(port: net.Port, count: Size, ms: Int, next_line: Str) {
  :ok(web) = Udp.connect("127.0.0.1", port) else panic("there's no UDP socket")
  stretches = List.filled_by(count, i => "\nactive {ms} {i + 1}").join("")
  _ = Udp.write(web, "scroll/1 post 1 w{stretches}")
  _ = Udp.write(web, "scroll/1 post 1 v{stretches}\n{next_line}")
  expect_reply(port, "STATUS", "updated_visit 1\nrepeated 1\n")
}

fn expect_row(port: net.Port, command: Str, number: Int, cells: Str) {
  reply = ask(port, command)
  if not Table.of_reply(reply).row_has(number, cells) {
    panic("row {number} of {command} should have {cells}: {reply}")
  }
}

// Checks COMPARE's first row, which is for a paragraph that nobody has read in revision 2.
fn expect_compared(port: net.Port, old_cells: Str) {
  rest = "# 1, change same, new_readers 0, new_struggled -, effect too_few"
  expect_row(port, "COMPARE post 1 2", 1, "{old_cells}, {rest}")
}

fn check_fixed_pace(port: net.Port) {
  expect_row(port, "SHOW post", 1, "# 1, readers 2, skimmers 0, slow 100%")
  expect_compared(port, "was 1, old_readers 0, old_struggled -")

  report_again(port, count: 6, ms: 4_000, next_line: "active 100")
  expect_row(port, "SHOW post", 1, "# 1, readers 2, skimmers 0, slow 50%")
  expect_compared(port, "was 1, old_readers 1, old_struggled 0%")
}

fn check_nobody_left(port: net.Port) {
  unchanged = "# 4, readers 2, skimmers 0, slow 0%, returned 0%"
  expect_row(port, "SHOW post", 4, "{unchanged}, left 0%, struggled 0%, time 2.0s")

  report_again(port, count: 4, ms: 2_000, next_line: "active 100 4")
  expect_row(port, "SHOW post", 4, "{unchanged}, left 50%, struggled 50%")

  markdown = "Traits describe behavior that many types can share."
  expect_reply(port, "PUBLISH post {markdown.size}\n{markdown}", "revision 2 ")
  expect_compared(port, "was 4, old_readers 2, old_struggled 50%")
}

fn main() {
  port = settings.port("PORT") else panic("PORT isn't set")
  with_data(port, "fixed_pace", fixed_pace_files, () => check_fixed_pace(port))
  with_data(port, "nobody_left", nobody_left_files, () => check_nobody_left(port))
}
