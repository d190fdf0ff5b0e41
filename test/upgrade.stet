// Starts the built collector on data from the last build that judged everyone at a fixed pace. That
// build published two revisions of six paragraphs of 2.0s, and then the visits v and w each gave
// every paragraph of the first four seconds.
import exec
import io
import net
import settings
import ./support/collector { ask, expect_reply, start }

const older_files = embed "support/fixed_pace/"

// Checks how the first row of a table starts.
fn expect_top_row(port: net.Port, command: Str, cells: Str) {
  row = ask(port, command).lines()[2].words().list().join(" ")
  if not row.starts_with("{cells} ") { panic("{command} should give {cells}, but gave {row}") }
}

fn main() {
  port = settings.port("PORT") else panic("PORT isn't set")
  io.make_folders("data")
  for (name, contents) in older_files { io.save("data/{name}", contents) }
  server = start(port)
  expect_top_row(port, "SHOW post", "1 2 0 100%")
  expect_top_row(port, "COMPARE post 1 2", "1 1 same 0 - 0 - too_few")

  :ok(web) = Udp.connect("127.0.0.1", port) else panic("there's no UDP socket")
  stretches = List.filled_by(6, i => "\nactive 4000 {i + 1}").join("")
  _ = Udp.write(web, "scroll/1 post 1 w{stretches}")
  _ = Udp.write(web, "scroll/1 post 1 v{stretches}\nactive 100")
  expect_reply(port, "STATUS", "updated_visit 1\nrepeated 1\n")
  expect_top_row(port, "SHOW post", "1 2 0 50%")
  expect_top_row(port, "COMPARE post 1 2", "1 1 same 1 0% 0 - too_few")
  if exec.stop(server, :term, 10s) is not :exited(0) { panic("it didn't stop cleanly") }
}
