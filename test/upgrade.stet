// Starts the built collector on data that earlier builds saved. Their paragraphs usually take 2.0s.
import exec
import io
import net
import settings
import ./support/collector { ask, expect_reply, start }

// This is from the last build that judged everyone at a fixed pace. It published two revisions of
// six paragraphs, and then the visits v and w each gave every paragraph of the first four seconds.
const fixed_pace_files = embed "support/fixed_pace/"

// This is from the last build in which nobody gave up. It published six paragraphs, and then the
// visits v and w each gave the top four two seconds.
const nobody_left_files = embed "support/nobody_left/"

// Checks how a row of a table starts.
fn expect_row(port: net.Port, command: Str, number: Int, cells: Str) {
  row = ask(port, command).lines()[1 + number].words().list().join(" ")
  if not row.starts_with("{cells} ") { panic("{command} should give {cells}, but gave {row}") }
}

fn try_fixed_pace(port: net.Port) {
  io.make_folders("data")
  for (name, contents) in fixed_pace_files { io.save("data/{name}", contents) }
  server = start(port)
  expect_row(port, "SHOW post", 1, "1 2 0 100%")
  expect_row(port, "COMPARE post 1 2", 1, "1 1 same 0 - 0 - too_few")

  :ok(web) = Udp.connect("127.0.0.1", port) else panic("there's no UDP socket")
  stretches = List.filled_by(6, i => "\nactive 4000 {i + 1}").join("")
  _ = Udp.write(web, "scroll/1 post 1 w{stretches}")
  _ = Udp.write(web, "scroll/1 post 1 v{stretches}\nactive 100")
  expect_reply(port, "STATUS", "updated_visit 1\nrepeated 1\n")
  expect_row(port, "SHOW post", 1, "1 2 0 50%")
  expect_row(port, "COMPARE post 1 2", 1, "1 1 same 1 0% 0 - too_few")
  if exec.stop(server, :term, 10s) is not :exited(0) { panic("it didn't stop cleanly") }
}

fn try_nobody_left(port: net.Port) {
  io.make_folders("stayed")
  for (name, contents) in nobody_left_files { io.save("stayed/{name}", contents) }
  server = start(port, "stayed")
  expect_row(port, "SHOW post", 4, "4 2 0 0% 0% 0% 0% 2.0s")

  :ok(web) = Udp.connect("127.0.0.1", port) else panic("there's no UDP socket")
  stretches = List.filled_by(4, i => "\nactive 2000 {i + 1}").join("")
  _ = Udp.write(web, "scroll/1 post 1 w{stretches}")
  _ = Udp.write(web, "scroll/1 post 1 v{stretches}\nactive 100 4")
  expect_reply(port, "STATUS", "updated_visit 1\nrepeated 1\n")
  expect_row(port, "SHOW post", 4, "4 2 0 0% 0% 50% 50%")

  markdown = "Traits describe behavior that many types can share."
  expect_reply(port, "PUBLISH post {markdown.size}\n{markdown}", "revision 2 ")
  expect_row(port, "COMPARE post 1 2", 1, "1 4 same 2 50% 0 - too_few")
  if exec.stop(server, :term, 10s) is not :exited(0) { panic("it didn't stop cleanly") }
}

fn main() {
  port = settings.port("PORT") else panic("PORT isn't set")
  try_fixed_pace(port)
  try_nobody_left(port)
}
