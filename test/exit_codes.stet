// Starts the built collector in each way that can't work, and checks its exit code.
import exec
import io
import settings
import ./support/collector { arguments_for, command, expect_reply, start, stop }

fn expect_exit(code: Int, arguments: [Text]) {
  ended = exec.run(command(arguments), timeout: 60s) catch exec.RunError(failure) { failure.result }
  if ended.code() != code {
    panic("{arguments} should exit with {code}, and not {ended.code()}")
  }
}

fn main() {
  port = settings.port("PORT") else panic("PORT isn't set")
  expect_exit(2, ["--author-port", "{port}"])

  server = start(port)
  expect_reply(port, "PUBLISH post 1\na", "revision 1 ")
  expect_exit(3, arguments_for(port + 1, "data"))
  expect_exit(1, arguments_for(port, "other"))  // The ports are in use.
  expect_reply(port, "ARTICLES", "post 1\n")
  stop(server)

  for name in io.list_names("data") { io.save("data/{name}", "This is no saved state.") }
  expect_exit(4, arguments_for(port, "data"))
}
