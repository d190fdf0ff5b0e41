// Runs README.md's example in bash, and checks that it prints just what's shown there.
import exec
import settings
import ./support/collector { start, stop }

const readme: [u8] = embed "../README.md"

// The example sleeps for a second after each twenty reports. A busy machine may need longer, so
// this waits until they've been counted.
const patient_sleep = """
  sleep() \{
    sent=$((sent + 20))
    until ask <<< STATUS | grep -qx "new_visit $sent"; do command sleep 0.1; done
  }
  """

// Returns the lines of all the code blocks in one language.
fn blocks_in(language: Str) -> Text {
  text = readme.utf8_lossy()
  text.split_text("```{language}\n").list()[1..].map(rest => rest.cut_text("```").0).join("")
}

fn main() {
  port = settings.port("PORT") else panic("PORT isn't set")
  server = start(port)
  commands = blocks_in("bash").replace("/7000", "/{port}").replace("/7001", "/{port}")
  bash = exec.any_program("bash", ["-c", "{patient_sleep}\n{commands}"])
  printed = exec.output(bash, timeout: 60s)
  if not printed.contains("helped") or printed.trim() != blocks_in("text").trim() {
    panic("the example printed {printed}")
  }

  stop(server)
}
