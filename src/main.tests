// Runs the real main on a simulated network, disk and clock, and talks to it as the author and her
// web server would. The tests that do so are in scenes/, by subject.
import server/scenarios { udp_connect_to, write_bytes }
import /test/support/tables { Table }
import ./shorthand { report_of }

pub fn with_server(scenario: fn()) {
  scenarios.run(main, settings: ["--author-port", "8090", "--reports", "127.0.0.1:8091"], scenario)
}

// Sends a command on the named connection, and returns the reply, which is empty if there's none.
pub fn ask(command: Str, connection: Str = "author") -> Text {
  write_bytes(connection, "{command}\n", 10s).bytes().utf8_lossy().trim_end()
}

pub fn publish(markdown: Str, connection: Str = "author") -> Text {
  ask("PUBLISH post {markdown.size}\n{markdown}", connection)
}

// Each of these usually takes 2.0s.
const samples: Map<Text, Text> = Map.of_pairs([
  ("A", "Each call pushes a frame on the stack."),
  ("B", "A closure captures its nearby variables by reference."),
  ("B2", "A closure borrows its nearby variables by reference."),
  ("B3", "A closure borrows nearby variables until it ends."),
  ("C", "Every value has exactly one owner at once."),
  ("D", "Traits describe behavior that many types can share."),
  ("E", "Macros expand into code before the compiler runs."),
  ("F", "Tests live beside the modules that they check."),
  ("G", "Cargo fetches and builds all of your dependencies."),
])

// Returns the Markdown for some samples, such as "A B".
pub fn article_of(names: Str) -> Text { names.words().map(name => samples[name]).join("\n\n") }

pub fn publish_samples(names: Str) { expect publish(article_of(names)).starts_with("OK") }

// Sends a datagram, as the web server would, and checks that nothing comes back.
pub fn forward(datagram: Str, sender: Str = "web") {
  udp_connect_to(sender, 8091)
  expect write_bytes(sender, datagram, 100ms).bytes().is_empty()
}

// Sends `count` visits that are alike but for their ids. `parts` is as in `report_of`.
pub fn send_visits(count: Int, parts: Str, revision: Int = 1) {
  for i in 0..count {
    forward(report_of(parts, revision, "{parts.replace(" ", "-")}/{i}"))
  }
}

// Returns the lines of STATUS whose count isn't 0.
pub fn outcomes(connection: Str = "author") -> Text {
  ask("STATUS", connection).lines()[1..].filter(line => not line.ends_with(" 0")).join(", ")
}

pub fn table_for(command: Str, connection: Str = "author") -> Table {
  Table.of_reply(ask(command, connection))
}

pub fn show(connection: Str = "author") -> Table { table_for("SHOW post", connection) }

// Returns one column of a reply, with spaces between its cells.
pub fn column(command: Str, heading: Str, connection: Str = "author") -> Text {
  table_for(command, connection).column(heading).join(" ")
}

// Returns the numbers of the paragraphs whose `left` isn't 0%, each with that share.
pub fn shares_left(connection: Str = "author") -> Text {
  var found = List<Text>()
  for i, share in show(connection).column("left") {
    if share != "0%" and share != "-" { found.push("{i + 1}: {share}") }
  }

  found.join(", ")
}
