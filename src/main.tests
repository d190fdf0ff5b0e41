// These tests run the real main on a simulated network, disk and clock.
import tasks
import server/scenarios { power_loss, set_disk_fault, start, write_bytes }

with scenarios

fn with_server(scenario: fn()) {
  scenarios.run(main, settings: ["--author-port", "8090"], scenario)
}

// Sends a command on the named connection, and returns the reply, which is empty if there's none.
fn ask(command: Str, connection: Str = "author") -> Text {
  write_bytes(connection, "{command}\n", 10s).bytes().utf8_lossy().trim_end()
}

fn publish(markdown: Str, connection: Str = "author") -> Text {
  ask("PUBLISH post {markdown.size}\n{markdown}", connection)
}

test "only a change to the words makes a new revision" {
  with_server(() => {
    expect publish("One two.\n\nThree.") == "OK 1\nrevision 1 paragraphs 2"
    expect publish("One\ntwo.\n\n\nThree.\n") == "OK 1\nrevision 1 paragraphs 2"
    expect publish("Three.") == "OK 1\nrevision 2 paragraphs 1"
    expect publish("One two.\n\nThree.") == "OK 1\nrevision 3 paragraphs 2"
    expect ask("PUBLISH post/2 2\nHi") == "OK 1\nrevision 1 paragraphs 1"
  })
}

test "an article has to be 1 to 1000 paragraphs of UTF-8" {
  with_server(() => {
    expect publish("").starts_with("ERR bad_article")
    expect publish("a\n\n".repeat(1_001)).starts_with("ERR bad_article")
    expect write_bytes("author", concat(["PUBLISH post 1\n", [0xff]]), 1s)
      .bytes()
      .starts_with("ERR bad_article")
    expect publish("a\n\n".repeat(1_000)) == "OK 1\nrevision 1 paragraphs 1000"
  })
}

test "a line that isn't a command closes the connection, and the lines after it aren't run" {
  with_server(() => {
    line = each("HELLO", "PUBLISH post", "PUBLISH post -1", "PUBLISH post 1048577", "PUBLISH é 1")
    reply = write_bytes("stranger", "{line}\nPUBLISH post 1\na", 1s)
    expect reply.bytes() == "ERR unknown_command that isn't a command\n" and reply.is_closed()
    expect publish("b") == "OK 1\nrevision 1 paragraphs 1"
    expect write_bytes("author", "QUIT\n", 1s).is_closed()
  })
}

test "revisions that are published at once get different numbers" {
  with_server(() => {
    replies = simulate(only: [], () => tasks.map(["a", "b"], text => publish(text, text)))
    expect replies.sorted() == ["OK 1\nrevision 1 paragraphs 1", "OK 1\nrevision 2 paragraphs 1"]
  })
}

test "a revision that can't be saved isn't confirmed" {
  with_server(() => {
    set_disk_fault(:full)
    expect publish("a").starts_with("ERR down")
    set_disk_fault(:ok)
    expect publish("b") == "OK 1\nrevision 1 paragraphs 1"
  })
}

test "whatever fails, a confirmed revision is kept" {
  with_server(() => {
    reply = simulate(() => publish("a"))
    power_loss()
    start([])
    if reply.starts_with("OK") {
      expect publish("b", "later") == "OK 1\nrevision 2 paragraphs 1"
    }
  })
}
