// The author's commands: what's accepted, what's refused, and what a reply promises.
import tasks
import server/scenarios { power_loss, set_disk_fault, start, write_bytes }
import /src/main { ask, forward, outcomes, publish, with_server }

with scenarios

test "an article has to be 1 to 1000 paragraphs of UTF-8" {
  with_server(() => {
    expect publish("").starts_with("ERR bad_article")
    expect publish("a\n\n".repeat(1_001)).starts_with("ERR bad_article")
    expect write_bytes("author", concat(["PUBLISH post 1\n", [0xff]]), 1s)
      .bytes()
      .starts_with("ERR bad_article")
    expect publish("a\n\n".repeat(1_000)) == "OK 1\nrevision 1 paragraphs 1000"
    expect publish("# A\n".repeat(1_001)).starts_with("ERR bad_article")
    expect publish("# A\n".repeat(1_000)) == "OK 1\nrevision 2 paragraphs 1000"
  })
}

test "a line that isn't a command closes the connection, and the lines after it aren't run" {
  with_server(() => {
    line = each("HELLO", "PUBLISH post", "PUBLISH post -1", "PUBLISH post 1048577", "PUBLISH é 1")
    reply = write_bytes("stranger", "{line}\nPUBLISH post 1\na", 1s)
    expect reply.bytes() == "ERR unknown_command the command or one of its arguments isn't valid\n"
    expect reply.is_closed()
    expect publish("b") == "OK 1\nrevision 1 paragraphs 1"
    expect write_bytes("author", "QUIT\n", 1s).is_closed()
  })
}

test "blank lines are passed over, a line may end in CR LF, and a command is in capitals" {
  with_server(() => {
    reply = write_bytes("author", "\r\n  \r\nARTICLES\r\narticles\r\nSTATUS\r\n", 1s)
    expect reply.bytes()
      == "OK 0\nERR unknown_command the command or one of its arguments isn't valid\n"
    expect reply.is_closed()
  })
}

test "an article's name may have 200 characters, and a visit's id 64" {
  with_server(() => {
    name = "n".repeat(200)
    expect ask("PUBLISH {name} 1\na") == "OK 1\nrevision 1 paragraphs 1"
    forward("scroll/1 {name} 1 {"v".repeat(64)}\nactive 1000 1")
    expect outcomes() == "new_visit 1"
    expect ask("PUBLISH {name}n 1\na").starts_with("ERR unknown_command ")
  })
}

test "only what has been published can be shown" {
  with_server(() => {
    expect ask("ARTICLES") == "OK 0"
    for text in ["a", "b"] { _ = publish(text) }
    _ = ask("PUBLISH other 1\na")
    expect ask("ARTICLES") == "OK 2\nother 1\npost 2"
    expect ask("SHOW pos") == "ERR no_article no article has that name"
    expect ask("SHOW post 3") == "ERR no_revision the article has no such revision"
    expect ask("HISTORY post 1 3").starts_with("ERR no_revision")
    expect ask("HISTORY post 2") == "ERR no_paragraph the revision has no such paragraph"
  })
}

test "revisions that are published at once get different numbers" {
  with_server(() => {
    replies = simulate(only: [], () => tasks.map(["a", "b"], text => publish(text, text)))
    expect replies.sorted() == ["OK 1\nrevision 1 paragraphs 1", "OK 1\nrevision 2 paragraphs 1"]
  })
}

test "a revision that can't be saved isn't confirmed" {
  with_server(() => {
    set_disk_fault(:full)
    expect publish("a").starts_with("ERR down")
    set_disk_fault(:ok)
    expect publish("b") == "OK 1\nrevision 1 paragraphs 1"
  })
}

test "whatever fails, a confirmed revision is kept" {
  with_server(() => {
    reply = simulate(() => publish("a"))
    power_loss()
    start([])
    if reply.starts_with("OK") {
      expect publish("b", "later") == "OK 1\nrevision 2 paragraphs 1"
    }
  })
}
