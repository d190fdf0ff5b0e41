// These tests run the real main on a simulated network, disk and clock.
import random
import tasks
import server/scenarios {
  move_clock, power_loss, send_sigterm, set_disk_fault, start, udp_connect_to, wait, write_bytes,
}
import /test/support/tables { Table }
import ./shorthand { report_of }

with scenarios

fn with_server(scenario: fn()) {
  scenarios.run(main, settings: ["--author-port", "8090", "--reports", "127.0.0.1:8091"], scenario)
}

// Sends a command on the named connection, and returns the reply, which is empty if there's none.
fn ask(command: Str, connection: Str = "author") -> Text {
  write_bytes(connection, "{command}\n", 10s).bytes().utf8_lossy().trim_end()
}

fn publish(markdown: Str, connection: Str = "author") -> Text {
  ask("PUBLISH post {markdown.size}\n{markdown}", connection)
}

// Each of these usually takes 2.0s.
const samples: Map<Text, Text> = Map.of_pairs([
  ("A", "Each call pushes a frame on the stack."),
  ("B", "A closure captures its nearby variables by reference."),
  ("B2", "A closure borrows its nearby variables by reference."),
  ("B3", "A closure borrows nearby variables until it ends."),
  ("C", "Every value has exactly one owner at once."),
  ("D", "Traits describe behavior that many types can share."),
  ("E", "Macros expand into code before the compiler runs."),
  ("F", "Tests live beside the modules that they check."),
  ("G", "Cargo fetches and builds all of your dependencies."),
])

// Returns the Markdown for some samples, such as "A B".
fn article_of(names: Str) -> Text { names.words().map(name => samples[name]).join("\n\n") }

fn publish_samples(names: Str) { expect publish(article_of(names)).starts_with("OK") }

// Sends a datagram, as the web server would, and checks that nothing comes back.
fn forward(datagram: Str, sender: Str = "web") {
  udp_connect_to(sender, 8091)
  expect write_bytes(sender, datagram, 100ms).bytes().is_empty()
}

// Sends `count` visits that are alike but for their ids. `parts` is as in `report_of`.
fn send_visits(count: Int, parts: Str, revision: Int = 1) {
  for i in 0..count {
    forward(report_of(parts, revision, "{parts.replace(" ", "-")}/{i}"))
  }
}

// Returns the lines of STATUS whose count isn't 0.
fn outcomes(connection: Str = "author") -> Text {
  ask("STATUS", connection).lines()[1..].filter(line => not line.ends_with(" 0")).join(", ")
}

fn table_for(command: Str, connection: Str = "author") -> Table {
  Table.of_reply(ask(command, connection))
}

fn show(connection: Str = "author") -> Table { table_for("SHOW post", connection) }

// Returns one column of a reply, with spaces between its cells.
fn column(command: Str, heading: Str, connection: Str = "author") -> Text {
  table_for(command, connection).column(heading).join(" ")
}

// Returns the numbers of the paragraphs whose `left` isn't 0%, each with that share.
fn shares_left(connection: Str = "author") -> Text {
  var found = List<Text>()
  for i, share in show(connection).column("left") {
    if share != "0%" and share != "-" { found.push("{i + 1}: {share}") }
  }

  found.join(", ")
}

test "only a change to the words makes a new revision" {
  with_server(() => {
    expect publish("One two.\n\nThree.") == "OK 1\nrevision 1 paragraphs 2"
    expect publish("One\ntwo.\n\n\nThree.\n") == "OK 1\nrevision 1 paragraphs 2"
    expect publish("Three.") == "OK 1\nrevision 2 paragraphs 1"
    expect publish("One two.\n\nThree.") == "OK 1\nrevision 3 paragraphs 2"
    expect ask("PUBLISH post/2 2\nHi") == "OK 1\nrevision 1 paragraphs 1"
  })
}

test "putting a picture on a line of its own makes no new revision" {
  with_server(() => {
    _ = publish("<a href=big.png><img src=a.png></a>")
    expect publish("<a href=big.png>\n  <img src=a.png>\n</a>") == "OK 1\nrevision 1 paragraphs 1"
  })
}

test "an article has to be 1 to 1000 paragraphs of UTF-8" {
  with_server(() => {
    expect publish("").starts_with("ERR bad_article")
    expect publish("a\n\n".repeat(1_001)).starts_with("ERR bad_article")
    expect write_bytes("author", concat(["PUBLISH post 1\n", [0xff]]), 1s)
      .bytes()
      .starts_with("ERR bad_article")
    expect publish("a\n\n".repeat(1_000)) == "OK 1\nrevision 1 paragraphs 1000"
    expect publish("# A\n".repeat(1_001)).starts_with("ERR bad_article")
    expect publish("# A\n".repeat(1_000)) == "OK 1\nrevision 2 paragraphs 1000"
  })
}

test "a line that isn't a command closes the connection, and the lines after it aren't run" {
  with_server(() => {
    line = each("HELLO", "PUBLISH post", "PUBLISH post -1", "PUBLISH post 1048577", "PUBLISH é 1")
    reply = write_bytes("stranger", "{line}\nPUBLISH post 1\na", 1s)
    expect reply.bytes() == "ERR unknown_command the command or one of its arguments isn't valid\n"
    expect reply.is_closed()
    expect publish("b") == "OK 1\nrevision 1 paragraphs 1"
    expect write_bytes("author", "QUIT\n", 1s).is_closed()
  })
}

test "revisions that are published at once get different numbers" {
  with_server(() => {
    replies = simulate(only: [], () => tasks.map(["a", "b"], text => publish(text, text)))
    expect replies.sorted() == ["OK 1\nrevision 1 paragraphs 1", "OK 1\nrevision 2 paragraphs 1"]
  })
}

test "a revision that can't be saved isn't confirmed" {
  with_server(() => {
    set_disk_fault(:full)
    expect publish("a").starts_with("ERR down")
    set_disk_fault(:ok)
    expect publish("b") == "OK 1\nrevision 1 paragraphs 1"
  })
}

test "whatever fails, a confirmed revision is kept" {
  with_server(() => {
    reply = simulate(() => publish("a"))
    power_loss()
    start([])
    if reply.starts_with("OK") {
      expect publish("b", "later") == "OK 1\nrevision 2 paragraphs 1"
    }
  })
}

test "each datagram is counted by what became of it, and none can publish" {
  with_server(() => {
    _ = publish("a")
    for ms in [5, 6, 6] { forward("scroll/1 post 1 v\nactive {ms} 1") }
    forward("PUBLISH post 1\nb")
    forward("scroll/1 post 2 v\nactive 5 1")
    expect ask("STATUS") == """
      OK 8
      new_visit 1
      updated_visit 1
      repeated 1
      malformed 1
      unknown_revision 1
      unknown_paragraph 0
      too_old 0
      no_room 0
      """
  })
}

test "copies of a report that arrive at once count once, even after a power failure" {
  with_server(() => {
    _ = publish("a")
    report = "scroll/1 post 1 v\nactive 5 1"
    _ = simulate(only: [], () => tasks.map_index(3, i => forward(report, "web-{i}")))
    wait(1s)
    expect outcomes() == "new_visit 1, repeated 2"

    power_loss()
    start([])
    forward(report)
    expect outcomes("later") == "new_visit 1, repeated 3"
  })
}

test "a tab that's hidden just as a stretch ends is idle, whichever report comes first" {
  with_server(() => {
    _ = publish("a")
    for ending in each(["", "\nhidden 0"], ["\nhidden 0", ""]) {
      forward("scroll/1 post 1 v\nactive 50000 1{ending}")
    }

    expect show().has_columns("""
      readers  skimmers  time  paragraph
      0        0         -     a
      """)
  })
}

test "a fraction or a sliver doesn't spoil a visit" {
  with_server(() => {
    (parts, readers, times) = each(
      ("active 2000 1 2:0", "1 0", "2.0s -"),
      ("active 2000.5 1", "1 0", "2.0s -"),
      ("active 2000 1:100.0000001", "1 0", "2.0s -"),
      ("quiet 90000 1 2:0 / active 100 1 / active 2000 2", "0 1", "- 2.0s"),
    )
    publish_samples("A C")
    forward(report_of(parts))
    expect column("SHOW post", "readers") == readers
    expect column("SHOW post", "skimmers") == "0 0"
    expect column("SHOW post", "time") == times
    expect column("SHOW post", "paragraph") == "Each Every"
  })
}

test "a fraction is dropped before a reader is judged, or a repeat is looked for" {
  with_server(() => {
    publish_samples("A C")
    forward("scroll/1 post 1 v\nactive 2999.9 1:99.7 2:0.4")
    expect show().has_columns("""
      readers  skimmers  time  paragraph
      1        0         3.0s  Each
      0        0         -     Every
      """)
    expect show().row_has(1, "slow 0%")  // 3000 would be slow.

    forward("scroll/1 post 1 v\nactive 2999 1:99")
    expect outcomes() == "new_visit 1, repeated 1"
  })
}

test "a shutdown saves the reports that have been taken in" {
  with_server(() => {
    _ = publish("a")
    set_disk_fault(:slow(1s))
    for visit in ["v", "w"] { forward("scroll/1 post 1 {visit}\nactive 5 1") }
    send_sigterm()
    set_disk_fault(:ok)
    start([])
    expect outcomes("later") == "new_visit 2"
  })
}

test "collecting goes on after the disk has been full" {
  with_server(() => {
    _ = publish("a")
    set_disk_fault(:full)
    forward("scroll/1 post 1 v\nactive 5 1")
    expect outcomes() == ""
    set_disk_fault(:ok)
    forward("scroll/1 post 1 v\nactive 5 1")
    expect outcomes() == "new_visit 1"
  })
}

test "the author sees each paragraph's history, wherever it has moved" {
  with_server(() => {
    _ = publish("# Monads\n\nA monad is a monoid in the category of endofunctors.")
    forward("scroll/1 post 1 v\nactive 900 1\nactive 5000 2\nactive 1100 1")
    _ = publish(
      "A monad is a monoid\nin the category of endofunctors.\n\nNew \u{1b}[2J\n\n# Monads"
    )

    // The first of these readers still has the old page open.
    forward("scroll/1 post 1 w\nactive 100 1\nactive 2500 2")
    forward("scroll/1 post 2 x\nactive 1500 1\nactive 900000 2")
    expect ask("SHOW post") == """
      OK 4
      #  readers  skimmers  slow  returned  left  struggled  time  usual  verdict  rewrite  paragraph
      1        3         0   33%        0%    0%        33%  3.0s   2.5s  too_few  -        A monad is a monoid in the cate…
      2        0         0     -         -     -          -     -   1.0s  too_few  -        New \u{fffd}[2J
      3        1         1    0%      100%    0%       100%  1.1s   1.0s  too_few  -        # Monads
      """
    expect ask("SHOW post 1").lines()[2].ends_with("100%  1.1s   1.0s  too_few  -        # Monads")
  })
}

test "a paragraph keeps its history when it moves below a code block" {
  with_server(() => {
    code = each("1. ```sh\n   make\n   ```", "```yaml\nfence: |\n    ```\n```")
    _ = publish("Alpha\n\n{code}\n\nBeta")
    forward("scroll/1 post 1 v\nactive 1000 1")
    _ = publish("{code}\n\nBeta\n\nAlpha")
    expect column("SHOW post", "#") == "1 2 3"
    expect show().row_has(2, "readers 0, skimmers 0, time -, paragraph Beta")
    expect show().row_has(3, "readers 1, skimmers 0, time 1.0s, paragraph Alpha")
  })
}

test "a paragraph keeps its figures when it moves to or from a heading, or that's reworded" {
  with_server(() => {
    expect publish("## Closures\n{article_of("B A")}") == "OK 1\nrevision 1 paragraphs 3"
    send_visits(20, "0.5 6 2")
    expect show().has_columns("""
      readers  usual  verdict  rewrite  paragraph
      20       1.0s   fine     -        ##
      20       2.0s   hard     -        A
      20       2.0s   fine     -        Each
      """)

    expect publish("## Closures\n{article_of("A B")}") == "OK 1\nrevision 2 paragraphs 3"
    expect show().has_columns("""
      readers  usual  verdict  rewrite  paragraph
      20       1.0s   fine     -        ##
      20       2.0s   fine     -        Each
      20       2.0s   hard     -        A
      """)

    expect publish("## Closures\n\n{article_of("A B")}") == "OK 1\nrevision 2 paragraphs 3"
    expect publish("## Captures\n{article_of("A B")}") == "OK 1\nrevision 3 paragraphs 3"
    expect show().has_columns("""
      readers  usual  verdict  rewrite  paragraph
      0        1.0s   too_few  -        ##
      20       2.0s   fine     -        Each
      20       2.0s   hard     -        A
      """)
  })
}

test "a revision that was saved with a heading and its text as one keeps its numbers" {
  with_server(() => {
    // This saves just what an earlier build did for the text that's published below.
    _ = publish("## Closures {article_of("B A")}")
    send_visits(21, "6 2")

    expect publish("## Closures\n{article_of("B A")}") == "OK 1\nrevision 2 paragraphs 3"
    expect show().has_columns("""
      readers  skimmers  time  paragraph
      0        0         -     ##
      0        0         -     A
      21       0         2.0s  Each
      """)
    expect table_for("HISTORY post 2").has_columns("""
      since  readers
      1      21
      2      0
      """)

    forward(report_of("6 2", id: "late"))
    expect table_for("SHOW post 1").has_columns("""
      readers  skimmers  time  paragraph
      22       0         6.0s  ##
      22       0         2.0s  Each
      """)
  })
}

test "making or unmaking a heading is an edit where it changes the paragraphs" {
  with_server(() => {
    _ = publish("One # Two")
    expect publish("One\n# Two") == "OK 1\nrevision 2 paragraphs 2"
    expect publish("One\n   #\tTwo ") == "OK 1\nrevision 2 paragraphs 2"
    expect publish("One\n    # Two") == "OK 1\nrevision 3 paragraphs 1"
  })
}

test "rewrapping a quote keeps its figures and its usual time" {
  with_server(() => {
    _ = publish("> A closure captures its nearby\n> variables by reference.")
    send_visits(20, "6")
    for gap in ["\n> ", " "] {
      expect publish("> A closure captures{gap}its nearby variables by reference.")
        == "OK 1\nrevision 1 paragraphs 1"
      expect show().has_columns("""
        readers  usual  verdict  rewrite
        20       2.3s   hard     -
        """)
    }

    expect publish(article_of("B")) == "OK 1\nrevision 2 paragraphs 1"
  })
}

test "only what has been published can be shown" {
  with_server(() => {
    expect ask("ARTICLES") == "OK 0"
    for text in ["a", "b"] { _ = publish(text) }
    _ = ask("PUBLISH other 1\na")
    expect ask("ARTICLES") == "OK 2\nother 1\npost 2"
    expect ask("SHOW pos") == "ERR no_article no article has that name"
    expect ask("SHOW post 3") == "ERR no_revision the article has no such revision"
    expect ask("HISTORY post 1 3").starts_with("ERR no_revision")
    expect ask("HISTORY post 2") == "ERR no_paragraph the revision has no such paragraph"
  })
}

test "the author sees that a rewrite helped" {
  with_server(() => {
    _ = publish("Monads compose effectful computations.")
    send_visits(12, "2")
    send_visits(8, "1")

    _ = publish("Hello.\n\nMonads chain computations.")
    expect ask("SHOW post").contains("too_few  too_few  Monads chain")

    send_visits(2, "active 2000 2", revision: 2)
    send_visits(18, "active 1000 2", revision: 2)
    expect ask("SHOW post").contains("fine     helped   Monads chain")
    expect ask("HISTORY post 2") == """
      OK 3
      since  readers  skimmers  slow  returned  left  struggled  time  usual  verdict  rewrite  paragraph
          1       20         0   60%        0%    0%        60%  1.6s   1.0s  hard     -        Monads compose effectful comput…
          2       20         0   10%        0%    0%        10%  1.1s   1.0s  fine     helped   Monads chain computations.
      """
    expect ask("HISTORY post 1 1").starts_with("OK 2\n")
  })
}

test "a picture with a caption isn't hard for readers who give it its usual time" {
  with_server(() => {
    _ = publish("![The stack](stack.png)\n*Figure 1: two frames*")
    send_visits(20, "11")
    expect ask("SHOW post") == """
      OK 2
      #  readers  skimmers  slow  returned  left  struggled   time  usual  verdict  rewrite  paragraph
      1       20         0    0%        0%    0%         0%  11.0s  11.0s  fine     -        ![The stack](stack.png) *Figure…
      """
  })
}

test "adding a caption or a picture keeps the earlier wording in the history" {
  with_server(() => {
    (before, added, usual_times) = each(
      ("![The stack](stack.png)", "\n*Figure 1: two frames*", "10.0s 11.0s"),
      ("Each call pushes a frame on the stack.", " ![Frames](f.png)", "2.0s 12.0s"),
    )
    _ = publish(before)
    _ = publish("{before}{added}")
    expect column("HISTORY post 1", "since") == "1 2"
    expect column("HISTORY post 1", "usual") == usual_times
  })
}

test "a visit's id is forgotten after two days, when its page is too old to count again" {
  with_server(() => {
    _ = publish("a")
    for id in ["v", "w"] { forward("scroll/1 post 1 {id}\nactive 1000 1") }
    move_clock(47h)
    wait(11m, jumps: 2)
    forward("scroll/1 post 1 v\nactive 1000 1")
    expect outcomes("next day") == "new_visit 2, repeated 1"

    move_clock(1h)
    wait(11m, jumps: 2)
    forward("scroll/1 post 1 v\nactive 1000 1\nactive 1 1\nhidden 86399000")
    forward("scroll/1 post 1 w\nactive 1000 1")  // Only a new page could send this now.
    expect outcomes("two days on") == "new_visit 3, repeated 1, too_old 1"
  })
}

// The disk is slow, so these wait and are then saved in shared changes.
test "reports that share a change with bad ones, or race with a revision, all count" {
  with_server(() => {
    _ = publish("a\n\nb")
    set_disk_fault(:slow(1s))
    _ = simulate(only: [], () => tasks.map_index(13, i => {
      heading = "scroll/1 post 1 v{i / 3}\nactive 1000 1\nactive 1000 2"
      match (i, i % 3) {
        (12, _) => { expect publish("b\n\na") == "OK 1\nrevision 2 paragraphs 2" }
        (_, 0) => forward(heading, "web-{i}")
        (_, 1) => forward("{heading}\nquiet 5 2", "web-{i}")
        else => forward("{heading}\nactive 9 3", "web-{i}")
      }
    }))

    set_disk_fault(:ok)
    wait(30s)
    expect show().has_columns("""
      readers  skimmers  time  paragraph
      0        0         -     b
      4        0         1.0s  a
      """)
    expect outcomes().ends_with("unknown_paragraph 4")
  })
}

// ## Pace

test "each reader is judged by their own pace" {
  with_server(() => {
    (seconds, slow, skimmers) = each(
      ("4 4 4 4 4 4", "0% 0% 0% 0% 0% 0%", "0 0 0 0 0 0"),
      ("2 2 2 4 4 4", "0% 0% 0% 0% 0% 0%", "0 0 0 0 0 0"),
      ("3 3 3 3 4 3.98", "0% 0% 0% 0% 100% 0%", "0 0 0 0 0 0"),
      ("1 1 1 1 2.14 2.12", "0% 0% 0% 0% 100% 0%", "0 0 0 0 0 0"),
      ("4 4 4 4 0.5 0.5", "100% 100% 100% 100% - -", "0 0 0 0 1 1"),
      ("3 3 3 4 4 70", "0% 0% 0% 100% 100% -", "0 0 0 0 0 0"),
    )
    publish_samples("A B C D E F")
    forward(report_of(seconds))
    expect column("SHOW post", "slow") == slow
    expect column("SHOW post", "skimmers") == skimmers
  })
}

// ## Comparing revisions

test "the author sees that an edit helped a paragraph that it didn't change" {
  with_server(() => {
    publish_samples("A B C D E F")
    send_visits(20, "2 6 2 6 2 2")
    publish_samples("A B2 G D C E")
    send_visits(20, "4 4 4 4 4 4", revision: 2)
    expect show().row_has(4, "readers 40, usual 2.0s, verdict hard, rewrite -")
    expect column("SHOW post", "struggled") == "0% 0% 0% 50% 0% 0%"

    expected = """
      OK 8
      #  was  change     old_readers  old_struggled  new_readers  new_struggled  effect   paragraph
      1    1  same                20             0%           20             0%  unclear  Each call pushes a frame on the…
      2    2  rewritten           20           100%           20             0%  helped   A closure borrows its nearby va…
      3    -  added                -              -           20             0%  -        Cargo fetches and builds all of…
      4    4  same                20           100%           20             0%  helped   Traits describe behavior that m…
      5    3  same                20             0%           20             0%  unclear  Every value has exactly one own…
      6    5  same                20             0%           20             0%  unclear  Macros expand into code before …
      -    6  dropped             20             0%            -              -  -        Tests live beside the modules t…
      """
    expect ask("COMPARE post 1 2") == expected
    power_loss()
    start([])
    expect ask("COMPARE post 1-1 2-2", "later") == expected
  })
}

test "it takes more to say that an unchanged paragraph got easier" {
  with_server(() => {
    (slow, share, effect) = each((7, "35%", "unclear"), (8, "40%", "helped"))
    publish_samples("A B")
    send_visits(slow, "6 6")
    send_visits(20 - slow, "2 2")
    publish_samples("A B2")
    send_visits(20, "2 2", revision: 2)
    expect table_for("COMPARE post 1 2").has_columns("""
      #  was  change     old_readers  old_struggled  new_readers  new_struggled  effect
      1  1    same       20           {share}        20           0%             {effect}
      2  2    rewritten  20           {share}        20           0%             helped
      """)
  })
}

test "a side has its last revision's paragraphs, and its own revisions' visits however late" {
  with_server(() => {
    for names in ["A B", "A B2", "A B3", "A B"] { publish_samples(names) }
    for revision in 1..=4 { send_visits(10, "2 2", revision) }
    for sides in ["1 3", "3 4"] {
      expect table_for("COMPARE post {sides}").has_columns("""
        #  was  change     old_readers  old_struggled  new_readers  new_struggled  effect
        1  1    same       10           0%             10           0%             too_few
        2  2    rewritten  10           0%             10           0%             too_few
        """)
    }

    expect table_for("COMPARE post 1-2 3-4").has_columns("""
      #  was  change     old_readers  old_struggled  new_readers  new_struggled  effect
      1  1    same       20           0%             20           0%             unclear
      2  2    rewritten  10           0%             10           0%             too_few
      """)
    expect table_for("COMPARE post 1 2-4").has_columns("""
      #  was  change  old_readers  old_struggled  new_readers  new_struggled  effect
      1  1    same    10           0%             30           0%             too_few
      2  2    same    10           0%             10           0%             too_few
      """)
  })
}

test "a visit is compared by its last report, even once it's forgotten" {
  with_server(() => {
    for names in ["A B C D E F", "A B2 C D E F"] { publish_samples(names) }
    rest = "# 1, was 1, change same, new_readers 0, new_struggled -, effect too_few"
    forward(report_of("4 4"))
    expect table_for("COMPARE post 1 2").row_has(1, "old_readers 1, old_struggled 100%, {rest}")
    for seconds in ["4 4 4 4 4 4", "4 4"] { forward(report_of(seconds)) }
    expect table_for("COMPARE post 1 2").row_has(1, "old_readers 1, old_struggled 0%, {rest}")

    move_clock(49h)
    wait(11m, jumps: 2)
    expect table_for("COMPARE post 1 2", "later")
      .row_has(1, "old_readers 1, old_struggled 0%, {rest}")
    forward("scroll/1 post 1 v\nactive 1")
    expect outcomes("later") == "new_visit 2, updated_visit 1, repeated 1"  // It was forgotten.
  })
}

test "reports for two revisions that arrive at once each count once, on their own side" {
  with_server(() => {
    for names in ["A B", "B A"] { publish_samples(names) }
    set_disk_fault(:slow(1s))
    _ = simulate(only: [], () => tasks.map_index(8, i => {
      forward(report_of(["2", "2 6"][i / 2 % 2], revision: 1 + i % 2, id: "v{i / 4}"), "web-{i}")
    }))

    set_disk_fault(:ok)
    wait(30s)
    expect table_for("COMPARE post 1 2").has_columns("""
      #  was  change  old_readers  old_struggled  new_readers  new_struggled  effect
      1  2    same    2            100%           2            0%             too_few
      2  1    same    2            0%             2            100%           too_few
      """)
  })
}

test "linking to the same site, or showing pictures from one folder, makes no rewrite" {
  with_server(() => {
    (before, after, changes) = each(
      (
        "Lifetimes are explained in [the book](https://doc.rust-lang.org/book/ch10-03.html).",
        "Install cargo by [these steps](https://doc.rust-lang.org/book/ch01-01.html).",
        "added dropped",
      ),
      (
        "![Stack](https://blog.example.com/images/2027/stack.png)",
        "![My cat](https://blog.example.com/images/2027/cat.png)",
        "added dropped",
      ),
      ("![The stack](a.png)", "![The stack](b.png)", "rewritten"),
    )
    for markdown in [before, after] { _ = publish(markdown) }
    expect column("COMPARE post 1 2", "change") == changes
  })
}

test "a comparison that can't be made is refused, and the connection stays open" {
  with_server(() => {
    for text in ["a", "b", "c", "d"] { _ = publish(text) }
    for sides in ["2 2", "3 1", "1-3 3-4", "2-1 4", "1 4-3"] {
      expect ask("COMPARE post {sides}").starts_with("ERR bad_range ")
    }

    for sides in ["1 2-5", "5 1", "5-1 2", "1 5-2"] {
      expect ask("COMPARE post {sides}").starts_with("ERR no_revision ")
    }

    expect ask("COMPARE other 5 1").starts_with("ERR no_article ")
    expect table_for("COMPARE post 1 2").has_columns("""
      #  was  change   old_readers  old_struggled  new_readers  new_struggled  effect
      1  -    added    -            -              0            -              -
      -  1    dropped  0            -              -            -              -
      """)
  })
}

test "a side that isn't one or two revision numbers closes the connection" {
  with_server(() => {
    sides = each("1", "0 2", "1- 2", "1-2-3 4", "-1 2", "1 2-1001", "1 +2", "1 2 3")
    reply = write_bytes("author", "COMPARE post {sides}\n", 1s)
    expect reply.bytes().starts_with("ERR unknown_command ") and reply.is_closed()
  })
}

// ## Giving up

test "the author sees where a reader gave up" {
  with_server(() => {
    publish_samples("A B C D E F")
    forward(report_of("2 2 2 2"))
    expect ask("SHOW post") == """
      OK 7
      #  readers  skimmers  slow  returned  left  struggled  time  usual  verdict  rewrite  paragraph
      1        1         0    0%        0%    0%         0%  2.0s   2.0s  too_few  -        Each call pushes a frame on the…
      2        1         0    0%        0%    0%         0%  2.0s   2.0s  too_few  -        A closure captures its nearby v…
      3        1         0    0%        0%    0%         0%  2.0s   2.0s  too_few  -        Every value has exactly one own…
      4        1         0    0%        0%  100%       100%  2.0s   2.0s  too_few  -        Traits describe behavior that m…
      5        0         0     -         -     -          -     -   2.0s  too_few  -        Macros expand into code before …
      6        0         0     -         -     -          -     -   2.0s  too_few  -        Tests live beside the modules t…
      """
    expect ask("HISTORY post 4") == """
      OK 2
      since  readers  skimmers  slow  returned  left  struggled  time  usual  verdict  rewrite  paragraph
          1        1         0    0%        0%  100%       100%  2.0s   2.0s  too_few  -        Traits describe behavior that m…
      """
  })
}

test "a visit gives up at its last screen, if it read three paragraphs and never saw the last" {
  with_server(() => {
    (parts, left, skimmers) = each(
      ("2 2 2", "3: 100%", "0 0 0 0 0 0"),
      ("2 2 2 0.5", "4: 100%", "0 0 0 0 0 0"),
      ("2 2 0.5", "", "0 0 1 0 0 0"),
      ("2 2 2 2 2 0.1", "", "0 0 0 0 0 1"),
      ("2 2 2 2 2 2 / active 500 3", "", "0 0 0 0 0 0"),
      ("2 2 / active 6000 3 4 5", "4: 100%", "0 0 0 0 0 0"),
      ("2 2 / active 4000 3 4", "4: 100%", "0 0 0 0 0 0"),
      ("2 2 / active 4000 3 4 5:0 6:0", "4: 100%", "0 0 0 0 0 0"),
      ("2 2 2 2 / active 500", "4: 100%", "0 0 0 0 0 0"),
      ("2 2 2 2 / active 500 2", "2: 100%", "0 0 0 0 0 0"),
    )
    publish_samples("A B C D E F")
    forward(report_of(parts))
    expect shares_left() == left
    expect column("SHOW post", "skimmers") == skimmers
  })
}

test "giving up changes no time, and nobody's pace" {
  with_server(() => {
    (seconds, number, time, slow) = each(
      ("2 2 2 0.5", 4, "0.5s", "0% 0% 0% 0% - -"),
      ("2 2 2 6", 4, "6.0s", "0% 0% 0% 100% - -"),
      ("4 4 4 4 0.5", 5, "0.5s", "100% 100% 100% 100% 0% -"),
    )
    publish_samples("A B C D E F")
    forward(report_of(seconds))
    expect show().row_has(number, "readers 1, skimmers 0, time {time}")
    expect show().row_has(number, "returned 0%, left 100%, struggled 100%")
    expect column("SHOW post", "slow") == slow
  })
}

test "a visit gives up only as its last report says, even after a restart" {
  with_server(() => {
    publish_samples("A B C D E F")
    for seconds in ["2 2 2 0.5", "2 2 2 0.5 2", "2 2 2 0.5"] { forward(report_of(seconds)) }
    expect shares_left() == "5: 100%"
    expect show()
      .row_has(4, "readers 0, skimmers 1, slow -, returned -, left -, struggled -, time 0.5s")

    power_loss()
    start([])
    expect shares_left("later") == "5: 100%"
    forward(report_of("2 2 2 0.5 2 2"))
    expect shares_left("later") == ""
    expect column("SHOW post", "struggled", "later") == "0% 0% 0% - 0% 0%"
  })
}

test "reports that arrive at once leave each visit giving up where its last one says" {
  with_server(() => {
    publish_samples("A B C D E F")
    set_disk_fault(:slow(1s))
    _ = simulate(only: [], () => tasks.map_index(6, i => {
      forward(report_of("2 2 2{" 2".repeat(i / 2 + i % 2)}", id: "v{i % 2}"), "web-{i}")
    }))

    set_disk_fault(:ok)
    wait(30s)
    expect shares_left() == "5: 50%"
  })
}

test "a paragraph that half of its readers leave at is hard, until an edit keeps them" {
  with_server(() => {
    publish_samples("A B C D E F")
    for seconds in ["2 2 2 2", "2 2 2 2 2 2"] { send_visits(10, seconds) }
    expect show().row_has(4, "readers 20, usual 2.0s, verdict hard, rewrite -")
    expect shares_left() == "4: 50%"

    publish_samples("A B2 C D E F")
    send_visits(20, "2 2 2 2 2 2", revision: 2)
    expect table_for("COMPARE post 1 2")
      .row_has(4, "# 4, was 4, change same, old_readers 20, old_struggled 50%")
    expect table_for("COMPARE post 1 2")
      .row_has(4, "new_readers 20, new_struggled 0%, effect helped")
    expect show().row_has(4, "readers 40, usual 2.0s, verdict fine, rewrite -")
    expect shares_left() == "4: 25%"
  })
}

test "a rewrite that readers no longer leave at has helped" {
  with_server(() => {
    publish_samples("A C D B E")
    send_visits(20, "2 2 2 0.5")
    publish_samples("A C D B2 E")
    send_visits(20, "2 2 2 2 2", revision: 2)
    expect column("HISTORY post 4", "left") == "100% 0%"
    expect table_for("HISTORY post 4").has_columns("""
      readers  usual  verdict  rewrite
      20       2.0s   hard     -
      20       2.0s   fine     helped
      """)
  })
}

test "nothing is hard where every reader leaves the tab idle and never comes back" {
  with_server(() => {
    ending = each("active 90000 4", "quiet 5000 4", "active 2000 4 / hidden 0")
    publish_samples("A B C D E F")
    send_visits(20, "2 2 2 / {ending}")
    expect column("SHOW post", "struggled") == "0% 0% 0% - - -"
  })
}

// Sends two reports of one visit in either order, with or without a restart between them.
fn forward_both(a: Str, b: Str) {
  (first, second) = each((a, b), (b, a))
  forward(report_of(first))
  if each(false, true) {
    power_loss()
    start([])
  }

  forward(report_of(second))
}

test "a page that's hidden and closed in the same millisecond is seen to give up" {
  with_server(() => {
    publish_samples("A B C D E F")
    forward_both("2 2 2 / quiet 2000 4 / hidden 0", "2 2 2 2")
    expect show("later").row_has(
      4,
      "readers 1, skimmers 0, slow 0%, returned 0%, left 100%, struggled 100%, time 2.0s",
    )
  })
}

test "of two reports that differ only by a final hidden 0, the one that has it stands" {
  with_server(() => {
    publish_samples("A B C D E F")
    forward_both("2 2 2 2 / hidden 0", "2 2 2 2")
    expect show("later")
      .row_has(4, "readers 0, skimmers 0, slow -, returned -, left -, struggled -, time -")
  })
}

// ## The first and last screens

// Publishes paragraphs of 40 words, and has twenty readers take just the usual time over each.
// Their screens hold six, and they scroll by one on reaching the bottom.
fn publish_and_read_steadily(revision: Int, count: Size) {
  _ = publish(List.filled_by(count, i => "word{count - i} ".repeat(40)).join("\n\n"))
  lines = List.filled_by(count - 5, top => {
    screen = List.filled_by(6, i => "{top + i + 1}").join(" ")
    "active {if top == 0 { 60_000 } else { 10_000 }} {screen}"
  })

  for i in 0..20 { forward(report_of(lines.join(" / "), revision, "v{i}")) }
}

test "steady readers make nothing hard or skimmed, and an introduction neither helps nor hurts" {
  with_server(() => {
    publish_and_read_steadily(1, count: 20)
    expect column("SHOW post", "verdict") == "{"fine ".repeat(18)}too_few too_few"
    expect column("SHOW post", "slow") == "{"0% ".repeat(18)}- -"
    expect show()
      .row_has(6, "readers 20, skimmers 0, slow 0%, returned 0%, left 0%, struggled 0%, time 18.3s")
    for number in [19, 20] {
      expect show()
        .row_has(number, "readers 0, skimmers 0, slow -, returned -, left -, struggled -, time -")
    }

    publish_and_read_steadily(2, count: 23)
    expect column("COMPARE post 1 2", "effect") == "- - - {"unclear ".repeat(18)}too_few too_few"
  })
}

test "below the top of the first screen, slow is from twice the pace, or from 225%" {
  with_server(() => {
    rest = "active 2000 3 / active 2000 4 / active 2000 5 / active 2000 6"
    (parts, slow) = each(
      ("active 4000 1 2 / active 2000 2 / {rest}", "0% 100% 0% 0% 0% 0%"),
      ("active 4000 1 2 / active 1980 2 / {rest}", "0% 0% 0% 0% 0% 0%"),
      ("active 4000 1 2 / active 2500 2", "0% 100% - - - -"),
      ("active 4000 1 2 / active 2480 2", "0% 0% - - - -"),
      ("3 2 2 2 2 2", "100% 0% 0% 0% 0% 0%"),
    )
    publish_samples("A B C D E F")
    forward(report_of(parts))
    expect column("SHOW post", "slow") == slow
  })
}

test "nobody is a skimmer below the top of the last screen" {
  with_server(() => {
    (parts, readers, skimmers, left) = each(
      ("active 6000 1 2 3 4:2", "1 1 1 0 0 0", "0 0 0 0 0 0", "3: 100%"),
      ("2 2 2 2 2 0.1", "1 1 1 1 1 0", "0 0 0 0 0 1", ""),
      ("2 2 2 / active 1000 4 5", "1 1 1 0 1 0", "0 0 0 1 0 0", "5: 100%"),
    )
    publish_samples("A B C D E F")
    forward(report_of(parts))
    expect column("SHOW post", "readers") == readers
    expect column("SHOW post", "skimmers") == skimmers
    expect shares_left() == left
  })
}

// ## Rereading

test "reading on after a jump back is rereading, as far as the reader had passed" {
  with_server(() => {
    (parts, slow, returned) = each(
      ("2 2 2 2 2 4 / 2 2 2 2 2", "0% 0% 0% 0% 0% 100%", "100% 100% 100% 100% 100% 0%"),
      (
        "2 2 2 2 2 2 / active 2000 2 / active 2000 3 / active 2000 4",
        "0% 0% 0% 0% 0% 0%",
        "0% 100% 100% 100% 0% 0%",
      ),
      ("2 2 1 / active 1000 1 / active 1000 3", "0% 0% 0% - - -", "100% 0% 0% - - -"),
    )
    publish_samples("A B C D E F")
    forward(report_of(parts))
    expect column("SHOW post", "slow") == slow
    expect column("SHOW post", "returned") == returned
  })
}

test "going back to a paragraph is a return if under half of it had stayed on screen" {
  with_server(() => {
    (percent, cells) = each(
      (1, "slow 0%, returned 100%, time 4.0s"),
      (49, "slow 0%, returned 100%, time 4.7s"),
      (50, "slow 100%, returned 0%, time 4.7s"),
    )
    publish_samples("A B C D E F")
    rest = "active 2000 2 / active 2000 4 / active 2000 5 / active 2000 6"
    forward(report_of("2 2 / active 2000 2:{percent} 3 / {rest}"))
    expect show().row_has(2, "readers 1, skimmers 0, left 0%, {cells}")
    expect column("SHOW post", "struggled") == "0% 100% 0% 0% 0% 0%"
  })
}

// ## The server against a plain list
// Each paragraph is one word, which usually takes a second. A page shows one at a time, from the
// top down. The model keeps each page's latest report, and adds them all up afresh for each reply.

data Page { revision: Int, lines: Text = "", times: List<Int> = [], is_over: Bool = false }

// The time that a page gave a word, and whether it gave up there.
data Look { ms: Int, has_left: Bool }

fn Page.look_at(self, word: Str, revisions: [List<Str>]) -> Look? {
  words = revisions[@revision - 1]
  position = try words.find(word)
  has_given_up = not @is_over and @times.count(ms => ms >= 400) >= 3 and @times.size < words.size
  Look { ms: try @times.get(position), has_left: has_given_up and position == @times.size - 1 }
}

fn share_of_readers(count: Int, looks: [Look]) -> Text {
  readers = count_readers(looks)
  if readers == 0 { "-" } else { "{(100.0 * F64(count) / F64(readers)).to_fixed(0)}%" }
}

fn count_readers(looks: [Look]) -> Int { looks.count(look => look.ms >= 400 or look.has_left) }

const figure_headings: List<Text> = ["readers", "skimmers", "left", "time", "paragraph"]

fn expected_figures(word: Str, revisions: [List<Str>], pages: [Page]) -> List<Text> {
  looks = pages.filter_map(page => page.look_at(word, revisions))
  readers = count_readers(looks)
  left = share_of_readers(looks.count(look => look.has_left), looks)
  time = if looks.is_empty() {
    "-"
  } else {
    "{(F64(looks.sum(look => look.ms) / looks.size) / 1_000.0).to_fixed(1)}s"
  }

  ["{readers}", "{looks.size - readers}", left, time, word]
}

// A word's readers and the share who struggled, among the pages that showed a side's revisions.
fn expected_heads(
  word: Str,
  side: (Int, Int),
  revisions: [List<Str>],
  pages: [Page],
) -> List<Text> {
  if not revisions[side.1 - 1].has(word) { return ["-", "-"] }
  looks = pages
    .filter(page => side.0 <= page.revision <= side.1)
    .filter_map(page => page.look_at(word, revisions))
  struggled = looks.count(look => look.ms >= 1_500 or look.has_left)
  ["{count_readers(looks)}", share_of_readers(struggled, looks)]
}

// Splits the revisions after `last_old`, and checks the figures that COMPARE gives the two sides.
fn check_comparison(last_old: Int, revisions: [List<Str>], pages: [Page], author: Str) {
  sides = [(1, last_old), (last_old + 1, revisions.size)]
  newest = revisions[revisions.size - 1]
  words = newest + revisions[last_old - 1].filter(word => not newest.has(word))
  found = table_for("COMPARE post 1-{last_old} {last_old + 1}-{revisions.size}", author)
  expect found.only(["old_readers", "old_struggled", "new_readers", "new_struggled"]).rows
    == words.map(word => sides.flat_map(side => expected_heads(word, side, revisions, pages)))
}

// The reader goes on to the next paragraph, or leaves the tab idle at the one that they're on.
fn Page.go_on(edit self, edit rng: random.Rng, paragraph_count: Size) {
  if @is_over { return }
  if @times.size == paragraph_count or (@times.size > 0 and rng.below(4) == 0) {
    @lines.add("\nquiet 90000 {@times.size}")
    _ = @times.pop()
    @is_over = true
  } else {
    ms = 100 * (1 + rng.below(20))
    @times.push(ms)
    @lines.add("\nactive {ms} {@times.size}")
  }
}

test "the tables agree with a plain list through moves, repeats and power cuts" (seed: u64) {
  with_server(() => {
    var rng = random.new(seed), revisions = List<List<Str>>(), pages = List<Page>()
    var sent = List<Text>(), author = "author"
    for step in 0..16 {
      action = rng.below(8)
      if step == 0 or action == 0 {
        var words: List<Str> = ["red", "green", "blue", "gray"]
        rng.shuffle(edit words)
        words.truncate(2 + rng.below(3))
        if revisions.last() != words { revisions.push(words) }
        expect publish(words.join("\n\n"), author).contains("revision {revisions.size} ")
      } else if action == 1 {
        power_loss()
        start([])
        author = "author-{step}"
      } else if action == 2 and not sent.is_empty() {
        forward(sent[rng.below(sent.size)])
      } else {
        at = rng.below(min(pages.size + 1, 3))
        if at == pages.size { pages.push(Page { revision: 1 + rng.below(revisions.size) }) }
        edit page = pages[at]
        page.go_on(edit rng, revisions[page.revision - 1].size)
        sent.push("scroll/1 post {page.revision} v{at}{page.lines}")
        forward(sent[sent.size - 1])
      }

      number = 1 + rng.below(revisions.size)
      expected = revisions[number - 1].map(word => expected_figures(word, revisions, pages))
      expect table_for("SHOW post {number}", author).only(figure_headings).rows == expected
      expect table_for("HISTORY post 2 {number}", author).only(figure_headings).rows
        == expected[1..2]
      if number < revisions.size { check_comparison(number, revisions, pages, author) }
    }
  })
}
