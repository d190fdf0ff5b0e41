// COMPARE, which sets two sides' revisions against each other.
import tasks
import server/scenarios { move_clock, power_loss, set_disk_fault, start, wait, write_bytes }
import /src/main {
  ask, column, forward, outcomes, publish, publish_samples, send_visits, show, table_for,
  with_server,
}
import /src/shorthand { report_of }

with scenarios

test "the author sees that an edit helped a paragraph that it didn't change" {
  with_server(() => {
    publish_samples("A B C D E F")
    send_visits(20, "2 6 2 6 2 2")
    publish_samples("A B2 G D C E")
    send_visits(20, "4 4 4 4 4 4", revision: 2)
    expect show().row_has(4, "readers 40, usual 2.0s, verdict hard, rewrite -")
    expect column("SHOW post", "struggled") == "0% 0% 0% 50% 0% 0%"

    expected = """
      OK 8
      #  was  change     old_readers  old_struggled  new_readers  new_struggled  effect   paragraph
      1    1  same                20             0%           20             0%  unclear  Each call pushes a frame on the…
      2    2  rewritten           20           100%           20             0%  helped   A closure borrows its nearby va…
      3    -  added                -              -           20             0%  -        Cargo fetches and builds all of…
      4    4  same                20           100%           20             0%  helped   Traits describe behavior that m…
      5    3  same                20             0%           20             0%  unclear  Every value has exactly one own…
      6    5  same                20             0%           20             0%  unclear  Macros expand into code before …
      -    6  dropped             20             0%            -              -  -        Tests live beside the modules t…
      """
    expect ask("COMPARE post 1 2") == expected
    power_loss()
    start([])
    expect ask("COMPARE post 1-1 2-2", "later") == expected
  })
}

test "it takes more to say that an unchanged paragraph got easier" {
  with_server(() => {
    (slow, share, effect) = each((7, "35%", "unclear"), (8, "40%", "helped"))
    publish_samples("A B")
    send_visits(slow, "6 6")
    send_visits(20 - slow, "2 2")
    publish_samples("A B2")
    send_visits(20, "2 2", revision: 2)
    expect table_for("COMPARE post 1 2").has_columns("""
      #  was  change     old_readers  old_struggled  new_readers  new_struggled  effect
      1  1    same       20           {share}        20           0%             {effect}
      2  2    rewritten  20           {share}        20           0%             helped
      """)
  })
}

test "a side has its last revision's paragraphs, and its own revisions' visits however late" {
  with_server(() => {
    for names in ["A B", "A B2", "A B3", "A B"] { publish_samples(names) }
    for revision in 1..=4 { send_visits(10, "2 2", revision) }
    for sides in ["1 3", "3 4"] {
      expect table_for("COMPARE post {sides}").has_columns("""
        #  was  change     old_readers  old_struggled  new_readers  new_struggled  effect
        1  1    same       10           0%             10           0%             too_few
        2  2    rewritten  10           0%             10           0%             too_few
        """)
    }

    expect table_for("COMPARE post 1-2 3-4").has_columns("""
      #  was  change     old_readers  old_struggled  new_readers  new_struggled  effect
      1  1    same       20           0%             20           0%             unclear
      2  2    rewritten  10           0%             10           0%             too_few
      """)
    expect table_for("COMPARE post 1 2-4").has_columns("""
      #  was  change  old_readers  old_struggled  new_readers  new_struggled  effect
      1  1    same    10           0%             30           0%             too_few
      2  2    same    10           0%             10           0%             too_few
      """)
  })
}

test "a visit is compared by its last report, even once it's forgotten" {
  with_server(() => {
    for names in ["A B C D E F", "A B2 C D E F"] { publish_samples(names) }
    rest = "# 1, was 1, change same, new_readers 0, new_struggled -, effect too_few"
    forward(report_of("4 4"))
    expect table_for("COMPARE post 1 2").row_has(1, "old_readers 1, old_struggled 100%, {rest}")
    for seconds in ["4 4 4 4 4 4", "4 4"] { forward(report_of(seconds)) }
    expect table_for("COMPARE post 1 2").row_has(1, "old_readers 1, old_struggled 0%, {rest}")

    move_clock(49h)
    wait(11m, jumps: 2)
    expect table_for("COMPARE post 1 2", "later")
      .row_has(1, "old_readers 1, old_struggled 0%, {rest}")
    forward("scroll/1 post 1 v\nactive 1")
    expect outcomes("later") == "new_visit 2, updated_visit 1, repeated 1"  // It was forgotten.
  })
}

test "reports for two revisions that arrive at once each count once, on their own side" {
  with_server(() => {
    for names in ["A B", "B A"] { publish_samples(names) }
    set_disk_fault(:slow(1s))
    _ = simulate(only: [], () => tasks.map_index(8, i => {
      forward(report_of(["2", "2 6"][i / 2 % 2], revision: 1 + i % 2, id: "v{i / 4}"), "web-{i}")
    }))

    set_disk_fault(:ok)
    wait(30s)
    expect table_for("COMPARE post 1 2").has_columns("""
      #  was  change  old_readers  old_struggled  new_readers  new_struggled  effect
      1  2    same    2            100%           2            0%             too_few
      2  1    same    2            0%             2            100%           too_few
      """)
  })
}

test "a comparison that can't be made is refused, and the connection stays open" {
  with_server(() => {
    for text in ["a", "b", "c", "d"] { _ = publish(text) }
    for sides in ["2 2", "3 1", "1-3 3-4", "2-1 4", "1 4-3"] {
      expect ask("COMPARE post {sides}").starts_with("ERR bad_range ")
    }

    for sides in ["1 2-5", "5 1", "5-1 2", "1 5-2"] {
      expect ask("COMPARE post {sides}").starts_with("ERR no_revision ")
    }

    expect ask("COMPARE other 5 1").starts_with("ERR no_article ")
    expect table_for("COMPARE post 1 2").has_columns("""
      #  was  change   old_readers  old_struggled  new_readers  new_struggled  effect
      1  -    added    -            -              0            -              -
      -  1    dropped  0            -              -            -              -
      """)
  })
}

test "a side that isn't one or two revision numbers closes the connection" {
  with_server(() => {
    sides = each("1", "0 2", "1- 2", "1-2-3 4", "-1 2", "1 2-1001", "1 +2", "1 2 3")
    reply = write_bytes("author", "COMPARE post {sides}\n", 1s)
    expect reply.bytes().starts_with("ERR unknown_command ") and reply.is_closed()
  })
}
