// Where readers give up, and what that does to a paragraph's figures.
import tasks
import server/scenarios { power_loss, set_disk_fault, start, wait }
import /src/main {
  ask, column, forward, publish_samples, send_visits, shares_left, show, table_for, with_server,
}
import /src/shorthand { report_of }

with scenarios

test "the author sees where a reader gave up" {
  with_server(() => {
    publish_samples("A B C D E F")
    forward(report_of("2 2 2 2"))
    expect ask("SHOW post") == """
      OK 7
      #  readers  skimmers  slow  returned  left  struggled  time  usual  verdict  rewrite  paragraph
      1        1         0    0%        0%    0%         0%  2.0s   2.0s  too_few  -        Each call pushes a frame on the…
      2        1         0    0%        0%    0%         0%  2.0s   2.0s  too_few  -        A closure captures its nearby v…
      3        1         0    0%        0%    0%         0%  2.0s   2.0s  too_few  -        Every value has exactly one own…
      4        1         0    0%        0%  100%       100%  2.0s   2.0s  too_few  -        Traits describe behavior that m…
      5        0         0     -         -     -          -     -   2.0s  too_few  -        Macros expand into code before …
      6        0         0     -         -     -          -     -   2.0s  too_few  -        Tests live beside the modules t…
      """
    expect ask("HISTORY post 4") == """
      OK 2
      since  readers  skimmers  slow  returned  left  struggled  time  usual  verdict  rewrite  paragraph
          1        1         0    0%        0%  100%       100%  2.0s   2.0s  too_few  -        Traits describe behavior that m…
      """
  })
}

test "a visit gives up at its last screen, if it read three paragraphs and never saw the last" {
  with_server(() => {
    (parts, left, skimmers) = each(
      ("2 2 2", "3: 100%", "0 0 0 0 0 0"),
      ("2 2 2 0.5", "4: 100%", "0 0 0 0 0 0"),
      ("2 2 0.5", "", "0 0 1 0 0 0"),
      ("2 2 2 2 2 0.1", "", "0 0 0 0 0 1"),
      ("2 2 2 2 2 2 / active 500 3", "", "0 0 0 0 0 0"),
      ("2 2 / active 6000 3 4 5", "4: 100%", "0 0 0 0 0 0"),
      ("2 2 / active 4000 3 4", "4: 100%", "0 0 0 0 0 0"),
      ("2 2 / active 4000 3 4 5:0 6:0", "4: 100%", "0 0 0 0 0 0"),
      ("2 2 2 2 / active 500", "4: 100%", "0 0 0 0 0 0"),
      ("2 2 2 2 / active 500 2", "2: 100%", "0 0 0 0 0 0"),
    )
    publish_samples("A B C D E F")
    forward(report_of(parts))
    expect shares_left() == left
    expect column("SHOW post", "skimmers") == skimmers
  })
}

test "giving up changes no time, and nobody's pace" {
  with_server(() => {
    (seconds, number, time, slow) = each(
      ("2 2 2 0.5", 4, "0.5s", "0% 0% 0% 0% - -"),
      ("2 2 2 6", 4, "6.0s", "0% 0% 0% 100% - -"),
      ("4 4 4 4 0.5", 5, "0.5s", "100% 100% 100% 100% 0% -"),
    )
    publish_samples("A B C D E F")
    forward(report_of(seconds))
    expect show().row_has(number, "readers 1, skimmers 0, time {time}")
    expect show().row_has(number, "returned 0%, left 100%, struggled 100%")
    expect column("SHOW post", "slow") == slow
  })
}

test "a visit gives up only as its last report says, even after a restart" {
  with_server(() => {
    publish_samples("A B C D E F")
    for seconds in ["2 2 2 0.5", "2 2 2 0.5 2", "2 2 2 0.5"] { forward(report_of(seconds)) }
    expect shares_left() == "5: 100%"
    expect show()
      .row_has(4, "readers 0, skimmers 1, slow -, returned -, left -, struggled -, time 0.5s")

    power_loss()
    start([])
    expect shares_left("later") == "5: 100%"
    forward(report_of("2 2 2 0.5 2 2"))
    expect shares_left("later") == ""
    expect column("SHOW post", "struggled", "later") == "0% 0% 0% - 0% 0%"
  })
}

test "reports that arrive at once leave each visit giving up where its last one says" {
  with_server(() => {
    publish_samples("A B C D E F")
    set_disk_fault(:slow(1s))
    _ = simulate(only: [], () => tasks.map_index(6, i => {
      forward(report_of("2 2 2{" 2".repeat(i / 2 + i % 2)}", id: "v{i % 2}"), "web-{i}")
    }))

    set_disk_fault(:ok)
    wait(30s)
    expect shares_left() == "5: 50%"
  })
}

test "a paragraph that half of its readers leave at is hard, until an edit keeps them" {
  with_server(() => {
    publish_samples("A B C D E F")
    for seconds in ["2 2 2 2", "2 2 2 2 2 2"] { send_visits(10, seconds) }
    expect show().row_has(4, "readers 20, usual 2.0s, verdict hard, rewrite -")
    expect shares_left() == "4: 50%"

    publish_samples("A B2 C D E F")
    send_visits(20, "2 2 2 2 2 2", revision: 2)
    expect table_for("COMPARE post 1 2")
      .row_has(4, "# 4, was 4, change same, old_readers 20, old_struggled 50%")
    expect table_for("COMPARE post 1 2")
      .row_has(4, "new_readers 20, new_struggled 0%, effect helped")
    expect show().row_has(4, "readers 40, usual 2.0s, verdict fine, rewrite -")
    expect shares_left() == "4: 25%"
  })
}

test "a rewrite that readers no longer leave at has helped" {
  with_server(() => {
    publish_samples("A C D B E")
    send_visits(20, "2 2 2 0.5")
    publish_samples("A C D B2 E")
    send_visits(20, "2 2 2 2 2", revision: 2)
    expect column("HISTORY post 4", "left") == "100% 0%"
    expect table_for("HISTORY post 4").has_columns("""
      readers  usual  verdict  rewrite
      20       2.0s   hard     -
      20       2.0s   fine     helped
      """)
  })
}

test "nothing is hard where every reader leaves the tab idle and never comes back" {
  with_server(() => {
    ending = each("active 90000 4", "quiet 5000 4", "active 2000 4 / hidden 0")
    publish_samples("A B C D E F")
    send_visits(20, "2 2 2 / {ending}")
    expect column("SHOW post", "struggled") == "0% 0% 0% - - -"
  })
}
