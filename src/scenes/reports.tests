// Taking in reports: which of them count, however they arrive and whatever fails.
import tasks
import server/scenarios { move_clock, power_loss, send_sigterm, set_disk_fault, start, wait }
import /src/main {
  article_of, ask, column, forward, outcomes, publish, publish_samples, show, with_server,
}
import /src/shorthand { report_of }

with scenarios

test "each datagram is counted by what became of it, and none can publish" {
  with_server(() => {
    _ = publish("a")
    for ms in [5, 6, 6] { forward("scroll/1 post 1 v\nactive {ms} 1") }
    forward("PUBLISH post 1\nb")
    forward("scroll/1 post 2 v\nactive 5 1")
    expect ask("STATUS") == """
      OK 8
      new_visit 1
      updated_visit 1
      repeated 1
      malformed 1
      unknown_revision 1
      unknown_paragraph 0
      too_old 0
      no_room 0
      """
  })
}

test "a fraction or a sliver doesn't spoil a visit" {
  with_server(() => {
    (parts, readers, times) = each(
      ("active 2000 1 2:0", "1 0", "2.0s -"),
      ("active 2000.5 1", "1 0", "2.0s -"),
      ("active 2000 1:100.0000001", "1 0", "2.0s -"),
      ("quiet 90000 1 2:0 / active 100 1 / active 2000 2", "0 1", "- 2.0s"),
    )
    publish_samples("A C")
    forward(report_of(parts))
    expect column("SHOW post", "readers") == readers
    expect column("SHOW post", "skimmers") == "0 0"
    expect column("SHOW post", "time") == times
    expect column("SHOW post", "paragraph") == "Each Every"
  })
}

test "a fraction is dropped before a reader is judged, or a repeat is looked for" {
  with_server(() => {
    publish_samples("A C")
    forward("scroll/1 post 1 v\nactive 2999.9 1:99.7 2:0.4")
    expect show().has_columns("""
      readers  skimmers  time  paragraph
      1        0         3.0s  Each
      0        0         -     Every
      """)
    expect show().row_has(1, "slow 0%")  // 3000 would be slow.

    forward("scroll/1 post 1 v\nactive 2999 1:99")
    expect outcomes() == "new_visit 1, repeated 1"
  })
}

test "the same id is another visit for each revision, and for each article" {
  with_server(() => {
    for names in ["A B", "B A"] { publish_samples(names) }
    _ = ask("PUBLISH other {article_of("A B").size}\n{article_of("A B")}")
    for page in ["post 1", "post 2", "other 1"] {
      forward("scroll/1 {page} v\nactive 2000 1\nactive 2000 2")
    }

    expect outcomes() == "new_visit 3"
    expect column("SHOW post", "readers") == "2 2"
    expect column("SHOW other", "readers") == "1 1"
  })
}

test "a visit's id is forgotten after two days, when its page is too old to count again" {
  with_server(() => {
    _ = publish("a")
    for id in ["v", "w"] { forward("scroll/1 post 1 {id}\nactive 1000 1") }
    move_clock(47h)
    wait(11m, jumps: 2)
    forward("scroll/1 post 1 v\nactive 1000 1")
    expect outcomes("next day") == "new_visit 2, repeated 1"

    move_clock(1h)
    wait(11m, jumps: 2)
    forward("scroll/1 post 1 v\nactive 1000 1\nactive 1 1\nhidden 86399000")
    forward("scroll/1 post 1 w\nactive 1000 1")  // Only a new page could send this now.
    expect outcomes("two days on") == "new_visit 3, repeated 1, too_old 1"
  })
}

// ## Which of a visit's reports stands

test "a tab that's hidden just as a stretch ends is idle, whichever report comes first" {
  with_server(() => {
    _ = publish("a")
    for ending in each(["", "\nhidden 0"], ["\nhidden 0", ""]) {
      forward("scroll/1 post 1 v\nactive 50000 1{ending}")
    }

    expect show().has_columns("""
      readers  skimmers  time  paragraph
      0        0         -     a
      """)
  })
}

// Sends two reports of one visit in either order, with or without a restart between them.
fn forward_both(a: Str, b: Str) {
  (first, second) = each((a, b), (b, a))
  forward(report_of(first))
  if each(false, true) {
    power_loss()
    start([])
  }

  forward(report_of(second))
}

test "a page that's hidden and closed in the same millisecond is seen to give up" {
  with_server(() => {
    publish_samples("A B C D E F")
    forward_both("2 2 2 / quiet 2000 4 / hidden 0", "2 2 2 2")
    expect show("later").row_has(
      4,
      "readers 1, skimmers 0, slow 0%, returned 0%, left 100%, struggled 100%, time 2.0s",
    )
  })
}

test "of two reports that differ only by a final hidden 0, the one that has it stands" {
  with_server(() => {
    publish_samples("A B C D E F")
    forward_both("2 2 2 2 / hidden 0", "2 2 2 2")
    expect show("later")
      .row_has(4, "readers 0, skimmers 0, slow -, returned -, left -, struggled -, time -")
  })
}

// ## Races and failures

test "copies of a report that arrive at once count once, even after a power failure" {
  with_server(() => {
    _ = publish("a")
    report = "scroll/1 post 1 v\nactive 5 1"
    _ = simulate(only: [], () => tasks.map_index(3, i => forward(report, "web-{i}")))
    wait(1s)
    expect outcomes() == "new_visit 1, repeated 2"

    power_loss()
    start([])
    forward(report)
    expect outcomes("later") == "new_visit 1, repeated 3"
  })
}

// The disk is slow, so these wait and are then saved in shared changes.
test "reports that share a change with bad ones, or race with a revision, all count" {
  with_server(() => {
    _ = publish("a\n\nb")
    set_disk_fault(:slow(1s))
    _ = simulate(only: [], () => tasks.map_index(13, i => {
      heading = "scroll/1 post 1 v{i / 3}\nactive 1000 1\nactive 1000 2"
      match (i, i % 3) {
        (12, _) => { expect publish("b\n\na") == "OK 1\nrevision 2 paragraphs 2" }
        (_, 0) => forward(heading, "web-{i}")
        (_, 1) => forward("{heading}\nquiet 5 2", "web-{i}")
        else => forward("{heading}\nactive 9 3", "web-{i}")
      }
    }))

    set_disk_fault(:ok)
    wait(30s)
    expect show().has_columns("""
      readers  skimmers  time  paragraph
      0        0         -     b
      4        0         1.0s  a
      """)
    expect outcomes().ends_with("unknown_paragraph 4")
  })
}

test "a shutdown saves the reports that have been taken in" {
  with_server(() => {
    _ = publish("a")
    set_disk_fault(:slow(1s))
    for visit in ["v", "w"] { forward("scroll/1 post 1 {visit}\nactive 5 1") }
    send_sigterm()
    set_disk_fault(:ok)
    start([])
    expect outcomes("later") == "new_visit 2"
  })
}

test "collecting goes on after the disk has been full" {
  with_server(() => {
    _ = publish("a")
    set_disk_fault(:full)
    forward("scroll/1 post 1 v\nactive 5 1")
    expect outcomes() == ""
    set_disk_fault(:ok)
    forward("scroll/1 post 1 v\nactive 5 1")
    expect outcomes() == "new_visit 1"
  })
}
