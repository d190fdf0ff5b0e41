// Who counts as a skimmer, as slow or as having returned.
import server/scenarios
import /src/main {
  ask, column, forward, publish, publish_samples, send_visits, shares_left, show, with_server,
}
import /src/shorthand { report_of }

with scenarios

test "each reader is judged by their own pace" {
  with_server(() => {
    (seconds, slow, skimmers) = each(
      ("4 4 4 4 4 4", "0% 0% 0% 0% 0% 0%", "0 0 0 0 0 0"),
      ("2 2 2 4 4 4", "0% 0% 0% 0% 0% 0%", "0 0 0 0 0 0"),
      ("3 3 3 3 4 3.98", "0% 0% 0% 0% 100% 0%", "0 0 0 0 0 0"),
      ("1 1 1 1 2.14 2.12", "0% 0% 0% 0% 100% 0%", "0 0 0 0 0 0"),
      ("4 4 4 4 0.5 0.5", "100% 100% 100% 100% - -", "0 0 0 0 1 1"),
      ("3 3 3 4 4 70", "0% 0% 0% 100% 100% -", "0 0 0 0 0 0"),
    )
    publish_samples("A B C D E F")
    forward(report_of(seconds))
    expect column("SHOW post", "slow") == slow
    expect column("SHOW post", "skimmers") == skimmers
  })
}

test "a paragraph is skimmed if most of twenty visitors skim it" {
  with_server(() => {
    publish_samples("A")
    send_visits(11, "active 500 1")
    send_visits(9, "active 2000 1")
    expect show().row_has(1, "readers 9, skimmers 11, time 1.2s, verdict skimmed")
  })
}

test "a picture with a caption isn't hard for readers who give it its usual time" {
  with_server(() => {
    _ = publish("![The stack](stack.png)\n*Figure 1: two frames*")
    send_visits(20, "11")
    expect ask("SHOW post") == """
      OK 2
      #  readers  skimmers  slow  returned  left  struggled   time  usual  verdict  rewrite  paragraph
      1       20         0    0%        0%    0%         0%  11.0s  11.0s  fine     -        ![The stack](stack.png) *Figure…
      """
  })
}

// ## The first and last screens

// Publishes paragraphs of 40 words, and has twenty readers take just the usual time over each.
// Their screens hold six, and they scroll by one on reaching the bottom.
fn publish_and_read_steadily(revision: Int, count: Size) {
  _ = publish(List.filled_by(count, i => "word{count - i} ".repeat(40)).join("\n\n"))
  lines = List.filled_by(count - 5, top => {
    screen = List.filled_by(6, i => "{top + i + 1}").join(" ")
    "active {if top == 0 { 60_000 } else { 10_000 }} {screen}"
  })

  for i in 0..20 { forward(report_of(lines.join(" / "), revision, "v{i}")) }
}

test "steady readers make nothing hard or skimmed, and an introduction neither helps nor hurts" {
  with_server(() => {
    publish_and_read_steadily(1, count: 20)
    expect column("SHOW post", "verdict") == "{"fine ".repeat(18)}too_few too_few"
    expect column("SHOW post", "slow") == "{"0% ".repeat(18)}- -"
    expect show()
      .row_has(6, "readers 20, skimmers 0, slow 0%, returned 0%, left 0%, struggled 0%, time 18.3s")
    for number in [19, 20] {
      expect show()
        .row_has(number, "readers 0, skimmers 0, slow -, returned -, left -, struggled -, time -")
    }

    publish_and_read_steadily(2, count: 23)
    expect column("COMPARE post 1 2", "effect") == "- - - {"unclear ".repeat(18)}too_few too_few"
  })
}

test "below the top of the first screen, slow is from twice the pace, or from 225%" {
  with_server(() => {
    rest = "active 2000 3 / active 2000 4 / active 2000 5 / active 2000 6"
    (parts, slow) = each(
      ("active 4000 1 2 / active 2000 2 / {rest}", "0% 100% 0% 0% 0% 0%"),
      ("active 4000 1 2 / active 1980 2 / {rest}", "0% 0% 0% 0% 0% 0%"),
      ("active 4000 1 2 / active 2500 2", "0% 100% - - - -"),
      ("active 4000 1 2 / active 2480 2", "0% 0% - - - -"),
      ("3 2 2 2 2 2", "100% 0% 0% 0% 0% 0%"),
    )
    publish_samples("A B C D E F")
    forward(report_of(parts))
    expect column("SHOW post", "slow") == slow
  })
}

test "nobody is a skimmer below the top of the last screen" {
  with_server(() => {
    (parts, readers, skimmers, left) = each(
      ("active 6000 1 2 3 4:2", "1 1 1 0 0 0", "0 0 0 0 0 0", "3: 100%"),
      ("2 2 2 2 2 0.1", "1 1 1 1 1 0", "0 0 0 0 0 1", ""),
      ("2 2 2 / active 1000 4 5", "1 1 1 0 1 0", "0 0 0 1 0 0", "5: 100%"),
    )
    publish_samples("A B C D E F")
    forward(report_of(parts))
    expect column("SHOW post", "readers") == readers
    expect column("SHOW post", "skimmers") == skimmers
    expect shares_left() == left
  })
}

// ## Rereading

test "reading on after a jump back is rereading, as far as the reader had passed" {
  with_server(() => {
    (parts, slow, returned) = each(
      ("2 2 2 2 2 4 / 2 2 2 2 2", "0% 0% 0% 0% 0% 100%", "100% 100% 100% 100% 100% 0%"),
      (
        "2 2 2 2 2 2 / active 2000 2 / active 2000 3 / active 2000 4",
        "0% 0% 0% 0% 0% 0%",
        "0% 100% 100% 100% 0% 0%",
      ),
      ("2 2 1 / active 1000 1 / active 1000 3", "0% 0% 0% - - -", "100% 0% 0% - - -"),
    )
    publish_samples("A B C D E F")
    forward(report_of(parts))
    expect column("SHOW post", "slow") == slow
    expect column("SHOW post", "returned") == returned
  })
}

test "going back to a paragraph is a return if under half of it had stayed on screen" {
  with_server(() => {
    (percent, cells) = each(
      (1, "slow 0%, returned 100%, time 4.0s"),
      (49, "slow 0%, returned 100%, time 4.7s"),
      (50, "slow 100%, returned 0%, time 4.7s"),
    )
    publish_samples("A B C D E F")
    rest = "active 2000 2 / active 2000 4 / active 2000 5 / active 2000 6"
    forward(report_of("2 2 / active 2000 2:{percent} 3 / {rest}"))
    expect show().row_has(2, "readers 1, skimmers 0, left 0%, {cells}")
    expect column("SHOW post", "struggled") == "0% 100% 0% 0% 0% 0%"
  })
}
