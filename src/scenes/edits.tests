// What counts as an edit, and how a paragraph's figures follow it from one revision to the next.
import server/scenarios
import /src/main {
  article_of, ask, column, forward, publish, publish_samples, send_visits, show, table_for,
  with_server,
}
import /src/shorthand { report_of }

with scenarios

test "only a change to the words makes a new revision" {
  with_server(() => {
    expect publish("One two.\n\nThree.") == "OK 1\nrevision 1 paragraphs 2"
    expect publish("One\ntwo.\n\n\nThree.\n") == "OK 1\nrevision 1 paragraphs 2"
    expect publish("Three.") == "OK 1\nrevision 2 paragraphs 1"
    expect publish("One two.\n\nThree.") == "OK 1\nrevision 3 paragraphs 2"
    expect ask("PUBLISH post/2 2\nHi") == "OK 1\nrevision 1 paragraphs 1"
  })
}

test "putting a picture on a line of its own makes no new revision" {
  with_server(() => {
    _ = publish("<a href=big.png><img src=a.png></a>")
    expect publish("<a href=big.png>\n  <img src=a.png>\n</a>") == "OK 1\nrevision 1 paragraphs 1"
  })
}

test "making or unmaking a heading is an edit where it changes the paragraphs" {
  with_server(() => {
    _ = publish("One # Two")
    expect publish("One\n# Two") == "OK 1\nrevision 2 paragraphs 2"
    expect publish("One\n   #\tTwo ") == "OK 1\nrevision 2 paragraphs 2"
    expect publish("One\n    # Two") == "OK 1\nrevision 3 paragraphs 1"
  })
}

test "rewrapping a quote keeps its figures and its usual time" {
  with_server(() => {
    _ = publish("> A closure captures its nearby\n> variables by reference.")
    send_visits(20, "6")
    for gap in ["\n> ", " "] {
      expect publish("> A closure captures{gap}its nearby variables by reference.")
        == "OK 1\nrevision 1 paragraphs 1"
      expect show().has_columns("""
        readers  usual  verdict  rewrite
        20       2.3s   hard     -
        """)
    }

    expect publish(article_of("B")) == "OK 1\nrevision 2 paragraphs 1"
  })
}

test "indenting code or changing its fence is no edit, and prose is no rewrite of code" {
  with_server(() => {
    _ = publish("```python\nif done:\n    return total\n```")
    send_visits(20, "active 5000 1")
    expect publish("~~~ruby\nif done:\nreturn total\n~~~") == "OK 1\nrevision 1 paragraphs 1"
    expect show().row_has(1, "readers 20, usual 2.0s, verdict hard")

    expect publish("if done: return total") == "OK 1\nrevision 2 paragraphs 1"
    expect column("COMPARE post 1 2", "change") == "added dropped"
  })
}

// ## Moving

test "the author sees each paragraph's history, wherever it has moved" {
  with_server(() => {
    _ = publish("# Monads\n\nA monad is a monoid in the category of endofunctors.")
    forward("scroll/1 post 1 v\nactive 900 1\nactive 5000 2\nactive 1100 1")
    _ = publish(
      "A monad is a monoid\nin the category of endofunctors.\n\nNew \u{1b}[2J\n\n# Monads"
    )

    // The first of these readers still has the old page open.
    forward("scroll/1 post 1 w\nactive 100 1\nactive 2500 2")
    forward("scroll/1 post 2 x\nactive 1500 1\nactive 900000 2")
    expect ask("SHOW post") == """
      OK 4
      #  readers  skimmers  slow  returned  left  struggled  time  usual  verdict  rewrite  paragraph
      1        3         0   33%        0%    0%        33%  3.0s   2.5s  too_few  -        A monad is a monoid in the cate…
      2        0         0     -         -     -          -     -   1.0s  too_few  -        New \u{fffd}[2J
      3        1         1    0%      100%    0%       100%  1.1s   1.0s  too_few  -        # Monads
      """
    expect ask("SHOW post 1").lines()[2].ends_with("100%  1.1s   1.0s  too_few  -        # Monads")
  })
}

test "a paragraph keeps its history when it moves below a code block" {
  with_server(() => {
    code = each("1. ```sh\n   make\n   ```", "```yaml\nfence: |\n    ```\n```")
    _ = publish("Alpha\n\n{code}\n\nBeta")
    forward("scroll/1 post 1 v\nactive 1000 1")
    _ = publish("{code}\n\nBeta\n\nAlpha")
    expect column("SHOW post", "#") == "1 2 3"
    expect show().row_has(2, "readers 0, skimmers 0, time -, paragraph Beta")
    expect show().row_has(3, "readers 1, skimmers 0, time 1.0s, paragraph Alpha")
  })
}

test "a paragraph keeps its figures when it moves to or from a heading, or that's reworded" {
  with_server(() => {
    expect publish("## Closures\n{article_of("B A")}") == "OK 1\nrevision 1 paragraphs 3"
    send_visits(20, "0.5 6 2")
    expect show().has_columns("""
      readers  usual  verdict  rewrite  paragraph
      20       1.0s   fine     -        ##
      20       2.0s   hard     -        A
      20       2.0s   fine     -        Each
      """)

    expect publish("## Closures\n{article_of("A B")}") == "OK 1\nrevision 2 paragraphs 3"
    expect show().has_columns("""
      readers  usual  verdict  rewrite  paragraph
      20       1.0s   fine     -        ##
      20       2.0s   fine     -        Each
      20       2.0s   hard     -        A
      """)

    expect publish("## Closures\n\n{article_of("A B")}") == "OK 1\nrevision 2 paragraphs 3"
    expect publish("## Captures\n{article_of("A B")}") == "OK 1\nrevision 3 paragraphs 3"
    expect show().has_columns("""
      readers  usual  verdict  rewrite  paragraph
      0        1.0s   too_few  -        ##
      20       2.0s   fine     -        Each
      20       2.0s   hard     -        A
      """)
  })
}

test "a revision that was saved with a heading and its text as one keeps its numbers" {
  with_server(() => {
    // This saves just what an earlier build did for the text that's published below.
    _ = publish("## Closures {article_of("B A")}")
    send_visits(21, "6 2")

    expect publish("## Closures\n{article_of("B A")}") == "OK 1\nrevision 2 paragraphs 3"
    expect show().has_columns("""
      readers  skimmers  time  paragraph
      0        0         -     ##
      0        0         -     A
      21       0         2.0s  Each
      """)
    expect table_for("HISTORY post 2").has_columns("""
      since  readers
      1      21
      2      0
      """)

    forward(report_of("6 2", id: "late"))
    expect table_for("SHOW post 1").has_columns("""
      readers  skimmers  time  paragraph
      22       0         6.0s  ##
      22       0         2.0s  Each
      """)
  })
}

// ## Rewriting

test "the author sees that a rewrite helped" {
  with_server(() => {
    _ = publish("Monads compose effectful computations.")
    send_visits(12, "2")
    send_visits(8, "1")

    _ = publish("Hello.\n\nMonads chain computations.")
    expect ask("SHOW post").contains("too_few  too_few  Monads chain")

    send_visits(2, "active 2000 2", revision: 2)
    send_visits(18, "active 1000 2", revision: 2)
    expect ask("SHOW post").contains("fine     helped   Monads chain")
    expect ask("HISTORY post 2") == """
      OK 3
      since  readers  skimmers  slow  returned  left  struggled  time  usual  verdict  rewrite  paragraph
          1       20         0   60%        0%    0%        60%  1.6s   1.0s  hard     -        Monads compose effectful comput…
          2       20         0   10%        0%    0%        10%  1.1s   1.0s  fine     helped   Monads chain computations.
      """
    expect ask("HISTORY post 1 1").starts_with("OK 2\n")
  })
}

test "the author sees that a rewrite hurt" {
  with_server(() => {
    publish_samples("B")
    send_visits(20, "active 2000 1")
    publish_samples("B2")
    send_visits(20, "active 6000 1", revision: 2)
    expect show().row_has(1, "readers 20, verdict hard, rewrite hurt")
    expect table_for("COMPARE post 1 2").has_columns("""
      #  was  change     old_readers  old_struggled  new_readers  new_struggled  effect
      1  1    rewritten  20           0%             20           100%           hurt
      """)
  })
}

test "adding a caption or a picture keeps the earlier wording in the history" {
  with_server(() => {
    (before, added, usual_times) = each(
      ("![The stack](stack.png)", "\n*Figure 1: two frames*", "10.0s 11.0s"),
      ("Each call pushes a frame on the stack.", " ![Frames](f.png)", "2.0s 12.0s"),
    )
    _ = publish(before)
    _ = publish("{before}{added}")
    expect column("HISTORY post 1", "since") == "1 2"
    expect column("HISTORY post 1", "usual") == usual_times
  })
}

test "linking to the same site, or showing pictures from one folder, makes no rewrite" {
  with_server(() => {
    (before, after, changes) = each(
      (
        "Lifetimes are explained in [the book](https://doc.rust-lang.org/book/ch10-03.html).",
        "Install cargo by [these steps](https://doc.rust-lang.org/book/ch01-01.html).",
        "added dropped",
      ),
      (
        "![Stack](https://blog.example.com/images/2027/stack.png)",
        "![My cat](https://blog.example.com/images/2027/cat.png)",
        "added dropped",
      ),
      ("![The stack](a.png)", "![The stack](b.png)", "rewritten"),
    )
    for markdown in [before, after] { _ = publish(markdown) }
    expect column("COMPARE post 1 2", "change") == changes
  })
}
