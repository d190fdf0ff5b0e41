import sim

pub fn outline(markdown: Str) -> List<Text> {
  split(markdown).map(paragraph => "{paragraph.kind.name}: {paragraph.text}")
}

test "blank lines separate paragraphs" {
  expect outline("\n# Title\r\n\r\nOne\n  two.\n \n\n![A cat](cat.png)")
    == ["prose: # Title", "prose: One two.", "prose: ![A cat](cat.png)"]
  expect outline(" \n\u{a0}\n").is_empty()
}

test "a code block is one paragraph, up to its own closing fence or the end" {
  expect outline("See:\n```c\na;\n\nb;\n```\nDone.")
    == ["prose: See:", "code: a; b;", "prose: Done."]
  expect outline("````\n```\n~~~~\n````\n~~~\nx\n\ny") == ["code: ``` ~~~~", "code: x y"]
  expect outline("```x``` is code.\n\n~~Gone~~") == ["prose: ```x``` is code.", "prose: ~~Gone~~"]
}

test "as in Markdown, a fence that's wrapped onto the start of a line opens a code block" {
  expect outline("Type ``` and go on.") == ["prose: Type ``` and go on."]
  expect outline("Type\n``` and\ngo on.") == ["prose: Type", "code: go on."]
}

test "a heading is a paragraph by itself, and an underline ends one" {
  expect outline("One\n# Two\n### Three\nFour")
    == ["prose: One", "prose: # Two", "prose: ### Three", "prose: Four"]
  expect outline("Title\n=====\nOne two") == ["prose: Title =====", "prose: One two"]
  expect outline("# One\n---\nTwo") == ["prose: # One", "prose: ---", "prose: Two"]
}

test "a list, a quote, code and other marks stay one with the text that they touch" {
  markdown = each(
    "Steps:\n- one\n- two",
    "She said:\n> one\n> two",
    "```\n# One\n---\nTwo\n```",
    "One\n#include <a>\n####### Two\n    # Three\n--\nFour",
  )
  expect split(markdown).size == 1
}

// Each of these has what comes before an opening fence, and the indentation of the lines after it.
const fence_margins: List<(Text, Text)> = [
  ("", ""),
  ("   ", "   "),
  ("\t", "    "),
  ("- ", "  "),
  ("*   ", "    "),
  ("+\t", "\t"),
  ("1. ", "   "),
  ("  10) ", "      "),
  ("- 2. ", "     "),
  ("123456789.\t", "\t\t\t"),
]

// Markdown shows all of these as code. "@" stands for the block's own fence.
const code_lines: List<Text> = [
  "", "a b", "    @", "\t\t@", "      @@", "@ a", "- @", "1. @", "``", "~~",
]

const prose_lines: List<Text> = [
  "Words.", "- An item", "1. ```a``` is code", "-``` a", "1.~~~", "1 ~~~", ". ~~~", "a. ~~~",
  "- See ~~~", "1234567890. ~~~",
]

type Drawn = prose(u8) | code(margin: u8, fence: u8, lines: List<u8>, closing_indent: u8)

pub fn pick<T: Copy + Owned>(samples: [T], n: u8) -> T { samples[Int(n) % samples.size] }

test "each code block is one paragraph, in a list or not, whatever it holds" (blocks: List<Drawn>) {
  var markdown = "", expected = List<Text>()
  for block in blocks {
    match block {
      :prose(n) => {
        markdown.add("{pick(prose_lines, n)}\n\n")
        expected.push("prose: {pick(prose_lines, n)}")
      }
      :code(margin, n, lines, closing_indent) => {
        (opening, indent) = pick(fence_margins, margin)
        fence = ["```", "~~~", "````"][Int(n) % 3]
        code = lines.map(line => "{indent}{pick(code_lines, line).replace("@", fence)}\n").join("")
        closing = "{indent}{" ".repeat(Int(closing_indent) % 4)}{fence}"
        markdown.add("{opening}{fence}sh\n{code}{closing}\n\n")
        expected.push("code: {code.words().list().join(" ")}")
      }
    }
  }

  expect outline(markdown) == expected
}

const headings: List<Text> = ["# One", "###### Six #", "#", "##\tTab", "# ---", "## ```"]
const underlines: List<Text> = ["===", "---", "==========", "-----"]

// None of these is a heading or an underline, so each is one with the text that it touches.
const plain_lines: List<Text> = [
  "Words.",
  "#include <a>",
  "####### Seven",
  "    # Four",
  "\t# Tab",
  "\u{a0}# A",
  "#\u{a0}A",
  `\# A`,
  "a # b",
  "- # Item",
  "> # Quote",
  "--",
  "==",
  "    ---",
  " \t===",
  "=-=",
  "- - -",
  "--- a",
  "a ===",
  "***",
  "___",
]

type Shape = heading | prose | underlined | code

// Returns one of the samples, with spaces before and after it that Markdown ignores.
fn marked_line(samples: [Text]) -> Text {
  "{" ".repeat(Sim.below(4))}{sim.one_of(samples)}{sim.one_of(["", " ", "\t "])}"
}

pub fn some_lines(samples: [Text], count: Size) -> List<Text> {
  List.filled_by(count, _ => sim.one_of(samples))
}

fn Shape.lines(self) -> List<Text> {
  match self {
    :heading => [marked_line(headings)]
    :prose => some_lines(plain_lines, 1 + Sim.below(3))
    :underlined => some_lines(plain_lines, Sim.below(3)) + [marked_line(underlines)]
    :code => some_lines(headings + underlines + plain_lines, Sim.below(4))
  }
}

// Only a quote's first line keeps its mark, and a list's item ends the quote.
fn quoted_once(lines: [Text]) -> List<Text> {
  var kept = List<Text>(), is_quoting = false
  for line in lines {
    kept.push(if is_quoting { line.trim_prefix("> ") } else { line })
    is_quoting = line.starts_with("> ") or (is_quoting and not line.starts_with("- "))
  }

  kept
}

test "a paragraph is the same whatever stands above or below it" (shapes: List<Shape>) {
  var lines = List<Text>(), expected = List<Text>()
  for i, shape in shapes {
    would_join = shapes.get(i - 1) == :prose and shape is :prose | :underlined
    if would_join or Sim.below(3) == 0 { lines.push("") }
    body = shape.lines()
    kept = if shape is :code { body } else { quoted_once(body) }
    words = unicode.words(kept.join(" ")).join(" ")
    lines.append(if shape is :code { ["~~~"] + body + ["~~~"] } else { body })
    expected.push(if shape is :code { "code: {words}" } else { "prose: {words}" })
  }

  expect outline(lines.join(sim.one_of(["\n", "\r\n"]))) == expected
}
