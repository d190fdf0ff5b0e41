import codec
import sim

fn outline(markdown: Str) -> List<Text> {
  split(markdown).map(paragraph => "{paragraph.kind.name}: {paragraph.text}")
}

fn only(markdown: Str) -> Paragraph { split(markdown)[0] }

test "blank lines separate paragraphs" {
  expect outline("\n# Title\r\n\r\nOne\n  two.\n \n\n![A cat](cat.png)")
    == ["prose: # Title", "prose: One two.", "prose: ![A cat](cat.png)"]
  expect outline(" \n\u{a0}\n").is_empty()
}

test "a code block is one paragraph, up to its own closing fence or the end" {
  expect outline("See:\n```c\na;\n\nb;\n```\nDone.")
    == ["prose: See:", "code: a; b;", "prose: Done."]
  expect outline("````\n```\n~~~~\n````\n~~~\nx\n\ny") == ["code: ``` ~~~~", "code: x y"]
  expect outline("```x``` is code.\n\n~~Gone~~") == ["prose: ```x``` is code.", "prose: ~~Gone~~"]
}

test "as in Markdown, a fence that's wrapped onto the start of a line opens a code block" {
  expect outline("Type ``` and go on.") == ["prose: Type ``` and go on."]
  expect outline("Type\n``` and\ngo on.") == ["prose: Type", "code: go on."]
}

test "a heading is a paragraph by itself, and an underline ends one" {
  expect outline("One\n# Two\n### Three\nFour")
    == ["prose: One", "prose: # Two", "prose: ### Three", "prose: Four"]
  expect outline("Title\n=====\nOne two") == ["prose: Title =====", "prose: One two"]
  expect outline("# One\n---\nTwo") == ["prose: # One", "prose: ---", "prose: Two"]
}

test "a list, a quote, code and other marks stay one with the text that they touch" {
  markdown = each(
    "Steps:\n- one\n- two",
    "She said:\n> one\n> two",
    "```\n# One\n---\nTwo\n```",
    "One\n#include <a>\n####### Two\n    # Three\n--\nFour",
  )
  expect split(markdown).size == 1
}

// Each of these has what comes before an opening fence, and the indentation of the lines after it.
const margins: List<(Text, Text)> = [
  ("", ""),
  ("   ", "   "),
  ("\t", "    "),
  ("- ", "  "),
  ("*   ", "    "),
  ("+\t", "\t"),
  ("1. ", "   "),
  ("  10) ", "      "),
  ("- 2. ", "     "),
  ("123456789.\t", "\t\t\t"),
]

// Markdown shows all of these as code. "@" stands for the block's own fence.
const code_lines: List<Text> = [
  "", "a b", "    @", "\t\t@", "      @@", "@ a", "- @", "1. @", "``", "~~",
]

const prose_lines: List<Text> = [
  "Words.", "- An item", "1. ```a``` is code", "-``` a", "1.~~~", "1 ~~~", ". ~~~", "a. ~~~",
  "- See ~~~", "1234567890. ~~~",
]

type Drawn = prose(u8) | code(margin: u8, fence: u8, lines: List<u8>, closing_indent: u8)

fn pick<T: Copy + Owned>(samples: [T], n: u8) -> T { samples[Int(n) % samples.size] }

test "each code block is one paragraph, in a list or not, whatever it holds" (blocks: List<Drawn>) {
  var markdown = "", expected = List<Text>()
  for block in blocks {
    match block {
      :prose(n) => {
        markdown.add("{pick(prose_lines, n)}\n\n")
        expected.push("prose: {pick(prose_lines, n)}")
      }
      :code(margin, n, lines, closing_indent) => {
        (opening, indent) = pick(margins, margin)
        fence = ["```", "~~~", "````"][Int(n) % 3]
        code = lines.map(line => "{indent}{pick(code_lines, line).replace("@", fence)}\n").join("")
        closing = "{indent}{" ".repeat(Int(closing_indent) % 4)}{fence}"
        markdown.add("{opening}{fence}sh\n{code}{closing}\n\n")
        expected.push("code: {code.words().list().join(" ")}")
      }
    }
  }

  expect outline(markdown) == expected
}

const headings: List<Text> = ["# One", "###### Six #", "#", "##\tTab", "# ---", "## ```"]
const underlines: List<Text> = ["===", "---", "==========", "-----"]

// None of these is a heading or an underline, so each is one with the text that it touches.
const plain_lines: List<Text> = [
  "Words.",
  "#include <a>",
  "####### Seven",
  "    # Four",
  "\t# Tab",
  "\u{a0}# A",
  "#\u{a0}A",
  `\# A`,
  "a # b",
  "- # Item",
  "> # Quote",
  "--",
  "==",
  "    ---",
  " \t===",
  "=-=",
  "- - -",
  "--- a",
  "a ===",
  "***",
  "___",
]

type Shape = heading | prose | underlined | code

// Returns one of the samples, with spaces before and after it that Markdown ignores.
fn marked_line(samples: [Text]) -> Text {
  "{" ".repeat(Sim.below(4))}{sim.one_of(samples)}{sim.one_of(["", " ", "\t "])}"
}

fn some_lines(samples: [Text], count: Size) -> List<Text> {
  List.filled_by(count, _ => sim.one_of(samples))
}

fn Shape.lines(self) -> List<Text> {
  match self {
    :heading => [marked_line(headings)]
    :prose => some_lines(plain_lines, 1 + Sim.below(3))
    :underlined => some_lines(plain_lines, Sim.below(3)) + [marked_line(underlines)]
    :code => some_lines(headings + underlines + plain_lines, Sim.below(4))
  }
}

// Only a quote's first line keeps its mark, and a list's item ends the quote.
fn quoted_once(lines: [Text]) -> List<Text> {
  var kept = List<Text>(), is_quoting = false
  for line in lines {
    kept.push(if is_quoting { line.trim_prefix("> ") } else { line })
    is_quoting = line.starts_with("> ") or (is_quoting and not line.starts_with("- "))
  }

  kept
}

test "a paragraph is the same whatever stands above or below it" (shapes: List<Shape>) {
  var lines = List<Text>(), expected = List<Text>()
  for i, shape in shapes {
    would_join = shapes.get(i - 1) == :prose and shape is :prose | :underlined
    if would_join or Sim.below(3) == 0 { lines.push("") }
    body = shape.lines()
    kept = if shape is :code { body } else { quoted_once(body) }
    words = unicode.words(kept.join(" ")).join(" ")
    lines.append(if shape is :code { ["~~~"] + body + ["~~~"] } else { body })
    expected.push(if shape is :code { "code: {words}" } else { "prose: {words}" })
  }

  expect outline(lines.join(sim.one_of(["\n", "\r\n"]))) == expected
}

test "a fingerprint ignores spacing, and nothing else" {
  original = only("if a < b").fingerprint()
  expect only("  if a\n<   b\n").fingerprint() == original
  expect only(each("if a <= b", "If a < b", "if b < a", "```\nif a < b")).fingerprint() != original
}

// Tallies are saved under fingerprints, so a new way to work them out would lose every history.
// These were worked out by another program.
test "fingerprints are the ones in data that's already saved" {
  expect codec.hex(only("One\ntwo.").fingerprint())
    == "ab67dbf8212559a9c695ae20117fe4c529e11e14a1b48f643d2dfd6d42cbee17"
  expect codec.hex(only("## Closures\nOne").fingerprint())
    == "4f37b81a686e809b21953589544675224e502956b496bb0d4afa41508896d34e"
  expect codec.hex(only("```c\na;\nb;\n```").fingerprint())
    == "b3f02cb7b076da66a2640710cb479ed3dce2d33f265dabb947cb472fbc8319fb"
  expect codec.hex(only("See ![A cat](cat.png) now.").fingerprint())
    == "9fecb85fbff117547e7e1ce5018e6946a18950492b5ee17d8146d8421b512d1d"
}

test "the usual time depends on the kind and the number of words" {
  expect only("word ".repeat(240)).usual_ms() == 60_000
  expect only("```\n{"word ".repeat(120)}").usual_ms() == 60_000
  expect only("![](a.png)").usual_ms() == 10_000
  expect only(each("Hi", "```\n```")).usual_ms() == 1_000
}

fn usual(markdown: Str) -> Int { only(markdown).usual_ms() }

test "a picture takes ten seconds, with a caption, a link, other words or another picture" {
  expect usual("![The stack](stack.png)\n*Figure 1: two frames*") == 11_000
  expect usual("[![The stack](stack.png)](big.png)") == 10_000
  expect usual(`<img src="stack.png" alt="The stack" width="400">`) == 10_000
  expect usual("![Tip](tip.png) {"word ".repeat(198)}(see above)") == 60_000
  expect usual("![Before](a.png) ![After](b.png)") == 20_000
}

test "nothing in code is a picture" {
  expect usual("Write `![alt](a.png)` to show one of your pictures") == 2_000
  expect usual("```\n![alt](a.png)\n```") == 1_000
}

// ## Drawn paragraphs
// A paragraph is put together from parts whose pictures and words are known, so nothing here has to
// parse it. In a sample, "~" marks a place where space is optional.

const picture_samples: List<Text> = [
  "![]()",
  "![~Two frames, é~](~stack.png~)",
  "![The `map` of a[i]](maps/a_(1).png)",
  `![A \] mark](it's.png "1) Don't :("~)`,
  "![An ![inner](a.png) one](b.png 'see [this](c)')",
  "<img src=a.png~>",
  `<IMG alt~=~"a > b, it's ![not](one)" width='400'~/>`,
  "[~![A chart](a.png)~](~big.png~)",
  "[~![A chart](a.png)~][big]",
  `[~<img src="a.png">~](big.png "A larger copy")`,
  `<a href="big.png"~>~<img src="a.png">~</a~>`,
  "<A href=big.png>~![A chart](a.png)~</A>",
]

// The words in these are what's between the spaces.
const word_samples: List<Text> = [
  "one two three four five",
  "*Figure 1: naïve frames*",
  "(see above)",
  "[a link](page.html)",
  `<a href="page.html">a link</a>`,
  "`![alt](a.png)`",
  "``a ` <img src=a.png> b``",
  `\![escaped](a.png)`,
  "![by name][name]",
  "<imgur>",
  "![unclosed",
  "a[i] < b, it's :)",
]

type Part = picture(u8) | words(u8)

fn Part.sample(self) -> Text {
  match self {
    :picture(n) => picture_samples[Int(n) % picture_samples.size]
    :words(n) => word_samples[Int(n) % word_samples.size]
  }
}

const gaps: List<Text> = [" ", "   ", "\t", "\n", "  \r\n    ", "\u{a0}"]

// Writes out the parts, wrapped and spaced at random. A picture needs no space beside it.
fn written(parts: [Part]) -> Text {
  var outline = "", markdown = ""
  for i, part in parts {
    if i > 0 {
      outline.add(if part is :words(_) and parts[i - 1] is :words(_) { " " } else { "~" })
    }

    outline.add(part.sample())
  }

  for c in outline.chars {
    if c == ' ' or (c == '~' and Sim.below(2) == 0) {
      markdown.add(sim.one_of(gaps))
    } else if c != '~' {
      markdown.push_char(c)
    }
  }

  markdown
}

test "pictures and words get their time, in any order and spacing" (first: Part, rest: List<Part>) {
  parts = [first] + rest
  ms = parts.sum(part => match part {
    :picture(_) => 10_000
    :words(_) => 250 * part.sample().words().count()
  })

  markdown = written(parts)
  expect usual(markdown) == max(ms, 1_000)
  expect usual("~~~\n{markdown}\n~~~") == max(500 * unicode.words(markdown).size, 1_000)
}

test "a fingerprint follows the parts, and not their spacing" (first: Part, rest: List<Part>) {
  original = only(written([first] + rest)).fingerprint()
  expect only(written([first] + rest)).fingerprint() == original

  moved = rest + [first]
  is_same = moved.map(part => part.sample()) == ([first] + rest).map(part => part.sample())
  expect (only(written(moved)).fingerprint() == original) == is_same
}

test "any edit to a picture but its spacing changes the fingerprint" {
  edited = each("![b](c) d", "![a](b) d", "[![a](c)](c) d", "![a] (c) d", "![a](c)", "d")
  expect only(edited).fingerprint() != only("![a](c) d").fingerprint()
  expect only("<img a>").fingerprint() != only("<imga>").fingerprint()
}

// ## Quotes

test "a quote keeps its marks where it opens, goes deeper or starts another paragraph" {
  (markdown, text) = each(
    ("She said:\n> a\n>b\nc\n> d\n>", "She said: > a b c d"),
    ("> a\n> > b\n>> c", "> a > b c"),
    ("> a\n>\n> b\n> c", "> a > b c"),
    ("- > a\n  > b\n- c\n  > d\n  > e", "- > a b - c > d e"),
    ("> a\n- b\n> c", "> a - b > c"),
    ("> if a\n> > b or c\n> < d", "> if a > b or c < d"),
  )
  expect only(markdown).text == text
}

test "a quote ends with its paragraph" {
  between = each("", "# Title", "---", "```\n```")
  expect outline("> a\n{between}\n> b").last() == "prose: > b"
}

test "a mark in code, or at the end of a picture's tag, is no quote's" {
  expect only("```\n> a\n> b\n```").text == "> a > b"
  expect usual("<a href=b\n><img src=a\n/></a\n>") == 10_000
}

test "a space where there was none is an edit" {
  (before, after) = each(("> 闭包", "> 闭\n> 包"), ("|a|b|", "| a | b |"), (">a", "> a"))
  expect only(after).fingerprint() != only(before).fingerprint()
}

// Each of these has what comes before a quote's first word, and how many quotes deep that word is.
const quote_openings: List<(Text, Size)> = [
  ("> ", 1),
  (">", 1),
  ("   >\t", 1),
  ("> > ", 2),
  (">>> ", 3),
  ("She said:\n> ", 1),
  ("If i<n, use <a href=b>this</a>:\n> ", 1),
  ("- > ", 1),
  ("> 1. > ", 2),
  ("1. > One\n2. Two\n   > ", 1),
  ("> One\n>\n> ", 1),
  ("> One\n> > ", 2),
]

// A later line may repeat all of the marks, some or none. But it needs them all if its own text
// starts with a ">".
test "a quote is the same as on one line, however its marks fall" (opening: u8, parts: List<Part>) {
  (start, depth) = pick(quote_openings, opening)
  body = written([Part.words(0)] + parts)
  lines = body.lines()
  var markdown = "{start}{lines[0]}"
  for line in lines[1..] {
    count = if line.trim().starts_with(">") { depth } else { depth - Sim.below(depth + 1) }
    markdown.add("\n{some_lines([">", "> ", "  > ", ">\t"], count).join("")}{line}")
  }

  on_one_line = only("{start}{lines.join(" ")}")
  expect split(markdown) == [on_one_line]
  expect on_one_line.text.ends_with(unicode.words(body).join(" "))
}
