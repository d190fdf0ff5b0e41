import sim
import unicode
import ./paragraphs { only, Part, usual, written }
import ./splitting { outline, pick, some_lines, split }

test "a quote keeps its marks where it opens, goes deeper or starts another paragraph" {
  (markdown, text) = each(
    ("She said:\n> a\n>b\nc\n> d\n>", "She said: > a b c d"),
    ("> a\n> > b\n>> c", "> a > b c"),
    ("> a\n>\n> b\n> c", "> a > b c"),
    ("- > a\n  > b\n- c\n  > d\n  > e", "- > a b - c > d e"),
    ("> a\n- b\n> c", "> a - b > c"),
    ("> if a\n> > b or c\n> < d", "> if a > b or c < d"),
  )
  expect only(markdown).text == text
}

test "a quote ends with its paragraph" {
  between = each("", "# Title", "---", "```\n```")
  expect outline("> a\n{between}\n> b").last() == "prose: > b"
}

test "a mark in code, or at the end of a picture's tag, is no quote's" {
  expect only("```\n> a\n> b\n```").text == "> a > b"
  expect usual("<a href=b\n><img src=a\n/></a\n>") == 10_000
}

test "a space where there was none is an edit" {
  (before, after) = each(("> 闭包", "> 闭\n> 包"), ("|a|b|", "| a | b |"), (">a", "> a"))
  expect only(after).fingerprint() != only(before).fingerprint()
}

// Each of these has what comes before a quote's first word, and how many quotes deep that word is.
const quote_openings: List<(Text, Size)> = [
  ("> ", 1),
  (">", 1),
  ("   >\t", 1),
  ("> > ", 2),
  (">>> ", 3),
  ("She said:\n> ", 1),
  ("If i<n, use <a href=b>this</a>:\n> ", 1),
  ("- > ", 1),
  ("> 1. > ", 2),
  ("1. > One\n2. Two\n   > ", 1),
  ("> One\n>\n> ", 1),
  ("> One\n> > ", 2),
]

// A later line may repeat all of the marks, some or none. But it needs them all if its own text
// starts with a ">".
test "a quote is the same as on one line, however its marks fall" (opening: u8, parts: List<Part>) {
  (start, depth) = pick(quote_openings, opening)
  body = written([Part.words(0)] + parts)
  lines = body.lines()
  var markdown = "{start}{lines[0]}"
  for line in lines[1..] {
    count = if line.trim().starts_with(">") { depth } else { depth - Sim.below(depth + 1) }
    markdown.add("\n{some_lines([">", "> ", "  > ", ">\t"], count).join("")}{line}")
  }

  on_one_line = only("{start}{lines.join(" ")}")
  expect split(markdown) == [on_one_line]
  expect on_one_line.text.ends_with(unicode.words(body).join(" "))
}
