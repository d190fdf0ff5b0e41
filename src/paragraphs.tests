fn outline(markdown: Str) -> List<Text> {
  split(markdown).map(paragraph => "{paragraph.kind.name}: {paragraph.text}")
}

fn only(markdown: Str) -> Paragraph { split(markdown)[0] }

test "blank lines separate paragraphs" {
  expect outline("\n# Title\r\n\r\nOne\n  two.\n \n\n![A cat](cat.png)")
    == ["prose: # Title", "prose: One two.", "picture: ![A cat](cat.png)"]
  expect outline(" \n\u{a0}\n").is_empty()
}

test "a code block is one paragraph, up to its own closing fence or the end" {
  expect outline("See:\n```c\na;\n\nb;\n```\nDone.")
    == ["prose: See:", "code: a; b;", "prose: Done."]
  expect outline("````\n```\n~~~~\n````\n~~~\nx\n\ny") == ["code: ``` ~~~~", "code: x y"]
  expect outline("```x``` is code.\n\n~~Gone~~") == ["prose: ```x``` is code.", "prose: ~~Gone~~"]
}

test "a fingerprint ignores spacing, and nothing else" {
  original = only("if a < b").fingerprint()
  expect only("  if a\n<   b\n").fingerprint() == original
  expect only(each("if a <= b", "If a < b", "if b < a", "```\nif a < b")).fingerprint() != original
}

test "the usual time depends on the kind and the number of words" {
  expect only("word ".repeat(240)).usual_ms() == 60_000
  expect only("```\n{"word ".repeat(120)}").usual_ms() == 60_000
  expect only("![](a.png)").usual_ms() == 10_000
  expect only(each("Hi", "```\n```")).usual_ms() == 1_000
}

fn usual(markdown: Str) -> Int { only(markdown).usual_ms() }

test "a picture takes ten seconds, with a caption, a link, other words or another picture" {
  expect usual("![The stack](stack.png)\n*Figure 1: two frames*") == 11_000
  expect usual("[![The stack](stack.png)](big.png)") == 10_000
  expect usual(`<img src="stack.png" alt="The stack" width="400">`) == 10_000
  expect usual("![Tip](tip.png) {"word ".repeat(198)}(see above)") == 60_000
  expect usual("![Before](a.png) ![After](b.png)") == 20_000
}

test "nothing in code is a picture" {
  expect usual("Write `![alt](a.png)` to show one of your pictures") == 2_000
  expect usual("```\n![alt](a.png)\n```") == 1_000
}
