fn outline(markdown: Str) -> List<Text> {
  split(markdown).map(paragraph => "{paragraph.kind.name}: {paragraph.text}")
}

fn only(markdown: Str) -> Paragraph { split(markdown)[0] }

test "blank lines separate paragraphs" {
  expect outline("\n# Title\r\n\r\nOne\n  two.\n \n\n![A cat](cat.png)")
    == ["prose: # Title", "prose: One two.", "picture: ![A cat](cat.png)"]
  expect outline(" \n\u{a0}\n").is_empty()
}

test "a code block is one paragraph, up to its own closing fence or the end" {
  expect outline("See:\n```c\na;\n\nb;\n```\nDone.")
    == ["prose: See:", "code: a; b;", "prose: Done."]
  expect outline("````\n```\n~~~~\n````\n~~~\nx\n\ny") == ["code: ``` ~~~~", "code: x y"]
  expect outline("```x``` is code.\n\n~~Gone~~") == ["prose: ```x``` is code.", "prose: ~~Gone~~"]
}

test "a fingerprint ignores spacing, and nothing else" {
  original = only("if a < b").fingerprint()
  expect only("  if a\n<   b\n").fingerprint() == original
  expect only(each("if a <= b", "If a < b", "if b < a", "```\nif a < b")).fingerprint() != original
}

test "the usual time depends on the kind and the number of words" {
  expect only("word ".repeat(240)).usual_ms() == 60_000
  expect only("```\n{"word ".repeat(120)}").usual_ms() == 60_000
  expect only("![](a.png)").usual_ms() == 10_000
  expect only(each("Hi", "```\n```")).usual_ms() == 1_000
}
