// Writes each picture as "@".
fn outline(text: Str) -> Text {
  separate(text)
    .map(piece => match piece {
      :words(words) => copy words
      :picture(_) => "@"
    })
    .join("")
}

test "a mark that's never closed is text, and hides no later picture" {
  mark = each("![a", "![a]", "![a](b", `![a](b "c`, "<img src=a", `<img alt="a>`, "<a", "`", "\\\\")
  expect outline(mark) == mark
  expect outline("{mark} ![b](c) <img>") == "{mark} @ @"
}

test "code is between runs of the same number of backticks" {
  expect outline("`a` ![b](c) `d`") == "`a` @ `d`"
  expect outline("``a ![b](c) `d ![e](f)` <img>") == "``a @ `d ![e](f)` @"
  expect outline("`a\\` ![b](c) `") == "`a\\` @ `"
  expect outline("\\`![a](b)\\`") == "\\`@\\`"
  expect outline("![a `](b)`") == "![a `](b)`"
}

test "a link is part of a picture only if it wraps nothing else" {
  expect outline("[![a](b) more](c) [more <img>](c)") == "[@ more](c) [more @](c)"
  expect outline("[![a](b)![c](d)](e) [![a](b)] (c)") == "[@@](e) [@] (c)"
  expect outline("<a href=b><img> more</a> <b><img></a>") == "<a href=b>@ more</a> <b>@</a>"
  expect outline("[![a](b)][c [![a](b)](c") == "[@][c [@](c"
}

test "a target may have spaces, and a title that has its own quotes" {
  expect outline(`![a]({{ site.url }}/a.png) ![b](c "a \") b") d`) == "@ @ d"
}

const fragments: List<Text> = [
  "![", "[", "]", "](", "(", ")", "![a](b)", "<img ", "<img>", "<a ", "<a>", "</a>", ">", "\"", "'",
  "`", "``", "\\", " ", "é",
]

test "a jumble's pieces make up the whole of it, and its targets are in order" (choices: List<u8>) {
  text = choices.map(n => fragments[Int(n) % fragments.size]).join("")
  parts = separate(text).map(piece => match piece {
    :words(part) | :picture(part) => part
  })

  expect parts.join("") == text

  var end = 0
  for span in targets(text) {
    expect end < span.start <= span.end
    expect text[..span.start].ends_with("](") and text[span.end..].starts_with(")")
    end = span.end
  }
}
