import codec
import sim
import unicode
import ./splitting { split }

pub fn only(markdown: Str) -> Paragraph { split(markdown)[0] }

test "a fingerprint ignores spacing, and nothing else" {
  original = only("if a < b").fingerprint()
  expect only("  if a\n<   b\n").fingerprint() == original
  expect only(each("if a <= b", "If a < b", "if b < a", "```\nif a < b")).fingerprint() != original
}

// Tallies are saved under fingerprints, so a new way to work them out would lose every history.
// These were worked out by another program.
test "fingerprints are the ones in data that's already saved" {
  expect codec.hex(only("One\ntwo.").fingerprint())
    == "ab67dbf8212559a9c695ae20117fe4c529e11e14a1b48f643d2dfd6d42cbee17"
  expect codec.hex(only("## Closures\nOne").fingerprint())
    == "4f37b81a686e809b21953589544675224e502956b496bb0d4afa41508896d34e"
  expect codec.hex(only("```c\na;\nb;\n```").fingerprint())
    == "b3f02cb7b076da66a2640710cb479ed3dce2d33f265dabb947cb472fbc8319fb"
  expect codec.hex(only("See ![A cat](cat.png) now.").fingerprint())
    == "9fecb85fbff117547e7e1ce5018e6946a18950492b5ee17d8146d8421b512d1d"
}

test "the usual time depends on the kind and the number of words" {
  expect only("word ".repeat(240)).usual_ms() == 60_000
  expect only("```\n{"word ".repeat(120)}").usual_ms() == 60_000
  expect only("![](a.png)").usual_ms() == 10_000
  expect only(each("Hi", "```\n```")).usual_ms() == 1_000
}

pub fn usual(markdown: Str) -> Int { only(markdown).usual_ms() }

test "a picture takes ten seconds, with a caption, a link, other words or another picture" {
  expect usual("![The stack](stack.png)\n*Figure 1: two frames*") == 11_000
  expect usual("[![The stack](stack.png)](big.png)") == 10_000
  expect usual(`<img src="stack.png" alt="The stack" width="400">`) == 10_000
  expect usual("![Tip](tip.png) {"word ".repeat(198)}(see above)") == 60_000
  expect usual("![Before](a.png) ![After](b.png)") == 20_000
}

test "nothing in code is a picture" {
  expect usual("Write `![alt](a.png)` to show one of your pictures") == 2_000
  expect usual("```\n![alt](a.png)\n```") == 1_000
}

// ## Drawn paragraphs
// A paragraph is put together from parts whose pictures and words are known, so nothing here has to
// parse it. In a sample, "~" marks a place where space is optional.

const picture_samples: List<Text> = [
  "![]()",
  "![~Two frames, é~](~stack.png~)",
  "![The `map` of a[i]](maps/a_(1).png)",
  `![A \] mark](it's.png "1) Don't :("~)`,
  "![An ![inner](a.png) one](b.png 'see [this](c)')",
  "<img src=a.png~>",
  `<IMG alt~=~"a > b, it's ![not](one)" width='400'~/>`,
  "[~![A chart](a.png)~](~big.png~)",
  "[~![A chart](a.png)~][big]",
  `[~<img src="a.png">~](big.png "A larger copy")`,
  `<a href="big.png"~>~<img src="a.png">~</a~>`,
  "<A href=big.png>~![A chart](a.png)~</A>",
]

// The words in these are what's between the spaces.
const word_samples: List<Text> = [
  "one two three four five",
  "*Figure 1: naïve frames*",
  "(see above)",
  "[a link](page.html)",
  `<a href="page.html">a link</a>`,
  "`![alt](a.png)`",
  "``a ` <img src=a.png> b``",
  `\![escaped](a.png)`,
  "![by name][name]",
  "<imgur>",
  "![unclosed",
  "a[i] < b, it's :)",
]

pub type Part = picture(u8) | words(u8)

fn Part.sample(self) -> Text {
  match self {
    :picture(n) => picture_samples[Int(n) % picture_samples.size]
    :words(n) => word_samples[Int(n) % word_samples.size]
  }
}

const gaps: List<Text> = [" ", "   ", "\t", "\n", "  \r\n    ", "\u{a0}"]

// Writes out the parts, wrapped and spaced at random. A picture needs no space beside it.
pub fn written(parts: [Part]) -> Text {
  var outline = "", markdown = ""
  for i, part in parts {
    if i > 0 {
      outline.add(if part is :words(_) and parts[i - 1] is :words(_) { " " } else { "~" })
    }

    outline.add(part.sample())
  }

  for c in outline.chars {
    if c == ' ' or (c == '~' and Sim.below(2) == 0) {
      markdown.add(sim.one_of(gaps))
    } else if c != '~' {
      markdown.push_char(c)
    }
  }

  markdown
}

test "pictures and words get their time, in any order and spacing" (first: Part, rest: List<Part>) {
  parts = [first] + rest
  ms = parts.sum(part => match part {
    :picture(_) => 10_000
    :words(_) => 250 * part.sample().words().count()
  })

  markdown = written(parts)
  expect usual(markdown) == max(ms, 1_000)
  expect usual("~~~\n{markdown}\n~~~") == max(500 * unicode.words(markdown).size, 1_000)
}

test "a fingerprint follows the parts, and not their spacing" (first: Part, rest: List<Part>) {
  original = only(written([first] + rest)).fingerprint()
  expect only(written([first] + rest)).fingerprint() == original

  moved = rest + [first]
  is_same = moved.map(part => part.sample()) == ([first] + rest).map(part => part.sample())
  expect (only(written(moved)).fingerprint() == original) == is_same
}

test "any edit to a picture but its spacing changes the fingerprint" {
  edited = each("![b](c) d", "![a](b) d", "[![a](c)](c) d", "![a] (c) d", "![a](c)", "d")
  expect only(edited).fingerprint() != only("![a](c) d").fingerprint()
  expect only("<img a>").fingerprint() != only("<imga>").fingerprint()
}
