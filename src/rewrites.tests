import ./splitting

fn original_of(markdown: Str, dropped: Str) -> Size? {
  Originals(splitting.split(dropped)).closest_to(splitting.split(markdown)[0])
}

const article = """
  A closure captures the variables of its enclosing scope, and keeps them alive after it returns.

  The borrow checker rejects a mutable reference while any shared reference is live.
  """

test "a rewrite is matched by its words, whatever their order, case and punctuation" {
  expect original_of("Shared reference still live? The BORROW checker says no.", article) == 1
  expect original_of("Even after its scope returns, a closure can use those variables.", article)
    == 0
}

test "both halves of a split paragraph are matched to it" {
  expect original_of("A closure captures the variables around it.", article) == 0
  expect original_of("It keeps them alive after the scope returns.", article) == 0
}

test "common words, punctuation or another kind of paragraph make no match" {
  expect original_of("It is the end of the post, and that is all.", article) is none
  expect original_of("---", "***") is none
  expect original_of("```\nred green\n```", "red green") is none
  expect original_of("red", "") is none
}

test "a third of the words have to be shared" {
  expect original_of("red green blue", "red pink gray") == 0
  expect original_of("red green blue", "red pink gray tan") is none
}

test "the most similar wins, and then the first" {
  expect original_of("red green blue", "red green\n\nred green blue tan\n\nblue green red gray")
    == 1
}

type Form = plain | link | picture | tag | linked_picture

fn Form.of_words(self, words: Str) -> Text {
  match self {
    :plain => copy words
    :link => "[{words}](a)"
    :picture => "![{words}](a)"
    :tag => "<img alt='{words}'>"
    :linked_picture => "[![{words}](a)](a)"
  }
}

// Every draft has the same four words.
type Draft { first: Form, second: Form, is_code: Bool }

fn Draft.markdown(self) -> Text {
  text = "{@first.of_words("red green")} {@second.of_words("blue pink")}"
  if @is_code { "```\n{text}\n```" } else { text }
}

test "shared words make a rewrite in any form, but code is one only of code" (a: Draft, b: Draft) {
  expect (original_of(b.markdown(), a.markdown()) == 0) == (a.is_code == b.is_code)
}

// ## Targets

test "a target is the same word whatever its case and spacing, and an empty one is none" {
  expect original_of("![Red]( Pics/A.png )", "![Blue](pics/a.png)") == 0
  expect original_of("![Red]()", "![Blue]()") is none
}

test "what only looks like a target keeps its words" {
  form = each("```\nf[i](@)\n```", "`f[i](@)`", `\[f](@)`, `[f\](@)`, "f](@)", "[f] (@)", "[f](@")
  expect original_of(
    form.replace("@", "red, green"),
    form.replace("@", "green, red").replace("f", "g"),
  ) == 0
}

const targets: List<Text> = [
  "https://example.com/red/green/a.html",
  "https://example.com/red/green/b.html",
  "/red/green_(blue)/a.png",
  `{{ site.url }}/red.png "Pink :) [or](gray) blue"`,
  `blue\)/pink`,
  "about",
]

// A sample has "@" for a word, and "#" for a target.
const links: List<Text> = [
  "@", "[@](#)", "![@](#)", "[the [@] one](#),", "[![@](#)](#)", "[`@`](#)",
]

data Link { form: u8, word: u8, target: u8 }

// Returns the links in Markdown, and the same in plain words, with one standing in for each target.
fn with_stand_ins(drawn: [Link]) -> (Text, Text) {
  var markdown = "the", plain = "the"
  for link in drawn {
    word = ["red", "green", "blue", "pink", "gray"][Int(link.word) % 5]
    sample = links[Int(link.form) % links.size].replace("@", word)
    index = Int(link.target) % targets.size
    markdown.add(" {sample.replace("#", targets[index])}")
    plain.add(" {sample.replace("(#)", " target{index} ")}")
  }

  (markdown, plain)
}

test "a target is matched just as one word in its place would be" (a: List<Link>, b: List<Link>) {
  (before, plain_before) = with_stand_ins(a)
  (after, plain_after) = with_stand_ins(b)
  expect original_of(after, before) == original_of(plain_after, plain_before)
  expect key_words(splitting.split(after)[0]).size
    == key_words(splitting.split(plain_after)[0]).size
}
