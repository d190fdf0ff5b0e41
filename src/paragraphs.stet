// Splits an article's Markdown into paragraphs, and says how long each usually takes to read.
import bytes { Bytes }
import sha256
import unicode
import ./pictures { Piece }

pub const max_article_size = 1 << 20

pub type Kind = prose | code

// saved/ records a case that's no longer read, so it has to be named here.
pub Kind is Bytes { removed = ["picture"] }

// `text` has one space between words, so wrapping or indenting it again doesn't change it.
pub data Paragraph { kind: Kind, text: Text }

// Paragraphs have the same fingerprint if they have the same kind, words and pictures.
pub type Fingerprint = [u8; 32]

pub type UsualMs = Int where min_usual_ms <= it <= picture_ms * max_article_size

const prose_ms_per_word = 250  // 240 words a minute
const code_ms_per_word = 500
const picture_ms = 10_000
const min_usual_ms = 1_000  // Even a heading of one word takes a glance.

pub fn Paragraph.fingerprint(self) -> Fingerprint {
  // No piece has a line break, so a picture can't be mistaken for words.
  lines = @pieces().map(piece => match piece {
    :words(words) => copy words.trim()
    :picture(picture) => picture.replace(" ", "")
  })

  sha256.sha256("{@kind.name} {lines.join("\n")}")
}

pub fn Paragraph.usual_ms(self) -> UsualMs {
  require @text.size <= max_article_size

  ms_per_word = if @kind is :code { code_ms_per_word } else { prose_ms_per_word }
  ms = @pieces().sum(piece => match piece {
    :words(words) => words.words().count() * ms_per_word
    :picture(_) => picture_ms
  })

  max(ms, min_usual_ms)
}

fn Paragraph.pieces(self) -> List<Piece> {
  match @kind {
    :prose => pictures.separate(@text)
    :code => [:words(@text)]
  }
}

// Blank lines separate paragraphs. A fenced code block is one paragraph, whatever it holds.
pub fn split(markdown: Str) -> List<Paragraph> {
  var found = List<Paragraph>(), words = List<Str>(), open_fence: Str? = none
  for line in markdown.lines() {
    trimmed = unicode.trim(line)
    if open_fence is some(fence) {
      if closes(fence, trimmed) {
        found.push(code_block(words))
        words.clear()
        open_fence = none
      } else {
        words.extend(unicode.words(trimmed))
      }
    } else {
      open_fence = opening_fence(trimmed)
      if open_fence is none and not trimmed.is_empty() {
        words.extend(unicode.words(trimmed))
      } else if not words.is_empty() {
        found.push(plain_block(words))
        words.clear()
      }
    }
  }

  if open_fence is not none {
    found.push(code_block(words))
  } else if not words.is_empty() {
    found.push(plain_block(words))
  }

  found
}

fn code_block(words: [Str]) -> Paragraph { Paragraph { kind: :code, text: words.join(" ") } }

fn plain_block(words: [Str]) -> Paragraph { Paragraph { kind: :prose, text: words.join(" ") } }

// Returns the three or more backticks or tildes that open a code block.
fn opening_fence(line: Str) -> Str? {
  mark = try line.chars.first()
  if mark is not '`' | '~' { return none }
  (fence, rest) = unicode.split_prefix_where(line, c => c == mark)

  // With more backticks after it, it's code inside a sentence.
  if fence.size < 3 or (mark == '`' and rest.has('`')) { return none }
  fence
}

fn closes(fence: Str, line: Str) -> Bool {
  line.starts_with(fence) and line.bytes.all(c => c == fence[0])
}
