// Splits an article's Markdown into paragraphs, and says how long each usually takes to read.
part specs/paragraphs

import bytes { Bytes }
import sha256
import unicode
import ./pictures { gap_end, gap_start, Piece, Span }

pub const max_article_size = 1 << 20

pub type Kind = prose | code

// saved/ records a case that's no longer read, so it has to be named here.
pub Kind is Bytes { removed = ["picture"] }

// `text` has one space between words, and a quote's marks only where it opens. So wrapping or
// indenting it again doesn't change it.
pub data Paragraph { kind: Kind, text: Text }

// Paragraphs have the same fingerprint if they have the same kind, words and pictures.
pub type Fingerprint = [u8; 32]

pub type UsualMs = Int where min_usual_ms <= it <= picture_ms * max_article_size

const prose_ms_per_word = 250  // 240 words a minute
const code_ms_per_word = 500
const picture_ms = 10_000
const min_usual_ms = 1_000  // Even a heading of one word takes a glance.

const max_indent = 3  // With more spaces before it, a line is no heading or underline.
const blanks = ascii_set(" \t")

pub fn Paragraph.fingerprint(self) -> Fingerprint {
  claim result == sha256.sha256(
    @kind.name.bytes + " ".bytes + @pieces().map(piece => unspaced(piece)).join("\n")
  )

  // No piece has a line break, so a picture can't be mistaken for words.
  lines = @pieces().map(piece => match piece {
    :words(words) => copy words.trim()
    :picture(picture) => picture.replace(" ", "")
  })

  sha256.sha256("{@kind.name} {lines.join("\n")}")
}

pub fn Paragraph.usual_ms(self) -> UsualMs {
  require @text.size <= max_article_size

  // **Pictures.** Each one that's found gets ten seconds, and each other word a quarter of a
  // second.
  claim if @kind is :code {
    result == max(500 * word_count(@text), 1_000)
  } else {
    result == max(
      10_000 * @pieces().count(piece => piece is :picture(_))
        + 250 * @pieces().sum(piece => words_in(piece)),
      1_000,
    )
  }

  // Plain pictures are all found, in whatever order they and the words stand.
  claim every spans: List<Span> {
    if @kind is :prose and pictures.is_plain_layout(@text, spans) {
      result == max(10_000 * spans.size + 250 * words_around(@text, spans, spans.size + 1), 1_000)
    }
  }

  ms_per_word = if @kind is :code { code_ms_per_word } else { prose_ms_per_word }
  pieces = @pieces()
  ms = pieces.sum(piece => match piece {
    :words(words) => words.words().count() * ms_per_word
    :picture(_) => picture_ms
  })

  proof time_adds_up(pieces)
  prove if @kind is :prose { ms == pieces.sum(piece => prose_ms(piece)) }
  prove every spans: List<Span> {
    if @kind is :prose and pictures.is_plain_layout(@text, spans) {
      ms == 10_000 * spans.size + 250 * words_around(@text, spans, spans.size + 1)
    }
  } by {
    time_of_cut(@text, spans, pieces, spans.size)
  }

  max(ms, min_usual_ms)
}

fn Paragraph.pieces(self) -> List<Piece> {
  match @kind {
    :prose => pictures.separate(@text)
    :code => [:words(@text)]
  }
}

// Blank lines separate paragraphs, a heading is one by itself, and an underline ends one. A fenced
// code block is one paragraph, whatever it holds.
pub fn split(markdown: Str) -> List<Paragraph> {
  // **Wrapping.** A paragraph's text is just its words, wherever its lines break and however much
  // space is between them. Marks that only carry on a quote are no words.
  claim are_blocks(result, layout(markdown.lines(), markdown.lines().size).finished())

  var found = List<Paragraph>(), words = List<Str>(), open_fence: Fence? = none
  var quote_depth: Size = 0
  lines = markdown.lines()
  for at, line in lines {
    spec so_far = layout(lines, at)

    invariant are_blocks(found, so_far.blocks)
    invariant words.map(word => word.bytes) == so_far.words
    invariant open_fence == so_far.fence and (open_fence is none or open_fence?.marks.size != 0)
    invariant quote_depth == so_far.quote_depth

    trimmed = unicode.trim(line)
    depth_above = replace(edit quote_depth, 0)  // Only a plain line of prose leaves a quote open.
    if open_fence is some(fence) {
      if fence.is_closed_by(line) {
        found.push(code_block(words))
        words.clear()
        open_fence = none
      } else {
        words.extend(unicode.words(trimmed))
      }
    } else {
      open_fence = opening_fence(line)
      if open_fence is not none or trimmed.is_empty() {
        end_prose(edit found, edit words)
      } else if is_heading(line) {
        end_prose(edit found, edit words)
        words.extend(unicode.words(trimmed))
        end_prose(edit found, edit words)
      } else if is_underline(line) {
        words.extend(unicode.words(trimmed))
        end_prose(edit found, edit words)
      } else {
        own = unquoted(line, depth_above)
        closes_tag = own.depth > depth_above and ends_in_tag(words)
        quote_depth = if closes_tag { depth_above } else { own.depth }
        words.extend(unicode.words(unicode.trim(own.text)))
      }
    }
  }

  if open_fence is not none {
    found.push(code_block(words))
  } else {
    end_prose(edit found, edit words)
  }

  found
}

fn code_block(words: [Str]) -> Paragraph { Paragraph { kind: :code, text: words.join(" ") } }

// Makes a paragraph of the words so far, if there are any.
fn end_prose(edit found: List<Paragraph>, edit words: List<Str>) {
  if not words.is_empty() {
    found.push(Paragraph { kind: :prose, text: words.join(" ") })
  }

  words.clear()
}

// A heading is a line such as "## Closures".
fn is_heading(line: [u8]) -> Bool {
  claim result == has_heading_marks(line)

  start = line.skip(0, " ")
  end = line.skip(start, "#")
  start <= max_indent and 1 <= end - start <= 6 and line.get(end) is none | some(' ' | '\t')
}

// An underline is a line such as "=====" or "---".
fn is_underline(line: [u8]) -> Bool {
  claim result == has_underline_marks(line)

  start = line.skip(0, " ")
  end = line.trim_end().size
  start <= max_indent
    and end - start >= 3
    and (line.skip(start, "=") == end or line.skip(start, "-") == end)
}

// A line without the marks that only carry on a quote, and how many quotes are open after it.
data Unquoted { text: Str, depth: Size }

// `depth` is how many quotes were open above the line.
fn unquoted(line: Str, depth: Size) -> Unquoted {
  claim never panics
  claim terminates

  // **Quotes.** A line that repeats all of the marks, some or none is left with just what follows
  // them. Outside a quote, it loses only its indent.
  claim every end in 0..=line.size {
    if has_quote_marks(line, end, depth) { result.text.bytes == line.bytes[end..] }
  }

  var start = line.bytes.skip(0, blanks), marks: Size = 0
  while marks < depth and line.get(start) == '>' {
    decreases line.size - start
    invariant marks <= start <= line.size and marks <= depth
    invariant line.get(start) is not some(' ' | '\t')
    invariant every i in 0..start { line[i] is ' ' | '\t' | '>' }
    invariant marks == line.bytes[..start].count(c => c == '>')

    start = line.bytes.skip(start + 1, blanks)
    marks += 1
  }

  // A quote's blank line parts two of its paragraphs, so the next line opens it again.
  text = line[start..]
  if text.is_empty() { return Unquoted { text, depth: 0 } }

  var rest = text
  while (rest.strip_prefix(">") else without_list_marker(rest)) is some(inner) {
    decreases rest.size
    invariant marks + rest.size <= line.size

    if rest.starts_with(">") { marks += 1 }
    rest = inner.trim_start()
  }

  // As in Markdown, a line may leave out marks, unless it opens a quote or a list's item.
  Unquoted { text, depth: if rest.size < text.size { marks } else { depth } }
}

// Returns whether the words stop inside a tag that a picture may have. Its `>` is no quote's mark,
// even if it's wrapped onto the start of a line.
fn ends_in_tag(words: [Str]) -> Bool {
  claim result == is_in_tag(words.map(word => word.bytes), words.size)

  for word in reverse words {
    if pictures.leaves_tag_open(word) is some(is_open) { return is_open }
  }

  false
}

// The three or more backticks or tildes that opened a code block, and the column that they start
// in.
data Fence { marks: Str, column: Int }

fn opening_fence(line: Str) -> Fence? {
  claim never panics
  claim terminates
  claim result is none or result?.marks.size != 0

  var text = without_indent(line)
  while without_list_marker(text) is some(item) {
    decreases text.size

    text = item
  }

  mark = try text.chars.first()
  if mark is not '`' | '~' { return none }
  (marks, rest) = unicode.split_prefix_where(text, c => c == mark)

  // With more backticks after it, it's code inside a sentence.
  if marks.size < 3 or (mark == '`' and rest.has('`')) { return none }
  Fence { marks, column: column_of(text, line) }
}

// As in Markdown, a fence that's indented by four more columns is part of the code.
fn Fence.is_closed_by(self, line: Str) -> Bool {
  trimmed = unicode.trim(line)
  trimmed.starts_with(@marks)
    and trimmed.bytes.all(c => c == @marks[0])
    and column_of(without_indent(line), line) < @column + 4
}

fn without_indent(text: Str) -> Str { unicode.split_prefix_where(text, c => c.is_space()).1 }

// Returns what follows a marker such as "- " or "12. ", if the text starts with one.
fn without_list_marker(text: Str) -> Str? {
  claim never panics
  claim terminates
  claim if result is some(item) { item.size < text.size }

  (digits, rest) = unicode.split_prefix_where(text, c => c is '0'..='9')
  match (digits.size, rest.get(0), rest.get(1)) {
    (0, some('-' | '+' | '*'), some(' ' | '\t')) => without_indent(rest[1..])
    (1..=9, some('.' | ')'), some(' ' | '\t')) => without_indent(rest[1..])
    else => none
  }
}

// Returns the column in which `ending`, the last part of `line`, starts.
fn column_of(ending: Str, line: Str) -> Int {
  claim never panics
  claim terminates

  var column = 0
  for at in 0..line.size - ending.size {
    column += if line[at] == '\t' { 4 - column % 4 } else { 1 }
  }

  column
}
