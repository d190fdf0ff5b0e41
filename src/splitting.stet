// Splits an article's Markdown into paragraphs.
part specs/splitting

import unicode
import ./fences { Fence, opening_fence }
import ./margins { column_of, without_indent }
import ./paragraphs { Kind, Paragraph }
import ./quotes { is_in_tag, unquoted }

const max_indent = 3  // With more spaces before it, a line is no heading or underline.

// The paragraph that's being read. Prose may be inside some quotes, and may have no words yet.
type Open = prose(quote_depth: Size) | code(Fence)

// What's known partway through an article.
type Splitter {
  found: List<Paragraph> = [],
  open: Open = :prose(0),
  words: List<Str> = [],  // those of the open paragraph
}

// Blank lines separate paragraphs, a heading is one by itself, and an underline ends one. A fenced
// code block is one paragraph, whatever it holds.
pub fn split(markdown: Str) -> List<Paragraph> {
  // **Wrapping.** A paragraph's text is just its words, wherever its lines break and however much
  // space is between them. Marks that only carry on a quote are no words.
  claim are_blocks(result, layout(markdown.lines(), markdown.lines().size).finished())

  var splitter = Splitter {}
  lines = markdown.lines()
  for at, line in lines {
    invariant splitter.agrees_with(layout(lines, at))

    splitter.read_line(line)
  }

  splitter.end_paragraph()
  splitter.found
}

fn Splitter.read_line(edit self, line: Str) {
  from line
  claim every model: Layout {
    if (old self).agrees_with(model) { @agrees_with(model.with_line(line)) }
  }

  match @open {
    :code(fence) => if fence.is_closed_by(line) {
      @end_paragraph()
    } else {
      @add_words(unicode.trim(line))
    }
    :prose(quote_depth) => @read_prose(line, quote_depth)
  }
}

inline fn Splitter.read_prose(edit self, line: Str, quote_depth: Size) {
  from line

  trimmed = unicode.trim(line)
  if opening_fence(line) is some(fence) {
    @end_paragraph()
    @open = :code(fence)
  } else if trimmed.is_empty() {
    @end_paragraph()
  } else if is_heading(line) {
    @end_paragraph()
    @add_words(trimmed)
    @end_paragraph()
  } else if is_underline(line) {
    @add_words(trimmed)
    @end_paragraph()
  } else {
    own = quotes.read_line(line, quote_depth, words_above: @words)
    @open = :prose(own.depth)
    @add_words(unicode.trim(own.text))
  }
}

fn Splitter.add_words(edit self, text: Str) {
  from text

  @words.extend(unicode.words(text))
}

// A code block is a paragraph even if it has no words. Any quote ends with its paragraph.
fn Splitter.end_paragraph(edit self) {
  claim every model: Layout {
    if (old self).agrees_with(model) { @agrees_with(Layout { blocks: model.finished() }) }
  }

  kind: Kind = if @open is :code(_) { :code } else { :prose }
  if kind is :code or not @words.is_empty() {
    @found.push(Paragraph { kind, text: @words.join(" ") })
  }

  @words.clear()
  @open = :prose(0)
}

// A heading is a line such as "## Closures".
fn is_heading(line: [u8]) -> Bool {
  claim result == has_heading_marks(line)

  start = line.skip(0, " ")
  end = line.skip(start, "#")
  start <= max_indent and 1 <= end - start <= 6 and line.get(end) is none | some(' ' | '\t')
}

// An underline is a line such as "=====" or "---".
fn is_underline(line: [u8]) -> Bool {
  claim result == has_underline_marks(line)

  start = line.skip(0, " ")
  end = line.trim_end().size
  start <= max_indent
    and end - start >= 3
    and (line.skip(start, "=") == end or line.skip(start, "-") == end)
}
