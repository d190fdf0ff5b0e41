// Splits an article's Markdown into paragraphs.
part specs/splitting

import unicode
import ./fences { Fence, opening_fence }
import ./margins { column_of, without_indent }
import ./paragraphs { Kind, Paragraph }
import ./quotes { ends_in_tag, is_in_tag, unquoted }

const max_indent = 3  // With more spaces before it, a line is no heading or underline.

// Blank lines separate paragraphs, a heading is one by itself, and an underline ends one. A fenced
// code block is one paragraph, whatever it holds.
pub fn split(markdown: Str) -> List<Paragraph> {
  // **Wrapping.** A paragraph's text is just its words, wherever its lines break and however much
  // space is between them. Marks that only carry on a quote are no words.
  claim are_blocks(result, layout(markdown.lines(), markdown.lines().size).finished())

  var found = List<Paragraph>(), words = List<Str>(), open_fence: Fence? = none
  var quote_depth: Size = 0
  lines = markdown.lines()
  for at, line in lines {
    spec so_far = layout(lines, at)

    invariant are_blocks(found, so_far.blocks)
    invariant words.map(word => word.bytes) == so_far.words
    invariant open_fence == so_far.fence and (open_fence is none or open_fence?.marks.size != 0)
    invariant quote_depth == so_far.quote_depth

    trimmed = unicode.trim(line)
    depth_above = replace(edit quote_depth, 0)  // Only a plain line of prose leaves a quote open.
    if open_fence is some(fence) {
      if fence.is_closed_by(line) {
        found.push(code_block(words))
        words.clear()
        open_fence = none
      } else {
        words.extend(unicode.words(trimmed))
      }
    } else {
      open_fence = opening_fence(line)
      if open_fence is not none or trimmed.is_empty() {
        end_prose(edit found, edit words)
      } else if is_heading(line) {
        end_prose(edit found, edit words)
        words.extend(unicode.words(trimmed))
        end_prose(edit found, edit words)
      } else if is_underline(line) {
        words.extend(unicode.words(trimmed))
        end_prose(edit found, edit words)
      } else {
        own = unquoted(line, depth_above)
        closes_tag = own.depth > depth_above and ends_in_tag(words)
        quote_depth = if closes_tag { depth_above } else { own.depth }
        words.extend(unicode.words(unicode.trim(own.text)))
      }
    }
  }

  if open_fence is not none {
    found.push(code_block(words))
  } else {
    end_prose(edit found, edit words)
  }

  found
}

fn code_block(words: [Str]) -> Paragraph { Paragraph { kind: :code, text: words.join(" ") } }

// Makes a paragraph of the words so far, if there are any.
fn end_prose(edit found: List<Paragraph>, edit words: List<Str>) {
  if not words.is_empty() {
    found.push(Paragraph { kind: :prose, text: words.join(" ") })
  }

  words.clear()
}

// A heading is a line such as "## Closures".
fn is_heading(line: [u8]) -> Bool {
  claim result == has_heading_marks(line)

  start = line.skip(0, " ")
  end = line.skip(start, "#")
  start <= max_indent and 1 <= end - start <= 6 and line.get(end) is none | some(' ' | '\t')
}

// An underline is a line such as "=====" or "---".
fn is_underline(line: [u8]) -> Bool {
  claim result == has_underline_marks(line)

  start = line.skip(0, " ")
  end = line.trim_end().size
  start <= max_indent
    and end - start >= 3
    and (line.skip(start, "=") == end or line.skip(start, "-") == end)
}
