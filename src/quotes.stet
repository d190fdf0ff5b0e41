// Tells the `>` marks that open a quote, which are words, from those that only carry one on.
part specs/quotes

import ./margins { without_list_marker }
import ./pictures

const blanks = ascii_set(" \t")

// A line without the marks that only carry on a quote, and how many quotes are open after it.
pub data Unquoted { text: Str, depth: Size }

// Reads a line of prose. `depth` is how many quotes were open above it, and `words_above` has its
// paragraph's words so far.
pub fn read_line(line: Str, depth: Size, words_above: [Str]) -> Unquoted {
  own = unquoted(line, depth)

  // The `>` that ends a picture's tag opens no quote, even if it's wrapped onto the start of a
  // line.
  if own.depth > depth and ends_in_tag(words_above) { Unquoted { ..own, depth } } else { own }
}

// The same, going by the line alone.
pub fn unquoted(line: Str, depth: Size) -> Unquoted {
  claim never panics
  claim terminates

  // **Quotes.** A line that repeats all of the marks, some or none is left with just what follows
  // them. Outside a quote, it loses only its indent.
  claim every end in 0..=line.size {
    if has_quote_marks(line, end, depth) { result.text.bytes == line.bytes[end..] }
  }

  var start = line.bytes.skip(0, blanks), marks: Size = 0
  while marks < depth and line.get(start) == '>' {
    decreases line.size - start
    invariant marks <= start <= line.size and marks <= depth
    invariant line.get(start) is not some(' ' | '\t')
    invariant every i in 0..start { line[i] is ' ' | '\t' | '>' }
    invariant marks == line.bytes[..start].count(c => c == '>')

    start = line.bytes.skip(start + 1, blanks)
    marks += 1
  }

  // A quote's blank line parts two of its paragraphs, so the next line opens it again.
  text = line[start..]
  if text.is_empty() { return Unquoted { text, depth: 0 } }

  var rest = text
  while (rest.strip_prefix(">") else without_list_marker(rest)) is some(inner) {
    decreases rest.size

    if rest.starts_with(">") { marks += 1 }
    rest = inner.trim_start()
  }

  // As in Markdown, a line may leave out marks, unless it opens a quote or a list's item.
  Unquoted { text, depth: if rest.size < text.size { marks } else { depth } }
}

// Returns whether the words stop inside one of a picture's tags.
fn ends_in_tag(words: [Str]) -> Bool {
  claim result == is_in_tag(words.map(word => word.bytes), words.size)

  for word in reverse words {
    if pictures.leaves_tag_open(word) is some(is_open) { return is_open }
  }

  false
}
