// The terms that quotes' claims use.
part of quotes

// Whether a line's first `end` bytes are space and the marks that carry on `depth` quotes, and no
// more of those follow.
spec fn has_quote_marks(line: [u8], end: Int, depth: Int) -> Bool {
  if not (0 <= end <= line.size) { return false }
  marks = line[..end].count(c => c == '>')
  (every i in 0..end { line[i] is ' ' | '\t' | '>' })
    and line.get(end) is not some(' ' | '\t')
    and if line.get(end) == '>' { marks == depth } else { marks <= depth }
}

pub spec fn is_in_tag(words: [[u8]], count: Int) -> Bool {
  word = words.get(count - 1) else return false
  if word.size > Size.max_items() { return false }  // No word is so long.
  pictures.leaves_tag_open(word) else is_in_tag(words, count - 1)
}
