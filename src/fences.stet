// The lines that open and close a block of code.
import unicode
import ./margins { column_of, without_indent, without_list_marker }

// The three or more backticks or tildes that opened a code block, and the column that they start
// in.
pub data Fence { marks: Str, column: Int }

pub fn opening_fence(line: Str) -> Fence? {
  claim never panics
  claim terminates
  claim result is none or result?.marks.size != 0

  var text = without_indent(line)
  while without_list_marker(text) is some(item) {
    decreases text.size

    text = item
  }

  mark = try text.chars.first()
  if mark is not '`' | '~' { return none }
  (marks, rest) = unicode.split_prefix_where(text, c => c == mark)

  // With more backticks after it, it's code inside a sentence.
  if marks.size < 3 or (mark == '`' and rest.has('`')) { return none }
  Fence { marks, column: column_of(text, line) }
}

// As in Markdown, a fence that's indented by four more columns is part of the code.
pub fn Fence.is_closed_by(self, line: Str) -> Bool {
  trimmed = unicode.trim(line)
  trimmed.starts_with(@marks)
    and trimmed.bytes.all(c => c == @marks[0])
    and column_of(without_indent(line), line) < @column + 4
}
