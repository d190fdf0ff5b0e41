// What may come before a line's own text: its indent, and a list's markers.
import unicode

pub fn without_indent(text: Str) -> Str { unicode.split_prefix_where(text, c => c.is_space()).1 }

// Returns what follows a marker such as "- " or "12. ", if the text starts with one.
pub fn without_list_marker(text: Str) -> Str? {
  claim never panics
  claim terminates
  claim if result is some(item) { item.size < text.size }

  (digits, rest) = unicode.split_prefix_where(text, c => c is '0'..='9')
  match (digits.size, rest.get(0), rest.get(1)) {
    (0, some('-' | '+' | '*'), some(' ' | '\t')) => without_indent(rest[1..])
    (1..=9, some('.' | ')'), some(' ' | '\t')) => without_indent(rest[1..])
    else => none
  }
}

// Returns the column in which `ending`, the last part of `line`, starts.
pub fn column_of(ending: Str, line: Str) -> Int {
  claim never panics
  claim terminates

  var column = 0
  for at in 0..line.size - ending.size {
    column += if line[at] == '\t' { 4 - column % 4 } else { 1 }
  }

  column
}
