// The names and numbers that both protocols use. Each is checked once, where it's read.

pub const max_paragraphs = 1_000
pub const max_revisions = 1_000

// An article's name, which can be the path of its page.
pub type Slug = Text where is_name(it)

// A page makes this up at random each time it's loaded, so it says nothing about the reader.
pub type VisitId = Text where is_name(it) and it.size <= 64

pub type RevisionNumber = Int where 1 <= it <= max_revisions

// The revisions from `first` to `last`, which are on one side of a comparison.
pub data Side { first: RevisionNumber, last: RevisionNumber }

// A paragraph's place in its revision, counted from 0. Both protocols count from 1.
pub type Position = Int where 0 <= it < max_paragraphs

pub fn parse_revision(word: Str) -> RevisionNumber? { RevisionNumber.of(try word.parse_digits(10)) }

pub fn parse_position(word: Str) -> Position? { Position.of((try word.parse_digits(10)) - 1) }

// "3" is one revision, and "2-4" is a range.
pub fn parse_side(word: Str) -> Side? {
  (first, last) = word.cut('-')
  Side { first: try parse_revision(first), last: try parse_revision(last else first) }
}

fn is_name(text: Str) -> Bool {
  1 <= text.size <= 200 and text.bytes.all(c => c is '!'..='~')
}
