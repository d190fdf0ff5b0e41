// The names and numbers that both protocols use. Each is checked once, where it's read.

pub const max_paragraphs = 1_000
pub const max_revisions = 1_000

// An article's name, which can be the path of its page.
pub type Slug = Text where is_name(it)

pub type RevisionNumber = Int where 1 <= it <= max_revisions

fn is_name(text: Str) -> Bool {
  1 <= text.size <= 200 and text.bytes.all(c => c is '!'..='~')
}
