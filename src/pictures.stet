// Finds the pictures in a paragraph of Markdown, and the targets of its links and pictures.
// README.md lists the ways of writing a picture.
//
// A paragraph may have a megabyte of marks that are never closed, so every search for a closing
// mark gives up where the next such search would begin.

part specs/pictures

pub type Piece = words(Str) | picture(Str)

pub data Span { start: Size, end: Size }

// The HTML tags that a picture may have. `Scan.read_tag` says what each does.
table Tag  | opening: Str {
  image    | "<img"
  link     | "<a"
  link_end | "</a"
}

data Found { pictures: List<Span>, targets: List<Span> }

// What's known partway through a paragraph.
type Scan {
  text: [u8],
  last_runs: Map<Size, Size>,  // where the last run of backticks of each length starts
  pictures: List<Span> = [],
  targets: List<Span> = [],   // what's in the parentheses of each `](…)`
  brackets: List<Span> = [],  // each `[` or `![` that's still open
  anchor: Span? = none,       // the latest `<a …>`
}

const marks = ascii_set("\\`![]<")
const brackets = ascii_set("[]")
const after_tag_name = ascii_set(" />")

// Cuts `text`, whose only whitespace is spaces, into its pictures and the words around them. A
// picture includes a link that wraps only it.
pub fn separate(text: Str) -> List<Piece> {
  claim every spans: List<Span> {
    if is_plain_layout(text, spans) { is_cut_at(text, spans, result) }
  }

  // Nothing is lost or counted twice, whatever the text.
  claim result.flat_map(piece => piece.bytes()) == text.bytes

  var pieces = List<Piece>(), start: Size = 0
  found = find(text).pictures
  for i, picture in found {
    invariant start == gap_start(found, i) and start <= text.size and pieces.size == 2 * i
    invariant every k in 0..i { is_cut_before(text, found, pieces, k) }

    pieces.push(:words(text[start..picture.start]))
    pieces.push(:picture(text[picture.start..picture.end]))
    start = picture.end
  }

  pieces.push(:words(text[start..]))
  pieces
}

// Returns where the target of each link or picture is, in order. No two overlap.
pub fn targets(text: Str) -> List<Span> { find(text).targets }

// Returns whether a word stops inside one of a picture's tags. It's none if the word neither opens
// such a tag nor closes any.
pub fn leaves_tag_open(word: [u8]) -> Bool? {
  claim never panics
  claim terminates

  if word.find_last('<') is some(start)
      and Tag.all.any(tag => word[start..].equals_no_case_ascii(tag.opening)) {
    return true
  }

  if word.has('>') { false } else { none }
}

fn find(text: [u8]) -> Found {
  claim every spans: List<Span> {
    if is_plain_layout(text, spans) { result.pictures == spans }
  }

  var scan = Scan { text, last_runs: last_backtick_runs(text) }, at: Size = 0
  while text[at..].find_in(marks) is some(offset) {
    invariant every spans: List<Span> {
      if is_plain_layout(text, spans) { scan.is_on_course(spans, at) }
    }

    at = scan.read_mark(at + offset)
  }

  Found { pictures: take scan.pictures, targets: take scan.targets }
}

// Returns where to read on from, as the other `read_` methods do.
fn Scan.read_mark(edit self, at: Size) -> Size {
  claim @text == old @text
  claim if is_at(@text, at, '!') and not is_at(@text, at + 1, '[') {
    result == at + 1 and identical(self, old self)
  }

  claim if is_at(@text, at, '!') and is_at(@text, at + 1, '[') {
    result == at + 2
      and @pictures == old @pictures
      and @brackets == old @brackets + [Span { start: at, end: at + 2 }]
  }

  claim every span: Span {
    if (every earlier in old @pictures { earlier.start <= span.start })
        and ((span.start == at and is_plain_tag(@text, span) and (old @brackets).is_empty())
          or (is_plain_markdown(@text, span, at)
            and (old @brackets).size == 1
            and (old @brackets)[0].start == span.start)) {
      result == span.end and @pictures == old @pictures + [span] and @brackets.is_empty()
    }
  }

  match @text[at..] {
    ['\\', _, ..] => at + 2
    ['`', ..] => @read_backticks(at)
    ['!', '[', ..] => @read_opening_bracket(Span { start: at, end: at + 2 })
    ['[', ..] => @read_opening_bracket(Span { start: at, end: at + 1 })
    [']', ..] => @read_closing_bracket(at)
    ['<', ..] => @read_tag(at)
    else => at + 1
  }
}

// Code lasts until the next run of just as many backticks. With no such run, there's no code.
fn Scan.read_backticks(self, at: Size) -> Size {
  var run = next_backtick_run(@text, at)
  length = run.size()
  if @last_runs.get(length) is some(last) and last > at {
    run = next_backtick_run(@text, run.end)
    while run.size() != length { run = next_backtick_run(@text, run.end) }
  }

  run.end
}

fn Scan.read_opening_bracket(edit self, opening: Span) -> Size {
  @brackets.push(opening)
  opening.end
}

fn Scan.read_closing_bracket(edit self, at: Size) -> Size {
  opening = @brackets.pop() else return at + 1
  after_target = target_end(@text, at + 1)

  // The scan goes on through a link's target, whose title may hold what looks like another.
  if after_target is some(after) and at >= (@targets.last()?.end else 0) {
    @targets.push(Span { start: at + 2, end: after - 1 })
  }

  end = if @text[opening.start] == '!' {
    after_target
  } else if @has_only_a_picture(opening.end, at) {
    after_target else label_end(@text, at + 1)
  } else {
    none
  }

  @add_picture(opening.start, end else return at + 1)
}

fn Scan.read_tag(edit self, at: Size) -> Size {
  if tag_end(@text, at, Tag.image.opening) is some(end) { return @add_picture(at, end) }
  if tag_end(@text, at, Tag.link.opening) is some(end) {
    @anchor = Span { start: at, end }
    return end
  }

  if tag_end(@text, at, Tag.link_end.opening) is some(end)
      and @anchor is some(anchor)
      and @has_only_a_picture(anchor.end, at) {
    return @add_picture(anchor.start, end)
  }

  at + 1
}

fn Scan.has_only_a_picture(self, start: Size, end: Size) -> Bool {
  @pictures.last() is some(picture)
    and @text.skip(start, " ") == picture.start
    and @text.skip(picture.end, " ") == end
}

// The new picture takes the place of any that were found inside it. Returns its end.
fn Scan.add_picture(edit self, start: Size, end: Size) -> Size {
  claim result == end and @text == old @text and @brackets == old @brackets
  claim if every earlier in old @pictures { earlier.start <= start } {
    @pictures == old @pictures + [Span { start, end }]
  }

  while @pictures.last() is some(inner) and inner.start > start { _ = @pictures.pop() }
  @pictures.push(Span { start, end })
  end
}

fn Span.size(self) -> Size { @end - @start }

// The run is empty if there are no more backticks.
fn next_backtick_run(text: [u8], from: Size) -> Span {
  start = from + text[from..].find_or_end('`')
  Span { start, end: text.skip(start, "`") }
}

fn last_backtick_runs(text: [u8]) -> Map<Size, Size> {
  var starts = Map<Size, Size>(), run = next_backtick_run(text, 0)
  while run.size() > 0 {
    starts[run.size()] = run.start
    run = next_backtick_run(text, run.end)
  }

  starts
}

// Returns the end of a `(target)` at `start`. It may hold pairs of parentheses, and a title.
fn target_end(text: [u8], start: Size) -> Size? {
  claim every end: Size {
    if is_plain_target(text, start, end) { result == end }
  }

  if text.get(start) != '(' { return none }
  var at: Size = start + 1, depth = 1
  while depth > 0 {
    invariant every end: Size {
      if is_plain_target(text, start, end) {
        (depth == 1 and start < at < end) or (depth == 0 and at == end)
      }
    }

    match try text.slice(at, text.size) {
      [] | [']', '(', ..] => return none
      ['\\', ..] => at += 1
      ['(', ..] => depth += 1
      [')', ..] => depth -= 1
      [' ', '"' | '\'', ..] => if title_end(text, at + 1) is some(end) { return end }
      else => {}
    }

    at += 1
  }

  at
}

// Returns the end of a target, if the quote at `start` opens a title that's the last thing in it.
fn title_end(text: [u8], start: Size) -> Size? {
  var at: Size = start + 1
  while (try text.get(at)) != text[start] {
    at += if text[at] == '\\' { 2 } else { 1 }
  }

  closing = text.skip(at + 1, " ")
  if text.get(closing) == ')' { closing + 1 } else { none }
}

// Returns the end of a link's `[label]` at `start`.
fn label_end(text: [u8], start: Size) -> Size? {
  if text.get(start) != '[' { return none }
  closing = start + 1 + try text[start + 1..].find_in(brackets)
  if text[closing] == ']' { closing + 1 } else { none }
}

// Returns the end of an HTML tag at `start`, if it begins with `opening`, such as "<img".
fn tag_end(text: [u8], start: Size, opening: Str) -> Size? {
  claim every span: Span {
    if opening == "<img" and span.start == start and is_plain_tag(text, span) { result == span.end }
  }

  var at: Size = start + opening.size
  if not after_tag_name.has(try text.get(at)) { return none }
  if not text[start..at].equals_no_case_ascii(opening) { return none }
  loop {
    invariant every span: Span {
      if opening == "<img" and span.start == start and is_plain_tag(text, span) {
        start < at < span.end and has_paired_quotes(text, at, span.end)
      }
    }

    mark = try text.get(at)
    at += 1
    match mark {
      '>' => return at
      '<' => return none
      '"' | '\'' => at += (try text[at..].find(mark)) + 1
      else => {}
    }
  }
}
