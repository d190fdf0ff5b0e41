// The terms that pictures' claims use. They cover the plain ways of writing a picture, among words
// that have no links, tags, escapes or code. The rest is only tested.
part of pictures

spec fn is_at(text: [u8], at: Int, byte: u8) -> Bool { 0 <= at < text.size and text[at] == byte }

spec fn is_plain_text(text: [u8], start: Int, end: Int) -> Bool {
  0 <= start <= end <= text.size
    and every i in start..end { text[i] is not '\\' | '`' | '[' | ']' | '<' }
}

spec fn is_plain_target(text: [u8], start: Int, end: Int) -> Bool {
  is_at(text, start, '(')
    and is_at(text, end - 1, ')')
    and start < end - 1
    and every i in start + 1..end - 1 { text[i] is not '\\' | '(' | ')' | ']' | '"' | '\'' }
}

// `![text](target)`, whose `]` is at `close`.
spec fn is_plain_markdown(text: [u8], span: Span, close: Int) -> Bool {
  is_at(text, span.start, '!')
    and is_at(text, span.start + 1, '[')
    and is_plain_text(text, span.start + 2, close)
    and is_at(text, close, ']')
    and is_plain_target(text, close + 1, span.end)
}

// `<img …>`, whose values may be in double quotes.
spec fn is_plain_tag(text: [u8], span: Span) -> Bool {
  span.start + 5 < span.end <= text.size
    and text[span.start..span.start + 4] == "<img".bytes
    and text[span.start + 4] == ' '
    and text[span.end - 1] == '>'
    and (every i in span.start + 1..span.end - 1 { text[i] is not '<' | '>' | '\'' })
    and has_paired_quotes(text, span.start + 4, span.end)
}

spec fn has_paired_quotes(text: [u8], start: Int, end: Int) -> Bool {
  decreases end - start

  if not (0 <= start < end <= text.size) { return true }
  if text[start] != '"' { return has_paired_quotes(text, start + 1, end) }
  text[start + 1..].find('"') is some(length)
    and start + length + 2 < end
    and has_paired_quotes(text, start + length + 2, end)
}

spec fn is_plain_picture(text: [u8], span: Span) -> Bool {
  is_plain_tag(text, span)
    or any close in span.start..span.end { is_plain_markdown(text, span, close) }
}

// The words before picture `i` start and end here. With no such picture, they're the last words.
pub spec fn gap_start(spans: [Span], i: Int) -> Int { spans.get(i - 1)?.end else 0 }

pub spec fn gap_end(text: [u8], spans: [Span], i: Int) -> Int { spans.get(i)?.start else text.size }

// Whether a text is plain pictures at `spans`, with any plain words or none around each.
pub spec fn is_plain_layout(text: [u8], spans: [Span]) -> Bool {
  (every span in spans { is_plain_picture(text, span) }) and every i in 0..=spans.size {
    is_plain_text(text, gap_start(spans, i), gap_end(text, spans, i))
  }
}

pub spec fn Piece.bytes(self) -> [u8] {
  match self {
    :words(part) | :picture(part) => part.bytes
  }
}

spec fn is_part(text: [u8], start: Int, end: Int, part: [u8]) -> Bool {
  0 <= start <= end <= text.size and part == text[start..end]
}

spec fn is_cut_before(text: [u8], spans: [Span], pieces: [Piece], i: Int) -> Bool {
  spans.get(i) is some(span)
    and pieces.get(2 * i) is some(:words(words))
    and is_part(text, gap_start(spans, i), span.start, words)
    and pieces.get(2 * i + 1) is some(:picture(picture))
    and is_part(text, span.start, span.end, picture)
}

pub spec fn is_cut_at(text: [u8], spans: [Span], pieces: [Piece]) -> Bool {
  pieces.size == 2 * spans.size + 1
    and (every i in 0..spans.size { is_cut_before(text, spans, pieces, i) })
    and pieces[2 * spans.size] is :words(words)
    and is_part(text, gap_start(spans, spans.size), text.size, words)
}

// The scan has found the first of `spans`, and `at` is in the words that follow them, or in the
// text of the next picture.
spec fn Scan.is_on_course(self, spans: [Span], at: Int) -> Bool {
  count = @pictures.size
  @pictures.is_prefix_of(spans)
    and (every earlier in @pictures { earlier.start <= gap_start(spans, count) })
    and if @brackets.is_empty() {
      gap_start(spans, count) <= at <= gap_end(@text, spans, count)
    } else {
      spans.get(count) is some(span)
        and @brackets.size == 1
        and @brackets[0].start == span.start
        and any close in at..span.end {
          span.start + 2 <= at and is_plain_markdown(@text, span, close)
        }
    }
}

// The claims about a plain layout aren't empty.
pub proof fn a_text_has_a_plain_layout() {
  spec text = `Hi! ![a](b)<img c="d">.`.bytes
  claim is_plain_layout(text, [Span { start: 4, end: 11 }, Span { start: 11, end: 22 }])
}
