// The terms that paragraphs' claims use, and the claims that compare two paragraphs.
part of paragraphs

// ## Usual time

spec fn word_count(text: [u8]) -> Int { text.word_list().size }

spec fn words_in(piece: Piece) -> Int {
  if piece is :words(words) { word_count(words) } else { 0 }
}

// The number of words in the first `count` gaps that pictures leave in a text.
spec fn words_around(text: [u8], spans: [Span], count: Int) -> Int {
  if count <= 0 { return 0 }
  start = gap_start(spans, count - 1)
  end = gap_end(text, spans, count - 1)
  words_around(text, spans, count - 1)
    + if 0 <= start <= end <= text.size { word_count(text[start..end]) } else { 0 }
}

spec fn prose_ms(piece: Piece) -> Int {
  if piece is :picture(_) { 10_000 } else { 250 * words_in(piece) }
}

proof fn time_adds_up(pieces: [Piece]) {
  claim pieces.sum(piece => prose_ms(piece))
    == 10_000 * pieces.count(piece => piece is :picture(_))
      + 250 * pieces.sum(piece => words_in(piece))
}

proof fn time_of_cut(text: [u8], spans: [Span], pieces: [Piece], count: Size) {
  require pictures.is_cut_at(text, spans, pieces), count <= spans.size

  claim pieces[..2 * count + 1].sum(piece => prose_ms(piece))
    == 10_000 * count + 250 * words_around(text, spans, count + 1)

  if count > 0 { time_of_cut(text, spans, pieces, count - 1) }
}

// ## Space at pictures

// A piece, without the spaces around its words or anywhere in its picture.
spec fn unspaced(piece: Piece) -> List<u8> {
  match piece {
    :words(words) => words.bytes.trim()
    :picture(picture) => picture.bytes.replace(" ", "")
  }
}

spec fn are_spaced_alike(a: [Piece], b: [Piece]) -> Bool {
  a.size == b.size and every i in 0..a.size {
    (a[i] is :picture(_)) == (b[i] is :picture(_)) and unspaced(a[i]) == unspaced(b[i])
  }
}

// **Spacing.** Space in or beside a picture changes neither a paragraph's fingerprint nor its usual
// time, so long as the same pictures are found.
pub proof fn space_at_pictures_is_ignored(a: Paragraph, b: Paragraph) {
  require a.kind is :prose,
    b.kind is :prose,
    a.text.size <= max_article_size,
    b.text.size <= max_article_size

  claim if a.pieces() returns first
      and b.pieces() returns second
      and are_spaced_alike(first, second) {
    if a.fingerprint() returns one and b.fingerprint() returns other { one == other }
  }

  claim if a.pieces() returns first
      and b.pieces() returns second
      and are_spaced_alike(first, second) {
    if a.usual_ms() returns one and b.usual_ms() returns other { one == other }
  }

  if a.pieces() returns first and b.pieces() returns second and are_spaced_alike(first, second) {
    prove first.map(piece => unspaced(piece)) == second.map(piece => unspaced(piece))
    same_totals(first, second, first.size)
  }
}

proof fn same_totals(a: [Piece], b: [Piece], count: Size) {
  require are_spaced_alike(a, b), count <= a.size

  claim a[..count].count(piece => piece is :picture(_))
    == b[..count].count(piece => piece is :picture(_))
  claim a[..count].sum(piece => words_in(piece)) == b[..count].sum(piece => words_in(piece))

  if count > 0 {
    same_totals(a, b, count - 1)
    trimming_keeps_words(a[count - 1].bytes())  // The two are the same once they're trimmed,
    trimming_keeps_words(b[count - 1].bytes())  // so they had as many words before.
  }
}

proof fn trimming_keeps_words(text: [u8]) {
  claim word_count(text.trim()) == word_count(text)

  spec start = spaces_from(text, 0)
  spec end = spaces_back(text, start, text.size)

  trailing_spaces_add_no_words(text[start..], end - start)
}

spec fn is_blank(byte: u8) -> Bool { byte is ' ' | '\t' | '\n' | '\r' | 12 }

proof fn trailing_spaces_add_no_words(text: [u8], end: Size) {
  require end <= text.size, every i in end..text.size { is_blank(text[i]) }
  decreases text.size

  claim word_count(text[..end]) == word_count(text)

  spec start = text.word_start(0)
  if start < text.size {
    spec stop = text.word_end(start + 1)
    trailing_spaces_add_no_words(text[stop..], end - stop)
  }
}
