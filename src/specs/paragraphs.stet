// The terms that paragraphs' claims use, and the claims that compare two paragraphs.
part of paragraphs

spec fn word_count(text: [u8]) -> Int { text.word_list().size }

spec fn words_in(piece: Piece) -> Int {
  if piece is :words(words) { word_count(words) } else { 0 }
}

// The number of words in the first `count` gaps that pictures leave in a text.
spec fn words_around(text: [u8], spans: [Span], count: Int) -> Int {
  if count <= 0 { return 0 }
  start = gap_start(spans, count - 1)
  end = gap_end(text, spans, count - 1)
  words_around(text, spans, count - 1)
    + if 0 <= start <= end <= text.size { word_count(text[start..end]) } else { 0 }
}

spec fn prose_ms(piece: Piece) -> Int {
  if piece is :picture(_) { 10_000 } else { 250 * words_in(piece) }
}

proof fn time_adds_up(pieces: [Piece]) {
  claim pieces.sum(piece => prose_ms(piece))
    == 10_000 * pieces.count(piece => piece is :picture(_))
      + 250 * pieces.sum(piece => words_in(piece))
}

proof fn time_of_cut(text: [u8], spans: [Span], pieces: [Piece], count: Size) {
  require pictures.is_cut_at(text, spans, pieces), count <= spans.size

  claim pieces[..2 * count + 1].sum(piece => prose_ms(piece))
    == 10_000 * count + 250 * words_around(text, spans, count + 1)

  if count > 0 { time_of_cut(text, spans, pieces, count - 1) }
}
