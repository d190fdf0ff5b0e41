// A paragraph, with the fingerprint that its figures are kept under and the time that it usually
// takes to read.
part specs/paragraphs

import bytes { Bytes }
import sha256
import ./pictures { gap_end, gap_start, Piece, Span }

pub const max_article_size = 1 << 20

pub type Kind = prose | code

// saved/ records a case that's no longer read, so it has to be named here.
pub Kind is Bytes { removed = ["picture"] }

// `text` has one space between words, and a quote's marks only where it opens. So wrapping or
// indenting it again doesn't change it.
pub data Paragraph { kind: Kind, text: Text }

// Paragraphs have the same fingerprint if they have the same kind, words and pictures.
pub type Fingerprint = [u8; 32]

pub type UsualMs = Int where min_usual_ms <= it <= picture_ms * max_article_size

const prose_ms_per_word = 250  // 240 words a minute
const code_ms_per_word = 500
const picture_ms = 10_000
const min_usual_ms = 1_000  // Even a heading of one word takes a glance.

pub fn Paragraph.fingerprint(self) -> Fingerprint {
  claim result == sha256.sha256(
    @kind.name.bytes + " ".bytes + @pieces().map(piece => unspaced(piece)).join("\n")
  )

  // No piece has a line break, so a picture can't be mistaken for words.
  lines = @pieces().map(piece => match piece {
    :words(words) => copy words.trim()
    :picture(picture) => picture.replace(" ", "")
  })

  sha256.sha256("{@kind.name} {lines.join("\n")}")
}

pub fn Paragraph.usual_ms(self) -> UsualMs {
  require @text.size <= max_article_size

  // **Pictures.** Each one that's found gets ten seconds, and each other word a quarter of a
  // second.
  claim if @kind is :code {
    result == max(500 * word_count(@text), 1_000)
  } else {
    result == max(
      10_000 * @pieces().count(piece => piece is :picture(_))
        + 250 * @pieces().sum(piece => words_in(piece)),
      1_000,
    )
  }

  // Plain pictures are all found, in whatever order they and the words stand.
  claim every spans: List<Span> {
    if @kind is :prose and pictures.is_plain_layout(@text, spans) {
      result == max(10_000 * spans.size + 250 * words_around(@text, spans, spans.size + 1), 1_000)
    }
  }

  ms_per_word = if @kind is :code { code_ms_per_word } else { prose_ms_per_word }
  pieces = @pieces()
  ms = pieces.sum(piece => match piece {
    :words(words) => words.words().count() * ms_per_word
    :picture(_) => picture_ms
  })

  proof time_adds_up(pieces)
  prove if @kind is :prose { ms == pieces.sum(piece => prose_ms(piece)) }
  prove every spans: List<Span> {
    if @kind is :prose and pictures.is_plain_layout(@text, spans) {
      ms == 10_000 * spans.size + 250 * words_around(@text, spans, spans.size + 1)
    }
  } by {
    time_of_cut(@text, spans, pieces, spans.size)
  }

  max(ms, min_usual_ms)
}

fn Paragraph.pieces(self) -> List<Piece> {
  match @kind {
    :prose => pictures.separate(@text)
    :code => [:words(@text)]
  }
}
