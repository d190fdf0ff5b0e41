// Finds the old paragraph that a new one is a rewrite of, by the words that they share.
import unicode
import ./paragraphs { Kind, Paragraph }
import ./pictures

// Any two English paragraphs share these, so they're no sign of a rewrite.
const common_words: Set<Text> = Set.of(
  """
    a about all an and are as at be been but by can do does for from has have how i if in into is
    it its more my no not of on one or our s so t than that the their then there these they this
    to was we were what when which will with would you your
    """.words()
    .map(word => copy word)
)

// The paragraphs that a revision dropped, indexed by their words.
pub type Originals { kinds: List<Kind>, sizes: List<Size>, by_word: Map<Text, List<Size>> }

pub fn Originals.new(dropped: [Paragraph]) -> Originals {
  var originals = Originals { kinds: [], sizes: [], by_word: Map() }
  for index, paragraph in dropped {
    words = key_words(paragraph)
    originals.kinds.push(paragraph.kind)
    originals.sizes.push(words.size)
    for word in words { originals.by_word.get_or_insert(word, []).push(index) }
  }

  originals
}

// Returns the index of the most similar original of the same kind, if at least a third of the two
// paragraphs' words are shared. The first wins a tie. Several paragraphs may have the same
// original, as when one was split.
pub fn Originals.closest_to(self, paragraph: Paragraph) -> Size? {
  words = key_words(paragraph)
  var shared = List.filled(@sizes.size, 0)
  for word in words {
    for index in @by_word.get(word) else continue { shared[index] += 1 }
  }

  var best: Size? = none, best_similarity = 0.0
  for index, count in shared {
    total = words.size + @sizes[index]
    if count == 0 or 3 * 2 * count < total or @kinds[index] != paragraph.kind { continue }
    similarity = F64(2 * count) / F64(total)
    if similarity > best_similarity {
      best = index
      best_similarity = similarity
    }
  }

  best
}

// A link's or a picture's target is one word, since unrelated ones share a site or a folder.
fn key_words(paragraph: Paragraph) -> Set<Text> {
  var words = Set<Text>(), start: Size = 0
  if paragraph.kind is :prose {
    for span in pictures.targets(paragraph.text) {
      add_key_words(edit words, paragraph.text[start..span.start])
      target = unicode.lower(paragraph.text[span.start..span.end]).replace(" ", "")
      if not target.is_empty() { words.add(target) }
      start = span.end
    }
  }

  add_key_words(edit words, paragraph.text[start..])
  words
}

fn add_key_words(edit words: Set<Text>, text: Str) {
  lower = unicode.lower(text)
  for word in unicode.split_where(lower, c => not unicode.is_letter(c) and not c.is_digit()) {
    if not word.is_empty() and not common_words.has(word) { words.add(word) }
  }
}
