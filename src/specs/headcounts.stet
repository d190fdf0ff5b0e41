// The terms that the claims about each revision's headcounts use.
part of evidence

type Headcounts = store.Table<(Slug, RevisionNumber), List<Headcount>>

spec fn figure_at(counts: [Headcount], position: Int, figure: HeadFigure) -> Int {
  counts.get(position)?.figure(figure) else 0
}

spec fn heads_at(
  saved: Headcounts,
  slug: Slug,
  number: RevisionNumber,
  position: Int,
  figure: HeadFigure,
) -> Int {
  counts = saved.row((slug, number)) else return 0
  figure_at(counts, position, figure)
}

// A figure for the copies of a wording that are among the top `count` paragraphs of a revision.
spec fn heads_among(
  saved: Headcounts,
  slug: Slug,
  number: RevisionNumber,
  revision: Revision,
  fingerprint: Fingerprint,
  figure: HeadFigure,
  count: Int,
) -> Int {
  claim saved.row((slug, number)) is not none or result == 0

  slot = revision.slots.get(count - 1) else return 0
  heads_among(saved, slug, number, revision, fingerprint, figure, count - 1)
    + if slot.fingerprint == fingerprint {
      heads_at(saved, slug, number, count - 1, figure)
    } else {
      0
    }
}

// What the visits to one revision have shown of a wording.
spec fn Evidence.heads_for(
  self,
  articles: Articles,
  slug: Slug,
  number: RevisionNumber,
  fingerprint: Fingerprint,
  figure: HeadFigure,
) -> Int {
  revision = articles.revisions.row((slug, number)) else return 0
  heads_among(@headcounts, slug, number, revision, fingerprint, figure, revision.slots.size)
}

// The same, for the revisions from `first` to `last`.
pub spec fn Evidence.heads_between(
  self,
  articles: Articles,
  slug: Slug,
  first: Int,
  last: Int,
  fingerprint: Fingerprint,
  figure: HeadFigure,
) -> Int {
  number = RevisionNumber.of(last) else return 0
  if last < first { return 0 }
  @heads_between(articles, slug, first, last - 1, fingerprint, figure)
    + @heads_for(articles, slug, number, fingerprint, figure)
}

spec fn marked_at(marks: [Mark], position: Int, figure: HeadFigure) -> Int {
  claim result >= 0

  marks.sum(mark => if mark.position == position { worth(mark.reading, figure) } else { 0 })
}

// One figure of the headcount for a place in a revision.
data Spot { slug: Slug, number: RevisionNumber, position: Size, figure: HeadFigure }

spec fn Visit.worth_at(self, key: VisitKey, spot: Spot) -> Int {
  claim result >= 0

  is_there = @is_in_headcounts and key.0 == spot.slug and key.1 == spot.number
  if is_there { marked_at(@marks, spot.position, spot.figure) } else { 0 }
}

spec fn Evidence.added_by_older_build(
  self,
  articles: Articles,
  key: VisitKey,
  counter: Counter,
) -> Int {
  if @visits.row(key)?.is_in_headcounts == false { @added_by(articles, key, counter) } else { 0 }
}

spec fn Evidence.remembered_at(self, spot: Spot) -> Int {
  @visits.entries().sum(entry => entry.1.worth_at(entry.0, spot))
}

spec fn Evidence.has_sound_headcounts(self, articles: Articles) -> Bool {
  (every spot: Spot {
    @remembered_at(spot)
      <= heads_at(@headcounts, spot.slug, spot.number, spot.position, spot.figure)
  })
    and every key: (Slug, RevisionNumber) {
      if @headcounts.row(key) is some(counts) {
        articles.revisions.row(key)?.slots.size == counts.size
      }
    }
}

// Whether counting some marks would find their headcounts, and leave no figure below zero.
spec fn Evidence.can_count_heads(
  self,
  slug: Slug,
  number: RevisionNumber,
  revision: Revision,
  marks: [Mark],
  sign: Sign,
) -> Bool {
  size = @headcounts.row((slug, number))?.size else revision.slots.size
  (every mark in marks { mark.position < size }) and every position: Size, figure: HeadFigure {
    heads_at(@headcounts, slug, number, position, figure)
        + sign * marked_at(marks, position, figure)
      >= 0
  }
}

// ## Lemmas

// Counting marks by their places comes to the same as counting them by their words.
proof fn places_add_up(
  earlier: Headcounts,
  later: Headcounts,
  slug: Slug,
  number: RevisionNumber,
  revision: Revision,
  marks: [Mark],
  sign: Sign,
  fingerprint: Fingerprint,
  figure: HeadFigure,
  count: Size,
) {
  require count <= revision.slots.size
  require every position in 0..count {
    heads_at(later, slug, number, position, figure)
      == heads_at(earlier, slug, number, position, figure)
        + sign * marked_at(marks, position, figure)
  }

  claim heads_among(later, slug, number, revision, fingerprint, figure, count)
    == heads_among(earlier, slug, number, revision, fingerprint, figure, count)
      + sign * marked_among(marks, revision, fingerprint, figure, count)

  if count > 0 {
    places_add_up(
      earlier,
      later,
      slug,
      number,
      revision,
      marks,
      sign,
      fingerprint,
      figure,
      count - 1,
    )
    one_more_place(marks, revision, fingerprint, figure, count - 1)
  }
}

spec fn marked_among(
  marks: [Mark],
  revision: Revision,
  fingerprint: Fingerprint,
  figure: HeadFigure,
  count: Int,
) -> Int {
  marks.sum(
    mark => if mark.position < count
        and revision.slots.get(mark.position)?.fingerprint == fingerprint {
      worth(mark.reading, figure)
    } else {
      0
    }
  )
}

proof fn one_more_place(
  marks: [Mark],
  revision: Revision,
  fingerprint: Fingerprint,
  figure: HeadFigure,
  position: Size,
) {
  require position < revision.slots.size

  claim marked_among(marks, revision, fingerprint, figure, position + 1)
    == marked_among(marks, revision, fingerprint, figure, position)
      + if revision.slots[position].fingerprint == fingerprint {
        marked_at(marks, position, figure)
      } else {
        0
      }

  if marks.size > 0 {
    one_more_place(marks[..marks.size - 1], revision, fingerprint, figure, position)
  }
}
