// The terms that evidence's claims use.
part of evidence

spec fn key_of(latest: Report) -> VisitKey { (latest.slug, latest.revision, latest.visit) }

// One figure of the tally that's kept for a paragraph's words.
pub data Counter { slug: Slug, fingerprint: Fingerprint, figure: Figure }

pub spec fn Evidence.saved_tally(self, slug: Slug, fingerprint: Fingerprint) -> Tally {
  @tallies.row((slug, fingerprint)) else Tally {}
}

spec fn Evidence.total(self, counter: Counter) -> Int {
  @saved_tally(counter.slug, counter.fingerprint).figure(counter.figure)
}

spec fn marked_ms(marks: [Mark]) -> Int { marks.sum(mark => mark.reading.ms) }

spec fn Evidence.visit_ms(self, key: VisitKey) -> Int {
  if @visits.row(key) is some(visit) { marked_ms(visit.marks) } else { 0 }
}

// What some marks on a revision of the article `slug` are worth to a counter.
spec fn marked(marks: [Mark], slug: Slug, revision: Revision, counter: Counter) -> Int {
  claim result >= 0

  marks.sum(
    mark => if slug == counter.slug
        and revision.slots.get(mark.position)?.fingerprint == counter.fingerprint {
      worth(mark.reading, counter.figure)
    } else {
      0
    }
  )
}

spec fn Visit.worth(self, articles: Articles, key: VisitKey, counter: Counter) -> Int {
  claim result >= 0

  revision = articles.revisions.row((key.0, key.1)) else return 0
  marked(@marks, key.0, revision, counter)
}

// What a visit that's remembered is worth to a counter.
spec fn Evidence.added_by(self, articles: Articles, key: VisitKey, counter: Counter) -> Int {
  visit = @visits.row(key) else return 0
  visit.worth(articles, key, counter)
}

// What all of them are worth to it.
spec fn Evidence.remembered(self, articles: Articles, counter: Counter) -> Int {
  @visits.entries().sum(entry => entry.1.worth(articles, entry.0, counter))
}

// Each tally and headcount has all that the remembered visits added to it, so any of them can be
// taken back.
pub spec fn Evidence.is_valid(self, articles: Articles) -> Bool {
  (every counter: Counter { @remembered(articles, counter) <= @total(counter) })
    and @has_sound_headcounts(articles)
    and every key: VisitKey {
      if @visits.row(key) is some(visit) {
        articles.revisions.row((key.0, key.1)) is some(revision)
          and every mark in visit.marks { mark.position < revision.slots.size }
      }
    }
}

spec fn readings_of(revision: Revision, latest: Report) -> [Reading?] {
  if not attention.can_be_measured(latest.stretches, revision.slots.size) { return [] }
  attention.measure(latest.stretches, revision.slots.map(slot => slot.usual_ms))
}

// The reading of the first copy of a paragraph that has one, among the top `count` of a revision.
spec fn first_reading(
  readings: [Reading?],
  revision: Revision,
  fingerprint: Fingerprint,
  count: Int,
) -> Reading? {
  slot = revision.slots.get(count - 1) else return none
  if first_reading(readings, revision, fingerprint, count - 1) is some(reading) { return reading }
  if slot.fingerprint == fingerprint and count <= readings.size {
    readings[count - 1]
  } else {
    none
  }
}

spec fn due(readings: [Reading?], revision: Revision, counter: Counter, count: Int) -> Int {
  reading = first_reading(readings, revision, counter.fingerprint, count) else return 0
  worth(reading, counter.figure)
}

// Whether counting some marks would find their paragraphs, and leave no figure below zero.
spec fn Evidence.can_count(
  self,
  slug: Slug,
  revision: Revision,
  marks: [Mark],
  sign: Sign,
) -> Bool {
  (every mark in marks { mark.position < revision.slots.size }) and every counter: Counter {
    @total(counter) + sign * marked(marks, slug, revision, counter) >= 0
  }
}

pub proof fn more_revisions_are_harmless(evidence: Evidence, earlier: Articles, later: Articles) {
  require evidence.is_valid(earlier)
  require every key: (Slug, RevisionNumber) {
    earlier.revisions.row(key) is none
      or identical(later.revisions.row(key), earlier.revisions.row(key))
  }

  claim evidence.is_valid(later)
}

// `Evidence.record` says that a visit is worth just what's `due` for the report that counts for it.
// Over all of an article's wordings, that's one in `left` at most, and none if it saw the end.
pub proof fn a_visit_leaves_once(revision: Revision, latest: Report, a: Counter, b: Counter) {
  require a.figure is :left, b.figure is :left, a.fingerprint != b.fingerprint

  spec readings = readings_of(revision, latest)
  spec size = revision.slots.size
  claim due(readings, revision, a, size) + due(readings, revision, b, size)
    <= if attention.was_shown(latest.stretches, size - 1) { 0 } else { 1 }

  first_reading_is_a_copys(readings, revision, a.fingerprint, size)

  // This is at another place than the first, and `measure` gives up at only one.
  first_reading_is_a_copys(readings, revision, b.fingerprint, size)
}

proof fn first_reading_is_a_copys(
  readings: [Reading?],
  revision: Revision,
  fingerprint: Fingerprint,
  count: Size,
) {
  require count <= revision.slots.size

  claim if first_reading(readings, revision, fingerprint, count) is some(reading) {
    any position in 0..min(count, readings.size) {
      revision.slots[position].fingerprint == fingerprint and readings[position] == reading
    }
  }

  if count > 0 {
    first_reading_is_a_copys(readings, revision, fingerprint, count - 1)
  }
}
