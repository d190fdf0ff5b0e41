// The articles, and every revision that each has had.
import server/store
import ./names { max_paragraphs, RevisionNumber, Slug }
import ./paragraphs { Fingerprint, Paragraph, UsualMs }
import ./refusal { Refusal }
import ./rewrites { Originals }

// One paragraph's place in a revision.
pub data Slot { fingerprint: Fingerprint, usual_ms: UsualMs }

pub data Revision { slots: List<Slot> } where 1 <= slots.size <= max_paragraphs

// A paragraph's words, and the revision in which they first appeared. If they were a rewrite,
// `original` is a wording from the revision before that.
pub data Wording { paragraph: Paragraph, since: RevisionNumber, original: Fingerprint? }

pub type Articles {
  pub readonly revisions: store.Table<(Slug, RevisionNumber), Revision> = store.Table(),
  wordings: store.Table<(Slug, Fingerprint), Wording> = store.Table(),
}

pub Articles is store.Tables

pub fn Articles.new() -> Articles { Articles {} }

pub fn Articles.latest_number(self, slug: Slug) -> RevisionNumber? {
  RevisionNumber.of(@revisions.count_under(slug))
}

// Returns each article's name, with the number of its latest revision.
pub fn Articles.all_latest(self) -> Map<Slug, RevisionNumber> {
  var latest = Map<Slug, RevisionNumber>()
  for (slug, number) in @revisions.all().keys() { latest[slug] = number }
  latest
}

// With no number, this returns the latest revision.
pub fn Articles.revision(self, slug: Slug, number: RevisionNumber?) -> Revision {
  latest = @latest_number(slug) else fail Refusal.no_article
  @revisions.get((slug, number else latest)) else fail Refusal.no_revision
}

// `fingerprint` has to be from one of this article's revisions.
pub fn Articles.wording(self, slug: Slug, fingerprint: Fingerprint) -> Wording {
  @wordings.get((slug, fingerprint)) else panic("every published paragraph has a wording")
}

// Returns a wording, the one that it's a rewrite of, and so on back.
pub fn Articles.lineage(self, slug: Slug, fingerprint: Fingerprint) -> List<Fingerprint> {
  var found: List<Fingerprint> = [fingerprint]
  while @wording(slug, found[found.size - 1]).original is some(original) { found.push(original) }
  found
}

// Returns the revision's number. If nothing has changed since the latest one, no revision is added,
// so it's safe to publish again after a lost reply, or at every build of the blog.
pub fn Articles.publish(edit self, slug: Slug, content: [Paragraph]) -> RevisionNumber {
  // **History.** Each paragraph gets the fingerprint of its own words, wherever it stands, and its
  // tally is kept under that. Wordings that the article has had keep their lineage.
  claim if succeeds {
    @revisions.row((slug, result)) is some(revision)
      and revision.slots.size == content.size
      and every i in 0..content.size { revision.slots[i].fingerprint == content[i].fingerprint() }
  }

  claim every key: (Slug, Fingerprint) {
    if (old @wordings).row(key) is some(wording) { @wordings.row(key) == wording }
  }

  claim every key: (Slug, RevisionNumber) {
    (old @revisions).row(key) is none or identical(@revisions.row(key), (old @revisions).row(key))
  }

  if not (1 <= content.size <= max_paragraphs) { fail Refusal.bad_article }
  slots = content.map(paragraph => Slot {
    fingerprint: paragraph.fingerprint(),
    usual_ms: paragraph.usual_ms(),
  })

  latest = @latest_number(slug)
  previous = latest.map(number => @revision(slug, number).slots) else []
  if latest is some(number) and previous == slots { return number }
  number = RevisionNumber.of((latest else 0) + 1) else fail Refusal.full

  kept = Set.of(slots.map(slot => slot.fingerprint))
  dropped = previous.map(slot => slot.fingerprint).filter(fingerprint => not kept.has(fingerprint))
  originals = Originals(dropped.map(fingerprint => @wording(slug, fingerprint).paragraph))
  for position, paragraph in content {
    key = (slug, slots[position].fingerprint)
    if @wordings.has(key) { continue }
    original = originals.closest_to(paragraph).map(index => dropped[index])
    @wordings.insert(key, Wording { paragraph, since: number, original })
  }

  @revisions.insert((slug, number), Revision { slots })
  number
}
