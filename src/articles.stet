// The articles, and every revision that each has had.
import server/store
import ./names { max_paragraphs, RevisionNumber, Slug }
import ./paragraphs { Fingerprint, Paragraph, UsualMs }
import ./refusal { Refusal }

// One paragraph's place in a revision.
pub data Slot { fingerprint: Fingerprint, usual_ms: UsualMs }

pub data Revision { slots: List<Slot> } where 1 <= slots.size <= max_paragraphs

// A paragraph's words, and the revision in which they first appeared.
pub data Wording { paragraph: Paragraph, since: RevisionNumber }

pub type Articles {
  pub readonly revisions: store.Table<(Slug, RevisionNumber), Revision> = store.Table(),
  wordings: store.Table<(Slug, Fingerprint), Wording> = store.Table(),
}

pub Articles is store.Tables

pub fn Articles.new() -> Articles { Articles {} }

pub fn Articles.latest_number(self, slug: Slug) -> RevisionNumber? {
  RevisionNumber.of(@revisions.count_under(slug))
}

// Returns each article's name, with the number of its latest revision.
pub fn Articles.all_latest(self) -> Map<Slug, RevisionNumber> {
  var latest = Map<Slug, RevisionNumber>()
  for (slug, number) in @revisions.all().keys() { latest[slug] = number }
  latest
}

// With no number, this returns the latest revision.
pub fn Articles.revision(self, slug: Slug, number: RevisionNumber?) -> Revision {
  latest = @latest_number(slug) else fail Refusal.no_article
  @revisions.get((slug, number else latest)) else fail Refusal.no_revision
}

// `fingerprint` has to be from one of this article's revisions.
pub fn Articles.wording(self, slug: Slug, fingerprint: Fingerprint) -> Wording {
  @wordings.get((slug, fingerprint)) else panic("every published paragraph has a wording")
}

// Returns the revision's number. If nothing has changed since the latest one, no revision is added,
// so it's safe to publish again after a lost reply, or at every build of the blog.
pub fn Articles.publish(edit self, slug: Slug, content: [Paragraph]) -> RevisionNumber {
  if not (1 <= content.size <= max_paragraphs) { fail Refusal.bad_article }
  slots = content.map(paragraph => Slot {
    fingerprint: paragraph.fingerprint(),
    usual_ms: paragraph.usual_ms(),
  })

  latest = @latest_number(slug)
  if latest is some(number) and @revisions.get((slug, number))?.slots == slots { return number }
  number = RevisionNumber.of((latest else 0) + 1) else fail Refusal.full
  for position, paragraph in content {
    key = (slug, slots[position].fingerprint)
    if not @wordings.has(key) { @wordings.insert(key, Wording { paragraph, since: number }) }
  }

  @revisions.insert((slug, number), Revision { slots })
  number
}
