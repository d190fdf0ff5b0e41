// The articles, and every revision that each has had.
import server/store
import ./names { max_paragraphs, RevisionNumber, Slug }
import ./paragraphs { Fingerprint, Paragraph, UsualMs }
import ./refusal { Refusal }

// One paragraph's place in a revision.
pub data Slot { fingerprint: Fingerprint, usual_ms: UsualMs }

pub data Revision { slots: List<Slot> } where 1 <= slots.size <= max_paragraphs

pub type Articles {
  pub readonly revisions: store.Table<(Slug, RevisionNumber), Revision> = store.Table(),
}

pub Articles is store.Tables

pub fn Articles.new() -> Articles { Articles {} }

pub fn Articles.latest_number(self, slug: Slug) -> RevisionNumber? {
  RevisionNumber.of(@revisions.count_under(slug))
}

// Returns the revision's number. If nothing has changed since the latest one, no revision is added,
// so it's safe to publish again after a lost reply, or at every build of the blog.
pub fn Articles.publish(edit self, slug: Slug, content: [Paragraph]) -> RevisionNumber {
  if not (1 <= content.size <= max_paragraphs) { fail Refusal.bad_article }
  slots = content.map(paragraph => Slot {
    fingerprint: paragraph.fingerprint(),
    usual_ms: paragraph.usual_ms(),
  })

  latest = @latest_number(slug)
  if latest is some(number) and @revisions.get((slug, number))?.slots == slots { return number }
  number = RevisionNumber.of((latest else 0) + 1) else fail Refusal.full
  @revisions.insert((slug, number), Revision { slots })
  number
}
