// What the reports have shown: a tally for each paragraph, and what each recent visit added to it.
import server/store
import ./articles { Articles, Revision }
import ./attention { Reading }
import ./names { Position, RevisionNumber, Slug, VisitId }
import ./paragraphs { Fingerprint }
import ./report { Ms, Report }
import ./tally { Tally }

const max_visits = 500_000

// What became of a datagram.
pub type Outcome =
  | new_visit
  | updated_visit
  | repeated  // A report that covers as much of this visit has already come.
  | malformed
  | unknown_revision
  | unknown_paragraph
  | too_old  // The page had been open for over a day.
  | no_room  // There are too many recent visits to remember another.

data Mark { position: Position, reading: Reading }
data Visit { duration_ms: Ms, marks: List<Mark> }
type VisitKey = (Slug, RevisionNumber, VisitId)

pub type Evidence {
  // A tally is found by a paragraph's words and not its place, so it follows the paragraph around.
  tallies: store.Table<(Slug, Fingerprint), Tally> = store.Table(),
  visits: store.Table<VisitKey, Visit> = store.Table(),
  outcomes: store.Table<Text, Size> = store.Table(),
}

pub Evidence is store.Tables

pub fn Evidence.new() -> Evidence { Evidence {} }

pub fn Evidence.tally(self, slug: Slug, fingerprint: Fingerprint) -> Tally {
  @tallies.get((slug, fingerprint)) else Tally {}
}

pub fn Evidence.count_of(self, outcome: Outcome) -> Size { @outcomes.get(outcome.name) else 0 }

pub fn Evidence.receive(edit self, articles: Articles, datagram: [u8]) -> Outcome {
  outcome = match report.parse(datagram) {
    some(parsed) => @record(articles, parsed, max_visits)
    none => :malformed
  }

  @outcomes.put(outcome.name, @count_of(outcome) + 1)
  outcome
}

// Of a visit's reports, the one that covers the most time counts, in place of the others.
fn Evidence.record(edit self, articles: Articles, latest: Report, room: Size) -> Outcome {
  slug = latest.slug
  revision = articles.revisions.get((slug, latest.revision)) else return :unknown_revision
  if not attention.fits(latest.stretches, revision.slots.size) { return :unknown_paragraph }
  duration_ms = latest.duration_ms() else return :too_old

  key: VisitKey = (slug, latest.revision, latest.visit)
  known = @visits.get(key)
  match known {
    some(visit) => {
      if duration_ms <= visit.duration_ms { return :repeated }
      @edit_tallies(slug, revision, visit.marks, (tally, reading) => tally.remove(reading))
    }
    none => if @visits.size() >= room { return :no_room }
  }

  marks = marks_for(revision, latest)
  @edit_tallies(slug, revision, marks, (tally, reading) => tally.add(reading))
  @visits.put(key, Visit { duration_ms, marks })
  if known is none { :new_visit } else { :updated_visit }
}

// Copies of a paragraph share a tally, so only the first that was measured counts. Otherwise one
// reader could pass for many.
fn marks_for(revision: Revision, latest: Report) -> List<Mark> {
  readings = attention.measure(latest.stretches, revision.slots.map(slot => slot.usual_ms))
  var marks = List<Mark>(), counted = Set<Fingerprint>()
  for position, found in readings {
    if found is some(reading) and counted.add(revision.slots[position].fingerprint) {
      marks.push(Mark { position, reading })
    }
  }

  marks
}

fn Evidence.edit_tallies(
  edit self,
  slug: Slug,
  revision: Revision,
  marks: [Mark],
  make_edit: fn(edit Tally, Reading),
) {
  for mark in marks {
    fingerprint = revision.slots[mark.position].fingerprint
    var tally = @tally(slug, fingerprint)
    make_edit(edit tally, mark.reading)
    @tallies.put((slug, fingerprint), tally)
  }
}
