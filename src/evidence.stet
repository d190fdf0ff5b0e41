// What the reports have shown: a tally for each paragraph, and what each recent visit added to it.
import server/store
import ./articles { Articles, Revision }
import ./attention { Reading }
import ./names { Position, RevisionNumber, Slug, VisitId }
import ./paragraphs { Fingerprint }
import ./report { Ms, Report }
import ./tally { Sign, Tally }

const max_visits = 500_000

// A page's reports are taken for a day after it's loaded, and this leaves another for delays. So a
// visit isn't counted again after it has been forgotten.
const visit_memory = 2 * Duration.from_ms(report.max_visit_ms)

// What became of a datagram.
pub type Outcome =
  | new_visit
  | updated_visit
  | repeated  // A report that covers as much of this visit has already come.
  | malformed
  | unknown_revision
  | unknown_paragraph
  | too_old  // The page had been open for over a day.
  | no_room  // There are too many recent visits to remember another.

data Mark { position: Position, reading: Reading }
data Visit { heard: Moment, duration_ms: Ms, marks: List<Mark> }
type VisitKey = (Slug, RevisionNumber, VisitId)

data VisitIndexes { heard: store.Index<Moment> }

VisitIndexes is store.Indexes<VisitKey, Visit> {
  fn add_keys(edit self, _key: VisitKey, visit: Visit) { @heard.add(visit.heard) }
}

pub type Evidence {
  // A tally is found by a paragraph's words and not its place, so it follows the paragraph around.
  tallies: store.Table<(Slug, Fingerprint), Tally> = store.Table(),
  visits: store.Table<VisitKey, Visit, store.InMemory, VisitIndexes> = store.Table(),
  outcomes: store.Table<Text, Size> = store.Table(),
}

pub Evidence is store.Tables

pub fn Evidence.new() -> Evidence { Evidence {} }

pub fn Evidence.tally(self, slug: Slug, fingerprint: Fingerprint) -> Tally {
  @tallies.get((slug, fingerprint)) else Tally {}
}

pub fn Evidence.count_of(self, outcome: Outcome) -> Size { @outcomes.get(outcome.name) else 0 }

pub fn Evidence.receive(edit self, articles: Articles, datagram: [u8], now: Moment) -> Outcome {
  outcome = match report.parse(datagram) {
    some(parsed) => @record(articles, parsed, now, max_visits)
    none => :malformed
  }

  @outcomes.put(outcome.name, @count_of(outcome) + 1)
  outcome
}

// Forgets up to `limit` visits that are over, and returns how many. The tallies keep what they
// showed.
pub fn Evidence.forget_visits(edit self, now: Moment, limit: Size) -> Size {
  @visits.remove_range_by(it => it.heard, :before(now - visit_memory), limit).size
}

// Of a visit's reports, the one that covers the most time counts, in place of the others.
fn Evidence.record(
  edit self,
  articles: Articles,
  latest: Report,
  now: Moment,
  room: Size,
) -> Outcome {
  // **Time.** A report adds no more time to all of the tallies than its page was visible.
  claim @tallies.sum_change(old @tallies, tally => tally.ms) is some(added_ms)
    and added_ms <= attention.visible_ms(latest.stretches)

  // **Repeats.** A report that covers no more than an earlier one of its visit changes no tally.
  claim if (old @visits).row((latest.slug, latest.revision, latest.visit)) is some(visit)
      and latest.stretches.sum(stretch => stretch.ms) <= visit.duration_ms {
    identical(@tallies, old @tallies)
  }

  slug = latest.slug
  revision = articles.revisions.get((slug, latest.revision)) else return :unknown_revision
  if not attention.fits(latest.stretches, revision.slots.size) { return :unknown_paragraph }
  duration_ms = latest.duration_ms() else return :too_old

  key: VisitKey = (slug, latest.revision, latest.visit)
  known = @visits.get(key)
  match known {
    some(visit) => {
      if duration_ms <= visit.duration_ms { return :repeated }
      @count(slug, revision, visit.marks, -1)
    }
    none => if @visits.size() >= room { return :no_room }
  }

  marks = marks_for(revision, latest)
  @count(slug, revision, marks, 1)
  @visits.put(key, Visit { heard: now, duration_ms, marks })
  if known is none { :new_visit } else { :updated_visit }
}

spec fn marked_ms(marks: [Mark]) -> Int { marks.sum(mark => mark.reading.ms) }

// Copies of a paragraph share a tally, so only the first that was measured counts. Otherwise one
// reader could pass for many.
fn marks_for(revision: Revision, latest: Report) -> List<Mark> {
  proved require attention.is_within_a_day(latest.stretches)

  claim marked_ms(result) <= attention.visible_ms(latest.stretches)
  claim every mark in result { not attention.was_left_idle(latest.stretches, mark.position) }

  readings = attention.measure(latest.stretches, revision.slots.map(slot => slot.usual_ms))
  var marks = List<Mark>(), counted = Set<Fingerprint>()
  for position, found in readings {
    invariant marked_ms(marks) <= attention.total_ms(readings[..position])

    if found is some(reading) and counted.add(revision.slots[position].fingerprint) {
      marks.push(Mark { position, reading })
    }
  }

  marks
}

fn Evidence.count(edit self, slug: Slug, revision: Revision, marks: [Mark], sign: Sign) {
  claim @tallies.sum_change(old @tallies, tally => tally.ms) == sign * marked_ms(marks)

  for at, mark in marks {
    invariant @tallies.sum_change(old @tallies, tally => tally.ms) == sign * marked_ms(marks[..at])

    fingerprint = revision.slots[mark.position].fingerprint
    var tally = @tally(slug, fingerprint)
    tally.count(mark.reading, sign)
    @tallies.put((slug, fingerprint), tally)
  }
}
