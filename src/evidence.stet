// What the reports have shown: a tally for each paragraph, and what each recent visit added to it.
part visit, specs/evidence, specs/headcounts, specs/recording

import server/store
import ./articles { Articles, Revision }
import ./attention { Reading }
import ./names { Position, RevisionNumber, Side, Slug, VisitId }
import ./paragraphs { Fingerprint }
import ./report { Ms, Report }
import ./tally { Figure, Headcount, HeadFigure, Sign, Tally, worth }

const max_visits = 500_000

// A page's reports are taken for a day after it's loaded, and this leaves another for delays. So a
// visit isn't counted again after it has been forgotten.
const visit_memory = 2 * Duration.from_ms(report.max_visit_ms)

// What became of a datagram.
pub type Outcome =
  | new_visit
  | updated_visit
  | repeated  // This report of the visit, or a later one, has already come.
  | malformed
  | unknown_revision
  | unknown_paragraph
  | too_old  // The page had been open for over a day.
  | no_room  // There are too many recent visits to remember another, or memory is short.

type VisitKey = (Slug, RevisionNumber, VisitId)

data VisitIndexes { heard: store.Index<Moment> }

VisitIndexes is store.Indexes<VisitKey, Visit> {
  fn add_keys(edit self, _key: VisitKey, visit: Visit) { @heard.add(visit.heard) }
}

pub type Evidence {
  // A tally is found by a paragraph's words and not its place, so it follows the paragraph around.
  tallies: store.Table<(Slug, Fingerprint), Tally> = store.Table(),

  // What each revision's own visits showed, by position. One row holds a whole revision, so that a
  // report needn't write a second row for each of its paragraphs.
  headcounts: store.Table<(Slug, RevisionNumber), List<Headcount>> = store.Table(),
  visits: store.Table<VisitKey, Visit, store.InMemory, VisitIndexes> = store.Table(),
  outcomes: store.Table<Text, Size> = store.Table(),
}

pub Evidence is store.Tables

pub fn Evidence.new() -> Evidence { Evidence {} }

pub fn Evidence.tally(self, slug: Slug, fingerprint: Fingerprint) -> Tally {
  claim result == @saved_tally(slug, fingerprint)

  @tallies.get((slug, fingerprint)) else Tally {}
}

// Returns what the visits to a side's revisions showed of each wording that its last one has.
pub fn Evidence.headcounts_for(
  self,
  articles: Articles,
  slug: Slug,
  side: Side,
) -> Map<Fingerprint, Headcount> {
  claim if succeeds {
    articles.revisions.row((slug, side.last)) is some(revision)
      and every slot in revision.slots { result.has(slot.fingerprint) }
  }

  claim if succeeds {
    every fingerprint: Fingerprint, figure: HeadFigure {
      if result.get(fingerprint) is some(sum) {
        sum.figure(figure)
          == @heads_between(articles, slug, side.first, side.last, fingerprint, figure)
      }
    }
  }

  var sums =
    Map.of(articles.revision(slug, side.last).slots, slot => (slot.fingerprint, Headcount {}))
  for number in side.first..side.last + 1 {
    invariant every fingerprint: Fingerprint, figure: HeadFigure {
      if sums.get(fingerprint) is some(sum) {
        sum.figure(figure)
          == @heads_between(articles, slug, side.first, number - 1, fingerprint, figure)
      }
    }

    counts = @headcounts.get((slug, number)) else continue
    revision = articles.revision(slug, number)
    for position, slot in revision.slots {
      invariant every fingerprint: Fingerprint, figure: HeadFigure {
        if sums.get(fingerprint) is some(sum) {
          sum.figure(figure)
            == @heads_between(articles, slug, side.first, number - 1, fingerprint, figure)
              + heads_among(@headcounts, slug, number, revision, fingerprint, figure, position)
        }
      }

      edit sum = sums.get(slot.fingerprint) else continue
      sum.readers += counts[position].readers
      sum.struggled += counts[position].struggled
    }
  }

  sums
}

pub fn Evidence.count_of(self, outcome: Outcome) -> Size { @outcomes.get(outcome.name) else 0 }

pub fn Evidence.receive(edit self, articles: Articles, datagram: [u8], now: Moment) -> Outcome {
  claim match report.parse(datagram) {
    some(latest) => result == (old self).outcome_for(articles, latest, 500_000)
    none => result is :malformed
  }

  claim if result is not :new_visit | :updated_visit {
    identical(@tallies, old @tallies)
      and identical(@visits, old @visits)
      and identical(@headcounts, old @headcounts)
  }

  claim if (old self).is_valid(articles) { @is_valid(articles) }

  outcome = match report.parse(datagram) {
    some(parsed) => @record(articles, parsed, now, max_visits)
    none => :malformed
  }

  @outcomes.put(outcome.name, @count_of(outcome) + 1)
  outcome
}

// Counts datagrams that there's no memory for.
pub fn Evidence.turn_away(edit self, count: Size) {
  claim identical(@tallies, old @tallies) and identical(@visits, old @visits)
  claim identical(@headcounts, old @headcounts)

  @outcomes.put(Outcome.no_room.name, @count_of(:no_room) + count)
}

// Forgets up to `limit` visits that are over, and returns how many. The tallies and headcounts
// keep what they showed.
pub fn Evidence.forget_visits(edit self, now: Moment, limit: Size) -> Size {
  claim identical(@tallies, old @tallies) and identical(@headcounts, old @headcounts)
  claim every articles: Articles {
    if (old self).is_valid(articles) { @is_valid(articles) }
  }

  // A proof can follow a total through `remove`, and not through `remove_range_by`.
  keys = @visits.all_by(it => it.heard).before(now - visit_memory).limit(limit).keys()
  for key in keys { @visits.remove(key) }
  keys.size
}

// Counts a report in place of its visit's earlier one, if it's the one that stands.
fn Evidence.record(
  edit self,
  articles: Articles,
  latest: Report,
  now: Moment,
  room: Size,
) -> Outcome {
  // A report is dropped only for the reasons that `outcome_for` gives, and then changes nothing.
  spec is_accepted = result is :new_visit | :updated_visit
  claim result == (old self).outcome_for(articles, latest, room)
  claim if not is_accepted { identical(self, old self) }

  // specs/recording.stet has each of these rules in full.
  claim if is_accepted { @remembers(old self, latest, now) }
  claim @counts_once(old self, articles, latest)
  claim if is_accepted { @counts_for_its_words(articles, latest) }
  claim @headcounts.differs_only_at(old @headcounts, (latest.slug, latest.revision))
  claim if is_accepted { @counts_for_its_revision(old self, articles, latest) }
  claim if is_accepted { @adds_only_visible_time(old self, latest) }

  // A panic would lose the other reports in this change. It only takes back what's there, so all
  // that's left is a figure too large for a Size, and the store's own check.
  claim if (old self).is_valid(articles) { @is_valid(articles) }
  claim never panics except [
    no_such_slot,
    Tally.count,
    Headcount.count,
    store.panic_key_has_wrong_type,
  ]
  claim before Evidence.count(evidence, article, shown, counted, sign) {
    if (old self).is_valid(articles) { evidence.can_count(article, shown, counted, sign) }
  }

  claim before Evidence.count_heads(evidence, article, number, shown, counted, sign) {
    if (old self).is_valid(articles) {
      evidence.can_count_heads(article, number, shown, counted, sign)
    }
  }

  slug = latest.slug
  revision = articles.revisions.get((slug, latest.revision)) else return :unknown_revision
  if not attention.fits(latest.stretches, revision.slots.size) { return :unknown_paragraph }
  duration_ms = latest.duration_ms() else return :too_old

  key: VisitKey = (slug, latest.revision, latest.visit)
  known = @visits.get(key)
  match known {
    some(visit) => {
      if not visit.is_replaced_by(latest, duration_ms) { return :repeated }
      @count(slug, revision, visit.marks, -1)
      if visit.is_in_headcounts {
        @count_heads(slug, latest.revision, revision, visit.marks, -1)
      }
    }
    none => if @visits.size() >= room { return :no_room }
  }

  marks = marks_for(revision, latest)
  @count(slug, revision, marks, 1)
  @count_heads(slug, latest.revision, revision, marks, 1)
  @visits.put(key, Visit(latest, duration_ms, marks, heard: now))

  // This step makes the proof of `is_valid` quicker and steadier.
  prove every counter: Counter {
    @total(counter) - @remembered(articles, counter)
      == (old self).total(counter) - (old self).remembered(articles, counter)
  }

  if known is none { :new_visit } else { :updated_visit }
}

// Copies of a paragraph share a tally, so only the first that was measured counts. Otherwise one
// reader could pass for many.
fn marks_for(revision: Revision, latest: Report) -> List<Mark> {
  proved require attention.can_be_measured(latest.stretches, revision.slots.size)

  claim marked_ms(result) <= attention.visible_ms(latest.stretches)
  claim every mark in result { not attention.was_left_idle(latest.stretches, mark.position) }
  claim every mark in result { mark.position < revision.slots.size }
  claim every counter: Counter {
    marked(result, counter.slug, revision, counter)
      == due(readings_of(revision, latest), revision, counter, revision.slots.size)
  }

  readings = attention.measure(latest.stretches, revision.slots.map(slot => slot.usual_ms))
  var marks = List<Mark>(), counted = Set<Fingerprint>()
  for position, found in readings {
    invariant marked_ms(marks) <= attention.total_ms(readings[..position])
    invariant every fingerprint: Fingerprint {
      counted.has(fingerprint)
        == (first_reading(readings, revision, fingerprint, position) is not none)
    }

    invariant every counter: Counter {
      marked(marks, counter.slug, revision, counter) == due(readings, revision, counter, position)
    }

    if found is some(reading) and counted.add(revision.slots[position].fingerprint) {
      marks.push(Mark { position, reading })
    }
  }

  marks
}

fn Evidence.count(edit self, slug: Slug, revision: Revision, marks: [Mark], sign: Sign) {
  claim @tallies.sum_change(old @tallies, tally => tally.ms) == sign * marked_ms(marks)
  claim every counter: Counter {
    @total(counter) == (old self).total(counter) + sign * marked(marks, slug, revision, counter)
  }

  claim if (old self).can_count(slug, revision, marks, sign) { no_such_slot never called }
  claim before Tally.count(found, reading, by) {
    if (old self).can_count(slug, revision, marks, sign) {
      every figure: Figure { found.figure(figure) + by * worth(reading, figure) >= 0 }
    }
  }

  for at, mark in marks {
    invariant @tallies.sum_change(old @tallies, tally => tally.ms) == sign * marked_ms(marks[..at])
    invariant every counter: Counter {
      @total(counter)
        == (old self).total(counter) + sign * marked(marks[..at], slug, revision, counter)
    }

    fingerprint = (revision.slots.get(mark.position) else no_such_slot()).fingerprint
    prove every counter: Counter {
      marked(marks[..at + 1], slug, revision, counter) <= marked(marks, slug, revision, counter)
    }

    prove every figure: Figure {
      marked(marks[..at + 1], slug, revision, Counter { slug, fingerprint, figure })
        == marked(marks[..at], slug, revision, Counter { slug, fingerprint, figure })
          + worth(mark.reading, figure)
    }

    var tally = @tally(slug, fingerprint)
    tally.count(mark.reading, sign)
    @tallies.put((slug, fingerprint), tally)
  }
}

fn Evidence.count_heads(
  edit self,
  slug: Slug,
  number: RevisionNumber,
  revision: Revision,
  marks: [Mark],
  sign: Sign,
) {
  claim @headcounts.differs_only_at(old @headcounts, (slug, number))
  claim @headcounts.row((slug, number))?.size
    == ((old @headcounts).row((slug, number))?.size else revision.slots.size)
  claim every position: Size, figure: HeadFigure {
    heads_at(@headcounts, slug, number, position, figure)
      == heads_at(old @headcounts, slug, number, position, figure)
        + sign * marked_at(marks, position, figure)
  }

  claim every fingerprint: Fingerprint, figure: HeadFigure {
    heads_among(@headcounts, slug, number, revision, fingerprint, figure, revision.slots.size)
      == heads_among(
        old @headcounts,
        slug,
        number,
        revision,
        fingerprint,
        figure,
        revision.slots.size,
      ) + sign * marked(marks, slug, revision, Counter { slug, fingerprint, figure })
  } by {
    places_add_up(
      old @headcounts,
      @headcounts,
      slug,
      number,
      revision,
      marks,
      sign,
      fingerprint,
      figure,
      revision.slots.size,
    )
  }

  spec can_count = (old self).can_count_heads(slug, number, revision, marks, sign)
  claim if can_count { no_such_slot never called }
  claim before Headcount.count(found, reading, by) {
    if can_count {
      every figure: HeadFigure { found.figure(figure) + by * worth(reading, figure) >= 0 }
    }
  }

  var counts = @headcounts.get((slug, number)) else List.filled(revision.slots.size, Headcount {})
  for at, mark in marks {
    invariant every position: Size, figure: HeadFigure {
      figure_at(counts, position, figure)
        == heads_at(@headcounts, slug, number, position, figure)
          + sign * marked_at(marks[..at], position, figure)
    }

    edit headcount = counts.get(mark.position) else no_such_slot()
    headcount.count(mark.reading, sign)
  }

  @headcounts.put((slug, number), counts)
}

fn no_such_slot() -> never { panic("a visit's marks are in its revision") }
