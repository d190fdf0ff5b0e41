// The rules that `Evidence.record` claims to keep. In each, `earlier` is the evidence before the
// report came.
part of evidence

// ## Which reports are accepted

spec fn events_in(latest: Report) -> Int {
  latest.stretches.size + latest.stretches.count(stretch => stretch.activity is :active)
}

// Whether a report takes the place of the one that stands for its visit.
spec fn goes_further(latest: Report, visit: Visit) -> Bool {
  duration_ms = latest.stretches.sum(stretch => stretch.ms)
  if duration_ms != visit.duration_ms { return duration_ms > visit.duration_ms }
  if events_in(latest) != visit.event_count { return events_in(latest) > visit.event_count }
  visit.is_just_hidden and latest.stretches.last()?.activity == :active
}

spec fn Evidence.outcome_for(self, articles: Articles, latest: Report, room: Size) -> Outcome {
  revision = articles.revisions.row((latest.slug, latest.revision)) else return :unknown_revision
  if any stretch in latest.stretches {
    any sight in stretch.screen { sight.position >= revision.slots.size }
  } {
    return :unknown_paragraph
  }

  if latest.stretches.sum(stretch => stretch.ms) > 86_400_000 { return :too_old }
  match @visits.row(key_of(latest)) {
    some(visit) => if goes_further(latest, visit) { :updated_visit } else { :repeated }
    none => if @visits.count_in(:all) < room { :new_visit } else { :no_room }
  }
}

// ## What an accepted report changes

// It's remembered in place of its visit's earlier report, and no other visit changes.
spec fn Evidence.remembers(self, earlier: Evidence, latest: Report, now: Moment) -> Bool {
  @visits.differs_only_at(earlier.visits, key_of(latest))
    and @visits.row(key_of(latest)) is some(visit)
    and visit.heard == now
    and visit.is_in_headcounts
    and visit.duration_ms == latest.stretches.sum(stretch => stretch.ms)
    and visit.event_count == events_in(latest)
    and visit.is_just_hidden
      == (latest.stretches.last()?.activity == :hidden and latest.stretches.last()?.ms == 0)
}

// **Counting once.** Each total changes by just as much as what this visit adds to it.
spec fn Evidence.counts_once(self, earlier: Evidence, articles: Articles, latest: Report) -> Bool {
  every counter: Counter {
    @total(counter) - @added_by(articles, key_of(latest), counter)
      == earlier.total(counter) - earlier.added_by(articles, key_of(latest), counter)
  }
}

// **History.** The visit counts toward each paragraph's words by their reading, and toward nothing
// else.
spec fn Evidence.counts_for_its_words(self, articles: Articles, latest: Report) -> Bool {
  articles.revisions.row((latest.slug, latest.revision)) is some(revision)
    and every counter: Counter {
      @added_by(articles, key_of(latest), counter)
        == if counter.slug == latest.slug {
          due(readings_of(revision, latest), revision, counter, revision.slots.size)
        } else {
          0
        }
    }
}

// **Revisions.** In the revision that its page showed, each wording's headcount changes just as its
// tally does, except that an older build's visit was never in it.
spec fn Evidence.counts_for_its_revision(
  self,
  earlier: Evidence,
  articles: Articles,
  latest: Report,
) -> Bool {
  if earlier.is_valid(articles) {
    every fingerprint: Fingerprint, figure: HeadFigure {
      counter = Counter { slug: latest.slug, fingerprint, figure }
      @heads_for(articles, latest.slug, latest.revision, fingerprint, figure)
          - earlier.heads_for(articles, latest.slug, latest.revision, fingerprint, figure)
        == @total(counter)
          - earlier.total(counter)
          + earlier.added_by_older_build(articles, key_of(latest), counter)
    }
  }
}

// **Time.** All that the visit has added, with its earlier report taken back, is no more than its
// page was visible.
spec fn Evidence.adds_only_visible_time(self, earlier: Evidence, latest: Report) -> Bool {
  @tallies.sum_change(earlier.tallies, tally => tally.ms) is some(added_ms)
    and @visit_ms(key_of(latest)) == earlier.visit_ms(key_of(latest)) + added_ms
    and @visit_ms(key_of(latest)) <= attention.visible_ms(latest.stretches)
}
