// What's remembered of a visit, and which of its reports stands. That should be the one that its
// page sent last, but reports have no numbers and arrive in any order, so it's the one that goes
// furthest into the visit.
part of evidence

data Mark { position: Position, reading: Reading }

data Visit {
  heard: Moment,
  marks: List<Mark>,
  is_in_headcounts: Bool = false,  // A build that had no COMPARE added it only to the tallies.

  // These say how far the report that stands went. Only this file's code uses them.
  is_just_hidden: Bool = false,  // It ended in `hidden 0`.
  duration_ms: Ms,
  event_count: Int = 0,
}

// `duration_ms`, here and below, is the report's own.
fn Visit.new(latest: Report, duration_ms: Ms, take marks: List<Mark>, heard: Moment) -> Visit {
  Visit {
    heard,
    marks,
    is_in_headcounts: true,
    is_just_hidden: latest.stretches.last() is some(end)
      and end.activity is :hidden
      and end.ms == 0,
    duration_ms,
    event_count: count_events(latest),
  }
}

fn Visit.is_replaced_by(self, latest: Report, duration_ms: Ms) -> Bool {
  claim if duration_ms == latest.stretches.sum(stretch => stretch.ms) {
    result == goes_further(latest, self)
  }

  extent = (duration_ms, count_events(latest))
  own_extent = (@duration_ms, @event_count)

  // A page that's closed is hidden first. It then reports its last stretch as `active`, in place of
  // `quiet` and `hidden 0`, which makes just as many events.
  is_closing = @is_just_hidden and latest.stretches.last()?.activity == :active
  extent > own_extent or (extent == own_extent and is_closing)
}

// Counts the times that a stretch began, or that the reader ended one. That orders a page's reports
// when no time has passed between them.
fn count_events(latest: Report) -> Int {
  latest.stretches.size + latest.stretches.count(stretch => stretch.activity is :active)
}
