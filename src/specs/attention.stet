// The terms that attention's claims use. They're written from README.md and NOTES.md, with their
// own copies of the thresholds, and mustn't call the code that they judge.
part of attention

pub spec fn total_ms(readings: [Reading?]) -> Int { readings.sum(reading => reading?.ms else 0) }

pub spec fn visible_ms(stretches: [Stretch]) -> Int {
  stretches.sum(stretch => if stretch.activity is :hidden { 0 } else { stretch.ms })
}

spec fn is_idle(stretches: [Stretch], at: Int) -> Bool {
  stretches.get(at) is some(stretch)
    and (stretch.activity is not :active
      or stretch.ms > 60_000
      or (at > 0 and stretches[at - 1].activity is :quiet)
      or (at + 1 < stretches.size and stretches[at + 1].activity is :hidden))
}

// The time in the first `count` stretches that wasn't idle, and had a paragraph on screen.
spec fn busy_ms(stretches: [Stretch], count: Int) -> Int {
  claim if 0 <= count <= stretches.size { result <= visible_ms(stretches[..count]) }
  claim result <= stretches.sum(stretch => stretch.ms)

  stretch = stretches.get(count - 1) else return 0
  is_busy = not is_idle(stretches, count - 1) and not stretch.screen.is_empty()
  busy_ms(stretches, count - 1) + if is_busy { stretch.ms } else { 0 }
}

// `Evidence.record` drops any other visit. With at most a day, no total of time can overflow.
pub spec fn can_be_measured(stretches: [Stretch], paragraph_count: Int) -> Bool {
  (every count in 0..=stretches.size { busy_ms(stretches, count) <= 86_400_000 })
    and every stretch in stretches {
      every sight in stretch.screen { sight.position < paragraph_count }
    }
}

spec fn shows(screen: [Sight], position: Int) -> Bool {
  any sight in screen { sight.position == position }
}

pub spec fn was_shown(stretches: [Stretch], position: Int) -> Bool {
  any stretch in stretches { shows(stretch.screen, position) }
}

pub spec fn was_left_idle(stretches: [Stretch], position: Int) -> Bool {
  any at in 0..stretches.size {
    is_idle(stretches, at) and shows(stretches[at].screen, position)
  }
}

// ## Sharing a stretch

spec fn amount_to_read(screen: [Sight], usual: [UsualMs]) -> Int {
  screen.sum(sight => (usual.get(sight.position) else 1_000) * sight.percent)
}

// What the top `count` paragraphs on a screen get between them.
spec fn ms_for_top(ms: Int, screen: [Sight], usual: [UsualMs], count: Int) -> Int {
  whole = amount_to_read(screen, usual)
  if whole <= 0 or not (0 <= count <= screen.size) { return 0 }
  ms * amount_to_read(screen[..count], usual) / whole
}

spec fn portion_ms(ms: Int, screen: [Sight], usual: [UsualMs], i: Int) -> Int {
  opaque

  claim if ms >= 0 and 0 <= i < screen.size { 0 <= result <= ms }

  ms_for_top(ms, screen, usual, i + 1) - ms_for_top(ms, screen, usual, i)
}

// ## Following one paragraph

spec data Progress {
  first_ms: Int = 0,
  again_ms: Int = 0,
  passed_percent: Int? = none,
  is_revisited: Bool = false,
  is_in_sitting: Bool = false,  // It has had time since the latest break.
}

spec fn Progress.was_read(self, usual_ms: Int) -> Bool { 100 * @first_ms >= 40 * usual_ms }

spec fn Progress.is_told_by(
  self,
  reading: Reading,
  usual_ms: UsualMs,
  percents: [Int],
  is_below_top_of_first: Bool,
) -> Bool {
  reading.ms == @first_ms + @again_ms
    and (reading.first_time is :skimmed) == not @was_read(usual_ms)
    and (reading.first_time is :slow)
      == is_slow(100 * @first_ms / usual_ms, percents, is_below_top_of_first)
    and reading.has_returned == (@again_ms >= usual_ms / 4 and @again_ms >= 1_000)
}

// How far the reader has got with a paragraph after the first `count` stretches.
spec fn progress(stretches: [Stretch], usual: [UsualMs], position: Int, count: Int) -> Progress {
  claim if result.is_revisited {
    usual.get(position) is some(usual_ms) and result.was_read(usual_ms)
  } else {
    result.again_ms == 0
  }

  claim if result.passed_percent is some(least) {
    0 <= least < 50 and usual.get(position) is some(usual_ms) and result.was_read(usual_ms)
  }

  at = count - 1
  stretch = stretches.get(at) else return Progress {}
  usual_ms = usual.get(position) else return Progress {}
  earlier = progress(stretches, usual, position, at)
  if is_idle(stretches, at) { return Progress { ..earlier, is_in_sitting: false } }
  found = stretch.screen.find_where(sight => sight.position == position)
  ms = if found is some(i) { portion_ms(stretch.ms, stretch.screen, usual, i) } else { 0 }
  if not earlier.was_read(usual_ms) {
    if found is none { return earlier }
    return Progress {
      ..earlier,
      first_ms: ms + if earlier.is_in_sitting { earlier.first_ms } else { 0 },
      is_in_sitting: true,
    }
  }

  if not earlier.is_in_sitting { return earlier }
  shown = percent_shown(stretch.screen, position)
  least = earlier.passed_percent else 100
  passed_percent: Int? = if is_past(stretch.screen, position) {
    min(shown, least)
  } else {
    earlier.passed_percent
  }

  if earlier.is_revisited or shown > least {
    Progress { ..earlier, passed_percent, again_ms: earlier.again_ms + ms, is_revisited: true }
  } else {
    Progress { ..earlier, passed_percent, first_ms: earlier.first_ms + ms }
  }
}

// ## A reader's pace

// The first time through a paragraph, as a percentage of its usual time.
spec fn percent_taken(stretches: [Stretch], usual: [UsualMs], position: Int) -> Int {
  usual_ms = usual.get(position) else return 0
  100 * progress(stretches, usual, position, stretches.size).first_ms / usual_ms
}

// That percentage for each of the top `count` paragraphs, apart from the skimmed and the idle.
spec fn percents_read(stretches: [Stretch], usual: [UsualMs], count: Int) -> [Int] {
  if count <= 0 { return [] }
  above = percents_read(stretches, usual, count - 1)
  percent = percent_taken(stretches, usual, count - 1)
  if percent < 40 or was_left_idle(stretches, count - 1) { above } else { above + [percent] }
}

// The higher middle of some numbers is within a limit just when more than half of them are.
spec fn is_pace_within(percents: [Int], limit: Int) -> Bool {
  80 <= limit and 2 * percents.count(percent => percent <= limit) > percents.size
}

spec fn is_slow(percent: Int, percents: [Int], is_below_top_of_first: Bool) -> Bool {
  if percents.size < 5 {
    return percent >= if is_below_top_of_first { 225 } else { 150 }
  }

  is_pace_within(percents, if is_below_top_of_first { percent / 2 } else { 3 * percent / 4 })
}

// ## The first and last screens

// The screen of the earliest stretch, among the first `count`, that lists any paragraph.
spec fn first_screen_of(stretches: [Stretch], count: Int) -> [Sight] {
  claim if result.is_empty() and count <= stretches.size {
    every at in 0..count { stretches[at].screen.is_empty() }
  }

  stretch = stretches.get(count - 1) else return []
  earlier = first_screen_of(stretches, count - 1)
  if earlier.is_empty() { stretch.screen } else { earlier }
}

// The same, for the latest.
spec fn last_screen_of(stretches: [Stretch], count: Int) -> [Sight] {
  stretch = stretches.get(count - 1) else return []
  if stretch.screen.is_empty() { last_screen_of(stretches, count - 1) } else { stretch.screen }
}

spec fn shows_below_top(screen: [Sight], position: Int) -> Bool {
  any i in 1..screen.size { screen[i].position == position }
}

// Whether a paragraph is below the top of the last screen, and got too little time to be read.
spec fn is_skimmed_below_top(stretches: [Stretch], usual: [UsualMs], position: Int) -> Bool {
  shows_below_top(last_screen_of(stretches, stretches.size), position)
    and percent_taken(stretches, usual, position) < 40
}

// Someone who gave up there counts as a reader, and not as a skimmer.
spec fn is_unreached(stretches: [Stretch], usual: [UsualMs], position: Int) -> Bool {
  is_skimmed_below_top(stretches, usual, position) and not stops_at(stretches, usual, position)
}

// The time that was shared to such paragraphs, among the top `count`.
spec fn unreached_ms(stretches: [Stretch], usual: [UsualMs], count: Int) -> Int {
  if count <= 0 { return 0 }
  unreached_ms(stretches, usual, count - 1)
    + if is_unreached(stretches, usual, count - 1) {
      progress(stretches, usual, count - 1, stretches.size).first_ms
    } else {
      0
    }
}

// ## Lemmas

proof fn no_time_is_added(traces: [Trace], readings: [Reading?], count: Size) {
  require count <= traces.size, count <= readings.size
  require every position in 0..count {
    (readings[position]?.ms else 0) <= traces[position].first_ms + traces[position].again_ms
  }

  claim total_ms(readings[..count]) <= credited_ms(traces[..count])

  if count > 0 { no_time_is_added(traces, readings, count - 1) }
}

proof fn time_is_told_or_unreached(
  stretches: [Stretch],
  usual: [UsualMs],
  traces: [Trace],
  readings: [Reading?],
  count: Size,
) {
  require count <= traces.size, count <= readings.size
  require every position in 0..count {
    traces[position].first_ms + traces[position].again_ms
      == (readings[position]?.ms else 0)
        + if is_unreached(stretches, usual, position) {
          progress(stretches, usual, position, stretches.size).first_ms
        } else {
          0
        }
  }

  claim credited_ms(traces[..count])
    == total_ms(readings[..count]) + unreached_ms(stretches, usual, count)

  if count > 0 {
    time_is_told_or_unreached(stretches, usual, traces, readings, count - 1)
  }
}
