// Works out from one visit's stretches how the reader took each paragraph.
part specs/attention, specs/attention_lemmas, specs/traces
part specs/breaks, specs/leaving, specs/pace, specs/rereading

import server/store
import ./names { max_paragraphs, Position }
import ./paragraphs { UsualMs }
import ./report { Ms, Percent, Sight, Stretch }

const max_pause_ms = 60_000

// These are percentages of a paragraph's usual reading time.
const min_read_percent = 40
const fixed_slow_percent = 150  // This and the next are for a reader whose own pace isn't known.
const fixed_first_screen_slow_percent = 225
const min_pace_percent = 80
const min_return_percent = 25

const min_paragraphs_for_pace = 5
const min_paragraphs_to_give_up = 3

const min_return_ms = 1_000  // Less than this is only scrolling past.

// With less than this left at the top of the screen, the reader has moved on from a paragraph.
const min_current_percent = 50

// How a reader took a paragraph the first time through.
pub type FirstTime = skimmed | read | slow

// What one visit shows about one paragraph. `ms` includes any rereading. Giving up changes neither
// that nor `first_time`. The flags stand together so that they share a word.
pub data Reading { first_time: FirstTime, has_returned: Bool, has_given_up: Bool = false, ms: Size }

pub Reading is store.Row { first_time as "pace" }  // That's its name in data that's already saved.

// What's known about a paragraph partway through a visit.
type Trace {
  first_ms: Size = 0,
  again_ms: Size = 0,
  sitting: Size? = none,        // The sitting that its time is from, if it has been seen.
  passed_percent: Int? = none,  // The least of it that was on a screen which had passed it.
  is_revisited: Bool = false,
  was_left_idle: Bool = false,
}

// Returns whether the stretches show only paragraphs that exist.
pub fn fits(stretches: [Stretch], paragraph_count: Size) -> Bool {
  stretches.all(stretch => stretch.screen.all(sight => sight.position < paragraph_count))
}

// Returns a reading for each paragraph, or none if it wasn't seen, it was left idle, or the reader
// may not have reached it. `usual` has each paragraph's usual reading time.
pub fn measure(stretches: [Stretch], usual: [UsualMs]) -> List<Reading?> {
  require fits(stretches, usual.size)
  proved require can_be_measured(stretches, usual.size)

  claim never panics
  claim terminates
  claim result.size == usual.size

  // **Time.** No more is shared than the page was visible, even with idle time left out.
  claim total_ms(result) <= visible_ms(stretches)
  claim total_ms(result) <= busy_ms(stretches, stretches.size)

  // **Idle tabs.** Nothing is concluded about a paragraph that was on an idle screen. Every other
  // paragraph that was shown gets a reading, unless the reader may not have reached it.
  claim every position in 0..usual.size {
    (result[position] is not none)
      == (was_shown(stretches, position)
        and not was_left_idle(stretches, position)
        and not is_unreached(stretches, usual, position))
  }

  // In a visit with no break, no other time is lost.
  claim if every at in 0..stretches.size { not is_idle(stretches, at) } {
    total_ms(result) + unreached_ms(stretches, usual, usual.size)
      == busy_ms(stretches, stretches.size)
  }

  // Each reading is the one that the rules give.
  claim every position in 0..usual.size {
    if result[position] is some(reading) {
      progress(stretches, usual, position, stretches.size).is_told_by(
        reading,
        usual[position],
        percents_read(stretches, usual, usual.size),
        shows_below_top(first_screen_of(stretches, stretches.size), position),
      ) and reading.has_given_up == stops_at(stretches, usual, position)
    }
  }

  // **Giving up.** It's at one paragraph at most, and nowhere if the last one was on screen.
  claim every a in 0..usual.size, b in 0..usual.size {
    if is_given_up(result[a]) and is_given_up(result[b]) { a == b }
  }

  claim if was_shown(stretches, usual.size - 1) {
    every reading in result { not is_given_up(reading) }
  }

  traces = follow(stretches, usual)
  var percents = List<Int>()
  for position, trace in traces {
    invariant percents == percents_read(stretches, usual, position)

    if not trace.was_left_idle and trace.was_read(usual[position]) {
      percents.push(trace.first_percent(usual[position]))
    }
  }

  pace = own_pace(percents)
  first_screen = stretches.first_where(stretch => not stretch.screen.is_empty())?.screen[..] else []
  last_screen = stretches.last_where(stretch => not stretch.screen.is_empty())?.screen[..] else []
  prove first_screen == first_screen_of(stretches, stretches.size)
  prove last_screen == last_screen_of(stretches, stretches.size)
  given_up_at = where_given_up(last_screen, traces, read_count: percents.size)

  // Below the top of the first screen, a paragraph gets a full share before any scrolling, and more
  // as it moves up. Below the top of the last, it never gets to move up.
  is_below_top_of_first = below_top(first_screen, usual.size)
  is_below_top_of_last = below_top(last_screen, usual.size)
  readings = List.filled_by(
    usual.size,
    position => traces[position].reading(
      usual[position],
      slow_percent: min_slow_percent(pace, is_below_top_of_first[position]),
      has_given_up: given_up_at == position,
      is_below_top_of_last: is_below_top_of_last[position],
    ),
  )

  proof no_time_is_added(traces, readings, usual.size)
  proof if every at in 0..stretches.size { not is_idle(stretches, at) } {
    time_is_told_or_unreached(stretches, usual, traces, readings, usual.size)
  }

  readings
}

// Goes through the stretches in order, and returns what's then known about each paragraph.
fn follow(stretches: [Stretch], usual: [UsualMs]) -> List<Trace> {
  proved require can_be_measured(stretches, usual.size)

  claim never panics
  claim terminates
  claim result.size == usual.size
  claim credited_ms(result) <= busy_ms(stretches, stretches.size)
  claim if every at in 0..stretches.size { not is_idle(stretches, at) } {
    credited_ms(result) == busy_ms(stretches, stretches.size)
  }

  claim every position, trace in result {
    trace.was_left_idle == was_left_idle(stretches, position)
      and trace.was_shown() == was_shown(stretches, position)
      and (trace.sitting is not none or trace.first_ms + trace.again_ms == 0)
      and trace.first_ms == progress(stretches, usual, position, stretches.size).first_ms
      and trace.again_ms == progress(stretches, usual, position, stretches.size).again_ms
  }

  var traces = List.filled(usual.size, Trace {})
  var sitting: Size = 0  // A sitting lasts from one break to the next, and is named by its start.

  // This changes no answer, and only saves time. A screen passes all that has been read above its
  // top, so `pass` needn't go through those paragraphs again for the next one.
  var passed_above: Size = 0
  for at, stretch in stretches {
    invariant traces.size == usual.size and sitting <= at
    invariant have_the_time(traces, stretches, at, sitting)
    invariant know_what_was_shown(traces, stretches, at)
    invariant follow_the_rules(traces, stretches, usual, at, sitting)
    invariant are_passed_above(traces, usual, sitting, passed_above)

    if is_idle_stretch(stretches, at) {
      leave_idle(edit traces, stretch.screen)
      sitting = at + 1
    } else if stretch.screen.first() is some(top) {
      pass(edit traces, stretch.screen, usual, sitting, start: passed_above)
      credit(edit traces, stretch, usual, sitting)
      passed_above = top.position
    }
  }

  traces
}

// A stretch is idle unless it's short and the reader was there at both of its ends. So an absence
// is idle even if the page reports it in small pieces, or the screen locks partway through.
fn is_idle_stretch(stretches: [Stretch], at: Size) -> Bool {
  claim result == is_idle(stretches, at)

  stretches[at].activity is not :active
    or stretches[at].ms > max_pause_ms
    or stretches.get(at - 1)?.activity == :quiet
    or stretches.get(at + 1)?.activity == :hidden
}

// Nobody knows how much of an idle stretch was reading. Counting any of it could make its
// paragraphs look hard, and counting none could make them look skimmed, so they're set aside.
fn leave_idle(edit traces: [Trace], screen: [Sight]) {
  claim credited_ms(traces) == credited_ms(old traces)
  claim every position in 0..traces.size {
    traces[position].was_left_idle
      == ((old traces)[position].was_left_idle or shows(screen, position))
  }

  for sight in screen { traces[sight.position].was_left_idle = true }
}

// Notes the paragraphs from `start` on that this screen has passed.
fn pass(edit traces: [Trace], screen: [Sight], usual: [UsualMs], sitting: Size, start: Size) {
  proved require traces.size == usual.size and every sight in screen { sight.position < usual.size }
  proved require screen.size > 0
  proved require every i in 1..screen.size { screen[0].position < screen[i].position }

  claim never panics
  claim traces.size == usual.size and credited_ms(traces) == credited_ms(old traces)
  claim every position, earlier in old traces {
    spec is_passed = position >= start
      and is_past(screen, position)
      and earlier.can_be_passed(usual[position], sitting)
    spec passed_percent = min(percent_shown(screen, position), earlier.passed_percent else 100)
    traces[position] == if is_passed { Trace { ..earlier, passed_percent } } else { earlier }
  }

  top = screen[0]
  is_top_passed = screen.size > 1 and top.percent < min_current_percent
  for position in start..top.position + Int(is_top_passed) {
    edit trace = traces[position]
    if trace.can_be_passed(usual[position], sitting) {
      percent = if position == top.position { top.percent } else { 0 }
      trace.passed_percent = min(percent, trace.passed_percent else 100)
    }
  }
}

// Gives each paragraph on screen its share of a stretch.
fn credit(edit traces: [Trace], stretch: Stretch, usual: [UsualMs], sitting: Size) {
  proved require traces.size == usual.size and stretch.ms <= max_pause_ms
  proved require every sight in stretch.screen { sight.position < usual.size }
  proved require stretch.screen.size > 0 and credited_ms(traces) + stretch.ms <= 86_400_000

  claim never panics
  claim traces.size == usual.size
  claim are_credited(traces, old traces, stretch, usual, sitting, stretch.screen.size)
  claim have_gained(traces, old traces, stretch.ms, sitting)

  shares = share(stretch.ms, stretch.screen, usual)
  for i, sight in stretch.screen {
    invariant are_credited(traces, old traces, stretch, usual, sitting, i)
    invariant have_gained(traces, old traces, shares[..i].sum(), sitting)

    prove stretch.screen.find_where(each => each.position == sight.position) == i
    edit trace = traces[sight.position]
    trace = trace.credited(shares[i], sight.percent, usual[sight.position], sitting)
  }
}

// Shares a stretch among the paragraphs on screen, by how much of each there was to read. What one
// share loses by rounding is carried to the next.
fn share(ms: Ms, screen: [Sight], usual: [UsualMs]) -> List<Size> {
  proved require ms <= max_pause_ms and screen.size <= max_paragraphs
  proved require every sight in screen { sight.position < usual.size }

  claim never panics
  claim result.size == screen.size
  claim result.sum() == if screen.is_empty() { 0 } else { ms }
  claim every i in 0..screen.size { result[i] == portion_ms(ms, screen, usual, i) }

  weights = screen.map(sight => usual[sight.position] * sight.percent)
  total = weights.sum()
  var shares = List<Size>(), carry = 0
  for at, weight in weights {
    invariant shares.size == at
    invariant if total > 0 {
      0 <= carry < total and shares.sum() * total + carry == ms * weights[..at].sum()
    }

    invariant weights[..at].sum() == amount_to_read(screen[..at], usual)
    invariant shares.sum() == ms_for_top(ms, screen, usual, at)
    invariant every i in 0..at { shares[i] == portion_ms(ms, screen, usual, i) }

    due = ms * weight + carry
    shares.push(due / total)
    carry = due % total
    prove total == amount_to_read(screen, usual) and total > 0
    prove weights[..at + 1].sum() == amount_to_read(screen[..at + 1], usual)
    prove shares.sum() * total + carry == ms * weights[..at + 1].sum()
    prove shares.sum() == ms_for_top(ms, screen, usual, at + 1)
    prove shares[at] == portion_ms(ms, screen, usual, at) by {
      unfold portion_ms(ms, screen, usual, at)
    }
  }

  shares
}

// Returns for each paragraph whether the screen lists it, other than at its top.
fn below_top(screen: [Sight], paragraph_count: Size) -> List<Bool> {
  claim result.size == paragraph_count
  claim every position in 0..paragraph_count {
    result[position] == shows_below_top(screen, position)
  }

  var is_listed = List.filled(paragraph_count, false)
  for i in 1..screen.size { is_listed[screen[i].position] = true }
  is_listed
}

// Returns the middle of the last screen, if the reader got into the article and never saw its end.
// If that paragraph was left idle, it gets no reading, so the visit gives up nowhere.
fn where_given_up(last_screen: [Sight], traces: [Trace], read_count: Size) -> Position? {
  claim never panics
  claim every position: Int {
    (result == position)
      == (read_count >= 3
        and traces.last() is some(end)
        and not end.was_shown()
        and is_middle(last_screen, position))
  }

  if read_count < min_paragraphs_to_give_up or (try traces.last()).was_shown() { return none }
  last_screen.get(last_screen.size / 2)?.position
}

// Returns a reader's pace, if it's known. `percents` has what they took for each paragraph that
// they read.
fn own_pace(percents: [Int]) -> Int? {
  proved require every percent in percents { 0 <= percent <= 8_640_000 }

  claim never panics
  claim (result is none) == (percents.size < 5)
  claim if result is some(pace) {
    80 <= pace <= 8_640_000
      and every limit: Int { (pace <= limit) == is_pace_within(percents, limit) }
  }

  if percents.size < min_paragraphs_for_pace { return none }
  in_order = percents.sorted()
  median = in_order[percents.size / 2]
  prove every limit: Int {
    (median <= limit) == (2 * percents.count(percent => percent <= limit) > percents.size)
  } by {
    median_speaks_for_most(in_order, limit)
  }

  max(median, min_pace_percent)
}

// Returns the percentage of a paragraph's usual time from which a reader is slow.
fn min_slow_percent(pace: Int?, is_below_top_of_first: Bool) -> Int {
  match pace {
    some(percent) => if is_below_top_of_first { 2 * percent } else { (4 * percent).ceil_div(3) }
    none => if is_below_top_of_first { fixed_first_screen_slow_percent } else { fixed_slow_percent }
  }
}

// Returns the trace after `ms` on a screen that showed `percent` of the paragraph.
fn Trace.credited(self, ms: Size, percent: Percent, usual_ms: UsualMs, sitting: Size) -> Trace {
  claim result.first_ms + result.again_ms <= @first_ms + @again_ms + ms

  var trace = self
  if @sitting != sitting {
    // After a break, people go back to pick up the thread, however easy the text was. So what
    // they'd read gets no more time, and what they'd only skimmed starts again.
    if @was_read(usual_ms) { return self }
    trace.sitting = sitting
    trace.first_ms = 0
  }

  if @passed_percent is some(least) and percent > least { trace.is_revisited = true }
  if trace.is_revisited { trace.again_ms += ms } else { trace.first_ms += ms }
  trace
}

// Going back to something that was only skimmed is reading it for the first time.
fn Trace.can_be_passed(self, usual_ms: UsualMs, sitting: Size) -> Bool {
  @sitting == sitting and @was_read(usual_ms)
}

fn Trace.first_percent(self, usual_ms: UsualMs) -> Size { @first_ms * 100 / usual_ms }

fn Trace.was_read(self, usual_ms: UsualMs) -> Bool { @first_percent(usual_ms) >= min_read_percent }

fn Trace.was_shown(self) -> Bool { @was_left_idle or @sitting is not none }

fn Trace.reading(
  self,
  usual_ms: UsualMs,
  slow_percent: Int,
  has_given_up: Bool,
  is_below_top_of_last: Bool,
) -> Reading? {
  if @was_left_idle or @sitting is none { return none }
  if is_below_top_of_last and not @was_read(usual_ms) and not has_given_up { return none }
  Reading {
    first_time: @first_time(usual_ms, slow_percent),
    has_returned: @again_ms >= max(usual_ms * min_return_percent / 100, min_return_ms),
    ms: @first_ms + @again_ms,
    has_given_up,
  }
}

fn Trace.first_time(self, usual_ms: UsualMs, slow_percent: Int) -> FirstTime {
  if not @was_read(usual_ms) {
    :skimmed
  } else if @first_percent(usual_ms) < slow_percent {
    :read
  } else {
    :slow
  }
}
