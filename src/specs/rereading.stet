// What rereading is, in README.md's words, and the harm that it must never do.
part of attention

spec fn percent_shown(screen: [Sight], position: Int) -> Int {
  i = screen.find_where(sight => sight.position == position) else return 0
  screen[i].percent
}

// Whether a screen lists a later paragraph, no earlier one, and under half of this one, or none.
spec fn is_past(screen: [Sight], position: Int) -> Bool {
  (any sight in screen { sight.position > position })
    and (every sight in screen { sight.position >= position })
    and percent_shown(screen, position) < 50
}

// Whether the stretch at `passed` was past a paragraph that had been read, and the later one at
// `back` showed more of it.
spec fn goes_back(
  stretches: [Stretch],
  usual: [UsualMs],
  position: Int,
  passed: Int,
  back: Int,
) -> Bool {
  0 <= passed < back < stretches.size
    and usual.get(position) is some(usual_ms)
    and progress(stretches, usual, position, passed).was_read(usual_ms)
    and is_past(stretches[passed].screen, position)
    and percent_shown(stretches[back].screen, position)
      > percent_shown(stretches[passed].screen, position)
}

// Once a reader goes back to a paragraph, its first time through is over. `measure` says that pace
// and being slow go by that time alone.
pub proof fn going_back_ends_the_first_time(
  stretches: [Stretch],
  usual: [UsualMs],
  position: Int,
  passed: Int,
  back: Int,
  count: Size,
) {
  require goes_back(stretches, usual, position, passed, back), back <= count <= stretches.size

  claim progress(stretches, usual, position, count).first_ms
    == progress(stretches, usual, position, back).first_ms

  passing_is_remembered(stretches, usual, position, passed, back, count)
}

// However long a reader spends on screens that show only what they're rereading, they're slow at
// the same paragraphs, and skim the same ones.
pub proof fn rereading_is_never_slow(a: [Stretch], b: [Stretch], usual: [UsualMs]) {
  require can_be_measured(a, usual.size),
    can_be_measured(b, usual.size),
    differ_only_in_rereading(a, b, usual)

  claim every position in 0..usual.size {
    measure(a, usual)[position]?.first_time == measure(b, usual)[position]?.first_time
  }

  prove every position in 0..usual.size {
    percent_taken(a, usual, position) == percent_taken(b, usual, position)
  } by {
    first_times_agree(a, b, usual, position, a.size)
  }

  percents_agree(a, b, usual, usual.size)
  end_screens_agree(a, b, a.size)
}

spec fn is_rereading(stretches: [Stretch], usual: [UsualMs], position: Int, at: Int) -> Bool {
  any back in 0..=at, passed in 0..back { goes_back(stretches, usual, position, passed, back) }
}

spec fn differ_only_in_rereading(a: [Stretch], b: [Stretch], usual: [UsualMs]) -> Bool {
  a.size == b.size and every at in 0..a.size {
    a[at].screen == b[at].screen
      and is_idle(a, at) == is_idle(b, at)
      and (a[at].ms == b[at].ms
        or every sight in a[at].screen { is_rereading(a, usual, sight.position, at) })
  }
}

// ## Lemmas

proof fn passing_is_remembered(
  stretches: [Stretch],
  usual: [UsualMs],
  position: Int,
  passed: Int,
  back: Int,
  count: Size,
) {
  require goes_back(stretches, usual, position, passed, back), passed < count <= stretches.size

  spec found = progress(stretches, usual, position, count)
  claim found.was_read(usual[position])
  claim if found.is_in_sitting {
    (found.passed_percent else 100) <= percent_shown(stretches[passed].screen, position)
      and (count <= back or found.is_revisited)
  }

  claim count < back or found.first_ms == progress(stretches, usual, position, back).first_ms

  if count > passed + 1 {
    passing_is_remembered(stretches, usual, position, passed, back, count - 1)
  }
}

proof fn first_times_agree(
  a: [Stretch],
  b: [Stretch],
  usual: [UsualMs],
  position: Size,
  count: Size,
) {
  require differ_only_in_rereading(a, b, usual), position < usual.size, count <= a.size

  spec found = progress(a, usual, position, count)
  claim Progress { ..progress(b, usual, position, count), again_ms: found.again_ms } == found

  if count > 0 {
    first_times_agree(a, b, usual, position, count - 1)
    spec earlier = progress(a, usual, position, count - 1)
    prove every back in 0..count, passed in 0..back {
      if goes_back(a, usual, position, passed, back) {
        earlier.was_read(usual[position]) and (found.is_revisited or not found.is_in_sitting)
      }
    } by {
      passing_is_remembered(a, usual, position, passed, back, count - 1)
    }
  }
}
