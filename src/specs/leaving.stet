// Where a visit gives up, in README.md's words, and the harm that counting it must never do.
part of attention

// As many paragraphs are above the middle one as below it, or else one more.
spec fn is_middle(screen: [Sight], position: Int) -> Bool {
  any above in 0..screen.size {
    screen[above].position == position and 0 <= above - (screen.size - 1 - above) <= 1
  }
}

spec fn stops_at(stretches: [Stretch], usual: [UsualMs], position: Int) -> Bool {
  percents_read(stretches, usual, usual.size).size >= 3
    and not was_shown(stretches, usual.size - 1)
    and is_middle(last_screen_of(stretches, stretches.size), position)
}

spec fn is_given_up(reading: Reading?) -> Bool { reading is some(found) and found.has_given_up }

// A visit whose last screen was idle gave up nowhere.
pub proof fn idle_ending_is_no_giving_up(stretches: [Stretch], usual: [UsualMs], at: Size) {
  require can_be_measured(stretches, usual.size), at < stretches.size, is_idle(stretches, at)
  require not stretches[at].screen.is_empty()
  require every later in at + 1..stretches.size { stretches[later].screen.is_empty() }

  claim every position in 0..usual.size { not is_given_up(measure(stretches, usual)[position]) }

  empty_screens_are_passed_over(stretches, at + 1, stretches.size)
}

// If `b` is the visit `a` with more of its stretches left idle, it gives up nowhere that `a`
// didn't.
pub proof fn idling_never_causes_giving_up(a: [Stretch], b: [Stretch], usual: [UsualMs]) {
  require can_be_measured(a, usual.size), can_be_measured(b, usual.size), is_idler(b, a)

  claim every position in 0..usual.size {
    if is_given_up(measure(b, usual)[position]) { is_given_up(measure(a, usual)[position]) }
  }

  end_screens_agree(a, b, a.size)
  idling_reads_no_more(a, b, usual, usual.size)
}

spec fn is_idler(b: [Stretch], a: [Stretch]) -> Bool {
  a.size == b.size and every at in 0..a.size {
    a[at].screen == b[at].screen
      and (is_idle(b, at) or (not is_idle(a, at) and a[at].ms == b[at].ms))
  }
}

// ## Lemmas

proof fn empty_screens_are_passed_over(stretches: [Stretch], start: Size, count: Size) {
  require start <= count <= stretches.size
  require every at in start..count { stretches[at].screen.is_empty() }

  claim last_screen_of(stretches, count) == last_screen_of(stretches, start)

  if count > start { empty_screens_are_passed_over(stretches, start, count - 1) }
}

proof fn idling_reads_no_more(a: [Stretch], b: [Stretch], usual: [UsualMs], count: Size) {
  require is_idler(b, a), count <= usual.size

  claim percents_read(b, usual, count).size <= percents_read(a, usual, count).size

  if count > 0 {
    idling_reads_no_more(a, b, usual, count - 1)
    idling_gets_no_further(a, b, usual, count - 1, a.size)
  }
}

proof fn idling_gets_no_further(
  a: [Stretch],
  b: [Stretch],
  usual: [UsualMs],
  position: Size,
  count: Size,
) {
  require is_idler(b, a), position < usual.size, count <= a.size

  spec busy = progress(a, usual, position, count)
  spec idler = progress(b, usual, position, count)
  claim busy.first_ms >= 0
  claim busy.was_read(usual[position])
    or (not idler.was_read(usual[position])
      and (not idler.is_in_sitting or (busy.is_in_sitting and idler.first_ms <= busy.first_ms)))

  if count > 0 { idling_gets_no_further(a, b, usual, position, count - 1) }
}
