// The harm that a break must never do. These claims are about `measure`'s answers alone, so they'd
// fail if `progress` and the code shared a mistake. rereading.stet has the rule for rereading with
// no break.
part of attention

// How long a tab was left idle changes no reading.
pub proof fn idle_time_is_ignored(a: [Stretch], b: [Stretch], usual: [UsualMs]) {
  require can_be_measured(a, usual.size),
    can_be_measured(b, usual.size),
    differ_only_in_idle_time(a, b)

  claim every position in 0..usual.size {
    measure(a, usual)[position] == measure(b, usual)[position]
  }

  prove every position in 0..usual.size {
    progress(a, usual, position, a.size) == progress(b, usual, position, a.size)
  }

  percents_agree(a, b, usual, usual.size)
  end_screens_agree(a, b, a.size)
}

spec fn differ_only_in_idle_time(a: [Stretch], b: [Stretch]) -> Bool {
  a.size == b.size and every at in 0..a.size {
    a[at].activity == b[at].activity
      and a[at].screen == b[at].screen
      and (a[at].ms == b[at].ms or (is_idle(a, at) and is_idle(b, at)))
  }
}

// Whatever follows a break, a paragraph that had been read keeps its time or is set aside. So
// picking up the thread is never a return.
pub proof fn rereading_after_a_break_adds_no_time(
  earlier: [Stretch],
  whole: [Stretch],
  usual: [UsualMs],
  position: Size,
) {
  require can_be_measured(earlier, usual.size),
    can_be_measured(whole, usual.size),
    position < usual.size
  require earlier.is_prefix_of(whole), is_idle(earlier, earlier.size - 1)

  claim if measure(earlier, usual)[position] is some(reading)
      and reading.first_time is not :skimmed {
    if measure(whole, usual)[position] is some(later) {
      later.ms == reading.ms
        and later.has_returned == reading.has_returned
        and later.first_time is not :skimmed
    }
  }

  progress_needs_only_own_stretches(earlier, whole, usual, position, earlier.size)
  if progress(whole, usual, position, earlier.size).was_read(usual[position]) {
    progress_stops(whole, usual, position, earlier.size, whole.size)
  }
}

// Nor is it slow reading, and it changes no pace: if all that follows a break is going back over
// what had been read, with no more idling at a paragraph, then every reading stays as it was,
// apart from what goes by the last screen: where the reader gave up, and what they hadn't reached.
pub proof fn rereading_after_a_break_changes_no_pace(
  earlier: [Stretch],
  whole: [Stretch],
  usual: [UsualMs],
) {
  require can_be_measured(earlier, usual.size), can_be_measured(whole, usual.size)
  require earlier.is_prefix_of(whole), is_idle(earlier, earlier.size - 1)
  require every at in earlier.size..whole.size, position in 0..usual.size {
    if shows(whole[at].screen, position) {
      not is_idle(whole, at) and percent_taken(earlier, usual, position) >= 40
    }
  }

  claim every position in 0..usual.size {
    if is_skimmed_below_top(earlier, usual, position) {
      measure(whole, usual)[position]?.first_time is none | some(:skimmed)
    } else {
      without_giving_up(measure(whole, usual)[position])
        == without_giving_up(measure(earlier, usual)[position])
    }
  }

  prove every position in 0..usual.size {
    progress(whole, usual, position, whole.size) == progress(earlier, usual, position, earlier.size)
  } by {
    progress_needs_only_own_stretches(earlier, whole, usual, position, earlier.size)
    progress_stops(whole, usual, position, earlier.size, whole.size)
  }

  prove every position in 0..usual.size {
    was_shown(earlier, position) == was_shown(whole, position)
  } by {
    unseen_has_no_time(earlier, usual, position, earlier.size)
  }

  percents_agree(earlier, whole, usual, usual.size)
  end_screens_agree(earlier, whole, earlier.size)
  end_screens_after_more(whole, earlier.size, whole.size)
}

spec fn without_giving_up(found: Reading?) -> Reading? {
  reading = try found
  Reading { ..reading, has_given_up: false }
}

// A paragraph's time from before a break is never added to its time from after it, and it gets
// none while it's off screen.
pub proof fn sittings_never_add_up(
  stretches: [Stretch],
  usual: [UsualMs],
  position: Size,
  pause: Size,
) {
  require can_be_measured(stretches, usual.size), position < usual.size, is_idle(stretches, pause)

  claim if measure(stretches, usual)[position] is some(reading) {
    reading.ms <= on_screen_ms(stretches, position, 0, pause)
      or reading.ms <= on_screen_ms(stretches, position, pause, stretches.size)
  }

  progress_is_from_one_side(stretches, usual, position, pause, stretches.size)
}

spec fn on_screen_ms(stretches: [Stretch], position: Int, start: Int, end: Int) -> Int {
  claim result >= 0

  if end <= start { return 0 }
  stretch = stretches.get(end - 1) else return 0
  on_screen_ms(stretches, position, start, end - 1)
    + if shows(stretch.screen, position) { stretch.ms } else { 0 }
}

// ## Lemmas

proof fn progress_stops(
  stretches: [Stretch],
  usual: [UsualMs],
  position: Size,
  start: Size,
  count: Size,
) {
  require position < usual.size, start <= count <= stretches.size, is_idle(stretches, start - 1)
  require progress(stretches, usual, position, start).was_read(usual[position])
    or every at in start..count { not shows(stretches[at].screen, position) }

  claim progress(stretches, usual, position, count) == progress(stretches, usual, position, start)

  if count > start { progress_stops(stretches, usual, position, start, count - 1) }
}

proof fn end_screens_after_more(stretches: [Stretch], start: Size, count: Size) {
  require start <= count <= stretches.size

  claim first_screen_of(stretches, count) == first_screen_of(stretches, start)
    or every at in 0..start { stretches[at].screen.is_empty() }
  claim last_screen_of(stretches, count) == last_screen_of(stretches, start)
    or any at in start..count { last_screen_of(stretches, count) == stretches[at].screen }

  if count > start { end_screens_after_more(stretches, start, count - 1) }
}

proof fn progress_is_from_one_side(
  stretches: [Stretch],
  usual: [UsualMs],
  position: Size,
  pause: Size,
  count: Size,
) {
  require position < usual.size, count <= stretches.size, is_idle(stretches, pause)

  spec found = progress(stretches, usual, position, count)
  spec ms = found.first_ms + found.again_ms
  claim if count <= pause {
    ms <= on_screen_ms(stretches, position, 0, count)
  } else {
    ms <= on_screen_ms(stretches, position, pause, count)
      or (not found.is_in_sitting and ms <= on_screen_ms(stretches, position, 0, pause))
  }

  if count > 0 {
    progress_is_from_one_side(stretches, usual, position, pause, count - 1)
  }
}
