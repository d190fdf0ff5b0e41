// The harm that judging readers by their own pace must never do.
part of attention

spec fn is_read(reading: Reading?) -> Bool {
  reading is some(found) and found.first_time is not :skimmed
}

// Someone who reads five or more paragraphs, all at one pace, is slow at none.
pub proof fn even_pace_is_never_slow(stretches: [Stretch], usual: [UsualMs], percent: Int) {
  require can_be_measured(stretches, usual.size)
  require measure(stretches, usual).count(reading => is_read(reading)) >= 5
  require every position in 0..usual.size {
    if is_read(measure(stretches, usual)[position]) {
      percent_taken(stretches, usual, position) == percent
    }
  }

  claim every position in 0..usual.size { measure(stretches, usual)[position]?.first_time != :slow }

  spec readings = measure(stretches, usual)
  prove every position in 0..usual.size {
    is_read(readings[position])
      == (percent_taken(stretches, usual, position) >= 40
        and not was_left_idle(stretches, position))
  } by {
    unseen_has_no_time(stretches, usual, position, stretches.size)
  }

  percents_are_even(stretches, usual, readings, percent, usual.size)
}

// A paragraph that was left idle has no part in a reader's pace: however long they spent on screens
// that showed only such paragraphs, even while they were there, every reading is the same.
pub proof fn idle_paragraphs_set_no_pace(a: [Stretch], b: [Stretch], usual: [UsualMs]) {
  require can_be_measured(a, usual.size), can_be_measured(b, usual.size), a.size == b.size
  require every at in 0..a.size {
    a[at].screen == b[at].screen and is_idle(a, at) == is_idle(b, at)
  }

  require every at in 0..a.size, position in 0..usual.size {
    a[at].ms == b[at].ms or not shows(a[at].screen, position) or was_left_idle(a, position)
  }

  claim every position in 0..usual.size {
    measure(a, usual)[position] == measure(b, usual)[position]
  }

  prove every position in 0..usual.size {
    if not was_left_idle(a, position) {
      progress(a, usual, position, a.size) == progress(b, usual, position, a.size)
    }
  } by {
    if not was_left_idle(a, position) {
      progress_needs_only_own_stretches(a, b, usual, position, a.size)
    }
  }

  percents_agree(a, b, usual, usual.size)
  end_screens_agree(a, b, a.size)
}

// ## Lemmas

proof fn median_speaks_for_most(in_order: [Int], limit: Int) {
  require in_order.size > 0
  require every i in 0..in_order.size, k in i..in_order.size { in_order[i] <= in_order[k] }

  spec middle = in_order.size / 2
  claim (in_order[middle] <= limit)
    == (2 * in_order.count(percent => percent <= limit) > in_order.size)
}

proof fn percents_are_even(
  stretches: [Stretch],
  usual: [UsualMs],
  readings: [Reading?],
  percent: Int,
  count: Size,
) {
  require count <= readings.size
  require every position in 0..count {
    is_read(readings[position])
        == (percent_taken(stretches, usual, position) >= 40
          and not was_left_idle(stretches, position))
      and (not is_read(readings[position]) or percent_taken(stretches, usual, position) == percent)
  }

  claim percents_read(stretches, usual, count).size
    == readings[..count].count(reading => is_read(reading))
  claim every found in percents_read(stretches, usual, count) { found == percent and found >= 40 }

  if count > 0 {
    percents_are_even(stretches, usual, readings, percent, count - 1)
  }
}
