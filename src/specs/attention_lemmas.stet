// The lemmas that several of attention's other parts use.
part of attention

proof fn progress_needs_only_own_stretches(
  a: [Stretch],
  b: [Stretch],
  usual: [UsualMs],
  position: Int,
  count: Size,
) {
  require count <= a.size, count <= b.size
  require every at in 0..count {
    is_idle(a, at) == is_idle(b, at)
      and (is_idle(a, at) or a[at].screen == b[at].screen)
      and (is_idle(a, at) or a[at].ms == b[at].ms or not shows(a[at].screen, position))
  }

  claim progress(a, usual, position, count) == progress(b, usual, position, count)

  if count > 0 {
    progress_needs_only_own_stretches(a, b, usual, position, count - 1)
  }
}

proof fn percents_agree(a: [Stretch], b: [Stretch], usual: [UsualMs], count: Size) {
  require every position in 0..count {
    was_left_idle(a, position) == was_left_idle(b, position)
      and (was_left_idle(a, position)
        or percent_taken(a, usual, position) == percent_taken(b, usual, position))
  }

  claim percents_read(a, usual, count) == percents_read(b, usual, count)

  if count > 0 { percents_agree(a, b, usual, count - 1) }
}

proof fn end_screens_agree(a: [Stretch], b: [Stretch], count: Size) {
  require count <= a.size, count <= b.size
  require every at in 0..count { a[at].screen == b[at].screen }

  claim first_screen_of(a, count) == first_screen_of(b, count)
  claim last_screen_of(a, count) == last_screen_of(b, count)

  if count > 0 { end_screens_agree(a, b, count - 1) }
}

proof fn unseen_has_no_time(stretches: [Stretch], usual: [UsualMs], position: Int, count: Size) {
  claim was_shown(stretches, position) or progress(stretches, usual, position, count).first_ms == 0

  if count > 0 { unseen_has_no_time(stretches, usual, position, count - 1) }
}
