// What rereading is, in README.md's words, and the harm that it must never do.
part of attention

spec fn percent_shown(screen: [Sight], position: Int) -> Int {
  i = screen.find_where(sight => sight.position == position) else return 0
  screen[i].percent
}

// Whether a screen lists a later paragraph, no earlier one, and under half of this one, or none.
spec fn is_past(screen: [Sight], position: Int) -> Bool {
  (any sight in screen { sight.position > position })
    and (every sight in screen { sight.position >= position })
    and percent_shown(screen, position) < 50
}

// Whether the stretch at `passed` was past a paragraph that had been read, and the later one at
// `back` showed more of it.
spec fn goes_back(
  stretches: [Stretch],
  usual: [UsualMs],
  position: Int,
  passed: Int,
  back: Int,
) -> Bool {
  0 <= passed < back < stretches.size
    and usual.get(position) is some(usual_ms)
    and progress(stretches, usual, position, passed).was_read(usual_ms)
    and is_past(stretches[passed].screen, position)
    and percent_shown(stretches[back].screen, position)
      > percent_shown(stretches[passed].screen, position)
}

// Once a reader goes back to a paragraph, its first time through is over. `measure` says that pace
// and being slow go by that time alone.
pub proof fn going_back_ends_the_first_time(
  stretches: [Stretch],
  usual: [UsualMs],
  position: Int,
  passed: Int,
  back: Int,
  count: Size,
) {
  require goes_back(stretches, usual, position, passed, back), back <= count <= stretches.size

  claim progress(stretches, usual, position, count).first_ms
    == progress(stretches, usual, position, back).first_ms
}
