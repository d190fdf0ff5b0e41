// What the traces hold partway through a visit. These terms are only steps in proving that `follow`
// agrees with `progress`, the slow model. They're no rules, so they may call a trace's own methods.
part of attention

spec fn credited_ms(traces: [Trace]) -> Int { traces.sum(trace => trace.first_ms + trace.again_ms) }

// Whether a trace holds what the rules say, while the reader is in this sitting.
spec fn Trace.follows(self, progress: Progress, sitting: Int) -> Bool {
  @first_ms == progress.first_ms
    and @again_ms == progress.again_ms
    and @passed_percent == progress.passed_percent
    and @is_revisited == progress.is_revisited
    and (@sitting == sitting) == progress.is_in_sitting
    and (@sitting else 0) <= sitting
}

// ## After the first `count` stretches

// They have no more than the time that wasn't idle, and all of it if there has been no break.
spec fn have_the_time(traces: [Trace], stretches: [Stretch], count: Int, sitting: Int) -> Bool {
  credited_ms(traces) <= busy_ms(stretches, count)
    and (every trace in traces {
      trace.sitting is not none or trace.first_ms + trace.again_ms == 0
    })
    and if every at in 0..count { not is_idle(stretches, at) } {
      are_from_sitting(traces, sitting) and credited_ms(traces) == busy_ms(stretches, count)
    }
}

spec fn know_what_was_shown(traces: [Trace], stretches: [Stretch], count: Int) -> Bool {
  count <= stretches.size and every position, trace in traces {
    (trace.was_left_idle == any at in 0..count {
      is_idle(stretches, at) and shows(stretches[at].screen, position)
    }) and trace.was_shown() == any at in 0..count { shows(stretches[at].screen, position) }
  }
}

spec fn follow_the_rules(
  traces: [Trace],
  stretches: [Stretch],
  usual: [UsualMs],
  count: Int,
  sitting: Int,
) -> Bool {
  every position, trace in traces {
    trace.follows(progress(stretches, usual, position, count), sitting)
  }
}

// Passing a paragraph above `end` again would change nothing.
spec fn are_passed_above(traces: [Trace], usual: [UsualMs], sitting: Size, end: Int) -> Bool {
  traces.size == usual.size and every position, trace in traces {
    if position < end and trace.can_be_passed(usual[position], sitting) {
      trace.passed_percent == 0
    }
  }
}

// ## Within a stretch

// Whether the top `count` paragraphs on screen have had their shares, and nothing else has changed.
spec fn are_credited(
  traces: [Trace],
  earlier: [Trace],
  stretch: Stretch,
  usual: [UsualMs],
  sitting: Size,
  count: Int,
) -> Bool {
  traces.size == earlier.size == usual.size and every position, trace in earlier {
    if stretch.screen.find_where(sight => sight.position == position) is some(i) and i < count {
      ms = portion_ms(stretch.ms, stretch.screen, usual, i)
      traces[position].is_credited(trace, ms, stretch.screen[i].percent, usual[position], sitting)
    } else {
      traces[position] == trace
    }
  }
}

spec fn Trace.is_credited(
  self,
  earlier: Trace,
  ms: Int,
  percent: Percent,
  usual_ms: UsualMs,
  sitting: Size,
) -> Bool {
  0 <= ms
    and earlier.first_ms + earlier.again_ms + ms <= 86_400_000
    and self == earlier.credited(ms, percent, usual_ms, sitting)
}

// Whether they've gained at most `ms`, and all of it unless some of their time was from before a
// break.
spec fn have_gained(traces: [Trace], earlier: [Trace], ms: Int, sitting: Int) -> Bool {
  credited_ms(traces) <= credited_ms(earlier) + ms
    and if are_from_sitting(earlier, sitting) {
      are_from_sitting(traces, sitting) and credited_ms(traces) == credited_ms(earlier) + ms
    }
}

spec fn are_from_sitting(traces: [Trace], sitting: Int) -> Bool {
  every trace in traces {
    trace.sitting == sitting or (trace.sitting is none and trace.first_ms + trace.again_ms == 0)
  }
}
