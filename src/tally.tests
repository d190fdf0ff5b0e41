import random
import ./paragraphs { UsualMs }
import ./report { Sight, Stretch }

test "a paragraph is hard once a third of twenty or more readers struggle" {
  expect Tally { readers: 19, struggled: 19 }.verdict() == :too_few
  expect Tally { readers: 21, struggled: 7, skimmers: 99 }.verdict() == :hard
  expect Tally { readers: 22, struggled: 7, skimmers: 22 }.verdict() == :fine
  expect Tally { readers: 9, struggled: 9, skimmers: 11 }.verdict() == :skimmed
  expect Tally { readers: 10, skimmers: 10 }.verdict() == :too_few
  expect Tally {}.verdict() == :too_few
}

fn of(struggled: Size, readers: Size) -> Tally { Tally { readers, struggled } }

// From 50 in 100, the z-scores of 36 and 37 are -2.00 and -1.85.
test "a rewrite helped or hurt only if the change is more than chance" {
  expect of(36, 100).effect([of(50, 100)]) == :helped
  expect of(37, 100).effect([of(50, 100)]) == :unclear
  expect of(50, 100).effect([of(36, 100)]) == :hurt
  expect of(0, 20).effect([of(0, 20)]) == :unclear
  expect of(20, 20).effect([of(20, 20)]) == :unclear
}

test "a rewrite is compared with the latest wording that had enough readers" {
  expect of(0, 20).effect([of(0, 19), of(20, 20), of(0, 20)]) == :helped
  expect of(0, 20).effect([of(19, 19)]) == :too_few
  expect of(0, 19).effect([of(20, 20)]) == :too_few
}

fn heads(struggled: Size, readers: Size) -> Headcount { Headcount { readers, struggled } }

// Against none in 20, the z-scores of 7 and 8 are 2.91 and 3.16.
test "an unchanged paragraph has to differ by more than three standard errors" {
  expect heads(0, 20).effect(heads(7, 20), rewrite_margin) == :helped
  expect heads(0, 20).effect(heads(7, 20), unchanged_margin) == :unclear
  expect heads(0, 20).effect(heads(8, 20), unchanged_margin) == :helped
  expect heads(8, 20).effect(heads(0, 20), unchanged_margin) == :hurt
  expect heads(0, 20).effect(heads(19, 19), unchanged_margin) == :too_few
  expect heads(0, 19).effect(heads(20, 20), unchanged_margin) == :too_few
}

// Floats put the last two pairs just over.
test "exactly three standard errors isn't more" {
  (a, b) = each(
    (heads(0, 36), heads(8, 36)),
    (heads(21, 21), heads(28, 42)),
    (heads(4, 30), heads(21, 45)),
  )
  expect a.effect(b, unchanged_margin) == :unclear and b.effect(a, unchanged_margin) == :unclear
  expect a.effect(b, 299) != :unclear
}

test "the largest headcounts can be compared" {
  expect heads(1 << 54, 1 << 56).effect(heads(1 << 55, 1 << 56), unchanged_margin) == :helped
}

test "an effect is what the z-test gives in floats, away from a tie" (counts: [u8; 4], margin: u8) {
  (a, b) =
    (heads(counts[0], 20 + counts[0] + counts[1]), heads(counts[2], 20 + counts[2] + counts[3]))
  change = F64(a.struggled) / F64(a.readers) - F64(b.struggled) / F64(b.readers)
  pooled = F64(a.struggled + b.struggled) / F64(a.readers + b.readers)
  error = (pooled * (1.0 - pooled) * (1.0 / F64(a.readers) + 1.0 / F64(b.readers))).sqrt()
  excess = change.abs() - F64(margin) / 50.0 * error
  effect = a.effect(b, 2 * margin)
  if excess < -1e-9 { expect effect == :unclear }
  if excess > 1e-9 {
    expect effect == if change < 0.0 { :helped } else { :hurt }
  }
}

// ## A simulated audience
// These readers go through an article line by line, on screens of different heights, and scroll as
// their eyes move down. The collector sees only their screens.

const line_ms = 2_500
const paragraph_lines: List<Int> = [5, 8, 4, 7, 6, 9, 5, 6, 8, 4, 7, 6]

fn screen_at(top: Int, height: Int) -> List<Sight> {
  var screen = List<Sight>(), start = 0
  for position, lines in paragraph_lines {
    shown = min(start + lines, top + height) - max(start, top)
    if shown > 0 {
      screen.push(Sight { position, percent: shown * 100 / lines })
    }

    start += lines
  }

  screen
}

// The paragraph at `hard` takes three times as long, the tab is left idle at `idle`, and the reader
// leaves halfway through `leave`.
fn simulated_visit(
  edit rng: random.Rng,
  hard: Int?,
  idle: Int?,
  leave: Int?,
  percent: Int,
) -> List<Stretch> {
  height = 12 + rng.below(14)
  lowest_eye_line = height * (40 + rng.below(50)) / 100
  step = 2 + rng.below(6)
  own_line_ms = line_ms * (70 + rng.below(60)) / 100 * percent / 100
  var stretches = List<Stretch>(), top = 0, line = 0, ms = 0
  for position, lines in paragraph_lines {
    if idle == position { ms += 61_000 + rng.below(600_000) }
    for _ in 0..if leave == position { lines / 2 } else { lines } {
      if line >= top + lowest_eye_line {
        stretches.push(Stretch { activity: :active, ms, screen: screen_at(top, height) })
        top += step
        ms = 0
      }

      ms += own_line_ms * (if hard == position { 3 } else { 1 })
      line += 1
    }

    if leave == position { break }
  }

  stretches + [Stretch { activity: :active, ms, screen: screen_at(top, height) }]
}

// Every other visitor leaves the tab idle at `idle`, and leaves at `leave`. On average, they take
// `percent` of the usual time.
fn audience(hard: Int?, idle: Int?, leave: Int? = none, percent: Int = 100) -> List<Tally> {
  usual: List<UsualMs> = paragraph_lines.map(lines => lines * line_ms)
  var rng = random.new(1), tallies = List.filled(usual.size, Tally {})
  for visit in 0..200 {
    (own_idle, own_leave) = if visit % 2 == 0 { (idle, leave) } else { (none, none) }
    stretches = simulated_visit(edit rng, hard, own_idle, own_leave, percent)
    for position, found in attention.measure(stretches, usual) {
      if found is some(reading) { tallies[position].count(reading, 1) }
    }
  }

  tallies
}

// Scrolling can't tell apart the paragraphs that share a screen, so neighbors may be blamed too.
test "a hard paragraph is found past the first screen, and nothing over a screen away is blamed" {
  hard = each(1..12)
  tallies = audience(hard, idle: none)
  match hard {
    // These two are on most first screens, where it takes more to be slow. README.md gives the
    // limit.
    1 => {
      expect tallies[..4].map(tally => tally.verdict()) == [:fine, :fine, :hard, :fine]
    }
    2 => { expect tallies.all(tally => tally.verdict() == :fine) }
    else => { expect tallies[hard].verdict() == :hard }
  }

  for position, tally in tallies {
    if (position - hard).abs() > 2 { expect tally.verdict() == :fine }
  }
}

test "nothing is hard where half of the audience leaves the tab idle" {
  expect audience(hard: none, idle: each(0..12)).all(tally => tally.verdict() == :fine)
}

test "nothing is hard just because the audience is slow" {
  expect audience(hard: none, idle: none, percent: 160).all(tally => tally.verdict() == :fine)
}

// Before these, readers haven't got into the article, and after them its end is on their screens.
test "most of those who leave are found where they left, and nothing over a screen away is blamed" {
  leave = each(2..10)
  tallies = audience(hard: none, idle: none, leave)
  expect 2 * tallies[leave].left > 100
  for position, tally in tallies {
    if (position - leave).abs() > 2 { expect tally.left == 0 and tally.verdict() == :fine }
  }
}
