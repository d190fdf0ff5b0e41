import ./report { Activity, Percent }

// Each of these paragraphs usually takes ten seconds.
const four_paragraphs: List<UsualMs> = [10_000, 10_000, 10_000, 10_000]

// Measures a report's lines, which have "; " between them, and describes each paragraph's reading.
fn described(lines: Str, usual: [UsualMs] = four_paragraphs) -> Text {
  parsed = report.parse("scroll/1 post 1 v\n{lines.replace("; ", "\n")}") else panic("a bad report")
  measure(parsed.stretches, usual)
    .map(found => match found {
      none => "-"
      some(reading) => "{reading.pace.name} {reading.ms}"
    })
    .join(", ")
}

test "time is shared by how much of each paragraph there was to read" {
  expect described("active 20000 1 2:50 3:25", [10_000, 40_000, 40_000, 1_000])
    == "read 5000, skimmed 10000, skimmed 5000, -"
  expect described("active 10 1 2 3; active 5000; active 0 4")
    == "skimmed 3, skimmed 3, skimmed 4, skimmed 0"
}

test "skimming is under 40% of the usual time, and slow reading is from 150%" {
  expect described("active 3999 1; active 4000 2; active 14999 3; active 15000 4")
    == "skimmed 3999, read 4000, read 14999, slow 15000"
}

test "a pause of over a minute is idle, unless the reader shows signs of life" {
  expect described("active 60000 1; active 60001 2; active 50000 3; active 50000 3")
    == "slow 60000, -, slow 100000, -"
}

test "an idle stretch sets aside all that was on screen, and the rest of the visit counts" {
  expect described("active 9000 1; active 9000 2; active 3600000 2:1 3; active 9000 4")
    == "read 9000, -, -, read 9000"
}

test "a pause that the reader didn't end is idle, however short" {
  expect described("active 9000 1; quiet 30000 2") == "read 9000, -, -, -"
  expect described("active 9000 1; active 30000 2; hidden 5") == "read 9000, -, -, -"
}

test "an absence that's reported in pieces is idle to its end" {
  expect described("quiet 30000 1; quiet 30000 1; active 30000 1 2; active 9000 3")
    == "-, -, read 9000, -"
}

test "a tab that's opened in the background is measured from when it's shown" {
  expect described("hidden 3600000; active 9000 1") == "read 9000, -, -, -"
}

// A stretch on four paragraphs, each of which may be on screen.
data Drawn { activity: Activity, ms: Int, percents: [Percent?; 4] } where 0 <= ms <= 70_000

fn Drawn.stretch(self) -> Stretch {
  var screen = List<Sight>()
  for position, found in @percents {
    if found is some(percent) and @activity is not :hidden {
      screen.push(Sight { position, percent })
    }
  }

  Stretch { activity: @activity, ms: @ms, screen }
}

test "no more time is shared than the page was visible" (drawn: List<Drawn>, usual: [UsualMs; 4]) {
  readings = measure(drawn.map(step => step.stretch()), usual)
  visible_ms = drawn.sum(step => if step.activity is :hidden { 0 } else { step.ms })
  expect readings.sum(reading => reading?.ms else 0) <= visible_ms
}

test "how long a tab was left idle changes nothing" (drawn: List<Drawn>, idle_ms: Ms) {
  stretches = drawn.map(step => step.stretch())
  var changed = copy stretches
  for edit stretch in changed {
    if stretch.activity is not :active {
      stretch.ms = idle_ms
    } else if stretch.ms > 60_000 {
      stretch.ms = max(idle_ms, 60_001)
    }
  }

  expect measure(changed, four_paragraphs) == measure(stretches, four_paragraphs)
}
