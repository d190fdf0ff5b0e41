import random
import ./report { Activity }
import ./shorthand { report_of }

// Each of these paragraphs usually takes ten seconds.
const four_paragraphs: List<UsualMs> = [10_000, 10_000, 10_000, 10_000]

fn measured(parts: Str, usual: [UsualMs]) -> List<Reading?> {
  parsed = report.parse(report_of(parts)) else panic("a bad report")
  measure(parsed.stretches, usual)
}

// Describes each paragraph's reading, apart from giving up.
fn described(parts: Str, usual: [UsualMs] = four_paragraphs) -> Text {
  measured(parts, usual)
    .map(found => match found {
      none => "-"
      some(reading) =>
        "{reading.first_time.name} {reading.ms}{if reading.has_returned { " again" } else { "" }}"
    })
    .join(", ")
}

test "time is shared by how much of each paragraph there was to read" {
  expect described("active 20000 1 2:50 3:25 / active 0 3", [10_000, 40_000, 40_000, 1_000])
    == "read 5000, skimmed 10000, skimmed 5000, -"
  expect described("active 10 1 2 3 / active 5000 / active 0 4")
    == "skimmed 3, skimmed 3, skimmed 4, skimmed 0"
}

test "skimming is under 40% of the usual time, and in a short visit slow is from 150%" {
  expect described("active 3999 1 / active 4000 2 / active 14999 3 / active 15000 4")
    == "skimmed 3999, read 4000, read 14999, slow 15000"
}

// Says whether each paragraph was skimmed, read or slow. The visit starts with the seconds that it
// gives each one, and 2 is the usual time.
fn first_times(parts: Str) -> Text {
  paragraph_count = parts.cut('/').0.words().count()
  readings = described(parts, List.filled(paragraph_count, UsualMs(2_000)))
  readings.split_text(", ").map(reading => copy reading.cut(' ').0).join(" ")
}

test "with five paragraphs read, slow is from four thirds of their higher median" {
  expect first_times("4 4 4 4 4 4") == "read read read read read read"
  expect first_times("2 2 2 4 4 4") == "read read read read read read"
  expect first_times("3 3 3 3 4 3.98") == "read read read read slow read"
  expect first_times("4 2 4 2 2") == "slow read slow read read"
}

test "a reader's pace is at least 80%, and each percentage is rounded down" {
  expect first_times("1 1 1 1 2.14 2.12") == "read read read read slow read"
  expect first_times("1 1 1 1 2.14 2.139") == "read read read read slow read"
  expect first_times("3.019 3.019 3.019 4 3.999") == "read read read slow read"
}

test "what was skimmed or left idle has no part in a reader's pace" {
  expect first_times("4 4 4 4 0.5 0.5") == "slow slow slow slow skimmed skimmed"
  expect first_times("4 4 4 4 0.8 0.5") == "read read read read read skimmed"
  expect first_times("3 3 3 4 4 70") == "read read read slow slow -"
  expect first_times("3 3 3 4 4 4 / quiet 5 6") == "read read read slow slow -"
}

test "a return has no part in a reader's pace" {
  expect first_times("2 2 2 3 3 / active 9000 2 / active 9000 1") == "read read read slow slow"
}

test "a visit has one pace, even with a break in it" {
  expect first_times("4 4 4 4 0 / hidden 5 / active 9000 1") == "slow slow slow slow -"
  expect first_times("4 4 4 4 0 / quiet 5 / active 5 / active 4000 5") == "read read read read read"
}

test "a pause of over a minute is idle, unless the reader shows signs of life" {
  expect described("active 60000 1 / active 60001 2 / active 50000 3 / active 50000 3")
    == "slow 60000, -, slow 100000, -"
}

test "an idle stretch sets aside all that was on screen, and the rest of the visit counts" {
  expect described("active 9000 1 / active 9000 2 / active 3600000 2:1 3 / active 9000 4")
    == "read 9000, -, -, read 9000"
}

test "a pause that the reader didn't end is idle, however short" {
  expect described("active 9000 1 / quiet 30000 2") == "read 9000, -, -, -"
  expect described("active 9000 1 / active 30000 2 / hidden 5") == "read 9000, -, -, -"
}

test "an absence that's reported in pieces is idle to its end" {
  expect described("quiet 30000 1 / quiet 30000 1 / active 30000 1 2 / active 9000 3")
    == "-, -, read 9000, -"
}

test "a tab that's opened in the background is measured from when it's shown" {
  expect described("hidden 3600000 / active 9000 1") == "read 9000, -, -, -"
}

test "scrolling up to reread a paragraph is a return, and scrolling past one isn't" {
  down = "active 9000 1 / active 9000 2 / active 9000 3"
  expect described("{down} / active 300 2 / active 8000 1 / active 300 2 / active 9000 4")
    == "read 17000 again, read 9600, read 9000, read 9000"
}

test "a return takes a quarter of the usual time, and at least a second" {
  expect described("active 9000 1 / active 9000 2 / active 0 3 / active 2500 2 / active 2499 1")
    == "read 11499, read 11500 again, skimmed 0, -"
  expect described("active 900 1 / active 0 2 / active 999 1", [1_000, 1_000])
    == "read 1899, skimmed 0"
}

test "a return is noticed across a screen with no paragraphs" {
  expect described("active 9000 1 / active 9000 2 / active 2000 / active 9000 1")
    == "read 18000 again, read 9000, -, -"
}

test "looking ahead and then starting from the top is no return" {
  expect described("active 200 1 / active 200 2 / active 200 3 / active 9000 1 / active 9000 2")
    == "read 9200, read 9200, skimmed 200, -"
}

test "picking up the thread after a break is neither a return nor slow reading" {
  pause = each("active 600000 3", "quiet 5 3 / active 5 3", "active 5 3 / hidden 5")
  expect described("active 9000 1 / active 9000 2 / {pause} / active 30000 2 / active 30000 1")
    == "read 9000, read 9000, -, -"
}

test "what was only skimmed before a break is measured afresh" {
  expect described("active 3000 1 / active 600000 2 / active 14000 1") == "read 14000, -, -, -"
}

// Stretches that are drawn evenly seldom add up to a return, so this makes most of them active and
// of a likely length. It can still make any stretch on the top `count` paragraphs.
fn random_visit(seed: u64, count: Position = 4) -> List<Stretch> {
  var rng = random.new(seed), stretches = List<Stretch>()
  for _ in 0..rng.below(16) {
    activity = if rng.below(6) > 0 { :active } else { Activity.all[rng.below(3)] }
    longest_ms = if rng.below(10) > 0 { 20_000 } else { report.max_visit_ms >> rng.below(12) }
    var screen = List<Sight>()
    for position in 0..count {
      if activity is not :hidden and rng.below(3) == 0 {
        screen.push(Sight { position, percent: 1 + rng.below(100) })
      }
    }

    stretches.push(Stretch { activity, ms: rng.below(longest_ms + 1), screen })
  }

  stretches
}

test "no more time is shared than the page was visible" (seed: u64, usual: [UsualMs; 4]) {
  stretches = random_visit(seed)
  visible_ms = stretches.sum(stretch => if stretch.activity is :hidden { 0 } else { stretch.ms })
  expect measure(stretches, usual).sum(reading => reading?.ms else 0) <= visible_ms
}

test "how long a tab was left idle changes nothing" (seed: u64, idle_ms: Ms) {
  stretches = random_visit(seed)
  var changed = copy stretches
  for edit stretch in changed {
    if stretch.activity is not :active {
      stretch.ms = idle_ms
    } else if stretch.ms > 60_000 {
      stretch.ms = max(idle_ms, 60_001)
    }
  }

  expect measure(changed, four_paragraphs) == measure(stretches, four_paragraphs)
}

test "after a break, only giving up changes a paragraph that was read" (first: u64, second: u64) {
  earlier = random_visit(first) + [Stretch { activity: :active, ms: 600_000, screen: [] }]
  later = measure(earlier + random_visit(second), four_paragraphs)
  for position, found in measure(earlier, four_paragraphs) {
    if found is some(reading) and reading.first_time is not :skimmed {
      if later[position] is some(after) {
        expect Reading { ..after, has_given_up: reading.has_given_up } == reading
      }
    }
  }
}

type Gaze = Int where 0 <= it <= 70  // This is in tenths of a usual time of ten seconds.

// Each paragraph is on screen once, by itself, and over a minute there is idle.
test "a reader is slow from four thirds of their pace, or else from 150%" (
  gazes: [Gaze; 9],
  jitter_ms: u8,
) {
  times = gazes.map(gaze => 1_000 * gaze + jitter_ms)
  parts = List.filled_by(9, i => "active {times[i]} {i + 1}").join(" / ")
  percents = times.filter(ms => 4_000 <= ms <= 60_000).map(ms => ms / 100).sorted()
  readings = described(parts, List.filled(9, UsualMs(10_000)))
  for i, reading in readings.split_text(", ").list() {
    is_slow = times[i] <= 60_000
      and if percents.size < 5 {
        times[i] >= 15_000
      } else {
        3 * (times[i] / 100) >= 4 * max(80, percents[percents.size / 2])
      }

    expect reading.starts_with("slow") == is_slow
  }
}

test "only a paragraph that was read can be returned to" (seed: u64) {
  for found in measure(random_visit(seed), four_paragraphs) {
    if found is some(reading) and reading.has_returned { expect reading.first_time is not :skimmed }
  }
}

// ## The first and last screens

test "the first screen is the first that lists a paragraph, and its top may be any of them" {
  opening = each("hidden 5", "active 5")
  expect described("{opening} / active 30000 2 3 / active 15000 4")
    == "-, slow 15000, read 15000, slow 15000"
}

test "an idle screen can be the first or the last" {
  expect described("active 60001 1 / active 30000 2 3") == "-, slow 15000, slow 15000, -"
  expect described("active 2000 1 2 / active 60001 3") == "skimmed 1000, skimmed 1000, -, -"
}

test "the last screen is the last that lists a paragraph" {
  expect described("active 2000 3 4 / active 2000 1 2 / active 5")
    == "skimmed 1000, -, skimmed 1000, skimmed 1000"
}

test "below the top of the first screen, a pace is still at least 80%" {
  (ms, expected) = each((1_599, FirstTime.read), (1_600, FirstTime.slow))
  parts = "active 0 1 2 / active {ms} 2 / active 2000 3 4 5 6"
  expect measured(parts, List.filled(6, UsualMs(1_000)))[1]?.first_time == expected
}

type Few = Int where 1 <= it <= 4
type Scrolls = Int where 0 <= it <= 20
type SteadyPercent = Int where 50 <= it <= 300

// This reader takes `percent` of the usual time over each paragraph, and on reaching the bottom of
// the screen scrolls by `step` of them.
test "a steady reader skims nothing and is slow at nothing, however tall the screen" (
  step: Few,
  steps_per_screen: Few,
  scrolls: Scrolls,
  percent: SteadyPercent,
) {
  height = step * steps_per_screen
  stretches = List.filled_by(scrolls + 1, at => Stretch {
    activity: :active,
    ms: 10 * percent * (if at == 0 { height } else { step }),
    screen: List.filled_by(height, i => Sight { position: at * step + i, percent: 100 }),
  })

  readings = measure(stretches, List.filled(height + scrolls * step, UsualMs(1_000)))
  found = readings.filter_map(reading => reading?.first_time)
  expect found.size > scrolls * step and not found.has(:skimmed)

  // With fewer than five, the reader's own pace isn't known.
  if found.size >= 5 or percent <= 100 { expect not found.has(:slow) }
}

// ## Rereading

test "a return is to more of a paragraph than the least that it was passed with" {
  down = "active 9000 1 / active 0 1:40 2"
  expect described("{down} / active 0 1:10 2 / active 9000 1:30")
    == "read 18000 again, skimmed 0, -, -"
  expect described("{down} / active 9000 1:40") == "slow 18000, skimmed 0, -, -"
}

test "a paragraph isn't passed by a screen that lists no later one, or lists an earlier one" {
  screen = each("2:10", "1 2:10 3", "1 3", "1", "")
  expect measured("active 9000 2 / active 0 {screen} / active 9000 2", four_paragraphs)[1]
    == Reading { first_time: :slow, has_returned: false, ms: 18_000 }
}

test "a paragraph isn't passed by the screen on which it comes to be read" {
  expect described("active 14000 1:40 2 / active 6000 1") == "read 10000, read 10000, -, -"
}

fn percent_of(screen: [Sight], position: Int) -> Int {
  screen.first_where(sight => sight.position == position)?.percent else 0
}

// This reader jumps about, and never takes a break. Every share of the time is a whole number.
fn restless_visit(seed: u64) -> List<Stretch> {
  var rng = random.new(seed)
  List.filled_by(20, _ => {
    var screen = List<Sight>()
    for position in 0..4 {
      if rng.below(5) < 2 {
        screen.push(Sight { position, percent: [1, 20, 49, 50, 100, 100][rng.below(6)] })
      }
    }

    Stretch { activity: :active, ms: rng.below(120) * screen.sum(sight => sight.percent), screen }
  })
}

test "time is rereading once a paragraph has been passed and gone back to" (seed: u64) {
  opening = Stretch { activity: :active, ms: 0, screen: [Sight { position: 0, percent: 100 }] }
  stretches = [opening] + restless_visit(seed)
  for position, found in measure(stretches, four_paragraphs) {
    var first_ms = 0, again_ms = 0, passed_with = List<Int>(), is_rereading = false
    for stretch in stretches {
      top = stretch.screen.first() else continue
      shown = percent_of(stretch.screen, position)
      if passed_with.any(percent => shown > percent) { is_rereading = true }
      has_later = stretch.screen.any(sight => sight.position > position)
      if first_ms >= 4_000 and has_later and top.position >= position and shown < 50 {
        passed_with.push(shown)
      }

      ms = stretch.ms * shown / stretch.screen.sum(sight => sight.percent)
      if is_rereading { again_ms += ms } else { first_ms += ms }
    }

    expect (found?.first_time == :slow) == (first_ms >= 15_000)
    expect (found?.has_returned == true) == (again_ms >= 2_500)
  }
}

// ## Giving up

// The numbers of the paragraphs that were given up at.
fn given_up(readings: [Reading?]) -> List<Int> {
  var numbers = List<Int>()
  for position, found in readings {
    if found?.has_given_up == true { numbers.push(position + 1) }
  }

  numbers
}

// The same, for a visit to six paragraphs that usually take two seconds each.
fn given_up_after(parts: Str) -> List<Int> {
  given_up(measured(parts, List.filled(6, UsualMs(2_000))))
}

test "giving up takes three paragraphs that were read, and weren't skimmed or left idle" {
  expect given_up_after("2 2 2") == [3]
  expect given_up_after("2 2 2 0.5") == [4]
  expect given_up_after("2 2 0.8") == [3]
  expect given_up_after("2 2 0.799") == []
  expect given_up_after("2 2 0.5") == []
  expect given_up_after("2 70 2 0.5") == []
  expect given_up_after("2 2 / active 2000 1") == []
}

test "someone who had the last paragraph on screen gave up nowhere" {
  expect given_up_after("2 2 2 2 2 0.1") == []
  expect given_up_after("2 2 2 2 2 2 / active 500 3") == []
  glimpse = each("active 0 6:1", "active 90000 6", "quiet 5 6 / active 5")
  expect given_up_after("2 2 2 / {glimpse} / active 2000 4") == []
}

test "a visit gives up at the middle of its last screen, or the later of two middles" {
  screen = each("6000 3 4 5", "4000 3 4", "4000 3 4 5:0 6:0", "6000 3 4:1 5", "4000 1 2 4 5")
  expect given_up_after("2 2 / active {screen}") == [4]
}

test "the last screen is the last that lists a paragraph, even if that's further up" {
  expect given_up_after("2 2 2 2 / active 500") == [4]
  expect given_up_after("2 2 2 2 / active 500 2") == [2]
  expect given_up_after("2 2 2 2 / active 500 / hidden 0") == [4]
}

test "a tab that's left idle at the end gave up nowhere" {
  ending = each("active 60001 5", "quiet 5 5", "active 5 5 / hidden 0", "quiet 5 / active 5 5")
  expect given_up_after("2 2 2 2 / {ending}") == []
}

test "nobody gives up at a paragraph that they left idle, even if they came back to close it" {
  expect given_up_after("2 2 2 70 / active 500 4") == []
  expect given_up_after("2 2 2 70 / active 500 3 4 5") == []
}

test "someone who comes back from a break can still give up" {
  expect given_up_after("2 2 2 70 2") == [5]
  expect given_up_after("2 2 2 70 / active 500 2") == [2]
}

const seven_paragraphs: List<UsualMs> = List.filled(7, UsualMs(4_000))

// Half of these visits can't reach the last paragraph.
fn visit_to_seven(seed: u64) -> List<Stretch> {
  random_visit(seed, if seed % 2 == 0 { 6 } else { 7 })
}

test "a visit that stops early gives up mid-screen, unless that was left idle" (seed: u64) {
  stretches = visit_to_seven(seed)
  readings = measure(stretches, seven_paragraphs)
  screens = stretches
    .map(stretch => stretch.screen.map(sight => sight.position + 1))
    .filter(numbers => not numbers.is_empty())
  var expected = List<Int>()
  if readings.count(found => found?.first_time is some(:read | :slow)) >= 3
      and not screens.any(numbers => numbers.has(7)) {
    var middle = copy screens[screens.size - 1]
    while middle.size > 2 { middle = copy middle[1..middle.size - 1] }
    expected = middle.last_items(1).filter(number => readings[number - 1] is not none)
  }

  expect given_up(readings) == expected
}

test "leaving a tab idle never makes a visit give up where it hadn't" (seed: u64, at: u8) {
  var stretches = visit_to_seven(seed)
  before = given_up(measure(stretches, seven_paragraphs))
  if stretches.is_empty() { return }
  stretches[at % stretches.size].ms = 600_000
  after = given_up(measure(stretches, seven_paragraphs))
  expect after == before or after == []
}
