// A scroll report, and how it's read from a datagram. README.md gives the format. Anyone with a
// browser can write one, so nothing in it is trusted.
must not panic

import ./names { parse_position, parse_revision, Position, RevisionNumber, Slug, VisitId }

pub const max_visit_ms = 24 * 60 * 60 * 1_000

pub type Ms = Int where 0 <= it <= max_visit_ms
pub type Percent = Int where 1 <= it <= 100

// A paragraph that was on screen, and how much of it was.
pub data Sight { position: Position, percent: Percent }

pub type Activity =
  | active  // The page was visible, and the reader ended the stretch, as by scrolling.
  | quiet   // The page was visible, and something else ended the stretch, such as a timer.
  | hidden  // The page wasn't visible.

// A length of time in which the screen didn't change. `screen` goes from top to bottom.
pub data Stretch { activity: Activity, ms: Ms, screen: List<Sight> }
  where every i in 1..screen.size { screen[i - 1].position < screen[i].position }

// A report covers all of its visit so far, so a lost one is made up for by the next.
pub data Report { slug: Slug, revision: RevisionNumber, visit: VisitId, stretches: List<Stretch> }

// Returns how long the page had been open, or none if that's over a day.
pub fn Report.duration_ms(self) -> Ms? {
  claim result is none or result == @stretches.sum(stretch => stretch.ms)
  claim (result is none) == (@stretches.sum(stretch => stretch.ms) > 86_400_000)

  var total: Ms = 0
  for stretch in @stretches { total = try Ms.of(total + stretch.ms) }
  total
}

pub fn parse(datagram: [u8]) -> Report? {
  claim never panics
  claim terminates

  lines = (try datagram.utf8()).trim().lines()
  ["scroll/1", slug, revision, visit] = (try lines.first()).words().list()[..] else return none
  var stretches = List<Stretch>()
  for line in lines[1..] { stretches.push(try parse_stretch(line)) }
  if stretches.is_empty() { return none }

  Report {
    slug: try Slug.of(slug),
    revision: try parse_revision(revision),
    visit: try VisitId.of(visit),
    stretches,
  }
}

fn parse_stretch(line: Str) -> Stretch? {
  words = line.words().list()
  [name, time, ..] = words[..] else return none
  activity = try Activity.from_name(name)

  var screen = List<Sight>()
  for word in words[2..] {
    // "7" is all of the seventh paragraph, "7:40" is 40% of it, and "7:0" is as if it weren't
    // there.
    (number, amount) = word.cut(':')
    position = try parse_position(number)
    percent = try parse_measurement(amount else "100")
    if percent == 0 { continue }

    sight = Sight { position, percent: try Percent.of(percent) }
    if screen.last() is some(above) and above.position >= sight.position { return none }
    screen.push(sight)
  }

  if activity is :hidden and not screen.is_empty() { return none }
  Stretch { activity, ms: try Ms.of(try parse_measurement(time)), screen }
}

// Reads a time or a percentage, such as "40" or "40.75", and drops its fraction.
fn parse_measurement(word: [u8]) -> Int? {
  // **Fractions.** It's the number before the point, so nothing is ever rounded up.
  claim every end in 0..=word.size {
    if has_whole_part(word, end) { result == word[..end].parse_digits(10) }
  }

  claim result is none or any end in 0..=word.size { has_whole_part(word, end) }

  (whole, fraction) = word.cut('.')
  if fraction is some(digits) and (digits.is_empty() or not digits.all(c => c.is_digit())) {
    return none
  }

  whole.parse_digits(10)
}

// Whether a word is digits up to `end`, and then nothing, or a point and at least one more digit.
spec fn has_whole_part(word: [u8], end: Int) -> Bool {
  0 < end <= word.size and end != word.size - 1 and every i, c in word {
    if i == end { c == '.' } else { c is '0'..='9' }
  }
}
