// A scroll report, and how it's read from a datagram. README.md gives the format. Anyone with a
// browser can write one, so nothing in it is trusted.
must not panic

import ./names { parse_position, parse_revision, Position, RevisionNumber, Slug, VisitId }

pub const max_visit_ms = 24 * 60 * 60 * 1_000

pub type Ms = Int where 0 <= it <= max_visit_ms
pub type Percent = Int where 1 <= it <= 100

// A paragraph that was on screen, and how much of it was.
pub data Sight { position: Position, percent: Percent }

pub type Activity =
  | active  // The page was visible, and the reader ended the stretch, as by scrolling.
  | quiet   // The page was visible, and something else ended the stretch, such as a timer.
  | hidden  // The page wasn't visible.

// A length of time in which the screen didn't change. `screen` goes from top to bottom.
pub data Stretch { activity: Activity, ms: Ms, screen: List<Sight> }
  where every i in 1..screen.size { screen[i - 1].position < screen[i].position }

// A report covers all of its visit so far, so a lost one is made up for by the next.
pub data Report { slug: Slug, revision: RevisionNumber, visit: VisitId, stretches: List<Stretch> }

// Returns how long the page had been open, or none if that's over a day.
pub fn Report.duration_ms(self) -> Ms? {
  claim result is none or result == @stretches.sum(stretch => stretch.ms)
  claim (result is none) == (@stretches.sum(stretch => stretch.ms) > 86_400_000)

  var total: Ms = 0
  for stretch in @stretches { total = try Ms.of(total + stretch.ms) }
  total
}

// Counts the times that a stretch began, or that the reader ended one. Of a page's reports that
// cover the same time, the later has more.
pub fn Report.event_count(self) -> Int {
  @stretches.size + @stretches.count(stretch => stretch.activity is :active)
}

pub fn parse(datagram: [u8]) -> Report? {
  claim never panics
  claim terminates

  lines = (try datagram.utf8()).trim().lines()
  ["scroll/1", slug, revision, visit] = (try lines.first()).words().list()[..] else return none
  var stretches = List<Stretch>()
  for line in lines[1..] { stretches.push(try parse_stretch(line)) }
  if stretches.is_empty() { return none }

  Report {
    slug: try Slug.of(slug),
    revision: try parse_revision(revision),
    visit: try VisitId.of(visit),
    stretches,
  }
}

fn parse_stretch(line: Str) -> Stretch? {
  words = line.words().list()
  [name, digits, ..] = words[..] else return none
  activity = try Activity.from_name(name)

  var screen = List<Sight>()
  for word in words[2..] {
    sight = try parse_sight(word)
    if screen.last() is some(above) and above.position >= sight.position { return none }
    screen.push(sight)
  }

  if activity is :hidden and not screen.is_empty() { return none }
  Stretch { activity, ms: try Ms.of(try digits.parse_digits(10)), screen }
}

// "7" is all of the seventh paragraph, and "7:40" is 40% of it.
fn parse_sight(word: Str) -> Sight? {
  (number, percent) = word.cut(':')
  Sight {
    position: try parse_position(number),
    percent: try Percent.of(try (percent else "100").parse_digits(10)),
  }
}
