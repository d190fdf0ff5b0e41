// Works out from one visit's stretches how the reader took each paragraph.
import ./paragraphs { UsualMs }
import ./report { Ms, Sight, Stretch }

const max_pause_ms = 60_000

// These are percentages of a paragraph's usual reading time.
const min_read_percent = 40
const min_slow_percent = 150

pub type Pace = skimmed | read | slow

// What one visit shows about one paragraph.
pub data Reading { pace: Pace, ms: Size }

// What's known about a paragraph partway through a visit.
type Trace { ms: Size = 0, is_seen: Bool = false, is_interrupted: Bool = false }

// Returns a reading for each paragraph, or none if it wasn't seen or its reading was interrupted.
// `usual` has each paragraph's usual reading time.
pub fn measure(stretches: [Stretch], usual: [UsualMs]) -> List<Reading?> {
  require stretches.all(stretch => stretch.screen.all(sight => sight.position < usual.size))

  var traces = List.filled(usual.size, Trace {})
  for at, stretch in stretches {
    if is_attended(stretches, at) {
      shares = share(stretch.ms, stretch.screen, usual)
      for i, sight in stretch.screen {
        traces[sight.position].is_seen = true
        traces[sight.position].ms += shares[i]
      }
    } else {
      // Nobody knows how much of this time was reading. Counting any of it could make these
      // paragraphs look hard, and counting none could make them look skimmed.
      for sight in stretch.screen { traces[sight.position].is_interrupted = true }
    }
  }

  List.filled_by(usual.size, position => traces[position].reading(usual[position]))
}

// A stretch counts only if it's short and the reader was there at both of its ends. So an absence
// doesn't count even if the page reports it in small pieces, or the screen locks partway through.
fn is_attended(stretches: [Stretch], at: Size) -> Bool {
  stretches[at].activity is :active
    and stretches[at].ms <= max_pause_ms
    and stretches.get(at - 1)?.activity != :quiet
    and stretches.get(at + 1)?.activity != :hidden
}

// Shares a stretch among the paragraphs on screen, by how much of each there was to read. What one
// share loses by rounding is carried to the next.
fn share(ms: Ms, screen: [Sight], usual: [UsualMs]) -> List<Size> {
  weights = screen.map(sight => usual[sight.position] * sight.percent)
  total = weights.sum()
  var shares = List<Size>(), carry = 0
  for weight in weights {
    due = ms * weight + carry
    shares.push(due / total)
    carry = due % total
  }

  shares
}

fn Trace.reading(self, usual_ms: UsualMs) -> Reading? {
  if @is_interrupted or not @is_seen { return none }
  Reading { pace: pace_of(@ms, usual_ms), ms: @ms }
}

fn pace_of(ms: Size, usual_ms: UsualMs) -> Pace {
  percent = ms * 100 / usual_ms
  if percent < min_read_percent {
    :skimmed
  } else if percent < min_slow_percent {
    :read
  } else {
    :slow
  }
}
