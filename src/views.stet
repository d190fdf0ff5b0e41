// What the author is shown. Each function returns the lines of one reply.
import unicode
import ./articles { Slot }
import ./evidence { Outcome }
import ./names { RevisionNumber, Slug }
import ./state { State }

const excerpt_width = 40

const headings: List<Text> = [
  "readers", "skimmers", "slow", "returned", "time", "usual", "verdict", "paragraph",
]

pub fn article_list(state: State) -> List<Text> {
  state.articles.all_latest().map((slug, number) => "{slug} {number}")
}

pub fn status(state: State) -> List<Text> {
  Outcome.all.map(outcome => "{outcome.name} {state.evidence.count_of(outcome)}")
}

// Has a row for each paragraph of a revision, with all that's known of it from any revision.
pub fn show(state: State, slug: Slug, number: RevisionNumber?) -> List<Text> {
  var rows: List<List<Text>> = [["#"] + headings]
  for position, slot in state.articles.revision(slug, number).slots {
    rows.push(["{position + 1}"] + cells(state, slug, slot))
  }

  aligned(rows)
}

// Returns what goes under `headings`.
fn cells(state: State, slug: Slug, slot: Slot) -> List<Text> {
  wording = state.articles.wording(slug, slot.fingerprint)
  tally = state.evidence.tally(slug, slot.fingerprint)
  visits = tally.readers + tally.skimmers
  [
    "{tally.readers}",
    "{tally.skimmers}",
    percent(tally.slow, tally.readers),
    percent(tally.returned, tally.readers),
    if visits == 0 { "-" } else { seconds(tally.ms / visits) },
    seconds(slot.usual_ms),
    tally.verdict().name,
    unicode.truncate(wording.paragraph.text, excerpt_width),
  ]
}

fn percent(part: Size, whole: Size) -> Text {
  if whole == 0 { "-" } else { "{(100.0 * F64(part) / F64(whole)).to_fixed(0)}%" }
}

fn seconds(ms: Size) -> Text { "{(F64(ms) / 1_000.0).to_fixed(1)}s" }

// The first seven columns are numbers.
fn aligned(rows: [List<Text>]) -> List<Text> {
  unicode.format_table(rows, List.filled(7, unicode.Align.right)).lines().map(line => copy line)
}
