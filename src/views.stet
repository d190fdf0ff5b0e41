// What the author is shown. Each function returns the lines of one reply.
import unicode
import ./evidence { Outcome }
import ./names { Position, RevisionNumber, Slug }
import ./paragraphs { Paragraph }
import ./refusal { Refusal }
import ./state { State }
import ./tally { Tally }

const excerpt_width = 32

const number_headings: List<Text> = [
  "readers", "skimmers", "slow", "returned", "struggled", "time", "usual",
]

const headings: List<Text> = number_headings + ["verdict", "rewrite", "paragraph"]

pub fn article_list(state: State) -> List<Text> {
  state.articles.all_latest().map((slug, number) => "{slug} {number}")
}

pub fn status(state: State) -> List<Text> {
  Outcome.all.map(outcome => "{outcome.name} {state.evidence.count_of(outcome)}")
}

// Has a row for each paragraph of a revision, with all that's known of it from any revision.
pub fn show(state: State, slug: Slug, number: RevisionNumber?) -> List<Text> {
  var rows: List<List<Text>> = [["#"] + headings]
  for position, slot in state.articles.revision(slug, number).slots {
    lineage = state.articles.lineage(slug, slot.fingerprint)
    tallies = lineage.map(fingerprint => state.evidence.tally(slug, fingerprint))
    wording = state.articles.wording(slug, slot.fingerprint)
    rows.push(["{position + 1}"] + cells(wording.paragraph, tallies[0], tallies[1..]))
  }

  aligned(rows)
}

// Has a row for each wording that led to a paragraph, oldest first.
pub fn history(
  state: State,
  slug: Slug,
  position: Position,
  number: RevisionNumber?,
) -> List<Text> {
  slots = state.articles.revision(slug, number).slots
  slot = slots.get(position) else fail Refusal.no_paragraph
  var rows: List<List<Text>> = [["since"] + headings]
  lineage = state.articles.lineage(slug, slot.fingerprint)
  tallies = lineage.map(fingerprint => state.evidence.tally(slug, fingerprint))
  for i, fingerprint in reverse lineage {
    wording = state.articles.wording(slug, fingerprint)
    rows.push(["{wording.since}"] + cells(wording.paragraph, tallies[i], tallies[i + 1..]))
  }

  aligned(rows)
}

// Returns what goes under `headings`. `earlier` is for the earlier wordings, newest first.
fn cells(paragraph: Paragraph, tally: Tally, earlier: [Tally]) -> List<Text> {
  visits = tally.readers + tally.skimmers
  [
    "{tally.readers}",
    "{tally.skimmers}",
    percent(tally.slow, tally.readers),
    percent(tally.returned, tally.readers),
    percent(tally.struggled, tally.readers),
    if visits == 0 { "-" } else { seconds(tally.ms / visits) },
    seconds(paragraph.usual_ms()),
    tally.verdict().name,
    if earlier.is_empty() { "-" } else { tally.effect(earlier).name },
    unicode.truncate(paragraph.text, excerpt_width),
  ]
}

fn percent(part: Size, whole: Size) -> Text {
  if whole == 0 { "-" } else { "{(100.0 * F64(part) / F64(whole)).to_fixed(0)}%" }
}

fn seconds(ms: Size) -> Text { "{(F64(ms) / 1_000.0).to_fixed(1)}s" }

fn aligned(rows: [List<Text>]) -> List<Text> {
  alignments = List.filled(1 + number_headings.size, unicode.Align.right)
  unicode.format_table(rows, alignments).lines().map(line => copy line)
}
