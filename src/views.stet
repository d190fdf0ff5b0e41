// What the author is shown. Each function returns the lines of one reply.
import unicode
import ./articles { Articles }
import ./changes { Pair }
import ./evidence { Outcome }
import ./names { Position, RevisionNumber, Side, Slug }
import ./paragraphs { Paragraph }
import ./refusal { Refusal }
import ./state { State }
import ./tally { Headcount, HeadFigure, rewrite_margin, Tally, unchanged_margin }

const excerpt_width = 32

// The columns of SHOW and HISTORY, after the first, which says what each row is for. A column's
// name is its heading.
table FigureColumn | align: unicode.Align {
  readers          | :right
  skimmers         | :right
  slow             | :right
  returned         | :right
  left             | :right
  struggled        | :right
  time             | :right
  usual            | :right
  verdict          | :left
  rewrite          | :left
  paragraph        | :left
}

table ComparisonColumn | heading: Str    | align: unicode.Align {
  now                  | "#"             | :right
  was                  | "was"           | :right
  change               | "change"        | :left
  old_readers          | "old_readers"   | :right
  old_struggled        | "old_struggled" | :right
  new_readers          | "new_readers"   | :right
  new_struggled        | "new_struggled" | :right
  effect               | "effect"        | :left
  paragraph            | "paragraph"     | :left
}

pub fn article_list(state: State) -> List<Text> {
  state.articles.all_latest().map((slug, number) => "{slug} {number}")
}

pub fn status(state: State) -> List<Text> {
  Outcome.all.map(outcome => "{outcome.name} {state.evidence.count_of(outcome)}")
}

// Has a row for each paragraph of a revision, with all that's known of it from any revision.
pub fn show(state: State, slug: Slug, number: RevisionNumber?) -> List<Text> {
  claim if succeeds { last figure_lines returned result }
  claim before figure_lines(rows) {
    state.articles.revision(slug, number) returns revision
      and rows.size == 1 + revision.slots.size
      and every i, slot in revision.slots {
        tells(rows[i + 1], i + 1, state.evidence.saved_tally(slug, slot.fingerprint))
      }
  }

  claim if state.is_valid() { articles.broken_lineage never called }

  var rows: List<List<Text>> = [figure_headings("#")]
  slots = state.articles.revision(slug, number).slots
  for position, slot in slots {
    invariant every i in 0..position {
      tells(rows[i + 1], i + 1, state.evidence.saved_tally(slug, slots[i].fingerprint))
    }

    lineage = state.articles.lineage(slug, slot.fingerprint)
    tallies = lineage.map(fingerprint => state.evidence.tally(slug, fingerprint))
    wording = state.articles.wording(slug, slot.fingerprint)
    rows.push(["{position + 1}"] + figure_cells(wording.paragraph, tallies[0], tallies[1..]))
  }

  figure_lines(rows)
}

// Has a row for each wording that led to a paragraph, oldest first.
pub fn history(
  state: State,
  slug: Slug,
  position: Position,
  number: RevisionNumber?,
) -> List<Text> {
  claim if succeeds { last figure_lines returned result }
  claim before figure_lines(rows) {
    state.articles.revision(slug, number) returns revision
      and revision.slots.get(position) is some(slot)
      and any Articles.lineage(_, _, _) returned chain {
        state.articles.is_lineage(slug, slot.fingerprint, chain)
          and rows.size == 1 + chain.size
          and every i, fingerprint in chain {
            state.articles.saved_wording(slug, fingerprint) is some(wording)
              and tells(
                rows[chain.size - i],
                wording.since,
                state.evidence.saved_tally(slug, fingerprint),
              )
          }
      }
  }

  claim if state.is_valid() { articles.broken_lineage never called }

  slots = state.articles.revision(slug, number).slots
  slot = slots.get(position) else fail Refusal.no_paragraph
  var rows: List<List<Text>> = [figure_headings("since")]
  lineage = state.articles.lineage(slug, slot.fingerprint)
  tallies = lineage.map(fingerprint => state.evidence.tally(slug, fingerprint))
  for i, fingerprint in reverse lineage {
    invariant rows.size == 1 + lineage.size - i
    invariant every k in i..lineage.size {
      state.articles.saved_wording(slug, lineage[k]) is some(wording)
        and tells(
          rows[lineage.size - k],
          wording.since,
          state.evidence.saved_tally(slug, lineage[k]),
        )
    }

    wording = state.articles.wording(slug, fingerprint)
    rows.push(["{wording.since}"] + figure_cells(wording.paragraph, tallies[i], tallies[i + 1..]))
  }

  figure_lines(rows)
}

// Has a row for each paragraph of the new side, and then for each one that it dropped.
pub fn compare(state: State, slug: Slug, old_side: Side, new_side: Side) -> List<Text> {
  claim before comparison_cells(pair, earlier, later, _) {
    is_sum_for(state, slug, old_side, pair.was, earlier)
      and is_sum_for(state, slug, new_side, pair.now, later)
  }

  // No visit is on both sides.
  claim if succeeds {
    old_side.first <= old_side.last < new_side.first <= new_side.last
  }

  for number in [old_side.first, old_side.last, new_side.first, new_side.last] {
    _ = state.articles.revision(slug, number)  // This fails unless it exists.
  }

  if not (old_side.first <= old_side.last < new_side.first <= new_side.last) {
    fail Refusal.bad_range
  }

  before = state.articles.revision(slug, old_side.last)
  after = state.articles.revision(slug, new_side.last)
  old_counts = state.evidence.headcounts_for(state.articles, slug, old_side)
  new_counts = state.evidence.headcounts_for(state.articles, slug, new_side)
  var rows: List<List<Text>> = [ComparisonColumn.all.map(column => copy column.heading)]
  for pair in changes.pairs(state.articles, slug, before, after) {
    old_words = pair.was.map(position => before.slots[position].fingerprint)
    new_words = pair.now.map(position => after.slots[position].fingerprint)
    words = new_words else old_words else panic("a pair has a paragraph on one side at least")
    rows.push(
      comparison_cells(
        pair,
        old_words.map(fingerprint => old_counts[fingerprint]),
        new_words.map(fingerprint => new_counts[fingerprint]),
        state.articles.wording(slug, words).paragraph,
      )
    )
  }

  table_lines(rows, ComparisonColumn.all.map(column => column.align))
}

// Whether `found` is what a side's own visits showed of the words at this place in its last
// revision.
spec fn is_sum_for(
  state: State,
  slug: Slug,
  side: Side,
  position: Size?,
  found: Headcount?,
) -> Bool {
  at = position else return found is none
  state.articles.revisions.row((slug, side.last)) is some(revision)
    and revision.slots.get(at) is some(slot)
    and found is some(headcount)
    and every figure: HeadFigure {
      headcount.figure(figure) == state.evidence.heads_between(
        state.articles, slug, side.first, side.last, slot.fingerprint, figure,
      )
    }
}

fn comparison_cells(
  pair: Pair,
  before: Headcount?,
  after: Headcount?,
  paragraph: Paragraph,
) -> List<Text> {
  margin = if pair.change is :same { unchanged_margin } else { rewrite_margin }
  ComparisonColumn.all.map(column => match column {
    :now => pair.now.map(position => "{position + 1}") else "-"
    :was => pair.was.map(position => "{position + 1}") else "-"
    :change => copy pair.change.name
    :old_readers => before.map(count => "{count.readers}") else "-"
    :old_struggled => before.map(count => percent(count.struggled, count.readers)) else "-"
    :new_readers => after.map(count => "{count.readers}") else "-"
    :new_struggled => after.map(count => percent(count.struggled, count.readers)) else "-"
    :effect => if before is some(earlier) and after is some(later) {
      copy later.effect(earlier, margin).name
    } else {
      "-"
    }
    :paragraph => excerpt(paragraph)
  })
}

// Whether a row starts with `label`, and has this tally's figures under their headings.
spec fn tells(row: [Text], label: Int, tally: Tally) -> Bool {
  row.size == 12
    and row[0].bytes == signed_decimal(label)
    and row[1] == "{tally.readers}"
    and row[2] == "{tally.skimmers}"
    and row[3] == percent(tally.slow, tally.readers)
    and row[4] == percent(tally.returned, tally.readers)
    and row[5] == percent(tally.left, tally.readers)
    and row[6] == percent(tally.struggled, tally.readers)
    and row[7] == average_time(tally)
    and row[9] == tally.verdict().name
}

fn figure_headings(first: Text) -> List<Text> {
  [first] + FigureColumn.all.map(column => copy column.name)
}

// `earlier` is for the earlier wordings, newest first.
fn figure_cells(paragraph: Paragraph, tally: Tally, earlier: [Tally]) -> List<Text> {
  FigureColumn.all.map(column => match column {
    :readers => "{tally.readers}"
    :skimmers => "{tally.skimmers}"
    :slow => percent(tally.slow, tally.readers)
    :returned => percent(tally.returned, tally.readers)
    :left => percent(tally.left, tally.readers)
    :struggled => percent(tally.struggled, tally.readers)
    :time => average_time(tally)
    :usual => seconds(paragraph.usual_ms())
    :verdict => copy tally.verdict().name
    :rewrite => if earlier.is_empty() { "-" } else { copy tally.effect(earlier).name }
    :paragraph => excerpt(paragraph)
  })
}

fn figure_lines(rows: [List<Text>]) -> List<Text> {
  table_lines(rows, [unicode.Align.right] + FigureColumn.all.map(column => column.align))
}

fn excerpt(paragraph: Paragraph) -> Text { unicode.truncate(paragraph.text, excerpt_width) }

fn percent(part: Size, whole: Size) -> Text {
  if whole == 0 { "-" } else { "{(100.0 * F64(part) / F64(whole)).to_fixed(0)}%" }
}

fn average_time(tally: Tally) -> Text {
  visits = tally.readers + tally.skimmers
  if visits == 0 { "-" } else { seconds(tally.ms / visits) }
}

fn seconds(ms: Size) -> Text { "{(F64(ms) / 1_000.0).to_fixed(1)}s" }

fn table_lines(rows: [List<Text>], alignments: [unicode.Align]) -> List<Text> {
  unicode.format_table(rows, alignments).lines().map(line => copy line)
}
