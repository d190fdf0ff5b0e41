// The collector against a plain list.
//
// Each paragraph is one word, which usually takes a second. A page shows one at a time, from the
// top down. The model keeps each page's latest report, and adds them all up afresh for each reply.
import random
import server/scenarios { power_loss, start }
import /src/main { forward, publish, table_for, with_server }

with scenarios

data Page { revision: Int, lines: Text = "", times: List<Int> = [], is_over: Bool = false }

// The time that a page gave a word, and whether it gave up there.
data Look { ms: Int, has_left: Bool }

fn Page.look_at(self, word: Str, revisions: [List<Str>]) -> Look? {
  words = revisions[@revision - 1]
  position = try words.find(word)
  has_given_up = not @is_over and @times.count(ms => ms >= 400) >= 3 and @times.size < words.size
  Look { ms: try @times.get(position), has_left: has_given_up and position == @times.size - 1 }
}

fn share_of_readers(count: Int, looks: [Look]) -> Text {
  readers = count_readers(looks)
  if readers == 0 { "-" } else { "{(100.0 * F64(count) / F64(readers)).to_fixed(0)}%" }
}

fn count_readers(looks: [Look]) -> Int { looks.count(look => look.ms >= 400 or look.has_left) }

const figure_headings: List<Text> = ["readers", "skimmers", "left", "time", "paragraph"]

fn expected_figures(word: Str, revisions: [List<Str>], pages: [Page]) -> List<Text> {
  looks = pages.filter_map(page => page.look_at(word, revisions))
  readers = count_readers(looks)
  left = share_of_readers(looks.count(look => look.has_left), looks)
  time = if looks.is_empty() {
    "-"
  } else {
    "{(F64(looks.sum(look => look.ms) / looks.size) / 1_000.0).to_fixed(1)}s"
  }

  ["{readers}", "{looks.size - readers}", left, time, word]
}

// A word's readers and the share who struggled, among the pages that showed a side's revisions.
fn expected_heads(
  word: Str,
  side: (Int, Int),
  revisions: [List<Str>],
  pages: [Page],
) -> List<Text> {
  if not revisions[side.1 - 1].has(word) { return ["-", "-"] }
  looks = pages
    .filter(page => side.0 <= page.revision <= side.1)
    .filter_map(page => page.look_at(word, revisions))
  struggled = looks.count(look => look.ms >= 1_500 or look.has_left)
  ["{count_readers(looks)}", share_of_readers(struggled, looks)]
}

// Splits the revisions after `last_old`, and checks the figures that COMPARE gives the two sides.
fn check_comparison(last_old: Int, revisions: [List<Str>], pages: [Page], author: Str) {
  sides = [(1, last_old), (last_old + 1, revisions.size)]
  newest = revisions[revisions.size - 1]
  words = newest + revisions[last_old - 1].filter(word => not newest.has(word))
  found = table_for("COMPARE post 1-{last_old} {last_old + 1}-{revisions.size}", author)
  expect found.only(["old_readers", "old_struggled", "new_readers", "new_struggled"]).rows
    == words.map(word => sides.flat_map(side => expected_heads(word, side, revisions, pages)))
}

// The reader goes on to the next paragraph, or leaves the tab idle at the one that they're on.
fn Page.go_on(edit self, edit rng: random.Rng, paragraph_count: Size) {
  if @is_over { return }
  if @times.size == paragraph_count or (@times.size > 0 and rng.below(4) == 0) {
    @lines.add("\nquiet 90000 {@times.size}")
    _ = @times.pop()
    @is_over = true
  } else {
    ms = 100 * (1 + rng.below(20))
    @times.push(ms)
    @lines.add("\nactive {ms} {@times.size}")
  }
}

test "the tables agree with a plain list through moves, repeats and power cuts" (seed: u64) {
  with_server(() => {
    var rng = random.new(seed), revisions = List<List<Str>>(), pages = List<Page>()
    var sent = List<Text>(), author = "author"
    for step in 0..16 {
      action = rng.below(8)
      if step == 0 or action == 0 {
        var words: List<Str> = ["red", "green", "blue", "gray"]
        rng.shuffle(edit words)
        words.truncate(2 + rng.below(3))
        if revisions.last() != words { revisions.push(words) }
        expect publish(words.join("\n\n"), author).contains("revision {revisions.size} ")
      } else if action == 1 {
        power_loss()
        start([])
        author = "author-{step}"
      } else if action == 2 and not sent.is_empty() {
        forward(sent[rng.below(sent.size)])
      } else {
        at = rng.below(min(pages.size + 1, 3))
        if at == pages.size { pages.push(Page { revision: 1 + rng.below(revisions.size) }) }
        edit page = pages[at]
        page.go_on(edit rng, revisions[page.revision - 1].size)
        sent.push("scroll/1 post {page.revision} v{at}{page.lines}")
        forward(sent[sent.size - 1])
      }

      number = 1 + rng.below(revisions.size)
      expected = revisions[number - 1].map(word => expected_figures(word, revisions, pages))
      expect table_for("SHOW post {number}", author).only(figure_headings).rows == expected
      expect table_for("HISTORY post 2 {number}", author).only(figure_headings).rows
        == expected[1..2]
      if number < revisions.size { check_comparison(number, revisions, pages, author) }
    }
  })
}
