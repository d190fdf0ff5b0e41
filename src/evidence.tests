import random
import ./shorthand { report_of }
import ./splitting

const start = Moment.epoch()

// A blog with one article, in which a paragraph of one word usually takes a second to read.
type Blog { articles: Articles = Articles(), evidence: Evidence = Evidence() }

fn Blog.of(words: [Str]) -> Blog {
  var blog = Blog {}
  _ = blog.publish(words)
  blog
}

fn Blog.publish(edit self, words: [Str]) -> RevisionNumber {
  @articles.publish("post", splitting.split(words.join("\n\n"))) catch _ { panic("refused") }
}

fn Blog.hear(edit self, parts: Str, revision: Int = 1, id: Str = "v") -> Outcome {
  @receive(report_of(parts, revision, id))
}

fn Blog.receive(edit self, datagram: Str) -> Outcome {
  @evidence.receive(@articles, datagram, start)
}

fn Blog.tally_at(self, number: RevisionNumber, position: Size) -> Tally {
  revision = @articles.revisions.get(("post", number)) else panic("no such revision")
  @evidence.tally("post", revision.slots[position].fingerprint)
}

test "a tally adds up its visits, and someone who is slow and returns struggles once" {
  var blog = Blog.of(["a", "b"])
  expect blog.hear("active 100 1", id: "skims") == :new_visit
  expect blog.hear("active 1000 1", id: "reads") == :new_visit
  expect blog.hear("active 2000 1", id: "slow") == :new_visit
  expect blog.hear("active 1000 1 / active 0 2 / active 1000 1", id: "returns") == :new_visit
  expect blog.hear("active 2000 1 / active 0 2 / active 1000 1", id: "both") == :new_visit
  expect blog.tally_at(1, 0)
    == Tally { skimmers: 1, readers: 4, slow: 2, returned: 2, struggled: 3, ms: 8_100 }
}

test "a later report takes back what an earlier one said" {
  var blog = Blog.of(["a"])
  expect blog.hear("active 2000 1") == :new_visit
  expect blog.hear("active 2000 1") == :repeated
  expect blog.tally_at(1, 0).slow == 1
  expect blog.hear("active 2000 1 / quiet 90000 1") == :updated_visit
  expect blog.hear("active 2000 1") == :repeated
  expect blog.tally_at(1, 0) == Tally {}
}

test "of two reports that cover the same time, the first stands unless more happened in the other" {
  var blog = Blog.of(["a"])
  expect blog.hear("quiet 2000 1") == :new_visit
  expect blog.hear("active 2000 1") == :updated_visit
  expect blog.hear(each("quiet 2000 1", "active 2000")) == :repeated
  expect blog.tally_at(1, 0) == Tally { readers: 1, slow: 1, struggled: 1, ms: 2_000 }
}

test "only a closing report wins a tie, and only against one of just being hidden" {
  (first, second) = each(
    ("quiet 1995 1 / hidden 5", "active 2000 1"),
    ("quiet 2000 1 / hidden 0", "quiet 2000 1 / quiet 0 1"),
    ("quiet 2000 1 / quiet 0 1", "active 2000 1"),
  )
  var blog = Blog.of(["a"])
  expect blog.hear(first) == :new_visit
  expect blog.hear(second) == :repeated
}

test "a report that can't be used changes no tally, and is counted" {
  var blog = Blog.of(["a"])
  (datagram, outcome) = each(
    (report_of("active 1000 one"), Outcome.malformed),
    (report_of("active 1000 1", revision: 2), Outcome.unknown_revision),
    (report_of("active 1000 1 / quiet 5 2"), Outcome.unknown_paragraph),
    (report_of("hidden 86400000 / active 1000 1"), Outcome.too_old),
  )
  expect blog.receive(datagram) == outcome and blog.evidence.count_of(outcome) == 1
  expect blog.tally_at(1, 0) == Tally {}
}

test "a sliver of a paragraph that doesn't exist spoils nothing" {
  var blog = Blog.of(["a"])
  expect blog.hear("active 1000 1 2:0") == :new_visit
  expect blog.tally_at(1, 0) == Tally { readers: 1, ms: 1_000 }
}

test "with no room for another visit, known ones are still updated" {
  var blog = Blog.of(["a"])
  sent = [report_of("active 5 1"), report_of("active 5 1", id: "w"), report_of("active 6 1")]
  for i, expected in [Outcome.new_visit, :no_room, :updated_visit] {
    parsed = report.parse(sent[i]) else panic("a bad report")
    expect blog.evidence.record(blog.articles, parsed, start, room: 1) == expected
  }
}

test "a visit is forgotten after two days, and what it showed is kept" {
  var blog = Blog.of(["a"])
  for id in ["u", "v", "w"] { _ = blog.hear("active 1000 1", id: id) }
  expect blog.evidence.forget_visits(start + 48h, limit: 2) == 0
  for expected in [2, 1, 0] {
    expect blog.evidence.forget_visits(start + 48h + 1ms, limit: 2) == expected
  }

  expect blog.tally_at(1, 0).readers == 3
}

test "a visit that's been updated is remembered from then, and can still be taken back" {
  var blog = Blog.of(["a"])
  for id in ["v", "w"] { _ = blog.hear("active 1000 1", id: id) }
  _ = blog.evidence.receive(blog.articles, report_of("active 2000 1"), start + 1h)
  expect blog.evidence.forget_visits(start + 49h, limit: 9) == 1
  expect blog.hear("active 2000 1 / quiet 5 1") == :updated_visit
  expect blog.tally_at(1, 0) == Tally { readers: 1, ms: 1_000 }
}

test "copies of a paragraph share a history, in which a visit counts once" {
  var blog = Blog.of(["a", "b", "a"])
  _ = blog.hear("active 1000 1 / active 2000 3")
  _ = blog.hear("active 1100 3", id: "w")
  expect blog.tally_at(1, each(0, 2)) == Tally { readers: 2, ms: 2_100 }
}

test "each copy of a paragraph counts toward a reader's pace" {
  var blog = Blog.of(["a", "b", "a", "a", "a"])
  _ = blog.hear("active 2000 1 / active 2000 2 / active 6000 3 4 5")
  expect blog.tally_at(1, each(0, 1)) == Tally { readers: 1, ms: 2_000 }
}

test "articles don't share histories" {
  var blog = Blog.of(["a"])
  _ = blog.articles.publish("other", splitting.split("a"))
  expect blog.receive("scroll/1 other 1 v\nactive 1000 1") == :new_visit
  expect blog.tally_at(1, 0) == Tally {}
}

// Each step publishes some of six paragraphs in a new order, and has someone read one paragraph of
// any revision so far. The model counts the readers of each word.
test "a paragraph keeps its history as it moves, goes and comes back" (seed: u64) {
  var rng = random.new(seed), blog = Blog {}
  var published = Map<RevisionNumber, List<Str>>(), model = Map<Str, Int>()
  for step in 0..12 {
    var words: List<Str> = ["a", "b", "c", "d", "e", "f"]
    rng.shuffle(edit words)
    words.truncate(1 + rng.below(6))
    number = blog.publish(words)
    published[number] = words

    visited = 1 + rng.below(number)
    shown = published.get(visited) else panic("revisions are numbered from 1")
    position = rng.below(shown.size)
    _ = blog.hear("active 1000 {position + 1}", revision: visited, id: "v{step}")
    model.increment(shown[position])

    for i, word in words {
      expect blog.tally_at(number, i).readers == (model.get(word) else 0)
    }
  }
}

test "reports that are lost, repeated or reordered leave what the last would alone" (seed: u64) {
  var rng = random.new(seed), sent = List<Text>(), tidy = Blog.of(["a", "b", "c"])
  for visit in 0..3 {
    var lines = List<Text>(), datagram = ""
    for _ in 0..8 {
      activity = if rng.below(8) == 0 { "quiet" } else { "active" }
      lines.push("{activity} {1 + rng.below(2_000)} {1 + rng.below(3)}")
      datagram = report_of(lines.join(" / "), id: "v{visit}")
      for _ in 0..rng.below(3) { sent.push(datagram) }
    }

    sent.push(datagram)
    _ = tidy.receive(datagram)
  }

  rng.shuffle(edit sent)
  var untidy = Blog.of(["a", "b", "c"])
  for datagram in sent { _ = untidy.receive(datagram) }
  for position in 0..3 {
    expect untidy.tally_at(1, position) == tidy.tally_at(1, position)
  }
}

// Returns every report that a page might send in one visit, in order. It may report during a
// stretch or at its end, and often no time has passed since it last did. In the end it's closed,
// which hides it first.
fn reports_of_a_page(edit rng: random.Rng) -> List<Text> {
  var reports = List<Text>(), ended = ""
  for _ in 0..1 + rng.below(5) {
    activity = ["active", "active", "quiet", "hidden"][rng.below(4)]
    screen = if activity == "hidden" { "" } else { " {1 + rng.below(3)}" }
    ms = 1_000 * rng.below(3)
    so_far = if activity == "hidden" { "hidden" } else { "quiet" }
    reports.push("{ended}{so_far} {ms * rng.below(3) / 2}{screen}")
    reports.push("{ended}{activity} {ms}{screen}")
    ended.add("{activity} {ms}{screen} / ")
  }

  rest = "{1_000 * rng.below(3)}{["", " 1", " 2 3"][rng.below(3)]}"
  reports + ["{ended}quiet {rest}", "{ended}quiet {rest} / hidden 0", "{ended}active {rest}"]
}

test "of any two reports from a page, the one that it sent later stands" (seed: u64) {
  var rng = random.new(seed)
  reports = reports_of_a_page(edit rng)
  for i, later in reports {
    var alone = Blog.of(["a", "b", "c"])
    _ = alone.hear(later)
    for earlier in reports[..i] {
      for arrivals in [[earlier, later], [later, earlier]] {
        var blog = Blog.of(["a", "b", "c"])
        for parts in arrivals { _ = blog.hear(parts) }
        for parts in arrivals { expect blog.hear(parts) == :repeated }
        for position in 0..3 {
          expect blog.tally_at(1, position) == alone.tally_at(1, position)
        }
      }
    }
  }
}

test "fractions and slivers share out no more time than the page was visible" (seed: u64) {
  var rng = random.new(seed), blog = Blog.of(["a", "b", "c"])
  var lines = List<Text>(), visible_us = 0
  for _ in 0..8 {
    us = rng.below([3_000, 3_000_000][rng.below(2)])
    visible_us += us
    var line = "active {us / 1_000}.{(us % 1_000).zero_pad(3)}"
    for number in 1..=3 {
      line.add(" {number}:{[0, 0, 1, 100][rng.below(4)]}.{rng.below(10)}")
    }

    lines.push(line)
    expect blog.hear(lines.join(" / ")) is :new_visit | :updated_visit
    expect 1_000 * [0, 1, 2].sum(position => blog.tally_at(1, position).ms) <= visible_us
  }
}

// ## Headcounts

// The readers of a word in the revisions from `first` to `last`, and how many of them struggled.
fn Blog.heads(self, word: Str, first: RevisionNumber, last: RevisionNumber) -> (Int, Int)? {
  sums = @evidence.headcounts_for(@articles, "post", Side { first, last }) catch _ {
    panic("refused")
  }

  found = try sums.get(splitting.split(word)[0].fingerprint())
  (found.readers, found.struggled)
}

test "a visit is in the headcount of only the revision that its page showed" {
  var blog = Blog.of(["a", "b"])
  _ = blog.publish(["c"])
  _ = blog.publish(["c", "a", "a"])
  _ = blog.hear("active 100 1 / active 1000 2 / active 2000 3", revision: 3, id: "u")
  _ = blog.hear("active 2000 3", revision: 3)
  _ = blog.hear("active 1000 1 / active 1000 2 / active 1000 1", id: "w")
  expect blog.heads("a", 1, 1) == (1, 1)
  expect blog.heads("a", each(2, 3), 3) == (2, 1)
  expect blog.heads("a", 1, 3) == (3, 2)
  expect blog.heads("c", 1, 3) == (0, 0)
  expect blog.heads("b", 1, 3) is none
}

test "a later report replaces its visit's in the headcount, which outlasts the visit" {
  var blog = Blog.of(["a"])
  _ = blog.hear("active 2000 1")
  expect blog.heads("a", 1, 1) == (1, 1)
  _ = blog.hear("active 2000 1 / quiet 5 1")
  _ = blog.hear("active 1000 1", id: "w")
  _ = blog.hear("active 1000 1 / active 100 1", id: "w")
  expect blog.evidence.forget_visits(start + 49h, limit: 9) == 2
  expect blog.heads("a", 1, 1) == (1, 0)
}

// Saves a new visit as a build that had no COMPARE did, which was slow at each paragraph.
fn Blog.save_older_visit(edit self, id: VisitId) {
  revision = @articles.revisions.get(("post", 1)) else panic("no such revision")
  reading = Reading { first_time: :slow, has_returned: false, ms: 2_000 }
  marks = List.filled_by(revision.slots.size, position => Mark { position, reading })
  @evidence.count("post", revision, marks, 1)
  visit = Visit { heard: start, duration_ms: 2_000 * marks.size, event_count: 2, marks }
  @evidence.visits.put(("post", 1, id), visit)
}

test "an older build's visit joins the headcount only when a later report replaces it" {
  var blog = Blog.of(["a", "b", "c", "d", "e"])
  for id in ["v", "w"] { blog.save_older_visit(id) }
  expect blog.hear("active 10000 1 2 3 4 5") == :repeated
  expect blog.tally_at(1, 0) == Tally { readers: 2, slow: 2, struggled: 2, ms: 4_000 }
  expect blog.heads("a", 1, 1) == (0, 0)

  for ms in [100, 200] {
    expect blog.hear("active 10000 1 2 3 4 5 / active {ms}") == :updated_visit
    expect blog.tally_at(1, 0) == Tally { readers: 2, slow: 1, struggled: 1, ms: 4_000 }
    expect blog.heads("a", 1, 1) == (1, 0)
  }
}

// Revisions have copies, and visits report again, return, go idle and are forgotten.
test "a wording's headcounts add up to its tally" (seed: u64) {
  var rng = random.new(seed), blog = Blog {}
  words: List<Str> = ["a", "b", "c", "d"]
  var shown = Map<RevisionNumber, List<Str>>()
  for _ in 0..3 {
    drawn = List.filled_by(6, _ => words[rng.below(4)])
    shown[blog.publish(drawn)] = drawn
  }

  revisions = List.filled_by(4, _ => 1 + rng.below(shown.size))
  var lines = List.filled(4, List<Text>())
  for _ in 0..30 {
    visit = rng.below(4)
    for _ in 0..1 + rng.below(3) {
      activity = if rng.below(20) == 0 { "quiet" } else { "active" }
      lines[visit].push("{activity} {rng.below(2_500)} {1 + rng.below(6)}")
    }

    _ = blog.hear(lines[visit].join(" / "), revisions[visit], "v{visit}")
    if rng.below(10) == 0 { _ = blog.evidence.forget_visits(start + 49h, limit: 1) }
    for word in words {
      parts = shown.keys().filter_map(number => blog.heads(word, number, number))
      tally = blog.evidence.tally("post", splitting.split(word)[0].fingerprint())
      expect (parts.sum(it => it.0), parts.sum(it => it.1)) == (tally.readers, tally.struggled)
    }
  }
}

// ## Giving up

const five_words: List<Str> = ["a", "b", "c", "d", "e"]
const three_read = "active 1000 1 / active 1000 2 / active 1000 3"

test "someone who gives up is a reader who struggled once, whatever else they did there" {
  (ending, expected) = each(
    ("active 100 4", Tally { ms: 100 }),
    ("active 1000 4", Tally { ms: 1_000 }),
    ("active 2000 4", Tally { slow: 1, ms: 2_000 }),
    ("active 2000 4 / active 0 5 / active 1000 4", Tally { slow: 1, returned: 1, ms: 3_000 }),
  )
  var blog = Blog.of(five_words + ["f"])
  _ = blog.hear("{three_read} / {ending}")
  expect blog.tally_at(1, 3) == Tally { ..expected, readers: 1, left: 1, struggled: 1 }
  expect blog.heads("d", 1, 1) == (1, 1)
}

test "a later report takes back giving up, whether the reader went on or went idle" {
  (ending, expected) = each(("active 0 5", Tally { skimmers: 1, ms: 100 }), ("hidden 0", Tally {}))
  var blog = Blog.of(five_words)
  for more in ["", " / {ending}", ""] { _ = blog.hear("{three_read} / active 100 4{more}") }
  expect blog.tally_at(1, 3) == expected
  expect blog.heads("d", 1, 1) == (0, 0)
}

test "the last paragraph is that of the revision which the page showed" {
  var blog = Blog.of(five_words[..3])
  _ = blog.publish(five_words)
  _ = blog.hear(three_read)
  expect blog.tally_at(2, 2).left == 0
  _ = blog.hear(three_read, revision: 2)
  expect blog.tally_at(2, 2).left == 1
}

test "giving up at a copy counts only if it's the first that was measured" {
  var blog = Blog.of(["a", "b", "c", "a", "d", "e"])
  _ = blog.hear("{three_read} / active 100 4")
  expect blog.tally_at(1, 3) == Tally { readers: 1, ms: 1_000 }
  _ = blog.hear("active 1000 2 / active 1000 3 / active 1000 5 / active 100 4", id: "w")
  expect blog.tally_at(1, 3) == Tally { readers: 2, left: 1, struggled: 1, ms: 1_100 }
}

test "each copy counts toward giving up, and a copy of the last paragraph isn't the last" {
  var blog = Blog.of(["a", "a", "b", "a"])
  _ = blog.hear(three_read)
  expect blog.tally_at(1, 2).left == 1
}
