import random
import ./splitting

fn published(texts: [Text]) -> Articles {
  var articles = Articles()
  for text in texts {
    _ = articles.publish("post", splitting.split(text.replace("|", "\n\n")))
  }

  articles
}

fn shown(position: Size?) -> Text { position.map(at => "{at + 1}") else "-" }

fn described(articles: Articles, before: Revision, after: Revision) -> List<Text> {
  pairs(articles, "post", before, after)
    .map(pair => "{shown(pair.now)} {shown(pair.was)} {pair.change.name}")
}

// Publishes each text in turn, and compares the last with the one numbered `from`.
fn compared(texts: [Text], from: names.RevisionNumber = 1) -> Text {
  articles = published(texts)
  described(articles, articles.revision("post", from), articles.revision("post", none)).join(", ")
}

test "each new paragraph has a pair, and then each old one that's left over" {
  expect compared(["gone|red fox|old dog|lost", "old dog|new|red hen"])
    == "1 3 same, 2 - added, 3 2 rewritten, - 1 dropped, - 4 dropped"
}

test "a paragraph is matched with the first copy, and every copy of one that's dropped is listed" {
  expect compared(["gone|red fox|cat|gone|cat|red fox", "cat|cat|red hen"])
    == "1 3 same, 2 3 same, 3 2 rewritten, - 1 dropped, - 4 dropped"
}

test "a rewrite is matched with the latest of its wordings that the old side has" {
  expect compared(["red fox", "red hen", "red fox|red hen", "red fox", "red hen", "hen house"], 3)
    == "1 2 rewritten, - 1 dropped"
}

test "a revert is matched with the first paragraph that came from it" {
  expect compared(["red fox", "cat|red hen|fox den", "cat|red cow|fox den", "red fox"], 3)
    == "1 2 rewritten, - 1 dropped, - 3 dropped"
}

test "an earlier wording is preferred to a later one" {
  expect compared(["red fox", "red hen", "hen house", "hen house|red fox", "red hen"], 4)
    == "1 2 rewritten, - 1 dropped"
}

test "two rewrites of one wording aren't matched with each other" {
  expect compared(["red fox", "red hen", "red fox", "fox den"], 2) == "1 - added, - 1 dropped"
}

// This follows README.md's rules for COMPARE's rows, with lists and no maps.
fn model(articles: Articles, before: Revision, after: Revision) -> List<Text> {
  olds = before.slots.map(slot => slot.fingerprint)
  var rows = List<Text>(), matched = List<Fingerprint>()
  for i, slot in after.slots {
    same = olds.find(slot.fingerprint)
    lineage = articles.lineage("post", slot.fingerprint)
    rewritten = lineage[1..].filter_map(wording => olds.find(wording)).first()
    reverted = olds.find_where(each => articles.lineage("post", each)[1..].has(slot.fingerprint))
    was = same else rewritten else reverted
    change = if same is not none { "same" } else if was is none { "added" } else { "rewritten" }
    rows.push("{i + 1} {shown(was)} {change}")
    if was is some(at) { matched.push(olds[at]) }
  }

  for i, wording in olds {
    if not matched.has(wording) { rows.push("- {i + 1} dropped") }
  }

  rows
}

// With so few words, most paragraphs are copies, rewrites or reverts of others.
test "any two revisions are matched as a plain model says" (seed: u64) {
  var rng = random.new(seed)
  words = ["red", "fox", "hen", "den"]
  articles = published(List.filled_by(6, _ => {
    List.filled_by(1 + rng.below(4), _ => "{words[rng.below(4)]} {words[rng.below(4)]}").join("|")
  }))

  revisions = articles.revisions.all().values()
  for i, after in revisions {
    for before in revisions[..i] {
      expect described(articles, before, after) == model(articles, before, after)
    }
  }
}
