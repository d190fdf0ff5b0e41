import ./splitting

// Publishes each text in turn, and describes the lineage of each paragraph of the last.
fn lineages(texts: [Str]) -> List<Text> {
  var articles = Articles()
  for text in texts {
    _ = articles.publish("post", splitting.split(text.replace("|", "\n\n")))
  }

  articles.revision("post", none).slots.map(slot => {
    wordings =
      articles.lineage("post", slot.fingerprint).map(each => articles.wording("post", each))
    wordings.map(wording => "{wording.since}: {wording.paragraph.text}").join(" < ")
  })
}

test "a lineage follows a paragraph through rewrites and moves" {
  expect lineages(["red fox|old dog", "old dog|red hen", "new|hen house|old dog"])
    == ["3: new", "3: hen house < 2: red hen < 1: red fox", "1: old dog"]
}

test "a paragraph that's still there hasn't been rewritten" {
  expect lineages(["red fox", "red hen|red fox"]) == ["2: red hen", "1: red fox"]
}

test "undoing a rewrite brings back the earlier lineage" {
  expect lineages(["red fox", "red hen", "red cow", "red hen"]) == ["2: red hen < 1: red fox"]
}

test "an article has at most 1000 revisions" {
  var articles = Articles()
  for n in 1..=1_000 {
    expect articles.publish("post", splitting.split("take {n}")) == n
  }

  expect articles.publish("post", splitting.split("take 1000")) == 1_000
  expect articles.publish("post", splitting.split("more")) fails Refusal.full
}
