// The shorthand in which tests write a visit to the article "post".

// Returns the datagram for a visit whose parts have " / " between them. A part is a line of the
// report, or the seconds that it gives each paragraph in turn, from the top.
pub fn report_of(parts: Str, revision: Int = 1, id: Str = "v") -> Text {
  var report = "scroll/1 post {revision} {id}"
  for part in parts.split_text(" / ") {
    if part[0].is_letter() {
      report.add("\n{part}")
      continue
    }

    for i, word in part.words().list() {
      report.add("\nactive {(1_000.0 * (word.to_float() else panic("no time"))).round()} {i + 1}")
    }
  }

  report
}

expect report_of("2 0.5 / quiet 7 2:40 3", revision: 4)
  == "scroll/1 post 4 v\nactive 2000 1\nactive 500 2\nquiet 7 2:40 3"
