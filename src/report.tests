test "a report is read line by line" {
  report = parse("scroll/1 post 2 k3J\r\nactive 4200 1 3:40\nquiet 7\nhidden 900\n")
  expect report == Report {
    slug: "post",
    revision: 2,
    visit: "k3J",
    stretches: [
      Stretch {
        activity: :active,
        ms: 4_200,
        screen: [Sight { position: 0, percent: 100 }, Sight { position: 2, percent: 40 }],
      },
      Stretch { activity: :quiet, ms: 7, screen: [] },
      Stretch { activity: :hidden, ms: 900, screen: [] },
    ],
  }

  expect report?.duration_ms() == 5_107
}

test "a report needs a whole first line, and at least one stretch" {
  heading = each(
    "",
    "scroll/2 post 1 v",
    "scroll/1 post 1",
    "scroll/1 post 0 v",
    "scroll/1 post 1.0 v",
    "scroll/1 post 1 v extra",
    "scroll/1 post 1 {"v".repeat(65)}",
  )
  expect parse("{heading}\nactive 5 1") is none
  expect parse("scroll/1 post 1 v\n") is none
  expect parse([]) is none and parse([0xff]) is none
}

test "one bad stretch spoils the report" {
  line = each(
    "",
    "active",
    "reading 5 1",
    "active -5 1",
    "active 86400001 1",
    "active 99999999999999999999 1",
    "active 5 0",
    "active 5 1001",
    "active 5 1:101",
    "active 5 1:",
    "active 5 2 2",
    "active 5 2 1",
    "hidden 5 1",
    "active .5 1",
    "active 5. 1",
    "active 5.5.5 1",
    "active 1e3 1",
    "active 1.5e3 1",
    "active +5.5 1",
    "active -0.5 1",
    "active 86400001.0 1",
    "active 5 1.0",
    "active 5 1:.5",
    "active 5 1:0.",
    "active 5 1:-0",
    "active 5 1:101.0",
    "active 5 1.0:0",
    "active 5 0:0",
    "active 5 1001:0",
    "active 5 3 2:0 1",
  )
  expect parse("scroll/1 post 1 v\n{line}\nactive 5 1") is none
}

test "a fraction or a sliver is dropped before any other rule applies" {
  (line, plain) = each(
    ("active 86400000.9 1:100.9", "active 86400000 1"),
    ("active 5.{"9".repeat(99)} 1:0.{"9".repeat(99)}", "active 5"),
    ("active 5 2 1:0", "active 5 2"),
    ("active 5 3:0 2 2:0", "active 5 2"),
    ("hidden 5 1:0", "hidden 5"),
  )
  expect parse("scroll/1 post 1 v\n{line}") is some(report)
    and report == parse("scroll/1 post 1 v\n{plain}")
}

test "a visit of over a day has no duration" {
  expect parse("scroll/1 post 1 v\nhidden 86399999\nactive 1 1000")?.duration_ms() == 86_400_000
  expect parse("scroll/1 post 1 v\nhidden 86399999\nactive 2 1") is some(report)
    and report.duration_ms() is none
}

// ## Drawn visits
// A page measures each time and percentage to any number of places, or to none.

type Digit = Int where 0 <= it <= 9
type ShownPercent = Int where 0 <= it <= 100

data MeasuredSight { percent: ShownPercent, fraction: List<Digit> }
data Measured { activity: Activity, ms: Ms, fraction: List<Digit>, screen: List<MeasuredSight> }

fn written(whole: Int, fraction: [Digit]) -> Text {
  if fraction.is_empty() {
    "{whole}"
  } else {
    "{whole}.{fraction.map(digit => "{digit}").join("")}"
  }
}

test "whatever a page measures is read, less its fractions and slivers" (
  first: Measured,
  rest: List<Measured>,
) {
  var datagram = "scroll/1 post 1 v", expected = List<Stretch>()
  for measured in [first] + rest {
    datagram.add("\n{measured.activity.name} {written(measured.ms, measured.fraction)}")
    var screen = List<Sight>()
    for position, sight in measured.screen {
      percent = if measured.activity is :hidden { 0 } else { sight.percent }
      datagram.add(" {position + 1}:{written(percent, sight.fraction)}")
      if percent > 0 { screen.push(Sight { position, percent }) }
    }

    expected.push(Stretch { activity: measured.activity, ms: measured.ms, screen })
  }

  expect parse(datagram)?.stretches == expected
}
