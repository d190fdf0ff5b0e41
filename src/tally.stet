// The sum of many visits' readings of one paragraph.
import big
import ./attention { Reading }

// Any one reader may have been distracted, so nothing is concluded from fewer than this.
const min_readers = 20

pub data Tally {
  skimmers: Size = 0,
  readers: Size = 0,
  slow: Size = 0,
  returned: Size = 0,
  left: Size = 0,       // those who gave up here, who are readers however little time they took
  struggled: Size = 0,  // those who did any of those three
  ms: Size = 0,         // the time that skimmers and readers spent, in all
}

// 1 adds a reading, and -1 takes back one that was added before.
pub type Sign = Int where it == 1 or it == -1

// These let a claim speak of all of a tally's fields at once.
pub type Figure = skimmers | readers | slow | returned | left | struggled | ms

pub spec fn Tally.figure(self, figure: Figure) -> Int {
  match figure {
    :skimmers => @skimmers
    :readers => @readers
    :slow => @slow
    :returned => @returned
    :left => @left
    :struggled => @struggled
    :ms => @ms
  }
}

// What one reading is worth in a figure.
pub spec fn worth(reading: Reading, figure: Figure) -> Int {
  claim result >= 0

  match figure {
    :skimmers => Int(reading.first_time is :skimmed and not reading.has_given_up)
    :readers => Int(reading.first_time is :read | :slow or reading.has_given_up)
    :slow => Int(reading.first_time is :slow)
    :returned => Int(reading.has_returned)
    :left => Int(reading.has_given_up)
    :struggled => Int(reading.first_time is :slow or reading.has_returned or reading.has_given_up)
    :ms => reading.ms
  }
}

pub fn Tally.count(edit self, reading: Reading, sign: Sign) {
  claim every figure: Figure {
    @figure(figure) == (old self).figure(figure) + sign * worth(reading, figure)
  }

  if is_reader(reading) { @readers += sign } else { @skimmers += sign }
  if reading.first_time is :slow { @slow += sign }
  if reading.has_returned { @returned += sign }
  if reading.has_given_up { @left += sign }
  if has_struggled(reading) { @struggled += sign }
  @ms += sign * reading.ms
}

fn is_reader(reading: Reading) -> Bool {
  reading.first_time is not :skimmed or reading.has_given_up
}

fn has_struggled(reading: Reading) -> Bool {
  reading.first_time is :slow or reading.has_returned or reading.has_given_up
}

// The part of a tally that an edit is judged by.
pub data Headcount { readers: Size = 0, struggled: Size = 0 }

// The figures that a headcount has.
pub type HeadFigure = Figure where it is :readers | :struggled

pub spec fn Headcount.figure(self, figure: HeadFigure) -> Int {
  if figure is :readers { @readers } else { @struggled }
}

pub fn Headcount.count(edit self, reading: Reading, sign: Sign) {
  claim every figure: HeadFigure {
    @figure(figure) == (old self).figure(figure) + sign * worth(reading, figure)
  }

  if is_reader(reading) { @readers += sign }
  if has_struggled(reading) { @struggled += sign }
}

pub type Verdict = too_few | hard | skimmed | fine

pub fn Tally.verdict(self) -> Verdict {
  // No paragraph is called hard on the word of a few readers.
  claim (result is :hard) == (@readers >= 20 and 3 * @struggled >= @readers)

  if @readers >= min_readers and @struggled * 3 >= @readers { return :hard }
  if @skimmers + @readers >= min_readers and @skimmers > @readers { return :skimmed }
  if @readers >= min_readers { :fine } else { :too_few }
}

pub type Effect = too_few | helped | hurt | unclear

// Says what a rewrite did to the share of readers who struggle. `earlier` has the tallies of the
// earlier wordings, newest first. One with too few readers, such as a typo that was soon mended, is
// passed over.
pub fn Tally.effect(self, earlier: [Tally]) -> Effect {
  before = earlier.first_where(tally => tally.readers >= min_readers) else return :too_few
  @headcount().effect(before.headcount(), rewrite_margin)
}

fn Tally.headcount(self) -> Headcount { Headcount { readers: @readers, struggled: @struggled } }

// How far apart two shares may be by chance, in hundredths of a standard error.
pub const rewrite_margin = 196    // 95%
pub const unchanged_margin = 300  // These are so many that some would pass 95% by chance.

// This is the two-proportion z-test. It's squared and multiplied out, since shares can be exactly
// `margin` apart, and floats could round that either way.
pub fn Headcount.effect(self, before: Headcount, margin: Size) -> Effect {
  // No edit is judged on the word of a few readers.
  claim (result is :too_few) == (@readers < 20 or before.readers < 20)

  if @readers < min_readers or before.readers < min_readers { return :too_few }

  readers = @readers + before.readers
  struggled = @struggled + before.struggled
  change = product([@struggled, before.readers]).sub(product([before.struggled, @readers]))
  chance = product([margin, margin, @readers, before.readers, struggled, readers - struggled])
  if change.mul(change).mul(product([100, 100, readers])).compare(chance) <= 0 { return :unclear }
  if change.sign() < 0 { :helped } else { :hurt }
}

fn product(factors: [Int]) -> big.Integer {
  var total = big.Integer.from_int(1)
  for factor in factors { total = total.mul_int(factor) }
  total
}
