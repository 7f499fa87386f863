// A slow model of deadlines whose markets shut for months or years, which shares no code with the
// program. It walks every recurrence a day at a time, and tallies the closed days in a row.
import random
import time { Date }
import ./model_helpers { Refused, date, pick, plus }

// A deadline with a calendar of its own. If it has no `sign` to move by, it counts business days.
pub data Leg {
  shut: Date,
  reopens: Date,
  has_weekend: Bool,
  distance: Int,
  sign: Int?,
  years: (Int, Int)? = none,
}

// The chain starts on one day of each month, or with none on every business day, in the years from
// `first_year` to `last_year`.
pub data Closures {
  day: Int?,
  months: List<Int>,
  first_year: Int,
  last_year: Int,
  chain: List<Leg>,
}

// Most closures are within a few days of the limit, and begin or end beside a reference day.
pub fn Closures.drawn(seed: u64) -> Closures {
  var rng = random.new(seed)
  chain = List.filled_by(1 + rng.below(3), _ => {
    length = pick(edit rng, [1, 88, 89, 90, 91, 92, 93, 800])
    edge = plus(date("2027-12-31"), rng.below(3))
    shut = if rng.below(2) == 0 { edge } else { plus(edge, -length) }
    Leg {
      shut,
      reopens: plus(shut, length),
      has_weekend: rng.below(2) == 0,
      distance: pick(edit rng, [-370, -100, -2, -1, 1, 2, 100, 370]),
      sign: if rng.below(2) == 0 { none } else { pick(edit rng, [-1, 1]) },
    }
  })

  first_year = 2026 + rng.below(4)
  Closures {
    day: pick(edit rng, [1, 31]),
    months: if rng.below(2) == 0 { [1, 12] } else { [pick(edit rng, [1, 3, 10, 12])] },
    first_year,
    last_year: first_year + rng.below(3),
    chain,
  }
}

// Dependent deadlines have years of their own, and some chains are daily.
pub fn Closures.with_years(seed: u64) -> Closures {
  var rng = random.new(~seed), closures = Closures.drawn(seed)
  if rng.below(3) == 0 { closures.day = none }
  for edit leg in closures.chain[1..] {
    first = 2025 + rng.below(5)
    if rng.below(3) > 0 { leg.years = (first, first + rng.below(4)) }
  }

  closures
}

pub fn Closures.text(self) -> Text {
  months = @months.map(month => time.month_names[month - 1]).join(" ")
  start: Text = if @day is some(day) { "day {day} of {months}" } else { "every business day" }
  var text = "", anchor = "{start} from {@first_year} until {@last_year}"
  for depth, leg in @chain {
    text += "calendar c{depth}; holiday \"Shut\" {leg.shut} to {plus(leg.reopens, -1)};"
    if not leg.has_weekend { text += "weekend none;" }
    unit = if leg.sign is none { "business days" } else { "days" }
    side = if leg.distance > 0 { "after" } else { "before" }
    if leg.years is some((first, last)) { anchor += " from {first} until {last}" }
    text += "deadline d{depth} \"D\"; calendars c{depth}; due {leg.distance.abs()} {unit} {side} {anchor};"
    if leg.sign is some(sign) {
      text += "if closed {if sign > 0 { "forward" } else { "backward" }};"
    }

    anchor = "deadline d{depth}"
  }

  text
}

fn Leg.is_open(self, day: Date) -> Bool {
  (day < @shut or @reopens <= day) and not (@has_weekend and day.weekday() > 5)
}

// Where it lands, and the most closed days that it met in a row.
fn Leg.walk(self, start: Date) -> (Date, Int) {
  sign = @sign else @distance.sign()
  var day = plus(start, if @sign is none { sign } else { @distance })
  var left = if @sign is none { @distance.abs() } else { 1 }, in_a_row = 0, most = 0
  loop {
    in_a_row = if @is_open(day) { 0 } else { in_a_row + 1 }
    most = max(most, in_a_row)
    if @is_open(day) { left -= 1 }
    if left == 0 { return (day, most) }
    day = plus(day, sign)
  }
}

fn Closures.starts_on(self, reference: Date) -> Bool {
  day = @day else return @chain[0].is_open(reference)
  reference.day == day and @months.has(reference.month)
}

// Each deadline in the year, as its date, its id and its reference day.
pub fn Closures.listed(self, year: Int) -> List<Text> {
  var listed = List<Text>()
  for reference in date("{@first_year}-01-01").through(date("{@last_year}-12-31")) {
    if not @starts_on(reference) { continue }
    var day = reference, most = 0
    for depth, leg in @chain {
      if leg.years is some((first, last)) and not (first <= reference.year <= last) { break }
      (landed, in_a_row) = leg.walk(day)
      is_out_of_order = if leg.distance > 0 { landed < day } else { day < landed }
      if depth > 0 and is_out_of_order and landed.year == year { fail Refused {} }
      day = landed
      most = max(most, in_a_row)
      if most > 90 and (reference.year == year or day.year == year) { fail Refused {} }
      if day.year == year { listed.push("{day} d{depth} {reference}") }
    }
  }

  listed.sorted()
}
