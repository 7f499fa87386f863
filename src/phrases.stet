// Reads the phrases for days and hours that several kinds of line share.
import time
import ./calendars { Hours, Minute, Observance, Occasion }
import ./days { Day, Span, Weekday }
import ./patterns { Offset, Pattern, Shape, Week, Years }
import ./words { Line }

pub fn read_pattern(edit line: Line) -> Pattern {
  shape = read_shape(edit line)
  read_limits(edit line, shape)
}

fn read_shape(edit line: Line) -> Shape {
  if line.accept(to_day) is some(first) {
    last = if line.eat("to") { read_date(edit line) } else { first }
    if last < first { fail line.place.mistake("the last date is before the first") }
    return :dates(Span { first, last })
  }

  if line.accept(to_month) is some(month) {
    number = read_day_of_month(edit line)
    leap_year = 2000
    if number > time.days_in_month(leap_year, month) {
      fail line.place.mistake("{time.month_names[month - 1]} never has a day {number}")
    }

    return :yearly(month, number)
  }

  if line.eat("easter") { return :easter(line.accept(to_offset) else 0) }
  if line.eat("month end") { return :month_end }
  if line.eat("day") { return :monthly(read_day_of_month(edit line)) }
  if line.eat("every") { return :weekly(read_weekday(edit line)) }
  if line.eat("last") { return :last_weekday(read_weekday(edit line)) }
  ordinal = line.need("a day such as `2027-03-05`, `apr 21`, `easter -47` or `3rd mon`", to_ordinal)
  week = Week.of(ordinal) else fail line.place.mistake("a weekday is 1st, 2nd, 3rd, 4th or last")
  :nth_weekday(week, read_weekday(edit line))
}

// Reads `of jan jul from 2024 until 2030`, where each of the three parts is optional.
pub fn read_limits(edit line: Line, shape: Shape) -> Pattern {
  var pattern = Pattern { shape }

  // A limit on what the shape already fixes could only be redundant, or silently match nothing.
  if shape is :dates(_) { return pattern }
  if shape is not :yearly(_, _) and line.eat("of") {
    pattern.months = line.need_list("a month", to_month)
  }

  pattern.years = read_years(edit line)
  pattern
}

pub fn read_years(edit line: Line) -> Years {
  var years = Years {}
  if line.eat("from") { years.first = line.need("a year of four digits", to_year) }
  if line.eat("until") { years.last = line.need("a year of four digits", to_year) }
  if years.last < years.first { fail line.place.mistake("the last year is before the first") }
  years
}

// Reads a pattern, and then perhaps `observed sat -1 sun +1`.
pub fn read_occasion(edit line: Line, name: Str) -> Occasion {
  var occasion = Occasion { name, pattern: read_pattern(edit line) }
  if not line.eat("observed") { return occasion }
  loop {
    weekday = read_weekday(edit line)
    offset = line.need("a number of days such as +1 or -1", to_offset)
    occasion.observances.push(Observance { weekday, offset })
    if line.is_done() { return occasion }
  }
}

pub fn read_hours(edit line: Line) -> Hours {
  line.need("hours within one day, such as 06:30-18:30", to_hours)
}

pub fn read_date(edit line: Line) -> Day { line.need("a date such as 2027-03-05", to_day) }

fn read_weekday(edit line: Line) -> Weekday { line.need("a day of the week", to_weekday) }

fn read_day_of_month(edit line: Line) -> time.Day {
  line.need("a day from 1 to 31", word => time.Day.of(try to_number(word)))
}

pub fn to_number(word: Str) -> Int? { Int.of(try word.parse_digits(10)) }

// The sign is required, so that nobody has to guess which way it goes.
fn to_offset(word: Str) -> Offset? {
  if word.starts_with("+") or word.starts_with("-") { Offset.of(try word.to_int()) } else { none }
}

pub fn to_ordinal(word: Str) -> Int? {
  suffix = try ["st", "nd", "rd", "th"].first_where(ending => word.ends_with(ending))
  to_number(word.trim_suffix(suffix))
}

fn to_year(word: Str) -> time.Year? {
  if word.size == 4 { time.Year.of(try to_number(word)) } else { none }
}

fn to_day(word: Str) -> Day? { (try time.Date.parse(word)).day_number() }

fn to_month(word: Str) -> time.Month? {
  1 + (try time.month_names.find_where(name => spells(word, name)))
}

pub fn to_weekday(word: Str) -> Weekday? {
  Weekday.all.first_where(weekday => spells(word, weekday.title))
}

// A name can be written in full, or as its first three letters.
fn spells(word: Str, name: Str) -> Bool {
  word.equals_no_case_ascii(name) or word.equals_no_case_ascii(name.first_bytes(3))
}

pub fn to_time(word: Str) -> Minute? {
  if word.size != 5 { return none }
  clock = try time.TimeOfDay.parse(word)
  clock.hour * 60 + clock.minute
}

fn to_hours(word: Str) -> Hours? {
  (first, second) = word.cut('-')
  opens = try to_time(first)
  closes = try to_time(try second)
  if opens < closes { Hours { opens, closes } } else { none }
}
