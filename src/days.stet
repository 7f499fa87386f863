// Days, counted on one line through all the years, so that no rule has to know where a year ends.
import time { Date }

pub type Day = time.DayNumber

pub const first_day: Day = -719_528  // 0000-01-01
pub const last_day: Day = 2_932_896  // 9999-12-31

// Where a run of days begins, or the day after it ends.
pub type Boundary = Int where first_day <= it <= last_day + 1

pub table Weekday | title: Str {
  monday          | "Monday"
  tuesday         | "Tuesday"
  wednesday       | "Wednesday"
  thursday        | "Thursday"
  friday          | "Friday"
  saturday        | "Saturday"
  sunday          | "Sunday"
}

// Consecutive days, including both ends.
pub data Span { first: Day, last: Day }

pub const all_days = Span { first: first_day, last: last_day }

pub fn Span.has(self, day: Day) -> Bool { @first <= day <= @last }

// If they share no day, its last is before its first.
pub fn Span.overlap(self, other: Span) -> Span {
  Span { first: max(@first, other.first), last: min(@last, other.last) }
}

pub fn date_of(day: Day) -> Date { Date.from_day_number(day) }

// Day 0 was a Thursday.
pub fn weekday_of(day: Day) -> Weekday { Weekday.all[(day + 3).floor_mod(7)] }

// Numbers the months through all the years, so that two Januaries differ.
pub fn month_of(day: Day) -> Int {
  date = date_of(day)
  date.year * 12 + date.month
}

pub fn month_span(day: Day) -> Span {
  claim every other: Day { result.has(other) == (month_of(other) == month_of(day)) }

  date = date_of(day)
  between(date.with_day(1), date.with_day(31))
}

pub fn year_span(year: time.Year) -> Span {
  claim every day: Day { result.has(day) == (date_of(day).year == year) }

  between(Date { year, month: 1, day: 1 }, Date { year, month: 12, day: 31 })
}

fn between(first: Date, last: Date) -> Span {
  claim every day: Day {
    result.has(day) == not (is_earlier(date_of(day), first) or is_earlier(last, date_of(day)))
  }

  Span { first: first.day_number(), last: last.day_number() }
}

spec fn is_earlier(a: Date, b: Date) -> Bool {
  a.year < b.year
    or a.year == b.year and (a.month < b.month or a.month == b.month and a.day < b.day)
}

// Western Easter Sunday, by the anonymous Gregorian algorithm (Meeus, Jones and Butcher).
pub fn easter(year: time.Year) -> Int {
  golden = year % 19
  century = year / 100
  lunar_correction = (century - (century + 8) / 25 + 1) / 3
  to_full_moon = (19 * golden + century - century / 4 - lunar_correction + 15) % 30
  to_sunday = (32 + 2 * (century % 4) + 2 * (year % 100 / 4) - to_full_moon - year % 4) % 7
  weeks_back = (golden + 11 * to_full_moon + 22 * to_sunday) / 451
  Date { year, month: 3, day: 22 }.day_number() + to_full_moon + to_sunday - 7 * weeks_back
}

// As in "Fri 2027-01-29".
pub fn show(day: Day) -> Text { "{weekday_of(day).title.first_bytes(3)} {date_of(day)}" }
