// Days that recur, such as 21 April or 47 days before Easter. Holidays, short days and deadlines
// all start from one.
import time
import ./days { Day, Span, Weekday, date_of, weekday_of, year_span }

// A distance that two days can be apart.
pub type Offset = Int where days.first_day - days.last_day <= it <= days.last_day - days.first_day

// Every month has four of each weekday.
pub type Week = Int where 1 <= it <= 4

pub type Shape =
  | dates(Span)
  | yearly(month: time.Month, day: time.Day)
  | easter(Offset)
  | monthly(time.Day)  // In a month that's too short for it, this is the last day.
  | month_end
  | weekly(Weekday)
  | nth_weekday(Week, Weekday)
  | last_weekday(Weekday)

// What `from` and `until` choose, including both. There are none if the last is before the first.
pub data Years { first: time.Year = 0, last: time.Year = 9999 }

pub fn Years.has(self, day: Day) -> Bool { @first <= date_of(day).year <= @last }

pub fn Years.bounds(self) -> Span {
  Span { first: year_span(@first).first, last: year_span(@last).last }
}

pub fn Years.overlap(self, other: Years) -> Years {
  Years { first: max(@first, other.first), last: min(@last, other.last) }
}

pub data Pattern {
  shape: Shape,
  months: List<time.Month>? = none,  // With none, every month counts.
  years: Years = Years {},
}

pub fn Pattern.matches(self, day: Day) -> Bool {
  claim never panics

  if not @shape.matches(day) { return false }
  if @months is some(months) and not months.has(date_of(day).month) { return false }
  @years.has(day)
}

pub fn Pattern.bounds(self) -> Span {
  claim every day: Day {
    if @matches(day) { result.has(day) }
  }

  if @shape is :dates(span) { span.overlap(@years.bounds()) } else { @years.bounds() }
}

// If it matches this day and goes on doing so every week, the span in which it does.
pub fn Pattern.weekly_run(self, day: Day) -> Span? {
  claim every other: Day {
    if result is some(run) and run.has(other) and weekday_of(other) == weekday_of(day) {
      @matches(other)
    }
  }

  if @shape is :dates(_) | :weekly(_) and @months is none and @matches(day) {
    @bounds()
  } else {
    none
  }
}

fn Shape.matches(self, day: Day) -> Bool {
  match self {
    :dates(span) => span.has(day)
    :yearly(month, number) => date_of(day).month == month and date_of(day).day == number
    :easter(offset) => Day.of(day - offset) is some(sunday) and is_easter(sunday)
    :monthly(number) => date_of(day).day == min(number, month_length(day))
    :month_end => date_of(day).day == month_length(day)
    :weekly(weekday) => weekday_of(day) == weekday
    :nth_weekday(week, weekday) => weekday_of(day) == weekday and (date_of(day).day + 6) / 7 == week
    :last_weekday(weekday) =>
      weekday_of(day) == weekday and date_of(day).day + 7 > month_length(day)
  }
}

fn is_easter(day: Day) -> Bool { day == days.easter(date_of(day).year) }

fn month_length(day: Day) -> Int {
  date = date_of(day)
  time.days_in_month(date.year, date.month)
}
