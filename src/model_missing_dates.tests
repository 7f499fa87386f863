// A slow model of a deadline that has no date in some months, which shares no code with the
// program. Where a date is missing, it tries every day of the month in its place.
import random
import time { Date }
import ./model_helpers { Refused, date, pick, plus, whole_month }

pub type First = business_day(Int) | last_business_day | day_15

// The deadline `d` is some days from `first`, and a strike shuts its market for a whole month.
pub data MissingDates { first: First, months: List<Int>, strike: Date, offset: Int, sign: Int }

// The months are few and near New Year, and the offsets reach just into the next month or year.
pub fn MissingDates.drawn(seed: u64) -> MissingDates {
  var rng = random.new(seed)
  counts = [1, 20, 21, 22, 23, 24].map(count => First.business_day(count))
  month = pick(edit rng, [1, 2, 6, 11, 12])
  MissingDates {
    first: pick(edit rng, counts + [:last_business_day, :day_15]),
    months: if rng.below(4) == 0 { List.filled_by(12, at => at + 1) } else { [month] },
    strike: Date.of(2026 + rng.below(3), month, 1) else panic("every month has a first day"),
    offset: pick(edit rng, [-396, -365, -32, -31, -1, 1, 30, 31, 32, 365, 396]),
    sign: pick(edit rng, [-1, 1]),
  }
}

pub fn MissingDates.text(self) -> Text {
  months = @months.map(month => time.month_names[month - 1]).join(" ")
  due = match @first {
    :business_day(count) => "{count}th business day of {months}"
    :last_business_day => "last business day of {months}"
    :day_15 => "day 15 of {months}; if closed forward within month"
  }

  """
    deadline d "D"; calendars x
    due {@offset.abs()} days {if @offset > 0 { "after" } else { "before" }} deadline first
    if closed {if @sign > 0 { "forward" } else { "backward" }}
    deadline first "First"; calendars x; due {due}
    calendar x; holiday "Strike" {@strike} to {@strike.with_day(31)}
    """
}

fn MissingDates.is_open(self, day: Date) -> Bool {
  day.weekday() <= 5 and day.with_day(1) != @strike
}

fn MissingDates.first_date(self, month: Date) -> Date? {
  open = whole_month(month).filter(day => @is_open(day))
  match @first {
    :business_day(count) => open.get(count - 1)
    :last_business_day => open.last()
    :day_15 => open.first_where(day => day.day >= 15)
  }
}

fn MissingDates.land(self, start: Date) -> Date {
  var day = plus(start, @offset)
  while not @is_open(day) { day = plus(day, @sign) }
  day
}

// The dates of `d` in 2027.
pub fn MissingDates.dates(self) -> List<Date> {
  var dates = List<Date>()
  for month in date("2025-01-01").through(date("2029-12-01")) {
    if month.day != 1 or not @months.has(month.month) { continue }
    if @first_date(month) is some(start) {
      dates.push(@land(start))
    } else if month.year == 2027 or whole_month(month).any(day => @land(day).year == 2027) {
      fail Refused {}
    }
  }

  dates.filter(day => day.year == 2027)
}
