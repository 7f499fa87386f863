// When a market is open. Each answer depends only on the day that's asked about, and never on the
// year that's being generated.
import ./day_index { Bounded, DayIndex }
import ./days { Day, Span, Weekday, weekday_of }
import ./patterns { Offset, Pattern }

// A time of day in Brasília, in minutes since midnight.
pub type Minute = Int where 0 <= it < 24 * 60

pub fn show_time(time: Minute) -> Text { "{(time / 60).zero_pad(2)}:{(time % 60).zero_pad(2)}" }

pub data Hours { opens: Minute, closes: Minute } where opens < closes

pub const all_day = Hours { opens: 0, closes: 24 * 60 - 1 }

pub fn Hours.has(self, time: Minute) -> Bool { @opens <= time <= @closes }
pub fn Hours.show(self) -> Text { "{show_time(@opens)}-{show_time(@closes)}" }

// The hours include the whole minute that begins at this time. A deadline may be at the close, but
// no time is left then, so hours that only touch have nothing in common.
spec fn covers(hours: Hours, minute: Minute) -> Bool { hours.opens <= minute < hours.closes }

spec fn is_within(inner: Hours, outer: Hours) -> Bool {
  outer.opens <= inner.opens and inner.closes <= outer.closes
}

fn Hours.overlap(self, other: Hours) -> Hours? {
  opens = max(@opens, other.opens)
  closes = min(@closes, other.closes)
  if opens < closes { Hours { opens, closes } } else { none }
}

// When an occasion falls on this weekday, it's also kept `offset` days away.
pub data Observance { weekday: Weekday, offset: Offset }

// A holiday, or the reason for a short day.
pub data Occasion { name: Text, pattern: Pattern, observances: List<Observance> = [] }

pub fn Occasion.is_kept_on(self, day: Day) -> Bool {
  claim never panics

  // It's kept on its own days and where they're observed, however far away that is, and no others.
  claim if @pattern.matches(day) { result }
  claim every actual: Day {
    if @pattern.matches(actual) and is_observed(self, actual, day) { result }
  }

  claim if result and not @pattern.matches(day) {
    any actual: Day { @pattern.matches(actual) and is_observed(self, actual, day) }
  }

  @pattern.matches(day) or @observances.any(observance => {
    Day.of(day - observance.offset) is some(actual)
      and weekday_of(actual) == observance.weekday
      and @pattern.matches(actual)
  })
}

spec fn is_observed(occasion: Occasion, actual: Day, day: Day) -> Bool {
  any observance in occasion.observances {
    weekday_of(actual) == observance.weekday and actual + observance.offset == day
  }
}

pub Occasion is Bounded {
  fn bounds(self) -> Span {
    claim every day: Day {
      if @is_kept_on(day) { result.has(day) }
    }

    own = @pattern.bounds()
    reach = @observances.map(observance => observance.offset.abs()).max() else 0
    Span {
      first: max(own.first - reach, days.first_day),
      last: min(own.last + reach, days.last_day),
    }
  }
}

fn Occasion.name_on(self, day: Day) -> Text? {
  if not @is_kept_on(day) { return none }
  if @pattern.matches(day) { @name } else { "{@name} (observed)" }
}

pub data ShortDay { occasion: Occasion, hours: Hours }

pub ShortDay is Bounded {
  fn bounds(self) -> Span { @occasion.bounds() }
}

pub data Calendar {
  id: Text,
  weekend: List<Weekday> = [:saturday, :sunday],
  hours: Hours = all_day,
  holidays: DayIndex<Occasion> = DayIndex([]),
  short_days: DayIndex<ShortDay> = DayIndex([]),
}

pub fn Calendar.is_weekend(self, day: Day) -> Bool { @weekend.has(weekday_of(day)) }

pub fn Calendar.is_open(self, day: Day) -> Bool {
  claim never panics
  claim result
    == (not @weekend.has(weekday_of(day))
      and every holiday in @holidays.items { not holiday.is_kept_on(day) })

  not @is_weekend(day) and not @holidays.near(day).any(holiday => holiday.is_kept_on(day))
}

// A span in which this day of the week is always closed, if one rule closes it week after week.
fn Calendar.closed_weekly(self, day: Day) -> Span? {
  claim every other: Day {
    if result is some(run) and run.has(other) and weekday_of(other) == weekday_of(day) {
      not @is_open(other)
    }
  }

  if @is_weekend(day) { return days.all_days }
  longest(@holidays.near(day).filter_map(holiday => holiday.pattern.weekly_run(day)))
}

fn longest(spans: [Span]) -> Span? { spans.max_by(span => span.last - span.first) }

// Every reason why the day is closed.
pub fn Calendar.closures(self, day: Day) -> List<Text> {
  var reasons = @holidays.near(day).filter_map(holiday => holiday.name_on(day))
  if @is_weekend(day) { reasons.push("weekend") }
  reasons
}

pub fn Calendar.short_day_names(self, day: Day) -> List<Text> {
  claim result.is_empty() == every short in @short_days.items { not short.occasion.is_kept_on(day) }

  @short_days.near(day).filter_map(short => short.occasion.name_on(day))
}

// Whether the market's hours on this day include this minute.
pub spec fn is_trading(calendar: Calendar, day: Day, time: Minute) -> Bool {
  covers(calendar.hours, time) and every short in calendar.short_days.items {
    if short.occasion.is_kept_on(day) { covers(short.hours, time) }
  }
}

// The usual hours, narrowed by each short day that's kept on this day. It's none if they leave no
// time at all.
pub fn Calendar.hours_on(self, day: Day) -> Hours? {
  claim never panics
  claim if result is some(left) {
    is_within(left, @hours) and every short in @short_days.items {
      if short.occasion.is_kept_on(day) { is_within(left, short.hours) }
    }
  }

  claim every time: Minute {
    (result is some(left) and covers(left, time)) == is_trading(self, day, time)
  }

  var hours = @hours
  for short in @short_days.near(day) {
    if short.occasion.is_kept_on(day) { hours = try hours.overlap(short.hours) }
  }

  hours
}

// Calendars that all have to be open at once.
pub data Markets { calendars: List<Frozen<Calendar>> }

pub fn Markets.is_open(self, day: Day) -> Bool {
  claim never panics
  claim result == every calendar in @calendars { calendar.is_open(day) }

  @calendars.all(calendar => calendar.is_open(day))
}

// Closed days around this one, found from the rules for its week and not a day at a time. It may
// find only part of the closure, or none of it. This is the leap that long_closures.stet describes.
pub fn Markets.closure_around(self, day: Day) -> Span? {
  claim never panics
  claim if result is some(closure) {
    closure.has(day) and every other: Day {
      if closure.has(other) { not @is_open(other) }
    }
  }

  var closure = days.all_days
  for ahead in 0..7 {
    sample = try Day.of(day + ahead)
    closure = closure.overlap(
      try longest(@calendars.filter_map(calendar => calendar.closed_weekly(sample)))
    )
  }

  if closure.has(day) { closure } else { none }
}

pub fn Markets.is_weekend(self, day: Day) -> Bool {
  claim result == any calendar in @calendars { calendar.weekend.has(weekday_of(day)) }

  @calendars.any(calendar => calendar.is_weekend(day))
}

pub fn Markets.usual_hours(self) -> Hours? {
  claim every time: Minute {
    (result is some(common) and covers(common, time))
      == (covers(all_day, time) and every calendar in @calendars { covers(calendar.hours, time) })
  }

  var shared = all_day
  for calendar in @calendars { shared = try shared.overlap(calendar.hours) }
  shared
}

pub spec fn are_trading(markets: Markets, day: Day, time: Minute) -> Bool {
  covers(all_day, time)
    and every calendar in markets.calendars { is_trading(calendar.value, day, time) }
}

pub fn Markets.hours_on(self, day: Day) -> Hours? {
  claim every time: Minute {
    (result is some(common) and covers(common, time)) == are_trading(self, day, time)
  }

  claim if result is some(common) {
    every calendar in @calendars {
      calendar.hours_on(day) is some(own) and is_within(common, own)
    }
  }

  var shared = all_day
  for calendar in @calendars { shared = try shared.overlap(try calendar.hours_on(day)) }
  shared
}

// As in "br+us".
pub fn Markets.show(self) -> Text { @calendars.map(calendar => calendar.id).join("+") }
