// What changed in a year between two editions of the rules.
import ./agenda { MarketDay, Status, Year, market_day }
import ./calendars { Calendar, Hours }
import ./days { Day, year_span }
import ./editions { Edition }

// A calendar's usual hours. They're none in an edition that lacks the calendar.
pub data CalendarPair { id: Text, was: Hours?, now: Hours? }

pub data DayPair { day: Day, id: Text, was: MarketDay, now: MarketDay }

pub data Notice { year: Year, calendars: List<CalendarPair>, days: List<DayPair> }

pub fn Notice.is_empty(self) -> Bool { @calendars.is_empty() and @days.is_empty() }

// The editions side by side, in the order of a notice.
pub type Comparison { year: Year, calendars: List<CalendarPair>, changed_days: List<DayPair> }

pub fn Comparison.new(earlier: Edition, newer: Edition) -> Comparison {
  require earlier.agenda.year == newer.agenda.year

  Comparison {
    year: newer.agenda.year,
    calendars: pair_calendars(earlier, newer),
    changed_days: changed_days(earlier, newer),
  }
}

pub fn Comparison.notice(self) -> Notice {
  Notice {
    year: @year,
    calendars: @calendars.filter(pair => pair.was != pair.now),
    days: @changed_days,
  }
}

fn pair_calendars(earlier: Edition, newer: Edition) -> List<CalendarPair> {
  ids = Set.of(earlier.calendars.keys() + newer.calendars.keys()).keys().sorted()
  ids.map(id => CalendarPair { id, was: earlier.usual_hours(id), now: newer.usual_hours(id) })
}

fn changed_days(earlier: Edition, newer: Edition) -> List<DayPair> {
  span = year_span(newer.agenda.year)
  var changed = List<DayPair>()
  for id, calendar in newer.calendars {
    former = earlier.calendars.get(id) else continue
    for day in span.first..span.last + 1 {
      pair = DayPair { day, id, was: day_in(former.value, day), now: day_in(calendar.value, day) }
      if is_day_changed(pair.was.status, pair.now.status) { changed.push(pair) }
    }
  }

  changed.sorted_by(pair => (pair.day, pair.id[..]))
}

fn day_in(calendar: Calendar, day: Day) -> MarketDay {
  market_day(calendar, day) catch _ { panic("a day with no hours refuses its edition") }
}

// New usual hours are told once, and not again for each open day.
fn is_day_changed(was: Status, now: Status) -> Bool {
  match was {
    :open(_) => now is not :open(_)
    :short(_) => now != was
    :holiday | :weekend => now is :open(_) | :short(_)
  }
}
