// Signs that the rules may hold a slip, though they're accepted.
import ./agenda { Year }
import ./calendars { Calendar }
import ./days { Span, date_of, year_span }
import ./definitions { Definitions, ForLine }
import ./rulebook { Rulebook }

// The book is the one that was linked from `written`.
pub fn about(written: Definitions, book: Rulebook, year: Year) -> List<Text> {
  book.calendars.flat_map(calendar => unlisted_years(calendar.value, year))
    + written.deadlines.values().flat_map(deadline => deadline.for_lines.filter_map(distant_date))
}

// A count near New Year reaches into the years on either side.
fn unlisted_years(calendar: Calendar, year: Year) -> List<Text> {
  [year - 1, year, year + 1]
    .filter(nearby => is_unlisted_in(calendar, year_span(nearby)))
    .map(nearby => "calendar {calendar.id} lists no holiday in {nearby}")
}

// Its holidays are a list of dates, and none falls in the span. One that's only observed there is
// no sign that the list covers the span.
fn is_unlisted_in(calendar: Calendar, span: Span) -> Bool {
  not calendar.holidays.items.is_empty() and calendar.holidays.items.all(holiday => {
    holiday.pattern.shape is :dates(listed)
      and (listed.last < span.first or span.last < listed.first)
  })
}

// Two dates that are further apart than this may have a mistyped year.
const max_likely_days = 180

fn distant_date(line: ForLine) -> Text? {
  if (line.day - line.reference).abs() <= max_likely_days { return none }
  "{line.place.show()}: the set date {date_of(line.day)} is more than {max_likely_days} days "
    + "from its reference day {date_of(line.reference)}"
}
