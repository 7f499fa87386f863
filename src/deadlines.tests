import ./business { Roll }
import ./calendars { Calendar, Hours, ShortDay }
import ./days { year_span }
import ./helpers { closed_on, day, indexed, markets_of, occasion, rules }
import ./model_helpers { Refused }
import ./model_missing_dates { MissingDates }
import ./patterns { Shape }
import ./rulebook
import ./steps { Move, SetDate }

fn deadline(shape: Shape, move: Move) -> Deadline {
  markets = markets_of([closed_on("br", ["2027-01-01", "2029-01-01"])])
  Deadline {
    id: "pay",
    title: "Pay",
    reference_days: :on(Pattern { shape }),
    steps: [Frozen.of(Step { deadline_id: "pay", markets, move })],
  }
}

fn due(reference: Str, date: Str) -> Occurrence {
  Occurrence { reference: day(reference), day: day(date) }
}

test "a date that moves forward over New Year is in the year where it lands" {
  year_end = deadline(:yearly(12, 31), :calendar_days(0, Roll { direction: :forward }))
  expect year_end.occurrences(year_span(2028)).is_empty()
  expect year_end.occurrences(year_span(2029))
    == [due("2028-12-31", "2029-01-02"), due("2029-12-31", "2029-12-31")]
}

test "a date that moves backward over New Year is in the year where it lands" {
  new_year = deadline(:yearly(1, 1), :calendar_days(0, Roll { direction: :backward }))
  expect new_year.occurrences(year_span(2026))
    == [due("2026-01-01", "2026-01-01"), due("2027-01-01", "2026-12-31")]
}

test "a date is found however many years it is from its reference day" {
  once: Shape = :dates(Span { first: day("2040-01-02"), last: day("2040-01-02") })
  expect deadline(once, :business_days(:forward, 2600)).occurrences(year_span(2049))
    == [due("2040-01-02", "2049-12-20")]
  expect deadline(once, :business_days(:backward, 2600)).occurrences(year_span(2030))
    == [due("2040-01-02", "2030-01-14")]
}

test "a recurrence with no date is refused, and not dropped" {
  late = deadline(:monthly(1), :nth_business_day(21))
  expect late.occurrences(year_span(2027)) fails :no_date(_)
}

// Its first step has no date in the month of the strike, and its second goes `offset` days further.
fn around_strike(month: Str, offset: Int) -> Deadline {
  strike = days.month_span(day("{month}-01"))
  markets =
    markets_of([Calendar { id: "br", holidays: indexed([occasion(strike.first, strike.last)]) }])
  moves: List<Move> = [:nth_business_day(8), :calendar_days(offset, Roll { direction: :forward })]
  Deadline {
    ..deadline(:monthly(1), :last_business_day),
    steps: moves.map(move => Frozen.of(Step { deadline_id: "pay", markets, move })),
  }
}

test "a recurrence with no date doesn't refuse a year that another rules it out of" {
  // September's lands in December 2026, so August's couldn't have been in 2027.
  expect around_strike("2026-08", 85).occurrences(year_span(2027)).size == 12

  // April's lands in January 2028, so May's couldn't have been in 2027.
  expect around_strike("2028-05", -85).occurrences(year_span(2027)).size == 12
}

test "a recurrence with no date refuses its own year, and one that it might have landed in" {
  (month, offset) = each(("2026-11", 70), ("2028-02", -65), ("2027-12", 400), ("2027-01", -400))
  expect around_strike(month, offset).occurrences(year_span(2027)) fails :no_date(_)
}

test "a missing date refuses just its own year, and those that it could have landed in" (
  seed: u64,
) {
  model = MissingDates.drawn(seed)
  last = rulebook.load(rules(model.text())).deadlines[0]
  expected = model.dates() catch Refused(_) {
    expect last.occurrences(year_span(2027)) fails :no_date(_)
    return
  }

  expect last.occurrences(year_span(2027)).map(found => days.date_of(found.day)) == expected
}

// It's due on 31 December, except for this one reference day.
fn with_set_date(reference: Str, date: Str) -> Deadline {
  usual = deadline(:yearly(12, 31), :calendar_days(0, Roll { direction: :forward }))
  set = Frozen.of(Step { ..usual.steps[0].value, move: :set_by_hand(SetDate { day: day(date) }) })
  Deadline { ..usual, set_steps: Map.of_pairs([(day(reference), [set])]) }
}

test "a set date is in the year where it lands, however far that is from its reference day" {
  earlier = with_set_date("2040-12-31", "2027-03-01")
  expect earlier.occurrences(year_span(2027))
    == [due("2027-12-31", "2027-12-31"), due("2040-12-31", "2027-03-01")]
  expect earlier.occurrences(year_span(2040)) == [due("2039-12-31", "2040-01-02")]
  expect with_set_date("2019-12-31", "2027-03-01").occurrences(year_span(2027))
    == [due("2019-12-31", "2027-03-01"), due("2027-12-31", "2027-12-31")]
}

test "a set date that's closed refuses its own year and its reference day's, and no other" {
  closed = with_set_date("2026-12-31", "2029-01-01")
  for year in [2026, 2029] { expect closed.occurrences(year_span(year)) fails :no_date(_) }

  expect closed.occurrences(year_span(2027)) == [due("2027-12-31", "2027-12-31")]
}

test "a short day pulls a time into its hours" {
  eve = day("2027-12-24")
  short = ShortDay { occasion: occasion(eve, eve), hours: Hours { opens: 600, closes: 780 } }
  markets = markets_of([
    Calendar { id: "br", hours: Hours { opens: 400, closes: 1100 }, short_days: indexed([short]) },
  ])
  times: List<DueTime> = [:at(500), :at(700), :at(1000), :before_close(30), :before_close(300)]
  expect times.filter_map(time => time.on(markets, eve)) == [600, 700, 780, 750, 600]
  expect times.filter_map(time => time.on(markets, eve - 1)) == [500, 700, 1000, 1070, 800]
  expect times.filter_map(time => time.usual(markets)) == [500, 700, 1000, 1070, 800]
  expect DueTime.at(1101).usual(markets) is none
}
