import ./helpers { day, rules }
import ./rulebook

const two_markets = """
  calendar br; hours 06:30-18:30; holiday "Corpus Christi" easter +60; short "Eve" 06:30-13:00 dec 24
  calendar us; holiday "Memorial Day" last mon of may
  deadline d "D"; calendars br us
  """

// The shifts and the explanation of d's first date in 2027.
fn account(lines: Str) -> (List<Shift>, Text) {
  deadline = rulebook.load(rules("{two_markets};{lines}")).deadlines[0]
  first = deadline.occurrences(days.year_span(2027))[0]
  (shifts_of(deadline.value, first), explain(deadline.value, first).join("\n"))
}

test "turning back at the end of a month is explained" {
  expect account("due may 31; if closed forward within month")
    == (
      [:closed_day],
      """
        The reference day is Mon 2027-05-31.
        d: Mon 2027-05-31 is closed. Moving forward would leave May, so it moves backward to Fri 2027-05-28.
          Sat 2027-05-29 is closed in br (weekend) and us (weekend).
          Sun 2027-05-30 is closed in br (weekend) and us (weekend).
          Mon 2027-05-31 is closed in us (Memorial Day).
        """,
    )
}

test "turning around names the closed days that barred the stated way" {
  expect account("due may 29; if closed forward within month").1 == """
    The reference day is Sat 2027-05-29.
    d: Sat 2027-05-29 is closed. Moving forward would leave May, so it moves backward to Fri 2027-05-28.
      Sat 2027-05-29 is closed in br (weekend) and us (weekend).
      Sun 2027-05-30 is closed in br (weekend) and us (weekend).
      Mon 2027-05-31 is closed in us (Memorial Day).
    """
  expect account("due aug 1; if closed backward within month").1.count(" is closed in ") == 1
  expect account("due may 2; if closed backward within month").1
    .contains("Sat 2027-05-01 is closed")
}

test "a count is shifted by a holiday, but not by a weekend or by the day that it starts from" {
  expect account("due 1 business day before may 31").0.is_empty()
  expect account("due last business day of jan").0.is_empty()
  expect account("due last business day of may").0 == [:holiday]
  expect account("due 19th business day of may").0 == [:holiday]
  expect account("due 2 business days before may 31")
    == (
      [:holiday],
      """
        The reference day is Mon 2027-05-31.
        d: 2 business days of br+us before Mon 2027-05-31 is Wed 2027-05-26.
          Thu 2027-05-27 is closed in br (Corpus Christi).
        """,
    )
}

test "a deadline that follows a shifted one tells that one's story too" {
  earlier = `deadline e "E"; calendars br; due may 27; if closed forward`
  expect account("due 5 days after deadline e; if closed forward; {earlier}")
    == (
      [:inherited],
      """
        The reference day is Thu 2027-05-27.
        e: Thu 2027-05-27 is closed, so it moves forward to Fri 2027-05-28.
          Thu 2027-05-27 is closed in br (Corpus Christi).
        d: 5 days after Fri 2027-05-28 is Wed 2027-06-02, which is open in br+us.
        """,
    )
}

test "a changed time is explained" {
  expect account("due dec 24; if closed forward; at 12:00").0.is_empty()
  expect account("due dec 24; if closed forward; at 16:00")
    == (
      [:short_day],
      """
        The reference day is Fri 2027-12-24.
        d: Fri 2027-12-24 is open in br+us.
        d: the time moves from 16:00 to 13:00.
          br is open only 06:30-13:00 (Eve).
        """,
    )
}

test "a time that a late opening pushes later is explained" {
  ashes = `deadline d "D"; calendars br; due easter -46; if closed forward; at 09:00`
  book = rulebook.load(rules(`calendar br; short "Cinzas" 12:00-18:30 easter -46; ` + ashes))
  deadline = book.deadlines[0].value
  first = deadline.occurrences(days.year_span(2027))[0]
  expect shifts_of(deadline, first) == [:short_day]
  expect explain(deadline, first)[2..]
    == ["d: the time moves from 09:00 to 12:00.", "  br is open only 12:00-18:30 (Cinzas)."]
}

test "a day that the month doesn't have is explained, but its end needs no explaining" {
  expect account("due month end of apr; if closed forward").0.is_empty()
  (found, text) = account("due day 31 of apr; if closed forward")
  expect found == [:short_month] and text.contains("April has no day 31")
}
