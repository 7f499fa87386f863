import ./helpers { day }

expect show(first_day) == "Sat 0000-01-01" and show(last_day) == "Fri 9999-12-31"
expect month_span(day("2028-02-10")) == Span { first: day("2028-02-01"), last: day("2028-02-29") }

test "Easter falls on its published dates, with the earliest, the latest and the exceptions" {
  sunday =
    day(each("2024-03-31", "2027-03-28", "1818-03-22", "2038-04-25", "1954-04-18", "1981-04-19"))
  expect easter(date_of(sunday).year) == sunday
}

test "Easter agrees with the calculation by epacts in every Gregorian year" {
  for year in 1583..=9999 {
    golden = year % 19 + 1
    century = year / 100 + 1
    var epact = (11 * golden + 27 + (8 * century + 5) / 25 - 3 * century / 4).floor_mod(30)
    if epact == 24 or (epact == 25 and golden > 11) { epact += 1 }
    full_moon = if epact > 23 { 74 - epact } else { 44 - epact }
    var sunday = day("{year}-03-01") + full_moon
    while date_of(sunday).weekday() != 7 { sunday += 1 }
    expect easter(year) == sunday
  }
}
