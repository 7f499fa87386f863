import ./helpers { day }

// The pattern's days in a year, as "MM-DD MM-DD".
fn found(pattern: Pattern, year: time.Year) -> Text {
  dates = date_of(day("{year}-01-01")).through(date_of(day("{year}-12-31")))
  dates
    .filter(date => pattern.matches(date.day_number()))
    .map(date => "{date.month.zero_pad(2)}-{date.day.zero_pad(2)}")
    .join(" ")
}

expect found(Pattern { shape: :easter(-47) }, 2027) == "02-09"
expect found(Pattern { shape: :nth_weekday(4, :thursday), months: [11] }, 2027) == "11-25"
expect found(Pattern { shape: :last_weekday(:monday), months: [5, 8] }, 2027) == "05-31 08-30"
expect found(Pattern { shape: :weekly(:friday), months: [2] }, 2027) == "02-05 02-12 02-19 02-26"

test "an offset from Easter can reach into the year before" {
  expect found(Pattern { shape: :easter(-90) }, 2026) == "01-05 12-28"
  expect found(Pattern { shape: :easter(-90) }, 2027) == ""
}

test "29 February is only in leap years, but every month has a monthly day" {
  expect found(Pattern { shape: :yearly(2, 29) }, 2100) == ""
  expect found(Pattern { shape: :yearly(2, 29) }, 2028) == "02-29"
  expect found(Pattern { shape: :monthly(30), months: [1, 2] }, 2027) == "01-30 02-28"
}

test "a pattern's years include both ends" {
  pattern = Pattern { shape: :yearly(11, 20), years: Years { first: 2024, last: 2025 } }
  expect [2023, 2024, 2025, 2026].map(year => found(pattern, year)) == ["", "11-20", "11-20", ""]
}

test "a run of dates crosses New Year" {
  pattern = Pattern { shape: :dates(Span { first: day("2026-12-31"), last: day("2027-01-02") }) }
  expect found(pattern, 2026) == "12-31" and found(pattern, 2027) == "01-01 01-02"
}
