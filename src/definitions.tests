import ./calendars { Hours }
import ./helpers { refusal, rules }

fn parsed(text: Str) -> Definitions { parse(rules(text)) }

fn deadline(lines: Str) -> DeadlineDefinition {
  parsed("deadline d \"D\"; calendars br us; {lines}").deadlines.get("d") else panic("it's defined")
}

test "a calendar is read from a file that was saved on Windows" {
  all = parsed(
    "\u{feff}calendar ae\r;weekend fri sat\r;\r;hours 08:00-17:00\r;short \"Eve\" 08:00-12:00 dec 1\r;"
  )
  calendar = (all.calendars.get("ae") else panic("it's defined")).calendar
  expect calendar.weekend == [:friday, :saturday]
  expect calendar.hours == Hours { opens: 480, closes: 1020 }
  expect calendar.short_days.items.map(short => short.hours.closes) == [720]
}

test "a due line becomes moves" {
  stay = Roll { direction: :forward, within_month: true }
  expect deadline("due 2 business days before month end").moves == [:business_days(:backward, 2)]
  expect deadline("due 3rd wed; if closed forward within month").moves == [:calendar_days(0, stay)]
  expect deadline("due 3rd business day").moves == [:nth_business_day(3)]
  expect deadline("due 1 day before last business day; if closed forward within month").moves
    == [:last_business_day, :calendar_days(-1, stay)]
  expect deadline("due 1 business day after deadline e").anchor == :deadline("e", Years {})
  expect deadline("due every business day; at 30 minutes before close").time == :before_close(30)
  expect deadline("at 16:05; due every business day").time == :at(965)
}

test "a dependent or daily deadline takes years but not months, and dates take neither" {
  (due, message) = each(
    ("deadline until from 2027 until 2027", "accepted"),
    ("deadline e from 2028 until 2027", "rules:3: the last year is before the first"),
    ("every business day from 2028 until 2027", "rules:3: the last year is before the first"),
    ("deadline e of jan", "rules:3: expected the end of the line, but found `of`"),
    ("every business day of jan", "rules:3: expected the end of the line, but found `of`"),
    ("2027-03-05 until 2027", "rules:3: expected the end of the line, but found `until`"),
  )
  expect refusal(parse, "deadline d \"D\"; calendars br; due 1 business day after {due}") == message
}

test "a rule for closed days is stated exactly when it could apply" {
  expect refusal(parse, `deadline d "D"; calendars br; due day 5`)
    == "rules:1: deadline d can fall on a closed day, so it needs an `if closed` line"
  expect refusal(
    parse,
    `deadline d "D"; calendars br; due 2 business days after day 28; if closed forward within month`,
  ) == "rules:1: deadline d counts business days, so its `if closed` line would never apply"
}

test "nothing in a file is ignored" {
  expect refusal(parse, "hours 08:00-09:00")
    .starts_with("rules:1: expected one of `calendar`, `deadline`")
  expect refusal(parse, "calendar br; due day 5")
    .starts_with("rules:2: expected one of `weekend`, ")
  expect refusal(parse, "calendar br us") == "rules:1: expected the end of the line, but found `us`"
  expect refusal(parse, "calendar br; weekend sat dom")
    == "rules:2: expected the end of the line, but found `dom`"
  expect refusal(parse, "calendar br; weekend sat; weekend sun")
    == "rules:3: calendar br has more than one `weekend` line"
  expect refusal(parse, "calendar br; calendar br")
    == "rules:2: calendar br is already defined at rules:1"
  expect refusal(parse, `deadline d "D"; calendars br br`) == "rules:2: br is named twice"
}

test "a deadline is complete, and its count is possible" {
  expect refusal(parse, `deadline d "D"; due day 5`)
    == "rules:1: deadline d needs a `calendars` line"
  expect refusal(parse, `deadline d "D"; calendars br; due 0 business days after day 5`)
    == "rules:3: a count of days starts at 1"
  expect refusal(parse, `deadline d "D"; calendars br; due 9999999 days after day 5`)
    == "rules:3: no two dates are 9999999 days apart"
}

test "a `for` line has two single dates, and a reference day gets just one" {
  start = `deadline d "D"; calendars br; due last business day;`
  (lines, message) = each(
    ("for jul 31 due 2027-07-30", "rules:4: expected a date such as 2027-03-05, but found `jul`"),
    ("for 2027-07-31 due", "rules:4: expected a date such as 2027-03-05, but the line ends"),
    ("for 2027-07-30 to 2027-07-31 due 2027-07-30", "rules:4: expected `due`, but found `to`"),
    (
      "for 2027-07-31 due 2027-07-29 to 2027-07-30",
      "rules:4: expected the end of the line, but found `to`",
    ),
    (
      "for 2027-07-31 due 2027-07-30; for 2027-08-31 due 2027-07-30; for 2027-07-31 due 2027-07-27",
      "rules:6: deadline d has more than one date for 2027-07-31",
    ),
    ("for 2027-07-31 due 2027-07-30; for 2027-07-31 due 2027-07-30", "accepted"),
  )
  expect refusal(parse, start + lines) == message
}
