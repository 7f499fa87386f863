// Dates that are set by hand with `for`.
import server/scenarios { CommandResult }
import ../main { printed, refused, run_between, run_on, with_tool }
import ./notices { mourning }

// The report and its settlement, with more lines for the calendar and for the report.
pub fn fx_with(calendar_lines: Str, report_lines: Str) -> Text {
  """
    calendar br; hours 06:30-18:30; {calendar_lines}
    deadline report "FX report"; calendars br; due 2 business days before month end; at 16:00
    {report_lines}
    deadline settle "FX settlement"; calendars br; due 2 business days after deadline report; at 14:00
    participant banks "Banks"; calendars br; deadlines settle
    """
}

const july_set_late = "for 2027-07-31 due 2027-07-30"

// The day of mourning is the calendar's only holiday.
fn printed_with_warnings(text: Str) -> CommandResult {
  warnings =
    [2026, 2028].map(year => "settlecal: warning: calendar br lists no holiday in {year}\n")
  CommandResult { ..printed(text), stderr: warnings.join("") }
}

const spring_fees =
  `calendar b; deadline fees "Fees"; calendars b; due day 30 of feb mar apr; if closed backward;`

const usual_april = "for 2027-04-30 due 2027-04-30;"
const early_february = "for 2027-02-28 due 2027-02-24;"

test "a set date is explained without the usual steps, and others count from it" with scenarios {
  with_tool(() => {
    expect run_on(fx_with(mourning, july_set_late), "explain 2027") == printed_with_warnings("""
      Shifted dates, 2027 (Brasília time)

      Fri 2027-07-30 16:00  FX report [report]: date set by hand
        The reference day is Sat 2027-07-31.
        report: the date is set by hand to Fri 2027-07-30.

      Tue 2027-08-03 14:00  FX settlement [settle]: follows a shifted date
        The reference day is Sat 2027-07-31.
        report: the date is set by hand to Fri 2027-07-30.
        settle: 2 business days of br after Fri 2027-07-30 is Tue 2027-08-03.
      """)
  })
}

test "a dependent deadline can have a set date, and a short day still changes its time"
    with scenarios {
  bill = """
    calendar b; hours 06:30-18:30; short "Early close" 06:30-13:00 2027-05-20
    deadline bill "Bill"; calendars b; due may 15; if closed forward
    deadline pay "Payment"; calendars b; due 1 business day after deadline bill; at 16:00
    for 2027-05-15 due 2027-05-20
    """
  with_tool(() => {
    expect run_on(bill, "explain 2027") == printed("""
      Shifted dates, 2027 (Brasília time)

      Mon 2027-05-17  Bill [bill]: moved off a closed day
        The reference day is Sat 2027-05-15.
        bill: Sat 2027-05-15 is closed, so it moves forward to Mon 2027-05-17.
          Sat 2027-05-15 is closed in b (weekend).
          Sun 2027-05-16 is closed in b (weekend).

      Thu 2027-05-20 13:00  Payment [pay]: date set by hand, time changed by a short day
        The reference day is Sat 2027-05-15.
        pay: the date is set by hand to Thu 2027-05-20.
        pay: the time moves from 16:00 to 13:00.
          b is open only 06:30-13:00 (Early close).
      """)
  })
}

test "a set date is shifted even if it's the usual one, and a short month isn't mentioned"
    with scenarios {
  with_tool(() => {
    expect run_on(spring_fees + usual_april + early_february, "explain 2027") == printed("""
      Shifted dates, 2027 (Brasília time)

      Wed 2027-02-24  Fees [fees]: date set by hand
        The reference day is Sun 2027-02-28.
        fees: the date is set by hand to Wed 2027-02-24.

      Fri 2027-04-30  Fees [fees]: date set by hand
        The reference day is Fri 2027-04-30.
        fees: the date is set by hand to Fri 2027-04-30.
      """)
  })
}

test "a notice compares a set date like any other" with scenarios {
  with_tool(() => {
    expect run_between(fx_with("", ""), fx_with(mourning, july_set_late), "changes 2027")
      == printed_with_warnings("""
        Changes, 2027 (Brasília time)

        Markets:
          Thu 2027-07-29  br: open 06:30-18:30 -> closed (Luto)

        Due later:
          FX report [report] for 2027-07-31: Thu 2027-07-29 16:00 -> Fri 2027-07-30 16:00
          FX settlement [settle] for 2027-07-31: Mon 2027-08-02 14:00 -> Tue 2027-08-03 14:00
        """)
    expect run_between(spring_fees + early_february, spring_fees + usual_april, "changes 2027")
      == printed("""
        Changes, 2027 (Brasília time)

        Due later:
          Fees [fees] for 2027-02-28: Wed 2027-02-24 -> Fri 2027-02-26
        """)

    june = fx_with("", "for 2027-06-30 due 2027-06-22")
    expect run_between(fx_with("", ""), june, "changes 2027 --participant banks") == printed("""
      Changes for Banks, 2027 (Brasília time)

      Due earlier:
        FX settlement [settle] for 2027-06-30: Wed 2027-06-30 14:00 -> Thu 2027-06-24 14:00
      """)
  })
}

test "a mistaken `for` line refuses the rules, whichever year is asked for" with scenarios {
  year = each(2027, 2029)
  with_tool(() => {
    expect run_on(fx_with("", "for 2027-07-29 due 2027-07-30"), "explain {year}")
      == refused(1, "rules:8: 2027-07-29 isn't a reference day of deadline report")
    expect run_on(fx_with("", "{july_set_late}; for 2027-07-31 due 2027-07-27"), "explain {year}")
      == refused(1, "rules:9: deadline report has more than one date for 2027-07-31")
  })
}

test "a set date that's closed refuses the year, and is never moved" with scenarios {
  closed = fx_with(`holiday "Luto" 2027-07-30`, july_set_late)
  with_tool(() => {
    expect run_on(closed, "timetable 2027") == refused(
      1,
      "deadline report has no date for 2027-07-31: it's set by hand to Fri 2027-07-30, which is closed in br",
    )
    expect run_on(closed, "timetable 2028").stdout
      == run_on(fx_with("", ""), "timetable 2028").stdout
  })
}

test "a set date keeps its order with the deadline that it depends on" with scenarios {
  // The report is usually due on Thursday 2027-07-29 at 16:00.
  (report_line, due, set, exit_code) = each(
    ("", "2 business days after", "2027-07-28", 1),
    ("", "2 business days after", "2027-07-29", 1),
    ("", "2 business days after", "2027-07-30", 0),
    ("", "2 business days before", "2027-07-29", 0),
    ("", "2 business days before", "2027-07-30", 1),
    (july_set_late, "2 business days after", "2027-07-30", 1),
    (july_set_late, "2 business days before", "2027-07-30", 0),
    ("", "4 days after", "2027-07-28", 1),
    ("", "", "2027-07-28", 0),
  )
  rule = if due.contains("business") { "" } else { "if closed forward" }
  fee = """
    ; deadline f "Fee"; calendars br; due {due} deadline report; {rule}; at 14:00
    for 2027-07-31 due {set}
    """
  with_tool(() => {
    run = run_on(fx_with("", report_line) + fee, "timetable 2027")
    expect Int(run.exit_code) == exit_code
    expect run.stderr.contains("deadline f is out of order for 2027-07-31") == (exit_code == 1)
  })
}

test "a set date that's out of order refuses just the year in which it lands" with scenarios {
  early = """
    calendar b; deadline a "Report"; calendars b; due jan 15; if closed forward
    deadline f "Fee"; calendars b; due 1 business day after deadline a; for 2027-01-15 due 2026-12-30
    """
  with_tool(() => {
    expect run_on(early, "explain 2026") == refused(
      1,
      "deadline f is out of order for 2027-01-15: it's due Wed 2026-12-30, but has to be after deadline a, which is due Fri 2027-01-15",
    )
    expect run_on(early, "explain 2027").stdout
      .contains("Wed 2026-12-30  Fee [f]: date set by hand (out of order)\n")
  })
}

test "a set date is published in its year, even if the one that it depends on has none"
    with scenarios {
  rules = """
    calendar b; deadline a "Report"; calendars b; due 21st business day of feb from 2027 until 2027
    deadline f "Fee"; calendars b; due 1 business day after deadline a; for 2027-02-01 due 2028-01-04
    """
  with_tool(() => {
    expect run_on(rules, "explain 2028").stdout.contains("Tue 2028-01-04  Fee [f]: date set")
    expect run_on(rules, "explain 2027")
      == refused(1, "deadline a has no date for 2027-02-01: 2027-02 has too few business days in b")
  })
}

test "a set date can't take a deadline out of the month that it has to stay within" with scenarios {
  (report_line, due, set, month) = each(
    ("", "month end", "2027-07-01", ""),
    ("", "month end", "2027-08-02", "2027-07"),
    ("", "month end", "2027-06-30", "2027-07"),
    // Its month is that of its date before any move, and not of its reference day.
    ("", "5 days after month end", "2027-08-31", ""),
    ("", "5 days after month end", "2027-07-30", "2027-08"),
    ("", "1 day after deadline report", "2027-08-04", "2027-07"),
    ("for 2027-07-31 due 2027-08-02", "1 day after deadline report", "2027-08-04", ""),
  )
  rules = fx_with("", report_line) + """
    ; deadline f "Fee"; calendars br; due {due}; if closed backward within month
    for 2027-07-31 due {set}
    """
  with_tool(() => {
    run = run_on(rules, "explain 2027")
    if month.is_empty() {
      expect run.stdout.contains(" {set}  Fee [f]: date set by hand\n")
      return
    }

    expect run.exit_code == 1
    expect run.stderr.starts_with(
      "settlecal: deadline f has no date for 2027-07-31: it's set by hand"
    )
    expect run.stderr.ends_with(" {set}, but has to stay within {month}\n")
    expect run_on(rules, "explain 2028").exit_code == 0
    expect run_on(rules.replace("within month", ""), "explain 2027").exit_code == 0
  })
}

test "a month's business day isn't marked to stay there, so it can be set in another"
    with scenarios {
  rules =
    `calendar b; deadline d "D"; calendars b; due last business day; for 2027-07-31 due 2027-08-02`
  with_tool(() => {
    expect run_on(rules, "explain 2027").stdout.contains("Mon 2027-08-02  D [d]: date set by hand")
  })
}
