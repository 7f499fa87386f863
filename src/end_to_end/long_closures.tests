// The limit of 90 closed days in a row. How soon the answer comes is in test/shut_markets.py.
import server/scenarios { CommandResult }
import ../main { refused, run_between, run_on, with_tool }

pub fn refused_for_closure(id: Str, reference: Str, place: Str) -> CommandResult {
  refused(
    1,
    "deadline {id} would pass over more than 90 closed days in a row for {reference}, {place}: leave that recurrence out with `from` or `until`, or set its date by hand with `for`",
  )
}

test "a long closure refuses the years of its recurrences, and the year where they'd pile up"
    with scenarios {
  shut = """
    calendar b; holiday "Shut" 2030-01-01 to 2035-12-31
    deadline d "Report"; calendars b; due 2 business days before month end
    """
  with_tool(() => {
    expect run_on(shut, "explain 2029") == refused_for_closure("d", "2030-04-30", "in b")
    expect run_on(shut, "explain 2033") == refused_for_closure("d", "2033-01-31", "in b")
    for year in [2028, 2036] {
      expect run_on(shut, "timetable {year}").stdout.count("[d]") == 12
    }

    expect run_on("{shut} until 2029", "timetable 2029").stdout.count("[d]") == 12

    // A year that's only passed over isn't refused.
    expect run_on("{shut} from 2034", "explain 2033").exit_code == 0
  })
}

test "a move includes the day that it fell on, and a count leaves out its start" with scenarios {
  (due, exit_code) = each(
    ("2027-03-01; if closed forward", 1),
    ("2027-03-02; if closed forward", 0),
    ("2027-05-30; if closed backward", 1),
    ("2027-05-29; if closed backward", 0),
    ("1 business day after 2027-02-28", 1),
    ("1 business day after 2027-03-01", 0),
    ("1 business day before 2027-05-31", 1),
    ("1 business day before 2027-05-30", 0),
    ("100 days after 2027-02-28; if closed forward", 0),
  )
  shut_91_days = `calendar b; weekend none; holiday "Shut" 2027-03-01 to 2027-05-30`
  with_tool(() => {
    run = run_on("{shut_91_days}; deadline d \"Report\"; calendars b; due {due}", "explain 2027")
    expect Int(run.exit_code) == exit_code
    expect run.stderr.contains("more than 90 closed days") == (exit_code == 1)
  })
}

test "a long closure at an earlier step is refused, unless the recurrence has no date"
    with scenarios {
  chain = """
    calendar b; holiday "Shut" 2027-03-01 to 2027-08-31
    calendar c; holiday "Strike" 2028-09-01 to 2028-09-30
    deadline f "Fee"; calendars c; due 370 days after deadline a; if closed forward
    deadline a "Report"; calendars b; due 1 business day after 2027-03-01
    """
  with_tool(() => {
    expect run_on(chain, "explain 2028")
      == refused_for_closure("f", "2027-03-01", "in b, as it follows deadline a")
    expect run_on(chain.replace("forward", "forward within month"), "explain 2028")
      == refused(1, "deadline f has no date for 2027-03-01: 2028-09 has too few business days in c")
  })
}

test "a long closure's refusal advises just what would mend it, however the deadline starts"
    with scenarios {
  start = each(
    "2030-01-01",
    "2030-01-01 to 2030-01-02",
    "jan 1",
    "easter -110",
    "day 1",
    "1st tue",
    "every tue",
    "1st business day of jan",
    "every business day",
    "deadline monthly",
    "deadline daily",
    "deadline dated",
  )

  // Only a count from 2030-01-01 passes over all 91 days.
  rules = """
    calendar br; weekend none
    calendar x; weekend none; holiday "Shut" 2030-01-02 to 2030-04-02
    deadline monthly "M"; calendars br; due 1st business day
    deadline daily "D"; calendars br; due every business day
    deadline dated "O"; calendars br; due 2030-01-01; if closed forward
    deadline d "Settlement"; calendars br x; due 1 business day after {start}
    """
  with_tool(() => {
    refusal = run_on(rules, "explain 2030").stderr
    expect refusal.contains("90 closed days in a row for 2030-01-01")
      and refusal.contains("by hand")
    for (word, mend) in [
      ("from", "from 2031"),
      ("until", "until 2029"),
      ("`for`", "; for 2030-01-01 due 2030-04-03"),
    ] {
      expect refusal.contains(word) == (run_on("{rules} {mend}", "explain 2030").exit_code == 0)
    }
  })
}

test "a set date mends a recurrence that has no date or passes a long closure" with scenarios {
  (holiday, due) = each(
    ("", "21st business day of feb until 2027"),
    (`holiday "Shut" 2027-02-01 to 2027-05-31`, "1 business day after 2027-02-01"),
  )
  faulty = """
    calendar b; {holiday}
    deadline f "Fee"; calendars b; due 1 business day after deadline a
    deadline a "Report"; calendars b; due {due};
    """
  mended = faulty + "for 2027-02-01 due 2027-06-03"
  with_tool(() => {
    expect run_on(faulty, "explain 2027").exit_code == 1
    expect run_on(mended, "explain 2027").stdout.contains("\nFri 2027-06-04  Fee [f]: follows")
    expect run_between(mended, mended.replace("06-03", "06-02"), "changes 2027").stdout
      .ends_with("Fee [f] for 2027-02-01: Fri 2027-06-04 -> Thu 2027-06-03\n")
  })
}

test "a set date is held in order with a date that passes a long closure" with scenarios {
  rules = """
    calendar br; calendar x; holiday "Shut" 2027-03-01 to 2029-01-31
    deadline a "Report"; calendars x; due 1 business day after 2027-03-01
    deadline b "Fee"; calendars br; due 1 business day after deadline a; for 2027-03-01 due 2028-01-05
    """
  with_tool(() => {
    expect run_on(rules, "explain 2028") == refused(
      1,
      "deadline b is out of order for 2027-03-01: it's due Wed 2028-01-05, but has to be after deadline a, which is due Thu 2029-02-01",
    )
  })
}

test "a count into a market that's shut to 9999 has no date, which `until` and `for` mend"
    with scenarios {
  rules = """
    calendar x; holiday "Shut for good" 2028-01-01 to 9999-12-31
    deadline d "Settlement"; calendars x; due 2 business days after every business day
    """
  mend = each("until 2026", "; for 2027-12-30 due 2027-12-31; for 2027-12-31 due 2027-12-31")
  with_tool(() => {
    expect run_on(rules, "explain 2027") == refused(
      1,
      "deadline d has no date for 2027-12-30: there's no such day in the years 0 to 9999",
    )
    expect run_on("{rules} {mend}", "explain 2027").exit_code == 0
  })
}
