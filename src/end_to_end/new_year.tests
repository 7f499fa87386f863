// Dates that cross New Year, in explanations, timetables and notices.
import server/scenarios { CommandResult, read_file }
import ../main { printed, published, refused, run_between, run_on, with_tool }
import ./set_dates { fx_with }

// At 30 days after, the report is due on Friday 2027-01-29, and the fee turns back to that morning.
fn year_end_report(distance: Str) -> Text {
  """
    calendar br; holiday "New Year" jan 1
    deadline report "Report"; calendars br; due {distance} 2026-12-30; if closed forward; at 16:00
    deadline fee "Fee"; calendars br; due 1 day after deadline report
    if closed forward within month; at 09:00
    """
}

test "a date that's shifted out of the year is still explained" with scenarios {
  annual = """
    calendar b; holiday "New Year" jan 1
    deadline d "Annual return"; calendars b; due dec 31; if closed forward
    """
  with_tool(() => {
    expect run_on(annual, "explain 2028") == CommandResult {
      stdout: """
        Shifted dates, 2028 (Brasília time)

        Landing in another year:

        Tue 2029-01-02  Annual return [d]: moved off a closed day
          The reference day is Sun 2028-12-31.
          d: Sun 2028-12-31 is closed, so it moves forward to Tue 2029-01-02.
            Sun 2028-12-31 is closed in b (weekend).
            Mon 2029-01-01 is closed in b (New Year).

        """,
    }

    expect not run_on(annual, "timetable 2028").stdout.contains("[d]")
  })
}

test "dates that land in another year come after the year's own" with scenarios {
  half_yearly = """
    calendar b; holiday "New Year" jan 1
    deadline d "Half-year fee"; calendars b; due day 1 of jan jul; if closed backward; at 15:00
    """
  with_tool(() => {
    expect run_on(half_yearly, "explain 2029") == CommandResult {
      stdout: """
        Shifted dates, 2029 (Brasília time)

        Fri 2029-06-29 15:00  Half-year fee [d]: moved off a closed day
          The reference day is Sun 2029-07-01.
          d: Sun 2029-07-01 is closed, so it moves backward to Fri 2029-06-29.
            Sat 2029-06-30 is closed in b (weekend).
            Sun 2029-07-01 is closed in b (weekend).

        Mon 2029-12-31 15:00  Half-year fee [d]: moved off a closed day
          The reference day is Tue 2030-01-01.
          d: Tue 2030-01-01 is closed, so it moves backward to Mon 2029-12-31.
            Tue 2030-01-01 is closed in b (New Year).

        Landing in another year:

        Fri 2028-12-29 15:00  Half-year fee [d]: moved off a closed day
          The reference day is Mon 2029-01-01.
          d: Mon 2029-01-01 is closed, so it moves backward to Fri 2028-12-29.
            Sat 2028-12-30 is closed in b (weekend).
            Sun 2028-12-31 is closed in b (weekend).
            Mon 2029-01-01 is closed in b (New Year).

        """,
    }
  })
}

test "a date with no possible time in the year where it lands is explained without one"
    with scenarios {
  no_time = """
    calendar b; short "Morning" 08:00-12:00 jan 1
    calendar c; short "Afternoon" 13:00-18:00 jan 1
    deadline d "Return"; calendars b c; due dec 31; if closed forward; at 15:00
    """
  with_tool(() => {
    expect run_on(no_time, "explain 2028").stdout
      .contains("\nMon 2029-01-01  Return [d]: moved off a closed day\n")
    expect run_on(no_time, "explain 2029")
      == refused(1, "deadline d falls on Mon 2029-01-01, when b+c share no hours")
  })
}

test "a date that's out of order in another year is explained, and marked" with scenarios {
  rules = year_end_report("30 days after") + `; participant p "P"; calendars br; deadlines fee`
  explained = """
    Shifted dates, 2026 (Brasília time)

    Landing in another year:

    Fri 2027-01-29 09:00  Fee [fee]: moved off a closed day (out of order)
      The reference day is Wed 2026-12-30.
      report: 30 days after Wed 2026-12-30 is Fri 2027-01-29, which is open in br.
      fee: 1 day after Fri 2027-01-29 is Sat 2027-01-30, which is closed. Moving forward would leave January, so it moves backward to Fri 2027-01-29.
        Sat 2027-01-30 is closed in br (weekend).
        Sun 2027-01-31 is closed in br (weekend).

    """
  with_tool(() => {
    expect run_on(rules, "explain 2026") == CommandResult { stdout: explained }
    expect run_on(rules, "publish 2026 -o out") == CommandResult {}
    expect published("out/shifts.txt") == explained
    expect published("out/participants/p.txt").ends_with(explained)
    expect run_on(rules.replace("09:00", "16:00"), "explain 2026").stdout
      .contains("16:00  Fee [fee]: moved off a closed day\n")
  })
}

test "a date that's set across New Year is listed in one year, and explained in both"
    with scenarios {
  january = fx_with("", "for 2027-12-31 due 2028-01-04")
  entry = "\nTue 2028-01-04 16:00  FX report [report]: date set by hand\n"
  with_tool(() => {
    expect run_on(january, "timetable 2027").stdout.count("[report]") == 11
    expect run_on(january, "timetable 2028").stdout.count("[report]") == 13
    expect run_on(january, "explain 2027").stdout.contains("Landing in another year:\n{entry}")
    expect run_on(january, "explain 2028").stdout.contains("(Brasília time)\n{entry}")
  })
}

test "a move across New Year reads the same in both years" with scenarios {
  earlier = """
    deadline annual "Annual return"; calendars br; due dec 31; if closed forward; at 15:00
    calendar br; holiday "Ano Novo" jan 1
    """
  newer = earlier + `; holiday "Bank holiday" 2027-12-31`
  with_tool(() => {
    later = """
      Due later:
        Annual return [annual] for 2027-12-31: Fri 2027-12-31 15:00 -> Mon 2028-01-03 15:00
      """
    expect run_between(earlier, newer, "changes 2028")
      == printed("Changes, 2028 (Brasília time)\n\n{later}")
    expect run_between(earlier, newer, "changes 2027").stdout
      .ends_with("(Bank holiday)\n\n{later}\n")

    for year in [2027, 2028] {
      expect run_between(newer, earlier, "changes {year}").stdout.ends_with("""
        Due earlier:
          Annual return [annual] for 2027-12-31: Mon 2028-01-03 15:00 -> Fri 2027-12-31 15:00

        """)
    }
  })
}

test "a date outside the year is judged by itself, even if its own year is refused" with scenarios {
  (earlier, newer) = (year_end_report("30 days after"), year_end_report("1 day before"))
  with_tool(() => {
    expect run_between(earlier, newer, "changes 2026") == printed("""
      Changes, 2026 (Brasília time)

      Due earlier:
        Report [report] for 2026-12-30: Fri 2027-01-29 16:00 -> Tue 2026-12-29 16:00

      New:
        Fee [fee] for 2026-12-30: Wed 2026-12-30 09:00
      """)
    reason = run_on(earlier, "explain 2027").stderr.trim_prefix("settlecal: ").trim()
    expect run_between(earlier, newer, "changes 2027") == refused(1, "earlier edition: {reason}")
  })
}

// The recurrence for 2026-12-01 lands in 2027 in one edition. In the other, it can't be published,
// but that doesn't refuse 2027.
test "a date that can't be published makes a recurrence new, or else refuses every notice"
    with scenarios {
  (fault, reason) = each(
    (`holiday "Strike" 2026-12-01 to 2026-12-31; DUE forward within month`, "has no date"),
    (`short "Late" 13:00-18:00 2026-12-02; DUE forward`, "share no hours"),
    (`holiday "Feast" 2026-12-02; DUE backward`, "is out of order"),
    (`holiday "Shut" 2026-12-02 to 2028-01-01; DUE forward`, "more than 90 closed days"),
  )
  common = """
    participant bystander "Bystander"; calendars b
    deadline a "Report"; calendars b; due 2026-12-01; if closed forward; at 16:00
    calendar b; short "Early" 08:00-12:00 2026-12-02; calendar c;
    """
  fee = `deadline f "Fee"; calendars b c; at 09:00`
  sound = "{common} {fee}; due 34 days after deadline a; if closed forward"
  faulty = common + fault.replace("DUE", "{fee}; due 1 day after deadline a; if closed")
  with_tool(() => {
    expect run_between(faulty, sound, "changes 2027").stdout
      .ends_with("\n\nNew:\n  Fee [f] for 2026-12-01: Mon 2027-01-04 09:00\n")

    usual = run_on(faulty, "explain 2026")
    expect usual.exit_code == 1 and usual.stderr.contains(reason)
    expect run_between(sound, faulty, "changes 2027") == usual
    expect run_between(sound, faulty, "changes 2027 --participant bystander") == usual
    expect run_between(sound, faulty, "publish 2027 -o out") == usual
    expect read_file("out/timetable.txt") is none
    expect run_between(faulty, faulty, "changes 2027").stdout.ends_with("Nothing changed.\n")
  })
}

test "a deadline that's gained or lost as it crosses New Year is told in just one year"
    with scenarios {
  earlier = """
    deadline d "Return"; calendars b; due 2027-12-31; if closed forward
    calendar b; participant p "P"; calendars b
    """
  newer = earlier.replace("due", "due 3 days after") + "; deadlines d"
  line = "  Return [d] for 2027-12-31: Mon 2028-01-03\n"
  (was, now, section) = each((earlier, newer, "New"), (newer, earlier, "Withdrawn"))
  with_tool(() => {
    expect run_between(was, now, "changes 2027 --participant p").stdout
      .ends_with("Nothing changed.\n")
    expect run_between(was, now, "changes 2028 --participant p").stdout
      .ends_with(")\n\n{section}:\n{line}")
  })
}
