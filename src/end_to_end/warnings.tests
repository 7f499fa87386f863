// The warnings of holiday lists that have run out, and of distant set dates.
import server/scenarios { CommandResult }
import ../main { markets, run_between, run_on, with_tool }
import ../model_distant_dates { DistantDates }
import ../model_holiday_lists { HolidayLists }

test "a list of holidays that has run out is warned of" with scenarios {
  partner = """
    calendar cn; holiday "New Year" 2028-01-01; holiday "National Day" 2028-10-02
    deadline d "Report"; calendars cn; due 1 business day before jan 2
    """
  with_tool(() => {
    expect run_on(partner, "explain 2029") == CommandResult {
      stdout: "Shifted dates, 2029 (Brasília time)\n\nNo date was shifted.\n",
      stderr: """
        settlecal: warning: calendar cn lists no holiday in 2029
        settlecal: warning: calendar cn lists no holiday in 2030

        """,
    }

    // A command that fails says only why.
    expect run_on(partner, "publish 2029 -o markets").stderr.lines().size == 1
  })
}

test "every command warns of just the lists that have run out" (seed: u64) with scenarios {
  lists = HolidayLists.drawn(seed)
  year = lists.year
  with_tool(() => {
    for command in ["timetable {year}", "explain {year}", "publish {year} -o out"] {
      run = run_on(lists.text(), command)
      expect run.exit_code == 0 and run.stderr == lists.warnings()
    }
  })
}

test "a notice warns of unlisted holidays for the new edition only" with scenarios {
  earlier = `calendar cn; holiday "Feast" 2026-05-01; holiday "Feast" 2027-05-01`
  with_tool(() => {
    expect run_between(earlier, earlier.replace("2026", "2028"), "changes 2027").stderr
      == "settlecal: warning: calendar cn lists no holiday in 2026\n"
  })
}

test "a set date with a mistyped year is warned of, and still kept" with scenarios {
  slip = """
    calendar br; deadline report "FX report"; calendars br; due 2 business days before month end
    for 2027-07-31 due 2026-07-30
    """
  with_tool(() => {
    expect run_on(slip, "explain 2027") == CommandResult {
      stdout: """
        Shifted dates, 2027 (Brasília time)

        Landing in another year:

        Thu 2026-07-30  FX report [report]: date set by hand
          The reference day is Sat 2027-07-31.
          report: the date is set by hand to Thu 2026-07-30.

        """,
      stderr: "settlecal: warning: rules:5: the set date 2026-07-30 is more than 180 days from its reference day 2027-07-31\n",
    }

    // A command that fails says only why.
    expect run_on(slip, "publish 2027 -o markets").stderr.lines().size == 1
  })
}

test "every command warns of just the new edition's distant set dates" (seed: u64) with scenarios {
  model = DistantDates.drawn(seed)
  (rules, warnings) = model.written()
  with_tool(() => {
    for command in ["timetable", "explain", "publish -o out", "changes --was rules"] {
      run = run_on(rules, "{command} {model.year}")
      expect run.exit_code == 0 and run.stderr == warnings
    }

    expect run_between(rules, markets, "publish {model.year} -o mended") == CommandResult {}
  })
}
