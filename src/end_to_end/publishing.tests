// The published folder, and what each participant gets in it.
import server/scenarios {
  CommandResult, check_all_or_nothing, check_concurrent, read_file, run_command, write_file,
}
import ../main { markets, published, read_rows, refused, run_on, with_tool }

test "publish writes the timetable, as text and as CSV, and the explanations" with scenarios {
  with_tool(() => {
    expect run_command("publish 2027 markets fees -o out") == CommandResult {}
    expect read_file("out/timetable.txt") == run_command("timetable 2027 markets fees").stdout
    expect read_file("out/shifts.txt") == run_command("explain 2027 markets fees").stdout

    rows = read_rows("out/timetable.csv")
    expect rows[0] == "date|kind|id|description|opens|closes|due|calendars|reference|shifted"
    expect rows[1] == "2027-01-01|closed|br|Ano Novo||||||"
    expect rows.filter(row => row.starts_with("2027-12-24")) == [
      "2027-12-24|short|br|Véspera de Natal|06:30|13:00||||",
      "2027-12-24|open|us|||||||",
      "2027-12-24|deadline|fee|Fee, in reais|||13:00|br+us|2027-12-24|time changed by a short day",
      "2027-12-24|deadline|notice|Notice||||br|2027-12-24|",
    ]
  })
}

test "a participant gets its own holidays, short days and deadlines, and no others" with scenarios {
  with_tool(() => {
    expect run_command("publish 2027 markets fees -o out") == CommandResult {}
    expect read_rows("out/participants/banks.csv")[1..] == [
      "2027-01-01|closed|br|Ano Novo||||||",
      "2027-01-25|deadline|fee|Fee, in reais|||16:00|br+us|2027-01-24|moved off a closed day",
      "2027-12-24|short|br|Véspera de Natal|06:30|13:00||||",
      "2027-12-24|deadline|fee|Fee, in reais|||13:00|br+us|2027-12-24|time changed by a short day",
    ]
    expect published("out/participants/banks.ics").count("BEGIN:VEVENT") == 4
    text = published("out/participants/banks.txt")
    expect text.starts_with("Bancos, 2027") and not text.contains("Notice")
    expect text.contains("Sun 2027-01-24 is closed, so it moves forward to Mon 2027-01-25")
  })
}

test "a participant's calendar reaches the first and the last day of the year" with scenarios {
  with_tool(() => {
    write_file(
      "ends",
      """
        calendar a
          holiday "First" jan 1
          short "Last" 08:00-12:00 dec 31
        calendar b
          short "First" 08:00-12:00 jan 1
          holiday "Last" dec 31
        participant p "P"
          calendars a b
        """,
    )
    expect run_command("publish 2027 ends -o out") == CommandResult {}
    expect read_rows("out/participants/p.csv")[1..] == [
      "2027-01-01|closed|a|First||||||",
      "2027-01-01|short|b|First|08:00|12:00||||",
      "2027-12-31|short|a|Last|08:00|12:00||||",
      "2027-12-31|closed|b|Last||||||",
    ]
  })
}

test "a participant with no events gets its text and CSV, but no iCalendar file" with scenarios {
  with_tool(() => {
    idle = `calendar b; participant p "P"; calendars b`
    expect run_on(idle, "publish 2027 -o out") == CommandResult {}
    expect read_file("out/participants/p.ics") is none
    expect published("out/participants/p.txt").starts_with("P, 2027")
    expect read_rows("out/participants/p.csv").size == 1
  })
}

test "publish replaces nothing, and writes nothing for rules that are refused" with scenarios {
  with_tool(() => {
    expect run_command("publish 2027 fees -o out").exit_code == 1
    expect read_file("out/timetable.txt") is none

    expect run_command("publish 2027 markets -o out").exit_code == 0
    first = read_file("out/timetable.txt")
    expect run_command("publish 2028 markets -o out")
      == refused(3, "couldn't create the folder out: it already exists")
    expect read_file("out/timetable.txt") == first
    expect run_command("publish 2027 markets -o markets").exit_code == 3
    expect read_file("markets") == markets
  })
}

test "whatever fails, a year is published whole or not at all" with scenarios {
  with_tool(() => check_all_or_nothing("publish 2027 markets fees -o out"))
}

test "whatever fails, a year and its notices are published whole or not at all" with scenarios {
  with_tool(() => check_all_or_nothing("publish 2027 markets fees --was markets -o out"))
}

test "two runs that publish to one folder never mix their files" with scenarios {
  with_tool(
    () => check_concurrent("publish 2027 markets -o out", "publish 2028 markets -o out", busy: [
      "in progress",
    ])
  )
}
