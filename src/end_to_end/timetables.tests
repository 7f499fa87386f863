// What `timetable` and `explain` print for an ordinary year.
import server/scenarios { run_command }
import ../main { with_tool }

test "the timetable has every day, with its hours and then its deadlines in order of time"
    with scenarios {
  with_tool(() => {
    pages =
      run_command("timetable 2027 fees markets").stdout.split_text("\n\n").map(page => copy page)
    expect pages.size == 1 + 365
    expect pages[0] == "Daily timetable, 2027 (Brasília time)"
    expect pages[1] == "Fri 2027-01-01\n  br: closed (Ano Novo)\n  us: open"
    expect pages[24] == "Sun 2027-01-24\n  br, us: closed (weekend)"
    expect pages[25] == """
      Mon 2027-01-25
        br: open 06:30-18:30
        us: open
        16:00  Fee, in reais [fee]  for 2027-01-24, moved off a closed day
        due    Notice [notice]      for 2027-01-24, follows a shifted date
      """
    expect pages[358] == """
      Fri 2027-12-24
        br: short day 06:30-13:00 (Véspera de Natal)
        us: open
        13:00  Fee, in reais [fee]  time changed by a short day
        due    Notice [notice]
      """
  })
}

test "explain covers the shifted dates, and no others" with scenarios {
  with_tool(() => {
    explained = run_command("explain 2027 markets fees").stdout
    expect explained.lines().filter(line => line.contains("[")) == [
      "Mon 2027-01-25 16:00  Fee, in reais [fee]: moved off a closed day",
      "Mon 2027-01-25  Notice [notice]: follows a shifted date",
      "Fri 2027-12-24 13:00  Fee, in reais [fee]: time changed by a short day",
    ]
    expect run_command("explain 2027 markets").stdout.ends_with("\nNo date was shifted.\n")
  })
}
