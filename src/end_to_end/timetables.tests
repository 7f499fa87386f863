// What `timetable` and `explain` print for an ordinary year.
import server/scenarios { run_command }
import ../main { printed, run_on, with_tool }

test "the timetable has every day, with its hours and then its deadlines in order of time"
    with scenarios {
  with_tool(() => {
    pages =
      run_command("timetable 2027 fees markets").stdout.split_text("\n\n").map(page => copy page)
    expect pages.size == 1 + 365
    expect pages[0] == "Daily timetable, 2027 (Brasília time)"
    expect pages[1] == "Fri 2027-01-01\n  br: closed (Ano Novo)\n  us: open"
    expect pages[24] == "Sun 2027-01-24\n  br, us: closed (weekend)"
    expect pages[25] == """
      Mon 2027-01-25
        br: open 06:30-18:30
        us: open
        16:00  Fee, in reais [fee]  for 2027-01-24, moved off a closed day
        due    Notice [notice]      for 2027-01-24, follows a shifted date
      """
    expect pages[358] == """
      Fri 2027-12-24
        br: short day 06:30-13:00 (Véspera de Natal)
        us: open
        13:00  Fee, in reais [fee]  time changed by a short day
        due    Notice [notice]
      """
  })
}

test "explain covers the shifted dates, and no others" with scenarios {
  with_tool(() => {
    explained = run_command("explain 2027 markets fees").stdout
    expect explained.lines().filter(line => line.contains("[")) == [
      "Mon 2027-01-25 16:00  Fee, in reais [fee]: moved off a closed day",
      "Mon 2027-01-25  Notice [notice]: follows a shifted date",
      "Fri 2027-12-24 13:00  Fee, in reais [fee]: time changed by a short day",
    ]
    expect run_command("explain 2027 markets").stdout.ends_with("\nNo date was shifted.\n")
  })
}

test "a late opening and a partner's own weekend show in the timetable" with scenarios {
  rules = """
    calendar br; hours 06:30-18:30; holiday "Carnaval" easter -47; short "Cinzas" 12:00-18:30 easter -46
    calendar gulf; weekend fri sat
    deadline memo "Memo"; calendars br gulf; due feb 10; if closed forward
    deadline payroll "Payroll"; calendars br; due 7th business day of feb; at 09:00
    """
  with_tool(() => {
    timetable = run_on(rules, "timetable 2027").stdout
    expect timetable.count("[") == 2
    expect timetable.contains("""
      Tue 2027-02-09
        br: closed (Carnaval)
        gulf: open

      Wed 2027-02-10
        br: short day 12:00-18:30 (Cinzas)
        gulf: open
        12:00  Payroll [payroll]  for 2027-02-01, holiday not counted, time changed by a short day
        due    Memo [memo]

      Thu 2027-02-11
        br: open 06:30-18:30
        gulf: open

      Fri 2027-02-12
        br: open 06:30-18:30
        gulf: closed (weekend)
      """)
  })
}

test "a count's explanation names each market's holiday, even one that's taken and observed"
    with scenarios {
  rules = """
    calendar br; holiday "Feast" jul 6
    calendar us; holiday "Independence Day" jul 4 observed sun +1
    calendar fed; holidays from us
    deadline s "Settlement"; calendars br fed; due 2 business days after jul 2
    """
  with_tool(() => {
    expect run_on(rules, "explain 2027") == printed("""
      Shifted dates, 2027 (Brasília time)

      Thu 2027-07-08  Settlement [s]: holiday not counted
        The reference day is Fri 2027-07-02.
        s: 2 business days of br+fed after Fri 2027-07-02 is Thu 2027-07-08.
          Mon 2027-07-05 is closed in fed (Independence Day (observed)).
          Tue 2027-07-06 is closed in br (Feast).
      """)
  })
}

test "a short month and a turn at its end are explained together" with scenarios {
  rules = `calendar b; deadline fees "Fees"; calendars b; due day 30 of feb; if closed forward within month`
  with_tool(() => {
    expect run_on(rules, "explain 2027") == printed("""
      Shifted dates, 2027 (Brasília time)

      Fri 2027-02-26  Fees [fees]: month too short, moved off a closed day
        The reference day is Sun 2027-02-28.
          February has no day 30, so its last day is used.
        fees: Sun 2027-02-28 is closed. Moving forward would leave February, so it moves backward to Fri 2027-02-26.
          Sat 2027-02-27 is closed in b (weekend).
          Sun 2027-02-28 is closed in b (weekend).
      """)
  })
}
