// The order of a deadline and the one that it depends on.
import server/scenarios { CommandResult }
import ../main { refused, run_on, with_tool }

// The report is due on a Friday, and the fee turns back to that day.
fn report_and_fee(calendar: Str, report_time: Str, fee_time: Str) -> Text {
  """
    calendar b; {calendar}
    deadline a "Report"; calendars b; due 2027-01-29; if closed backward; {report_time}
    deadline f "Fee"; calendars b; due 1 day after deadline a
    if closed forward within month; {fee_time}
    """
}

test "a fee that would be due before the report that it follows is refused" with scenarios {
  with_tool(() => {
    expect run_on(report_and_fee("", "at 16:00", "at 09:00"), "explain 2027") == refused(
      1,
      "deadline f is out of order for 2027-01-29: it's due Fri 2027-01-29 09:00, but has to be after deadline a, which is due Fri 2027-01-29 16:00",
    )
  })
}

test "on the same day, equal or missing times are in order" with scenarios {
  (report_time, fee_time) = each(("at 16:00", "at 16:00"), ("", "at 09:00"), ("at 16:00", ""))
  with_tool(() => {
    expect run_on(report_and_fee("", report_time, fee_time), "explain 2027").exit_code == 0
  })
}

test "times are compared after a short day has changed them" with scenarios {
  early_close = `hours 06:30-18:30; short "Early close" 06:30-13:00 2027-01-29`
  with_tool(() => {
    expect run_on(report_and_fee(early_close, "at 16:00", "at 14:00"), "explain 2027")
      == CommandResult {
        stdout: """
          Shifted dates, 2027 (Brasília time)

          Fri 2027-01-29 13:00  Report [a]: time changed by a short day
            The reference day is Fri 2027-01-29.
            a: Fri 2027-01-29 is open in b.
            a: the time moves from 16:00 to 13:00.
              b is open only 06:30-13:00 (Early close).

          Fri 2027-01-29 13:00  Fee [f]: moved off a closed day, time changed by a short day
            The reference day is Fri 2027-01-29.
            a: Fri 2027-01-29 is open in b.
            f: 1 day after Fri 2027-01-29 is Sat 2027-01-30, which is closed. Moving forward would leave January, so it moves backward to Fri 2027-01-29.
              Sat 2027-01-30 is closed in b (weekend).
              Sun 2027-01-31 is closed in b (weekend).
            f: the time moves from 14:00 to 13:00.
              b is open only 06:30-13:00 (Early close).

          """,
      }
  })
}

test "a deadline that's out of order refuses just the year in which it lands" with scenarios {
  notice = """
    calendar b; calendar c; holiday "Break" 2027-12-30 to 2027-12-31
    deadline a "Report"; calendars b; due 2027-12-31; if closed backward; at 16:00
    deadline n "Notice"; calendars c; due 1 day before deadline a; if closed forward
    """
  with_tool(() => {
    expect run_on(notice, "explain 2027").exit_code == 0
    expect run_on(notice, "explain 2028") == refused(
      1,
      "deadline n is out of order for 2027-12-31: it's due Mon 2028-01-03, but has to be before deadline a, which is due Fri 2027-12-31 16:00",
    )

    // With no distance, it states no order.
    expect run_on(notice.replace("1 day before", ""), "explain 2028").exit_code == 0
  })
}
