// The years that `from` and `until` choose for dependent and daily deadlines.
import server/scenarios
import ../main { printed, refused, run_between, run_on, with_tool }
import ./long_closures { refused_for_closure }

const shut_market = `calendar x; holiday "Shut" 2030-01-01 to 2035-12-31`

// The settlement's partner market shuts for six years. The report's and the fee's stays open.
fn shut_partner(years: Str) -> Text {
  """
    calendar br; {shut_market}
    deadline a "Report"; calendars br; due 5th business day of jul
    deadline b "Settlement"; calendars br x; due 2 business days after deadline a {years}
    deadline c "Fee"; calendars br; due 1 business day after deadline b
    """
}

test "a dependent deadline can be stopped, which withdraws just it and its own dependents"
    with scenarios {
  earlier = shut_partner("").replace("br x", "br").replace(shut_market, "")
  with_tool(() => {
    expect run_on(shut_partner(""), "explain 2030")
      == refused_for_closure("b", "2030-07-01", "in br+x")
    expect run_between(earlier, shut_partner("until 2029"), "changes 2030").stdout == """
      Changes, 2030 (Brasília time)

      Markets:
        x: calendar added

      Withdrawn:
        Settlement [b] for 2030-07-01: Tue 2030-07-09
        Fee [c] for 2030-07-01: Wed 2030-07-10

      """
  })
}

test "a date can't be set for a day that's left out, even further up the chain" with scenarios {
  with_tool(() => {
    expect run_on(shut_partner("until 2029") + "; for 2030-07-01 due 2030-07-10", "explain 2029")
      == refused(1, "rules:13: 2030-07-01 isn't a reference day of deadline c")
  })
}

test "a daily deadline's years choose its reference days, and not where it lands" with scenarios {
  daily = """
    calendar br; holiday "Bank holiday" jan 3; holiday "Midyear" jun 15
    deadline d "Next-day return"; calendars br
    due 1 business day after every business day from 2020 until 2027
    """
  with_tool(() => {
    expect run_on(daily, "explain 2028") == printed("""
      Shifted dates, 2028 (Brasília time)

      Tue 2028-01-04  Next-day return [d]: holiday not counted
        The reference day is Fri 2027-12-31.
        d: Fri 2027-12-31 is open in br.
        d: 1 business day of br after Fri 2027-12-31 is Tue 2028-01-04.
          Mon 2028-01-03 is closed in br (Bank holiday).
      """)
  })
}
