// Rules and years that are refused. Order and long closures have files of their own.
import server/scenarios { read_file, run_command, write_file }
import ../main { refused, run_on, with_tool }

test "rules with no calendar are refused" with scenarios {
  with_tool(() => {
    for command in ["explain 2027", "timetable 2027", "publish 2027 -o out"] {
      expect run_on("# To be filled in.\n", command) == refused(1, "the rules have no calendar")
    }

    expect read_file("out/timetable.txt") is none
    expect run_on("", "explain 2027 markets").exit_code == 0
  })
}

test "a year in which the rules can't be met is refused, with the reason" with scenarios {
  (rules, message) = each(
    (
      `calendars br; due 21st business day of feb`,
      "deadline d has no date for 2027-02-01: 2027-02 has too few business days in br",
    ),
    (
      `calendars br; due 24th business day`,
      "deadline d has no date for 2027-01-01: 2027-01 has too few business days in br",
    ),
    (
      `calendars x; due mar 5; if closed forward within month; calendar x; holiday "Strike" 2027-03-01 to 2027-03-31`,
      "deadline d has no date for 2027-03-05: 2027-03 has too few business days in x",
    ),
    (
      `calendars br; due 3000000 days after 2027-01-01; if closed forward`,
      "deadline d has no date for 2027-01-01: there's no such day in the years 0 to 9999",
    ),
    (
      `calendars br x; due every business day; at 15:00; calendar x; hours 14:00-20:00`,
      "deadline d falls on Fri 2027-12-24, when br+x share no hours",
    ),
    (
      `calendars br; due every business day; calendar x; hours 14:00-20:00; short "Eve" 08:00-12:00 dec 24`,
      "calendar x has no hours left on Fri 2027-12-24 (Eve)",
    ),
    // In these two, one span of hours ends just as the other begins.
    (
      `calendars br; due every business day; calendar x; short "Cinzas" 12:00-18:30 easter -46; short "Upkeep" 06:30-12:00 2nd wed`,
      "calendar x has no hours left on Wed 2027-02-10 (Cinzas, Upkeep)",
    ),
    (
      `calendars br x; due every business day; at 15:00; calendar x; hours 13:00-20:00`,
      "deadline d falls on Fri 2027-12-24, when br+x share no hours",
    ),
  )
  with_tool(() => {
    write_file("more", "deadline d \"D\"\n{rules.replace(";", "\n")}")
    expect run_command("timetable 2027 markets more") == refused(1, message)
  })
}

test "a recurrence with no date doesn't refuse a year that it couldn't have landed in"
    with scenarios {
  // January 2027 has 20 business days, August 2030 has 22, and no month has 24.
  (due, year, listed) = each(
    ("21st business day of jan", 2026, 1),
    ("23rd business day of aug", 2029, 1),
    ("24th business day from 2030", 2020, 0),
  )
  with_tool(() => {
    write_file("more", "deadline d \"D\"\ncalendars br\ndue {due}")
    run = run_command("timetable {year} markets more")
    expect run.stderr == "" and run.exit_code == 0
    expect run.stdout.count("D [d]") == listed
  })
}

test "circular deadlines are refused" with scenarios {
  rules = """
    calendar br
    deadline a "A"; calendars br; due 1 business day after deadline b
    deadline b "B"; calendars br; due 1 business day before deadline a
    """
  with_tool(() => {
    expect run_on(rules, "timetable 2027")
      == refused(1, "rules:2: circular definition of deadline a -> b -> a")
  })
}
