// Notices of changes between two editions.
import server/scenarios { CommandResult, read_file, run_command, write_file }
import ../main { markets, printed, published, refused, run_between, run_on, with_tool }

const december_markets = `calendar us; calendar br; hours 06:30-18:30; holiday "Ano Novo" jan 1;`
pub const mourning = `holiday "Luto" 2027-07-29;`

const fx_deadlines = """
  deadline report "FX report"; calendars br us; due 2 business days before month end; at 16:00
  deadline settle "FX settlement"; calendars br us; due 2 business days after deadline report; at 14:00
  deadline fee "Fee"; calendars br; due day 29; if closed forward
  deadline cutoff "Cutoff"; calendars br; due every business day; at close
  deadline audit "Audit"; calendars br; due jun 15; if closed forward;
  """

const december_edition = december_markets + fx_deadlines + """
  participant dealers "Dealers"; calendars br us; deadlines report settle
  participant leaver "Leaver"; calendars us; deadlines audit
  participant abroad "Abroad"; calendars us; deadlines settle
  """

const july_edition = december_markets + mourning + fx_deadlines + """
  participant dealers "FX dealers"; calendars us; deadlines report settle audit
  participant joiner "Joiner"; calendars br; deadlines audit
  participant abroad "Banks abroad"; calendars us; deadlines settle
  """

test "a notice has the calendars that changed, by id, and then their days, by date and id"
    with scenarios {
  earlier = """
    calendar us; calendar eu
    calendar br; hours 06:30-18:30; short "Eve" 06:30-13:00 dec 24; holiday "Feast" jun 15
    short "Cinzas" 12:00-18:00 easter -46
    """
  newer = """
    calendar us; hours 10:00-19:00; holiday "Storm" mar 10
    calendar cn; holiday "National Day" oct 1
    calendar br; hours 06:30-19:00; short "Eve" 06:30-12:00 dec 24
    short "Drill" 06:30-18:30 2027-03-10; short "Renamed" 12:00-18:00 easter -46
    """
  with_tool(() => {
    expect run_between(earlier, newer, "changes 2027") == printed("""
      Changes, 2027 (Brasília time)

      Markets:
        br: usual hours 06:30-18:30 -> 06:30-19:00
        cn: calendar added
        eu: calendar removed
        us: usual hours all day -> 10:00-19:00
        Wed 2027-03-10  br: open 06:30-18:30 -> short day 06:30-18:30 (Drill)
        Wed 2027-03-10  us: open -> closed (Storm)
        Tue 2027-06-15  br: closed (Feast) -> open 06:30-19:00
        Fri 2027-12-24  br: short day 06:30-13:00 (Eve) -> short day 06:30-12:00 (Eve)
      """)
  })
}

test "names, titles and reasons for a shift aren't changes" with scenarios {
  earlier = """
    calendar br; holiday "Tiradentes" apr 21
    deadline d "Fee"; calendars br; due 1 day after apr 20; if closed forward
    """
  newer = """
    calendar br; holiday "Dia de Tiradentes" apr 21
    holiday "On a Saturday" 2027-05-01; holiday "Next year" 2028-03-01
    deadline d "Annual fee"; calendars br; due 1 business day after apr 20
    """
  with_tool(() => {
    expect run_between(earlier, newer, "changes 2027")
      == printed("Changes, 2027 (Brasília time)\n\nNothing changed.")
  })
}

test "a decreed holiday's notice has each deadline that it moves or withdraws" with scenarios {
  with_tool(() => {
    expect run_between(
      december_markets + fx_deadlines,
      december_markets + mourning + fx_deadlines,
      "changes 2027",
    )
      == printed("""
        Changes, 2027 (Brasília time)

        Markets:
          Thu 2027-07-29  br: open 06:30-18:30 -> closed (Luto)

        Due earlier:
          FX report [report] for 2027-07-31: Thu 2027-07-29 16:00 -> Wed 2027-07-28 16:00

        Due later:
          Fee [fee] for 2027-07-29: Thu 2027-07-29 -> Fri 2027-07-30

        Withdrawn:
          Cutoff [cutoff] for 2027-07-29: Thu 2027-07-29 18:30
        """)
  })
}

test "a notice compares times after short days, and a missing time is the latest" with scenarios {
  earlier = """
    calendar us; calendar eu; calendar br; hours 06:30-18:30; short "Eve" 06:30-13:00 dec 24
    deadline b "Books"; calendars br; due dec 24; if closed backward; at 16:00
    deadline a "Accounts"; calendars br; due dec 24; if closed backward
    deadline c "Closing"; calendars br; due jun 15; if closed backward; at close
    """
  newer = """
    calendar us; hours 10:00-19:00; calendar cn; holiday "National Day" oct 1
    calendar br; hours 06:30-19:00; short "Eve" 06:30-12:00 dec 24; short "Drill" 06:30-18:30 2027-03-10
    deadline b "Year-end books"; calendars br; due dec 24; if closed backward; at 16:00
    deadline a "Accounts"; calendars br; due dec 24; if closed backward; at close
    deadline c "Closing"; calendars br; due jun 15; if closed backward; at close
    """
  with_tool(() => {
    expect run_between(earlier, newer, "changes 2027") == printed("""
      Changes, 2027 (Brasília time)

      Markets:
        br: usual hours 06:30-18:30 -> 06:30-19:00
        cn: calendar added
        eu: calendar removed
        us: usual hours all day -> 10:00-19:00
        Wed 2027-03-10  br: open 06:30-18:30 -> short day 06:30-18:30 (Drill)
        Fri 2027-12-24  br: short day 06:30-13:00 (Eve) -> short day 06:30-12:00 (Eve)

      Due earlier:
        Accounts [a] for 2027-12-24: Fri 2027-12-24 -> Fri 2027-12-24 12:00
        Year-end books [b] for 2027-12-24: Fri 2027-12-24 13:00 -> Fri 2027-12-24 12:00

      Due later:
        Closing [c] for 2027-06-15: Tue 2027-06-15 18:30 -> Tue 2027-06-15 19:00
      """)
  })
}

test "a new reference day shows as withdrawn and new, under the new title" with scenarios {
  earlier = `calendar b; deadline d "Fee"; calendars b; due day 15 of jul; if closed forward`
  with_tool(() => {
    expect run_between(earlier, earlier.replace("15", "20").replace("Fee", "Levy"), "changes 2027")
      == printed("""
        Changes, 2027 (Brasília time)

        New:
          Levy [d] for 2027-07-20: Tue 2027-07-20

        Withdrawn:
          Levy [d] for 2027-07-15: Thu 2027-07-15
        """)
  })
}

test "a participant's notice compares what it has in each edition" with scenarios {
  with_tool(() => {
    expect run_between(december_edition, july_edition, "changes 2027 --participant dealers")
      == printed("""
        Changes for FX dealers, 2027 (Brasília time)

        Markets:
          br: calendar removed

        Due earlier:
          FX report [report] for 2027-07-31: Thu 2027-07-29 16:00 -> Wed 2027-07-28 16:00

        New:
          Audit [audit] for 2027-06-15: Tue 2027-06-15
        """)
    expect run_between(december_edition, july_edition, "changes 2027 --participant abroad")
      == printed("Changes for Banks abroad, 2027 (Brasília time)\n\nNothing changed.")
    expect run_between(december_edition, july_edition, "changes 2027 --participant nobody")
      == refused(2, "neither edition has a participant called nobody")
  })
}

test "a participant has nothing in an edition that lacks it" with scenarios {
  (id, title, calendar, section) = each(
    ("leaver", "Leaver", "us: calendar removed", "Withdrawn"),
    ("joiner", "Joiner", "br: calendar added", "New"),
  )
  retitled = july_edition.replace("Audit", "Review")
  with_tool(() => {
    expect run_between(december_edition, retitled, "changes 2027 --participant {id}") == printed("""
      Changes for {title}, 2027 (Brasília time)

      Markets:
        {calendar}

      {section}:
        Review [audit] for 2027-06-15: Tue 2027-06-15
      """)
  })
}

test "publish adds the whole notice, and one for each participant with a change" with scenarios {
  with_tool(() => {
    expect run_between(december_edition, july_edition, "publish 2027 -o out") == CommandResult {}
    expect published("out/changes.txt") == run_command("changes 2027 rules --was earlier").stdout
    for id in ["dealers", "leaver", "joiner"] {
      expect published("out/changes/{id}.txt")
        == run_command("changes 2027 rules --was earlier --participant {id}").stdout
    }

    expect read_file("out/changes/abroad.txt") is none

    expect run_command("publish 2027 rules --was rules -o same") == CommandResult {}
    expect published("same/changes.txt") == "Changes, 2027 (Brasília time)\n\nNothing changed.\n"
    expect read_file("same/changes/dealers.txt") is none
  })
}

test "either edition's rules or year can refuse a notice, and the earlier is named" with scenarios {
  (wrong, reason) = each(
    ("# To be filled in.", "the rules have no calendar"),
    (
      `calendar x; hours 14:00-20:00; short "Eve" 08:00-12:00 dec 24`,
      "calendar x has no hours left on Fri 2027-12-24 (Eve)",
    ),
  )
  with_tool(() => {
    for command in ["changes 2027", "publish 2027 -o out"] {
      expect run_between(wrong, markets, command) == refused(1, "earlier edition: {reason}")
      expect run_between(markets, wrong, command) == refused(1, reason)
      expect run_between(wrong, wrong, command) == refused(1, reason)
    }

    expect read_file("out/timetable.txt") is none
  })
}

test "a notice needs an earlier edition that can be read" with scenarios {
  with_tool(() => {
    expect run_command("changes 2027 markets").exit_code == 2
    expect run_command("changes 2027 markets --was x")
      == refused(2, "\"x\": no such file or folder")
  })
}

test "a folder's edition is the files directly in it that end in .rules" with scenarios {
  with_tool(() => {
    for name in ["memo.txt", "a.rules.bak", "2025/a.rules", "drafts.rules/a.rules"] {
      write_file("old/{name}", "Published in December.")
    }

    expect run_command("changes 2027 markets --was old")
      == refused(2, "the folder old has no .rules files")
    write_file("old/b.rules", markets)
    write_file("old/a.rules", "calendar eu")
    expect run_command("changes 2027 markets --was old")
      == printed("Changes, 2027 (Brasília time)\n\nMarkets:\n  eu: calendar removed")

    write_file("old/c.rules", "calendar eu")
    expect run_command("changes 2027 markets --was old/") == refused(
      1,
      "earlier edition: old/c.rules:1: calendar eu is already defined at old/a.rules:1",
    )
    write_file("old/c.rules", [0xff])
    expect run_command("changes 2027 markets --was old").exit_code == 2
  })
}

test "a folder's hidden files are part of its edition" with scenarios {
  with_tool(() => {
    write_file("old/markets.rules", "calendar br")
    write_file(
      "old/.draft.rules",
      "deadline d \"Draft\"\ncalendars br\ndue jun 15\nif closed forward",
    )
    expect run_on("calendar br", "changes 2027 --was old") == printed("""
      Changes, 2027 (Brasília time)

      Withdrawn:
        Draft [d] for 2027-06-15: Tue 2027-06-15
      """)
  })
}
