// Runs the real main on a simulated machine. The tests here are of the command line itself. The
// others are in end_to_end/, which has a file for each subject, and they share these helpers.
import csv
import server/scenarios {
  CommandResult, check_all_or_nothing, check_concurrent, read_file, run_command, start_command,
  write_file,
}

pub const markets = """
  calendar br
    hours 06:30-18:30
    holiday "Ano Novo" jan 1
    short "Véspera de Natal" 06:30-13:00 dec 24
  calendar us
    holiday "Memorial Day" last mon of may
  """

const fees = """
  deadline notice "Notice"
    calendars br
    due deadline fee
    if closed forward
  deadline fee "Fee, in reais"
    calendars br us
    due day 24 of jan dec
    if closed forward
    at 16:00
  participant banks "Bancos"
    calendars br
    deadlines fee
  """

pub fn with_tool(scene: fn()) {
  scenarios.run(main, autostart: false, files: [("markets", markets), ("fees", fees)], scene)
}

// Runs a command on just these rules, in which a semicolon stands for a new line.
pub fn run_on(rules: Str, command: Str) -> CommandResult {
  write_file("rules", rules.replace(";", "\n"))
  run_command("{command} rules")
}

// Runs a command on the rules `newer`, with `earlier` as the earlier edition.
pub fn run_between(earlier: Str, newer: Str, command: Str) -> CommandResult {
  write_file("earlier", earlier.replace(";", "\n"))
  run_on(newer, "{command} --was earlier")
}

pub fn published(path: Str) -> Text { read_file(path) else panic("{path} wasn't published") }

pub fn read_rows(path: Str) -> List<Text> {
  csv.rows(published(path), ',').map(cells => cells.join("|"))
}

pub fn printed(text: Str) -> CommandResult { CommandResult { stdout: "{text}\n" } }

pub fn refused(exit_code: u8, message: Str) -> CommandResult {
  CommandResult { exit_code, stderr: "settlecal: {message}\n" }
}

test "the timetable has every day, with its hours and then its deadlines in order of time"
    with scenarios {
  with_tool(() => {
    pages =
      run_command("timetable 2027 fees markets").stdout.split_text("\n\n").map(page => copy page)
    expect pages.size == 1 + 365
    expect pages[0] == "Daily timetable, 2027 (Brasília time)"
    expect pages[1] == "Fri 2027-01-01\n  br: closed (Ano Novo)\n  us: open"
    expect pages[24] == "Sun 2027-01-24\n  br, us: closed (weekend)"
    expect pages[25] == """
      Mon 2027-01-25
        br: open 06:30-18:30
        us: open
        16:00  Fee, in reais [fee]  for 2027-01-24, moved off a closed day
        due    Notice [notice]      for 2027-01-24, follows a shifted date
      """
    expect pages[358] == """
      Fri 2027-12-24
        br: short day 06:30-13:00 (Véspera de Natal)
        us: open
        13:00  Fee, in reais [fee]  time changed by a short day
        due    Notice [notice]
      """
  })
}

test "explain covers the shifted dates, and no others" with scenarios {
  with_tool(() => {
    explained = run_command("explain 2027 markets fees").stdout
    expect explained.lines().filter(line => line.contains("[")) == [
      "Mon 2027-01-25 16:00  Fee, in reais [fee]: moved off a closed day",
      "Mon 2027-01-25  Notice [notice]: follows a shifted date",
      "Fri 2027-12-24 13:00  Fee, in reais [fee]: time changed by a short day",
    ]
    expect run_command("explain 2027 markets").stdout.ends_with("\nNo date was shifted.\n")
  })
}

test "a year in which the rules can't be met is refused, with the reason" with scenarios {
  (rules, message) = each(
    (
      `calendars br; due 21st business day of feb`,
      "deadline d has no date for 2027-02-01: 2027-02 has too few business days in br",
    ),
    (
      `calendars br; due 24th business day`,
      "deadline d has no date for 2027-01-01: 2027-01 has too few business days in br",
    ),
    (
      `calendars x; due mar 5; if closed forward within month; calendar x; holiday "Strike" 2027-03-01 to 2027-03-31`,
      "deadline d has no date for 2027-03-05: 2027-03 has too few business days in x",
    ),
    (
      `calendars br; due 3000000 days after 2027-01-01; if closed forward`,
      "deadline d has no date for 2027-01-01: there's no such day in the years 0 to 9999",
    ),
    (
      `calendars br x; due every business day; at 15:00; calendar x; hours 14:00-20:00`,
      "deadline d falls on Fri 2027-12-24, when br+x share no hours",
    ),
    (
      `calendars br; due every business day; calendar x; hours 14:00-20:00; short "Eve" 08:00-12:00 dec 24`,
      "calendar x has no hours left on Fri 2027-12-24 (Eve)",
    ),
    // In these two, one span of hours ends just as the other begins.
    (
      `calendars br; due every business day; calendar x; short "Cinzas" 12:00-18:30 easter -46; short "Upkeep" 06:30-12:00 2nd wed`,
      "calendar x has no hours left on Wed 2027-02-10 (Cinzas, Upkeep)",
    ),
    (
      `calendars br x; due every business day; at 15:00; calendar x; hours 13:00-20:00`,
      "deadline d falls on Fri 2027-12-24, when br+x share no hours",
    ),
  )
  with_tool(() => {
    write_file("more", "deadline d \"D\"\n{rules.replace(";", "\n")}")
    expect run_command("timetable 2027 markets more") == refused(1, message)
  })
}

test "a recurrence with no date doesn't refuse a year that it couldn't have landed in"
    with scenarios {
  // January 2027 has 20 business days, August 2030 has 22, and no month has 24.
  (due, year, listed) = each(
    ("21st business day of jan", 2026, 1),
    ("23rd business day of aug", 2029, 1),
    ("24th business day from 2030", 2020, 0),
  )
  with_tool(() => {
    write_file("more", "deadline d \"D\"\ncalendars br\ndue {due}")
    run = run_command("timetable {year} markets more")
    expect run.stderr == "" and run.exit_code == 0
    expect run.stdout.count("D [d]") == listed
  })
}

test "each kind of failure has its exit code" with scenarios {
  with_tool(() => {
    expect run_command("timetable 2027 fees") == refused(1, "fees:6: there's no calendar called br")
    expect run_command("timetable 2027 x") == refused(2, "\"x\": no such file or folder")
    for arguments in ["", "timetable 2027", "timetable 1582 markets", "explain 9999 markets"] {
      expect run_command(arguments).exit_code == 2
    }

    expect run_command("--help").stdout.contains("usage")
  })
}

test "a reader that goes away ends the tool with 141" with scenarios {
  with_tool(() => {
    process = start_command("timetable 2027 markets")
    process.close_output()
    expect process.wait_for_exit(1m) == 141
  })
}

test "publish writes the timetable, as text and as CSV, and the explanations" with scenarios {
  with_tool(() => {
    expect run_command("publish 2027 markets fees -o out") == CommandResult {}
    expect read_file("out/timetable.txt") == run_command("timetable 2027 markets fees").stdout
    expect read_file("out/shifts.txt") == run_command("explain 2027 markets fees").stdout

    rows = read_rows("out/timetable.csv")
    expect rows[0] == "date|kind|id|description|opens|closes|due|calendars|reference|shifted"
    expect rows[1] == "2027-01-01|closed|br|Ano Novo||||||"
    expect rows.filter(row => row.starts_with("2027-12-24")) == [
      "2027-12-24|short|br|Véspera de Natal|06:30|13:00||||",
      "2027-12-24|open|us|||||||",
      "2027-12-24|deadline|fee|Fee, in reais|||13:00|br+us|2027-12-24|time changed by a short day",
      "2027-12-24|deadline|notice|Notice||||br|2027-12-24|",
    ]
  })
}

test "a participant gets its own holidays, short days and deadlines, and no others" with scenarios {
  with_tool(() => {
    expect run_command("publish 2027 markets fees -o out") == CommandResult {}
    expect read_rows("out/participants/banks.csv")[1..] == [
      "2027-01-01|closed|br|Ano Novo||||||",
      "2027-01-25|deadline|fee|Fee, in reais|||16:00|br+us|2027-01-24|moved off a closed day",
      "2027-12-24|short|br|Véspera de Natal|06:30|13:00||||",
      "2027-12-24|deadline|fee|Fee, in reais|||13:00|br+us|2027-12-24|time changed by a short day",
    ]
    expect published("out/participants/banks.ics").count("BEGIN:VEVENT") == 4
    text = published("out/participants/banks.txt")
    expect text.starts_with("Bancos, 2027") and not text.contains("Notice")
    expect text.contains("Sun 2027-01-24 is closed, so it moves forward to Mon 2027-01-25")
  })
}

test "a participant's calendar reaches the first and the last day of the year" with scenarios {
  with_tool(() => {
    write_file(
      "ends",
      """
        calendar a
          holiday "First" jan 1
          short "Last" 08:00-12:00 dec 31
        calendar b
          short "First" 08:00-12:00 jan 1
          holiday "Last" dec 31
        participant p "P"
          calendars a b
        """,
    )
    expect run_command("publish 2027 ends -o out") == CommandResult {}
    expect read_rows("out/participants/p.csv")[1..] == [
      "2027-01-01|closed|a|First||||||",
      "2027-01-01|short|b|First|08:00|12:00||||",
      "2027-12-31|short|a|Last|08:00|12:00||||",
      "2027-12-31|closed|b|Last||||||",
    ]
  })
}

test "a participant with no events gets its text and CSV, but no iCalendar file" with scenarios {
  with_tool(() => {
    idle = `calendar b; participant p "P"; calendars b`
    expect run_on(idle, "publish 2027 -o out") == CommandResult {}
    expect read_file("out/participants/p.ics") is none
    expect published("out/participants/p.txt").starts_with("P, 2027")
    expect read_rows("out/participants/p.csv").size == 1
  })
}

test "rules with no calendar are refused" with scenarios {
  with_tool(() => {
    for command in ["explain 2027", "timetable 2027", "publish 2027 -o out"] {
      expect run_on("# To be filled in.\n", command) == refused(1, "the rules have no calendar")
    }

    expect read_file("out/timetable.txt") is none
    expect run_on("", "explain 2027 markets").exit_code == 0
  })
}

test "publish replaces nothing, and writes nothing for rules that are refused" with scenarios {
  with_tool(() => {
    expect run_command("publish 2027 fees -o out").exit_code == 1
    expect read_file("out/timetable.txt") is none

    expect run_command("publish 2027 markets -o out").exit_code == 0
    first = read_file("out/timetable.txt")
    expect run_command("publish 2028 markets -o out")
      == refused(3, "couldn't create the folder out: it already exists")
    expect read_file("out/timetable.txt") == first
    expect run_command("publish 2027 markets -o markets").exit_code == 3
    expect read_file("markets") == markets
  })
}

test "whatever fails, a year is published whole or not at all" with scenarios {
  with_tool(() => check_all_or_nothing("publish 2027 markets fees -o out"))
}

test "two runs that publish to one folder never mix their files" with scenarios {
  with_tool(
    () => check_concurrent("publish 2027 markets -o out", "publish 2028 markets -o out", busy: [
      "in progress",
    ])
  )
}

const sample_markets: [u8] = embed "../examples/markets.rules"
const sample_deadlines: [u8] = embed "../examples/deadlines.rules"

test "the sample has Brazil's holidays of 2027" with scenarios {
  with_tool(() => {
    write_file("sample", concat([sample_markets, sample_deadlines]))
    expect run_command("publish 2027 sample -o out") == CommandResult {}
    closed = read_rows("out/participants/banks.csv").filter(row => row.contains("|closed|"))
    expect closed.map(row => copy row[5..10]).join(" ")
      == "01-01 02-08 02-09 03-26 04-21 05-27 09-07 10-12 11-02 11-15"
  })
}

const odd_words: List<Text> = [
  "", "0", "1", "31", "400", "-3652424", "9223372036854775807", "23rd", "00:00", "23:59",
  "0000-01-01", "9999-12-31", "\"", "#", "\n", "ç", "fees", "fx-settlement", "str", "after",
  "backward",
]

test "damaged rules are published or refused, without a panic" (position: u16, choice: u8) {
  sample = concat([sample_markets, sample_deadlines]).utf8_lossy().replace("\n", " \n ")
  var pieces = sample.split(' ').filter(piece => not piece.is_empty()).map(piece => copy piece)
  at = Int(position) % pieces.size
  pieces[at] = odd_words[Int(choice) % odd_words.size]
  book = rulebook.load([Source { name: "rules", text: pieces.join(" ") }]) catch _ { return }
  year = Agenda(book, 2027) catch _ { return }
  expect publication.documents(year, book.participants, Moment.epoch()).size
    == 3 + 3 * book.participants.size
}

test "an option that's given twice is refused, however it's spelled" with scenarios {
  (command, options, name) = each(
    ("changes", "--was fees --was markets", "--was"),
    ("changes", "--was=markets --was markets", "--was"),
    ("changes", "--participant banks --was markets --participant banks", "--participant"),
    ("publish", "--was fees --was markets -o out", "--was"),
    ("publish", "--out out --out out", "--out"),
    ("publish", "-o other --out out", "--out"),
    ("publish", "--out=other -oout", "--out"),
    ("publish", "-o out -o other", "--out"),
  )
  with_tool(() => {
    run = run_command("{command} 2027 markets fees {options}")
    expect run.exit_code == 2 and run.stdout == ""
    expect run.stderr.contains("{name} was given twice")
    for folder in ["out", "other"] { expect read_file("{folder}/timetable.txt") is none }
  })
}

test "whatever fails, a year and its notices are published whole or not at all" with scenarios {
  with_tool(() => check_all_or_nothing("publish 2027 markets fees --was markets -o out"))
}
