// Runs the real main on a simulated machine. The tests here are of the command line itself. The
// others are in end_to_end/, which has a file for each subject, and they share these helpers.
import csv
import server/scenarios { CommandResult, read_file, run_command, start_command, write_file }

pub const markets = """
  calendar br
    hours 06:30-18:30
    holiday "Ano Novo" jan 1
    short "Véspera de Natal" 06:30-13:00 dec 24
  calendar us
    holiday "Memorial Day" last mon of may
  """

const fees = """
  deadline notice "Notice"
    calendars br
    due deadline fee
    if closed forward
  deadline fee "Fee, in reais"
    calendars br us
    due day 24 of jan dec
    if closed forward
    at 16:00
  participant banks "Bancos"
    calendars br
    deadlines fee
  """

pub fn with_tool(scene: fn()) {
  scenarios.run(main, autostart: false, files: [("markets", markets), ("fees", fees)], scene)
}

// Runs a command on just these rules, in which a semicolon stands for a new line.
pub fn run_on(rules: Str, command: Str) -> CommandResult {
  write_file("rules", rules.replace(";", "\n"))
  run_command("{command} rules")
}

// Runs a command on the rules `newer`, with `earlier` as the earlier edition.
pub fn run_between(earlier: Str, newer: Str, command: Str) -> CommandResult {
  write_file("earlier", earlier.replace(";", "\n"))
  run_on(newer, "{command} --was earlier")
}

pub fn published(path: Str) -> Text { read_file(path) else panic("{path} wasn't published") }

pub fn read_rows(path: Str) -> List<Text> {
  csv.rows(published(path), ',').map(cells => cells.join("|"))
}

pub fn printed(text: Str) -> CommandResult { CommandResult { stdout: "{text}\n" } }

pub fn refused(exit_code: u8, message: Str) -> CommandResult {
  CommandResult { exit_code, stderr: "settlecal: {message}\n" }
}

test "each kind of failure has its exit code" with scenarios {
  with_tool(() => {
    expect run_command("timetable 2027 fees") == refused(1, "fees:6: there's no calendar called br")
    expect run_command("timetable 2027 x") == refused(2, "\"x\": no such file or folder")
    for arguments in ["", "timetable 2027", "timetable 1582 markets", "explain 9999 markets"] {
      expect run_command(arguments).exit_code == 2
    }

    expect run_command("--help").stdout.contains("usage")
  })
}

test "a reader that goes away ends the tool with 141" with scenarios {
  with_tool(() => {
    process = start_command("timetable 2027 markets")
    process.close_output()
    expect process.wait_for_exit(1m) == 141
  })
}

test "an option that's given twice is refused, however it's spelled" with scenarios {
  (command, options, name) = each(
    ("changes", "--was fees --was markets", "--was"),
    ("changes", "--was=markets --was markets", "--was"),
    ("changes", "--participant banks --was markets --participant banks", "--participant"),
    ("publish", "--was fees --was markets -o out", "--was"),
    ("publish", "--out out --out out", "--out"),
    ("publish", "-o other --out out", "--out"),
    ("publish", "--out=other -oout", "--out"),
    ("publish", "-o out -o other", "--out"),
  )
  with_tool(() => {
    run = run_command("{command} 2027 markets fees {options}")
    expect run.exit_code == 2 and run.stdout == ""
    expect run.stderr.contains("{name} was given twice")
    for folder in ["out", "other"] { expect read_file("{folder}/timetable.txt") is none }
  })
}
