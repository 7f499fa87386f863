// Reads each published file back, and compares what it says with the slow model.
import csv
import ./editions { Edition }
import ./helpers { rules }
import ./model_deadlines { DateSetByHand, Entry, Named, World }
import ./model_helpers { Refused, clock, date, plus, show }
import ./model_notices { Revision }
import ./refusals
import ./rulebook

fn cells(row: Str) -> List<Text> { row.split('|').map(cell => copy cell) }
fn squeezed(line: Str) -> Text { line.words().map(word => copy word).join(" ") }

fn check_sheet(written: Str, rows: [Text]) {
  expect csv.rows(written, ',')[1..].map(row => row.join("|")) == rows
}

// What the text timetable says of a row, after its day.
fn timetable_line(row: Str) -> Text {
  [day, kind, id, description, opens, closes, due, _, reference, shifts] =
    cells(row) else panic("a row has ten cells")
  said = if kind == "deadline" {
    origin: Text = if reference == day { "" } else { "for {reference}" }
    notes = [origin, shifts].filter(note => not note.is_empty()).join(", ")
    "{if due.is_empty() { "due" } else { due[..] }} D [{id}] {notes}"
  } else if kind == "closed" {
    "{id}: closed ({description})"
  } else if kind == "short" {
    "{id}: short day {opens}-{closes} ({description})"
  } else {
    "{id}: open {opens}{if opens.is_empty() { "" } else { "-" }}{closes}"
  }

  squeezed("{show(date(day))} {said}")
}

fn check_timetable(written: Str, rows: [Text]) {
  var said = List<Text>()
  for page in written.split_text("\n\n")[1..] {
    lines = page.lines()
    for line in lines[1..] {
      (ids, some(state)) = line.cut_text(": ") else {
        said.push(squeezed("{lines[0]} {line}"))
        continue
      }

      for id in ids.split(',') { said.push(squeezed("{lines[0]} {id}: {state}")) }
    }
  }

  expect said.sorted() == rows.map(row => timetable_line(row)).sorted()
}

fn check_explanation(paragraph: Str, entry: Entry) {
  lines = paragraph.lines()
  at = entry.time.map(minute => " {clock(minute)}") else ""
  mark = if entry.is_out_of_order { " (out of order)" } else { "" }
  expect lines[0] == "{show(entry.day)}{at}  D [d{entry.depth}]: {entry.shifts.join(", ")}{mark}"
  expect lines[1] == "  The reference day is {show(entry.reference)}."
  expect paragraph.contains("has no day 30") == entry.shifts.has("month too short")
  first = entry.set_at else 0
  for taken, landed in entry.route {
    expect lines.any(
      line => line.starts_with("  d{first + taken}: ") and line.contains(show(landed))
    )
  }

  for depth in 0..first { expect not paragraph.contains("  d{depth}: ") }
  if entry.set_at is some(depth) {
    expect lines[2] == "  d{depth}: the date is set by hand to {show(entry.route[0])}."
  }

  closed = lines.filter_map(line => {
    (day, some(_)) = line.cut_text(" is closed in ") else return none
    squeezed(day)
  })

  expect closed == entry.obstacles.map(show)
  changes = lines.filter(line => line.contains("the time moves")).map(line => copy line)
  if entry.usual_time is some(usual) and entry.time is some(actual) and usual != actual {
    expect changes == ["  d{entry.depth}: the time moves from {clock(usual)} to {clock(actual)}."]
    expect paragraph.contains(" is open only ")
  } else {
    expect changes.is_empty()
  }
}

fn check_paragraphs(written: Str, entries: [Entry]) {
  paragraphs = written.split_text("\n\n")[1..].map(paragraph => copy paragraph)
  expect paragraphs.size == entries.size
  for at, entry in entries { check_explanation(paragraphs[at], entry) }
}

fn check_explanations(written: Str, entries: [Entry], year: Int) {
  shifted = entries.filter(entry => not entry.shifts.is_empty())
  if shifted.is_empty() {
    expect written.ends_with("(Brasília time)\n\nNo date was shifted.\n")
    return
  }

  (own, rest) = written.cut_text("\n\nLanding in another year:")
  elsewhere = shifted.filter(entry => entry.day.year != year)
  check_paragraphs(own, shifted.filter(entry => entry.day.year == year))
  expect (rest is none) == elsewhere.is_empty()
  if rest is some(others) { check_paragraphs(others, elsewhere) }
}

// The id and the start of a row's event. Brasília has been three hours behind UTC since 2019.
fn event_lines(row: Str) -> List<Text> {
  [day, kind, id, _, _, _, due, _, reference, _] = cells(row) else panic("a row has ten cells")
  name = if kind == "deadline" { "deadline.{id}.{reference}" } else { "calendar.{id}.{day}" }
  start = if due.is_empty() {
    "DTSTART;VALUE=DATE:{day.replace("-", "")}"
  } else {
    hour = due[..2].to_int() else panic("it's a time")
    "DTSTART:{day.replace("-", "")}T{(hour + 3).zero_pad(2)}{due[3..]}00Z"
  }

  ["UID:{name}@settlecal", start]
}

fn check_events(written: Str, rows: [Text]) {
  lines = written.lines().filter(line => line.starts_with("UID") or line.starts_with("DTSTART"))
  expect lines.map(line => copy line) == rows.flat_map(row => event_lines(row))
}

// The participant has these calendars, and two of the four deadlines.
fn check_files(world: World, set_dates: [DateSetByHand], named: Named, year: agenda.Year) {
  rows = world.rows(year, set_dates) catch Refused(_) { return }
  entries = world.entries(year, set_dates)
  book = rulebook.load(
    rules(world.text(set_dates) + "participant p \"P\"; calendars {named.text}; deadlines d3 d0")
  )
  files = documents(Agenda(book, year), book.participants, Moment.epoch())
  expect files.map(file => file.name).join(" ")
    == "timetable.txt timetable.csv shifts.txt participants/p.txt participants/p.csv participants/p.ics"
  check_timetable(files[0].contents, rows)
  check_sheet(files[1].contents, rows)
  check_explanations(files[2].contents, entries, year)

  own_rows = rows.filter(row => {
    [_, kind, id, description, ..] = cells(row) else panic("a row has ten cells")
    if kind == "deadline" { return id == "d0" or id == "d3" }
    named.text.contains(id) and kind != "open" and not description.contains("weekend")
  })

  (timetable, some(explained)) =
    files[3].contents.cut_text("\n\n\nShifted") else panic("it has two parts")
  check_timetable(timetable, own_rows)
  check_explanations(explained, entries.filter(entry => entry.depth is 0 | 3), year)
  check_sheet(files[4].contents, own_rows)
  check_events(files[5].contents, own_rows)
}

test "every published file says what the model does" (seed: u64, named: Named, is_leap_year: Bool) {
  check_files(World.crowded(seed), [], named, if is_leap_year { 2028 } else { 2027 })
}

test "every published file has the model's dates that are set by hand" (seed: u64, named: Named) {
  world = World.roomy(seed)
  set_dates = world.draw_set_dates(seed)
  for year in [2027, 2028] { check_files(world, set_dates, named, year) }
}

test "a participant has an iCalendar file just when there's an event to put in it" {
  (occasion, occasions) = each(
    ("", 0),
    (`holiday "On a Monday" jan 3`, 1),
    (`holiday "On a Saturday" jan 1`, 0),
    (`holiday "Last year" 2027-01-01`, 0),
    (`short "Eve" 09:00-12:00 dec 29`, 1),
    (`calendar other; holiday "Not its own" jan 3`, 0),
  )

  // The last day of 2028 is a Sunday.
  (due, dates) = each(("dec 28", 1), ("dec 31", 0), ("dec 28 from 2029", 0))
  (own, deadlines) = each(("", 0), ("deadlines d", dates))
  book = rulebook.load(rules("""
    calendar b; {occasion}
    deadline d "D"; calendars b; due {due}; if closed forward
    participant p "P"; calendars b; {own}
    """))
  files = documents(Agenda(book, 2028), book.participants, Moment.epoch())
  expect files[3].name == "participants/p.txt" and files[4].name == "participants/p.csv"
  events = files.get(5).map(file => file.contents.count("BEGIN:VEVENT"))
  if occasions + deadlines == 0 {
    expect events is none
  } else {
    expect events == occasions + deadlines
  }
}

fn notices_of(revision: Revision, year: agenda.Year) -> List<Document> {
  earlier = Edition(rulebook.load(rules(revision.was.text())), year)
  newer = Edition(rulebook.load(rules(revision.now.text())), year)
  notice_documents(Comparison(earlier, newer))
}

fn check_notices(revision: Revision) {
  for year in [2027, 2028] {
    revision.check(year) catch Refused(_) {
      expect notices_of(revision, year) fails refusals.Impossible { .. }
      continue
    }

    whole = Document { name: "changes.txt", contents: revision.notice(year, :staff) }
    own = Document { name: "changes/p.txt", contents: revision.notice(year, :participant) }
    expected: List<Document> = if own.contents.ends_with("Nothing changed.\n") {
      [whole]
    } else {
      [whole, own]
    }

    expect notices_of(revision, year) == expected
  }
}

test "the notices are the model's, and are refused only if they have to be" (seed: u64) {
  check_notices(Revision.drawn(seed))
}

test "the notices of dates that are set by hand are the model's too" (seed: u64) {
  check_notices(Revision.of_set_dates(seed))
}

test "the notices of deadlines whose years have changed are the model's too" (seed: u64) {
  check_notices(Revision.of_years(seed))
}
