// The year as plain text, for people to read.
import unicode
import ./agenda { Agenda, AgendaDay, Due, MarketDay, Year }
import ./calendars { all_day, show_time }
import ./days { date_of, show }
import ./shifts

pub fn timetable(agenda: Agenda, title: Str = "Daily timetable") -> Text {
  var text = heading(title, agenda.year)
  for page in agenda.days {
    if page.markets.is_empty() and page.due.is_empty() { continue }
    text += "\n{show(page.day)}\n"
    text += indented(market_lines(page))
    text += indented(unicode.format_table(page.due.map(due_row), []).lines().map(line => copy line))
  }

  text
}

pub fn explanations(agenda: Agenda) -> Text {
  text = explanation_entries(agenda).join("")
  heading("Shifted dates", agenda.year)
    + if text.is_empty() { "\nNo date was shifted.\n" } else { text }
}

fn explanation_entries(agenda: Agenda) -> List<Text> {
  // Every shifted date is explained, even if it has left the year.
  claim every page in agenda.days {
    every due in page.due {
      if not due.shifts.is_empty() { result.has(explanation(due)) }
    }
  }

  claim every due in agenda.elsewhere {
    if not due.shifts.is_empty() { result.has(explanation(due)) }
  }

  var entries = List<Text>()
  for page in agenda.days {
    for due in page.due {
      if not due.shifts.is_empty() { entries.push(explanation(due)) }
    }
  }

  departed = agenda.elsewhere.filter(due => not due.shifts.is_empty())
  if not departed.is_empty() { entries.push("\nLanding in another year:\n") }
  for due in departed { entries.push(explanation(due)) }
  entries
}

fn explanation(due: Due) -> Text {
  warning = if due.is_out_of_order { " (out of order)" } else { "" }
  lines = shifts.explain(due.deadline.value, due.occurrence)
  "\n{due.when().show()}  {name(due)}: {shift_labels(due)}{warning}\n{indented(lines)}"
}

pub fn heading(title: Str, year: Year) -> Text { "{title}, {year} (Brasília time)\n" }

pub fn indented(lines: [Text]) -> Text { lines.map(line => "  {line}\n").join("") }

// Markets whose days are alike share a line.
fn market_lines(page: AgendaDay) -> List<Text> {
  var ids_by_state = Map<Text, List<Text>>()
  for market in page.markets {
    ids_by_state.get_or_insert(state(market), []).push(market.calendar_id)
  }

  ids_by_state.map((shared, ids) => "{ids.join(", ")}: {shared}")
}

pub fn state(market: MarketDay) -> Text {
  match market.status {
    :open(hours) => if hours == all_day { "open" } else { "open {hours.show()}" }
    :short(hours) => "short day {hours.show()} ({market.reason})"
    :holiday | :weekend => "closed ({market.reason})"
  }
}

fn due_row(due: Due) -> List<Text> {
  var notes = List<Text>()
  reference = due.occurrence.reference
  if reference != due.occurrence.day { notes.push("for {date_of(reference)}") }
  if not due.shifts.is_empty() { notes.push(shift_labels(due)) }
  [due.time.map(show_time) else "due", name(due), notes.join(", ")]
}

fn name(due: Due) -> Text { "{due.deadline.title} [{due.deadline.id}]" }

pub fn shift_labels(due: Due) -> Text { due.shifts.map(shift => shift.label).join(", ") }
