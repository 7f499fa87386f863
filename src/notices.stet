// A notice of changes as plain text.
import ./calendars { Hours, all_day }
import ./changes { CalendarPair, DayPair, Notice }
import ./days { show }
import ./reports { heading, indented, state }

pub fn write(notice: Notice) -> Text {
  top = heading("Changes", notice.year)
  if notice.is_empty() { return "{top}\nNothing changed.\n" }
  top + section("Markets", notice.calendars.map(calendar_line) + notice.days.map(day_line))
}

fn section(title: Str, lines: [Text]) -> Text {
  if lines.is_empty() { "" } else { "\n{title}:\n{indented(lines)}" }
}

fn calendar_line(pair: CalendarPair) -> Text {
  was = pair.was else return "{pair.id}: calendar added"
  now = pair.now else return "{pair.id}: calendar removed"
  "{pair.id}: usual hours {show_usual(was)} -> {show_usual(now)}"
}

fn show_usual(hours: Hours) -> Text {
  if hours == all_day { "all day" } else { hours.show() }
}

fn day_line(pair: DayPair) -> Text {
  "{show(pair.day)}  {pair.id}: {state(pair.was)} -> {state(pair.now)}"
}
