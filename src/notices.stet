// A notice of changes as plain text.
import ./calendars { Hours, all_day }
import ./changes { CalendarPair, Change, DayPair, DuePair, Notice }
import ./days { date_of, show }
import ./reports { heading, indented, state }

pub fn write(notice: Notice) -> Text {
  title: Text = if notice.addressee is some(name) { "Changes for {name}" } else { "Changes" }
  top = heading(title, notice.year)
  if notice.is_empty() { return "{top}\nNothing changed.\n" }
  var text =
    top + section("Markets", notice.calendars.map(calendar_line) + notice.days.map(day_line))
  for change in Change.all {
    text += section(
      title_of(change),
      notice.due.filter(pair => pair.change() == change).map(due_line),
    )
  }

  text
}

table title_of(change: Change) -> Str {
  :earlier   => "Due earlier"
  :later     => "Due later"
  :added     => "New"
  :withdrawn => "Withdrawn"
}

fn section(title: Str, lines: [Text]) -> Text {
  if lines.is_empty() { "" } else { "\n{title}:\n{indented(lines)}" }
}

fn calendar_line(pair: CalendarPair) -> Text {
  was = pair.was else return "{pair.id}: calendar added"
  now = pair.now else return "{pair.id}: calendar removed"
  "{pair.id}: usual hours {show_usual(was)} -> {show_usual(now)}"
}

fn show_usual(hours: Hours) -> Text {
  if hours == all_day { "all day" } else { hours.show() }
}

fn day_line(pair: DayPair) -> Text {
  "{show(pair.day)}  {pair.id}: {state(pair.was)} -> {state(pair.now)}"
}

fn due_line(pair: DuePair) -> Text {
  dates = [pair.was, pair.now].filter_map(due => due?.show()).join(" -> ")
  "{pair.title} [{pair.key.id}] for {date_of(pair.key.reference)}: {dates}"
}
