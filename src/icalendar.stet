// The year as an iCalendar file (RFC 5545), for calendar programs to import.
import time
import tzdata
import zone
import ./agenda { Agenda, Due, MarketDay }
import ./calendars { Minute }
import ./days { Day, date_of }
import ./reports
import ./shifts

data Event { id: Text, day: Day, time: Minute? = none, summary: Text, description: Text = "" }

// It's none if there are no events, since RFC 5545 forbids an empty calendar.
pub fn write(agenda: Agenda, title: Str, published_at: Moment) -> Text? {
  events = agenda.days.flat_map(page => {
    page.markets.map(market => market_event(page.day, market)) + page.due.map(due_event)
  })

  if events.is_empty() { return none }
  brasilia = tzdata.load("America/Sao_Paulo") else panic("the zone is built in")
  var lines: List<Text> = [
    "BEGIN:VCALENDAR",
    "VERSION:2.0",
    "PRODID:-//settlecal//Settlement Year Calendars//EN",
    "X-WR-CALNAME:{escape(title)} {agenda.year}",
  ]
  for event in events { lines.append(event.lines(brasilia, published_at)) }
  lines.push("END:VCALENDAR")
  lines.map(line => fold(line)).join("")
}

fn market_event(day: Day, market: MarketDay) -> Event {
  Event {
    id: "calendar.{market.calendar_id}.{date_of(day)}",
    day,
    summary: "{market.calendar_id}: {reports.state(market)}",
  }
}

// The id has the reference day and not the date, so that when a new holiday moves a deadline, the
// next edition updates its event instead of adding a second.
fn due_event(due: Due) -> Event {
  Event {
    id: "deadline.{due.deadline.id}.{date_of(due.occurrence.reference)}",
    day: due.occurrence.day,
    time: due.time,
    summary: due.deadline.title,
    description: shifts.explain(due.deadline.value, due.occurrence).join("\n"),
  }
}

fn Event.lines(self, brasilia: zone.Zone, published_at: Moment) -> List<Text> {
  var lines: List<Text> = [
    "BEGIN:VEVENT",
    "UID:{@id}@settlecal",
    "DTSTAMP:{utc(published_at)}",
    start_line(@day, @time, brasilia),
    "SUMMARY:{escape(@summary)}",
  ]
  if not @description.is_empty() { lines.push("DESCRIPTION:{escape(@description)}") }
  lines + ["TRANSP:TRANSPARENT", "END:VEVENT"]
}

fn start_line(day: Day, time_of_day: Minute?, brasilia: zone.Zone) -> Text {
  date = date_of(day)
  minute = time_of_day else return "DTSTART;VALUE=DATE:{zone.format("%Y%m%d", date.start_of_day())}"
  wall = zone.LocalTime { date, time: time.TimeOfDay.from_ms_since_midnight(minute * 60_000) }

  // Where a clock change makes the time unclear, the earlier reading can't make anyone late.
  match brasilia.to_moment(wall) {
    :unique(moment) | :ambiguous(moment, _) | :skipped(moment, _) => "DTSTART:{utc(moment)}"
  }
}

fn utc(moment: Moment) -> Text { zone.format("%Y%m%dT%H%M%SZ", moment) }

fn escape(text: Str) -> Text {
  text.replace(`\`, `\\`).replace(";", `\;`).replace(",", `\,`).replace("\n", `\n`)
}

const max_line_bytes = 75

// Ends the line, and continues it after a space wherever it's too long.
fn fold(line: Str) -> Text {
  var folded = "", rest = line, room = max_line_bytes
  while rest.size > room {
    piece = rest.first_bytes(room)
    folded += "{piece}\r\n "
    rest = rest[piece.size..]
    room = max_line_bytes - 1
  }

  "{folded}{rest}\r\n"
}
