// The year as CSV, with a row for each market's day and for each deadline.
import csv
import ./agenda { Agenda, Due, MarketDay }
import ./calendars { all_day, show_time }
import ./days { Day, date_of }
import ./reports

data Row {
  date: Text,
  kind: Text,
  id: Text,
  description: Text,
  opens: Text = "",
  closes: Text = "",
  due: Text = "",
  calendars: Text = "",
  reference: Text = "",
  shifted: Text = "",
}

Row is csv.Csv

pub fn write(agenda: Agenda) -> Text {
  // :general defuses formulas, but leaves dates and times for the spreadsheet to recognize.
  formats = csv.column_names<Row>().map(_ => csv.ColumnFormat.general)
  var writer = csv.Writer.for_people(',', formats)
  writer.write_header<Row>()
  for page in agenda.days {
    for row in page.markets.map(market => market_row(page.day, market)) + page.due.map(due_row) {
      writer.write_record(row) catch _ { panic("any text fits in a cell") }
    }
  }

  // Without the byte-order mark, Excel garbles accents.
  "\u{feff}{writer.take_text()}"
}

fn market_row(day: Day, market: MarketDay) -> Row {
  var row = Row {
    date: "{date_of(day)}",
    kind: kind(market.status),
    id: market.calendar_id,
    description: market.reason,
  }

  if market.status is :open(hours) | :short(hours) and hours != all_day {
    row.opens = show_time(hours.opens)
    row.closes = show_time(hours.closes)
  }

  row
}

fn kind(status: agenda.Status) -> Str {
  match status {
    :open(_) => "open"
    :short(_) => "short"
    :holiday | :weekend => "closed"
  }
}

fn due_row(due: Due) -> Row {
  Row {
    date: "{date_of(due.occurrence.day)}",
    kind: "deadline",
    id: due.deadline.id,
    description: due.deadline.title,
    due: due.time.map(show_time) else "",
    calendars: due.deadline.markets().show(),
    reference: "{date_of(due.occurrence.reference)}",
    shifted: reports.shift_labels(due),
  }
}
