// One edition of the rules, for a year that it can meet, arranged so that it can be compared with
// another by id.
import ./agenda { Agenda, Year }
import ./calendars { Calendar, Hours }
import ./rulebook { Rulebook }

pub type Edition {
  pub readonly agenda: Agenda,
  pub readonly calendars: Map<Text, Frozen<Calendar>>,
}

pub fn Edition.new(book: Rulebook, year: Year) -> Edition {
  Edition {
    agenda: Agenda(book, year),
    calendars: Map.of(book.calendars, calendar => (calendar.id, calendar)),
  }
}

pub fn Edition.usual_hours(self, calendar_id: Text) -> Hours? {
  (try @calendars.get(calendar_id)).hours
}
