// One edition of the rules, for a year that it can meet, arranged so that it can be compared with
// another by id.
import ./agenda { Agenda, When, Year, when_due }
import ./calendars { Calendar, Hours }
import ./days { Day }
import ./deadlines { Deadline }
import ./rulebook { Participant, Rulebook }

// What matches a recurrence with itself in another edition.
pub data RecurrenceKey { id: Text, reference: Day }

pub type Edition {
  pub readonly agenda: Agenda,
  pub readonly calendars: Map<Text, Frozen<Calendar>>,
  pub readonly deadlines: Map<Text, Frozen<Deadline>>,
  pub readonly participants: Map<Text, Participant>,
}

pub fn Edition.new(book: Rulebook, year: Year) -> Edition {
  Edition {
    agenda: Agenda(book, year),
    calendars: Map.of(book.calendars, calendar => (calendar.id, calendar)),
    deadlines: Map.of(book.deadlines, deadline => (deadline.id, deadline)),
    participants: Map.of(book.participants, participant => (participant.id, participant)),
  }
}

pub fn Edition.usual_hours(self, calendar_id: Text) -> Hours? {
  (try @calendars.get(calendar_id)).hours
}

pub fn Edition.landing_in_year(self) -> Set<RecurrenceKey> {
  var keys = Set<RecurrenceKey>()
  for page in @agenda.days {
    for due in page.due {
      keys.add(RecurrenceKey { id: due.deadline.id, reference: due.occurrence.reference })
    }
  }

  keys
}

// This doesn't depend on the year, so a move across New Year reads the same on both sides.
pub fn Edition.when_due(self, key: RecurrenceKey) -> When? {
  when_due((try @deadlines.get(key.id)).value, key.reference)
}

// The same, except that a date that can't be published counts as none.
pub fn Edition.when_published(self, key: RecurrenceKey) -> When? {
  if (try @deadlines.get(key.id)).is_cut_off(key.reference) { return none }
  @when_due(key) catch agenda.Impossible(_) { none }
}
