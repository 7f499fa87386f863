// One edition of the rules, for a year that it can meet, arranged so that it can be compared with
// another by id.
import ./agenda { Agenda, Year, is_listed, lands_in }
import ./calendars { Calendar, Hours }
import ./days { Day, year_span }
import ./deadlines { Deadline }
import ./recurrences { cant_be_published, published_date, when_due, when_published }
import ./rulebook { Participant, Rulebook }
import ./when { When }

// What matches a recurrence with itself in another edition.
pub data RecurrenceKey { id: Text, reference: Day }

pub type Edition {
  pub readonly agenda: Agenda,
  pub readonly calendars: Map<Text, Frozen<Calendar>>,
  pub readonly deadlines: Map<Text, Frozen<Deadline>>,
  pub readonly participants: Map<Text, Participant>,
}
  claim every key: RecurrenceKey {
    is_listed(@agenda.days, key.id, key.reference)
      == lands_in(date_by(@deadlines, key), @agenda.year)
  }

pub spec fn date_by(all: Map<Text, Frozen<Deadline>>, key: RecurrenceKey) -> When? {
  published_date((try all.get(key.id)).value, key.reference)
}

pub spec fn is_refused_by(all: Map<Text, Frozen<Deadline>>, key: RecurrenceKey) -> Bool {
  all.get(key.id) is some(deadline) and cant_be_published(deadline.value, key.reference)
}

pub fn Edition.new(book: Rulebook, year: Year) -> Edition {
  by_id = Map.of(book.deadlines, deadline => (deadline.id, deadline))
  if by_id.size != book.deadlines.size { panic("a repeated id refuses the rules") }
  Edition {
    agenda: Agenda(book, year),
    calendars: Map.of(book.calendars, calendar => (calendar.id, calendar)),
    deadlines: by_id,
    participants: Map.of(book.participants, participant => (participant.id, participant)),
  }
}

pub fn Edition.usual_hours(self, calendar_id: Text) -> Hours? {
  (try @calendars.get(calendar_id)).hours
}

pub fn Edition.landing_in_year(self) -> Set<RecurrenceKey> {
  claim every key: RecurrenceKey {
    result.has(key) == lands_in(date_by(@deadlines, key), @agenda.year)
  }

  var keys = Set<RecurrenceKey>()
  for at, page in @agenda.days {
    for place, due in page.due {
      invariant every key: RecurrenceKey {
        keys.has(key)
          == (is_listed(@agenda.days[..at], key.id, key.reference)
            or any done in page.due[..place] {
              done.deadline.id == key.id and done.occurrence.reference == key.reference
            })
      }

      keys.add(RecurrenceKey { id: due.deadline.id, reference: due.occurrence.reference })
    }
  }

  keys
}

// This doesn't depend on the year, so a move across New Year reads the same on both sides.
pub fn Edition.when_due(self, key: RecurrenceKey) -> When? {
  claim fails == is_refused_by(@deadlines, key)
  claim if succeeds { result == date_by(@deadlines, key) }

  when_due((try @deadlines.get(key.id)).value, key.reference)
}

// The same, except that a date that can't be published counts as none.
pub fn Edition.when_published(self, key: RecurrenceKey) -> When? {
  claim result == date_by(@deadlines, key)

  when_published((try @deadlines.get(key.id)).value, key.reference)
}
