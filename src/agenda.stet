// A year, worked out day by day. Everything that's published is written from this one value, so no
// two outputs can disagree.
import ./calendars { Calendar, Hours, Minute }
import ./days { Day, show }
import ./deadlines { Deadline, Occurrence }
import ./rulebook { Participant, Rulebook }
import ./shifts { Shift }

part agenda_terms

// The Gregorian calendar's first whole year is 1583, and a year needs the dates just after it.
pub type Year = Int where 1583 <= it <= 9998

pub type Status = open(Hours) | short(Hours) | holiday | weekend

pub data MarketDay { calendar_id: Text, status: Status, reason: Text = "" }

pub data Due {
  deadline: Frozen<Deadline>,
  occurrence: Occurrence,
  time: Minute?,
  shifts: List<Shift>,
}

// What's due is in order of time, and ends with whatever has no time.
pub data AgendaDay { day: Day, markets: List<MarketDay>, due: List<Due> = [] }

pub data Agenda { year: Year, days: List<AgendaDay> }

// The rules are well formed, but can't be met in this year.
pub data Impossible { message: Text }

pub fn Agenda.new(book: Rulebook, year: Year) -> Agenda {
  span = days.year_span(year)
  var pages = List<AgendaDay>()
  for day in span.first..=span.last {
    pages.push(AgendaDay {
      day,
      markets: book.calendars.map(calendar => market_day(calendar.value, day)),
    })
  }

  for deadline in book.deadlines {
    occurrences = deadline.occurrences(span) catch missing {
      fail no_date(deadline.value, missing.reference)
    }

    for occurrence in occurrences {
      pages[occurrence.day - span.first].due.push(schedule(deadline, occurrence))
    }
  }

  for edit page in pages { page.due.sort_by(due => due.time else (24 * 60)) }
  Agenda { year, days: pages }
}

// A participant's own deadlines, and the days on which its markets depart from their usual week.
pub fn Agenda.for_participant(self, participant: Participant) -> Agenda {
  claim result.year == @year and result.days.size == @days.size
  claim every at, page in result.days { is_own_part(page, @days[at], participant) }

  pages = @days.map(page => AgendaDay {
    day: page.day,
    markets: page.markets.filter(market => {
      market.status is :short(_) | :holiday and participant.calendar_ids.has(market.calendar_id)
    }),
    due: page.due.filter(due => participant.deadline_ids.has(due.deadline.id)),
  })

  Agenda { year: @year, days: pages }
}

fn market_day(calendar: Calendar, day: Day) -> MarketDay {
  calendar_id = calendar.id
  if not calendar.is_open(day) {
    status: Status = if calendar.is_weekend(day) { :weekend } else { :holiday }
    return MarketDay { calendar_id, status, reason: calendar.closures(day).join(", ") }
  }

  reason = calendar.short_day_names(day).join(", ")
  hours = calendar.hours_on(day) else fail Impossible {
    message: "calendar {calendar_id} has no hours left on {show(day)} ({reason})",
  }

  MarketDay {
    calendar_id,
    status: if reason.is_empty() { :open(hours) } else { :short(hours) },
    reason,
  }
}

fn schedule(deadline: Frozen<Deadline>, occurrence: Occurrence) -> Due {
  time = time_on(deadline.value, occurrence.day)
  Due { deadline, occurrence, time, shifts: shifts.shifts_of(deadline.value, occurrence) }
}

fn time_on(deadline: Deadline, day: Day) -> Minute? {
  stated = try deadline.time
  markets = deadline.markets()
  stated.on(markets, day) else fail Impossible {
    message: "deadline {deadline.id} falls on {show(day)}, when {markets.show()} share no hours",
  }
}

// Blames the step that had nowhere to land, which may belong to a deadline that this one follows.
fn no_date(deadline: Deadline, reference: Day) -> Impossible {
  var day = reference
  for step in deadline.steps {
    day = step.apply(day) else return Impossible {
      message: "deadline {step.deadline_id} has no date for {days.date_of(reference)}: {step.why_stuck(day)}",
    }
  }

  panic("a deadline with no date has a step that can't be taken")
}
