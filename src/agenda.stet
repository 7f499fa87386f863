// A year, worked out day by day. All of an edition's files are written from this one value, so no
// two of them can disagree.
import ./calendars { Calendar, Hours, Minute, is_trading }
import ./days { Day, Span, year_span }
import ./deadlines { Deadline, Occurrence, drops_none, is_departure, is_occurrence, is_stranded }
import ./recurrences {
  cant_be_scheduled, check_schedulable, has_no_time, is_out_of_order, order_fault, published_date,
}
import ./refusals
import ./rulebook { Participant, Rulebook }
import ./shifts { Shift, are_its_shifts }
import ./when { When }

part agenda_terms, proofs/lemmas/agenda

// The Gregorian calendar's first whole year is 1583, and a year needs the dates just after it.
pub type Year = Int where 1583 <= it <= 9998

pub type Status = open(Hours) | short(Hours) | holiday | weekend

pub data MarketDay { calendar_id: Text, status: Status, reason: Text = "" }

pub data Due {
  deadline: Frozen<Deadline>,
  occurrence: Occurrence,
  time: Minute?,
  shifts: List<Shift>,
  is_out_of_order: Bool = false,  // Only one that lands in another year can be.
}

fn Due.new(deadline: Frozen<Deadline>, occurrence: Occurrence) -> Due {
  claim identical(result.deadline, deadline)
    and result.occurrence == occurrence
    and is_timed_and_marked(result)
    and not result.is_out_of_order

  time = deadline.time_on(occurrence.day)
  Due { deadline, occurrence, time, shifts: shifts.shifts_of(deadline.value, occurrence) }
}

pub fn Due.when(self) -> When { When { day: @occurrence.day, time: @time } }

// What's due is in order of time, and ends with whatever has no time.
pub data AgendaDay { day: Day, markets: List<MarketDay>, due: List<Due> = [] }

// What's `elsewhere` has its reference day in this year, but lands in another. It's here only to be
// explained, and the year where it lands decides whether it can be met.
pub data Agenda { year: Year, days: List<AgendaDay>, elsewhere: List<Due> }

pub fn Agenda.new(book: Rulebook, year: Year) -> Agenda {
  // It's refused only if it can't be met, and no deadline is dropped in order to meet it.
  claim if fails { is_impossible(book, year_span(year)) }
  claim if succeeds {
    every deadline in book.deadlines { drops_none(deadline.value, year_span(year)) }
  }

  // It has a page for each day, which says what each market does on it.
  claim if succeeds {
    result.year == year and has_each_day(result.days, year_span(year))
  }

  claim if succeeds {
    every page in result.days { has_each_market(page, book.calendars) }
  }

  // A page has just the deadlines that land on its day. None is invented, lost or listed twice.
  claim if succeeds {
    every page in result.days { has_only_due(page, book.deadlines) }
  }

  claim if succeeds {
    every page in result.days {
      every deadline in book.deadlines { has_all_due(page, deadline) }
    }
  }

  claim if succeeds and book.deadlines.all_distinct(deadline => deadline.id) {
    every page in result.days { has_no_repeats(page) }
  }

  claim if succeeds {
    every page in result.days { is_in_order_of_time(page.due) }
  }

  // No deadline is out of order with the one that it depends on.
  claim if succeeds {
    every page in result.days {
      every due in page.due { not is_out_of_order(due.deadline.value, due.occurrence) }
    }
  }

  claim if succeeds {
    are_departures(result.elsewhere, book.deadlines, year_span(year))
  }

  // It agrees with `recurrences.when_due`, which is asked about one recurrence at a time.
  claim if succeeds {
    every id: Text {
      every reference: Day {
        is_listed(result.days, id, reference)
          == is_published_in(book.deadlines, id, reference, year)
      }
    }
  }

  span = year_span(year)
  var pages = market_pages(book.calendars, span)
  for at, deadline in book.deadlines {
    invariant every page in pages { has_only_due(page, book.deadlines[..at]) }
    invariant every done in book.deadlines[..at] { drops_none(done.value, span) }
    invariant every page in pages {
      every done in book.deadlines[..at] { has_all_due(page, done) }
    }

    enter(edit pages, deadline, span)
  }

  for edit page in pages { page.due.sort_by(due => due.when().place()) }
  prove every id: Text {
    every reference: Day {
      is_listed(pages, id, reference) == is_published_in(book.deadlines, id, reference, year)
    }
  } by {
    lists_the_published(pages, book.deadlines, id, reference, year)
  }

  Agenda { year, days: pages, elsewhere: landing_elsewhere(book.deadlines, span) }
}

fn landing_elsewhere(all: [Frozen<Deadline>], span: Span) -> List<Due> {
  proved require every deadline in all { drops_none(deadline.value, span) }
  claim are_departures(result, all, span)

  var listed = List<Due>()
  for at, deadline in all {
    invariant are_departures(listed, all[..at], span)

    listed.append(deadline.departures(span).map(occurrence => departure(deadline, occurrence)))
  }

  listed.sorted_by(due => due.when().place())
}

fn departure(deadline: Frozen<Deadline>, occurrence: Occurrence) -> Due {
  proved require is_occurrence(deadline.value, occurrence.reference, occurrence.day)

  fault = order_fault(deadline.value, occurrence)
  Due { ..Due(deadline, occurrence), is_out_of_order: fault is not none }
}

fn market_pages(all: [Frozen<Calendar>], span: Span) -> List<AgendaDay> {
  proved require span.first <= span.last
  claim if fails {
    any calendar in all { runs_out_of_hours(calendar.value, span) }
  }

  claim if succeeds { has_each_day(result, span) }
  claim if succeeds {
    every page in result { has_each_market(page, all) and page.due.is_empty() }
  }

  var pages = List<AgendaDay>()
  for day in span.first..span.last + 1 {
    pages.push(AgendaDay { day, markets: all.map(calendar => market_day(calendar.value, day)) })
  }

  pages
}

// Adds each of a deadline's dates to its day's page.
fn enter(edit pages: List<AgendaDay>, deadline: Frozen<Deadline>, span: Span) {
  proved require has_each_day(pages, span) and span.first <= span.last
  claim if fails { cant_be_met(deadline.value, span) }
  claim if succeeds {
    drops_none(deadline.value, span) and pages.size == (old pages).size
  }

  claim if succeeds {
    every at, page in pages {
      adds_only(page, (old pages)[at], deadline) and has_all_due(page, deadline)
    }
  }

  occurrences = deadline.occurrences(span) catch why { fail refusals.stranded(deadline.value, why) }

  for at, occurrence in occurrences {
    invariant every i, page in pages { adds_only(page, (old pages)[i], deadline) }
    invariant every i, page in pages {
      every k in (old pages)[i].due.size..page.due.size {
        occurrences[..at].has(page.due[k].occurrence)
      }
    }

    invariant every done in occurrences[..at] {
      lists(pages[done.day - span.first], deadline, done.reference)
    }

    pages[occurrence.day - span.first].due.push(schedule(deadline, occurrence))
  }
}

// A participant's own deadlines, and the days on which its markets depart from their usual week.
pub fn Agenda.for_participant(self, participant: Participant) -> Agenda {
  claim result.year == @year and result.days.size == @days.size
  claim every at, page in result.days { is_own_part(page, @days[at], participant) }
  claim are_own_deadlines(result.elsewhere, @elsewhere, participant)

  pages = @days.map(page => AgendaDay {
    day: page.day,
    markets: page.markets.filter(market => {
      market.status is :short(_) | :holiday and participant.calendar_ids.has(market.calendar_id)
    }),
    due: page.due.filter(due => participant.deadline_ids.has(due.deadline.id)),
  })

  elsewhere = @elsewhere.filter(due => participant.deadline_ids.has(due.deadline.id))
  Agenda { year: @year, days: pages, elsewhere }
}

pub fn market_day(calendar: Calendar, day: Day) -> MarketDay {
  claim fails == has_no_hours(calendar, day)
  claim if succeeds { is_market_day(result, calendar, day) }

  calendar_id = calendar.id
  if not calendar.is_open(day) {
    status: Status = if calendar.is_weekend(day) { :weekend } else { :holiday }
    return MarketDay { calendar_id, status, reason: calendar.closures(day).join(", ") }
  }

  short_days = calendar.short_day_names(day)
  reason = short_days.join(", ")
  hours = calendar.hours_on(day) else fail refusals.no_hours_left(calendar_id, day, reason)
  MarketDay {
    calendar_id,
    status: if short_days.is_empty() { :open(hours) } else { :short(hours) },
    reason,
  }
}

fn schedule(deadline: Frozen<Deadline>, occurrence: Occurrence) -> Due {
  proved require is_occurrence(deadline.value, occurrence.reference, occurrence.day)
  claim fails == cant_be_scheduled(deadline.value, occurrence)
  claim if succeeds {
    identical(result.deadline, deadline)
      and result.occurrence == occurrence
      and is_timed_and_marked(result)
      and not result.is_out_of_order
  }

  check_schedulable(deadline.value, occurrence)
  Due(deadline, occurrence)
}
