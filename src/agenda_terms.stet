// What an agenda has to hold, for the claims about it. None of this runs.
part of agenda

spec fn has_each_day(pages: [AgendaDay], span: Span) -> Bool {
  pages.size == span.last - span.first + 1
    and every at, page in pages { page.day == span.first + at }
}

spec fn has_each_market(page: AgendaDay, all: [Frozen<Calendar>]) -> Bool {
  page.markets.size == all.size
    and every at, market in page.markets { is_market_day(market, all[at].value, page.day) }
}

pub spec fn is_market_day(market: MarketDay, calendar: Calendar, day: Day) -> Bool {
  is_short = any short in calendar.short_days.items { short.occasion.is_kept_on(day) }
  market.calendar_id == calendar.id and match market.status {
    :weekend => calendar.is_weekend(day)
    :holiday => not calendar.is_open(day) and not calendar.is_weekend(day)
    :open(hours) => calendar.is_open(day) and not is_short and hours == calendar.hours
    :short(hours) => calendar.is_open(day) and is_short and calendar.hours_on(day) == hours
  }
}

spec fn has_only_due(page: AgendaDay, all: [Frozen<Deadline>]) -> Bool {
  every due in page.due { is_one_of(due.deadline, all) and is_due_on(due, page.day) }
}

spec fn is_one_of(deadline: Frozen<Deadline>, all: [Frozen<Deadline>]) -> Bool {
  any other in all { identical(other, deadline) }
}

spec fn is_due_on(due: Due, day: Day) -> Bool {
  due.occurrence.day == day
    and is_occurrence(due.deadline.value, due.occurrence.reference, day)
    and is_timed_and_marked(due)
    and (due.time is none) == (due.deadline.time is none)
    and not is_out_of_order(due.deadline.value, due.occurrence)
    and not due.is_out_of_order
}

spec fn is_timed_and_marked(due: Due) -> Bool {
  deadline = due.deadline.value
  are_its_shifts(due.shifts, deadline, due.occurrence) and match deadline.time {
    none => due.time is none
    some(stated) => due.time == stated.on(deadline.markets(), due.occurrence.day)
  }
}

spec fn has_all_due(page: AgendaDay, deadline: Frozen<Deadline>) -> Bool {
  every reference: Day {
    if is_occurrence(deadline.value, reference, page.day) { lists(page, deadline, reference) }
  }
}

spec fn lists(page: AgendaDay, deadline: Frozen<Deadline>, reference: Day) -> Bool {
  any due in page.due {
    identical(due.deadline, deadline) and due.occurrence.reference == reference
  }
}

// They're just the recurrences that start in the span and land outside it.
spec fn are_departures(listed: [Due], all: [Frozen<Deadline>], span: Span) -> Bool {
  (every due in listed {
    is_one_of(due.deadline, all)
      and is_departure(due.deadline.value, span, due.occurrence)
      and is_timed_and_marked(due)
      and due.is_out_of_order == is_out_of_order(due.deadline.value, due.occurrence)
  })
    and every deadline in all {
      every found: Occurrence {
        if is_departure(deadline.value, span, found) {
          any due in listed {
            identical(due.deadline, deadline) and due.occurrence == found
          }
        }
      }
    }
}

spec fn has_no_repeats(page: AgendaDay) -> Bool {
  page.due.all_distinct(due => (due.deadline.id, due.occurrence.reference))
}

spec fn is_in_order_of_time(listed: [Due]) -> Bool {
  every at in 1..listed.size {
    if listed[at].time is some(later) { listed[at - 1].time is some(earlier) and earlier <= later }
  }
}

// All that has changed is that it ends with some of this deadline's dates, in order.
spec fn adds_only(page: AgendaDay, before: AgendaDay, deadline: Frozen<Deadline>) -> Bool {
  kept = before.due.size
  page.day == before.day
    and page.markets == before.markets
    and kept <= page.due.size
    and every at in 0..kept { identical(page.due[at], before.due[at]) }
    and every at in kept..page.due.size {
      identical(page.due[at].deadline, deadline)
        and is_due_on(page.due[at], page.day)
        and every earlier in kept..at {
          page.due[earlier].occurrence.reference < page.due[at].occurrence.reference
        }
    }
}

spec fn is_impossible(book: Rulebook, span: Span) -> Bool {
  (any calendar in book.calendars { runs_out_of_hours(calendar.value, span) })
    or any deadline in book.deadlines { cant_be_met(deadline.value, span) }
}

spec fn runs_out_of_hours(calendar: Calendar, span: Span) -> Bool {
  any day: Day { span.has(day) and has_no_hours(calendar, day) }
}

spec fn has_no_hours(calendar: Calendar, day: Day) -> Bool {
  calendar.is_open(day) and every time: Minute { not is_trading(calendar, day, time) }
}

spec fn cant_be_met(deadline: Deadline, span: Span) -> Bool {
  any reference: Day {
    is_stranded(deadline, span, reference) or any day: Day {
      is_occurrence(deadline, reference, day)
        and span.has(day)
        and cant_be_scheduled(deadline, Occurrence { reference, day })
    }
  }
}

pub spec fn lands_in(due: When?, year: Year) -> Bool {
  due is some(date) and year_span(year).has(date.day)
}

pub spec fn is_listed(pages: [AgendaDay], id: Text, reference: Day) -> Bool {
  any page in pages {
    any due in page.due {
      due.deadline.id == id and due.occurrence.reference == reference
    }
  }
}

spec fn is_published_in(all: [Frozen<Deadline>], id: Text, reference: Day, year: Year) -> Bool {
  any deadline in all {
    deadline.id == id and lands_in(published_date(deadline.value, reference), year)
  }
}

// It has all that concerns the participant on that day, and nothing else.
spec fn is_own_part(own: AgendaDay, whole: AgendaDay, participant: Participant) -> Bool {
  own.day == whole.day
    and every market: MarketDay {
      own.markets.has(market)
        == (whole.markets.has(market)
          and participant.calendar_ids.has(market.calendar_id)
          and market.status is not :open(_)
          and market.status is not :weekend)
    }
    and are_own_deadlines(own.due, whole.due, participant)
}

spec fn are_own_deadlines(own: [Due], whole: [Due], participant: Participant) -> Bool {
  every due: Due {
    own.has(due) == (whole.has(due) and participant.deadline_ids.has(due.deadline.id))
  }
}
