// Why an agenda lists just the recurrences that can be published in its year.
part of agenda

proof fn listed_is_published(due: Due, day: Day, year: Year) {
  require is_due_on(due, day) and year_span(year).has(day)
  require drops_none(due.deadline.value, year_span(year))
  claim lands_in(published_date(due.deadline.value, due.occurrence.reference), year)

  prove not has_no_time(due.deadline.value, day)
}

proof fn lists_the_published(
  pages: [AgendaDay],
  all: [Frozen<Deadline>],
  id: Text,
  reference: Day,
  year: Year,
) {
  require has_each_day(pages, year_span(year))
  require every deadline in all { drops_none(deadline.value, year_span(year)) }
  require every page in pages { has_only_due(page, all) }
  require every page in pages {
    every deadline in all { has_all_due(page, deadline) }
  }

  claim is_listed(pages, id, reference) == is_published_in(all, id, reference, year)

  span = year_span(year)
  prove every page in pages {
    every due in page.due {
      lands_in(published_date(due.deadline.value, due.occurrence.reference), year)
    }
  } by {
    listed_is_published(due, page.day, year)
  }

  prove every deadline in all {
    if published_date(deadline.value, reference) is some(date) and span.has(date.day) {
      lists(pages[date.day - span.first], deadline, reference)
    }
  }
}
