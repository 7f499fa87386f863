// What a notice has to say, for the claims about it. None of this runs.
part of changes

spec fn applied(notice: [DuePair], key: RecurrenceKey, before: When?) -> When? {
  if notice.find_where(pair => pair.key == key) is some(at) { notice[at].now } else { before }
}

spec fn in_year(due: When?, year: Year) -> When? {
  if lands_in(due, year) { due } else { none }
}

spec fn held_date(edition: Edition, share: Share, key: RecurrenceKey) -> When? {
  if share.deadline_ids.has(key.id) { date_by(edition.deadlines, key) } else { none }
}

spec fn held_hours(edition: Edition, share: Share, id: Text) -> Hours? {
  if share.calendar_ids.has(id) { hours_in(edition, id) } else { none }
}

spec fn hours_in(edition: Edition, id: Text) -> Hours? { (try edition.calendars.get(id)).hours }

pub spec fn compares(comparison: Comparison, earlier: Edition, newer: Edition) -> Bool {
  comparison.year == newer.agenda.year
    and are_calendar_pairs(comparison.calendars, earlier, newer)
    and are_changed_days(comparison.changed_days, earlier, newer)
    and are_due_pairs(comparison.due, earlier, newer)
}

spec fn are_calendar_pairs(pairs: [CalendarPair], earlier: Edition, newer: Edition) -> Bool {
  pairs.all_distinct(pair => pair.id)
    and (every pair in pairs {
      pair.was == hours_in(earlier, pair.id) and pair.now == hours_in(newer, pair.id)
    })
    and every id: Text {
      if earlier.calendars.has(id) or newer.calendars.has(id) {
        any pair in pairs { pair.id == id }
      }
    }
}

spec fn are_due_pairs(pairs: [DuePair], earlier: Edition, newer: Edition) -> Bool {
  pairs.all_distinct(pair => pair.key)
    and (every pair in pairs { is_due_pair(pair, earlier, newer) })
    and every key: RecurrenceKey {
      if lands_in_either(key, earlier, newer) {
        any pair in pairs { pair.key == key }
      }
    }
}

spec fn lands_in_either(key: RecurrenceKey, earlier: Edition, newer: Edition) -> Bool {
  year = newer.agenda.year
  lands_in(date_by(earlier.deadlines, key), year) or lands_in(date_by(newer.deadlines, key), year)
}

spec fn is_due_pair(pair: DuePair, earlier: Edition, newer: Edition) -> Bool {
  pair.was == date_by(earlier.deadlines, pair.key)
    and pair.now == date_by(newer.deadlines, pair.key)
    and has_latest_title(pair, earlier, newer)
}

spec fn is_change_for(audience: Audience, pair: DuePair, earlier: Edition, newer: Edition) -> Bool {
  pair.was == held_date(earlier, audience.was, pair.key)
    and pair.now == held_date(newer, audience.now, pair.key)
    and in_year(pair.was, newer.agenda.year) != in_year(pair.now, newer.agenda.year)
    and has_latest_title(pair, earlier, newer)
}

spec fn has_latest_title(pair: DuePair, earlier: Edition, newer: Edition) -> Bool {
  if newer.deadlines.get(pair.key.id) is some(deadline) { return pair.title == deadline.title }
  earlier.deadlines.get(pair.key.id) is some(deadline) and pair.title == deadline.title
}

// A recurrence that was in the year now has a date that can't be published.
spec fn strands_a_recurrence(earlier: Edition, newer: Edition) -> Bool {
  any key: RecurrenceKey {
    lands_in(date_by(earlier.deadlines, key), earlier.agenda.year)
      and is_refused_by(newer.deadlines, key)
  }
}

spec fn are_changed_days(pairs: [DayPair], earlier: Edition, newer: Edition) -> Bool {
  pairs.all_distinct(pair => (pair.day, pair.id))
    and (every pair in pairs { is_day_pair(pair, earlier, newer) })
    and every id: Text { has_changed_days(pairs, id, earlier, newer) }
}

spec fn is_day_pair(pair: DayPair, earlier: Edition, newer: Edition) -> Bool {
  earlier.calendars.get(pair.id) is some(was)
    and newer.calendars.get(pair.id) is some(now)
    and year_span(newer.agenda.year).has(pair.day)
    and is_market_day(pair.was, was.value, pair.day)
    and is_market_day(pair.now, now.value, pair.day)
    and differ_on(was.value, now.value, pair.day)
}

spec fn has_changed_days(pairs: [DayPair], id: Text, earlier: Edition, newer: Edition) -> Bool {
  was = earlier.calendars.get(id) else return true
  now = newer.calendars.get(id) else return true
  every day: Day {
    if year_span(newer.agenda.year).has(day) and differ_on(was.value, now.value, day) {
      any pair in pairs { pair.id == id and pair.day == day }
    }
  }
}

spec fn differ_on(was: Calendar, now: Calendar, day: Day) -> Bool {
  if not (was.is_open(day) and now.is_open(day)) { return was.is_open(day) != now.is_open(day) }
  was_short = any short in was.short_days.items { short.occasion.is_kept_on(day) }
  is_short = any short in now.short_days.items { short.occasion.is_kept_on(day) }
  was_short != is_short or is_short and was.hours_on(day) != now.hours_on(day)
}

spec fn is_whole(share: Share, edition: Edition) -> Bool {
  every id: Text {
    share.calendar_ids.has(id) == edition.calendars.has(id)
      and share.deadline_ids.has(id) == edition.deadlines.has(id)
  }
}

spec fn are_audiences(all: Map<Text, Audience>, earlier: Edition, newer: Edition) -> Bool {
  (every id: Text {
    all.has(id) == (earlier.participants.has(id) or newer.participants.has(id))
  })
    and every id, audience in all {
      is_own(audience.was, earlier, id) and is_own(audience.now, newer, id)
    }
}

spec fn is_own(share: Share, edition: Edition, participant_id: Text) -> Bool {
  own = edition.participants.get(participant_id)
    else return share.calendar_ids.is_empty() and share.deadline_ids.is_empty()
  identical(share.calendar_ids, own.calendar_ids)
    and identical(share.deadline_ids, own.deadline_ids)
}

// A missing time counts as later than any other that day.
spec fn is_sooner(one: When, other: When) -> Bool {
  if one.day != other.day { return one.day < other.day }
  one.time is some(time) and not (other.time is some(others) and others <= time)
}
