// A notice brings its reader up to date, and lists nothing else. `Comparison.new` proves that its
// result meets `compares`, which is all that these ask of it.
part of changes

// Someone who applies their notice to their earlier year gets exactly the new edition's deadlines.
// Nothing unchanged is listed, and nothing is listed twice.
pub proof fn notice_updates_deadlines(
  comparison: Comparison,
  earlier: Edition,
  newer: Edition,
  audience: Audience,
) {
  require compares(comparison, earlier, newer)
  claim every key: RecurrenceKey {
    in_year(
      applied(comparison.notice(audience).due, key, held_date(earlier, audience.was, key)),
      comparison.year,
    ) == in_year(held_date(newer, audience.now, key), comparison.year)
  }

  claim every pair in comparison.notice(audience).due {
    is_change_for(audience, pair, earlier, newer)
  }

  claim comparison.notice(audience).due.all_distinct(pair => pair.key)

  lists_just_the_changes(comparison, earlier, newer, audience)
  told = comparison.due.filter_map(pair => pair.as_told_to(audience, year_span(comparison.year)))
  told_once(comparison.due, audience, year_span(comparison.year))
  permutation_distinct(told, comparison.notice(audience).due, pair => pair.key)
}

// The same holds for which calendars they have, and those calendars' usual hours.
pub proof fn notice_updates_calendars(
  comparison: Comparison,
  earlier: Edition,
  newer: Edition,
  audience: Audience,
) {
  require compares(comparison, earlier, newer)
  claim every pair: CalendarPair {
    comparison.notice(audience).calendars.has(pair)
      == (pair.was == held_hours(earlier, audience.was, pair.id)
        and pair.now == held_hours(newer, audience.now, pair.id)
        and pair.was != pair.now)
  }

  claim comparison.notice(audience).calendars.all_distinct(pair => pair.id)
}

// It holds for the days of the calendars that they keep, too.
pub proof fn notice_updates_days(
  comparison: Comparison,
  earlier: Edition,
  newer: Edition,
  audience: Audience,
) {
  require compares(comparison, earlier, newer)
  claim every pair in comparison.notice(audience).days {
    audience.was.calendar_ids.has(pair.id)
      and audience.now.calendar_ids.has(pair.id)
      and is_day_pair(pair, earlier, newer)
  }

  claim every id: Text {
    if audience.was.calendar_ids.has(id) and audience.now.calendar_ids.has(id) {
      has_changed_days(comparison.notice(audience).days, id, earlier, newer)
    }
  }

  claim comparison.notice(audience).days.all_distinct(pair => (pair.day, pair.id))
}

// A move across New Year reads the same in both years' notices.
pub proof fn both_years_agree(
  one: Comparison,
  earlier: Edition,
  newer: Edition,
  other: Comparison,
  other_earlier: Edition,
  other_newer: Edition,
  audience: Audience,
) {
  require compares(one, earlier, newer) and compares(other, other_earlier, other_newer)
  require identical(earlier.deadlines, other_earlier.deadlines)
  require identical(newer.deadlines, other_newer.deadlines)
  claim every pair in one.notice(audience).due {
    if lands_in(pair.was, other.year) or lands_in(pair.now, other.year) {
      other.notice(audience).due.has(pair)
    }
  }

  lists_just_the_changes(one, earlier, newer, audience)
  lists_just_the_changes(other, other_earlier, other_newer, audience)
}
