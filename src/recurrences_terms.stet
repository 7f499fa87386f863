// The terms that the claims about one recurrence are written in. None of this runs.
part of recurrences

pub spec fn published_date(deadline: Deadline, reference: Day) -> When? {
  if not deadline.reference_days.has(reference) or cant_be_published(deadline, reference) {
    return none
  }

  day = try destination(deadline.steps_for(reference), reference)
  When { day, time: deadline.time_on(day) }
}

pub spec fn cant_be_published(deadline: Deadline, reference: Day) -> Bool {
  if not deadline.reference_days.has(reference) { return false }
  day = destination(deadline.steps_for(reference), reference) else return true
  meets_long_closure(deadline, reference)
    or cant_be_scheduled(deadline, Occurrence { reference, day })
}

pub spec fn cant_be_scheduled(deadline: Deadline, occurrence: Occurrence) -> Bool {
  has_no_time(deadline, occurrence.day) or is_out_of_order(deadline, occurrence)
}

pub spec fn has_no_time(deadline: Deadline, day: Day) -> Bool {
  deadline.time is not none
    and every time: Minute { not are_trading(deadline.markets(), day, time) }
}

pub spec fn is_out_of_order(deadline: Deadline, occurrence: Occurrence) -> Bool {
  other = deadline.depends_on else return false
  other_day = day_depended_on(deadline, other.value, occurrence.reference) else return false
  is_earlier = is_due_first(deadline, occurrence.day, other.value, other_day)
  is_later = is_due_first(other.value, other_day, deadline, occurrence.day)
  match deadline.steps[deadline.steps.size - 1].move {
    :calendar_days(offset, _) => offset > 0 and is_earlier or offset < 0 and is_later
    :business_days(:forward, _) => is_earlier
    :business_days(:backward, _) => is_later
    :nth_business_day(_) | :last_business_day | :set_by_hand(_) => false
  }
}

// Unless its own date is set, all but the last of its steps are those of the other deadline.
spec fn day_depended_on(deadline: Deadline, other: Deadline, reference: Day) -> Day? {
  chain = deadline.steps_for(reference)
  last = chain.size - 1
  if chain[last].move is :set_by_hand(_) {
    return destination(other.steps_for(reference), reference)
  }

  destination(chain[..last], reference)
}

spec fn is_due_first(one: Deadline, day: Day, other: Deadline, other_day: Day) -> Bool {
  day < other_day
    or day == other_day
      and one.time_on(day) is some(time)
      and other.time_on(day) is some(other_time)
      and time < other_time
}
