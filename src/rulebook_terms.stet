// The terms that the claims about linking are written in. None of this runs.
part of rulebook

// It's as it was written, but has the holidays of all the calendars that it takes them from,
// however indirectly.
spec fn is_with_sources(
  calendar: Calendar,
  id: Text,
  written: Map<Text, CalendarDefinition>,
) -> Bool {
  written.get(id) is some(own)
    and calendar == Calendar { ..own.calendar, holidays: calendar.holidays }
    and has_holidays_of_sources(calendar.holidays.items, id, written)
}

spec fn has_holidays_of_sources(
  holidays: [Frozen<Occasion>],
  id: Text,
  written: Map<Text, CalendarDefinition>,
) -> Bool {
  every route: List<Text> {
    if is_route(route, id, written) and written.get(route[route.size - 1]) is some(source) {
      every holiday in source.calendar.holidays.items { holidays.has(holiday) }
    }
  }
}

// It starts at `id`, and each of its calendars takes holidays from the next.
spec fn is_route(route: [Text], id: Text, written: Map<Text, CalendarDefinition>) -> Bool {
  route.size > 0 and route[0] == id and every at in 1..route.size {
    written.get(route[at - 1]) is some(taker) and taker.holidays_from.ids.has(route[at])
  }
}

spec fn are_as_written(
  participants: [Participant],
  written: Map<Text, ParticipantDefinition>,
) -> Bool {
  participants.size == written.size and every at, participant in participants {
    participant.id == written.key_at(at) and every id: Text {
      participant.calendar_ids.has(id) == written.value_at(at).calendars.ids.has(id)
        and participant.deadline_ids.has(id) == written.value_at(at).deadlines.ids.has(id)
    }
  }
}

// What became of the definition that has this id.
spec fn linked_as<D, T: Owned>(id: Text, written: Map<Text, D>, linked: [Frozen<T>]) -> Frozen<T>? {
  linked.get(try written.position(id))
}

// It ends with its own moves, in the calendars that it names. If it depends on another deadline, it
// recurs with that one, within its own years, and begins with all of its steps.
spec fn is_as_written(
  deadline: Deadline,
  definition: DeadlineDefinition,
  calendar_called: fn(Text) -> Frozen<Calendar>?,
  deadline_called: fn(Text) -> Frozen<Deadline>?,
) -> Bool {
  inherited = deadline.steps.size - definition.moves.size
  deadline.id == definition.id
    and deadline.title == definition.title
    and deadline.time == definition.time
    and inherited >= 0
    and are_named(deadline.markets(), definition.calendars.ids, calendar_called)
    and (every at, move in definition.moves {
      deadline.steps[inherited + at].value
        == Step { deadline_id: definition.id, markets: deadline.markets(), move }
    })
    and (every reference: Day { has_steps_as_written(deadline, definition, reference) })
    and (deadline.depends_on is not none) == (definition.anchor is :deadline(_, _))
    and match definition.anchor {
      :on(pattern) => inherited == 0 and deadline.reference_days == :on(pattern)
      :every_business_day(years) =>
        inherited == 0 and deadline.reference_days == :business_days(deadline.markets(), years)
      :deadline(id, years) => deadline_called(id) is some(other)
        and identical(deadline.depends_on, some(other))
        and deadline.reference_days == other.reference_days.limited_to(years)
        and deadline.steps[..inherited] == other.steps
        and inherited == deadline.steps.size - 1
    }
}

// Its own `for` line gives a recurrence one step. Without one, it has the usual steps, unless it
// counts from a date that's set for another deadline.
spec fn has_steps_as_written(
  deadline: Deadline,
  definition: DeadlineDefinition,
  reference: Day,
) -> Bool {
  line = line_for(definition.for_lines, reference) else return has_no_line(deadline, reference)
  is_set_to(deadline, reference, line.day, month_marked(deadline, reference))
}

spec fn is_set_to(deadline: Deadline, reference: Day, day: Day, month: Span?) -> Bool {
  deadline.reference_days.has(reference)
    and deadline.set_steps.get(reference) is some([step])
    and step.deadline_id == deadline.id
    and step.move == :set_by_hand(SetDate { day, month })
}

spec fn has_no_line(deadline: Deadline, reference: Day) -> Bool {
  other = deadline.depends_on else return not deadline.set_steps.has(reference)
  deadline.set_steps.has(reference) == other.set_steps.has(reference)
    and deadline.steps_for(reference)
      == other.steps_for(reference) + [deadline.steps[deadline.steps.size - 1]]
}

// The month that it falls in before any move, if it's marked to stay there.
spec fn month_marked(deadline: Deadline, reference: Day) -> Span? {
  last = deadline.steps.size - 1
  :calendar_days(offset, roll) = deadline.steps[last].move else return none
  if not roll.within_month { return none }
  start = try if deadline.depends_on is some(other) {
    destination(other.steps_for(reference), reference)
  } else {
    destination(deadline.steps[..last], reference)
  }

  if days.first_day <= start + offset <= days.last_day {
    days.month_span(start + offset)
  } else {
    none
  }
}

spec fn are_named(
  markets: Markets,
  ids: [Text],
  calendar_called: fn(Text) -> Frozen<Calendar>?,
) -> Bool {
  markets.calendars.size == ids.size
    and every at, id in ids { calendar_called(id) == markets.calendars[at] }
}

spec fn are_circular_deadlines(ids: [Text], written: Map<Text, DeadlineDefinition>) -> Bool {
  ids.size > 0 and every id in ids {
    written.get(id) is some(definition)
      and definition.anchor is :deadline(other, _)
      and ids.has(other)
  }
}

spec fn are_circular_calendars(ids: [Text], written: Map<Text, CalendarDefinition>) -> Bool {
  ids.size > 0 and every id in ids {
    written.get(id) is some(definition)
      and any other in definition.holidays_from.ids { ids.has(other) }
  }
}

// Each of these ids depends on one of them, so following them never comes to an end.
spec fn is_circular<T>(ids: [Text], defined: Map<Text, T>, needs: fn(T) -> References) -> Bool {
  ids.size > 0 and every id in ids {
    defined.get(id) is some(definition) and any needed in needs(definition).ids { ids.has(needed) }
  }
}

// It has all the ids, each after all those that it depends on.
spec fn is_in_order<T>(order: [Text], defined: Map<Text, T>, needs: fn(T) -> References) -> Bool {
  (every id, _ in defined { order.has(id) }) and every at, id in order {
    defined.get(id) is some(definition) and every needed in needs(definition).ids {
      any earlier in 0..at { order[earlier] == needed }
    }
  }
}
