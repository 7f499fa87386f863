// A date that's set by hand is kept, and moves only what depends on it. `link` proves that each
// deadline meets `is_as_written`, which is all that these ask of it.
part of rulebook

// A recurrence whose date is set has that date or none, and is never published with another. It has
// none only if the day is closed, or outside the month that the deadline has to stay within.
pub proof fn set_date_is_kept(
  deadline: Deadline,
  definition: DeadlineDefinition,
  calendar_called: fn(Text) -> Frozen<Calendar>?,
  deadline_called: fn(Text) -> Frozen<Deadline>?,
  reference: Day,
  set: ForLine,
) {
  require is_as_written(deadline, definition, calendar_called, deadline_called)
  require line_for(definition.for_lines, reference) == set
  claim every day: Day {
    is_occurrence(deadline, reference, day)
      == (day == set.day
        and deadline.markets().is_open(day)
        and if month_marked(deadline, reference) is some(month) { month.has(day) })
  }

  claim if recurrences.published_date(deadline, reference) is some(due) { due.day == set.day }
  claim not deadlines.meets_long_closure(deadline, reference)
}

// Any other recurrence is worked out by the deadline's own moves, from the date of the one that it
// depends on for the same reference day, or else from that day. So a set date reaches it no other
// way.
pub proof fn set_date_moves_only_dependents(
  deadline: Deadline,
  definition: DeadlineDefinition,
  calendar_called: fn(Text) -> Frozen<Calendar>?,
  deadline_called: fn(Text) -> Frozen<Deadline>?,
  reference: Day,
) {
  require is_as_written(deadline, definition, calendar_called, deadline_called)
  require line_for(definition.for_lines, reference) is none
  claim if definition.anchor is :deadline(id, _) {
    own = Step {
      deadline_id: definition.id,
      markets: deadline.markets(),
      move: definition.moves[0],
    }

    deadline_called(id) is some(other)
      and date_of_recurrence(deadline, reference)
        == if date_of_recurrence(other.value, reference) is some(start) {
          own.apply(start)
        } else {
          none
        }
  } else {
    date_of_recurrence(deadline, reference) == destination(deadline.steps, reference)
  }
}

spec fn date_of_recurrence(deadline: Deadline, reference: Day) -> Day? {
  destination(deadline.steps_for(reference), reference)
}
