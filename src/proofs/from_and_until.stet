// A deadline's `from` and `until` choose its reference days, and move no date.
part of rulebook

// A dependent deadline has just those of the other's reference days that are within its own years,
// and a daily one just the business days that are. So it passes on no others.
pub proof fn years_choose_reference_days(
  deadline: Deadline,
  definition: DeadlineDefinition,
  calendar_called: fn(Text) -> Frozen<Calendar>?,
  deadline_called: fn(Text) -> Frozen<Deadline>?,
  reference: Day,
) {
  require is_as_written(deadline, definition, calendar_called, deadline_called)
  claim if definition.anchor is :deadline(id, years) {
    deadline_called(id) is some(other)
      and deadline.reference_days.has(reference)
        == (other.reference_days.has(reference)
          and years.first <= date_of(reference).year <= years.last)
  }

  claim if definition.anchor is :every_business_day(years) {
    deadline.reference_days.has(reference)
      == (deadline.markets().is_open(reference)
        and years.first <= date_of(reference).year <= years.last)
  }
}

// Fewer years move no date, and a recurrence that they leave out is never due and refuses nothing.
pub proof fn years_only_leave_out(
  whole: Deadline,
  limited: Deadline,
  years: Years,
  reference: Day,
) {
  require identical(limited, Deadline {
    ..whole,
    reference_days: whole.reference_days.limited_to(years),
  })

  claim every day: Day {
    is_occurrence(limited, reference, day)
      == (years.has(reference) and is_occurrence(whole, reference, day))
  }

  claim every span: Span {
    is_stranded(limited, span, reference)
      == (years.has(reference) and is_stranded(whole, span, reference))
  }
}
