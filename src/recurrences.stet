// Whether one recurrence of a deadline can be published, and when it's due. Nothing here knows
// which year was asked for, so an agenda and a notice judge it alike.
import ./business { Direction }
import ./calendars { Minute, are_trading }
import ./days { Day }
import ./deadlines { Deadline, Occurrence, has_no_date, is_occurrence, meets_long_closure }
import ./long_closures { heads_into_long_closure }
import ./refusals { OrderFault }
import ./steps { Move, destination, follow }
import ./when { When }

part recurrences_terms

// When one recurrence is due, whichever year that's in. It's none if the deadline doesn't recur on
// this reference day, and refused if its date can't be published.
pub fn when_due(deadline: Deadline, reference: Day) -> When? {
  claim fails == cant_be_published(deadline, reference)
  claim if succeeds { result == published_date(deadline, reference) }

  if not deadline.reference_days.has(reference) { return none }
  day = deadline.date_for(reference) catch why { fail refusals.stranded(deadline, why) }
  check_schedulable(deadline, Occurrence { reference, day })
  When { day, time: deadline.time_on(day) }
}

// The same, except that a date that can't be published counts as none.
pub fn when_published(deadline: Deadline, reference: Day) -> When? {
  claim result == published_date(deadline, reference)

  // This changes no answer. It saves `when_due` from crossing a closure a day at a time, just to
  // word a refusal that nobody would read (see long_closures.stet).
  if is_plainly_stranded(deadline, reference) { return none }
  when_due(deadline, reference) catch refusals.Impossible(_) { none }
}

// Whether the look-ahead rules a recurrence out, at any of its steps.
fn is_plainly_stranded(deadline: Deadline, reference: Day) -> Bool {
  claim if result {
    has_no_date(deadline, reference) or meets_long_closure(deadline, reference)
  }

  chain = deadline.steps_for(reference)
  var day = reference
  for at, step in chain {
    invariant destination(chain[..at], reference) == day

    if heads_into_long_closure(step.value, day) {
      prove if step.apply(day) is none { has_no_date(deadline, reference) } by {
        steps.stays_stuck(chain, reference, at + 1)
      }

      return true
    }

    day = step.apply(day) else return false
  }

  false
}

// A recurrence that has its date also needs a time there, and has to be in order.
pub fn check_schedulable(deadline: Deadline, occurrence: Occurrence) {
  proved require is_occurrence(deadline, occurrence.reference, occurrence.day)
  claim fails == cant_be_scheduled(deadline, occurrence)

  if deadline.time is not none and deadline.time_on(occurrence.day) is none {
    fail refusals.no_shared_hours(deadline, occurrence.day)
  }

  if order_fault(deadline, occurrence) is some(fault) {
    fail refusals.out_of_order(deadline, occurrence.reference, fault)
  }
}

pub fn order_fault(deadline: Deadline, occurrence: Occurrence) -> OrderFault? {
  proved require is_occurrence(deadline, occurrence.reference, occurrence.day)
  claim (result is not none) == is_out_of_order(deadline, occurrence)

  other = deadline.depends_on else return none
  chain = deadline.steps_for(occurrence.reference)
  taken = chain[chain.size - 1].move

  // A count of business days always ends on its stated side.
  if taken is :business_days(_, _) { return none }
  stated = try stated_direction(deadline.steps[deadline.steps.size - 1].move)

  // Only a deadline that's set by hand can have a date when the other has none.
  others_steps = if taken is :set_by_hand(_) {
    other.steps_for(occurrence.reference)[..]
  } else {
    chain[..chain.size - 1]
  }

  other_day = try follow(others_steps, occurrence.reference)
  own = When { day: occurrence.day, time: deadline.time_on(occurrence.day) }
  others = When { day: other_day, time: other.time_on(other_day) }
  is_reversed = if stated is :forward { own.is_before(others) } else { others.is_before(own) }
  if is_reversed { OrderFault { stated, own, other_id: other.id, others } } else { none }
}

// Plain `due deadline a` has none.
fn stated_direction(move: Move) -> Direction? {
  match move {
    :calendar_days(offset, _) if offset > 0 => :forward
    :calendar_days(offset, _) if offset < 0 => :backward
    :business_days(direction, _) => direction
    else => none
  }
}
