// What counts as shifted, for the claims about it. None of this runs.
part of shifts

// An occurrence is marked with each way in which it was shifted, and with no other.
pub spec fn are_its_shifts(marks: [Shift], deadline: Deadline, occurrence: Occurrence) -> Bool {
  chain = deadline.steps_for(occurrence.reference)
  every shift: Shift {
    marks.has(shift) == match shift {
      :short_month => is_month_too_short(deadline, occurrence.reference)
      :short_day => is_time_changed(deadline, occurrence.day)
      :set_by_hand | :inherited | :holiday | :closed_day => any at in 0..chain.size {
        shift_at(deadline, occurrence.reference, at) == shift
      }
    }
  }
}

spec fn is_month_too_short(deadline: Deadline, reference: Day) -> Bool {
  not deadline.set_steps.has(reference)
    and deadline.reference_days is :on(pattern)
    and pattern.shape is :monthly(number)
    and date_of(reference).day != number
}

// It's due at another time than on an ordinary day, whether that's earlier or later.
spec fn is_time_changed(deadline: Deadline, day: Day) -> Bool {
  deadline.time is some(due)
    and due.usual(deadline.markets()) is some(usual)
    and due.on(deadline.markets(), day) is some(actual)
    and actual != usual
}

spec fn stage_at(deadline: Deadline, reference: Day, at: Int) -> Stage? {
  chain = deadline.steps_for(reference)
  step = try chain.get(at)
  start = try destination(chain[..at], reference)
  Stage { step, start, landed: try step.apply(start) }
}

spec fn shift_at(deadline: Deadline, reference: Day, at: Int) -> Shift? {
  stage = try stage_at(deadline, reference, at)
  is_set = stage.step.move is :set_by_hand(_)
  if not (is_set or is_shifted(stage)) { return none }
  if stage.step.deadline_id != deadline.id { return :inherited }
  if is_set { return :set_by_hand }
  if stage.step.move is :calendar_days(_, _) { :closed_day } else { :holiday }
}

// It left the day that it fell on, or its count passed a holiday.
spec fn is_shifted(stage: Stage) -> Bool {
  if stage.step.move is :calendar_days(offset, _) { return stage.landed != stage.start + offset }
  any day: Day { is_obstacle(stage, day) }
}

spec fn is_obstacle(stage: Stage, day: Day) -> Bool {
  markets = stage.step.markets
  is_holiday = not markets.is_open(day) and not markets.is_weekend(day)
  match stage.step.move {
    :calendar_days(offset, roll) => not markets.is_open(day)
      and (is_between(day, stage.start + offset, stage.landed)
        or turned_it_around(day, roll, stage.start + offset, stage.landed))
    :business_days(:forward, _) => is_holiday and is_between(day, stage.start + 1, stage.landed)
    :business_days(:backward, _) => is_holiday and is_between(day, stage.landed, stage.start - 1)
    :nth_business_day(_) =>
      is_holiday and is_between(day, month_span(stage.start).first, stage.landed)
    :last_business_day => is_holiday and is_between(day, stage.landed, month_span(stage.start).last)
    :set_by_hand(_) => false
  }
}

// It landed on the other side, and this is one of its month's days on the stated side.
spec fn turned_it_around(day: Day, roll: Roll, nominal: Int, landed: Day) -> Bool {
  days.first_day <= nominal <= days.last_day
    and month_span(nominal).has(day)
    and match roll.direction {
      :forward => landed < nominal <= day
      :backward => day <= nominal < landed
    }
}

spec fn is_between(day: Int, one: Int, other: Int) -> Bool {
  one <= day <= other or other <= day <= one
}
