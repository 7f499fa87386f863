// Facts about chains of steps, and about counting open days.
part of steps

pub proof fn stays_stuck(steps: [Frozen<Step>], start: Day, taken: Int) {
  require 0 <= taken <= steps.size and destination(steps[..taken], start) is none
  claim destination(steps, start) is none

  if taken < steps.size { stays_stuck(steps[..steps.size - 1], start, taken) }
}

// A count depends on no days but those that it passes.
pub proof fn count_ignores_other_days(step: Step, other: Markets, start: Day, landed: Day) {
  require step.apply(start) == landed and step.move is not :calendar_days(_, _)
  require every day: Day {
    if is_passed(step.move, start, landed, day) { other.is_open(day) == step.markets.is_open(day) }
  }

  claim Step { ..step, markets: other }.apply(start) == landed

  match step.move {
    :business_days(:forward, _) => same_days_add_alike(step.markets, other, start + 1, landed + 1)
    :business_days(:backward, _) => same_days_add_alike(step.markets, other, landed, start)
    :nth_business_day(_) =>
      same_days_add_alike(step.markets, other, month_span(start).first, landed + 1)
    :calendar_days(_, _) | :last_business_day | :set_by_hand(_) => {}
  }

  prove other.is_open(landed) and is_as_stated(Step { ..step, markets: other }, start, landed)
}

pub spec fn is_passed(move: Move, start: Day, landed: Day, day: Day) -> Bool {
  match move {
    :business_days(_, _) => start < day <= landed or landed <= day < start
    :nth_business_day(_) => month_span(start).first <= day <= landed
    :last_business_day => landed <= day <= month_span(start).last
    :set_by_hand(_) => day == landed
    :calendar_days(_, _) => false
  }
}

proof fn same_days_add_alike(one: Markets, other: Markets, first: Int, end: Int) {
  require days.first_day <= first <= end <= days.last_day + 1
  require every day: Day {
    if first <= day < end { one.is_open(day) == other.is_open(day) }
  }

  claim open_days(one, first, end - 1) == open_days(other, first, end - 1)
  decreases end - first

  if first < end { same_days_add_alike(one, other, first, end - 1) }
}
