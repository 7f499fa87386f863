// The steps that lead from a recurring day to a deadline's date.
import ./business { Count, Direction, Roll, count_backward, count_forward, first_open, last_open }
import ./calendars { Markets }
import ./days { Boundary, Day, month_of, month_span }
import ./patterns { Offset }

part proofs/lemmas/steps

pub type Move =
  | calendar_days(Offset, Roll)
  | business_days(Direction, Count)
  | nth_business_day(Count)  // This and the next are days of the month that the step starts in.
  | last_business_day
  | set_by_hand(SetDate)  // It lands there, wherever it starts, and never moves.

// The month is the one that the deadline has to stay within, if it's marked so.
pub data SetDate { day: Day, month: days.Span? = none }

fn SetDate.leaves_month(self) -> Bool { @month is some(month) and not month.has(@day) }

pub data Step {
  deadline_id: Text,  // The deadline whose definition has this step.
  markets: Markets,
  move: Move,
}

pub fn Step.apply(self, day: Day) -> Day? {
  claim never panics
  claim if result is some(landed) { @markets.is_open(landed) and is_as_stated(self, day, landed) }

  // It gives up only if there's no such day.
  claim if result is none {
    every other: Day {
      not (@markets.is_open(other) and is_as_stated(self, day, other))
    }
  }

  match @move {
    :calendar_days(offset, roll) => roll.apply(@markets, try Day.of(day + offset))
    :business_days(:forward, count) => count_forward(@markets, day, count)
    :business_days(:backward, count) => count_backward(@markets, day, count)
    :nth_business_day(count) => nth_open(@markets, month_span(day), count)
    :last_business_day => last_open(@markets, month_span(day).first, month_span(day).last)
    :set_by_hand(set) => if @markets.is_open(set.day) and not set.leaves_month() {
      set.day
    } else {
      none
    }
  }
}

spec fn is_as_stated(step: Step, day: Day, landed: Day) -> Bool {
  markets = step.markets
  month = month_span(day)
  match step.move {
    :calendar_days(offset, roll) => days.first_day <= day + offset <= days.last_day
      and roll.apply(markets, day + offset) == landed
    :business_days(:forward, count) => day < landed and open_days(markets, day + 1, landed) == count
    :business_days(:backward, count) =>
      landed < day and open_days(markets, landed, day - 1) == count
    :nth_business_day(count) =>
      month.has(landed) and open_days(markets, month.first, landed) == count
    :last_business_day => month.has(landed) and every later: Day {
      if landed < later <= month.last { not markets.is_open(later) }
    }
    :set_by_hand(set) => landed == set.day
      and if set.month is some(own) { own.first <= landed <= own.last }
  }
}

// How many there are from `first` to `last`, including both.
spec fn open_days(markets: Markets, first: Int, last: Int) -> Int {
  business.open_before(markets, last + 1) - business.open_before(markets, first)
}

// A day of the month that the step has to land in, if it's held to one.
fn Step.confined_to(self, day: Day) -> Day? {
  match @move {
    :calendar_days(offset, roll) => if roll.within_month { Day.of(day + offset) } else { none }
    :business_days(_, _) | :set_by_hand(_) => none
    :nth_business_day(_) | :last_business_day => day
  }
}

// Why `apply` found nowhere to land.
pub fn Step.why_stuck(self, day: Day) -> Text {
  if @move is :set_by_hand(set) {
    start = "it's set by hand to {days.show(set.day)}"
    if set.leaves_month() and set.month is some(month) {
      return "{start}, but has to stay within {days.date_of(month.first).year_month()}"
    }

    return "{start}, which is closed in {@markets.show()}"
  }

  month = @confined_to(day) else return "there's no such day in the years 0 to 9999"
  "{days.date_of(month).year_month()} has too few business days in {@markets.show()}"
}

pub type Side = earliest | latest

// Where the step lands, or else the earliest or the latest that it could have. That's an end of the
// month that has too few business days, the end of the calendar that it ran off, or the day that it
// was set to.
fn Step.limit(self, day: Day, side: Side) -> Day {
  claim never panics
  claim if @apply(day) is some(landed) { result == landed }

  // No day of the month is ruled out, and no other day is let in.
  claim if @apply(day) is none and @confined_to(day) is some(inside) {
    month_of(result) == month_of(inside) and every other: Day {
      if month_of(other) == month_of(inside) {
        if side is :earliest { result <= other } else { other <= result }
      }
    }
  }

  claim if @move is :set_by_hand(set) { result == set.day }
  claim if @apply(day) is none and @confined_to(day) is none and @move is not :set_by_hand(_) {
    result == days.first_day or result == days.last_day
  }

  if @apply(day) is some(landed) { return landed }
  match @move {
    :calendar_days(offset, roll) => {
      nominal = Day.of(day + offset) else return (day + offset).clamp(days.first_day, days.last_day)
      if roll.within_month { end_of_month(nominal, side) } else { end_of_calendar(roll.direction) }
    }
    :business_days(direction, _) => end_of_calendar(direction)
    :nth_business_day(_) | :last_business_day => end_of_month(day, side)
    :set_by_hand(set) => set.day
  }
}

fn end_of_month(day: Day, side: Side) -> Day {
  if side is :earliest { month_span(day).first } else { month_span(day).last }
}

fn end_of_calendar(direction: Direction) -> Day {
  if direction is :forward { days.last_day } else { days.first_day }
}

fn nth_open(markets: Markets, span: days.Span, count: Count) -> Day? {
  claim never panics
  claim if result is some(found) { span.has(found) and markets.is_open(found) }
  claim if result is some(found) { open_days(markets, span.first, found) == count }
  claim if result is none {
    every other: Day {
      if span.has(other) and markets.is_open(other) {
        open_days(markets, span.first, other) != count
      }
    }
  }

  first = try first_open(markets, span.first, span.last)
  proof business.closed_days_add_nothing(markets, span.first, first)
  if count == 1 { return first }
  found = try count_forward(markets, first, count - 1)
  if span.has(found) { found } else { none }
}

// Where the steps lead from `start`, each beginning where the one before it ended.
pub spec fn destination(steps: [Frozen<Step>], start: Day) -> Day? {
  last = steps.last() else return start
  last.apply(try destination(steps[..steps.size - 1], start))
}

pub fn follow(steps: [Frozen<Step>], start: Day) -> Day? {
  claim never panics
  claim result == destination(steps, start)

  var reached: Day? = start
  for step in steps {
    if reached is some(day) { reached = step.apply(day) }
  }

  reached
}

// The month that the last step is marked to stay within, which is that of its day before any move.
pub fn month_to_stay_in(steps: [Frozen<Step>], start: Day) -> days.Span? {
  proved require steps.size > 0

  last = steps[steps.size - 1]
  if last.move is not :calendar_days(_, Roll { within_month: true, .. }) { return none }
  month_span(try last.confined_to(try follow(steps[..steps.size - 1], start)))
}

// The same as `destination` where there is one, and otherwise the earliest or the latest day that
// the steps could have led to.
pub spec fn limit_of(steps: [Frozen<Step>], start: Day, side: Side) -> Day {
  claim if destination(steps, start) is some(day) { result == day }

  last = steps.last() else return start
  last.limit(limit_of(steps[..steps.size - 1], start, side), side)
}

// For each number of steps that are left to take, just the starts from this day on have a limit of
// `target` or later. They're found by taking the steps in reverse, so a closure is crossed once,
// however long it is and however many starts are in it.
pub fn first_to_reach(steps: [Frozen<Step>], target: Boundary, side: Side) -> List<Boundary> {
  claim never panics
  claim result.size == steps.size + 1
  claim every left, first in result {
    every start: Day {
      (first <= start) == (target <= limit_of(steps[steps.size - left..], start, side))
    }
  }

  var firsts: List<Boundary> = [target]
  for at, step in reverse steps {
    invariant firsts.size == steps.size - at + 1 and every left, first in firsts {
      every start: Day {
        (first <= start) == (target <= limit_of(steps[steps.size - left..], start, side))
      }
    }

    prove every start: Day {
      limit_of(steps[at..], start, side) == limit_of(steps[at + 1..], step.limit(start, side), side)
    }

    firsts.push(step.first_to_reach(firsts[firsts.size - 1], side))
  }

  firsts
}

// There's such a day only because a later start never lands earlier. A new kind of Move has to keep
// that true.
fn Step.first_to_reach(self, target: Boundary, side: Side) -> Boundary {
  claim never panics
  claim every start: Day { (result <= start) == (target <= @limit(start, side)) }

  if target == days.first_day or target > days.last_day { return target }
  match @move {
    :calendar_days(offset, roll) => {
      // A day outside the calendar means that every start reaches the target, or that none does.
      first = first_to_roll_to(roll, @markets, target, side) - offset
      first.clamp(days.first_day, days.last_day + 1)
    }
    :business_days(:forward, count) => count_backward(@markets, target, count) else days.first_day
    :business_days(:backward, count) =>
      (count_forward(@markets, target - 1, count) else days.last_day) + 1
    :nth_business_day(_) | :last_business_day => {
      month = month_span(target)
      if target <= @limit(target, side) { month.first } else { month.last + 1 }
    }
    :set_by_hand(set) => if target <= set.day { days.first_day } else { days.last_day + 1 }
  }
}

// The first day that the rule moves to `target` or later.
fn first_to_roll_to(roll: Roll, markets: Markets, target: Day, side: Side) -> Boundary {
  proved require days.first_day < target

  // If all of the month's open days are on one side of the target, the whole month goes there.
  if roll.within_month {
    month = month_span(target)
    has_earlier = last_open(markets, month.first, target - 1) is not none
    has_later = first_open(markets, target, month.last) is not none
    if not has_earlier and (has_later or target <= end_of_month(target, side)) {
      return month.first
    }

    if not has_later { return month.last + 1 }
  }

  match roll.direction {
    :forward =>
      last_open(markets, days.first_day, target - 1).map(day => day + 1) else days.first_day
    :backward => first_open(markets, target, days.last_day) else (days.last_day + 1)
  }
}
