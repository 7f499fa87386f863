// No count or move may pass over more than 90 closed days in a row. A market can be shut for
// thousands of years, so three devices deal with long closures. The first applies the rule, and the
// other two only save time.
//
// - The *verdict* is `passes_long_closure`, which judges a step that has already landed. A refusal
//   depends on whether the recurrence has a date at all, and in which year, so it has to cross the
//   whole closure first.
// - The *leap* is `Markets.closure_around`, with which every search for an open day crosses
//   quickly. It knows nothing of the limit, and sees only closures that are made of weekends, dates
//   and weekly holidays. Any other, such as one of 31 `day N` holidays, is crossed a day at a time.
// - The *look-ahead* is `heads_into_long_closure`, which stops at the 91st closed day, whatever
//   closes it. It can't give a reason for a refusal, so it suits only a notice's earlier edition,
//   whose unpublishable dates need none. There it saves the crossings that no leap can shorten.
//
// test/shut_markets.py times the last two.
import ./business { Count, Direction, last_open, open_before }
import ./calendars { Markets }
import ./days { Boundary, Day, first_day, last_day }
import ./steps { Move, Step }

// The claims spell out 90 and 91 on purpose, and don't use this name. They state the rule by
// themselves, so a slip here fails a proof, where otherwise it would change the rule with it.
pub const max_closed_days = 90

pub spec fn begins_long_closure(markets: Markets, first: Day) -> Bool {
  every day: Day {
    if first <= day <= first + 90 { not markets.is_open(day) }
  }
}

// There are 91 closed days in a row, and it passes over both ends of them.
pub spec fn goes_too_far(step: Step, start: Day, landed: Day) -> Bool {
  any first: Day {
    begins_long_closure(step.markets, first)
      and passes_over(step.move, start, landed, first)
      and passes_over(step.move, start, landed, first + 90)
  }
}

spec fn passes_over(move: Move, start: Day, landed: Day, day: Int) -> Bool {
  if move is :calendar_days(offset, _) {
    return start + offset <= day < landed or landed < day <= start + offset
  }

  move is not :set_by_hand(_) and (start < day < landed or landed < day < start)
}

// The verdict. A move includes the day that it fell on, and a count leaves out the day that it
// starts from.
pub fn passes_long_closure(step: Step, start: Day, landed: Day) -> Bool {
  proved require step.apply(start) == landed
  claim never panics
  claim result == goes_too_far(step, start, landed)

  match step.move {
    :calendar_days(offset, _) => {
      fell_on = start + offset
      prove if fell_on + 90 < landed { begins_long_closure(step.markets, fell_on) }
      prove if landed + 90 < fell_on { begins_long_closure(step.markets, landed + 1) }
      (landed - fell_on).abs() > max_closed_days
    }
    :business_days(:forward, _) => has_long_closure(step.markets, start + 1, landed)
    :business_days(:backward, _) => has_long_closure(step.markets, landed, start - 1)
    :nth_business_day(_) | :last_business_day | :set_by_hand(_) => false
  }
}

// Whether too many days in a row are closed, from `first` to `last`.
fn has_long_closure(markets: Markets, first: Day, last: Day) -> Bool {
  claim never panics
  claim result == any day: Day {
    first <= day <= last - 90 and begins_long_closure(markets, day)
  }

  var from: Boundary = first
  while from + max_closed_days <= last {
    open = last_open(markets, from, from + max_closed_days) else return true
    from = open + 1
  }

  false
}

// The look-ahead. If it's true, the step passes a long closure or never lands. If it's false, that
// says nothing.
pub fn heads_into_long_closure(step: Step, start: Day) -> Bool {
  claim if result and step.apply(start) is some(landed) { goes_too_far(step, start, landed) }

  match step.move {
    :calendar_days(offset, roll) => not roll.within_month
      and is_long_closure_ahead(step.markets, start + offset, roll.direction, 1)
    :business_days(:forward, count) =>
      is_long_closure_ahead(step.markets, start + 1, :forward, count)
    :business_days(:backward, count) =>
      is_long_closure_ahead(step.markets, start - 1, :backward, count)
    :nth_business_day(_) | :last_business_day | :set_by_hand(_) => false
  }
}

// Whether a search from `first` meets a long closure before it has found `count` open days. It
// looks no further into the closure than it has to.
fn is_long_closure_ahead(markets: Markets, first: Int, direction: Direction, count: Count) -> Bool {
  claim if result {
    any day: Day {
      begins_long_closure(markets, day) and match direction {
        :forward =>
          first <= day and open_before(markets, day + 91) - open_before(markets, first) < count
        :backward =>
          day + 90 <= first and open_before(markets, first + 1) - open_before(markets, day) < count
      }
    }
  }

  var next = first, found = 0, closed = 0
  while found < count {
    invariant 0 <= closed <= 90 and (next == first or first_day <= first <= last_day)
    invariant match direction {
      :forward => first + closed <= next
        and found == open_before(markets, next) - open_before(markets, first)
        and every day: Day {
          if next - closed <= day < next { not markets.is_open(day) }
        }
      :backward => next <= first - closed
        and found == open_before(markets, first + 1) - open_before(markets, next + 1)
        and every day: Day {
          if next < day <= next + closed { not markets.is_open(day) }
        }
    }

    day = Day.of(next) else return false
    if markets.is_open(day) {
      found += 1
      closed = 0
    } else {
      closed += 1
    }

    if closed > max_closed_days { return true }

    next += if direction is :forward { 1 } else { -1 }
  }

  false
}
