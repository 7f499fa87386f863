// Why each kind of step keeps days in order, and facts about counting open days.
part of steps

proof fn step_keeps_order(step: Step, earlier: Day, later: Day) {
  require earlier <= later
  claim are_in_order(step.apply(earlier), step.apply(later))

  months_are_in_order(earlier, later)
  match step.move {
    :calendar_days(offset, roll) => {
      if Day.of(earlier + offset) is some(a) and Day.of(later + offset) is some(b) {
        roll_keeps_order(roll, step.markets, a, b)
      }
    }
    :business_days(_, count) => counts_keep_order(step.markets, count, earlier, later)
    :nth_business_day(_) | :last_business_day => {}
  }
}

// To cross, one of the two would have to jump over the open day that the other lands on.
proof fn roll_keeps_order(roll: Roll, markets: Markets, earlier: Day, later: Day) {
  require earlier <= later
  claim are_in_order(roll.apply(markets, earlier), roll.apply(markets, later))

  months_are_in_order(earlier, later)
}

proof fn counts_keep_order(markets: Markets, count: Count, earlier: Day, later: Day) {
  require earlier <= later
  claim are_in_order(count_forward(markets, earlier, count), count_forward(markets, later, count))
  claim are_in_order(count_backward(markets, earlier, count), count_backward(markets, later, count))

  open_days_accumulate(markets, earlier, later)
  open_days_accumulate(markets, earlier + 1, later + 1)
  if count_forward(markets, earlier, count) is some(a)
      and count_forward(markets, later, count) is some(b)
      and b < a {
    open_days_accumulate(markets, b + 1, a)
  }

  if count_backward(markets, earlier, count) is some(a)
      and count_backward(markets, later, count) is some(b)
      and b < a {
    open_days_accumulate(markets, b + 1, a)
  }
}

proof fn open_days_accumulate(markets: Markets, earlier: Int, later: Int) {
  require earlier <= later
  claim business.open_before(markets, earlier) <= business.open_before(markets, later)
  decreases later - earlier

  if earlier < later { open_days_accumulate(markets, earlier, later - 1) }
}

proof fn months_are_in_order(earlier: Day, later: Day) {
  require earlier <= later
  claim month_span(earlier) == month_span(later)
    or month_span(earlier).last < month_span(later).first

  a = month_span(earlier)
  b = month_span(later)
  prove a.has(earlier) and b.has(later)
  prove month_of(a.first) == month_of(earlier) and month_of(a.last) == month_of(earlier)
  prove month_of(b.first) == month_of(later) and month_of(b.last) == month_of(later)
}

proof fn closed_days_add_nothing(markets: Markets, first: Day, end: Day) {
  require first <= end
  require every day: Day {
    if first <= day < end { not markets.is_open(day) }
  }

  claim business.open_before(markets, first) == business.open_before(markets, end)
  decreases end - first

  if first < end { closed_days_add_nothing(markets, first, end - 1) }
}
