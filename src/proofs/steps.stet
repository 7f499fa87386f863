// Why each kind of step keeps days in order, and facts about counting open days.
part of steps

proof fn step_keeps_order(step: Step, earlier: Day, later: Day) {
  require earlier <= later
  claim are_in_order(step.apply(earlier), step.apply(later))

  // Two moves off closed days can't cross, since one would have to jump over the open day that the
  // other lands on. Only counts need a lemma.
  if step.move is :business_days(_, count) {
    counts_keep_order(step.markets, count, earlier, later)
  }
}

proof fn counts_keep_order(markets: Markets, count: Count, earlier: Day, later: Day) {
  require earlier <= later
  claim are_in_order(count_forward(markets, earlier, count), count_forward(markets, later, count))
  claim are_in_order(count_backward(markets, earlier, count), count_backward(markets, later, count))
}

proof fn closed_days_add_nothing(markets: Markets, first: Day, end: Day) {
  require first <= end
  require every day: Day {
    if first <= day < end { not markets.is_open(day) }
  }

  claim business.open_before(markets, first) == business.open_before(markets, end)
  decreases end - first

  if first < end { closed_days_add_nothing(markets, first, end - 1) }
}
