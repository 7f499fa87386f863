// Why a count of open days may leap over closed ones.
part of business

pub proof fn closed_days_add_nothing(markets: Markets, first: Boundary, end: Boundary) {
  require first <= end
  require every day: Day {
    if first <= day < end { not markets.is_open(day) }
  }

  claim open_before(markets, first) == open_before(markets, end)
  decreases end - first

  if first < end { closed_days_add_nothing(markets, first, end - 1) }
}
