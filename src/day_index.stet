// Finds the holidays or short days that could be on a day, without going through other years'.
import ./days { Day, Span }

pub trait Bounded {
  // It's on no day outside these.
  bounds(self) -> Span
}

// The days are cut into periods of about a year, and each has the items whose bounds meet it. The
// first and the last period stand in for all those beyond them.
pub type DayIndex<T: Bounded + Owned> {
  pub readonly items: List<Frozen<T>>,
  first_period: Period,
  periods: List<List<Frozen<T>>>,
} where periods.size > 0

type Period = Int where 0 <= it <= (days.last_day - days.first_day) / 365

fn period_of(day: Day) -> Period { (day - days.first_day) / 365 }

pub fn DayIndex.new(items: [Frozen<T>]) -> DayIndex<T> {
  // No item begins after the last period, or ends before the first.
  last = items.map(item => period_of(item.bounds().first)).max() else 0
  first = min(last, items.map(item => period_of(item.bounds().last)).min() else 0)
  var periods = List.filled(last - first + 1, List<Frozen<T>>())
  for item in items {
    bounds = item.bounds()
    for period in max(first, period_of(bounds.first))..min(last, period_of(bounds.last)) + 1 {
      periods[period - first].push(item)
    }
  }

  DayIndex { items, first_period: first, periods }
}

// They're in their original order.
pub fn DayIndex.near(self, day: Day) -> [Frozen<T>] {
  @periods[(period_of(day) - @first_period).clamp(0, @periods.size - 1)]
}
