// Finds the holidays or short days that could be on a day, without going through other years'.
import ./days { Day, Span }

pub trait Bounded {
  // It's on no day outside these.
  bounds(self) -> Span
}

// The days are cut into periods of about a year, and each has the items whose bounds meet it. The
// first and the last period stand in for all those beyond them.
pub type DayIndex<T: Bounded + Equal + Owned> {
  pub readonly items: List<Frozen<T>>,
  first_period: Period,
  periods: List<List<Frozen<T>>>,
} where periods.size > 0
  claim every item in @items {
    period_of(item.bounds().first) < @first_period + @periods.size
      and @first_period <= period_of(item.bounds().last)
  }

  claim every at, listed in @periods {
    listed == @items.filter(item => meets(item.bounds(), @first_period + at))
  }

spec fn meets(span: Span, period: Int) -> Bool {
  period_of(span.first) <= period <= period_of(span.last)
}

type Period = Int where 0 <= it <= (days.last_day - days.first_day) / 365

fn period_of(day: Day) -> Period { (day - days.first_day) / 365 }

pub fn DayIndex.new(items: [Frozen<T>]) -> DayIndex<T> {
  claim result.items == items

  // No item begins after the last period, or ends before the first.
  last = items.map(item => period_of(item.bounds().first)).max() else 0
  first = min(last, items.map(item => period_of(item.bounds().last)).min() else 0)
  var periods = List.filled(last - first + 1, List<Frozen<T>>())
  for done, item in items {
    invariant every at, listed in periods {
      listed == items[..done].filter(one => meets(one.bounds(), first + at))
    }

    bounds = item.bounds()
    for period in max(first, period_of(bounds.first))..min(last, period_of(bounds.last)) + 1 {
      periods[period - first].push(item)
    }
  }

  DayIndex { items, first_period: first, periods }
}

// They're in their original order.
pub fn DayIndex.near(self, day: Day) -> [Frozen<T>] {
  claim never panics
  claim every item in result { @items.has(item) }
  claim every item in @items {
    if item.bounds().has(day) { result.has(item) }
  }

  @periods[(period_of(day) - @first_period).clamp(0, @periods.size - 1)]
}
