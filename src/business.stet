// Finding and counting the days on which some markets are all open. A search gives none if it runs
// off either end of the calendar.
import ./calendars { Markets }
import ./days { Boundary, Day, first_day, last_day, month_of, month_span }

part proofs/lemmas/business

pub type Count = Int where it >= 1

// A search that has passed this many closed days tries to leap over the rest of the closure.
const days_before_leap = 7

// The first open day from `first` to `last`.
pub fn first_open(markets: Markets, first: Day, last: Day) -> Day? {
  claim never panics
  claim if result is some(found) { first <= found <= last and markets.is_open(found) }
  claim every day: Day {
    if first <= day <= last and markets.is_open(day) { result is some(found) and found <= day }
  }

  var day: Int = first
  while day <= last {
    if markets.is_open(day) { return day }
    if day - first >= days_before_leap and markets.closure_around(day) is some(closure) {
      day = closure.last
    }

    day += 1
  }

  none
}

// The last open day from `first` to `last`.
pub fn last_open(markets: Markets, first: Day, last: Day) -> Day? {
  claim never panics
  claim if result is some(found) { first <= found <= last and markets.is_open(found) }
  claim every day: Day {
    if first <= day <= last and markets.is_open(day) { result is some(found) and day <= found }
  }

  var day: Int = last
  while day >= first {
    if markets.is_open(day) { return day }
    if last - day >= days_before_leap and markets.closure_around(day) is some(closure) {
      day = closure.first
    }

    day -= 1
  }

  none
}

// How many open days there have ever been before this day. So the difference between two of these
// is the number of open days from the earlier day up to the later.
pub spec fn open_before(markets: Markets, day: Int) -> Int {
  decreases day - first_day

  if day <= first_day { return 0 }
  was_open = day - 1 <= last_day and markets.is_open(day - 1)
  open_before(markets, day - 1) + if was_open { 1 } else { 0 }
}

// The day that's `count` business days after `start`, which itself is never counted.
pub fn count_forward(markets: Markets, start: Day, count: Count) -> Day? {
  claim never panics
  claim if result is some(found) {
    start < found
      and markets.is_open(found)
      and open_before(markets, found + 1) - open_before(markets, start + 1) == count
  } else {
    open_before(markets, last_day + 1) - open_before(markets, start + 1) < count
  }

  var day = start
  for counted in 0..count {
    invariant counted == open_before(markets, day + 1) - open_before(markets, start + 1)

    next = first_open(markets, try Day.of(day + 1), last_day)
    proof closed_days_add_nothing(markets, day + 1, next else (last_day + 1))
    day = try next
  }

  day
}

// The day that's `count` business days before `start`, which itself is never counted.
pub fn count_backward(markets: Markets, start: Day, count: Count) -> Day? {
  claim never panics
  claim if result is some(found) {
    found < start
      and markets.is_open(found)
      and open_before(markets, start) - open_before(markets, found) == count
  } else {
    open_before(markets, start) < count
  }

  var day = start
  for counted in 0..count {
    invariant counted == open_before(markets, start) - open_before(markets, day)

    next = last_open(markets, first_day, try Day.of(day - 1))
    proof closed_days_add_nothing(
      markets,
      if next is some(open) { open + 1 } else { first_day },
      day,
    )
    day = try next
  }

  day
}

pub type Direction = forward | backward

// What a deadline does when it falls on a closed day.
pub data Roll { direction: Direction, within_month: Bool = false }

// The nearest open day in one direction, which is `day` itself if that's open.
pub fn nearest_open(markets: Markets, day: Day, direction: Direction) -> Day? {
  match direction {
    :forward => first_open(markets, day, last_day)
    :backward => last_open(markets, first_day, day)
  }
}

pub fn Roll.apply(self, markets: Markets, day: Day) -> Day? {
  claim never panics
  claim if result is some(landed) { markets.is_open(landed) }
  claim if markets.is_open(day) { result == day }

  // It never jumps over an open day.
  claim if result is some(landed) {
    every other: Day {
      if day <= other < landed or landed < other <= day { not markets.is_open(other) }
    }
  }

  // It goes the stated way whenever it's allowed a day there.
  claim every other: Day {
    if markets.is_open(other) and (not @within_month or month_of(other) == month_of(day)) {
      match @direction {
        :forward => if day <= other { result is some(landed) and day <= landed }
        :backward => if other <= day { result is some(landed) and landed <= day }
      }
    }
  }

  // It stays in its month, and gives up only if all of that month is closed.
  claim if @within_month and result is some(landed) { month_of(landed) == month_of(day) }
  claim if @within_month and result is none {
    every other: Day {
      if month_of(other) == month_of(day) { not markets.is_open(other) }
    }
  }

  if not @within_month { return nearest_open(markets, day, @direction) }
  month = month_span(day)
  later = first_open(markets, day, month.last)
  earlier = last_open(markets, month.first, day)
  match @direction {
    :forward => later else earlier
    :backward => earlier else later
  }
}
