// Which dates a deadline has in a year.
//
// Each recurrence of a deadline has a *reference day*, such as the end of January 2027, and its
// date depends on nothing else. A year has the recurrences whose dates land in it, wherever their
// reference days are.
import ./calendars { Markets, Minute, are_trading }
import ./days { Day, Span, first_day, last_day }
import ./patterns { Pattern }
import ./steps { Step, destination, follow, never_overtakes }

pub type Recurrence = on(Pattern) | business_days(Markets)

pub fn Recurrence.has(self, day: Day) -> Bool {
  claim never panics

  match self {
    :on(pattern) => pattern.matches(day)
    :business_days(markets) => markets.is_open(day)
  }
}

pub type DueTime = at(Minute) | before_close(Minute)

// One that depends on another shares its recurrence, and begins with its steps.
pub data Deadline {
  id: Text,
  title: Text,
  recurrence: Recurrence,
  steps: List<Frozen<Step>>,
  time: DueTime? = none,
} where steps.size > 0

pub fn Deadline.markets(self) -> read Markets { @steps[@steps.size - 1].markets }

pub data Occurrence { reference: Day, day: Day }

// The deadline recurs on this reference day, but one of its steps has nowhere to land.
pub data NoDate { reference: Day }

pub spec fn is_occurrence(deadline: Deadline, reference: Day, day: Day) -> Bool {
  deadline.recurrence.has(reference) and destination(deadline.steps, reference) == day
}

pub spec fn has_no_date(deadline: Deadline, reference: Day) -> Bool {
  deadline.recurrence.has(reference) and destination(deadline.steps, reference) is none
}

// Steps keep days in order, so where `other` leads shows that `reference` can't lead into the span.
pub spec fn rules_out(deadline: Deadline, span: Span, other: Day, reference: Day) -> Bool {
  destination(deadline.steps, other) is some(day)
    and (reference <= other and day < span.first or other <= reference and span.last < day)
}

// It has no date, and it's either in the span, or no other recurrence rules it out of it.
pub spec fn is_stranded(deadline: Deadline, span: Span, reference: Day) -> Bool {
  has_no_date(deadline, reference)
    and (span.has(reference) or every other: Day {
      if deadline.recurrence.has(other) { not rules_out(deadline, span, other, reference) }
    })
}

// Every recurrence that has no date is outside the span, and couldn't have landed in it.
pub spec fn drops_none(deadline: Deadline, span: Span) -> Bool {
  every reference: Day {
    if has_no_date(deadline, reference) {
      not span.has(reference) and any other: Day { rules_out(deadline, span, other, reference) }
    }
  }
}

pub fn Deadline.occurrences(self, span: Span) -> List<Occurrence> {
  proved require span.first <= span.last

  // It refuses only for a recurrence that has no date and may belong here, and never drops one.
  claim if fails NoDate { reference } { is_stranded(self, span, reference) }
  claim if succeeds { drops_none(self, span) }

  // Each one is right, and `is_occurrence` doesn't know which span was asked for.
  claim if succeeds {
    every found in result {
      is_occurrence(self, found.reference, found.day) and span.has(found.day)
    }
  }

  // None is lost, and none is listed twice.
  claim if succeeds {
    every wanted: Occurrence {
      if is_occurrence(self, wanted.reference, wanted.day) and span.has(wanted.day) {
        result.has(wanted)
      }
    }
  }

  claim if succeeds {
    every i in 1..result.size { result[i - 1].reference < result[i].reference }
  }

  // Nobody is told to settle on a day when one of the markets is closed.
  claim if succeeds {
    every found in result {
      every calendar in @markets().calendars { calendar.is_open(found.day) }
    }
  }

  first = earliest_reference(@steps, span)
  last = latest_reference(@steps, span)
  var listed = List<Occurrence>(), dateless = List<Day>()

  // The search overshoots. This leaves out the reference days up to one that lands before the span,
  // and from one that lands after it.
  var near_first: Int = first, near_last: Int = last
  for reference in first..last + 1 {
    invariant every found in listed {
      is_occurrence(self, found.reference, found.day)
        and span.has(found.day)
        and found.reference < reference
    }

    invariant every wanted: Occurrence {
      if is_occurrence(self, wanted.reference, wanted.day)
          and span.has(wanted.day)
          and wanted.reference < reference {
        listed.has(wanted)
      }
    }

    invariant every other in dateless {
      has_no_date(self, other) and not span.has(other) and first <= other <= last
    }

    invariant every other: Day {
      if first <= other < reference and has_no_date(self, other) { dateless.has(other) }
    }

    invariant near_first == first_day or leads_before(@steps, near_first - 1, span)
    invariant near_last == last_day or leads_after(@steps, near_last + 1, span)
    invariant every other: Day {
      if other < reference and @recurrence.has(other) and destination(@steps, other) is some(day) {
        (span.first <= day or other < near_first) and (day <= span.last or near_last < other)
      }
    }

    if not @recurrence.has(reference) { continue }
    day = follow(@steps, reference) else {
      if span.has(reference) { fail NoDate { reference } }
      dateless.push(reference)
      continue
    }

    if day < span.first { near_first = reference + 1 }
    if span.last < day { near_last = min(near_last, reference - 1) }
    if span.has(day) { listed.push(Occurrence { reference, day }) }
  }

  for reference in dateless {
    if near_first <= reference <= near_last { fail NoDate { reference } }
  }

  listed
}

spec fn leads_before(chain: [Frozen<Step>], start: Int, span: Span) -> Bool {
  first_day <= start <= last_day and destination(chain, start) is some(day) and day < span.first
}

spec fn leads_after(chain: [Frozen<Step>], start: Int, span: Span) -> Bool {
  first_day <= start <= last_day and destination(chain, start) is some(day) and span.last < day
}

// Steps keep days in order, so once a day leads to before the span, all earlier days do too.
// There's no fixed margin, because a chain can carry a date any number of years from its reference
// day.
fn earliest_reference(chain: [Frozen<Step>], span: Span) -> Day {
  claim result <= span.first and (result == first_day or leads_before(chain, result - 1, span))
  claim every start: Day {
    if start < result and destination(chain, start) is some(day) { day < span.first }
  }

  var distance = 1
  while Day.of(span.first - distance) is some(probe) {
    if follow(chain, probe) is some(reached) and reached < span.first {
      prove every start: Day {
        if start <= probe and destination(chain, start) is some(day) { day <= reached }
      } by {
        if start <= probe { never_overtakes(chain, start, probe) }
      }

      return probe + 1
    }

    distance *= 2
  }

  first_day
}

fn latest_reference(chain: [Frozen<Step>], span: Span) -> Day {
  claim span.last <= result and (result == last_day or leads_after(chain, result + 1, span))
  claim every start: Day {
    if result < start and destination(chain, start) is some(day) { span.last < day }
  }

  var distance = 1
  while Day.of(span.last + distance) is some(probe) {
    if follow(chain, probe) is some(reached) and span.last < reached {
      prove every start: Day {
        if probe <= start and destination(chain, start) is some(day) { reached <= day }
      } by {
        if probe <= start { never_overtakes(chain, probe, start) }
      }

      return probe - 1
    }

    distance *= 2
  }

  last_day
}

// The time on an ordinary day. It's none if that's outside the hours that the markets share.
pub fn DueTime.usual(self, markets: Markets) -> Minute? {
  claim every time: Minute {
    (result == time)
      == (markets.usual_hours() is some(hours) and hours.has(time) and match self {
        :at(stated) => time == stated
        :before_close(minutes) => time + minutes == hours.closes
      })
  }

  hours = try markets.usual_hours()
  time = try Minute.of(@wanted(hours.closes))
  if hours.has(time) { time } else { none }
}

// The time on this day, which a short day pulls into its hours. It's none if the markets share no
// hours that day.
pub fn DueTime.on(self, markets: Markets, day: Day) -> Minute? {
  claim if result is some(time) {
    every calendar in markets.calendars {
      calendar.hours_on(day) is some(hours) and hours.has(time)
    }
  }

  // There's a time whenever the markets share a minute, and neither end of a shared minute is
  // nearer to the one that's wanted.
  claim every other: Minute {
    if are_trading(markets, day, other) {
      result is some(time) and match self {
        :at(stated) =>
          (time - stated).abs() <= min((other - stated).abs(), (other + 1 - stated).abs())
        :before_close(minutes) => other + 1 <= time + minutes
      }
    }
  }

  // One that counts from the close is that far before it, or else at the opening.
  claim if self is :before_close(minutes) and result is some(time) {
    markets.hours_on(day) is some(hours) and time == max(hours.opens, hours.closes - minutes)
  }

  shared = try markets.hours_on(day)
  @wanted(shared.closes).clamp(shared.opens, shared.closes)
}

fn DueTime.wanted(self, closes: Minute) -> Int {
  match self {
    :at(time) => time
    :before_close(minutes) => closes - minutes
  }
}
