// Which dates a deadline has in a year.
//
// Each recurrence of a deadline has a *reference day*, such as the end of January 2027, and its
// date depends on nothing else. A year has the recurrences whose dates land in it, wherever their
// reference days are.
import ./business { first_open }
import ./calendars { Markets, Minute, are_trading }
import ./days { Boundary, Day, Span }
import ./long_closures { goes_too_far, passes_long_closure }
import ./patterns { Pattern, Years }
import ./steps { Step, destination, first_to_reach, follow, limit_of }

// The days on which a deadline recurs.
pub type ReferenceDays = on(Pattern) | business_days(Markets, Years)

pub fn ReferenceDays.has(self, day: Day) -> Bool {
  claim never panics

  match self {
    :on(pattern) => pattern.matches(day)
    :business_days(markets, years) => years.has(day) and markets.is_open(day)
  }
}

// It spends no time outside its own years, or inside a long closure.
fn ReferenceDays.first_in(self, span: Span) -> Day? {
  claim if result is some(found) { span.has(found) and @has(found) }
  claim every day: Day {
    if span.has(day) and @has(day) { result is some(found) and found <= day }
  }

  match self {
    :on(pattern) => {
      left = span.overlap(pattern.bounds())
      for day in left.first..left.last + 1 {
        if pattern.matches(day) { return day }
      }

      none
    }
    :business_days(markets, years) => {
      left = span.overlap(years.bounds())
      first_open(markets, left.first, left.last)
    }
  }
}

pub fn ReferenceDays.limited_to(self, years: Years) -> ReferenceDays {
  claim every day: Day {
    result.has(day) == (@has(day) and years.first <= days.date_of(day).year <= years.last)
  }

  match self {
    :on(pattern) => :on(Pattern { ..pattern, years: pattern.years.overlap(years) })
    :business_days(markets, own) => :business_days(markets, own.overlap(years))
  }
}

pub type DueTime = at(Minute) | before_close(Minute)

// One that depends on another shares its reference days, within its own years, and begins with its
// steps.
pub data Deadline {
  id: Text,
  title: Text,
  reference_days: ReferenceDays,
  steps: List<Frozen<Step>>,
  time: DueTime? = none,
  depends_on: Frozen<Deadline>? = none,

  // What replaces `steps` for a reference day whose date is set by hand, for this deadline or for
  // one that it depends on.
  set_steps: Map<Day, List<Frozen<Step>>> = Map(),
} where steps.size > 0 and set_steps.all((_, chain) => stands_in_for(chain, steps))

// It sets a date in place of one of the usual steps, in the same markets, and goes on as usual.
fn stands_in_for(chain: [Frozen<Step>], usual: [Frozen<Step>]) -> Bool {
  at = usual.size - chain.size
  0 <= at < usual.size
    and chain[0].move is :set_by_hand(_)
    and chain[0].markets == usual[at].markets
    and chain[1..] == usual[at + 1..]
}

pub fn Deadline.steps_for(self, reference: Day) -> read List<Frozen<Step>> {
  @set_steps.get(reference) else @steps
}

pub fn Deadline.markets(self) -> read Markets { @steps[@steps.size - 1].markets }

// Whether its own `due` line gives dates, so that it can't take `from` or `until`.
pub fn Deadline.is_given_by_date(self) -> Bool {
  @depends_on is none and @reference_days is :on(pattern) and pattern.shape is :dates(_)
}

// It's none if no time is stated, or if the markets share no hours that day.
pub fn Deadline.time_on(self, day: Day) -> Minute? { (try @time).on(@markets(), day) }

pub data Occurrence { reference: Day, day: Day }

// The deadline recurs on this reference day, but can't be given a date for it.
pub type Stranded =
  | no_date(reference: Day)                     // One of its steps has nowhere to land.
  | long_closure(reference: Day, Frozen<Step>)  // This step passes over too many closed days.

pub spec fn is_occurrence(deadline: Deadline, reference: Day, day: Day) -> Bool {
  deadline.reference_days.has(reference)
    and destination(deadline.steps_for(reference), reference) == day
}

pub spec fn has_no_date(deadline: Deadline, reference: Day) -> Bool {
  destination(deadline.steps_for(reference), reference) is none
}

pub spec fn meets_long_closure(deadline: Deadline, reference: Day) -> Bool {
  chain = deadline.steps_for(reference)
  any at in 0..chain.size { goes_too_far_at(chain, reference, at) }
}

spec fn goes_too_far_at(chain: [Frozen<Step>], reference: Day, at: Int) -> Bool {
  chain.get(at) is some(step)
    and destination(chain[..at], reference) is some(start)
    and step.apply(start) is some(landed)
    and goes_too_far(step.value, start, landed)
}

// It has no date or meets a long closure, and either it's in the span, or it could have landed
// there.
pub spec fn is_stranded(deadline: Deadline, span: Span, reference: Day) -> Bool {
  deadline.reference_days.has(reference)
    and (has_no_date(deadline, reference) or meets_long_closure(deadline, reference))
    and (span.has(reference) or could_land_in(deadline.steps_for(reference), reference, span))
}

// For a start that has a date, this is whether it does land there.
pub spec fn could_land_in(chain: [Frozen<Step>], start: Day, span: Span) -> Bool {
  limit_of(chain, start, :earliest) <= span.last and span.first <= limit_of(chain, start, :latest)
}

pub spec fn drops_none(deadline: Deadline, span: Span) -> Bool {
  every reference: Day { not is_stranded(deadline, span, reference) }
}

pub fn Deadline.occurrences(self, span: Span) -> List<Occurrence> {
  proved require span.first <= span.last

  // It refuses only for a recurrence that's stranded, with the right reason, and never drops one.
  claim if fails Stranded.no_date(reference) {
    is_stranded(self, span, reference) and has_no_date(self, reference)
  }

  claim if fails Stranded.long_closure(reference, _) {
    is_stranded(self, span, reference) and not has_no_date(self, reference)
  }

  claim if succeeds { drops_none(self, span) }

  // Each one is right, and `is_occurrence` doesn't know which span was asked for.
  claim if succeeds {
    every found in result {
      is_occurrence(self, found.reference, found.day) and span.has(found.day)
    }
  }

  // None is lost, and none is listed twice.
  claim if succeeds {
    every wanted: Occurrence {
      if is_occurrence(self, wanted.reference, wanted.day) and span.has(wanted.day) {
        result.has(wanted)
      }
    }
  }

  claim if succeeds {
    every i in 1..result.size { result[i - 1].reference < result[i].reference }
  }

  // Nobody is told to settle on a day when one of the markets is closed.
  claim if succeeds {
    every found in result {
      every calendar in @markets().calendars { calendar.is_open(found.day) }
    }
  }

  origins = origins_of(@steps, span)
  searched = @days_to_search(span, origins)
  var listed = List<Occurrence>(), next: Boundary = searched.first
  while next <= searched.last {
    invariant every found in listed {
      is_occurrence(self, found.reference, found.day)
        and span.has(found.day)
        and found.reference < next
    }

    invariant every wanted: Occurrence {
      if is_occurrence(self, wanted.reference, wanted.day)
          and span.has(wanted.day)
          and wanted.reference < next {
        listed.has(wanted)
      }
    }

    reference: Day = next
    next += 1
    if not (span.has(reference) or @could_reach(span, origins, reference)) { continue }
    if not @reference_days.has(reference) {
      next =
        @reference_days.first_in(Span { ..searched, first: reference }) else (searched.last + 1)
      continue
    }

    day = @date_for(reference)
    if span.has(day) { listed.push(Occurrence { reference, day }) }
  }

  listed
}

pub spec fn is_departure(deadline: Deadline, span: Span, found: Occurrence) -> Bool {
  is_occurrence(deadline, found.reference, found.day)
    and span.has(found.reference)
    and not span.has(found.day)
}

// The recurrences whose reference days are in the span, but which land outside it.
pub fn Deadline.departures(self, span: Span) -> List<Occurrence> {
  proved require drops_none(self, span)
  claim every found: Occurrence { result.has(found) == is_departure(self, span, found) }

  origins = origins_of(@steps, span)
  var listed = List<Occurrence>()
  for reference in span.first..span.last + 1 {
    invariant every found: Occurrence {
      listed.has(found) == (is_departure(self, span, found) and found.reference < reference)
    }

    if @could_reach(span, origins, reference) or not @reference_days.has(reference) { continue }
    day = follow(@steps_for(reference), reference)
      else panic("a recurrence with no date refuses its own span")
    listed.push(Occurrence { reference, day })
  }

  listed
}

// A missing date outranks a long closure, even one at an earlier step.
pub fn Deadline.date_for(self, reference: Day) -> Day {
  claim if fails Stranded.no_date(blamed) { blamed == reference and has_no_date(self, reference) }

  claim if fails Stranded.long_closure(blamed, _) {
    blamed == reference and meets_long_closure(self, reference) and not has_no_date(self, reference)
  }

  claim if succeeds {
    destination(@steps_for(reference), reference) == result
      and not meets_long_closure(self, reference)
  }

  chain = @steps_for(reference)
  var day = reference, too_far: Frozen<Step>? = none
  for at, step in chain {
    invariant destination(chain[..at], reference) == day
    invariant (too_far is not none) == any done in 0..at { goes_too_far_at(chain, reference, done) }

    landed = step.apply(day) else {
      proof steps.stays_stuck(chain, reference, at + 1)
      fail Stranded.no_date(reference)
    }

    if too_far is none and passes_long_closure(step.value, day, landed) { too_far = step }
    day = landed
  }

  if too_far is some(step) { fail Stranded.long_closure(reference, step) }
  day
}

// The days from which some steps could land in a span. They run from `first` up to, but not
// including, `end`, and there may be none.
data Origins { first: Boundary, end: Boundary }

fn Origins.has(self, day: Day) -> Bool { @first <= day < @end }

// The days from which the chain lands in the span, or could have, by how many of its steps are
// left. There's no fixed margin, because a chain can carry a date any number of years from its
// reference day.
fn origins_of(chain: [Frozen<Step>], span: Span) -> List<Origins> {
  claim are_origins(result, chain, span)

  firsts = first_to_reach(chain, span.first, :latest)
  ends = first_to_reach(chain, span.last + 1, :earliest)
  List.filled_by(firsts.size, left => Origins { first: firsts[left], end: ends[left] })
}

spec fn are_origins(origins: [Origins], chain: [Frozen<Step>], span: Span) -> Bool {
  origins.size == chain.size + 1 and every left, found in origins {
    every start: Day {
      found.has(start) == could_land_in(chain[chain.size - left..], start, span)
    }
  }
}

// A date that's set by hand can be anywhere, so it's judged by the steps that are left after it.
fn Deadline.could_reach(self, span: Span, origins: [Origins], reference: Day) -> Bool {
  proved require are_origins(origins, @steps, span)
  claim result == could_land_in(@steps_for(reference), reference, span)

  chain = @set_steps.get(reference) else return origins[@steps.size].has(reference)
  :set_by_hand(set) = chain[0].move else panic("the first of these steps sets the date")
  origins[chain.size - 1].has(set.day)
}

// They take in the span, and every reference day that could reach it.
fn Deadline.days_to_search(self, span: Span, origins: [Origins]) -> Span {
  proved require are_origins(origins, @steps, span)
  claim every reference: Day {
    if span.has(reference) or could_land_in(@steps_for(reference), reference, span) {
      result.has(reference)
    }
  }

  usual = origins[@steps.size]
  var searched = Span { first: min(usual.first, span.first), last: max(usual.end - 1, span.last) }
  for reference, _ in @set_steps {
    if searched.has(reference) or not @could_reach(span, origins, reference) { continue }
    searched = Span { first: min(searched.first, reference), last: max(searched.last, reference) }
  }

  searched
}

// The time on an ordinary day. It's none if that's outside the hours that the markets share.
pub fn DueTime.usual(self, markets: Markets) -> Minute? {
  claim every time: Minute {
    (result == time)
      == (markets.usual_hours() is some(hours) and hours.has(time) and match self {
        :at(stated) => time == stated
        :before_close(minutes) => time + minutes == hours.closes
      })
  }

  hours = try markets.usual_hours()
  time = try Minute.of(@wanted(hours.closes))
  if hours.has(time) { time } else { none }
}

// The time on this day, which a short day pulls into its hours. It's none if the markets share no
// hours that day.
pub fn DueTime.on(self, markets: Markets, day: Day) -> Minute? {
  claim if result is some(time) {
    every calendar in markets.calendars {
      calendar.hours_on(day) is some(hours) and hours.has(time)
    }
  }

  // There's a time whenever the markets share a minute, and neither end of a shared minute is
  // nearer to the one that's wanted.
  claim every other: Minute {
    if are_trading(markets, day, other) {
      result is some(time) and match self {
        :at(stated) =>
          (time - stated).abs() <= min((other - stated).abs(), (other + 1 - stated).abs())
        :before_close(minutes) => other + 1 <= time + minutes
      }
    }
  }

  // One that counts from the close is that far before it, or else at the opening.
  claim if self is :before_close(minutes) and result is some(time) {
    markets.hours_on(day) is some(hours) and time == max(hours.opens, hours.closes - minutes)
  }

  shared = try markets.hours_on(day)
  @wanted(shared.closes).clamp(shared.opens, shared.closes)
}

fn DueTime.wanted(self, closes: Minute) -> Int {
  match self {
    :at(time) => time
    :before_close(minutes) => closes - minutes
  }
}
