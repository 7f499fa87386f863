// Whether a deadline was shifted, and the explanation of how it got its date.
import time
import ./business { Direction, Roll }
import ./calendars { Markets, show_time }
import ./days { Day, date_of, month_span, show }
import ./deadlines { Deadline, Occurrence }
import ./steps { Step, destination }

part shifts_terms, proofs/explanations

pub table Shift | label: Str {
  short_month   | "month too short"
  set_by_hand   | "date set by hand"
  inherited     | "follows a shifted date"
  holiday       | "holiday not counted"
  closed_day    | "moved off a closed day"
  short_day     | "time changed by a short day"
}

// A step, as it was taken for one occurrence.
data Stage { step: Frozen<Step>, start: Day, landed: Day }

fn retrace(deadline: Deadline, reference: Day) -> List<Stage> {
  claim result.size == deadline.steps_for(reference).size
  claim every at, stage in result { stage_at(deadline, reference, at) == stage }

  chain = deadline.steps_for(reference)
  var stages = List<Stage>(), start = reference
  for at, step in chain {
    invariant destination(chain[..at], reference) == start

    landed = step.apply(start) else panic("an occurrence's steps have been taken before")
    stages.push(Stage { step, start, landed })
    start = landed
  }

  stages
}

// The ways in which an occurrence was shifted, if there are any.
pub fn shifts_of(deadline: Deadline, occurrence: Occurrence) -> List<Shift> {
  claim are_its_shifts(result, deadline, occurrence)

  var found = List<Shift>()
  if missing_day(deadline, occurrence.reference) is not none { found.push(:short_month) }
  stages = retrace(deadline, occurrence.reference)
  for at, stage in stages {
    invariant every shift: Shift {
      found.has(shift)
        == (shift is :short_month and is_month_too_short(deadline, occurrence.reference)
          or any done in 0..at { shift_at(deadline, occurrence.reference, done) == shift })
    }

    own = stage.shift() else continue
    found.push_unique(if stage.step.deadline_id == deadline.id { own } else { :inherited })
  }

  if time_change(deadline, occurrence.day) is not none { found.push(:short_day) }
  found
}

// How the step shifted its own deadline. A date that's set by hand counts, even the usual one.
fn Stage.shift(self) -> Shift? {
  if @step.move is :set_by_hand(_) { return :set_by_hand }
  if @obstacles().is_empty() { return none }
  if @step.move is :calendar_days(_, _) { :closed_day } else { :holiday }
}

// The closed days that made a difference to where the step landed. A count of business days is
// expected to pass over weekends, so only holidays shift it.
fn Stage.obstacles(self) -> List<Day> {
  claim every day: Day { result.has(day) == is_obstacle(self, day) }
  claim if @step.apply(@start) == @landed { result.is_empty() == not is_shifted(self) }

  markets = @step.markets
  passed = match @step.move {
    :calendar_days(offset, roll) =>
      return closed_between(markets, @far_end(roll, @start + offset), @landed)
    :business_days(:forward, _) => closed_between(markets, @start + 1, @landed)
    :business_days(:backward, _) => closed_between(markets, @start - 1, @landed)
    :nth_business_day(_) => closed_between(markets, month_span(@start).first, @landed)
    :last_business_day => closed_between(markets, month_span(@start).last, @landed)
    :set_by_hand(_) => return []
  }

  passed.filter(day => not markets.is_weekend(day))
}

// One that turned around was barred all the way to the edge of its month.
fn Stage.far_end(self, roll: Roll, nominal: Day) -> Day {
  if not @has_turned(roll, nominal) { return nominal }
  month = month_span(nominal)
  if roll.direction is :forward { month.last } else { month.first }
}

fn Stage.has_turned(self, roll: Roll, nominal: Day) -> Bool {
  @landed != nominal and direction_of(@landed - nominal) != roll.direction
}

// The ends are included, and may be in either order.
fn closed_between(markets: Markets, one: Day, other: Day) -> List<Day> {
  claim every day: Day {
    result.has(day) == (is_between(day, one, other) and not markets.is_open(day))
  }

  var closed = List<Day>()
  for day in min(one, other)..=max(one, other) {
    if not markets.is_open(day) { closed.push(day) }
  }

  closed
}

// The day of the month that the deadline asks for, if this month is too short to have it. That
// makes no difference once a date is set by hand.
fn missing_day(deadline: Deadline, reference: Day) -> Int? {
  if deadline.set_steps.has(reference) { return none }
  :on(pattern) = deadline.reference_days else return none
  if pattern.shape is :monthly(number) and number != date_of(reference).day { number } else { none }
}

data TimeChange { usual: calendars.Minute, actual: calendars.Minute }

fn time_change(deadline: Deadline, day: Day) -> TimeChange? {
  claim (result is not none) == is_time_changed(deadline, day)

  due = try deadline.time
  usual = try due.usual(deadline.markets())
  actual = try due.on(deadline.markets(), day)
  if actual == usual { none } else { TimeChange { usual, actual } }
}

// The whole way from the reference day, a line at a time. It includes the deadlines that this one
// depends on, since those may be in another year's calendar, or not in this participant's.
pub fn explain(deadline: Deadline, occurrence: Occurrence) -> List<Text> {
  // It tells of each step, and of everything that shifted the date.
  claim every at in 0..deadline.steps_for(occurrence.reference).size {
    if stage_at(deadline, occurrence.reference, at) is some(stage) {
      result.has(stage.line()) and every day: Day {
        if is_obstacle(stage, day) { result.has(stage.obstacle_line(day)) }
      }
    }
  }

  claim if is_month_too_short(deadline, occurrence.reference) {
    missing_day(deadline, occurrence.reference) is some(number)
      and result.has(short_month_line(occurrence.reference, number))
  }

  claim if is_time_changed(deadline, occurrence.day) {
    time_change(deadline, occurrence.day) is some(change) and result.has(change.line(deadline))
  }

  var lines: List<Text> = ["The reference day is {show(occurrence.reference)}."]
  if missing_day(deadline, occurrence.reference) is some(number) {
    lines.push(short_month_line(occurrence.reference, number))
  }

  stages = retrace(deadline, occurrence.reference)
  for at, stage in stages {
    invariant every done in stages[..at] {
      lines.has(done.line()) and every day: Day {
        if is_obstacle(done, day) { lines.has(done.obstacle_line(day)) }
      }
    }

    lines.push(stage.line())
    lines.append(stage.obstacles().map(day => stage.obstacle_line(day)))
  }

  if time_change(deadline, occurrence.day) is some(change) {
    lines.push(change.line(deadline))
    lines.append(why_short(deadline.markets(), occurrence.day))
  }

  lines
}

fn short_month_line(reference: Day, number: Int) -> Text {
  "  {month_name(reference)} has no day {number}, so its last day is used."
}

fn TimeChange.line(self, deadline: Deadline) -> Text {
  "{deadline.id}: the time moves from {show_time(@usual)} to {show_time(@actual)}."
}

fn Stage.line(self) -> Text { "{@step.deadline_id}: {@describe()}." }

fn Stage.obstacle_line(self, day: Day) -> Text { "  {why_closed(@step.markets, day)}." }

fn Stage.describe(self) -> Text {
  markets = @step.markets.show()
  match @step.move {
    :calendar_days(0, roll) => "{show(@start)} {@describe_roll(roll, @start)}"
    :calendar_days(offset, roll) => {
      distance = "{offset.abs().with_noun("day", "days")} {preposition(direction_of(offset))}"
      "{distance} {show(@start)} is {show(@start + offset)}, which {@describe_roll(roll, @start + offset)}"
    }
    :business_days(direction, count) => {
      distance =
        "{count.with_noun("business day", "business days")} of {markets} {preposition(direction)}"
      "{distance} {show(@start)} is {show(@landed)}"
    }
    :nth_business_day(count) =>
      "business day {count} of {month_name(@start)} in {markets} is {show(@landed)}"
    :last_business_day =>
      "the last business day of {month_name(@start)} in {markets} is {show(@landed)}"
    :set_by_hand(_) => "the date is set by hand to {show(@landed)}"
  }
}

table preposition(direction: Direction) -> Str {
  :forward  => "after"
  :backward => "before"
}

fn Stage.describe_roll(self, roll: Roll, nominal: Day) -> Text {
  if @landed == nominal { return "is open in {@step.markets.show()}" }
  outcome = "so it moves {direction_of(@landed - nominal).name} to {show(@landed)}"
  if not @has_turned(roll, nominal) { return "is closed, {outcome}" }
  "is closed. Moving {roll.direction.name} would leave {month_name(nominal)}, {outcome}"
}

fn direction_of(offset: Int) -> Direction {
  if offset > 0 { :forward } else { :backward }
}

fn month_name(day: Day) -> Str { time.month_names[date_of(day).month - 1] }

fn why_closed(markets: Markets, day: Day) -> Text {
  reasons = markets.calendars
    .filter(calendar => not calendar.is_open(day))
    .map(calendar => "{calendar.id} ({calendar.closures(day).join(", ")})")
  "{show(day)} is closed in {reasons.join(" and ")}"
}

fn why_short(markets: Markets, day: Day) -> List<Text> {
  markets.calendars.filter_map(calendar => {
    names = calendar.short_day_names(day)
    if names.is_empty() { return none }
    hours = calendar.hours_on(day) else panic("the deadline has a time on this day")
    "  {calendar.id} is open only {hours.show()} ({names.join(", ")})."
  })
}
