// Compares whole years, from the text of their rules, with a slow model that shares no code with
// the program.
import time { Date }
import ./helpers { rules }

// These are within days of each other around New Year, so that holidays and deadlines collide.
table Feast | text: Str | month: Int | day: Int {
  dec_29    | "dec 29"  | 12         | 29
  dec_30    | "dec 30"  | 12         | 30
  dec_31    | "dec 31"  | 12         | 31
  jan_1     | "jan 1"   | 1          | 1
  jan_2     | "jan 2"   | 1          | 2
  jan_3     | "jan 3"   | 1          | 3
}

table Named | text: Str | has_br: Bool | has_gulf: Bool {
  br        | "br"      | true         | false
  gulf      | "gulf"    | false        | true
  both      | "br gulf" | true         | true
}

table Rule           | text: Str               | sign: Int | stays: Bool {
  following          | "forward"               | 1         | false
  preceding          | "backward"              | -1        | false
  modified_following | "forward within month"  | 1         | true
  modified_preceding | "backward within month" | -1        | true
}

table Start          | text: Str {
  month_start        | "day 1"
  month_end          | "month end"
  sundays            | "every sun of jan dec"
  third_business_day | "3rd business day"
  last_business_day  | "last business day"
  business_days      | "every business day"
}

type Distance = Int where -12 <= it <= 12

// A link with no rule counts business days.
data Link { named: Named, distance: Distance, rule: Rule? } where distance != 0
type Chain = List<Link> where 1 <= it.size <= 4
data World { br: Set<Feast>, gulf: Set<Feast>, start: Start, chain: Chain }

fn World.text(self) -> Text {
  var text = "calendar br;"
  for feast in @br { text += "holiday \"H\" {feast.text};" }
  text += "calendar gulf; weekend fri sat;"
  for feast in @gulf { text += "holiday \"H\" {feast.text};" }
  for at, link in reverse @chain {
    anchor: Text = if at == 0 { @start.text } else { "deadline d{at - 1}" }
    unit = if link.rule is none { "business days" } else { "days" }
    side = if link.distance > 0 { "after" } else { "before" }
    text += "deadline d{at} \"D\"; calendars {link.named.text};"
    text += "due {link.distance.abs()} {unit} {side} {anchor};"
    if link.rule is some(rule) { text += "if closed {rule.text};" }
  }

  text
}

fn plus(date: Date, count: Int) -> Date { date.plus_days(count) else panic("it's near 2027") }

fn is_feast(feasts: Set<Feast>, date: Date) -> Bool {
  feasts.any(feast => feast.month == date.month and feast.day == date.day)
}

fn World.is_open(self, named: Named, date: Date) -> Bool {
  if named.has_br and (date.weekday() is 6 | 7 or is_feast(@br, date)) { return false }
  not (named.has_gulf and (date.weekday() is 5 | 6 or is_feast(@gulf, date)))
}

fn World.next(self, named: Named, start: Date, sign: Int) -> Date {
  var date = plus(start, sign)
  while not @is_open(named, date) { date = plus(date, sign) }
  date
}

// Where the chain starts, if this is one of its reference days.
fn World.anchor(self, date: Date) -> Date? {
  is_reference = match @start {
    :month_start | :third_business_day => date.day == 1
    :month_end | :last_business_day => plus(date, 1).day == 1
    :sundays => date.weekday() == 7 and date.month is 1 | 12
    :business_days => @is_open(@chain[0].named, date)
  }

  if not is_reference { return none }
  if @start is not :third_business_day | :last_business_day { return date }
  open =
    date.with_day(1).through(date.with_day(31)).filter(other => @is_open(@chain[0].named, other))
  open[if @start is :third_business_day { 2 } else { open.size - 1 }]
}

fn World.land(self, link: Link, start: Date) -> Date {
  rule = link.rule else {
    var date = start
    for _ in 0..link.distance.abs() { date = @next(link.named, date, link.distance.sign()) }
    return date
  }

  nominal = plus(start, link.distance)
  if @is_open(link.named, nominal) { return nominal }
  moved = @next(link.named, nominal, rule.sign)
  if rule.stays and moved.month != nominal.month {
    @next(link.named, nominal, -rule.sign)
  } else {
    moved
  }
}

// Every deadline from 2027 to 2028, found in one sweep that knows nothing of years. One is shifted
// if any link up to it would have landed elsewhere with no holidays and no rule for closed days.
fn World.expected(self) -> List<Text> {
  plain = World { ..self, br: Set(), gulf: Set() }
  var rows = List<Text>()
  for reference in Date { year: 2026, month: 8, day: 1 }.through(Date {
    year: 2029,
    month: 5,
    day: 31,
  }) {
    var date = @anchor(reference) else continue
    var is_shifted = plain.anchor(reference) != date
    for at, link in @chain {
      unshifted = if link.rule is none { plain.land(link, date) } else { plus(date, link.distance) }
      date = @land(link, date)
      if date != unshifted { is_shifted = true }
      if date.year is 2027 | 2028 { rows.push("{date} d{at} {reference} {is_shifted}") }
    }
  }

  rows.sorted()
}

test "two years, generated apart, have the dates and the shifts of one sweep across both" (
  world: World,
) {
  book = rulebook.load(rules(world.text()))
  var rows = List<Text>()
  for page in Agenda(book, 2027).days + Agenda(book, 2028).days {
    for due in page.due {
      reference = days.date_of(due.occurrence.reference)
      rows.push(
        "{days.date_of(page.day)} {due.deadline.id} {reference} {not due.shifts.is_empty()}"
      )
    }
  }

  expect rows.sorted() == world.expected()
}
