// A slow model of a chain of deadlines, which shares no code with the program. It finds every date
// in one sweep that knows nothing of years.
import random
import time { Date }
import ./model_helpers { Refused, clock, date, pick, plus, whole_month }
import ./model_markets { Almanac, Market, Markets, Place, Window, markets_text }

pub table Named | text: Str | has_br: Bool | has_gulf: Bool {
  br            | "br"      | true         | false
  gulf          | "gulf"    | false        | true
  both          | "br gulf" | true         | true
}

pub table Rule       | text: Str               | sign: Int | stays: Bool {
  following          | "forward"               | 1         | false
  preceding          | "backward"              | -1        | false
  modified_following | "forward within month"  | 1         | true
  modified_preceding | "backward within month" | -1        | true
}

pub table Start      | text: Str              | is_open: Bool {
  month_start        | "day 1"                | false
  month_end          | "month end"            | false
  day_30             | "day 30"               | false
  sundays            | "every sun of jan dec" | false
  third_business_day | "3rd business day"     | true
  last_business_day  | "last business day"    | true
  business_days      | "every business day"   | true
}

pub table At | text: Str                 | minutes: Int | is_from_close: Bool {
  nine       | "09:00"                   | 540          | false
  half_noon  | "12:30"                   | 750          | false
  four       | "16:00"                   | 960          | false
  evening    | "18:30"                   | 1110         | false
  close      | "close"                   | 0            | true
  ahead      | "90 minutes before close" | 90           | true
}

pub table Years | text: Str              | first: Int | last: Int {
  unlimited     | ""                     | 0          | 9999
  ended         | "until 2027"           | 0          | 2027
  begun         | "from 2028"            | 2028       | 9999
  one_year      | "from 2027 until 2027" | 2027       | 2027
  two_years     | "from 2027 until 2028" | 2027       | 2028
}

type Distance = Int where -12 <= it <= 12

// A link with no rule counts business days.
pub data Link { named: Named, distance: Distance, rule: Rule?, at: At?, years: Years = :unlimited }
  where distance != 0 or rule is not none

pub type Chain = List<Link> where 1 <= it.size <= 4
pub data World { markets: Markets, start: Start, chain: Chain }

// A generated World is usually too sparse for a deadline to meet a short day or a short month.
pub fn World.crowded(seed: u64) -> World {
  var rng = random.new(seed), chain = List<Link>()
  for _ in 0..4 {
    distance = pick(edit rng, [-12, -3, -1, 0, 0, 1, 2, 7])
    rule: Rule? = if distance != 0 and rng.below(2) == 0 { none } else { pick(edit rng, Rule.all) }
    at = pick(edit rng, At.all.filter(one => one is not :evening))
    chain.push(Link { named: pick(edit rng, Named.all), distance, rule, at })
  }

  markets = [Market.crowded(edit rng), Market.crowded(edit rng), Market.crowded(edit rng)]
  World { markets, start: pick(edit rng, Start.all), chain }
}

// With fewer short days, a year is seldom refused for its hours.
pub fn World.roomy(seed: u64) -> World {
  var world = World.crowded(seed)
  for edit market in world.markets { market.short_days.truncate(1) }
  world
}

pub fn World.with_years(self, seed: u64) -> World {
  var rng = random.new(seed), world = self
  for edit link in world.chain {
    if rng.below(2) == 0 { link.years = pick(edit rng, Years.all) }
  }

  world
}

// A date that's set by hand, for the deadline at this depth of the chain.
pub data DateSetByHand { depth: Int, reference: Date, day: Date }

// They share a few reference days around New Year, so that one builds on another. Most are open
// days near the usual date, so that most years can still be met.
pub fn World.draw_set_dates(self, seed: u64) -> List<DateSetByHand> {
  var rng = random.new(~seed), set_dates = List<DateSetByHand>()
  for from in ["2027-02-25", "2027-12-20", "2028-01-01"] {
    for depth, link in @chain {
      if rng.below(4) > 0 { continue }
      usual = @sweep(set_dates)
          .filter(entry => entry.depth == depth and entry.reference >= date(from))
          .min_by(entry => entry.reference)
        else continue
      if set_dates.any(one => one.depth == depth and one.reference == usual.reference) { continue }
      joint = Joint(@markets, link.named)
      var day = plus(usual.day, pick(edit rng, [-150, -8, -2, -1, 0, 0, 1, 1, 2, 8, 30]))
      if not joint.is_open(day) and rng.below(5) > 0 { day = joint.next(day, 1) }
      if day.year == 2026 and day.month < 7 { continue }  // The model's holidays begin that year.
      set_dates.push(DateSetByHand { depth, reference: usual.reference, day })
    }
  }

  set_dates
}

// Each deadline is written before the one that it depends on.
pub fn World.text(self, set_dates: [DateSetByHand] = []) -> Text {
  var text = markets_text(@markets)
  for depth, link in reverse @chain {
    anchor: Text = if depth == 0 { @start.text } else { "deadline d{depth - 1}" }
    unit = if link.rule is none { "business days" } else { "days" }
    side = if link.distance > 0 { "after" } else { "before" }
    distance: Text = if link.distance == 0 { "" } else { "{link.distance.abs()} {unit} {side}" }
    text += "deadline d{depth} \"D\"; calendars {link.named.text};"
    text += "due {distance} {anchor} {link.years.text};"
    if @stated_rule(depth) is some(rule) { text += "if closed {rule.text};" }
    if link.at is some(at) { text += "at {at.text};" }
    for set in set_dates {
      if set.depth == depth { text += "for {set.reference} due {set.day};" }
    }
  }

  text
}

// A deadline that's always on an open day can't have a rule.
fn World.stated_rule(self, depth: Int) -> Rule? {
  link = @chain[depth]
  if depth == 0 and @start.is_open and link.distance == 0 { none } else { link.rule }
}

// The calendars that one link names.
data Joint { almanacs: List<Almanac> }

fn Joint.new(markets: Markets, named: Named) -> Joint {
  places =
    Place.all.filter(place => place is :br and named.has_br or place is :gulf and named.has_gulf)
  Joint { almanacs: places.map(place => Almanac(markets, place)) }
}

fn Joint.is_open(self, day: Date) -> Bool { @almanacs.all(almanac => almanac.is_open(day)) }

fn Joint.without_holidays(self) -> Joint {
  Joint { almanacs: @almanacs.map(almanac => Almanac { place: almanac.place }) }
}

fn Joint.next(self, start: Date, sign: Int) -> Date {
  var day = plus(start, sign)
  while not @is_open(day) { day = plus(day, sign) }
  day
}

fn Joint.is_reference(self, start: Start, day: Date) -> Bool {
  is_month_end = plus(day, 1).day == 1
  match start {
    :month_start | :third_business_day => day.day == 1
    :month_end | :last_business_day => is_month_end
    :day_30 => if day.month == 2 { is_month_end } else { day.day == 30 }
    :sundays => day.weekday() == 7 and day.month is 1 | 12
    :business_days => @is_open(day)
  }
}

// Where the chain starts, for one of its reference days.
fn Joint.anchor(self, start: Start, reference: Date) -> Date {
  if start is not :third_business_day | :last_business_day { return reference }
  open = whole_month(reference).filter(day => @is_open(day))
  open[if start is :third_business_day { 2 } else { open.size - 1 }]
}

fn Joint.land(self, link: Link, start: Date) -> Date {
  rule = link.rule else {
    var day = start
    for _ in 0..link.distance.abs() { day = @next(day, link.distance.sign()) }
    return day
  }

  nominal = plus(start, link.distance)
  if @is_open(nominal) { return nominal }
  moved = @next(nominal, rule.sign)
  if rule.stays and moved.month != nominal.month { @next(nominal, -rule.sign) } else { moved }
}

fn Joint.closed_days(self, one: Date, other: Date) -> List<Date> {
  span = if one < other { one.through(other) } else { other.through(one) }
  span.filter(day => not @is_open(day))
}

fn Joint.holidays(self, one: Date, other: Date) -> List<Date> {
  @closed_days(one, other).filter(day => @almanacs.all(almanac => not almanac.is_weekend(day)))
}

fn Joint.obstacles(self, link: Link, start: Date, landed: Date) -> List<Date> {
  rule = link.rule else return @holidays(start, landed).filter(day => day != start)

  // It tried the stated way first, as far as an open day or the edge of its month.
  nominal = plus(start, link.distance)
  if @is_open(nominal) { return [] }
  tried = @closed_days(nominal, @next(nominal, rule.sign))
    .filter(day => not rule.stays or day.month == nominal.month)
  Set.of(tried + @closed_days(nominal, landed)).keys().sorted()
}

// With no day, these are the usual hours.
fn Joint.hours(self, day: Date?) -> Window {
  var shared = Window {}
  for almanac in @almanacs {
    own = if day is some(asked) { almanac.hours(asked) } else { almanac.usual }
    shared = shared.narrowed(own.opens, own.closes)
  }

  shared
}

fn At.wanted(self, hours: Window) -> Int {
  if @is_from_close { hours.closes - @minutes } else { @minutes }
}

// It's none if the link states no time, or there are no hours to have one in.
fn Joint.time(self, link: Link, day: Date) -> Int? {
  hours = @hours(day)
  if hours.opens >= hours.closes { return none }
  max(hours.opens, min(hours.closes, (try link.at).wanted(hours)))
}

data When { day: Date, time: Int? }

// This is 1 if it's later than the other, -1 if it's earlier, and 0 if neither can be said.
fn When.compare(self, other: When) -> Int {
  if @day != other.day {
    return if @day < other.day { -1 } else { 1 }
  }

  if @time is some(own) and other.time is some(others) { (own - others).sign() } else { 0 }
}

// Whether every deadline's time makes sense on an ordinary day.
pub fn World.is_well_formed(self) -> Bool {
  @chain.all(link => {
    at = link.at else return true
    usual = Joint(@markets, link.named).hours(none)
    usual.opens <= at.wanted(usual) <= usual.closes
      and not (at.is_from_close and usual == Window {})
  })
}

pub data Entry {
  depth: Int,
  named: Named,
  reference: Date,
  day: Date,
  time: Int?,
  shifts: List<Text>,
  route: List<Date>,      // Where each link landed, up to this one.
  obstacles: List<Date>,  // The closed days that made a difference on the way.
  usual_time: Int?,
  is_out_of_order: Bool,
  set_at: Int?,    // The last link so far whose date was set by hand. The route begins there.
  has_date: Bool,  // If not, a set date broke a rule, and `day` is where it would have landed.
}

pub fn Entry.can_be_published(self) -> Bool {
  @has_date and not @is_out_of_order and (@usual_time is none or @time is not none)
}

// What lands in the year or has its reference day there.
pub fn World.entries(self, year: Int, set_dates: [DateSetByHand] = []) -> List<Entry> {
  all = @sweep(set_dates)
  if all.any(entry => entry.reference.year == year and not entry.has_date) { fail Refused {} }
  if all.any(entry => entry.day.year == year and not entry.can_be_published()) { fail Refused {} }
  all.filter(entry => entry.day.year == year or entry.reference.year == year)
}

// Every recurrence near 2027 and 2028, in the timetable's order. A link is shifted if it would have
// landed elsewhere with no holidays and no rule for closed days.
pub fn World.sweep(self, set_dates: [DateSetByHand] = []) -> List<Entry> {
  joints = @chain.map(link => Joint(@markets, link.named))
  plain = joints.map(joint => joint.without_holidays())
  var entries = List<Entry>()
  for reference in date("2026-07-01").through(date("2029-06-30")) {
    if not joints[0].is_reference(@start, reference) { continue }
    var day = joints[0].anchor(@start, reference), follows_shift = false
    var route = List<Date>(), obstacles = joints[0].holidays(reference, day)
    if not @start.is_open { obstacles.clear() }
    var set_at: Int? = none, has_date = true
    for depth, link in @chain {
      if reference.year < link.years.first or link.years.last < reference.year { break }
      set = set_dates.first_where(one => one.depth == depth and one.reference == reference)?.day
      landed = set else joints[depth].land(link, day)
      skipped_holiday = set is none
        and (link.rule is none and landed != plain[depth].land(link, day)
          or depth == 0 and day != plain[0].anchor(@start, reference))
      was_moved = set is none and link.rule is not none and landed != plus(day, link.distance)
      follows_a_date = has_date
      if set is none {
        route.push(landed)
        obstacles.append(joints[depth].obstacles(link, day, landed))
      } else {
        leaves_month = follows_a_date
          and @stated_rule(depth) is some(rule)
          and rule.stays
          and landed.with_day(1) != plus(day, link.distance).with_day(1)
        has_date = joints[depth].is_open(landed) and not leaves_month
        set_at = depth
        route = [landed]
        obstacles.clear()
        follows_shift = false
      }

      usual_time = link.at.map(at => at.wanted(joints[depth].hours(none)))
      time = joints[depth].time(link, landed)
      var is_out_of_order = false
      if depth > 0 and follows_a_date {
        previous = When { day, time: joints[depth - 1].time(@chain[depth - 1], day) }
        is_out_of_order = When { day: landed, time }.compare(previous) * link.distance < 0
      }

      var shifts = List<Text>()
      if set is not none { shifts.push("date set by hand") }
      if @start is :day_30 and reference.day != 30 and set_at is none {
        shifts.push("month too short")
      }

      if follows_shift { shifts.push("follows a shifted date") }
      if skipped_holiday { shifts.push("holiday not counted") }
      if was_moved { shifts.push("moved off a closed day") }
      if time is not none and time != usual_time { shifts.push("time changed by a short day") }
      entries.push(Entry {
        depth,
        named: link.named,
        reference,
        day: landed,
        time,
        shifts,
        route,
        obstacles,
        usual_time,
        is_out_of_order,
        set_at,
        has_date,
      })

      if skipped_holiday or was_moved or set is not none { follows_shift = true }
      day = landed
    }
  }

  entries.sorted_by(entry => (entry.day, entry.time else 9999, -entry.depth))
}

// Its row in timetable.csv, with a bar between its cells.
pub fn Entry.row(self) -> Text {
  calendars = @named.text.replace(" ", "+")
  "{@day}|deadline|d{@depth}|D|||{@time.map(clock) else ""}|{calendars}|{@reference}|{@shifts.join(", ")}"
}

// All the rows of the year's timetable.csv.
pub fn World.rows(self, year: Int, set_dates: [DateSetByHand] = []) -> List<Text> {
  landed = @entries(year, set_dates).filter(entry => entry.day.year == year)
  rows = model_markets.rows(@markets, year) + landed.map(entry => entry.row())
  rows.sorted_by(row => copy row[..10])
}
