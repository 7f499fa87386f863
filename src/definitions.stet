// Reads rules files into definitions, which still refer to each other by id.
import ./business { Count, Direction, Roll }
import ./calendars { Calendar, Minute, ShortDay }
import ./day_index { DayIndex }
import ./days { Day, Weekday, date_of }
import ./deadlines { DueTime }
import ./patterns { Offset, Pattern, Years }
import ./phrases
import ./steps { Move }
import ./words { Line, Place }

pub data Source { name: Text, text: Text }

// The ids that a line refers to.
pub data References { place: Place, ids: List<Text> = [] }

pub data CalendarDefinition { calendar: Calendar, holidays_from: References }

// What a deadline is counted from.
pub type Anchor = on(Pattern) | every_business_day(Years) | deadline(id: Text, Years)

// A line such as `for 2027-07-31 due 2027-07-30`.
pub data ForLine { place: Place, reference: Day, day: Day }

// The line that sets this reference day's date, if any does.
pub spec fn line_for(lines: [ForLine], reference: Day) -> ForLine? {
  lines.first_where(line => line.reference == reference)
}

pub data DeadlineDefinition {
  place: Place,
  id: Text,
  title: Text,
  calendars: References,
  anchor: Anchor,
  moves: List<Move>,
  time: DueTime?,
  for_lines: List<ForLine>,  // As they were written. Any that share a reference day agree.
} where moves.size > 0 and (anchor is not :deadline(_, _) or moves.size == 1)

pub data ParticipantDefinition { title: Text, calendars: References, deadlines: References }

// Each Map is in the order that its definitions were written.
pub data Definitions {
  calendars: Map<Text, CalendarDefinition> = Map(),
  deadlines: Map<Text, DeadlineDefinition> = Map(),
  participants: Map<Text, ParticipantDefinition> = Map(),
}

type Kind = calendar | deadline | participant

// A heading, read as far as its id, and the lines up to the next one.
type Block { kind: Kind, id: Text, heading: Line, lines: List<Line> = [] }

pub fn parse(sources: [Source]) -> Definitions {
  var all = Definitions {}, places = Map<Text, Place>()
  for source in sources {
    var blocks = split_blocks(source)
    for edit block in blocks {
      id = block.id
      name = "{block.kind.name} {id}"
      if places.get(name) is some(earlier) {
        fail block.heading.place.mistake("{name} is already defined at {earlier.show()}")
      }

      places[name] = block.heading.place
      match block.kind {
        :calendar => all.calendars[id] = read_calendar(edit block)
        :deadline => all.deadlines[id] = read_deadline(edit block)
        :participant => all.participants[id] = read_participant(edit block)
      }

      block.heading.finish()
    }
  }

  all
}

fn split_blocks(source: Source) -> List<Block> {
  var blocks = List<Block>()
  for index, text in source.text.trim_prefix("\u{feff}").lines() {
    var line = Line(Place { file: source.name, line: index + 1 }, text)
    if line.is_done() { continue }
    if line.accept(word => Kind.from_name(word)) is some(kind) {
      id = line.id()
      blocks.push(Block { kind, id, heading: line })
      continue
    }

    edit block = blocks.last() else fail line.expected(one_of(Kind.all.map(kind => kind.name)))
    keywords = keywords_of(block.kind)
    if not keywords.any(keyword => line.is_at(keyword)) { fail line.expected(one_of(keywords)) }
    block.lines.push(line)
  }

  blocks
}

fn keywords_of(kind: Kind) -> List<Str> {
  match kind {
    :calendar => ["weekend", "hours", "holiday", "holidays from", "short"]
    :deadline => ["calendars", "due", "if closed", "at", "for"]
    :participant => ["calendars", "deadlines"]
  }
}

fn one_of(keywords: [Str]) -> Text { "one of {keywords.map(keyword => "`{keyword}`").join(", ")}" }

// Reads the rest of each line that begins with the keyword.
fn Block.repeated<T: Owned>(
  edit self,
  keyword: Str,
  read_rest: fn(edit Line) -> T fails words.Mistake,
) -> List<T> {
  var values = List<T>()
  for edit line in @lines {
    if not line.eat(keyword) { continue }
    values.push(read_rest(edit line))
    line.finish()
  }

  values
}

fn Block.optional<T: Owned>(
  edit self,
  keyword: Str,
  read_rest: fn(edit Line) -> T fails words.Mistake,
) -> T? {
  if @lines.filter(line => line.is_at(keyword)).get(1) is some(second) {
    fail second.place.mistake("{@kind.name} {@id} has more than one `{keyword}` line")
  }

  var values = @repeated(keyword, read_rest)
  values.pop()
}

fn Block.required<T: Owned>(
  edit self,
  keyword: Str,
  read_rest: fn(edit Line) -> T fails words.Mistake,
) -> T {
  @optional(keyword, read_rest) else fail @mistake("needs a `{keyword}` line")
}

fn Block.mistake(self, message: Str) -> words.Mistake {
  @heading.place.mistake("{@kind.name} {@id} {message}")
}

fn Block.optional_references(edit self, keyword: Str) -> References {
  @optional(keyword, read_references) else References { place: @heading.place }
}

fn read_references(edit line: Line) -> References {
  var references = References { place: line.place }
  for id in line.ids() {
    if references.ids.has(id) { fail line.place.mistake("{id} is named twice") }
    references.ids.push(id)
  }

  references
}

fn read_calendar(edit block: Block) -> CalendarDefinition {
  var calendar = Calendar { id: block.id }
  if block.optional("weekend", read_weekend) is some(weekend) { calendar.weekend = weekend }
  if block.optional("hours", phrases.read_hours) is some(hours) { calendar.hours = hours }
  calendar.holidays = DayIndex(block.repeated("holiday", read_holiday))
  calendar.short_days = DayIndex(block.repeated("short", read_short_day))
  holidays_from = block.optional_references("holidays from")
  CalendarDefinition { calendar, holidays_from }
}

fn read_weekend(edit line: Line) -> List<Weekday> {
  if line.eat("none") {
    []
  } else {
    line.need_list("a day of the week, or `none`", phrases.to_weekday)
  }
}

fn read_holiday(edit line: Line) -> Frozen<calendars.Occasion> {
  name = line.title()
  Frozen.of(phrases.read_occasion(edit line, name))
}

fn read_short_day(edit line: Line) -> Frozen<ShortDay> {
  name = line.title()
  hours = phrases.read_hours(edit line)
  Frozen.of(ShortDay { occasion: phrases.read_occasion(edit line, name), hours })
}

fn read_participant(edit block: Block) -> ParticipantDefinition {
  ParticipantDefinition {
    title: block.heading.title(),
    calendars: block.required("calendars", read_references),
    deadlines: block.optional_references("deadlines"),
  }
}

// The "2 business days before" of a `due` line.
type Distance = calendar_days(Offset) | business_days(Direction, Count)

// What a `due` line says. An anchor such as "last business day" is a pattern, and a move from its
// day.
data DueLine { distance: Distance?, anchor: Anchor, anchor_move: Move? = none }

fn read_deadline(edit block: Block) -> DeadlineDefinition {
  title = block.heading.title()
  named = block.required("calendars", read_references)
  due = block.required("due", read_due)
  roll = block.optional("if closed", read_roll)
  time = block.optional("at", read_time)
  for_lines = block.repeated("for", read_for_line)
  moves = plan_moves(block, due, roll)
  check_one_date_each(block.id, for_lines)
  DeadlineDefinition {
    place: block.heading.place,
    id: block.id,
    title,
    calendars: named,
    anchor: due.anchor,
    moves,
    time,
    for_lines,
  }
}

fn read_for_line(edit line: Line) -> ForLine {
  reference = phrases.read_date(edit line)
  if not line.eat("due") { fail line.expected("`due`") }
  day = phrases.read_date(edit line)
  ForLine { place: line.place, reference, day }
}

fn check_one_date_each(id: Str, lines: [ForLine]) {
  // Only two different dates for one reference day are refused.
  claim fails == any one in lines {
    any other in lines { one.reference == other.reference and one.day != other.day }
  }

  // So no line is lost or invented when the first for each reference day stands for them all.
  claim if succeeds {
    (every line in lines {
      line_for(lines, line.reference) is some(kept) and kept.day == line.day
    })
      and every reference: Day {
        if line_for(lines, reference) is some(kept) {
          kept.reference == reference and lines.has(kept)
        }
      }
  }

  var dates = Map<Day, Day>()
  for at, line in lines {
    invariant every done in lines[..at] { dates.get(done.reference) == done.day }
    invariant every reference, day in dates {
      any done in lines[..at] { done.reference == reference and done.day == day }
    }

    if dates.get_or_insert(line.reference, line.day) != line.day {
      fail line.place.mistake("deadline {id} has more than one date for {date_of(line.reference)}")
    }
  }
}

// There's no default rule for a closed day. Nor is a rule allowed where it could never apply, since
// its `within month` would promise something that the count doesn't keep.
fn plan_moves(block: Block, due: DueLine, roll: Roll?) -> List<Move> {
  // The stated rule or count is the last move, so nothing can undo it.
  claim if succeeds and roll is some(rule) {
    result.last() is some(:calendar_days(_, kept)) and kept == rule
  }

  claim if succeeds and due.distance is some(:calendar_days(stated)) and stated != 0 {
    result.last() is some(:calendar_days(kept, _)) and kept == stated
  }

  claim if succeeds and due.distance is some(:business_days(direction, count)) {
    result.last() == :business_days(direction, count)
  }

  var moves = List<Move>()
  if due.anchor_move is some(move) { moves.push(move) }
  if due.distance is some(:business_days(direction, count)) {
    moves.push(:business_days(direction, count))
  }

  offset = if due.distance is some(:calendar_days(number)) { number } else { 0 }
  if offset != 0 or moves.is_empty() {
    rule = roll else fail block.mistake("can fall on a closed day, so it needs an `if closed` line")
    moves.push(:calendar_days(offset, rule))
  } else if roll is not none {
    fail block.mistake("counts business days, so its `if closed` line would never apply")
  }

  moves
}

fn read_due(edit line: Line) -> DueLine {
  distance = read_distance(edit line)
  if line.eat("deadline") {
    id = line.id()
    return DueLine { distance, anchor: :deadline(id, phrases.read_years(edit line)) }
  }

  if line.eat("every business day") {
    // This leaves an open day where it is. It's there because a deadline has at least one step.
    stay: Move = :calendar_days(0, Roll { direction: :forward })
    years = phrases.read_years(edit line)
    return DueLine { distance, anchor: :every_business_day(years), anchor_move: stay }
  }

  if line.eat("last business day") {
    month_end = phrases.read_limits(edit line, :month_end)
    return DueLine { distance, anchor: :on(month_end), anchor_move: :last_business_day }
  }

  // An ordinal can also begin a pattern, as in "3rd wed".
  var ahead = copy line
  if ahead.accept(word => Count.of(try phrases.to_ordinal(word))) is some(count)
      and ahead.eat("business day") {
    line = ahead
    month_start = phrases.read_limits(edit line, :monthly(1))
    return DueLine { distance, anchor: :on(month_start), anchor_move: :nth_business_day(count) }
  }

  DueLine { distance, anchor: :on(phrases.read_pattern(edit line)) }
}

fn read_distance(edit line: Line) -> Distance? {
  number = try line.accept(phrases.to_number)
  count = Count.of(number) else fail line.place.mistake("a count of days starts at 1")
  offset = Offset.of(count) else fail line.place.mistake("no two dates are {count} days apart")
  is_business = line.eat("business")
  if not (line.eat("days") or line.eat("day")) { fail line.expected("`days` or `business days`") }
  is_after = line.eat("after")
  if not (is_after or line.eat("before")) { fail line.expected("`before` or `after`") }
  if is_business {
    return :business_days(if is_after { :forward } else { :backward }, count)
  }

  :calendar_days(if is_after { offset } else { -offset })
}

fn read_roll(edit line: Line) -> Roll {
  direction = line.need("`forward` or `backward`", word => Direction.from_name(word))
  Roll { direction, within_month: line.eat("within month") }
}

fn read_time(edit line: Line) -> DueTime {
  if line.accept(phrases.to_time) is some(time) { return :at(time) }
  if line.eat("close") { return :before_close(0) }
  forms = "a time such as `16:00`, `close` or `30 minutes before close`"
  minutes = line.need(forms, word => Minute.of(try phrases.to_number(word)))
  if not (line.eat("minutes before close") or line.eat("minute before close")) {
    fail line.expected("`minutes before close`")
  }

  :before_close(minutes)
}
