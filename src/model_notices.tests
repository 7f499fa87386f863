// A slow model of a notice, which shares no code with the program. It writes out both editions in
// full, knowing nothing of years, and then compares them a line at a time.
import random
import time { Date }
import ./model_deadlines { DateSetByHand, Entry, Link, Named, World }
import ./model_helpers { Refused, clock, date, pick, show }
import ./model_markets { Almanac, Place, Window }

// What the participant has: these calendars, and the deadlines at these depths of the chain.
pub data Holdings { named: Named, depths: List<Int> }

// One edition of the rules, with at most one participant.
pub data ModelEdition { world: World, participant: Holdings?, set_dates: List<DateSetByHand> = [] }
pub data Revision { was: ModelEdition, now: ModelEdition }

// The editions have much in common, and few enough short days that most years can be met.
pub fn Revision.drawn(seed: u64) -> Revision {
  var rng = random.new(seed), was = World.crowded(seed), now = World.crowded(~seed)
  for at in 0..3 {
    was.markets[at].short_days.truncate(1)
    now.markets[at].short_days.truncate(1)
    if rng.below(2) == 0 { now.markets[at] = was.markets[at] }
  }

  if rng.below(4) > 0 { now.start = was.start }
  now.chain = List.filled_by(3 + rng.below(2), depth => {
    link = was.chain[depth]
    pick(edit rng, [link, link, Link { ..link, at: none }, now.chain[depth]])
  })

  var editions = [was, now].map(world => {
    depths = List.filled_by(world.chain.size, depth => depth).filter(_ => rng.below(3) > 0)
    holdings = Holdings { named: pick(edit rng, Named.all), depths }
    ModelEdition { world, participant: if rng.below(5) > 0 { holdings } else { none } }
  })

  rng.shuffle(edit editions)
  Revision { was: editions[0], now: editions[1] }
}

// The same rules, with other dates set by hand.
pub fn Revision.of_set_dates(seed: u64) -> Revision {
  edition = Revision.drawn(seed).was
  Revision {
    was: ModelEdition { ..edition, set_dates: edition.world.draw_set_dates(seed) },
    now: ModelEdition { ..edition, set_dates: edition.world.draw_set_dates(seed +% 1) },
  }
}

// The same rules, with other years for the deadlines.
pub fn Revision.of_years(seed: u64) -> Revision {
  edition = Revision.drawn(seed).was
  Revision {
    was: ModelEdition { ..edition, world: edition.world.with_years(~seed) },
    now: ModelEdition { ..edition, world: edition.world.with_years(seed +% 1) },
  }
}

pub fn ModelEdition.text(self) -> Text {
  own = @participant else return @world.text(@set_dates)
  ids = own.depths.map(depth => "d{depth}").join(" ")
  deadlines: Text = if ids.is_empty() { "" } else { "deadlines {ids}" }
  "{@world.text(@set_dates)} participant p \"P\"; calendars {own.named.text}; {deadlines}"
}

pub type Reader = staff | participant

fn ModelEdition.almanac(self, place: Place, reader: Reader) -> Almanac? {
  has_it = reader is :staff or @participant is some(own) and own.named.text.contains(place.name)
  if has_it { Almanac(@world.markets, place) } else { none }
}

fn ModelEdition.dates(self, reader: Reader) -> Map<Text, Entry> {
  entries = @world.sweep(@set_dates).filter(entry => {
    reader is :staff or @participant is some(own) and own.depths.has(entry.depth)
  })

  Map.of(entries, entry => ("D [d{entry.depth}] for {entry.reference}", entry))
}

fn hours_text(hours: Window) -> Text {
  if hours == Window {} { "all day" } else { "{clock(hours.opens)}-{clock(hours.closes)}" }
}

// The part of a day's state that counts as a change, and the rest of its wording.
fn state(almanac: Almanac, day: Date) -> (Text, Text) {
  row = almanac.row(day)
  [_, kind, _, reason, opens, closes, ..] = row.split('|').list() else panic("a row has ten cells")
  match kind {
    "closed" => ("closed", " ({reason})")
    "short" => ("short day {opens}-{closes}", " ({reason})")
    else => ("open", if opens.is_empty() { "" } else { " {opens}-{closes}" })
  }
}

fn Revision.market_lines(self, year: Int, reader: Reader) -> List<Text> {
  var calendars = List<Text>(), days = List<Text>()
  for place in Place.all {
    was = @was.almanac(place, reader)
    now = @now.almanac(place, reader)
    if was is none and now is not none { calendars.push("{place.name}: calendar added") }
    if was is not none and now is none { calendars.push("{place.name}: calendar removed") }
    before = was else continue
    after = now else continue
    if before.usual != after.usual {
      calendars.push(
        "{place.name}: usual hours {hours_text(before.usual)} -> {hours_text(after.usual)}"
      )
    }

    for day in date("{year}-01-01").through(date("{year}-12-31")) {
      (from, to) = (state(before, day), state(after, day))
      if from.0 != to.0 {
        days.push("{show(day)}  {place.name}: {from.0}{from.1} -> {to.0}{to.1}")
      }
    }
  }

  calendars.sorted() + days.sorted_by(line => copy line["Mon ".size..])
}

fn due_text(entry: Entry) -> Text {
  show(entry.day) + (entry.time.map(minute => " {clock(minute)}") else "")
}

fn rank(entry: Entry) -> Text { "{entry.day} {entry.time.map(clock) else "99:99"}" }

data Line { section: Text, rank: Text, text: Text }

fn Revision.due_lines(self, year: Int, reader: Reader) -> List<Line> {
  before = @was.dates(reader).filter((_, entry) => entry.can_be_published())
  after = @now.dates(reader)
  var lines = List<Line>()
  for name, was in before {
    if was.day.year == year and not after.has(name) {
      lines.push(Line { section: "Withdrawn", rank: rank(was), text: "{name}: {due_text(was)}" })
    }
  }

  for name, now in after {
    if before.get(name) is some(was) {
      if was.day.year != year and now.day.year != year { continue }
      if not now.can_be_published() { fail Refused {} }
      if rank(was) == rank(now) { continue }
      section = if rank(now) < rank(was) { "Due earlier" } else { "Due later" }
      lines.push(Line {
        section,
        rank: rank(now),
        text: "{name}: {due_text(was)} -> {due_text(now)}",
      })
    } else if now.day.year == year {
      lines.push(Line { section: "New", rank: rank(now), text: "{name}: {due_text(now)}" })
    }
  }

  lines.sorted_by(line => "{line.rank} {line.text}")
}

// It fails if every notice for the year is refused.
pub fn Revision.check(self, year: Int) {
  for edition in [@was, @now] { _ = edition.world.rows(year, edition.set_dates) }
  _ = @due_lines(year, :staff)
}

pub fn Revision.notice(self, year: Int, reader: Reader) -> Text {
  lines = @market_lines(year, reader).map(text => Line { section: "Markets", rank: "", text })
    + @due_lines(year, reader)
  var text = "Changes{if reader is :staff { "" } else { " for P" }}, {year} (Brasília time)\n"
  for section in ["Markets", "Due earlier", "Due later", "New", "Withdrawn"] {
    for at, line in lines.filter(one => one.section == section) {
      if at == 0 { text += "\n{section}:\n" }
      text += "  {line.text}\n"
    }
  }

  if lines.is_empty() { "{text}\nNothing changed.\n" } else { text }
}
