// A slow model of calendars, which shares no code with the program. The program asks of a day
// whether a rule matches it, but this lists each rule's days.
import random { Rng }
import time { Date }
import ./model_helpers { Refused, clock, date, pick, plus, whole_month }

// The first six are within days of each other around New Year, so that they collide with deadlines.
pub table Feast | text: Str {
  dec_29        | "dec 29"
  dec_30        | "dec 30"
  dec_31        | "dec 31"
  jan_1         | "jan 1"
  jan_2         | "jan 2"
  jan_3         | "jan 3"
  leap_day      | "feb 29"
  carnival      | "easter -47"
  easter        | "easter"
  corpus        | "easter +60"
  before_easter | "easter -110"
  memorial      | "last mon of may"
  thanksgiving  | "4th thu of nov"
  day_30        | "day 30"
  month_end     | "month end"
  tuesdays      | "every tue of feb dec"
  strike        | "2027-12-27 to 2028-01-04"
  new_feast     | "day 3 from 2028"
  old_feast     | "day 1 until 2027"
}

pub table Observed | text: Str                | offsets: [Int; 7] {
  on_the_day       | ""                       | [0, 0, 0, 0, 0, 0, 0]
  nearest          | "observed sat -1 sun +1" | [0, 0, 0, 0, 0, -1, 1]
  friday           | "observed sat -1 sun -2" | [0, 0, 0, 0, 0, -1, -2]
  monday           | "observed thu +4 sat +2" | [0, 0, 0, 4, 0, 2, 0]
}

pub table Opening | text: Str     | opens: Int | closes: Int {
  long_day        | "06:30-18:30" | 390        | 1110
  office          | "09:00-17:00" | 540        | 1020
  morning         | "06:30-13:00" | 390        | 780
  from_noon       | "12:00-20:00" | 720        | 1200
  afternoon       | "14:00-19:00" | 840        | 1140
  after_morning   | "13:00-18:30" | 780        | 1110
}

// Usual hours always overlap, so that most generated rules can be met.
pub type UsualOpening = Opening where it is :long_day | :office

pub data Kept { feast: Feast, observed: Observed = :on_the_day }
pub data Short { kept: Kept, opening: Opening }

pub data Market {
  holidays: List<Kept> = [],
  short_days: List<Short> = [],
  opening: UsualOpening? = none,
  takes_holidays: Bool = false,  // from the next calendar
} where holidays.size <= 6 and short_days.size <= 3

fn any_kept(edit rng: Rng) -> Kept {
  Kept { feast: pick(edit rng, Feast.all), observed: pick(edit rng, Observed.all) }
}

pub fn Market.crowded(edit rng: Rng) -> Market {
  Market {
    holidays: List.filled_by(3, _ => any_kept(edit rng)),
    short_days: List.filled_by(3, _ => Short {
      kept: any_kept(edit rng),
      opening: pick(edit rng, Opening.all),
    }),
    opening: if rng.below(2) == 0 { :long_day } else { :office },
    takes_holidays: rng.below(2) == 0,
  }
}

pub table Place | weekend_line: Str  | weekend: [Int; 2] {
  br            | ""                 | [6, 7]
  gulf          | "weekend fri sat;" | [5, 6]
  base          | "weekend none;"    | [0, 0]
}

// There's one for each Place.
pub type Markets = [Market; 3]

pub fn markets_text(markets: Markets) -> Text {
  var text = ""
  for at, place in Place.all {
    market = markets[at]
    text += "calendar {place.name}; {place.weekend_line}"
    if market.opening is some(opening) { text += "hours {opening.text};" }
    if market.takes_holidays and Place.all.get(at + 1) is some(next) {
      text += "holidays from {next.name};"
    }

    for kept in market.holidays { text += "holiday \"{kept.feast.name}\" {kept.text()};" }
    for short in market.short_days {
      text += "short \"{short.kept.feast.name}\" {short.opening.text} {short.kept.text()};"
    }
  }

  text
}

fn Kept.text(self) -> Text { "{@feast.text} {@observed.text}" }

const easters: List<Text> = ["2026-04-05", "2027-03-28", "2028-04-16", "2029-04-01", "2030-04-21"]

// Its days from 2026 to 2029.
fn Feast.dates(self) -> List<Date> {
  match self {
    :dec_29 => yearly(12, 29)
    :dec_30 => yearly(12, 30)
    :dec_31 => yearly(12, 31)
    :jan_1 => yearly(1, 1)
    :jan_2 => yearly(1, 2)
    :jan_3 => yearly(1, 3)
    :leap_day => [date("2028-02-29")]
    :carnival => from_easter(-47)
    :easter => from_easter(0)
    :corpus => from_easter(60)
    :before_easter => from_easter(-110)
    :memorial => yearly(5, 1).filter_map(first => weekdays(first, 1).last())
    :thanksgiving => yearly(11, 1).map(first => weekdays(first, 4)[3])
    :day_30 => monthly(30)
    :month_end => monthly(31)
    :tuesdays => (yearly(2, 1) + yearly(12, 1)).flat_map(first => weekdays(first, 2))
    :strike => date("2027-12-27").through(date("2028-01-04"))
    :new_feast => monthly(3).filter(day => day.year >= 2028)
    :old_feast => monthly(1).filter(day => day.year <= 2027)
  }
}

fn yearly(month: Int, day: Int) -> List<Date> {
  [2026, 2027, 2028, 2029].filter_map(year => Date.of(year, month, day))
}

fn monthly(day: Int) -> List<Date> {
  List
    .filled_by(12, at => yearly(at + 1, 1))
    .flat_map(firsts => firsts.map(first => first.with_day(day)))
}

fn from_easter(offset: Int) -> List<Date> { easters.map(sunday => plus(date(sunday), offset)) }

fn weekdays(month: Date, weekday: Int) -> List<Date> {
  whole_month(month).filter(day => day.weekday() == weekday)
}

// What it's called on each day that it's kept.
fn Kept.names(self) -> Map<Date, Text> {
  var names = Map<Date, Text>()
  actual = @feast.dates()
  for day in actual {
    names[plus(day, @observed.offsets[day.weekday() - 1])] = "{@feast.name} (observed)"
  }

  for day in actual { names[day] = @feast.name }
  names
}

// Unless it opens before it closes, there are no hours left.
pub data Window { opens: Int = 0, closes: Int = 1439 }

pub fn Window.narrowed(self, opens: Int, closes: Int) -> Window {
  Window { opens: max(@opens, opens), closes: min(@closes, closes) }
}

// One calendar, with its unusual days written out.
pub data Almanac {
  place: Place,
  usual: Window = Window {},
  holidays: Map<Date, List<Text>> = Map(),
  short_names: Map<Date, List<Text>> = Map(),
  short_hours: Map<Date, Window> = Map(),
}

pub fn Almanac.new(markets: Markets, place: Place) -> Almanac {
  var almanac = Almanac { place }
  for market in markets[Int(place)..] {
    for kept in market.holidays {
      for day, name in kept.names() { almanac.holidays.get_or_insert(day, []).push(name) }
    }

    if not market.takes_holidays { break }
  }

  own = markets[Int(place)]
  if own.opening is some(usual) {
    almanac.usual = Window { opens: usual.opens, closes: usual.closes }
  }

  for short in own.short_days {
    for day, name in short.kept.names() {
      almanac.short_names.get_or_insert(day, []).push(name)
      almanac.short_hours[day] =
        almanac.hours(day).narrowed(short.opening.opens, short.opening.closes)
    }
  }

  almanac
}

pub fn Almanac.is_weekend(self, day: Date) -> Bool { @place.weekend.has(day.weekday()) }
pub fn Almanac.is_open(self, day: Date) -> Bool { not @is_weekend(day) and not @holidays.has(day) }
pub fn Almanac.hours(self, day: Date) -> Window { @short_hours.get(day) else @usual }

// The day's row in timetable.csv, with a bar between its cells.
pub fn Almanac.row(self, day: Date) -> Text {
  if not @is_open(day) {
    var reasons = copy @holidays.get(day) else []
    if @is_weekend(day) { reasons.push("weekend") }
    return "{day}|closed|{@place.name}|{reasons.join(", ")}||||||"
  }

  window = @hours(day)
  if window.opens >= window.closes { fail Refused {} }
  times: Text = if window == Window {} {
    "|"
  } else {
    "{clock(window.opens)}|{clock(window.closes)}"
  }

  names = @short_names.get(day) else return "{day}|open|{@place.name}||{times}||||"
  "{day}|short|{@place.name}|{names.join(", ")}|{times}||||"
}

pub fn rows(markets: Markets, year: Int) -> List<Text> {
  almanacs = Place.all.map(place => Almanac(markets, place))
  days = date("{year}-01-01").through(date("{year}-12-31"))
  days.flat_map(day => almanacs.map(almanac => almanac.row(day)))
}
