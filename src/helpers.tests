// What the tests of several modules build their inputs with.
import time
import ./calendars { Calendar, Markets, Occasion }
import ./day_index { Bounded, DayIndex }
import ./days { Day, Span }
import ./definitions { Source }
import ./patterns { Pattern }
import ./words { Mistake }

pub fn day(text: Str) -> Day {
  (time.Date.parse(text) else panic("not a date")).day_number()
}

pub fn occasion(first: Day, last: Day) -> Occasion {
  Occasion { name: "Feast", pattern: Pattern { shape: :dates(Span { first, last }) } }
}

pub fn indexed<T: Bounded + Equal + Owned + Copy>(items: [T]) -> DayIndex<T> {
  DayIndex(items.map(item => Frozen.of(item)))
}

// A calendar that's closed at weekends and on these dates.
pub fn closed_on(id: Str, dates: [Str]) -> Calendar {
  Calendar { id, holidays: indexed(dates.map(date => occasion(day(date), day(date)))) }
}

pub fn markets_of(members: [Calendar]) -> Markets {
  Markets { calendars: members.map(calendar => Frozen.of(calendar)) }
}

// One file of rules, in which a semicolon stands for a new line.
pub fn rules(text: Str) -> List<Source> {
  [Source { name: "rules", text: text.replace(";", "\n") }]
}

// Why the reader refuses these rules, or else "accepted".
pub fn refusal<T: Owned>(reader: fn([Source]) -> T fails Mistake, text: Str) -> Text {
  _ = reader(rules(text)) catch mistake { return mistake.show() }
  "accepted"
}
