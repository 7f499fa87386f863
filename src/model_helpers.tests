// What the slow models have in common. Like them, it shares no code with the program.
import random { Rng }
import time { Date }

// A model fails with this where the program has to refuse the year.
pub data Refused {}

pub fn pick<T: Copy + Owned>(edit rng: Rng, choices: [T]) -> T { choices[rng.below(choices.size)] }

pub fn date(text: Str) -> Date { Date.parse(text) else panic("not a date") }
pub fn plus(start: Date, count: Int) -> Date { start.plus_days(count) else panic("it's near 2027") }
pub fn whole_month(day: Date) -> List<Date> { day.with_day(1).through(day.with_day(31)) }

const weekday_names: List<Text> = ["Mon", "Tue", "Wed", "Thu", "Fri", "Sat", "Sun"]

pub fn show(day: Date) -> Text { "{weekday_names[day.weekday() - 1]} {day}" }

pub fn clock(minute: Int) -> Text { "{(minute / 60).zero_pad(2)}:{(minute % 60).zero_pad(2)}" }
