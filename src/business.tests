import random
import ./calendars { Calendar }
import ./helpers { closed_on, day, indexed, markets_of, occasion, rules }
import ./model_helpers { pick }
import ./rulebook

fn two_markets() -> Markets {
  markets_of([closed_on("br", ["2027-01-01", "2027-05-27"]), closed_on("us", ["2027-05-31"])])
}

fn rolled(date: Str, direction: Direction, within_month: Bool = false) -> Day? {
  Roll { direction, within_month }.apply(two_markets(), day(date))
}

test "a count skips each market's holidays, and never counts its start" {
  expect count_backward(two_markets(), day("2027-05-31"), 2) == day("2027-05-26")
  expect count_forward(two_markets(), day("2027-05-26"), 2) == day("2027-06-01")
  expect count_forward(two_markets(), day("2026-12-31"), 1) == day("2027-01-04")
  expect count_backward(two_markets(), day("2027-01-31"), 2) == day("2027-01-28")
}

test "a closed day moves the stated way" {
  expect rolled("2027-05-29", :forward) == day("2027-06-01")
  expect rolled("2027-01-03", :backward) == day("2026-12-31")
  expect rolled("2027-05-27", :forward, within_month: true) == day("2027-05-28")
  expect rolled("2027-05-27", :backward, within_month: true) == day("2027-05-26")
}

test "a day that has to stay within its month turns around at the edge" {
  expect rolled("2027-05-29", :forward, within_month: true) == day("2027-05-28")
  expect rolled("2027-01-03", :backward, within_month: true) == day("2027-01-04")
}

test "a month that's wholly closed has no day to stay within" {
  markets = markets_of([
    Calendar { id: "x", holidays: indexed([occasion(day("2027-02-01"), day("2028-01-31"))]) },
  ])
  roll = Roll { direction: each(Direction.all), within_month: true }
  expect roll.apply(markets, day("2027-02-10")) is none
}

test "a search stops at the ends of the calendar" {
  expect count_forward(two_markets(), last_day - 1, 2) is none
  expect count_backward(two_markets(), first_day + 2, 1) is none
  expect rolled("0000-01-01", :backward) is none
}

const closing_days: List<Text> = [
  "2027-12-20 to 2028-01-10",
  "2028-01-11 to 2028-03-01",
  "2028-01-13 to 2029-01-01",
  "2027-01-05 to 2027-12-16 observed thu +1",
  "every mon from 2028",
  "every tue until 2028",
  "every wed from 2027 until 2028",
  "every wed of jan feb dec",
  "every mon until 2027 observed mon +1",
  "jan 12",
  "every tue",
  "every wed",
]

test "a search that leaps over closures finds the days that a walk does" (seed: u64) {
  var rng = random.new(seed), text = ""
  for id in ["a", "b"] {
    text += "calendar {id}; weekend {pick(edit rng, ["none", "sat sun", "thu fri sat sun"])};"
    for _ in 0..3 { text += "holiday \"H\" {pick(edit rng, closing_days)};" }
  }

  markets = Markets { calendars: rulebook.load(rules(text)).calendars }
  (first, last) = (day("2026-12-01"), day("2029-02-01"))
  open = List.filled_by(last - first + 1, at => first + at).filter(one => markets.is_open(one))
  for start in first..=last by 5 {
    expect first_open(markets, start, last) == open.first_where(one => start <= one)
    expect last_open(markets, first, start) == open.last_where(one => one <= start)
  }
}
