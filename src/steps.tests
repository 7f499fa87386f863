import ./helpers { closed_on, day, markets_of }

fn step(move: Move, closed: [Str] = []) -> Frozen<Step> {
  Frozen.of(Step { deadline_id: "pay", markets: markets_of([closed_on("br", closed)]), move })
}

test "a month's business days are numbered from its start, wherever the step begins" {
  start = day(each("2027-01-01", "2027-01-31"))
  expect step(:nth_business_day(1)).apply(start) == day("2027-01-01")
  expect step(:nth_business_day(5), ["2027-01-01"]).apply(start) == day("2027-01-08")
  expect step(:nth_business_day(21)).apply(start) == day("2027-01-29")
  expect step(:nth_business_day(22)).apply(start) is none
  expect step(:last_business_day, ["2027-01-29"]).apply(start) == day("2027-01-28")
}

test "each step starts where the last one landed, and uses its own calendars" {
  forward = Roll { direction: :forward }
  chain = [step(:calendar_days(0, forward), ["2027-01-01"]), step(:calendar_days(-3, forward))]
  expect follow(chain[..1], day("2027-01-01")) == day("2027-01-04")
  expect follow(chain, day("2027-01-01")) == day("2027-01-01")
}

test "a chain with a step that can't be taken leads nowhere" {
  expect follow([step(:nth_business_day(25)), step(:last_business_day)], day("2027-01-01")) is none
  expect step(:calendar_days(1, Roll { direction: :backward })).apply(days.last_day) is none
}

test "a step that's set by hand lands on its day from anywhere, unless that's closed" {
  start = day(each("2020-01-01", "2027-07-30", "2040-12-31"))
  set: Move = :set_by_hand(SetDate { day: day("2027-07-30") })
  expect step(set).apply(start) == day("2027-07-30")
  expect step(set, ["2027-07-30"]).apply(start) is none
  expect step(set, ["2027-07-30"]).why_stuck(start)
    == "it's set by hand to Fri 2027-07-30, which is closed in br"
}
