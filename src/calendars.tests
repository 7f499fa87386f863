import ./helpers { closed_on, day, indexed, markets_of, occasion }

fn hours(opens: Int, closes: Int) -> Hours { Hours { opens: opens * 60, closes: closes * 60 } }

fn short_day(date: Str, kept: Hours) -> ShortDay {
  ShortDay { occasion: occasion(day(date), day(date)), hours: kept }
}

test "a shared business day is open in every calendar" {
  gulf = Calendar { id: "gulf", weekend: [:friday, :saturday] }
  markets = markets_of([closed_on("br", ["2027-04-21"]), gulf])
  week = List.filled_by(7, offset => markets.is_open(day("2027-04-19") + offset))
  expect week == [true, true, false, true, false, false, false]
}

test "a New Year's Day on a Saturday can be observed in the year before" {
  new_year = Occasion {
    name: "New Year",
    pattern: Pattern { shape: :yearly(1, 1), years: patterns.Years { first: 2028 } },
    observances: [Observance { weekday: :saturday, offset: -1 }],
  }

  us = Calendar { id: "us", holidays: indexed([new_year]) }
  expect not us.is_open(day("2027-12-31")) and us.is_open(day("2029-12-31"))
  expect us.closures(day("2027-12-31")) == ["New Year (observed)"]
  expect us.closures(day("2028-01-01")) == ["New Year", "weekend"]
}

test "an occasion is observed as far away as it says, and nowhere between" {
  sunday = day("2028-12-31")
  offset = each(-400, -8, -3, -2, -1, 1, 2, 3, 8, 400)
  feast = Occasion {
    ..occasion(sunday, sunday),
    observances: [
      Observance { weekday: :saturday, offset: 5 },
      Observance { weekday: :sunday, offset },
    ],
  }

  nearby = List.filled_by(1000, at => sunday - 500 + at)
  expect nearby.filter(other => feast.is_kept_on(other)) == [sunday, sunday + offset].sorted()
}

test "short days and other calendars only ever narrow the hours" {
  br = Calendar {
    id: "br",
    hours: hours(7, 18),
    short_days: indexed([short_day("2027-12-24", hours(0, 13))]),
  }

  us = Calendar { id: "us", hours: hours(9, 20) }
  expect br.hours_on(day("2027-12-23")) == hours(7, 18)
  expect br.hours_on(day("2027-12-24")) == hours(7, 13)
  expect markets_of([br, us]).usual_hours() == hours(9, 18)
  expect markets_of([br, us]).hours_on(day("2027-12-24")) == hours(9, 13)

  late = Calendar { id: "late", hours: hours(14, 20) }
  expect markets_of([br, late]).hours_on(day("2027-12-24")) is none
}
