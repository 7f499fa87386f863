import ./helpers { day }
import ./words { Mistake, Place }

fn parsed(text: Str) -> Occasion {
  var line = Line(Place { file: "rules", line: 1 }, text)
  occasion = read_occasion(edit line, "Feast")
  line.finish()
  occasion
}

test "each way to name a day" {
  expect parsed("apr 21").pattern == Pattern { shape: :yearly(4, 21) }
  expect parsed("February 29").pattern.shape == :yearly(2, 29)
  expect parsed("easter").pattern.shape == :easter(0)
  expect parsed("easter -47").pattern.shape == :easter(-47)
  expect parsed("easter +60").pattern.shape == :easter(60)
  expect parsed("day 15").pattern.shape == :monthly(15)
  expect parsed("month end").pattern.shape == :month_end
  expect parsed("every friday").pattern.shape == :weekly(:friday)
  expect parsed("last mon").pattern.shape == :last_weekday(:monday)
  expect parsed("2027-02-06 to 2027-02-12").pattern.shape
    == :dates(Span { first: day("2027-02-06"), last: day("2027-02-12") })
  expect parsed("3rd wed of mar sep from 2024 until 2030").pattern == Pattern {
    shape: :nth_weekday(3, :wednesday),
    months: [3, 9],
    years: Years { first: 2024, last: 2030 },
  }

  expect parsed("jul 4 observed sat -1 sun +1").observances
    == [Observance { weekday: :saturday, offset: -1 }, Observance { weekday: :sunday, offset: 1 }]
}

test "a day that's impossible or unclear is refused" {
  text = each(
    "",
    "feb 30",
    "2027-02-29",
    "day 0",
    "day 32",
    "5th mon",
    "0th mon",
    "easter 47",
    "easter +99999999999999999999",
    "2027-02-02 to 2027-02-01",
    "jan 1 of feb",
    "jan 1 until 27",
    "2027-01-01 from 2028",
    "jan 1 from 2030 until 2020",
    "jan 1 observed",
    "jan 1 observed sun",
  )
  expect parsed(text) fails Mistake { .. }
}

expect to_hours("06:30-18:30") == Hours { opens: 390, closes: 1110 }

test "hours open before they close, on the same day" {
  expect to_hours(each("18:30-06:30", "10:00-10:00", "10:00", "10:00-24:00", "10:00:30-11:00"))
    is none
}
