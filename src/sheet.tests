import ./helpers { rules }
import ./model_markets { Almanac, Markets, Place, Refused, date, markets_text }
import ./rulebook

fn expected_rows(markets: Markets, year: Int) -> List<Text> {
  almanacs = Place.all.map(place => Almanac(markets, place))
  date("{year}-01-01")
    .through(date("{year}-12-31"))
    .flat_map(day => almanacs.map(one => one.row(day)))
}

test "each market's days and hours are the model's, and a year is refused only if it has to be" (
  markets: Markets,
) {
  book = rulebook.load(rules(markets_text(markets)))
  for year in [2027, 2028] {
    expected = expected_rows(markets, year) catch Refused(_) {
      expect Agenda(book, year) fails agenda.Impossible { .. }
      continue
    }

    rows = csv.rows(write(Agenda(book, year)), ',').map(cells => cells.join("|"))
    expect rows[1..] == expected
  }
}
