// Compares whole years, from the text of their rules to their rows of CSV, with the slow model.
import csv
import ./helpers { rules }
import ./model_closures { Closures }
import ./model_deadlines { Chain, DateSetByHand, Link, Start, World }
import ./model_helpers { Refused }
import ./model_markets { Feast, Kept, Market, Markets, markets_text }
import ./refusals { Impossible }
import ./sheet
import ./words

fn rows_of(book: Rulebook, year: Year) -> List<Text> {
  csv.rows(sheet.write(Agenda(book, year)), ',')[1..].map(cells => cells.join("|"))
}

test "each market's days and hours are the model's, and a year is refused only if it has to be" (
  markets: Markets,
) {
  book = rulebook.load(rules(markets_text(markets)))
  for year in [2027, 2028] {
    expected = model_markets.rows(markets, year) catch Refused(_) {
      expect Agenda(book, year) fails Impossible { .. }
      continue
    }

    expect rows_of(book, year) == expected
  }
}

fn check_against_model(world: World, set_dates: [DateSetByHand] = []) {
  if not world.is_well_formed() {
    expect rulebook.load(rules(world.text())) fails words.Mistake { .. }
    return
  }

  book = rulebook.load(rules(world.text(set_dates)))
  for year in [2027, 2028] {
    expected = world.rows(year, set_dates) catch Refused(_) {
      expect Agenda(book, year) fails Impossible { .. }
      continue
    }

    expect rows_of(book, year) == expected
  }
}

test "a year has the model's dates, times and shifts, and is refused only if it has to be" (
  world: World,
) {
  check_against_model(world)
}

test "a crowded year has the model's dates, times and shifts too" (seed: u64) {
  check_against_model(World.crowded(seed))
}

test "a year with dates set by hand is the model's, and is refused only if it has to be" (
  seed: u64,
) {
  world = World.roomy(seed)
  check_against_model(world, world.draw_set_dates(seed))
}

test "a year whose deadlines have `from` and `until` is the model's too" (seed: u64) {
  world = World.roomy(seed).with_years(~seed)
  check_against_model(world, world.draw_set_dates(seed))
}

type NearNewYear = Feast where Int(it) <= Int(Feast.jan_3)

fn closed_for(feasts: Set<NearNewYear>) -> Market {
  Market { holidays: feasts.keys().map(feast => Kept { feast }) }
}

// With all the holidays at New Year, they collide far more often than in the test above.
test "two years, generated apart, have the dates and the shifts of one sweep across both" (
  br: Set<NearNewYear>,
  gulf: Set<NearNewYear>,
  start: Start,
  links: Chain,
) {
  chain = links.map(link => Link { ..link, at: none })
  world = World { markets: [closed_for(br), closed_for(gulf), Market {}], start, chain }
  check_against_model(world)
}

fn check_closures(closures: Closures) {
  book = rulebook.load(rules(closures.text()))
  for year in 2025..=2031 {
    expected = closures.listed(year) catch Refused(_) {
      expect Agenda(book, year) fails Impossible { .. }
      continue
    }

    listed = Agenda(book, year).days.flat_map(page => page.due.map(due => {
      "{days.date_of(page.day)} {due.deadline.id} {days.date_of(due.occurrence.reference)}"
    }))

    expect listed == expected
  }
}

test "a long closure refuses just the model's years, and the others have its dates" (seed: u64) {
  check_closures(Closures.drawn(seed))
}

test "a recurrence that's left out refuses no year, wherever in the chain that is" (seed: u64) {
  check_closures(Closures.with_years(seed))
}
