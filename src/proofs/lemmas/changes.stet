// Why a notice lists each change, once.
part of changes

proof fn lists_just_the_changes(
  comparison: Comparison,
  earlier: Edition,
  newer: Edition,
  audience: Audience,
) {
  require compares(comparison, earlier, newer)
  claim every pair: DuePair {
    comparison.due
        .filter_map(whole => whole.as_told_to(audience, year_span(comparison.year)))
        .has(pair)
      == is_change_for(audience, pair, earlier, newer)
  }

  span = year_span(comparison.year)
  prove every whole in comparison.due {
    every pair: DuePair {
      (whole.as_told_to(audience, span) == pair)
        == (pair.key == whole.key and is_change_for(audience, pair, earlier, newer))
    }
  }
}

proof fn told_once(pairs: [DuePair], audience: Audience, year: Span) {
  require pairs.all_distinct(pair => pair.key)
  claim pairs.filter_map(pair => pair.as_told_to(audience, year)).all_distinct(pair => pair.key)

  if pairs.size > 0 { told_once(pairs[..pairs.size - 1], audience, year) }
}
