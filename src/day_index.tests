data Item { number: Int, span: Span }

Item is Bounded {
  fn bounds(self) -> Span { @span }
}

test "the items on a day are all near it, once each and in order" (spans: List<Span>, other: Day) {
  all = List.filled_by(spans.size, number => Frozen.of(Item { number, span: spans[number] }))
  index = DayIndex(all)
  for day in spans.map(span => span.first) + spans.map(span => span.last) + [other] {
    expect index.near(day).filter(item => item.span.has(day))
      == all.filter(item => item.span.has(day))
  }
}
