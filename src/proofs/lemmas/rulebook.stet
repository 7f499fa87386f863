// Why definitions that can be put in order have no circle.
part of rulebook

proof fn order_rules_out_circle<T>(
  order: [Text],
  ids: [Text],
  defined: Map<Text, T>,
  needs: fn(T) -> References,
) {
  require is_in_order(order, defined, needs)
  claim not is_circular(ids, defined, needs)

  // The first of them in the order would depend on a still earlier one.
  if is_circular(ids, defined, needs) {
    prove order.has(ids[0])
    if order.find_where(id => ids.has(id)) is some(first) {
      prove ids.has(order[first])
      prove every earlier in 0..first { not ids.has(order[earlier]) }
    }
  }
}

proof fn routes_stay_within(
  route: [Text],
  id: Text,
  written: Map<Text, CalendarDefinition>,
  sources: Set<Text>,
  at: Int,
) {
  require is_route(route, id, written) and 0 <= at < route.size and sources.has(id)
  require every source in sources {
    if written.get(source) is some(taker) {
      every next in taker.holidays_from.ids { sources.has(next) }
    }
  }

  claim sources.has(route[at])
  decreases at

  if at > 0 { routes_stay_within(route, id, written, sources, at - 1) }
}
