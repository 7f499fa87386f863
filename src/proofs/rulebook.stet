// Why definitions that can be put in order have no circle.
part of rulebook

proof fn order_rules_out_circle<T>(
  order: [Text],
  ids: [Text],
  defined: Map<Text, T>,
  needs: fn(T) -> References,
) {
  require is_in_order(order, defined, needs)
  claim not is_circular(ids, defined, needs)

  // The first of them in the order would depend on a still earlier one.
  if is_circular(ids, defined, needs) {
    prove order.has(ids[0])
    if order.find_where(id => ids.has(id)) is some(first) {
      prove ids.has(order[first])
      prove every earlier in 0..first { not ids.has(order[earlier]) }
    }
  }
}
