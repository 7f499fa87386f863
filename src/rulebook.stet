// Links definitions together, and refuses those that are circular or name something unknown.
import graph
import ./calendars { Calendar, Markets, Occasion }
import ./day_index { DayIndex }
import ./days { Day, Span, Weekday, date_of }
import ./deadlines { Deadline, ReferenceDays, is_occurrence, is_stranded }
import ./definitions {
  CalendarDefinition, DeadlineDefinition, Definitions, ForLine, ParticipantDefinition, References,
  Source, line_for,
}
import ./patterns { Years }
import ./recurrences
import ./steps { Move, SetDate, Step, destination, month_to_stay_in }
import ./words

part rulebook_terms, proofs/set_dates, proofs/from_and_until, proofs/lemmas/rulebook

pub data Participant { id: Text, title: Text, calendar_ids: Set<Text>, deadline_ids: Set<Text> }

// Each list is in the order that its definitions were written.
pub data Rulebook {
  calendars: List<Frozen<Calendar>>,
  deadlines: List<Frozen<Deadline>>,
  participants: List<Participant>,
} where calendars.size > 0

pub fn Rulebook.has_participant(self, id: Str) -> Bool {
  @participants.any(participant => participant.id == id)
}

type Linked<T> = Map<Text, Frozen<T>>

pub fn load(sources: [Source]) -> Rulebook { link(definitions.parse(sources)) }

pub fn link(written: Definitions) -> Rulebook {
  // Circular definitions are refused, however long the circle is and whatever else is defined.
  claim every ids: List<Text> {
    if are_circular_deadlines(ids, written.deadlines) { fails }
  }

  claim every ids: List<Text> {
    if are_circular_calendars(ids, written.calendars) { fails }
  }

  // It has each calendar, deadline and participant that was written, and no other.
  claim if succeeds { result.calendars.size == written.calendars.size }
  claim if succeeds {
    every at, calendar in result.calendars {
      is_with_sources(calendar.value, written.calendars.key_at(at), written.calendars)
    }
  }

  claim if succeeds { result.deadlines.size == written.deadlines.size }
  claim if succeeds {
    every at, deadline in result.deadlines {
      is_as_written(
        deadline.value,
        written.deadlines.value_at(at),
        id => linked_as(id, written.calendars, result.calendars),
        id => linked_as(id, written.deadlines, result.deadlines),
      )
    }
  }

  claim if succeeds { are_as_written(result.participants, written.participants) }

  linked_calendars = link_calendars(written.calendars)
  linked_deadlines = link_deadlines(written.deadlines, linked_calendars)
  participants = link_participants(written)

  // This comes last, since a line that names a missing calendar gives a better message.
  if linked_calendars.is_empty() {
    fail words.Mistake { place: none, message: "the rules have no calendar" }
  }

  book = Rulebook {
    calendars: linked_calendars.values(),
    deadlines: written.deadlines.keys().map(id => known(linked_deadlines, id)),
    participants,
  }

  prove every id: Text {
    linked_as(id, written.calendars, book.calendars) == linked_calendars.get(id)
  }

  prove every id: Text {
    linked_as(id, written.deadlines, book.deadlines) == linked_deadlines.get(id)
  }

  book
}

fn check_known<T>(kind: Str, references: References, defined: Map<Text, T>) {
  for id in references.ids { _ = position_of(kind, id, references.place, defined) }
}

fn known<T>(defined: Map<Text, T>, id: Str) -> read T {
  defined.get(id) else panic("ids are checked, and linked after what they depend on")
}

fn dependency_order<T>(kind: Str, defined: Map<Text, T>, needs: fn(T) -> References) -> List<Text> {
  claim if succeeds {
    is_in_order(result, defined, needs) and result.all_distinct(id => id)
  }

  claim every ids: List<Text> {
    if is_circular(ids, defined, needs) { fails }
  }

  edges = dependencies(kind, defined, needs)
  links = graph.Graph.from_edges(defined.size, edges) else panic("there are fewer than 2^30 links")
  order = links.reverse_toposort() catch cycle {
    ids = cycle.nodes.map(at => defined.key_at(at))
    place = needs(known(defined, ids[0])).place
    fail place.mistake("circular definition of {kind} {ids.join(" -> ")} -> {ids[0]}")
  }

  prove every at, node in order {
    every needed in needs(defined.value_at(node)).ids {
      defined.position(needed) is some(to) and any earlier in 0..at { order[earlier] == to }
    }
  }

  sorted = order.map(at => copy defined.key_at(at))
  prove every at, node in order { defined.position(sorted[at]) == Int(node) }
  prove is_in_order(sorted, defined, needs)
  proof pigeonhole(defined.keys(), id => id, sorted)
  prove every ids: List<Text> { not is_circular(ids, defined, needs) } by {
    order_rules_out_circle(sorted, ids, defined, needs)
  }

  sorted
}

// The position of each definition, paired with that of each one that it depends on.
fn dependencies<T>(
  kind: Str,
  defined: Map<Text, T>,
  needs: fn(T) -> References,
) -> List<(Int, Int)> {
  claim if succeeds {
    every from in 0..defined.size {
      every needed in needs(defined.value_at(from)).ids {
        defined.position(needed) is some(to) and result.has((from, to))
      }
    }
  }

  var edges = List<(Int, Int)>()
  for from in 0..defined.size {
    references = needs(defined.value_at(from))
    edges.append(references.ids.map(id => (from, position_of(kind, id, references.place, defined))))
  }

  edges
}

fn position_of<T>(kind: Str, id: Str, place: words.Place, defined: Map<Text, T>) -> Int {
  defined.position(id) else fail place.mistake("there's no {kind} called {id}")
}

fn link_calendars(written: Map<Text, CalendarDefinition>) -> Linked<Calendar> {
  claim every ids: List<Text> {
    if are_circular_calendars(ids, written) { fails }
  }

  claim if succeeds {
    result.size == written.size
      and every at in 0..written.size { result.key_at(at) == written.key_at(at) }
  }

  claim if succeeds {
    every id, calendar in result { is_with_sources(calendar.value, id, written) }
  }

  _ = dependency_order("calendar", written, definition => definition.holidays_from)
  var linked = Linked<Calendar>()
  for id, definition in written {
    holidays = DayIndex(all_holidays(id, written))
    linked[id] = Frozen.of(Calendar { ..definition.calendar, holidays })
  }

  linked
}

// A calendar that's reached by two routes gives its holidays once.
fn all_holidays(id: Text, written: Map<Text, CalendarDefinition>) -> List<Frozen<Occasion>> {
  claim has_holidays_of_sources(result, id, written)

  sources = graph.reachable([copy id], source => known(written, source).holidays_from.ids)
  prove every route: List<Text> {
    if is_route(route, id, written) { sources.has(route[route.size - 1]) }
  } by {
    routes_stay_within(route, id, written, sources, route.size - 1)
  }

  ids = sources.keys()
  holidays = ids.flat_map(source => known(written, source).calendar.holidays.items)
  prove every source in ids {
    every holiday in known(written, source).calendar.holidays.items { holidays.has(holiday) }
  }

  holidays
}

fn link_deadlines(
  written: Map<Text, DeadlineDefinition>,
  all_calendars: Linked<Calendar>,
) -> Linked<Deadline> {
  claim every ids: List<Text> {
    if are_circular_deadlines(ids, written) { fails }
  }

  claim if succeeds {
    every id, definition in written {
      result.get(id) is some(deadline)
        and is_as_written(
          deadline.value,
          definition,
          other => all_calendars.get(other),
          other => result.get(other),
        )
    }
  }

  claim if succeeds {
    every id, _ in result { written.has(id) }
  }

  order = dependency_order("deadline", written, needs_of_deadline)
  var linked = Linked<Deadline>()
  for at, id in order {
    invariant every done, _ in linked { order[..at].has(done) }
    invariant every done in order[..at] {
      written.get(done) is some(definition)
        and linked.get(done) is some(deadline)
        and is_as_written(
          deadline.value,
          definition,
          other => all_calendars.get(other),
          other => linked.get(other),
        )
    }

    prove not linked.has(id)
    deadline = link_deadline(known(written, id), all_calendars, linked)
    linked[id] = Frozen.of(deadline)
  }

  linked
}

fn needs_of_deadline(definition: DeadlineDefinition) -> References {
  References {
    place: definition.place,
    ids: if definition.anchor is :deadline(id, _) { [id] } else { [] },
  }
}

fn link_deadline(
  definition: DeadlineDefinition,
  all_calendars: Linked<Calendar>,
  earlier: Linked<Deadline>,
) -> Deadline {
  // It lands by the calendars that it names, whichever ones the deadline before it had.
  claim if succeeds {
    are_named(result.markets(), definition.calendars.ids, id => all_calendars.get(id))
  }

  claim if succeeds {
    is_as_written(result, definition, id => all_calendars.get(id), id => earlier.get(id))
  }

  markets = link_markets(definition.calendars, all_calendars)
  check_possible(definition, markets)
  var chain = List<Frozen<Step>>(), depends_on: Frozen<Deadline>? = none
  reference_days: ReferenceDays = match definition.anchor {
    :on(pattern) => :on(pattern)
    :every_business_day(years) => :business_days(markets, years)
    :deadline(id, years) => {
      depends_on = known(earlier, id)
      chain = known(earlier, id).steps
      known(earlier, id).reference_days.limited_to(years)
    }
  }

  chain.append(definition.moves.map(move => Frozen.of(Step {
    deadline_id: definition.id,
    markets,
    move,
  })))

  usual = Deadline {
    id: definition.id,
    title: definition.title,
    reference_days,
    steps: chain,
    time: definition.time,
    depends_on,
    set_steps: inherited_set_steps(depends_on, chain[chain.size - 1]),
  }

  with_set_dates(usual, definition.for_lines)
}

// A deadline takes its own step from each date that's set for the one that it depends on.
fn inherited_set_steps(
  depends_on: Frozen<Deadline>?,
  own: Frozen<Step>,
) -> Map<Day, List<Frozen<Step>>> {
  claim every reference: Day {
    if depends_on is some(other) and other.set_steps.get(reference) is some(chain) {
      result.get(reference) is some(longer) and longer == chain + [own]
    } else {
      not result.has(reference)
    }
  }

  other = depends_on else return Map()
  var inherited = other.set_steps
  for _, edit chain in inherited { chain.push(own) }
  inherited
}

fn with_set_dates(usual: Deadline, lines: [ForLine]) -> Deadline {
  claim fails == any line in lines { not usual.reference_days.has(line.reference) }
  claim if succeeds {
    identical(result, Deadline { ..usual, set_steps: result.set_steps })
  }

  claim if succeeds {
    every reference: Day {
      if line_for(lines, reference) is some(line) {
        is_set_to(
          result,
          reference,
          line.day,
          month_to_stay_in(usual.steps_for(reference), reference),
        )
      } else {
        result.set_steps.get(reference) == usual.set_steps.get(reference)
      }
    }
  }

  var set_steps = usual.set_steps, done = Set<Day>()
  for at, line in lines {
    invariant every reference: Day {
      if line_for(lines[..at], reference) is some(first) {
        done.has(reference)
          and is_set_to(
            Deadline { ..usual, set_steps },
            reference,
            first.day,
            month_to_stay_in(usual.steps_for(reference), reference),
          )
      } else {
        not done.has(reference) and set_steps.get(reference) == usual.set_steps.get(reference)
      }
    }

    reference = line.reference
    if done.has(reference) { continue }
    done.add(reference)
    if not usual.reference_days.has(reference) {
      fail line.place.mistake("{date_of(reference)} isn't a reference day of deadline {usual.id}")
    }

    month = month_to_stay_in(usual.steps_for(reference), reference)
    move: Move = :set_by_hand(SetDate { day: line.day, month })
    set_steps[reference] = [
      Frozen.of(Step { deadline_id: usual.id, markets: usual.markets(), move }),
    ]
  }

  Deadline { ..usual, set_steps }
}

fn link_markets(named: References, all_calendars: Linked<Calendar>) -> Markets {
  claim if succeeds { are_named(result, named.ids, id => all_calendars.get(id)) }

  check_known("calendar", named, all_calendars)
  Markets { calendars: named.ids.map(id => known(all_calendars, id)) }
}

fn check_possible(definition: DeadlineDefinition, markets: Markets) {
  if Weekday.all.all(weekday => markets.calendars.any(calendar => calendar.weekend.has(weekday))) {
    fail definition.calendars.place.mistake(
      "every day of the week is a weekend in {markets.show()}"
    )
  }

  if definition.time is some(:before_close(_)) and markets.usual_hours() == calendars.all_day {
    fail definition.place.mistake("deadline {definition.id} needs a calendar with a closing time")
  }

  if definition.time is some(time) and time.usual(markets) is none {
    fail definition.place.mistake(
      "deadline {definition.id} is due outside the usual hours of {markets.show()}"
    )
  }
}

fn link_participants(written: Definitions) -> List<Participant> {
  claim if succeeds { are_as_written(result, written.participants) }

  written.participants.map((id, definition) => {
    check_known("calendar", definition.calendars, written.calendars)
    check_known("deadline", definition.deadlines, written.deadlines)
    Participant {
      id,
      title: definition.title,
      calendar_ids: Set.of(definition.calendars.ids),
      deadline_ids: Set.of(definition.deadlines.ids),
    }
  })
}
