// What changed in a year between two editions of the rules.
import ./agenda { MarketDay, Status, Year, is_market_day, lands_in, market_day }
import ./calendars { Calendar, Hours }
import ./days { Day, Span, year_span }
import ./editions { Edition, RecurrenceKey, date_by, is_refused_by }
import ./when { When }

part changes_terms, proofs/notices, proofs/lemmas/changes

// A calendar's usual hours. They're none in an edition that lacks the calendar.
pub data CalendarPair { id: Text, was: Hours?, now: Hours? }

pub data DayPair { day: Day, id: Text, was: MarketDay, now: MarketDay }

// When a recurrence is due. That's none in an edition that lacks it.
pub data DuePair { key: RecurrenceKey, title: Text, was: When?, now: When? }

pub type Change = earlier | later | added | withdrawn

pub fn DuePair.change(self) -> Change {
  claim if @was is some(was) and @now is some(now) and was != now {
    (result is :earlier) == is_sooner(now, was) and (result is :later) == is_sooner(was, now)
  }

  was = @was else return :added
  now = @now else return :withdrawn
  if now.place() < was.place() { :earlier } else { :later }
}

pub data Notice {
  year: Year,
  addressee: Text?,  // A participant's title, or none for the whole notice.
  calendars: List<CalendarPair>,
  days: List<DayPair>,
  due: List<DuePair>,
}

pub fn Notice.is_empty(self) -> Bool {
  @calendars.is_empty() and @days.is_empty() and @due.is_empty()
}

// The calendars and deadlines that someone has in one edition.
pub data Share { calendar_ids: Set<Text> = Set(), deadline_ids: Set<Text> = Set() }

// Who a notice is for.
pub data Audience { title: Text?, was: Share, now: Share }

// The editions side by side. What's `due` is each recurrence that lands in the year in either.
pub type Comparison {
  pub readonly everyone: Audience,
  pub readonly participants: Map<Text, Audience>,
  year: Year,
  calendars: List<CalendarPair>,
  changed_days: List<DayPair>,
  due: List<DuePair>,
}

// It's refused if a recurrence has left the year for a date that can't be published.
pub fn Comparison.new(earlier: Edition, newer: Edition) -> Comparison {
  require earlier.agenda.year == newer.agenda.year
  claim fails == strands_a_recurrence(earlier, newer)
  claim if succeeds { compares(result, earlier, newer) }
  claim if succeeds {
    is_whole(result.everyone.was, earlier)
      and is_whole(result.everyone.now, newer)
      and are_audiences(result.participants, earlier, newer)
  }

  Comparison {
    everyone: Audience { title: none, was: whole_share(earlier), now: whole_share(newer) },
    participants: pair_participants(earlier, newer),
    year: newer.agenda.year,
    calendars: pair_calendars(earlier, newer),
    changed_days: changed_days(earlier, newer),
    due: pair_recurrences(earlier, newer),
  }
}

pub fn Comparison.notice(self, audience: Audience) -> Notice {
  Notice {
    year: @year,
    addressee: audience.title,
    calendars: @calendars.filter_map(pair => pair.as_told_to(audience)),
    days: @changed_days.filter(pair => audience.keeps(pair.id)),
    due: in_order(@due.filter_map(pair => pair.as_told_to(audience, year_span(@year)))),
  }
}

fn Audience.keeps(self, calendar_id: Text) -> Bool {
  @was.calendar_ids.has(calendar_id) and @now.calendar_ids.has(calendar_id)
}

// It's none if nothing changes for them.
fn CalendarPair.as_told_to(self, audience: Audience) -> CalendarPair? {
  was = if audience.was.calendar_ids.has(@id) { @was } else { none }
  now = if audience.now.calendar_ids.has(@id) { @now } else { none }
  if was == now { none } else { CalendarPair { ..self, was, now } }
}

// It's none if nothing changes in their year. They may have gained it just as it left the year.
fn DuePair.as_told_to(self, audience: Audience, year: Span) -> DuePair? {
  was = if audience.was.deadline_ids.has(@key.id) { @was } else { none }
  now = if audience.now.deadline_ids.has(@key.id) { @now } else { none }
  if was == now or not (is_in(was, year) or is_in(now, year)) { return none }
  DuePair { ..self, was, now }
}

fn is_in(due: When?, year: Span) -> Bool { due is some(date) and year.has(date.day) }

fn in_order(take changed: List<DuePair>) -> List<DuePair> {
  claim is_permutation(old changed, result)

  changed.sorted_by(pair => (pair.last_date().place(), pair.key.id[..], pair.key.reference))
}

fn DuePair.last_date(self) -> When { @now else @was else panic("a change has a date") }

fn pair_recurrences(earlier: Edition, newer: Edition) -> List<DuePair> {
  proved require earlier.agenda.year == newer.agenda.year
  claim fails == strands_a_recurrence(earlier, newer)
  claim if succeeds { are_due_pairs(result, earlier, newer) }

  keys = earlier.landing_in_year().union(newer.landing_in_year()).keys()
  prove every key: RecurrenceKey { keys.has(key) == lands_in_either(key, earlier, newer) }
  var pairs = List<DuePair>()
  for at, key in keys {
    invariant pairs.size == at
    invariant every done, pair in pairs {
      pair.key == keys[done] and is_due_pair(pair, earlier, newer)
    }

    invariant every done in keys[..at] { not is_refused_by(newer.deadlines, done) }

    pairs.push(pair_due(earlier, newer, key))
  }

  pairs
}

fn pair_due(earlier: Edition, newer: Edition, key: RecurrenceKey) -> DuePair {
  claim fails == is_refused_by(newer.deadlines, key)
  claim if succeeds { result.key == key and is_due_pair(result, earlier, newer) }

  deadline = newer.deadlines.get(key.id) else earlier.deadlines[key.id]
  DuePair { key, title: deadline.title, was: earlier.when_published(key), now: newer.when_due(key) }
}

fn whole_share(edition: Edition) -> Share {
  claim is_whole(result, edition)

  Share {
    calendar_ids: Set.of(edition.calendars.keys()),
    deadline_ids: Set.of(edition.deadlines.keys()),
  }
}

fn share_of(edition: Edition, participant_id: Text) -> Share {
  claim is_own(result, edition, participant_id)

  participant = edition.participants.get(participant_id) else return Share {}
  Share { calendar_ids: participant.calendar_ids, deadline_ids: participant.deadline_ids }
}

fn ids_in_either<T>(earlier: Map<Text, T>, newer: Map<Text, T>) -> List<Text> {
  claim every id: Text { result.has(id) == (earlier.has(id) or newer.has(id)) }
  claim result.all_distinct(id => id)

  Set.of(earlier.keys() + newer.keys()).keys().sorted()
}

fn pair_participants(earlier: Edition, newer: Edition) -> Map<Text, Audience> {
  claim are_audiences(result, earlier, newer)

  Map.of(ids_in_either(earlier.participants, newer.participants), id => {
    participant = newer.participants.get(id) else earlier.participants[id]
    title = participant.title
    (id, Audience { title, was: share_of(earlier, id), now: share_of(newer, id) })
  })
}

fn pair_calendars(earlier: Edition, newer: Edition) -> List<CalendarPair> {
  claim are_calendar_pairs(result, earlier, newer)

  ids = ids_in_either(earlier.calendars, newer.calendars)
  ids.map(id => CalendarPair { id, was: earlier.usual_hours(id), now: newer.usual_hours(id) })
}

fn changed_days(earlier: Edition, newer: Edition) -> List<DayPair> {
  claim are_changed_days(result, earlier, newer)

  var changed = List<DayPair>()
  ids = newer.calendars.keys()
  for at, id in ids {
    invariant changed.all_distinct(pair => (pair.day, pair.id))
    invariant every pair in changed { ids[..at].has(pair.id) and is_day_pair(pair, earlier, newer) }
    invariant every done in ids[..at] { has_changed_days(changed, done, earlier, newer) }

    changed.append(changed_days_of(id, earlier, newer))
  }

  spec unsorted = changed
  sorted = changed.sorted_by(pair => (pair.day, pair.id[..]))
  proof permutation_distinct(unsorted, sorted, pair => (pair.day, pair.id))
  sorted
}

fn changed_days_of(id: Text, earlier: Edition, newer: Edition) -> List<DayPair> {
  claim result.all_distinct(pair => pair.day) and has_changed_days(result, id, earlier, newer)
  claim every pair in result { pair.id == id and is_day_pair(pair, earlier, newer) }

  was = earlier.calendars.get(id) else return []
  now = newer.calendars.get(id) else return []
  span = year_span(newer.agenda.year)
  var changed = List<DayPair>()
  for day in span.first..span.last + 1 {
    invariant every pair in changed {
      pair.id == id and pair.day < day and is_day_pair(pair, earlier, newer)
    }

    invariant every done: Day {
      if span.first <= done < day and differ_on(was.value, now.value, done) {
        any pair in changed { pair.day == done }
      }
    }

    pair = DayPair { day, id, was: day_in(was.value, day), now: day_in(now.value, day) }
    prove is_day_changed(pair.was.status, pair.now.status) == differ_on(was.value, now.value, day)
    if is_day_changed(pair.was.status, pair.now.status) { changed.push(pair) }
  }

  changed
}

fn day_in(calendar: Calendar, day: Day) -> MarketDay {
  claim is_market_day(result, calendar, day)

  market_day(calendar, day) catch _ { panic("a day with no hours refuses its edition") }
}

// New usual hours are told once, and not again for each open day.
fn is_day_changed(was: Status, now: Status) -> Bool {
  match was {
    :open(_) => now is not :open(_)
    :short(_) => now != was
    :holiday | :weekend => now is :open(_) | :short(_)
  }
}
