// What an agenda has to hold, for the claims about it. None of this runs.
part of agenda

// It has all that concerns the participant on that day, and nothing else.
spec fn is_own_part(own: AgendaDay, whole: AgendaDay, participant: Participant) -> Bool {
  own.day == whole.day
    and every market: MarketDay {
      own.markets.has(market)
        == (whole.markets.has(market)
          and participant.calendar_ids.has(market.calendar_id)
          and market.status is not :open(_)
          and market.status is not :weekend)
    }
    and every due: Due {
      own.due.has(due) == (whole.due.has(due) and participant.deadline_ids.has(due.deadline.id))
    }
}
