// An explanation names enough closed days to account for its date.
part of shifts

// A reader who knew of no closed days but those in the explanation would work out the same date.
// Only a count of business days takes weekends for granted.
pub proof fn obstacles_decide_the_date(stage: Stage, told: Markets) {
  require stage.step.apply(stage.start) == stage.landed
  require every day: Day {
    told.is_open(day)
      == not (is_obstacle(stage, day)
        or stage.step.move is not :calendar_days(_, _) and stage.step.markets.is_weekend(day))
  }

  claim Step { ..stage.step.value, markets: told }.apply(stage.start) == stage.landed

  if stage.step.move is not :calendar_days(_, _) {
    steps.count_ignores_other_days(stage.step.value, told, stage.start, stage.landed)
  }
}
