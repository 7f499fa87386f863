// The wording of each reason why a year can't be met.
import ./business { Direction }
import ./days { Day, date_of, show }
import ./deadlines { Deadline, Stranded }
import ./long_closures { max_closed_days }
import ./steps { Step }
import ./when { When }

// The rules are well formed, but can't be met in this year.
pub data Impossible { message: Text }

pub fn no_hours_left(calendar_id: Str, day: Day, short_days: Str) -> Impossible {
  Impossible { message: "calendar {calendar_id} has no hours left on {show(day)} ({short_days})" }
}

pub fn no_shared_hours(deadline: Deadline, day: Day) -> Impossible {
  Impossible {
    message: "deadline {deadline.id} falls on {show(day)}, "
      + "when {deadline.markets().show()} share no hours",
  }
}

// A deadline is due on the wrong side of the one that it depends on.
pub data OrderFault { stated: Direction, own: When, other_id: Text, others: When }

pub fn out_of_order(deadline: Deadline, reference: Day, fault: OrderFault) -> Impossible {
  side = if fault.stated is :forward { "after" } else { "before" }
  Impossible {
    message: "deadline {deadline.id} is out of order for {date_of(reference)}: "
      + "it's due {fault.own.show()}, but has to be {side} deadline {fault.other_id}, "
      + "which is due {fault.others.show()}",
  }
}

pub fn stranded(deadline: Deadline, why: Stranded) -> Impossible {
  match why {
    :no_date(reference) => no_date(deadline, reference)
    :long_closure(reference, step) => long_closure(deadline, reference, step.value)
  }
}

// Blames the step that had nowhere to land, which may belong to a deadline that this one follows.
fn no_date(deadline: Deadline, reference: Day) -> Impossible {
  var day = reference
  for step in deadline.steps_for(reference) {
    day = step.apply(day) else return Impossible {
      message: "deadline {step.deadline_id} has no date for {date_of(reference)}: {step.why_stuck(day)}",
    }
  }

  panic("a deadline with no date has a step that can't be taken")
}

fn long_closure(deadline: Deadline, reference: Day, step: Step) -> Impossible {
  var place = "in {step.markets.show()}"
  if step.deadline_id != deadline.id { place += ", as it follows deadline {step.deadline_id}" }
  advice = if deadline.is_given_by_date() {
    "set that recurrence's date by hand with `for`"
  } else {
    "leave that recurrence out with `from` or `until`, or set its date by hand with `for`"
  }

  Impossible {
    message: "deadline {deadline.id} would pass over more than {max_closed_days} closed days "
      + "in a row for {date_of(reference)}, {place}: {advice}",
  }
}
