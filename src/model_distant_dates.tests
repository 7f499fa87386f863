// A model of which `for` lines are warned of, which shares no code with the program.
import random
import time { Date }
import ./model_helpers { date, pick, plus }

// A `for` line, whose set date is `distance` days from its reference day.
pub data SetLine { reference: Date, distance: Int }

// The lines of each deadline in a chain.
pub data DistantDates { chain: List<List<SetLine>>, year: Int }

// Many are within a day of the limit, and some lines are repeated.
pub fn DistantDates.drawn(seed: u64) -> DistantDates {
  var rng = random.new(seed)
  chain = List.filled_by(3, _ => ["2028-02-29", "2027-07-31", "2031-12-31"].flat_map(reference => {
    distance = pick(edit rng, [-1, 1]) * pick(edit rng, [0, 31, 180, 181, 365, 7305])
    List.filled(rng.below(3), SetLine { reference: date(reference), distance })
  }))

  DistantDates { chain, year: 2024 + rng.below(8) }
}

// The rules, and the warnings that they're due. Each deadline depends on the next.
pub fn DistantDates.written(self) -> (Text, Text) {
  var lines: List<Text> = ["calendar c", "weekend none"], warnings = ""
  for at, set_lines in @chain {
    start: Text = if at + 1 < @chain.size { "deadline d{at + 1}" } else { "month end" }
    lines.append(["deadline d{at} \"D\"", "calendars c", "due {start}", "if closed forward"])
    for set in set_lines {
      day = plus(set.reference, set.distance)
      lines.push("for {set.reference} due {day}")
      if -180 <= set.distance <= 180 { continue }
      warnings += "settlecal: warning: rules:{lines.size}: the set date {day} is more than "
        + "180 days from its reference day {set.reference}\n"
    }
  }

  (lines.join("\n"), warnings)
}
