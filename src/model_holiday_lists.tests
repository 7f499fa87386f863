// A model of which calendars have run out of holidays, which shares no code with the program.
import random
import ./model_helpers { pick }

// Only one that's given by date has `years`, which are those that it falls in.
pub data Holiday { text: Text, years: List<Int> = [] }

const holidays: List<Holiday> = [
  Holiday { text: "2027-01-01", years: [2027] },
  Holiday { text: "2029-12-31", years: [2029] },
  Holiday { text: "2028-01-01 observed sat -1", years: [2028] },
  Holiday { text: "2030-12-31 to 2031-01-01", years: [2030, 2031] },
  Holiday { text: "2025-12-30 to 2027-01-02", years: [2025, 2026, 2027] },
  Holiday { text: "feb 29" },
  Holiday { text: "jan 1 until 2020" },
]

// One calendar's holidays.
pub data HolidayList { own: List<Holiday>, takes_from_previous: Bool }
pub data HolidayLists { calendars: List<HolidayList>, year: Int }

pub fn HolidayLists.drawn(seed: u64) -> HolidayLists {
  var rng = random.new(seed)
  calendars = List.filled_by(4, at => HolidayList {
    own: List.filled_by(rng.below(3), _ => pick(edit rng, holidays)),
    takes_from_previous: at > 0 and rng.below(2) == 0,
  })

  HolidayLists { calendars, year: 2025 + rng.below(8) }
}

// Each has a short day, which mustn't be taken for a holiday.
pub fn HolidayLists.text(self) -> Text {
  var text = ""
  for at, list in @calendars {
    text += "calendar c{at}; short \"S\" 09:00-12:00 {holidays[2 * at].text};"
    if list.takes_from_previous { text += "holidays from c{at - 1};" }
    for holiday in list.own { text += "holiday \"H\" {holiday.text};" }
  }

  text
}

pub fn HolidayLists.warnings(self) -> Text {
  var text = "", kept = List<Holiday>()
  for at, list in @calendars {
    if not list.takes_from_previous { kept.clear() }
    kept.extend(list.own)
    if kept.is_empty() or kept.any(holiday => holiday.years.is_empty()) { continue }
    for year in [@year - 1, @year, @year + 1] {
      if kept.any(holiday => holiday.years.has(year)) { continue }
      text += "settlecal: warning: calendar c{at} lists no holiday in {year}\n"
    }
  }

  text
}
