import ./helpers { rules }
import ./rulebook

fn written(year: agenda.Year, more: Str = "") -> Text {
  fee = `deadline fee "Fee"; calendars br; due jan 15; if closed forward; at 22:00`
  book = rulebook.load(rules("{fee}; calendar br; {more}"))
  participant = rulebook.Participant {
    id: "p",
    title: "P",
    calendar_ids: Set.of(["br"]),
    deadline_ids: Set.of(["fee"]),
  }

  write(Agenda(book, year).for_participant(participant), "Banks, all", Moment.epoch())
    else panic("it has a fee")
}

test "a holiday lasts all day, and a moved deadline keeps its id" {
  expect written(2027).contains("UID:deadline.fee.2027-01-15@settlecal\r\n")
  unfolded = written(2027, `holiday "Feast" jan 15`).replace("\r\n ", "")
  expect unfolded
    == """
      BEGIN:VCALENDAR
      VERSION:2.0
      PRODID:-//settlecal//Settlement Year Calendars//EN
      X-WR-CALNAME:Banks\\, all 2027
      BEGIN:VEVENT
      UID:calendar.br.2027-01-15@settlecal
      DTSTAMP:19700101T000000Z
      DTSTART;VALUE=DATE:20270115
      SUMMARY:br: closed (Feast)
      TRANSP:TRANSPARENT
      END:VEVENT
      BEGIN:VEVENT
      UID:deadline.fee.2027-01-15@settlecal
      DTSTAMP:19700101T000000Z
      DTSTART:20270119T010000Z
      SUMMARY:Fee
      DESCRIPTION:{description.join(`\n`)}
      TRANSP:TRANSPARENT
      END:VEVENT
      END:VCALENDAR

      """.replace("\n", "\r\n")
}

const description: List<Text> = [
  "The reference day is Fri 2027-01-15.",
  `fee: Fri 2027-01-15 is closed\, so it moves forward to Mon 2027-01-18.`,
  "  Fri 2027-01-15 is closed in br (Feast).",
  "  Sat 2027-01-16 is closed in br (weekend).",
  "  Sun 2027-01-17 is closed in br (weekend).",
]

test "a year with summer time is two hours from UTC in January" {
  expect written(2018).contains("DTSTART:20180116T000000Z")
}

expect escape("a;b,c\\n\n") == `a\;b\,c\\n\n`

test "a folded line fits, and unfolds to what it was" {
  line = "x".repeat(each(0..4)) + each("a", "ç", "€").repeat(each(24, 37, 72, 200))
  expect fold(line).lines().all(piece => piece.size <= 75)
  expect fold(line).replace("\r\n ", "") == "{line}\r\n"
}
