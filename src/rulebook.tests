import ./days { year_span }
import ./helpers { day, refusal, rules }

fn after(id: Str, other: Str) -> Text {
  "deadline {id} \"T\"; calendars br; due 1 business day after deadline {other};"
}

test "a deadline counts from the moved date of one that's defined later" {
  book = load(rules("""
    {after("b", "a")}
    deadline a "A"; calendars us; due 2027-05-29; if closed forward
    calendar br; holiday "Feast" jun 2
    calendar us; holiday "Memorial Day" last mon of may
    """))
  dates = book.deadlines.flat_map(
    deadline => deadline.occurrences(year_span(2027)).map(found => found.day)
  )
  expect dates == [day("2027-06-03"), day("2027-06-01")]
}

test "a deadline that depends on another has its own time, and never that one's" {
  book = load(rules("""
    calendar br; hours 06:30-18:30
    deadline a "A"; calendars br; due last business day; at 09:00
    {after("b", "a")} at 30 minutes before close
    {after("c", "b")}
    """))
  times: List<deadlines.DueTime?> = [:at(540), :before_close(30), none]
  expect book.deadlines.map(deadline => deadline.time) == times
}

test "of all the ways to link four deadlines, exactly the circular ones are refused" {
  root = 4
  for number in 0..625 {
    parents = [number % 5, number / 5 % 5, number / 25 % 5, number / 125]
    var text = "calendar br; deadline d4 \"T\"; calendars br; due last business day;"
    var is_circular = false
    for id, parent in parents {
      text += after("d{id}", "d{parent}")
      var reached = id
      for _ in 0..4 {
        if reached != root { reached = parents[reached] }
      }

      if reached != root { is_circular = true }
    }

    expect refusal(load, text)
      .contains(if is_circular { "circular definition" } else { "accepted" })
  }
}

test "of all the ways to link three calendars, exactly the circular ones are refused" {
  for links in 0..512 {
    var text = "", reaches = List.filled_by(9, at => (links >> at) % 2 == 1)
    for id in 0..3 {
      sources = [0, 1, 2].filter(other => reaches[3 * id + other]).map(other => "c{other}")
      text += "calendar c{id};"
      if not sources.is_empty() { text += "holidays from {sources.join(" ")};" }
    }

    for via in 0..3 {
      for at in 0..9 {
        if reaches[at / 3 * 3 + via] and reaches[3 * via + at % 3] { reaches[at] = true }
      }
    }

    is_circular = reaches[0] or reaches[4] or reaches[8]
    expect refusal(load, text)
      .contains(if is_circular { "circular definition" } else { "accepted" })
  }
}

test "a circle is spelled out" {
  expect refusal(load, "calendar br;" + after("a", "b") + after("b", "c") + after("c", "a"))
    == "rules:2: circular definition of deadline a -> b -> c -> a"
  expect refusal(load, "calendar a; holidays from b; calendar b; holidays from a")
    == "rules:2: circular definition of calendar a -> b -> a"
}

test "holidays are taken from other calendars, and from theirs, once each" {
  book = load(rules("""
    calendar top; weekend none; holidays from left right
    calendar left; holidays from base
    calendar right; holidays from base
    calendar base; holiday "Natal" dec 25
    """))
  expect book.calendars[0].closures(day("2027-12-25")) == ["Natal"]
}

test "an unknown id is refused" {
  expect refusal(load, `participant p "P"; calendars b`) == "rules:2: there's no calendar called b"
  expect refusal(load, `calendar b; participant p "P"; calendars b; deadlines b`)
    == "rules:4: there's no deadline called b"
  expect refusal(load, "calendar br;" + after("a", "b")) == "rules:2: there's no deadline called b"
  expect refusal(load, `deadline a "A"; calendars br; due last business day`)
    == "rules:2: there's no calendar called br"
  expect refusal(load, "calendar a; holidays from b") == "rules:2: there's no calendar called b"
}

test "a deadline that could never be met is refused" {
  daily = `deadline d "D"; calendars a b; due every business day;`
  expect refusal(load, daily + "calendar a; calendar b; weekend mon tue wed thu fri")
    == "rules:2: every day of the week is a weekend in a+b"
  expect refusal(load, daily + "at 30 minutes before close; calendar a; calendar b")
    == "rules:1: deadline d needs a calendar with a closing time"
  expect refusal(load, daily + "at 19:00; calendar a; calendar b; hours 09:00-18:00")
    == "rules:1: deadline d is due outside the usual hours of a+b"
  expect refusal(
    load,
    daily + "at 13:00; calendar a; hours 09:00-13:00; calendar b; hours 13:00-18:00",
  ) == "rules:1: deadline d is due outside the usual hours of a+b"
}

test "a date can be set only for a reference day, which is that of the chain's first deadline" {
  (due, reference, other) = each(
    ("2 business days before month end", "2027-07-31", "2027-07-29"),
    ("5th business day", "2027-07-01", "2027-07-07"),
    ("day 30; if closed forward", "2027-02-28", "2027-03-01"),
    ("last business day of jul until 2027", "2027-07-31", "2028-07-31"),
    ("every business day", "2027-07-28", "2027-07-29"),
  )
  first = "calendar br; holiday \"Luto\" 2027-07-29; deadline a \"A\"; calendars br; due {due};"
  (text, id) = each((first, "a"), (first + after("b", "a"), "b"))
  expect refusal(load, "{text} for {reference} due 2027-07-30") == "accepted"
  expect refusal(load, "{text} for {other} due 2027-07-30")
    == "rules:{text.count(";") + 1}: {other} isn't a reference day of deadline {id}"
}
