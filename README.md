# settlecal

settlecal is a command that works out a year's operating calendar for a payment system. It's for the
staff of Brazil's settlement system, who publish the dates and hours when things fall due. They write
their holidays, their partner markets' calendars and their deadlines as rules in text files. settlecal
counts the business days, moves each deadline that lands on a closed day, and writes a daily timetable,
a calendar for each participating bank, and an explanation of every date that shifted.

## A first example
Run `stet build` in this folder, which writes the program to tmp/main. Then save one calendar and one
deadline, and ask which of its dates shift in 2027:

```sh
cat > tmp/first.rules <<'END'
calendar br
  holiday "Tiradentes" apr 21

deadline fee "Annual fee"
  calendars br
  due apr 21
  if closed forward
END
tmp/main explain 2027 tmp/first.rules
```

The fee falls on the holiday, so it moves to the next open day:

```text
Shifted dates, 2027 (Brasília time)

Thu 2027-04-22  Annual fee [fee]: moved off a closed day
  The reference day is Wed 2027-04-21.
  fee: Wed 2027-04-21 is closed, so it moves forward to Thu 2027-04-22.
    Wed 2027-04-21 is closed in br (Tiradentes).
```

## Publishing a year
The main job is `publish`, which writes all of a year's files to a folder. To look at the year first,
`timetable` prints each day's hours and deadlines, and `explain` prints why each shifted date was
shifted. These commands use the fuller sample in examples/:

```sh
tmp/main timetable 2027 examples/*.rules
tmp/main explain 2027 examples/*.rules
tmp/main publish 2027 examples/*.rules --out tmp/2027
```

| File | What it has |
|-|-|
| timetable.txt, timetable.csv | Every day's hours in every market, and what falls due |
| shifts.txt | An explanation of every shifted date |
| participants/ID.txt, .csv, .ics | One participant's holidays, short days and deadlines. With none, there's no .ics |
| changes.txt | With `--was`, the whole notice of changes |
| changes/ID.txt | With `--was`, the notice of each participant, of either edition, for whom something changed |

A *participant* is a bank, or a group of them, that gets a calendar of its own. That calendar gives no
weekends or usual hours. It leaves out ordinary days, and holidays that fall at a weekend. An .ics file
never cancels an event, so someone who imports a new one over an old one has to delete what was
withdrawn.

The folder has to be new or empty, so publishing never replaces anything. The exit code is 1 if the
rules are refused, 2 for a wrong argument or an unreadable file, and 3 if the output can't be written.
An option that's given twice is a wrong argument, even with the same value.

## Writing rules
Rules are UTF-8 text, in any order and any number of files. `#` begins a comment. All times are in
Brasília time, including a partner market's. No holiday is built in, but examples/ has a start.
Rules with no calendar are refused.

    calendar br
      hours 06:30-18:30
      holiday "Tiradentes" apr 21
      holiday "Corpus Christi" easter +60
      short "Véspera de Natal" 06:30-13:00 dec 24

    calendar us
      holiday "Memorial Day" last mon of may

    deadline fx-report "FX position report"
      calendars br us
      due 2 business days before month end
      at 16:00

    deadline fx-fee "FX fee"
      calendars br
      due 2 days after deadline fx-report
      if closed forward within month

    participant dealers "FX dealers"
      calendars br us
      deadlines fx-report fx-fee

Among the explanations for those rules is this one:

    Fri 2027-01-29  FX fee [fx-fee]: moved off a closed day
      The reference day is Sun 2027-01-31.
      fx-report: 2 business days of br+us before Sun 2027-01-31 is Thu 2027-01-28.
      fx-fee: 2 days after Thu 2027-01-28 is Sat 2027-01-30, which is closed. Moving forward would leave January, so it moves backward to Fri 2027-01-29.
        Sat 2027-01-30 is closed in br (weekend).
        Sun 2027-01-31 is closed in br (weekend).

The *reference day* is the one that a chain of deadlines starts from, and the timetable shows it as
"for 2027-01-31". A deadline has one *recurrence* for each of its reference days. A year has the
recurrences that land in it, even if their reference days are in another. So if you list a partner's
holidays by date, list those on the other side of New Year too.

A shifted date whose reference day is in the year, but which lands in another, is explained in both.
It comes after the year's own, under "Landing in another year:", and without a time if it has no
possible one there. If it's out of order, its first line ends with `(out of order)`. Timetables, CSV
and iCalendar files list it only in the year where it lands.

### Days
| Write | For |
|-|-|
| `2027-03-05`, `2027-02-06 to 2027-02-12` | Just those dates |
| `apr 21` | That day of each year |
| `easter`, `easter -47`, `easter +60` | Western Easter Sunday, or so many days from it |
| `day 15`, `month end`, `3rd wed`, `last fri` | That day of each month |
| `every fri` | That day of each week |

Follow a monthly or weekly day with `of jan jul` to choose its months. Follow any that recurs with
`from 2024`, `until 2030` or both to choose its years.

### A calendar's lines
| Line | Meaning |
|-|-|
| `weekend fri sat`, `weekend none` | Without it, the weekend is Saturday and Sunday |
| `hours 06:30-18:30` | Without it, an open day is open all day |
| `holiday "Name" DAY` | A closed day |
| `short "Name" 06:30-13:00 DAY` | A business day that opens late or closes early |
| `holidays from ID...` | It also has those calendars' holidays, but not their weekends, hours or short days |

End a holiday or a short day with `observed sat -1 sun +1` to also keep it a day earlier when it
falls on a Saturday, and a day later when it falls on a Sunday.

If a calendar has holidays, counting those that it takes, and all are given by date, its list can run
out. So for the year asked for and its two neighbors, a command that succeeds warns of each in which
none falls, on standard error:

    settlecal: warning: calendar cn lists no holiday in 2029

One holiday in a year is enough to turn off that year's warning, even one that only runs over New Year
into it. One recurring holiday turns it off for every year.

### A deadline's lines
| Line | Meaning |
|-|-|
| `calendars ID...` | Required. Its business days are those that are open in all of these |
| `due START`, `due 3 days after START`, `due 2 business days before START` | Required. START is a DAY, `every business day`, `5th business day`, `last business day` or `deadline ID`. A month's business day takes `of`, `from` and `until` too. `every business day` and `deadline ID` take `from` and `until` |
| `if closed forward`, `if closed backward` | Required if it can fall on a closed day, and refused otherwise. Add `within month` to have it turn around where it would leave its month |
| `at 16:00`, `at close`, `at 30 minutes before close` | Optional. A short day in any of its calendars pulls the time into that day's hours |
| `for 2027-07-31 due 2027-07-30` | Any number. Sets one recurrence's date by hand, as described below |

A deadline's `from` and `until` choose the years of its reference days, and not where those land. One
that depends on another has just those of the other's reference days that are within its own years,
and passes only those on. If none is left, it's never due. A day that's left out refuses no year.

A deadline that's stated as `after` another is *out of order* if it lands on an earlier day than that
one, for the same reference day, or at an earlier time on the same day. For `before`, it's the
reverse. That refuses the year in which the dependent deadline lands. Times are compared after short
days have changed them, and equal or missing times are fine. Plain `due deadline ID` states no order.
Order is kept only with the deadline that's directly depended on, and not with those further up.

No count of business days, and no move off a closed day, may pass over more than 90 closed days in a
row. A move includes the day that it fell on, and a count leaves out the day that it starts from. A
recurrence that would, at any step of its chain, refuses the year of its reference day and the year
where it would land. So while a market is shut, stop its deadlines with `from` or `until`. Where
whole years are too coarse, set the date by hand with `for`. That's the only way for a deadline whose
own `due` line gives dates, which takes neither word. A count into a market that's shut to 9999 is
refused as having no date, and the remedy is the same: `until` or `for`.

A participant has a `calendars` line, and may have a `deadlines` line.

### Setting a date by hand
In `for 2027-07-31 due 2027-07-30`, the first date is a reference day, as the timetable shows it. That
recurrence is due on the second, in place of the date that would be worked out. Its time still comes
from `at` and any short day, and deadlines that depend on it count from the set date. It counts as
shifted even if it's the usual date, and the steps to the usual date are left out:

    Fri 2027-07-30 16:00  FX report [report]: date set by hand
      The reference day is Sat 2027-07-31.
      report: the date is set by hand to Fri 2027-07-30.

The rules are refused, whichever year is asked for, if the first date isn't a reference day of that
deadline, or if the deadline has more than one date for it. A daily deadline has no recurrence on a day
that becomes a holiday, so it can't be given a date for that day.

A set date is never moved. If it's closed in any of the deadline's calendars, or takes a `within
month` deadline out of its month, the recurrence has no date. That refuses the year of its reference
day, and those where it and its dependents would have landed, and no others. It can be out of order
like any other, even with a date that passes a long closure and so is never published. But if what it
would have counted from has no date, it's held to no order and no month.

A mistyped year would take a deadline out of its timetable. So whichever year is asked for, a command
that succeeds warns of each `for` line whose two dates are more than 180 days apart, and keeps the date:

    settlecal: warning: a.rules:5: the set date 2026-07-30 is more than 180 days from its reference day 2027-07-31

A slip that leaves them within 180 days, as a wrong month may, isn't noticed.

## Notices of changes
When the rules change after a year is published, `changes` compares the new *edition* of them with the
earlier one. Here the first example's holiday is moved to the Monday:

```sh
sed 's/"Tiradentes" apr 21/"Tiradentes" apr 19/' tmp/first.rules > tmp/second.rules
tmp/main changes 2027 tmp/second.rules --was tmp/first.rules
```

```text
Changes, 2027 (Brasília time)

Markets:
  Mon 2027-04-19  br: open -> closed (Tiradentes)
  Wed 2027-04-21  br: closed (Tiradentes) -> open

Due earlier:
  Annual fee [fee] for 2027-04-21: Thu 2027-04-22 -> Wed 2027-04-21
```

`Markets:` also lists each calendar that's added or removed, or whose usual hours change. The sections
`Due later:`, `New:` and `Withdrawn:` follow these two. Empty sections are left out, and a notice with
none says `Nothing changed.` Names, titles and reasons for a shift aren't changes.

`--was` names the earlier edition, and `publish` takes it too. It's a rules file, or a folder, meaning
the files directly in it that end in `.rules`. Hidden files count, though the shell's `*.rules` leaves
them out. `--was` takes one path, so a shell pattern after it puts every file but the first in the new
edition.

- **Days** are compared in the calendars that both editions have. One changes if it goes between
  closed, open and short, or stays short with other hours.
- **Deadlines** are compared if they land in the year in either edition, and are matched by id and
  reference day. So changing `day 15` to `day 20` shows as withdrawn and new, and not as due later.
  Times are those after short days, and a missing one counts as later than any other that day. Each
  section is in order of the last date and time on the line, then id, then reference day.
- **A move across New Year** has both dates, in both years' notices. The date outside the year may be
  one that can't be published: there's none, or it has no possible time, is out of order or passes a
  long closure. In the earlier edition, that makes the recurrence new. In the new edition, it refuses
  every notice for the year, and `publish --was` with them.
- **`--participant ID`** compares that participant's own calendars and deadlines in each edition. So a
  deadline that it gains is new, and a calendar that it loses is removed. It has nothing in an edition
  that lacks it.

If either edition's rules or year are refused, the exit code is 1, and the reason follows
`earlier edition:` if it's that one. It's 2 for a folder with no rules files, or a participant in
neither edition. Unlisted holidays and distant set dates are warned of for the new edition only.

## What's proved, and what's tested
Once your rules have been read, the following is proved, whatever they are. A deadline lands on a day
that's open in all of its calendars, and business days are counted exactly. One that has to stay
within its month does, and a date that you set by hand is never swapped for another. No deadline is
dropped, no date depends on which year you asked for, and circular definitions are refused. A notice
has each of its reader's deadlines that changed, and nothing unchanged.

Reading your files is only tested, and so is telling which days a phrase such as `3rd wed` or `easter`
means. So are the warnings, bringing two editions together for a notice, the wording of everything
that's printed, and the writing of the published files. Nothing checks that the holidays you supply
are the official ones.

### Proved
The proofs end at the *agenda* and its explanations, and at the list of changes in a notice. The agenda
is the year, worked out day by day, from which every other file is written.

**Linking the rules**
- Circular deadlines and circular calendars are refused, however long the circle. This relies on
  what the graph library claims of its sort.
- A deadline keeps its own calendars, time, count and rule for closed days. One that depends on
  another begins with all of that one's steps.
- A dependent deadline has just those of the other's reference days that are within its own years,
  and a daily one just the business days that are. Those years move no date, and a recurrence that
  they leave out is never due and refuses no year.
- A calendar has the holidays of all those that it takes them from, however indirectly, and keeps
  its own weekend, hours and short days.
- A date that's set by hand is never swapped for another. The recurrence gets it, unless that day is
  closed or outside the month that the deadline has to stay within, and then it has no date. A date
  can be set only for a reference day.
- Any other recurrence is worked out by its deadline's own steps, from its reference day, or from the
  date that the deadline it depends on has for that day. So setting a date moves only that recurrence
  and those that depend on it.

The rules about months and order, here and below, have the exception for set dates that's given under
"Setting a date by hand".

**A day and a date**
- A holiday or a short day is kept on the days that it matches and where those are observed, and on
  no others. A day's hours are just those that the usual hours and its short days share.
- A deadline lands on a day that's open in every calendar it names.
- Unless a date is set by hand, a day that's open isn't moved. A closed one moves the stated way if
  it can, and never past an open day.
- One that has to stay within its month does, turning around if need be. That fails only if the
  whole month is closed, or on a date that's set by hand, as above.
- A count of business days counts exactly the shared open days, and gives up only if there are too
  few.
- A deadline's time is within each of its calendars' hours that day, and as near to the stated time
  as those allow.

**The agenda**
- It has every day of the year, with each market's state and hours.
- A day has just the deadlines that land on it, in order of time, whichever year their reference
  days are in. So no date depends on which year was asked for. No recurrence is listed twice, given
  that ids differ.
- A separate list has just the recurrences whose reference days are in the year but which land in
  another, with their dates and times there. Just those that are out of order are marked so.
- A date is marked with each way in which it was shifted, and no other.
- Each marked date gets an explanation, with a line for every step, for every closed day that
  shifted it, and for a short month or a changed time. Those closed days are enough to work out each
  step's date, along with the usual weekends for a count of business days. Where a date is set by
  hand, the marks and the steps begin there. What each line says is only tested.
- A participant's share has just its own holidays, short days and deadlines, on every day, and just
  its own deadlines among those that land in another year.
- No deadline that lands in the year is out of order with the one that it directly depends on.
- A year is refused just when:
  - an open market has no hours left on one of its days,
  - a deadline lands in it out of order, or with no hours for its time,
  - a recurrence that starts or would land in it passes over more than 90 closed days in a row, or
  - a recurrence has no date and could belong to that year, as NOTES.md describes.

**A notice,** whether it's the whole one or a participant's
- Applying it to the reader's earlier year gives exactly their deadlines in the new edition. One
  that moved has its date and time in both editions, and is rightly called earlier or later. That the
  others are rightly called new or withdrawn is only tested.
- It has just the calendars that the reader gains or loses or whose usual hours differ, and just the
  changed days of those that they keep, with their state and hours in both editions.
- Nothing unchanged is listed, and nothing is listed twice.
- A move across New Year is the same entry in both years' notices, if neither is refused.
- Once both editions' years are accepted, the notices are refused just when a recurrence has left the
  year for a date that can't be published.

### Only tested
- Reading the rules, which includes `for` lines, `from` and `until`, refusing a repeated id or rules
  with no calendar, and turning `5th business day` or `last business day` into a step.
- Which weekday a date is, and which days a DAY such as `3rd wed` matches. Easter is compared with a
  second method for every year.
- That rules with no circle or other mistake are accepted. That's tried for every way to link four
  deadlines, and three calendars.
- That a calendar has no holidays but its own and those that it takes.
- Which calendars are warned of for listing no holiday in a year, and which set dates as distant.
- That a set date's explanation leaves out the usual steps.
- What explanations and messages say, and in what order. That includes the dates that they quote, and
  which market and holiday are named as the reason for a closed or short day, in any file.
- That a participant's share, and the list of dates that land in another year, are in order and
  repeat nothing.
- Writing the agenda and its explanations out as text, CSV and iCalendar.
- What a notice is worked out from: which files make up the earlier edition, and that each edition's
  calendars, deadlines and participants reach the comparison unchanged.
- The wording and order of a notice, and which notice is printed or written where.
- That a participant with no events gets no .ics.
- That an option that's given twice is refused, and that a long closure's advice can be followed.
- That a market that's shut for thousands of years, by dates or by weekly holidays, gets a prompt
  answer. One that's shut another way, as by a holiday for each day of the month, is crossed a day at
  a time, which can take seconds for each deadline.
- That holidays and short days that are listed for other years add little time.
- That a folder is published whole or not at all, even after a power cut.
- That the command finishes without a panic. Most of the proofs say nothing of a run that doesn't.

For most of these, generated rules are compared with a slow model that shares no code with the
program. They have fixed, Easter and observed holidays, `holidays from`, hours, short days, times,
short months, chains, dates set by hand and participants, and every published file is read back.
Other models say which years a missing date or a long closure refuses, which warnings are due, what
`from` and `until` leave out, and what each notice says.

test/large.py checks 1,000 deadlines, in chains of 20, over 30 markets with 200 holidays each.
Publishing those takes about 2 seconds, and so does a notice of their changes, with 3,000 dates set
by hand. test/readme.py runs the examples on this page.

## Working on the code
Check a change with `stet prove --thorough`, and then `stet test --thorough --scripts`. NOTES.md has the
rules that must always hold. The modules in src/ do their jobs in this order:

| Job | Modules |
|-|-|
| Reading the rules, and linking them by id | words, phrases, definitions, rulebook, warnings |
| Saying when a market is open | days, patterns, day_index, calendars |
| Finding a deadline's dates | business, steps, long_closures, deadlines |
| Judging and explaining one recurrence | when, recurrences, refusals, shifts |
| Building a year, and comparing two editions of it | agenda, editions, changes |
| Writing the files | reports, sheet, icalendar, notices, publication |

A rule about one function is a claim at the top of it. Start with `link` in rulebook.stet, `Step.apply`,
`Roll.apply`, `Deadline.occurrences` and `Agenda.new`. The rules about set dates, `from` and `until`,
explanations and notices span several functions, so each has a file in src/proofs. The `_terms` files
define the words that claims use, and src/proofs/lemmas has only steps toward other proofs.

The tests in src/end_to_end run the whole command, with a file for each subject. The `model_` files are
the slow models, and the scripts in test/ check the built program's speed and its use of a real disk.
