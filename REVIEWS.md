# Reviews

## 2027-01-08, at ec6414c

One bug was found, which is a slow answer. No date, time or notice was wrong.

### What was tried
- 5,000 random pairs of editions through `publish --was`, against a new model in Python. They had
  chains, three markets, short days, and dates set by hand, many of them near New Year or across it.
  The exit codes all agreed. So did the dates, times, labels, explained recurrences and notice lines
  for deadlines in the 3,487 pairs that were accepted.
- By hand: set dates that meet closed days, `within month`, order and long closures; the years 0,
  1583, 9998 and 9999; keywords as ids; and formulas, commas and emoji in names, in every format.
- The same file twice, the program's output as its rules, pipes, links, Latin-1, a full disk on
  standard output, and publishing into the `--was` folder or over an earlier publication.
- 300 participants with 20 daily deadlines each (13 s, 714 MB), a chain of 500 (2 s), a reference
  day 7,000 years from its set date (under 1 s), and markets that are shut for thousands of years.

### Bugs
**1. With a market that's shut for good, a year takes minutes, even if its deadlines are stopped
with `until`.** Put this in shut.rules, and repeat the deadline as d1 to d50:

    calendar x
      holiday "Shut for good" 2028-01-01 to 9999-12-31

    deadline d1 "Report"
      calendars str us x
      due 2 business days before month end until 2027

Then run `tmp/main timetable 2028 examples/markets.rules shut.rules`.

- **Right answer:** a timetable with no deadlines, in a second or two. The rules do what README.md
  advises for a shut market, no recurrence meets the closure, and README.md said that a market
  that's shut for thousands of years gets a prompt answer.
- **What it did:** printed that timetable after 158 s, which is about 3 s for each deadline.

With 20 such deadlines:

| Run | Time |
|-|-|
| `timetable 2028` | 65 s |
| `changes 2028`, with the same rules as the earlier edition | 130 s |
| `timetable 2027` | 33 s |
| `timetable 2026` | 0.2 s |
| `timetable 2028`, with `calendars x str us` (same output) | 4.8 s |
| `timetable 2028`, shut only to 2099-12-31 (same output) | 0.7 s |

A market that's not yet open is slow too. With x closed `0000-01-01 to 2027-03-01`, 50 deadlines in
`str x` that are due `2 business days after every business day` take 15 s to explain for 2027.

### For the owner to decide
Each of these was seen, and fits the rules as written, but could hurt a user.

1. **A mistyped year in a set date takes the deadline out of the year, with no warning.** For a
   monthly report, `for 2027-07-31 due 2026-07-30` exits 0, and 2027's timetable has no report for
   July. Only "Landing in another year:" and a notice show it. `due 0227-07-30` is accepted too,
   though no timetable can be made for that year. Should a distant set date be warned of or refused?
2. **A `within month` deadline can't be granted a day in the next month.** This is the open question
   in NOTES.md. With a holiday on Fri 2027-07-30, `day 30` is pulled back to the 29th, much as in the
   ticket's story, and `for 2027-07-30 due 2027-08-02` refuses 2027. A later holiday can also spoil a
   date that was accepted. Take a `within month` fee that's due 3 days after the report of 29 July,
   and set it to 3 August. A holiday on 29 July then makes July its month, and 2027 is refused.
3. **Order is kept only with the deadline that's directly depended on.** Take a, due Fri 2027-07-30
   at 16:00, then b with no time, and then c at 09:00. Each of b and c is due `1 day after` the one
   before, `if closed backward`. All three are published on the Friday, with c seven hours before a.
4. **A set date's order depends on why the other deadline can't be published.** If a is set to a
   closed day in 2028, then b, which is due after it, can be set to 2026-12-30, and is published in
   2026. But if a would cross a long closure from 2027 to 2029-02-01, setting b to 2028-01-05 refuses
   2028 as out of order with that date, which is never published. NOTES.md can be read either way,
   since it says that a long closure doesn't count against a set date.
5. **A daily deadline can't be granted another date when its own day is decreed a holiday.** With
   `due every business day` and a holiday on the 29th, `for 2027-07-29 due 2027-07-30` refuses the
   rules for every year, since the 29th is no longer a reference day.
6. **One recurring holiday turns off the warning that a list has run out,** as README.md says. That
   includes one taken by `holidays from`. With `jan 1` and a Spring Festival listed only for 2027,
   2028 is worked out without the festival, and nothing is printed on standard error.
