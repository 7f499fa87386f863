# Reviews

## 2027-01-08, at ec6414c

One bug was found, which is a slow answer. No date, time or notice was wrong.

### What was tried
- 5,000 random pairs of editions through `publish --was`, against a new model in Python. They had
  chains, three markets, short days, and dates set by hand, many of them near New Year or across it.
  The exit codes all agreed. So did the dates, times, labels, explained recurrences and notice lines
  for deadlines in the 3,487 pairs that were accepted.
- By hand: set dates that meet closed days, `within month`, order and long closures; the years 0,
  1583, 9998 and 9999; keywords as ids; and formulas, commas and emoji in names, in every format.
- The same file twice, the program's output as its rules, pipes, links, Latin-1, a full disk on
  standard output, and publishing into the `--was` folder or over an earlier publication.
- 300 participants with 20 daily deadlines each (13 s, 714 MB), a chain of 500 (2 s), a reference
  day 7,000 years from its set date (under 1 s), and markets that are shut for thousands of years.

### Bugs
**1. With a market that's shut for good, a year takes minutes, even if its deadlines are stopped
with `until`.** Put this in shut.rules, and repeat the deadline as d1 to d50:

    calendar x
      holiday "Shut for good" 2028-01-01 to 9999-12-31

    deadline d1 "Report"
      calendars str us x
      due 2 business days before month end until 2027

Then run `tmp/main timetable 2028 examples/markets.rules shut.rules`.

- **Right answer:** a timetable with no deadlines, in a second or two. The rules do what README.md
  advises for a shut market, no recurrence meets the closure, and README.md said that a market
  that's shut for thousands of years gets a prompt answer.
- **What it did:** printed that timetable after 158 s, which is about 3 s for each deadline.

With 20 such deadlines:

| Run | Time |
|-|-|
| `timetable 2028` | 65 s |
| `changes 2028`, with the same rules as the earlier edition | 130 s |
| `timetable 2027` | 33 s |
| `timetable 2026` | 0.2 s |
| `timetable 2028`, with `calendars x str us` (same output) | 4.8 s |
| `timetable 2028`, shut only to 2099-12-31 (same output) | 0.7 s |

A market that's not yet open is slow too. With x closed `0000-01-01 to 2027-03-01`, 50 deadlines in
`str x` that are due `2 business days after every business day` take 15 s to explain for 2027.

### For the owner to decide
Each of these was seen, and fits the rules as written, but could hurt a user.

1. **A mistyped year in a set date takes the deadline out of the year, with no warning.** For a
   monthly report, `for 2027-07-31 due 2026-07-30` exits 0, and 2027's timetable has no report for
   July. Only "Landing in another year:" and a notice show it. `due 0227-07-30` is accepted too,
   though no timetable can be made for that year. Should a distant set date be warned of or refused?
2. **A `within month` deadline can't be granted a day in the next month.** This is the open question
   in NOTES.md. With a holiday on Fri 2027-07-30, `day 30` is pulled back to the 29th, much as in the
   ticket's story, and `for 2027-07-30 due 2027-08-02` refuses 2027. A later holiday can also spoil a
   date that was accepted. Take a `within month` fee that's due 3 days after the report of 29 July,
   and set it to 3 August. A holiday on 29 July then makes July its month, and 2027 is refused.
3. **Order is kept only with the deadline that's directly depended on.** Take a, due Fri 2027-07-30
   at 16:00, then b with no time, and then c at 09:00. Each of b and c is due `1 day after` the one
   before, `if closed backward`. All three are published on the Friday, with c seven hours before a.
4. **A set date's order depends on why the other deadline can't be published.** If a is set to a
   closed day in 2028, then b, which is due after it, can be set to 2026-12-30, and is published in
   2026. But if a would cross a long closure from 2027 to 2029-02-01, setting b to 2028-01-05 refuses
   2028 as out of order with that date, which is never published. NOTES.md can be read either way,
   since it says that a long closure doesn't count against a set date.
5. **A daily deadline can't be granted another date when its own day is decreed a holiday.** With
   `due every business day` and a holiday on the 29th, `for 2027-07-29 due 2027-07-30` refuses the
   rules for every year, since the 29th is no longer a reference day.
6. **One recurring holiday turns off the warning that a list has run out,** as README.md says. That
   includes one taken by `holidays from`. With `jan 1` and a Spring Festival listed only for 2027,
   2028 is worked out without the festival, and nothing is printed on standard error.

## 2027-01-08, at 7ceeaeb

Three bugs were found: a wrong notice, advice that can't be followed, and a slow publication. No date
or time was worked out wrongly. The code hasn't changed since the review above, so its bug stands.

### What was tried
- 3,000 random pairs of editions through `publish --was`, against a new model in Python, for what
  the first review didn't compare: every line of every explanation, each CSV cell, each iCalendar
  event, and whole notices, with their markets and for each participant. They had observed and taken
  holidays, odd weekends and names that need escaping, but no set dates. The 2,998 that were
  accepted all agreed. The other two were refused as out of order, which this model doesn't judge.
- Repeated options, many ways to write a `--was` or `--out` path, file names that aren't UTF-8,
  invisible characters, huge numbers, a file cut short, and pipes that wait for 400 s.
- Two publications into one folder at once, and one that's killed while writing and then run again.
  None left a mixed or partial folder.
- 900 participants on the sample rules (under 2 s), and a century of holidays listed by date.

### Bugs
**1. A second `--was` silently drops the first, and the notice is wrong.** The sample edition is two
files. Copy them to old/ and new/, add `holiday "Luto" 2027-07-29` to `br` in new/, and run:

    tmp/main changes 2027 new/*.rules --was old/deadlines.rules --was old/markets.rules

- **Right answer:** exit 2, which README.md gives for a wrong argument, or else the same notice as
  for `--was old`. That has the FX report due earlier, from 29 to 28 July, and one cutoff withdrawn.
- **What it did:** exited 0 with no warning, and listed all 310 of the year's dates under `New:`. It
  has no `Due earlier:` or `Withdrawn:`, so nothing tells a bank that the report has moved. `publish`
  with the same options writes such notices for the participants too.

A repeated `--participant` or `--out` also exits 0, having used only the last.

**2. A long closure's refusal advises `from` or `until` for deadlines that can't have them.**

    calendar br
    calendar x
      holiday "Shut" 2030-01-01 to 2035-12-31
    deadline a "Report"
      calendars br
      due 5th business day
    deadline b "Settlement"
      calendars br x
      due 2 business days after deadline a

Every year from 2030 to 2036 is refused. The message names b, and says to "leave that recurrence out
with `from` or `until`". So add `until 2029` to the last line, and run `timetable 2030`.

- **Right answer:** a timetable with a and without b, since README.md too says "while a market is
  shut, stop its deadlines with `from` or `until`". Failing that, both should advise what works.
- **What it did:** refused the rules, with "expected the end of the line, but found `until`". Only a
  can take the limit, and that would stop a report whose own market is open.

The same goes for `due 2 business days after every business day` in `br x`, which refuses 2029 and
2036 with that advice, and has no line that can take it. Setting its last two dates by hand lets
2029 through, though the message doesn't suggest it.

**3. With holidays listed by date, publishing the same deadlines for many participants takes
minutes.** This prints two markets with 12 holidays a year from 2001 to 2099, three daily deadlines
and 300 banks. Save its output as list.rules, and run `tmp/main publish 2027 list.rules --out out`.

    for c in ("br", "us"):
        print("calendar", c)
        for y in range(2001, 2100):
            for m in range(1, 13): print(f'holiday "H" {y}-{m:02}-15')
    for n in (1, 2, 30):
        print(f'deadline d{n} "D+{n}"\ncalendars br us')
        print(f"due {n} business days after every business day")
    for p in range(300):
        print(f'participant p{p} "Bank {p}"\ncalendars br us\ndeadlines d1 d2 d30')

- **Right answer:** the folder in a few seconds. The banks' files differ only in their titles, and
  the same folder takes 5 s if the lists are cut to 2026-2028.
- **What it did:** wrote that folder after 109 s. It takes 38 s for 100 banks and 0.8 s for one, and
  `timetable` takes 0.3 s. Without d30, 300 banks take 10 s.

### For the owner to decide
1. **An .ics file never cancels an event.** After `day 30` becomes `day 25`, March's fee has a new
   UID, and nothing withdraws the old one. So someone who imports the new file over the old can keep
   both dates. A moved event keeps its UID and gets a new DTSTAMP, but has no SEQUENCE. No calendar
   program was tried.
2. **A participant's calendar never gives a market's weekend or usual hours.** With `weekend fri sat`
   and a holiday from Tue 2027-03-09 to Sun 2027-03-14, it lists Tuesday, Wednesday, Thursday and
   Sunday as closed. A reader in Brazil would take that Friday, and every other, to be open.
3. **`--was old/*.rules` puts all but the first file in the new edition.** Usually that's refused for
   a repeated id. But if old/ has markets.rules and prazos.rules, and the new edition has dropped
   the second, its withdrawn deadlines are announced as `New:`, with exit 0.
4. **A `--was` folder includes hidden files, which the shell's `*.rules` leaves out.** With a
   deadline in old/.draft.rules, `changes 2027 old/*.rules --was old` announces it as withdrawn,
   though it was never published.
5. **A holiday that runs over New Year turns off the warning that a list has run out.** If the list
   ends with `2027-12-31 to 2028-01-02`, 2028 is worked out with no Spring Festival, and only 2029 is
   warned of. README.md names this gap, but its advice to list the holidays on the other side of New
   Year leads straight into it.
