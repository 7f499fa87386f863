# Notes

## Open questions
None.

## Rules that must always hold
1. A deadline always lands on a day that's open in every calendar it names.
2. Unless its date is set by hand, a deadline that falls on an open day stays there, and any other
   moves no further than it has to.
3. A deadline that's marked to stay within its month never leaves it. It moves backward when moving
   forward would.
4. A count of business days counts exactly the days that are open in all the deadline's calendars.
5. Dates near New Year come out the same whichever year is generated. None is lost between two
   years, none is in the timetables or calendars of both, and a move across New Year reads the same in
   both years' notices.
6. Circular definitions are refused.
7. Every shifted date is explained, in the year where it lands and in the year of its reference day.
8. A deadline is never dropped. If it can't be met, the year is refused.
9. No deadline is published out of order with the one that it depends on. Such a date appears only
   under "Landing in another year:", where it's marked `(out of order)`.
10. No published date comes from a count or a move that passes over more than 90 closed days in a row.
11. Someone who applies their notice of changes to their earlier calendar gets exactly the new
    edition's deadlines, and its days and hours in the calendars that they keep. Nothing unchanged is
    listed, and nothing is listed twice.
12. A recurrence whose date is set is never published with any other date, and setting it moves only
    that recurrence and those that depend on it.
13. A deadline's `of`, `from` and `until` choose its reference days, and not where it lands. So they
    only leave out recurrences, its own and its dependents', and move no date.

## Other rules
These are the rules that neither SPEC.md nor README.md gives.

**Dates**
- `month end` is the last calendar day. When a month ends on a Sunday, `2 business days before month
  end` is the Thursday. For the Wednesday, write `2 business days before last business day`.
- `day 30` is the last day of a month that's shorter, but `feb 29` is only in leap years.
- A count of business days never counts the day that it starts from, open or not.
- A deadline depends on at most one other, and counts from that one's date after any move.
- A deadline's own month is that of its date before any move, so 5 days after 29 January belongs to
  February. A set date is held to the month that the recurrence would have had without its `for` line.
- A date may be set for a recurrence that would have no date or would pass a long closure. Neither
  then counts against it, or against those that count from it.
- If two recurrences of a deadline land on the same day, both are listed.
- A date counts as shifted if it was moved off a closed day, its count skipped a holiday, its month
  was too short, it was set by hand, it follows such a date, or a short day changed its time.
  Skipping a weekend in a count isn't a shift.

**Hours**
- A holiday or a weekend beats a short day. A short day only narrows the usual hours, and several on
  one day leave the hours that they share.
- Hours can't run past midnight. Those that only touch, such as 06:30-13:00 and 13:00-18:30, share no
  time.

**Refusals**
- The year is from 1583 to 9998.
- Ids have only lower-case letters, digits and hyphens. Each is defined once for its kind, across all
  the files.
- A deadline whose time is outside its calendars' usual hours is refused.
- A recurrence has no date if a month has too few business days for it. That refuses the year of its
  reference day, and another only if it could have landed there, had the month given it a date. So if
  January 2027 is too short, `21st business day of jan` refuses just 2027, but 30 days before that
  refuses 2026 too.
- A recurrence that passes a long closure and then has no date is refused for having no date.
- For the limit of 90 days, a day is closed if it's closed in any of the step's calendars, weekends
  included. Calendar days, as in `100 days after`, may span any closure. Only the move that follows is
  limited.
- Of several mistakes in the rules, or reasons to refuse a year, only the first that's found is
  reported. A notice looks in this order: rules that are unreadable or refused, a participant in
  neither edition, a refused year, and a date outside the year. The new edition comes before the
  earlier one in each.

**Warnings**
- For the warning that a calendar lists no holiday in a year, a holiday falls on its listed dates,
  even at a weekend, and not where it's observed. Calendars that no deadline names are warned of too.
- A `for` line may be repeated with the same two dates, and if they're distant, each line is warned
  of. Those warnings come after any of unlisted holidays, in the order that the lines were written.

**Notices**
- A notice compares weekends too, even for a participant. A day that stays closed isn't a change,
  whatever closes it.
- A notice judges a date outside its year by itself, even if something else refuses that other year.
- A deadline that a participant gains or loses is listed only where it lands in the year in the
  edition in which the participant has it.

**Files**
- The folder for `--out` has to be inside one that exists, and can't be `.` or a link.
- In a folder given to `--was`, files are read in order of name, and a subfolder is ignored even if
  its name ends in `.rules`. A link that's broken or leads out of the folder is unreadable.
