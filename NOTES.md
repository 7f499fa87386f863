# Notes

## Open questions
None.

## Rules that must always hold
1. A deadline always lands on a day that's open in every calendar it names.
2. A deadline that's marked to stay within its month never leaves it. It moves backward when moving
   forward would.
3. Unless its date is set by hand, a deadline that falls on an open day stays there, and any other
   moves no further than it has to.
4. A count of business days counts exactly the days that are open in all the deadline's calendars.
5. Dates near New Year come out the same whichever year is generated. None is lost between two
   years, and none is in the timetables or calendars of both.
6. Circular definitions are refused.
7. Every shifted date is explained, in the year where it lands and in the year of its reference day.
8. A deadline is never dropped. If it can't be met, the year is refused.
9. No deadline is published out of order with the one that it depends on. Such a date appears only
   under "Landing in another year:", where it's marked `(out of order)`.
10. No published date comes from a count or a move that passes over more than 90 closed days in a row.
11. Someone who applies their notice of changes to their earlier calendar gets exactly the new
    edition's deadlines, and its days and hours in the calendars that they keep. Nothing unchanged is
    listed, and nothing is listed twice.
12. A move across New Year reads the same in both years' notices.
13. A recurrence whose date is set is never published with any other date.
14. Setting a date moves only that recurrence and those that depend on it.
15. A deadline's `from` and `until` only leave out recurrences, its own and its dependents'. They move
    no date.

## Other rules
- The year is from 1583 to 9998.
- `month end` is the last calendar day. When a month ends on a Sunday, `2 business days before month
  end` is the Thursday. For the Wednesday, write `2 business days before last business day`.
- A deadline's own month is that of its date before any move. So 5 days after 29 January belongs to
  February.
- `day 30` is the last day of a month that's shorter, but `feb 29` is only in leap years.
- A count of business days never counts the day that it starts from, open or not.
- A deadline depends on at most one other. It recurs with that one, within its own years, and counts
  from its date after any move.
- A deadline's `of`, `from` and `until` choose its reference days, and not where it lands.
- If two recurrences of a deadline land on the same day, both are listed.
- A date counts as shifted if it was moved off a closed day, its count skipped a holiday, its month
  was too short, it was set by hand, it follows such a date, or a short day changed its time.
  Skipping a weekend in a count isn't a shift.
- A holiday or a weekend beats a short day. A short day only narrows the usual hours, and several on
  one day leave the hours that they share. Hours can't run past midnight.
- For the warning that a calendar lists no holiday in a year, a holiday falls on its listed dates,
  even at a weekend, and not where it's observed. Calendars that no deadline names are warned of too.
- Hours that only touch, such as 06:30-13:00 and 13:00-18:30, share no time.
- A deadline whose time is outside its calendars' usual hours is refused.
- A year is refused if short days leave an open market no hours, or if a deadline has no date (a month
  has too few business days) or no time (its calendars share no hours that day).
- A recurrence with no date refuses the year of its reference day. It refuses another only if it
  could have landed there, had the month with too few business days given it one. So if January 2027
  is too short, `21st business day of jan` refuses just 2027, but 30 days before that refuses 2026 too.
- For the limit of 90 days, a day is closed if it's closed in any of the step's calendars, weekends
  included. Calendar days, as in `100 days after`, may span any closure. Only the move that follows is
  limited.
- A recurrence that passes a long closure and then has no date is refused for having no date.
- A date may be set for a recurrence that would have no date or would pass a long closure. Neither
  then counts against it, or against those that count from it.
- A set date that's closed, or outside the month that the deadline has to stay within, leaves the
  recurrence with no date. That refuses the year of its reference day, and those where it and the
  deadlines that count from it would have landed, and no others.
- A set date is held to the month that the recurrence would have fallen in without that line. If an
  earlier step has no date, there's no such month. Nor is there an order to keep with a deadline that
  has no date.
- A `for` line may be repeated with the same two dates, since that's still one date. If they're more
  than 180 days apart, each line is warned of. Those warnings come after any of unlisted holidays, in
  the order that the lines were written.
- If a year can't be met for several reasons, only the first that's found is reported.
- A participant's calendar leaves out ordinary days, weekends, and holidays that fall at a weekend.
- The folder for `--out` has to be inside one that exists, and can't be `.` or a link.
- Ids have only lower-case letters, digits and hyphens. Each is defined once for its kind, across all
  the files. Only the first mistake in the rules is reported.
- A notice compares weekends too, even for a participant. A day that stays closed isn't a change,
  whatever closes it.
- A notice judges a date outside its year by itself, even if something else refuses that other year.
- A deadline that a participant gains or loses is listed only where it lands in the year in the
  edition in which the participant has it.
- With several faults, a notice reports the first of these: rules that are unreadable or refused, a
  participant in neither edition, a refused year, and a date outside the year. The new edition comes
  before the earlier one in each.
- In a folder given to `--was`, files are read in order of name, and a subfolder is ignored even if
  its name ends in `.rules`. A link that's broken or leads out of the folder is unreadable.
