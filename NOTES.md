# Notes

## Open questions
- **Is "month end" the last calendar day or the last business day?** Here it's the last calendar day.
  When a month ends on a Sunday, `2 business days before month end` is the Thursday. For the
  Wednesday, write `2 business days before last business day`.
- **Which month is a deadline's own?** Here it's the month of the date that it would have had if that
  day were open, as in the "modified following" convention. So 5 days after 29 January belongs to
  February.

## Rules that must always hold
1. A deadline always lands on a day that's open in every calendar it names.
2. A deadline that's marked to stay within its month never leaves it. It moves backward when moving
   forward would.
3. A deadline that falls on an open day stays there, and any other moves no further than it has to.
4. A count of business days counts exactly the days that are open in all the deadline's calendars.
5. Dates near New Year come out the same whichever year is generated. None is lost between two
   years, and none is published in both.
6. Circular definitions are refused.
7. Every shifted date is explained.
