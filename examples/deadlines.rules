# These deadlines are made up, to show each kind of rule.

deadline customer-cutoff "Last customer transfers"
  calendars str
  due every business day
  at 60 minutes before close

deadline fx-report "FX position report"
  calendars str us
  due 2 business days before month end
  at 16:00

deadline fx-settlement "FX settlement"
  calendars str us euro
  due 2 business days after deadline fx-report
  at 14:00

deadline fees "Monthly fees"
  calendars str
  due day 30
  if closed forward within month
  at 15:00

deadline fee-notice "Fee notice"
  calendars br
  due 10 days before deadline fees
  if closed backward

deadline payroll "Payroll credits"
  calendars str
  due 5th business day
  at 09:00

participant banks "Commercial banks"
  calendars str
  deadlines fee-notice fees payroll

participant fx-dealers "FX dealers"
  calendars str us euro
  deadlines fx-report fx-settlement
