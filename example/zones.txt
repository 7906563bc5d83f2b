# The offset from UTC before the first change, and then each change: the time that the clocks were
# about to show, and the offset that follows. UTC itself needs no table.

zone New_York
  offset -05:00
  change 2027-03-14 02:00 to -04:00
  change 2027-11-07 02:00 to -05:00

zone London
  offset +00:00
  change 2027-03-28 01:00 to +01:00
  change 2027-10-31 02:00 to +00:00

zone Kolkata
  offset +05:30
