# Notes

## Open questions
None.

## Rules that must always hold
1. No moment of my day is counted from two devices.
2. No moment is counted on two days, even when I travel. It belongs to the date on the clock where I was.
3. Every step in my exports is either kept or discarded, in whole numbers. None is lost or made up.
4. A device that recorded nothing never cancels a walk that another device recorded, and takes no steps from it.
5. Each moment is counted from the most trusted device that I was carrying, and its gaps are filled from the others.
6. Uploading the same readings again, in any order, never changes my steps.
7. A reading that fills its own gaps never lifts the steps counted during it above its own count.
8. Adding a device's summary of readings that I've already given never changes my steps.

## Other rules
- Whenever steps are shared, by time or among gaps, the running count is rounded to the nearest step, with halves going up. That goes for the steps that a preferred reading keeps inside another's time too, so rule 7 is in whole steps.
- Where a device's shorter readings only partly overlap each other, a simpler rule finds its summaries: they're added up as if they shared no moment. Shortest first, each reading adds the steps that it has beyond those already added within its time. So 100 for 9:00 to 9:40 and 200 for 9:20 to 10:00 make 300 for the hour a summary.
- A device's own overlapping readings limit each other's gaps, as those of two devices do.
- A reading counts as carried for all of its time, or for none of it.
- To show that a reading wasn't carried, another device's readings are added up in full, even if they partly overlap each other or weren't carried themselves.
- A time's UTC offset only fixes the moment, and never the walker's zone.
- A date that travel repeats gets one total, and a date that it skips gets none.
- Paces are compared in whole steps an hour, rounded up. Where no device was carried and the paces tie, trust decides.
- A device that matches two words of `--trust` takes the better one, with no warning.
- Devices of the same rank are preferred in the order of their names. Where two readings of one device overlap, the one with more steps is preferred, and then the earlier.
- A day that no reading touches has no row, since a missing upload isn't a day of no steps.
- Times are read to the microsecond. A second may have up to nine decimals, and the last three are dropped.
- A reading includes its start and not its end. One whose end equals its start lasts one second.
- A file's last line needs no line ending, and gets no warning.
- A file is refused if it repeats a column that's needed, or if a row has more or fewer cells than the header.
- Times must be in the years 1 to 9998, and all of a person's recorded steps must add up to less than 2^63.
- In names, any run of spaces counts as one space, ’ as ', and the Turkish ı and İ as i. So Sıla and Sila are one person, since both may be written SILA.
- A person's name is printed as it was first spelled in the exports. A device's is printed as it's compared, in lower case.
- Rows are sorted by person, ignoring case, and then by date. A name that a spreadsheet would run as a formula is printed after a `'`.
- Travel rows may be in any order, and may be repeated. Two different zones for one person at one time are refused.
