# Notes

## Rules that must always hold
1. No moment of my day is counted from two devices.
2. No moment is counted on two days, even when I travel. It belongs to the date on the clock where I was.
3. Every step in my exports is either kept or discarded, in whole numbers. None is lost or made up.
4. A device that recorded nothing never cancels a walk that another device recorded, and takes no steps from it.
5. Each moment is counted from the most trusted device that I was carrying, and its gaps are filled from the others.
6. A reading that fills its own gaps never lifts the steps counted during it above its own count.
7. The same readings give the same totals, in any order and in any kind of file. Giving them again, as they are or as their device's summary of them, never changes my steps.
8. A reading that's too fast never keeps a step, and never helps to make a summary of a reading with fewer steps.
9. If no reading is too fast, `--max-cadence` changes none of my numbers.
10. `--from` and `--to` only leave rows out, and never change one.

## Other rules

### Repeats and summaries
- To find a summary, its device's shorter readings are added up shortest first, and each adds the steps that it has beyond those that were added up for it. Of several with the same times, only one is added up: the largest that isn't a summary, and isn't both too fast and too large to be held. One shorter walk with all of a reading's steps also makes it a summary, even if that walk holds false steps, so long as the walk is no summary itself. For example, with `--max-cadence 300`:
  - 100 for 9:00 to 9:40 and 200 for 9:20 to 10:00 make 300 for the hour a summary, though they partly overlap.
  - 1,000 for 9:00 to 9:10 can't hold a false 20,000 at 9:05, so together they make 21,000 for the day a summary.
  - 5,001 for 9:00 to 10:00 holds a false 5,000 at 9:05, and still makes 3,000 for the day a summary.
- A summary that's too fast is a `duplicate`, like any other summary.
- A reading that's too fast and one that isn't never repeat each other. So a walk counts even if its device has a reading that's too fast for the very same times, and a burst is `too_fast` even inside its device's longer reading with more steps.

### Choosing a device
- Paces are compared in whole steps an hour, rounded up. Where no device was carried and the paces tie, trust decides.
- To show that a reading wasn't carried, another device's readings are added up in full, even if they partly overlap each other or weren't carried themselves.
- A device that matches two words of `--trust` takes the better one, with no warning.
- Devices of the same rank are preferred in the order of their names. Where two readings of one device overlap, the one with more steps is preferred, and then the earlier.

### Sharing steps
- Whenever steps are shared, by time or among gaps, the running count is rounded to the nearest step, with halves going up. That goes for the steps that a preferred reading keeps inside another's time too, so rule 6 is in whole steps.
- A device's own overlapping readings limit each other's gaps, as those of two devices do.

### Times and travel
- A reading includes its start and not its end. One whose end equals its start lasts one second.
- Times must be in the years 1 to 9998, and are read to the microsecond. A second may have up to nine decimals, and the last three are dropped.
- A time's UTC offset only fixes the moment, and never the walker's zone.
- Travel rows may be in any order, and may be repeated. Two different zones for one person at one time are refused.
- A date that travel repeats gets one total, and a date that it skips gets none.

### Names
- In names, any run of spaces counts as one space, ’ as ', and the Turkish ı and İ as i. So Sıla and Sila are one person, since both may be written SILA.
- A folder's name loses the spaces around it, as a CSV cell does. A blank one is refused.
- A person's name is printed as it was first spelled, in the CSV exports and then in the folders, even those with no readings. Folders are sorted by their bytes, so ANN comes before Ann. A device's name is printed as it's compared, in lower case.

### Telling a file's kind
- The names of the three kinds of file are matched in their exact case, and the endings of those that get a warning in any case. So `2027-01-04.CSV` is skipped with a warning. A name begins like a date even if its month or day has one digit.
- A file that's named for a date is refused if it isn't UTF-8 or its header isn't CSV. If it's skipped for its columns, its rows aren't checked.
- A `.csv` that isn't named for a date gets a warning if it can't be read. Its header is looked for in its first 64 KiB.
- An `.xml` file has no first element until that element's start tag is whole. If that isn't `HealthData`, the rest isn't checked, unless `<HealthData` or `<!DOCTYPE HealthData` came before it.

### Reading a file
- A CSV file is refused if it repeats a column that's needed, or if a row has more or fewer cells than the header. Its last line needs no line ending.
- An Apple export must be well-formed XML in UTF-8, even in the parts that are ignored. What's inside its DOCTYPE and its processing instructions is only checked for a comment or an `<?xml` that has lost its end. An entity that it declares itself is refused where it's used.
- Apple's and Google Fit's times may be in any form that a CSV export's may. Apple's `value` has no exponent, and has digits on both sides of any point.
- Fitbit's `value` is a whole number, with or without quotes.
- A Google Fit row with a blank count isn't checked for its times.
- All of a person's recorded steps must add up to less than 2^63.

### Output
- Rows are sorted by person, ignoring case, and then by date. A name that a spreadsheet would run as a formula is printed after a `'`.
- Only the warning of a walker with no row left depends on `--from` and `--to`. It comes after the others.
