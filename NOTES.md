# Notes

## Rules that must always hold
1. No moment of my day is counted from two devices.
2. No moment is counted on two days, even when I travel. It belongs to the date on the clock where I was.
3. Every step in my exports is either kept or discarded, in whole numbers. None is lost or made up.
4. A device that recorded nothing never cancels a walk that another device recorded, and takes no steps from it.
5. Each moment is counted from the most trusted device that I was carrying, and its gaps are filled from the others.
6. A reading that fills its own gaps never lifts the steps counted during it above its own count.
7. The same readings give the same totals, in any order and in any kind of file. Giving them again, as they are or as their device's summary of them, never changes my steps.
8. A reading that's too fast never keeps a step, and never helps to make a summary of a reading with fewer steps.
9. If no reading is too fast, `--max-cadence` changes none of my numbers.
10. `--from` and `--to` only leave rows out, and never change one.

## Other rules

### Repeats and summaries
- To find a summary, its device's shorter readings are added up shortest first, and each adds the steps that it has beyond those that were added up for it. Of several with the same times, only one is added up: the largest that isn't a summary, and isn't both too fast and too large to be held. One shorter walk with all of a reading's steps also makes it a summary, even if that walk holds false steps, so long as the walk is no summary itself. For example, with `--max-cadence 300`:
  - 100 for 9:00 to 9:40 and 200 for 9:20 to 10:00 make 300 for the hour a summary, though they partly overlap.
  - 1,000 for 9:00 to 9:10 can't hold a false 20,000 at 9:05, so together they make 21,000 for the day a summary.
  - 5,001 for 9:00 to 10:00 holds a false 5,000 at 9:05, and still makes 3,000 for the day a summary.
- A summary adds nothing beyond its parts, and the time that they leave is free for other devices. Of exact copies, one stays.
- A stale copy, with the same times and fewer steps, changes only `duplicate` and `recorded`. The exceptions are where only its original is too fast, or where having fewer steps changes whether false ones are added up for a longer reading. Adding a part of a reading may change the steps.

### Readings that are too fast
- The limit is a whole number of at least 1, and the comparison is exact. A reading of under a minute may have a whole minute's steps, since devices report short bursts. So 300 allows 3,000 steps in ten minutes, 450 in 90 seconds and 300 in one second.
- A reading that's too fast leaves its time free for others, and never shows that another device was left behind. If it's a summary or a repeat, it's a `duplicate`.
- To find a summary, it's added up only for a reading that can hold it, by having at least its steps. So a day's 6,000 over a real 1,000 and a false 5,000 is a summary, and a day's 12,000 around a false 20,000 is kept.
- A reading that's too fast and one that isn't never repeat each other. So a walk counts even if its device has a reading that's too fast for the very same times, and a burst is `too_fast` even inside its device's longer reading with more steps.

### Choosing a device
- Paces are compared in whole steps an hour, rounded up. Where no device was carried and the paces tie, trust decides.
- A reading counts as carried for all of its time, or for none of it.
- To show that a reading wasn't carried, another device's readings that lie wholly within its time are added up in full, duplicates aside, even if they partly overlap each other or weren't carried themselves.
- A device that matches two words of `--trust` takes the better one, with no warning.
- Devices of the same rank are preferred in the order of their names. Where two readings of one device overlap, the one with more steps is preferred, and then the earlier.

### Sharing steps
- In its gaps, a reading keeps the smaller of two numbers: the gaps' shares by time, and its own steps less those kept from preferred readings during its time, but never less than 0. A preferred reading that lies partly outside counts by time, for what it keeps inside. The gaps share what's kept in proportion, and the rest of each share is overlap on that gap's day.
- A reading is cut only where its date changes, or where it starts or stops being counted. What it keeps is `prorated` exactly if it was cut.
- Whenever steps are shared, by time or among gaps, the running count is rounded to the nearest step, with halves going up. That goes for the steps that a preferred reading keeps inside another's time too, so rule 6 is in whole steps.
- A device's own overlapping readings limit each other's gaps, as those of two devices do.

### Times and travel
- A reading includes its start and not its end. One whose end equals its start lasts one second.
- Times must be in the years 1 to 9998, and are read to the microsecond. A second may have up to nine decimals, and the last three are dropped.
- A time's UTC offset only fixes the moment, and never the walker's zone.
- Travel rows may be in any order, and may be repeated. Two different zones for one person at one time are refused.
- A date gets one total if a reading has a moment on it, even if travel repeats it. Any other date gets none, since a missing upload isn't a day of no steps.

### Names
- In the names of people and devices, invisible characters don't count, and any run of spaces counts as one space, ’ as ', and the Turkish ı and İ as i. So Sıla and Sila are one person, since both may be written SILA.
- A folder's name loses the spaces around it, as a CSV cell does. A blank one is refused.
- A person's name is printed as it was first spelled, in the CSV exports and then in the folders, even those with no readings. Folders are sorted by their bytes, so ANN comes before Ann. A device's name is printed as it's compared, in lower case.

### Telling a file's kind
- Three kinds of file in a walker's folder are read:

  | Kind | Files | Readings | Device |
  |-|-|-|-|
  | Apple Health | `*.xml`, if its first element is `HealthData` | Each `Record` of the type `HKQuantityTypeIdentifierStepCount` | Its `sourceName` |
  | Fitbit | `steps-*.json` | Each object, for one minute from its `dateTime` | `Fitbit watch` |
  | Google Fit | A CSV file named for its date, such as `2027-01-04.csv` | Each row that has a `Step count`, from its `Start time` to its `End time` | `Google Fit phone` |

- These are skipped with a warning:
  - a `.zip`, `.tgz` or `.tar.gz` file, and a file that lies directly in the uploads folder;
  - a link, a pipe or a device, since an archive can hold a link to anywhere;
  - a CSV file named for a date that has no `Step count` column, and also lacks `Start time` or `End time`, as when it's empty or was saved with semicolons;
  - any other `.csv` whose name begins like a date, such as `2027-01-04(1).csv` or `2027-1-4.csv`;
  - a `.csv` that has the five columns of a CSV export, unless it's a Google Fit day with a `Step count`;
  - an `.xml` file that's malformed before its first element, or ends before it. But if it has `<HealthData` or `<!DOCTYPE HealthData` anywhere, it's a damaged Apple export, and stops the run.
- Any file or folder whose name begins with a dot is skipped in silence. So are all other files, such as Apple's `export_cda.xml`, Fitbit's `calories-*.json` and Google Fit's `Daily activity metrics.csv`.
- The names of the three kinds are matched in their exact case, and the endings of those that get a warning in any case. So `2027-01-04.CSV` is skipped with a warning.
- A file that's named for a date is refused if it isn't UTF-8 or its header isn't CSV. If it's skipped for its columns, its rows aren't checked.
- A `.csv` that isn't named for a date gets a warning if it can't be read. Its header is looked for in its first 64 KiB.
- An `.xml` file has no first element until that element's start tag is whole. If that isn't `HealthData`, the rest isn't checked, unless `<HealthData` or `<!DOCTYPE HealthData` came before it.

### Reading a file
- A file that's malformed or cut off, or has a bad reading, stops the run, even outside `--from` and `--to`.
- A CSV export is UTF-8, with times in ISO 8601. Its columns may be in any order, and others are ignored.
- A CSV file is refused if it repeats a column that's needed, or if a row has more or fewer cells than the header. Its last line needs no line ending.
- An Apple export must be well-formed XML in UTF-8, even in the parts that are ignored. What's inside its DOCTYPE and its processing instructions is only checked for a comment or an `<?xml` that has lost its end. An entity that it declares itself is refused where it's used.
- Apple's and Google Fit's times may be in any form that a CSV export's may. Apple's `value` is rounded, with halves going up. It has no exponent, and has digits on both sides of any point.
- Fitbit's `dateTime` is a month, a day and a year from 2000, in UTC. Its `value` is a whole number, with or without quotes.
- A Google Fit reading whose end wouldn't be after its start ends on the next day. A row with a blank count isn't checked for its times.
- All of a person's recorded steps must add up to less than 2^63.

### Output
- Rows are sorted by person, ignoring case, and then by date. A name that a spreadsheet would run as a formula is printed after a `'`.
- `--explain` gives each part's times in UTC, and its fate: kept `whole`, kept `prorated`, `overlap`, `duplicate` or `too_fast`. A gap that keeps less than its share has two rows with the same times, one `prorated` and one `overlap`.
- A warning is given for a walker's folder with no readings, a traveler with no readings, a device that `--trust` doesn't match, and the first reading in each file that lasts more than 31 times 24 hours.
- A walker who has readings but no row within `--from` and `--to` gets a warning too, since their device may have the wrong year. It comes after the others, and is the only one that depends on the dates.
