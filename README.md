# daily-steps

Turns overlapping phone and watch exports into one step count per person per day, for an office step challenge. It handles travel, repeated uploads and devices that were left on the desk.

To run a challenge, unzip each upload into a folder with its walker's name:

    example/uploads/Ann/apple_health_export/export.xml
    example/uploads/Bo/Takeout/Fitbit/steps-2027-01-04.json
    example/uploads/Cy/Takeout/Fit/2027-01-04.csv

Then give the folder, and the challenge's dates:

    stet build -o tmp/daily-steps
    tmp/daily-steps --zone Europe/London --travel example/travel.csv \
      --uploads example/uploads --from 2027-01-04 --to 2027-01-31

```csv
person,date,steps,prorated,overlap,duplicate,recorded
Ann,2027-01-04,3600,600,3000,0,6600
Ann,2027-01-05,121,0,0,121,242
Bo,2027-01-04,190,0,0,0,190
Cy,2027-01-04,1500,0,0,0,1500
```

| Column | Meaning |
|-|-|
| `steps` | The number for the challenge site. |
| `prorated` | How many of those steps are estimates, from readings cut by midnight or by an overlap. |
| `overlap` | Steps discarded because another reading was counted for that time, or already had those steps. |
| `duplicate` | Steps discarded as repeated uploads or summaries. |
| `too_fast` | Steps discarded because nobody could have walked them. It's only there with `--max-cadence`. |
| `recorded` | All that the exports hold for the day: `steps + overlap + duplicate + too_fast`. |

Add `--explain` to list each part of each reading instead, with its times in UTC and its fate: kept `whole`, kept `prorated`, `overlap`, `duplicate` or `too_fast`. A gap that keeps less than its share has two rows with the same times, one `prorated` and one `overlap`.

`--from` and `--to`, together or alone, print only the rows for those dates on the walker's clock, with both ends included. All the readings are still checked and counted, so no row changes. A walker who has readings but no row left gets a warning, since their device may have the wrong year.

`--max-cadence N` leaves out any reading of more than N steps a minute, such as 20,000 that were typed in by hand. We suggest 300. Without it, there's no limit.

    tmp/daily-steps --zone Europe/London --max-cadence 300 --uploads example/uploads

N is a whole number of at least 1, and the comparison is exact. Devices report short bursts, so a reading of under a minute may have N steps. So 300 allows 3,000 steps in ten minutes, 450 in 90 seconds and 300 in one second, and not a step more. False steps that are spread over a long reading can't be seen.

## Input

**`--uploads`** has a folder for each walker. These files are read, at any depth below it:

| Kind | Files | Readings | Device |
|-|-|-|-|
| Apple Health | `*.xml`, if its first element is `HealthData` | Each `Record` of the type `HKQuantityTypeIdentifierStepCount`. Its `value` is rounded, with halves going up. | Its `sourceName` |
| Fitbit | `steps-*.json` | Each object, for one minute from its `dateTime`. That's month, day and year from 2000, in UTC. | `Fitbit watch` |
| Google Fit | A CSV file named for its date, such as `2027-01-04.csv` | Each row that has a `Step count`, from its `Start time` to its `End time`. An end that wouldn't be after its start is on the next day. | `Google Fit phone` |

Everything else is skipped:
- **With a warning:**
  - a `.zip`, `.tgz` or `.tar.gz` file, a file that lies directly in the uploads folder, and a link or a special file;
  - a CSV file named for a date that has no `Step count` column, and also lacks `Start time` or `End time`, as when it's empty or was saved with semicolons;
  - any other `.csv` whose name begins like a date, such as `2027-01-04(1).csv`;
  - a `.csv` that has the five columns of the CSV exports below;
  - an `.xml` file that's malformed before its first element, or ends before it. But if it has `<HealthData` or `<!DOCTYPE HealthData` anywhere, it's a damaged Apple export, and stops the run.
- **In silence:** any file or folder whose name begins with a dot, and all other files, such as Apple's `export_cda.xml`, Fitbit's `calories-*.json` and Google Fit's `Daily activity metrics.csv`.

A walker's folder that gives no readings gets a warning too.

A file of the three kinds that's malformed or cut off, or has a bad reading, stops the run. But some cuts can't be seen: a CSV file that ends between rows, in a row's last cell, or in its header after `End time`.

**CSV exports** can be given with `--uploads` or in its place, and all the readings are counted together.

    tmp/daily-steps --zone Europe/London --travel example/travel.csv example/watch.csv example/phone.csv

They're UTF-8 files with these columns, in any order. Other columns are ignored. Times are ISO 8601 and need a UTC offset. In the names of people and devices, case, extra spaces and invisible characters don't matter, but accents do.

```csv
person,device,start,end,steps
Ann,iPhone,2027-01-04T08:10Z,2027-01-04T08:40Z,2700
```

**`--zone`** is everyone's home time zone. The optional **`--travel`** file moves a person to another zone, from a moment until their next move, so list the trip home too. An empty `since` gives them a different home.

```csv
person,since,zone
Bo,2027-01-04T14:00-05:00,America/New_York
Bo,2027-01-09T07:00Z,Europe/London
Ann,,Europe/Paris
```

The exit code is 1 for a mistake in a file, 2 for a wrong option or a file or folder that can't be read, and 3 if output was lost. Nothing is printed until all the input has been checked. A traveler with no readings, or a device that `--trust` doesn't match, gets a warning on standard error. So does the first reading in each file that lasts more than 31 times 24 hours, since its device's clock may have been reset. It's still counted.

## How steps are counted

1. **Duplicates go first.** A summary is one: a reading whose own device has shorter readings wholly within its time that share no moment and add up to at least its steps. The time that they leave is free for other devices. Among the rest, a reading is a duplicate if another from the same device covers all its time with at least as many steps. Of exact copies, one stays. **With `--max-cadence`, readings that are too fast go next.** Such a reading keeps none of its steps, and takes no part in steps 2, 3 and 5, so its time is free for other readings. It only repeats, or is repeated by, another that's too fast. In finding summaries, it's added up only for a reading that has at least its steps, since a smaller one can't hold them. A summary adds nothing beyond its parts. So a day's 6,000 over a real 1,000 and a false 5,000 is a summary, and a day's 12,000 around a false 20,000 is kept.
2. **Each moment goes to the most trusted device that was being carried.** `--trust` lists words to look for in device names, best first. It's `watch,phone` by default, and other devices come last.
3. **A device is carried if it counts more than `--desk-pace` steps an hour,** which is 30 by default. But a reading doesn't count as carried if one other device's readings that lie wholly within its time, duplicates aside, add up to more than twice its steps. Where none was carried, the most active one is counted.
4. **Each moment belongs to the date on the walker's clock.** A reading that's cut shares its steps by time, in whole numbers that add up.
5. **A reading only fills its gaps with steps that aren't counted yet.** In the gaps left by readings preferred to it, it keeps the smaller of two numbers: the gaps' shares by time, and its own steps less those kept from the preferred readings during its time, but never less than 0. A preferred reading that lies partly outside counts by time, for what it keeps inside. The gaps share what's kept in proportion to their shares, and the rest of each share is overlap on that gap's day.

So if a watch has 3,000 steps for 9:00 to 9:30, and a phone has 3,600 for 9:00 to 10:00, the total is 3,600.

**Limits:** exports can't say where in a reading its steps fell, so give the shortest readings that you have.
- Two separate walks, each seen by only one device, can be taken for one if they fall within one long reading.
- Part of one walk can be counted twice if two devices' readings only partly overlap. A watch's 3,000 steps for 9:00 to 10:00 and a phone's same 3,000 for 9:30 to 10:30 make 4,500.
- A long reading with more steps than its device's shorter ones replaces them, and can hide another device's walk, since a device counts as carried for all of a reading or none of it. One step more is enough. So is a reading that crosses midnight, since it isn't added up for the day's summary.
- A reading from a reset clock replaces them too. A watch's 9,000 since 1970 makes duplicates of its real 3,000 and 2,000, and leaves that day with none.
- Where one device's shorter readings only partly overlap each other, they're added up in full. So a long reading can be taken for their summary though it has more steps than are kept from them.
- A walk that lies partly outside a reading doesn't show that its device was left behind. A watch's 31 steps for 9:00 to 10:00 still win that hour from a phone's 5,000 for 9:00 to 10:01. So Google Fit's quarter hours never show it of a Fitbit's minutes, and one stray step a minute can turn 5,000 into 60.
- A device that counts false steps, more than twice a trusted one's, is believed unless they're too fast.
- `--max-cadence` judges each reading whole, so it allows 20,000 false steps in a reading of two hours, or in many short ones. A day's 21,001 over a walk of 1,000 and a false 20,000 is no summary, so it all counts.
- A reading that's too fast can raise a total, if it lies within two that partly overlap. They then add up to less, so their summary may count.
- False readings that each fit in a real one can still add up to make it a summary. A watch's 12,000 for the day is a duplicate if the same watch has two false readings of 6,000.
- A correction downwards is ignored for as long as the old export is given too.
- `--trust` looks at all of a device's name, so `Al Swatchek's iPhone` is taken for a watch.

Some mistakes in the files change a total with no warning:
- A CSV file that's cut in its last cell is believed, so 1500 can become 15. A Google Fit day that has lost just its heading `Step count` has no steps.
- A ditto mark (`"`) in a CSV cell hides the rows up to the next one.
- The output of `--explain` is taken for an export, if it's given as one.
- A team's folder, with its walkers' folders inside, is one walker.
- A name that's spelled in two ways is two walkers, who may both get the same walk. That goes for `O‘Neil` and `O’Neil`, and for a folder `José` whose name is in Latin-1.

**Years of history cost time and memory,** even outside `--from` and `--to`. 20 walkers with five years of Fitbit minutes each take over a minute and 4 GB, so remove the older files if you can.

NOTES.md has the finer rules.

## What's proved, and what's tested

The rules below are proved for each walker, whatever the readings, the travel, `--trust`, `--desk-pace` and `--max-cadence`. They show that the steps are counted as described above, so the limits above still apply. A reading *competes* if it's neither a duplicate nor too fast.

**Nothing is counted twice, lost or made up.**
- No moment is counted from two readings, and each goes on one date, the one on the walker's clock.
- A reading's parts add up to exactly its steps. Each part's share by time is rounded as NOTES.md says, and is less than one step from exact.
- All of a duplicate's steps are discarded as `duplicate`, and all of any other reading that's too fast as `too_fast`. All other discarded steps are `overlap`.
- A day's `steps`, `prorated`, `overlap`, `duplicate` and `too_fast` are the sums of the parts on that date. Its `recorded` is every reading's share for that date, added up.
- A date has one total if a reading has a moment on it, and none otherwise. The dates are in order.

**Repeats and summaries change no steps.**
- Uploading some or all of the readings again, in any order and with the same device names, changes only `duplicate` and `recorded`. So does a copy with the same times and fewer steps, unless only its original is too fast, or having fewer changes whether a reading that's too fast is added up for a longer one. Adding a part of a reading may change the steps.
- Adding summaries of the readings changes only those two columns too. If one reaches a new date, that gets a total of no steps.
- Every summary is a duplicate. Nothing else is taken for a summary, unless its device's shorter readings partly overlap each other, or one that's too fast lies within one with fewer steps. Even then, shorter readings with no steps never make a walk a summary.
- Any other reading is a duplicate exactly if another of its device's readings, which isn't a duplicate, covers its time with at least as many steps. Both must be too fast, or neither.

**Each moment goes to the right device.**
- It goes to the best reading that competes for it, by steps 2 and 3 above and the ties in NOTES.md. So if one of those counts as carried, the moment goes to a carried device that's at least as trusted.
- A reading with no steps never takes a moment from a walk that competes. The reading that does take it may have far fewer steps, though, and step 5 may leave it none for that moment.
- If every other reading in its time has no steps, a walk that isn't too fast keeps all of its own.
- A walk that competes, at more than one step an hour, never loses a moment to another device's reading that covers all its time with less than half its steps.

**Gaps are filled only with steps that aren't counted yet.**
- A reading keeps exactly what step 5 above allows. Each gap keeps at most its share by time, and is less than one step from its exact proportion, rounded as NOTES.md says.
- If a reading keeps any steps, all that's counted during its time is at most its own count. A part that lies partly outside that time counts by time, rounded to whole steps.
- A reading is cut only where its date changes, or where it starts or stops being counted. What it keeps is `prorated` exactly if it was cut. One that's kept `whole` keeps all its steps.

**`--max-cadence` leaves out what's too fast.**
- A reading that's too fast never keeps a step, and never shows that another device was left behind.
- A walk that isn't too fast keeps all its steps if the other readings in its time are too fast or have no steps. The exception is a shorter one from its own device, wholly within its time, with no more steps than the walk. That one is added up to find summaries.
- False steps never make a summary of a reading with fewer: a summary is still one without all the readings that are too fast and have more steps than it.
- If no reading is too fast, the totals are the same as without the option.

**`--from` and `--to` only leave rows out.** A row is left out exactly if its date is before `--from` or after `--to`. The rest are unchanged, and in order.

**Where the proofs stop.** They start from one walker's readings, travel and options once those have been read, and end at the numbers before they're printed. They cover the runs that finish, and take each zone's offsets from the library. The main claims are on `ledger.settle`, `totals.by_day`, `Period.select`, and the `pub` proofs in src/proofs/repeats.stet, src/proofs/cadence.stet, src/proofs/summaries.stet and src/proofs/same_summaries.stet.

These are only tested, by examples and against a slow model. The model's tests generate exports, travel, `--trust`, `--desk-pace` and `--max-cadence`, with times to the microsecond.
- Reading the files and options, matching names, giving each walker their own readings and travel, the warnings, and printing.
- Finding and reading the uploads. Generated readings give the same output in the three kinds of file as in a CSV export, and giving both changes only `duplicate` and `recorded`.
- That `--from` and `--to` change nothing else in what's printed.
- That `--max-cadence` changes nothing in `--explain` if no reading is too fast.
- That a repeat is still seen as one when it's spelled differently in another file.
- That the rows printed by `--explain` add up to the totals.
- That the command finishes without crashing. Arithmetic and indexes that aren't proved safe are checked at run time, so an overflow would stop the command and not give a wrong total.
- Speed. 1.4 million readings take about 2 seconds and 150 MB. An Apple export of 500 MB takes about 1 second and 75 MB, and 20 walkers with three months of Fitbit minutes each about 3 seconds and 250 MB. A reading takes time for each day that it spans, so a month of quarter hours that all start in 1970 takes about 10 seconds and 25 MB. Give `--from` to explain those, since a walker's rows are all held until they're printed. Thousands that overlap one another and aren't duplicates are slower too, such as a rolling week's count for every minute.

The zones' rules come from a copy of the IANA database that's built in, so rebuild with a newer copy when a country changes its clocks.
