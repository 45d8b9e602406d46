# daily-steps

People in an office step challenge carry both phones and watches, whose exports overlap. This command turns those exports into one step count per person per day. It handles travel, repeated uploads and devices that were left on the desk.

## Running a challenge

Unzip each upload into a folder with its walker's name. The command finds Apple Health, Fitbit and Google Fit files at any depth, such as these:

    example/uploads/Ann/apple_health_export/export.xml
    example/uploads/Bo/Takeout/Fitbit/steps-2027-01-04.json
    example/uploads/Cy/Takeout/Fit/2027-01-04.csv

Then build the command, and give it everyone's home time zone, the folder and the challenge's dates:

    stet build -o tmp/daily-steps
    tmp/daily-steps --zone Europe/London --travel example/travel.csv \
      --uploads example/uploads --from 2027-01-04 --to 2027-01-31

```csv
person,date,steps,prorated,overlap,duplicate,recorded
Ann,2027-01-04,3600,600,3000,0,6600
Ann,2027-01-05,121,0,0,121,242
Bo,2027-01-04,190,0,0,0,190
Cy,2027-01-04,1500,0,0,0,1500
```

| Column | Meaning |
|-|-|
| `steps` | This is the number for the challenge site. |
| `prorated` | These are among the `steps`, but are estimates from readings that were cut by midnight or an overlap. |
| `overlap` | These were discarded because another reading was counted for that time, or already had them. |
| `duplicate` | These were discarded as repeated uploads or summaries. |
| `too_fast` | These were discarded by `--max-cadence`. The column is only there with that option. |
| `recorded` | This is all that the exports hold for the day, whether kept or discarded. |

| Option | What it does |
|-|-|
| `--from`, `--to` | They print only the rows for those dates, with both ends included. |
| `--max-cadence N` | It leaves out any reading of more than N steps a minute, such as 20,000 that were typed in by hand. We suggest 300. Without it, there's no limit. |
| `--trust WORDS` | It lists words to look for in device names, best first. The default is `watch,phone`, and other devices come last. |
| `--desk-pace N` | A device that counts at most N steps an hour isn't being carried. The default is 30. |
| `--explain` | It lists what became of each part of each reading, in place of the totals. |

The optional `--travel` file moves a person to another zone until their next move, so list the trip home too. An empty `since` gives them a different home.

```csv
person,since,zone
Bo,2027-01-04T14:00-05:00,America/New_York
Bo,2027-01-09T07:00Z,Europe/London
Ann,,Europe/Paris
```

You can write any other device's readings in a CSV export like the one below. Name it on the command line, with `--uploads` or in its place. Its times need a UTC offset. In names, case and extra spaces don't matter, but accents do.

```csv
person,device,start,end,steps
Ann,iPhone,2027-01-04T08:10Z,2027-01-04T08:40Z,2700
```

Read the warnings on standard error. They name the skipped files that may have steps, the walkers who get no rows, and anything else that looks like a mistake. A mistake in an export stops the run before any rows are printed. The exit code is 1 for a mistake in a file, 2 for a wrong option or a file or folder that can't be read, and 3 if output was lost.

## How steps are counted

A *reading* is the steps that one device counted from one time to another.

1. **Duplicates are discarded.** A *summary* is one: its own device has shorter readings within its time that don't overlap and add up to at least its steps. Any other reading is a duplicate if one from the same device, which stays, covers all its time with at least as many steps.
2. **Readings that are too fast are discarded,** if you give `--max-cadence`.
3. **Each moment goes to the most trusted device that was being carried,** or else to the most active one. A device was carried if its reading is above `--desk-pace`, unless one other device's readings within that time add up to more than twice its steps.
4. **Each moment belongs to the date on the walker's clock.** A reading that's cut shares its steps by time.
5. **A reading fills the gaps that better ones leave.** It keeps the gaps' share of its steps, but only as many as haven't been counted during its time already.

So if a watch has 3,000 steps for 9:00 to 9:30, and a phone has 3,600 for 9:00 to 10:00, the total is 3,600. NOTES.md has the finer rules.

## Limits that can change a total

Exports can't say where in a reading its steps fell, so give the shortest readings that you have. If a total looks wrong, run `--explain`, and look for its case here.

**Two devices saw the same time.**
- Two separate walks, each seen by only one device, can be taken for one if they fall within one long reading.
- Part of a walk can count twice if the readings only partly overlap. A watch's 3,000 steps for 9:00 to 10:00 and a phone's same 3,000 for 9:30 to 10:30 make 4,500.
- A few stray steps can hide a walk that lies partly outside their reading. A watch's 31 steps for 9:00 to 10:00 win that hour from a phone's 5,000 for 9:00 to 10:01. So Google Fit's quarter hours never show that a Fitbit was left behind, and one stray step a minute can turn 5,000 into 60.
- `--trust` looks at all of a device's name, so `Al Swatchek's iPhone` is taken for a watch.

**One device has both long and short readings, or was exported twice.**
- A long reading with more steps than its device's shorter ones replaces them, and can hide another device's walk. One step more is enough. So is a short reading that crosses midnight, since it isn't added up for the day's summary.
- A reading from a clock that was reset is still counted, with a warning, and replaces them too. A watch's 9,000 since 1970 makes duplicates of its real 3,000 and 2,000, and leaves that day with none.
- Shorter readings that partly overlap each other are added up in full. So a long reading can be taken for their summary, though it has more steps than are kept from them.
- A correction downwards is ignored for as long as the old export is given too.

**Some steps are false.**
- A device that counts more than twice a trusted one's steps is believed, unless they're too fast.
- `--max-cadence` judges each reading whole, so 300 allows 20,000 false steps in a reading of two hours, or in many short ones. A day's 21,001 over a walk of 1,000 and a false 20,000 is no summary, so it all counts.
- Readings that are too fast can add up to make a real one a summary. A watch's 12,000 for the day is a duplicate if that watch also has two false readings of 6,000.
- A reading that's too fast can raise a total, if it lies within two that partly overlap. They then add up to less, so their summary may count.

**A file or a name is wrong, and gets no warning.**
- A CSV file that's cut off between rows or in its last cell is believed, so 1500 can become 15.
- A Google Fit day has no steps if it has lost its heading `Step count`, or is cut off in its header after `End time`.
- A file isn't read if it's hidden, or if its name doesn't show its kind, as with a Fitbit file that's no longer called `steps-*.json`.
- A ditto mark (`"`) in a CSV cell hides the rows up to the next one.
- The output of `--explain` is taken for an export, if it's given as one.
- A team's folder, with its walkers' folders inside, is one walker.
- A name that's spelled in two ways is two walkers, who may both get the same walk. That goes for `O‘Neil` and `O’Neil`, and for a folder `José` whose name is in Latin-1.

**A country has changed its clocks.** The zones' rules are built in, so rebuild the command with a newer copy of the IANA database.

## Time and memory

An Apple export of 500 MB takes about a second, and 20 walkers with three months of Fitbit minutes each take about 3 seconds and 250 MB.

Years of history cost time and memory, even outside `--from` and `--to`. With five years of minutes each, those 20 walkers take over a minute and 4 GB, so remove the older files if you can.

A reading also takes time for each day that it spans. A month of quarter hours that all start in 1970 takes about 10 seconds and 25 MB. Give `--from` to explain those, since a walker's rows are held until they're printed. Thousands of readings that overlap one another are slower too, such as a rolling week's count for every minute.

## What's proved, and what's only tested

The compiler proves these rules for any one walker's readings, travel and options. The limits above still apply.

- No moment is counted from two readings, and each belongs to the one date that the walker's clock showed.
- Every recorded step is either kept or discarded, in whole numbers, and each day's columns add up to what was recorded on it.
- Each moment goes to the reading that step 3 chooses, and each gap keeps what step 5 allows.
- A reading with no steps never takes a moment from a walk that's neither a duplicate nor too fast.
- Giving the same readings again, in any order, changes only `duplicate` and `recorded`.
- Adding a summary never changes a day's steps, so long as no reading that's too fast has more steps than it.
- A reading that's too fast never keeps a step. If none is too fast, `--max-cadence` changes no total.
- `--from` and `--to` leave out exactly the totals for other dates, and change none of the rest.

The proofs start once the files have been read, and end at the numbers that will be printed. They cover the runs that finish, and take each zone's offsets from the library. Their exact words, and some finer rules, are the claims on `ledger.settle` and `totals.by_day`, and the `pub` proofs in src/proofs/.

The rest is only tested, by examples, on generated exports and against a slow model:

- The tests check that the files and options are found and read, that names are matched, and that the warnings and rows are printed.
- They check that readings give the same output in every kind of file, and that a repeat is still seen when it's spelled differently.
- They check that the rows of `--explain` add up to the totals, that the dates only leave some of them out, and that a limit which no reading passes changes none.
- They check that the command finishes without crashing, and is quick on large input. An overflow would stop it, and not give a wrong total.

To check it all, run `stet prove` and then `stet test --scripts`.
