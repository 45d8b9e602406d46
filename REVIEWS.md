# Reviews

Both bugs and cases 1, 8, 18 and 19 have since been fixed. README.md's limits have the other cases that can change a total.

## 2027-01-08, at 58e01fc

**Tried,** all on the built program:
- 9,000 generated walkers against a separate model of README.md and NOTES.md, with travel, clock changes at midnight, `--trust`, `--desk-pace` and `--max-cadence`. The totals agreed, and `--explain` added up to them. Havana was left out, since the model's older zone rules differ there for this winter.
- The edges of times, counts and options. Odd names, names that aren't UTF-8, links, pipes, deep folders, a full disk, and the program's own output as its input.
- An Apple export cut at every byte, damaged at every byte, and with records inside comments and CDATA. Fitbit and Google Fit files that were cut, doubled or in other encodings.
- Large input: an Apple export of 500 MB (1 s), 20 walkers' Fitbit minutes (3 s), 25,000 Google Fit files (3 s), and a rolling week's count for each minute of three months (8 s).

I found no wrong total from well-formed files, by the rules as they're written.

### Bugs, worst first

**1. A small export from a device whose clock was reset takes gigabytes of memory.** This is a month of quarter hours that all start in 1970, in about 150 kB:

    awk 'BEGIN { print "person,device,start,end,steps"
      for (m = 15; m < 31 * 1440; m += 15)
        printf "Ann,watch,1970-01-01T00:00Z,2027-01-%02dT%02d:%02dZ,100\n", m / 1440 + 1, m / 60 % 24, m % 60
    }' > reset.csv
    tmp/main --zone Europe/London --from 2027-01-01 --to 2027-01-31 reset.csv

- *Right:* the warning and 31 rows, on an ordinary laptop. README.md says that such a reading is still counted, and the owner's ticket on reset clocks expects several in a file. The same month with true starts takes 0.1 s and 15 MB.
- *Seen:* about 4 MB for each row. One week took 2.6 GB and 5 s, and two weeks 5.2 GB and 9 s. I stopped the month after 18 s, at over 11 GB, with no rows yet. So one walker's file can use up the memory for the whole office's run. 24 rows that start in the year 1 took 4.1 GB, and a month of minutes from a running total that began a year earlier took 4.4 GB.

**2. An Apple export whose first line is damaged is skipped in silence.** This is minor, since it takes something like a slip in editing. Here the first line has lost its last `?`, in `uploads/Ann/export.xml`:

    <?xml version="1.0" encoding="UTF-8">
    <!DOCTYPE HealthData [
    <!ELEMENT HealthData ANY>
    ]>
    <HealthData>
    <Record type="HKQuantityTypeIdentifierStepCount" sourceName="iPhone" startDate="2027-01-04 09:00:00 +0000" endDate="2027-01-04 09:10:00 +0000" value="1000"/>
    </HealthData>

Beside it, `steps-1.json` has `[{"dateTime":"01/04/27 09:00:00","value":"12"}]`.

- *Right:* exit code 1, with the file's name. README.md says that a malformed Apple export stops the run, unless it ends before it says `HealthData`, and this one says so in its DOCTYPE and its first element.
- *Seen:* exit code 0, no warning, and 12 steps for Ann. With the `?` she has 912. If the export is her only file, the warning is just that her folder has no readings.

### For the owner to decide

These follow the written rules, but can hurt a walker. I saw each one, and none gets a warning of its own unless it says so.

With `--max-cadence 300`:
1. **False steps cancel their own device's real ones.** A watch's 1,000 for 9:00 to 9:10, with its false 20,000 at 9:05, gives 0. So does its 12,000 for the whole day. The ticket says that a real walk during a false reading still counts. This is the open question in NOTES.md.
2. **A summary can bring false steps back.** A watch's walk of 1,000, its false 20,000 and its 21,000 for the day give 1,000. With 21,001 for the day they give 21,001.
3. **False steps can get under the limit.** 60 readings of 300, a second apart, give 18,000 in one minute.
4. **A reading that's too fast can raise a total.** A watch's 1,000 for 9:00 to 9:40, 2,000 for 9:20 to 10:00 and 3,000 for the hour give 2,000. Add its 400 at 9:30, and they give 3,000. README.md's limits don't have this one.

Between devices:

5. **A few stray steps hide a walk that sticks out of their reading.** A watch's 6 for 9:00 to 9:10 and a phone's 1,100 for 8:59 to 9:09 give 116. Apple's readings are uneven like this, so it may be common.
6. **One more step in a summary hides another device's walk.** A watch has 3,000 for 8:00 to 9:00 and none for 9:00 to 17:00, and a phone has 4,000 at noon. With the watch's 3,000 for the day that's 7,000, but with 3,001 it's 3,001.
7. **One walk can count one and a half times, and two walks once.** A watch's 3,000 for 9:00 to 10:00 and a phone's 3,000 for 9:30 to 10:30 give 4,500. A watch's 3,000 for 9:00 to 9:30 and a phone's 3,000 for 9:00 to 12:00 give 3,000.

In the files:

8. **A Google Fit day can go missing.** That happens if its file was saved again with semicolons or tabs, has its headings in another language, is cut in its header, is all zero bytes, or is named `2027-01-04(1).csv`. There's only a warning if the walker has no other readings.
9. **A CSV file that's cut in its last cell is believed.** 1500 cut to 15 counts as 15.
10. **A team's folder becomes one walker.** `uploads/Sales/Ann` and `uploads/Sales/Bo` are counted together, as Sales.
11. **The output of `--explain` is taken for an export,** since it has the five columns. For README.md's watch and phone that make 3,600, it gives 4,200 by itself.
12. **One oddity in one Apple export stops everyone's run,** with exit code 1 and its line. A `value` of `1e+06` does, and so does an attribute that's repeated in an element that would be ignored.

## 2027-01-08, a second review, at 25a75a4

**I found no new bug.** The code hasn't changed since the review above, so its two bugs are still open. The second also happens if a comment before `HealthData` has lost its end.

**Tried,** on the built program, where that review didn't look:
- The days around each clock change in 597 zones, for 2010 to 2028, 2037 to 2039 and 2100, against Python's zones. They agreed, except for Cuba, Morocco and parts of Canada from late 2026, where Python's rules are older, and a change at 00:01 in 2010 that my quarter hours couldn't follow.
- 400 well-formed but odd Apple exports (540 MB in all), against another XML parser. They had escapes, either quote, nested records, and comments, CDATA and DOCTYPEs of up to 300,000 characters. `--explain` was always the same as for those readings in a CSV export.
- 840 simulated days whose true steps are known, with both devices carried. Fitbit with Google Fit was exact. Uneven readings like Apple's, alone or with a phone's hours, were under 1% too high on average, and 6% at worst.
- An export that's replaced, deleted or cut while it's read, signals, a closed output, CR line endings, JSON's escapes, rarer forms of ISO times, and the line numbers in errors.
- 300,000 walkers (1 s), 130,000 devices (1 s), and 3,000 Apple exports with only 64 open files. Three unlikely inputs took 24 to 34 s: a travel row for each minute of three months, 20,000 devices on one day, and a rolling week's count over a watch's minutes.

### For the owner to decide

These follow the written rules too, and the numbers go on from the list above. I saw each one, and none gets a warning unless it says so.

In the counting:

13. **A true daily summary cancels a walk if one reading crosses midnight.** A watch has 20 steps for 23:55 to 0:05 and 3,000 for 8:00 to 9:00, and a phone has 4,000 at noon. That day is 7,010. Add the watch's own 3,010 for the day, and it's 3,010. The reading at midnight isn't wholly within the day, so this isn't a summary by the rule. But a walker would say that it breaks "adding a device's summary never changes my steps". It's an everyday way into case 6.
14. **A Google Fit phone can never show that a Fitbit was left behind,** since no quarter hour lies within a minute. A Fitbit that's jolted once a minute for an hour, and a phone's four quarters of 1,250, give 60. The same 60 steps as one reading for the hour give 5,000. So the ticket's "a watch that I took off hides my walk" remains for these two kinds of upload. Each jolted minute costs that minute's share of the walk.
15. **One reading from a reset clock can wipe out its device's real days.** A watch's walks of 3,000 and 2,000 on 4 January, and its 9,000 from 1970 to that evening, give 0 for the day. The warning says to check the clock, but not that the real walks were discarded as duplicates.
16. **A correction downwards is ignored.** If an old export has 2,900 for ten minutes, and a new one has 290 for the same device and times, the total is 2,900 for as long as the old file stays.
17. **A walker's name can change which device is trusted.** `Al Swatchek's iPhone` contains "watch", so its 600 steps beat an Apple Watch's 1,000 for the same time.

In the files:

18. **A walker with the wrong year vanishes.** If all their readings are dated 1970, or 2570 as in the Thai calendar, `--from` and `--to` give them no row and no warning, with exit code 0. NOTES.md allows it, but the ticket says that nobody should go uncounted without a word.
19. **Some real steps in a walker's folder are skipped in silence,** if the walker has any other reading. That happens to this program's own CSV export, even one named `2027-01-04.csv`, to a Takeout archive that's a `.tgz`, and to an `export.xml` that's all zero bytes.
20. **A ditto mark hides rows.** If two rows of a CSV export each have just `"` in a last column of notes, the second is read as part of the first one's note. Their 5 and 500 steps give 5.
21. **One walker can get two rows.** A folder `José` whose name is in Latin-1, as an old archive may leave it, prints garbled and isn't the `José` of a CSV export. Nor is `O‘Neil` or `OʼNeil` the same as `O’Neil`. Each row counts its own readings, so a walk can be in both.
22. **Years of history are slow, even outside the dates.** 20 walkers with five years of Fitbit minutes each took 107 s and 4 GB, to print one month. The ticket only asks that three months take seconds, but it says that real exports hold years.
