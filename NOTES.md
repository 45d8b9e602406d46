# Notes

## Open questions
- **What do the exports look like?** The spec names no format. The command reads CSV with the columns person, device, start, end and steps, so a vendor's own format has to be converted first.
- **Where in a reading did its steps fall?** Exports don't say, so they're spread evenly over its time. If a watch has 3,000 steps for 9:00 to 9:30 and a phone has the same 3,000 for 9:00 to 10:00, half of the phone's fill the watch's gap, and the day gets 4,500. Short readings keep that error small.
- **When was a device left on the desk?** A desk gets bumped, so "no steps at all" seemed too strict. A reading of at most 30 steps an hour counts as not carried, and `--desk-pace` changes that. A device that was carried for only part of one long reading counts as carried for all of it.
- **Where was the walker?** Some apps rewrite every UTC offset to that of the place where the export was made, so offsets only fix the moment. The walker's zone comes from `--zone` and `--travel`.

## Rules that must always hold
1. No moment of my day is counted from two devices.
2. No moment is counted on two days, even when I travel. It belongs to the date on the clock where I was.
3. Every step in my exports is either kept or discarded, in whole numbers. None is lost or made up.
4. A device that recorded nothing never cancels a walk that another device recorded.
5. Each moment is counted from the most trusted device that I was carrying, and its gaps are filled from the others.
6. Uploading the same readings again never changes my steps.

## Other rules
- A date that travel repeats gets one total, and a date that it skips gets none.
- Paces are compared in whole steps an hour, rounded up. Where no device was carried and the paces tie, trust decides.
- Devices of the same rank are preferred in the order of their names. Where two readings of one device overlap, the one with more steps is preferred, and then the earlier.
- A day that no reading touches has no row, since a missing upload isn't a day of no steps.
- A reading includes its start and not its end. One whose end equals its start lasts one second.
- Times must be in the years 1 to 9998, and all of a person's recorded steps must add up to less than 2^63.
- A person's name is printed as it was first spelled in the exports.
- Rows are sorted by person, ignoring case, and then by date. A name that a spreadsheet would run as a formula is printed after a `'`.
- Travel rows may be in any order, and may be repeated. Two different zones for one person at one time are refused.
