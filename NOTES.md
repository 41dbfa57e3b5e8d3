# Notes

README.md defines the terms that these rules use.

## Rules that must always hold
1. Every citation gets exactly one outcome.
2. Paying never gets anyone out of an unrelated offense, such as blocking a hydrant.
3. Nobody's ticket is canceled with a near-match payment whose exact plate was also seen parked there, and one session never gets two plates out of their tickets.
4. Overlapping sessions never count the same minute twice.
5. If I paid for my plate in the right zone, and kept to the maximum stay, my ticket for not paying is canceled, unless rule 7 sends it to review.
6. No ticket is canceled unless someone paid for that time and place, under that plate or a near match. The only exception is a ticket for not paying at a free minute.
7. Extending never buys more charged minutes than the maximum stay allows, as far as the records show that the car stayed. So no ticket at a charged minute is canceled if the car was seen overstaying, even on doubtful sessions.
8. No ticket is upheld as `over_max_stay` if the car was recently seen in another listed zone. That's the one reason for which the program itself infers a stay from payments. `overstay_stands` leaves the officer's finding as it is.
9. Free minutes never count toward the maximum stay, and no ticket for not paying or overstaying is upheld at one. No ticket is canceled as free at a charged minute, which is every minute in a zone without `hours`, even on holidays.
10. Stray quotes can lose a row only where a quoted cell has a line break and no comma, since cells of two lines are allowed. Otherwise, in any column of any file, either every row is read or the file is refused. One pair of quotes, anywhere in a good file that has no others, never loses a row.
11. No ticket is canceled under a placeholder, and no payment or sighting under one changes any ticket's outcome.
12. A row that a later one replaced changes no ticket's answer.
13. Only a cancellation's sentence quotes a plate other than the cited one.

## Other rules
### Stays
- Seconds are dropped from every time. A session's last minute, and a grace period's, are covered.
- Overlapping sessions don't add up: paying for 9:00 to 10:00 and 9:30 to 10:30 covers until 10:30.
- The maximum stay is the cited zone's, wherever a session was bought. It runs from the first session's start, through any gaps that the grace periods fill.
- Sessions, their grace periods and visits run on the clock, even in free time. One minute that nothing covers starts a new stay, even if it's free or the car was seen there then.
- The `unclear_stay` of a car seen overstaying lists the trusted stay if that's enough to show it, and otherwise the possible one.
- A session that covers neither of two plates' tickets may be listed in both cancellations.
- A cancellation's sentence names each wrong plate and zone, except an unlisted zone, since 0101 may be the cited one.

### Plates and zones
- Case, spaces and punctuation in a plate are ignored. Zones and offense codes ignore case and outer spaces.
- Plates have no state, so the same plate from two states is taken for one car.
- Neighbors work both ways, and a neighbor's neighbor isn't one. A blank zone is an unlisted one.
- A city's `placeholders` replace the default, and may be empty. Each is tidied as a plate is, and needs a letter or a digit. Only an exact match counts, so `N0NE` is a plate. The CSV's `plate` column still shows the word.

### Hours and times
- In `hours`, days are `mon` to `sun` and times are `HH:MM`, so `Mon` and `8:00` are refused. So are empty `hours` or `days`, a `from` that isn't before `to`, and a bad date in `holidays`.
- An entry includes `from` but not `to`, and entries may overlap. A holiday runs from midnight to midnight.
- `"hours": null` is the same as no `hours`, but `forgive_several_mistakes` has to be `true` or `false`.
- An hour that the clocks repeat counts twice, and a skipped one never. A repeated time is shown with its abbreviation, as in 1:20 AM CST.
- A local time that the clocks repeated or skipped is refused unless it has an offset, and so is a date with no time.
- A time after the year 9999 on the city's clocks is shown as that year's last minute.

### Files
- The run stops at the first file with a mistake, and nothing is decided. If that file's header is good, all of its bad rows are reported.
- Two columns can't have the same name, even if they're ignored.
- A header is refused if a date and time follows a line break in it, since that's a record. In a cell, a carriage return by itself counts as a line break.
- A citation's id can't repeat. A payment's can, and its case matters, so p1 doesn't replace P1.
- A payment row of no minutes is no session, though it still replaces an earlier row.
- In CSV output, a cell that a spreadsheet could run as a formula begins with an apostrophe.

### Warnings
- Warnings go to standard error after the report, even if that was lost, and change no outcome or exit code. A count in one has commas, as in 1,200 citations.
- The warning of a missing local date checks each source that has a session in the run, or both if there are none. So it misses part of a day, or a source that was left out. It ignores citations at a listed zone's free minutes.
- A last warning counts the sessions whose rows differ once plates, zones and times are tidied, even if a correction was later put back.
