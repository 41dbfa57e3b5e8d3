# Notes

README.md defines the terms that these rules use.

## Rules that must always hold
1. Every citation gets exactly one outcome.
2. Paying never gets anyone out of an unrelated offense, such as blocking a hydrant.
3. Nobody's ticket is canceled with a near-match payment whose exact plate was also seen parked there, and one session never gets two plates out of their tickets.
4. Overlapping sessions never count the same minute twice.
5. If I paid for my plate in the right zone, and kept to the maximum stay, my ticket for not paying is canceled, unless rule 7 sends it to review.
6. No ticket is canceled unless someone paid for that time and place, under that plate or a near match. The only exception is a ticket for not paying at a free minute.
7. Extending never buys more charged minutes than the maximum stay allows, as far as the records show that the car stayed. So no ticket at a charged minute is canceled if the car was seen overstaying, even on doubtful sessions.
8. No ticket is upheld as `over_max_stay` if the car was recently seen in another listed zone. That's the one reason for which the program itself infers a stay from payments. `overstay_stands` leaves the officer's finding as it is.
9. Free minutes never count toward the maximum stay, and no ticket for not paying or overstaying is upheld at one. No ticket is canceled as free at a charged minute, which is every minute in a zone without `hours`, even on holidays.
10. Stray quotes can lose a row only where a quoted cell has a line break and no comma, since cells of two lines are allowed. Otherwise, in any column of any file, either every row is read or the file is refused. One pair of quotes, anywhere in a good file that has no others, never loses a row.
11. No ticket is canceled under a placeholder, and no payment or sighting under one changes any ticket's outcome.
12. A row that a later one replaced changes no ticket's answer.
13. Only a cancellation's sentence quotes a plate other than the cited one.

## Other rules
- Seconds are dropped from every time. A session's last minute, and a grace period's, are covered.
- Overlapping sessions don't add up: paying for 9:00 to 10:00 and 9:30 to 10:30 covers until 10:30.
- The maximum stay is the cited zone's. It counts that zone's charged minutes from the first session's start, through any gaps that the grace periods fill.
- The grace after the maximum stay is in charged minutes too. So a paid stay that reaches its maximum at closing time has that grace the next morning.
- Time bought past the maximum stay doesn't count. A citation for not paying at a charged minute is upheld then, though the driver did pay, unless the car may have moved.
- One minute that no session or grace period covers starts a new stay, even if the car was seen there then.
- If a correct session follows one with a mistake, or a trusted session follows a doubtful one, the earlier one counts toward the stay only as far back as the car was cited or seen in the cited zone. A stay that's then too long goes to review. So a driver who paid for the next zone first, and wasn't seen meanwhile, gets the benefit of the doubt.
- If a correct session covers a ticket, and trusted sessions are enough to show that the car was seen overstaying, its `unclear_stay` lists only trusted ones.
- Payment never cancels a citation for overstaying, since the car may have arrived before it paid. If the payments show a stay within the limit, it goes to review.
- One mistake cancels: lookalike characters, swapped digits or a neighboring zone. Two or more go to review, unless the city sets `forgive_several_mistakes`. Then they cancel a ticket for not paying, if the stay is within the maximum and none of its sessions is disputed.
- A forgiven stay may have a session in an unlisted zone, if that one doesn't cover the ticket. It's listed and counted, but the sentence doesn't name its zone as a mistake, since 0101 may be the cited zone.
- `forgive_several_mistakes` has to be `true` or `false`, so `null` is refused.
- Unless a correct session covers a ticket, a doubtful one that covers it keeps it from being upheld for too long a stay. It goes to review.
- Neighbors work both ways, and a neighbor's neighbor isn't one.
- A sighting is "there" if it's in the payment's zone or one next to it. To show that the cited car overstayed, it has to be in the cited zone.
- If a near match's exact plate was seen there on the payment's visit, the payment is that car's. If it was seen there only at other times, the payment still cancels nothing, but the citation goes to review.
- A sighting in a zone that the rules don't list, such as 0101 or a blank, may have been anywhere. So the near match cancels nothing, and the citation goes to review. Listing every zone that the cameras cover avoids needless reviews.
- Plates have no state, so the same plate from two states is taken for one car.
- Swapped letters, and a wrong, missing or extra character, aren't near matches. A swap counts only if both characters are digits in the cited plate.
- Case, spaces and punctuation in a plate are ignored. Zones and offense codes ignore case and outer spaces.
- A payment with no plate matches nothing, and a session of no minutes is ignored.
- A session that's wholly in free time still has its grace periods, so one that ends at 7:55 can cover a ticket at 8:05.
- A holiday runs from midnight to midnight, even in a zone whose hours go past midnight.
- In `hours`, days are in lower case and an hour has two digits, so `Mon` and `8:00` are refused. `"hours": null` is the same as no `hours`.
- Two columns can't have the same name, even if they're ignored.
- A citation's id can't repeat. A payment's can, and its case matters, so p1 doesn't correct P1.
- A session's rows differ only if they still do once plates, zones and times are tidied. One that was corrected and then put back counts as corrected.
- A local time that the clocks repeated or skipped is refused unless it has an offset, and so is a date with no time.
- In the output, a time that the clocks showed twice has its zone's abbreviation, as in 1:20 AM CST.
- A time that's after the year 9999 on the city's clocks, as `9999-12-31T23:00Z` is in Tokyo, is shown as that year's last minute.
- In a cell, a carriage return by itself counts as a line break.
- Warnings come after the report, even if that was lost. A count in one has commas, as in 1,200 citations.
- In CSV output, a cell that a spreadsheet could run as a formula begins with an apostrophe.
