# Reviews

## 2027-01-08, of commit 8a93962

### What was tried
- 24,000 generated tickets, against a model written for this review. They mixed near matches, rivals,
  unlisted zones, hours, holidays, forgiveness on and off, and clock changes in six time zones. Every
  outcome agreed, except in Havana in March 2027, where the model had an older time zone database.
- About 90 odd files, times and settings, such as line endings, encodings, repeated keys and extreme
  years. Also non-Latin plates, a file given twice, links, pipes and a full disk. Nothing panicked.
- The gaps that README.md and NOTES.md name, and a million payments with several styles of plate.

The inputs below use example/rules.json, on 2027-01-07, and tickets are for `NOPAY`, unless they say
otherwise.

### Bugs
**1. A large run is about 10 to 17 times slower if the plates are five digits.**
- Input: zones 1 to 20, each next to the one after it, with a maximum stay of 120 minutes. There are
  100,000 citations, a million one-hour payments and three million sightings. Each has a random plate
  from 10000 to 99999, a random zone, and a random hour from 8:00 to 17:00 on January 1 to 30.
- Right: seconds. A car has only about 11 payments, and README.md gives 2 to 10 seconds for this many
  payments and citations. With three letters before each plate, the same run takes 6 s, or 2.4 s
  without the sightings.
- Seen: 105 s, or 23 s without the sightings. Six-digit plates are hurt less: 12 s, with 200 zones and
  a million sightings.

**2. Six stray quotes can lose a row in files other than the two that rule 10 allows.** This is minor,
since these files are as unlikely as those two.
- Input: these citations, which have no ignored column.

      id,plate,zone,issued,offense
      "C1,AAA111,101,2027-01-07 09:30","NOPAY
      C2","BBB222,101",2027-01-07 09:31,NOPAY

  Or these payments, with a ticket for WPA6412 in zone 101 at 9:30. P1 isn't the only row.

      id,source,plate,zone,start,end,"a,b","c
      P1","phone,WPA6412,101,2027-01-07 09:00,2027-01-07 10:00,,,"
      P2,phone,BBB222,101,2027-01-07 09:00,2027-01-07 10:00,,,
- Right: every row is read, or the file is refused (NOTES.md, rule 10).
- Seen: exit code 0, and no warning. The first gives one ruling for two citations. In the second, P1
  is lost, and its ticket is upheld as `no_payment`.

### For the owner to decide
Each of these follows README.md or NOTES.md, but could hurt a driver or the city. The cited car is
WPA6412, in zone 101, unless another is given.

1. **A session with several mistakes doubles the maximum stay, even if the car was seen** (open
   question 2). With forgiveness on, pay as WPA6142 in 102 from 9:00 to 11:00, and correctly from 11:00
   to 13:00. Tickets at 9:05 and 12:55 are both canceled, and the first letter says "you paid for parking
   from 9:00 AM to 1:00 PM", in a two-hour zone. The records show that the car stayed, so rule 7 doesn't
   hold as written. With only one mistake, the second ticket goes to review. A first session in the
   unlisted zone 0101 doesn't count either, even with a sighting at 9:05.
2. **A driver who left and came back is blamed for one long stay.** Pay for 101 from 9:00 to 11:00 and
   from 11:15 to 12:00. In between, pay for zone 900 and be seen there at 10:00. A ticket at 11:30 is
   upheld as `over_max_stay`, with no review, though by rule 5 this driver would expect it canceled.
3. **A missing source, or a file cut short, changes outcomes with no warning.** Without phones.csv, the
   example (less its sightings) upholds eight tickets in place of four. If a file's last cell is cut from
   `2027-01-07T15:00:00Z` to `2027-01-07T15:00`, the session gains six hours, and an expired ticket is
   canceled.
4. **Forgiveness can borrow the payment of a car that was seen next to the cited zone.** WPA6412 is cited
   in 102 at 14:30, while WPA6142 has paid for 101 and is seen in 103. The ticket is canceled, and the
   letter quotes WPA6142. Only the zones next to the payment's count as "there".
5. **A cancellation can say "you paid" of a session that may not be the driver's.** In zone 900, ABC1324
   pays from 6:00 to 12:00, ABC1243 to 13:00, and ABC2413 to 19:00. ABC1234 is cited at 6:30, and ABC2143
   at 18:30. Both letters count the middle session. A forgiven letter also counts, and quotes the plate
   of, an adjoining session in an unlisted zone.
6. **Two kinds of `several_mistakes` still go to review with forgiveness on** (open question 1), though
   the ticket asked for all to be canceled. That happens even if the disputed session began after the
   ticket: cited at 14:30, paid as WPA6142 in 102 from 14:00 to 15:00, and then WPA4612, which was seen
   there five days before, pays for 101 from 15:00.
7. **`N/A` isn't a default placeholder.** One session under it canceled three tickets under it.

## 2027-01-08, a second review, of commit 62ede9b

The code hasn't changed since the review above, so its findings still stand, and aren't repeated.

### What was tried
- The words of the output, on 36,600 generated tickets that gave all 22 reasons, around clock changes
  and holidays. The letters' times, paid time, grace periods and named mistakes were worked out again
  from the listed payments, and the warnings from the files. All agreed, as did the text and the CSV.
  Shuffling the rows and splitting them into overlapping files changed nothing.
- About 40 streets written by hand, and about 100 odd times, headers, settings and command lines. Also
  the line numbers in errors, and the program's output as its input. Nothing panicked.
- A million bad rows, unclosed quotes in large files, a 4.4 GB file and a file given 20,000 times. None
  gave trouble. Then a year's records for cars that park often, which gave bug 1.

The inputs use example/rules.json, on 2027-01-07, and tickets are for `NOPAY`, unless they say otherwise.

### Bugs
**1. A few frequent parkers with a mistyped plate saved in their app make a small run take minutes.**
- Input: 15 delivery vans, such as VANA137 and VANC137, that always pay as VANA317, VANC317 and so on.
  On each of 260 days from 2026-01-01, each pays for zone 101 from :00 to :20 of every hour from 8:00 to
  17:00, is seen there under its real plate at :05 and :15, and is cited at 12:10. That's 3,900
  citations, 39,000 payments and 78,000 sightings.
- Right: seconds. With the plates typed correctly it takes 1.7 s, and README.md gives 2 to 10 seconds
  for 25 times as many payments and citations. These drivers are the ones that the command is for.
- Seen: 176 s, with the right answers. One van alone takes 8 s, and the 15 without sightings take 7 s.
- Unlike the first review's bug 1, this needs no numeric plates, and no van's plate resembles
  another's. Two more inputs that are slow:
  - 100 commuters with swapped digits pay for 8 hours on each weekday of a year, are cited on a tenth
    of those days, and are seen by a camera every 5 minutes. That takes 58 s, or 2 s without the typos.
  - A fleet, CTY0000 to CTY0999, makes no typos, and has a million one-hour payments in a year, in the
    four zones, with a sighting for each and 10,000 citations. It was stopped after 150 s. With 1,000
    unrelated plates it takes 5 s.

**2. A session that ends at `9999-12-31 23:59` is printed with the wrong end.** This is minor, since the
outcome is right, but it's a common way to export a session or permit with no end.
- Input: WPA6412 pays for zone 900 from 9:00 to `9999-12-31 23:59`, and is cited there at 9:30.
- Right: "to 11:59 PM on December 31, 9999", since a time with no offset is local (README.md).
- Seen: "to 5:59 PM on December 31, 9999", and `9999-12-31 17:59` in the list of payments. In Los Angeles
  it's 3:59 PM, and in Tokyo or UTC it's right.

**More on the first review's bug 2:** four quotes are enough to lose a file's only row, even though the
row has its times. These payments give exit code 0, and a ticket for WPA6412 in 101 at 9:30 is upheld
as `no_payment`. The only sign is the warning that no session begins that day.

    id,source,plate,zone,start,end,"note
    P1","phone,WPA6412,101,2027-01-07 09:00,2027-01-07 10:00,"

### For the owner to decide
Each of these follows README.md or NOTES.md, but could hurt a driver or the city. The cited car is
WPA6412, in zone 101, unless another is given.

1. **A corrected row doesn't replace the old one,** since a payment's id may repeat. There's no warning.
   - One export has P1 from 9:00 to 11:00, and a later one has it stopped at 9:30. The driver comes back
     and pays from 11:00 to 12:00. A ticket at 11:30 is upheld as `over_max_stay`.
   - If the later export has P1 under another plate, both cars' tickets are canceled with "phone P1",
     which is what rule 8 is meant to prevent.
2. **One minute, bought after the ticket, cancels it.** A car that's cited at 9:00, and again at 12:00,
   pays from 12:04 to 12:05. The second ticket is canceled as `paid`, though the first shows that the car
   was there unpaid three hours before. The same trick undoes an `over_max_stay`: pay for 102 from 9:00
   to 13:00, be cited in 101 at 12:30, and then buy a minute in 101 at 12:34.
3. **A near match is borrowed although the cited car was elsewhere when it was bought.** WPA6142, a real
   car that's seen in zone 900 at 8:00, pays for 101 from 9:00 to 11:00. WPA6412 is seen in 900 at 9:01
   and 10:00, and cited in 101 at 10:45. The ticket is canceled, and the letter quotes WPA6142.
4. **A car that moved across the street is taken to have chosen the wrong zone.** It pays for 103 from
   8:00 to 17:00, is seen in 103 at 14:00, and is cited in 102 at 14:30. The letter upholds the ticket
   because 102's two hours began at 8:00. A ticket for `OVERSTAY` gets the same answer, with no review,
   though the sighting shows that the car had been in 102 for half an hour at most.
5. **A ticket for overstaying is upheld in a zone with no maximum stay.** In zone 900, with no payment,
   the letter says that the records "do not show that the vehicle kept to the time limit".
6. **`"time_zone": "EST"` is accepted, and has no summer time.** On 2027-07-07, a New York driver pays from
   `13:00Z` to `14:00Z`, and is cited at 9:30. That's upheld as `expired`, with no warning. With
   `America/New_York` it's canceled.
7. **A letter can say "0 minutes of paid time".** Give 101 hours from 8:00, pay for zone 900 from 7:00 to
   8:00 and from 7:30 to 8:00, and be cited at 8:05. The `other_zone` letter counts by 101's hours,
   though the sessions were for 900, which always charges.
