# Reviews

## 2027-01-08, of commit 8a93962

### What was tried
- 24,000 generated tickets, against a model written for this review. They mixed near matches, rivals,
  unlisted zones, hours, holidays, forgiveness on and off, and clock changes in six time zones. Every
  outcome agreed, except in Havana in March 2027, where the model had an older time zone database.
- About 90 odd files, times and settings, such as line endings, encodings, repeated keys and extreme
  years. Also non-Latin plates, a file given twice, links, pipes and a full disk. Nothing panicked.
- The gaps that README.md and NOTES.md name, and a million payments with several styles of plate.

The inputs below use example/rules.json, on 2027-01-07, and tickets are for `NOPAY`, unless they say
otherwise.

### Bugs
**1. A large run is about 10 to 17 times slower if the plates are five digits.**
- Input: zones 1 to 20, each next to the one after it, with a maximum stay of 120 minutes. There are
  100,000 citations, a million one-hour payments and three million sightings. Each has a random plate
  from 10000 to 99999, a random zone, and a random hour from 8:00 to 17:00 on January 1 to 30.
- Right: seconds. A car has only about 11 payments, and README.md gives 2 to 10 seconds for this many
  payments and citations. With three letters before each plate, the same run takes 6 s, or 2.4 s
  without the sightings.
- Seen: 105 s, or 23 s without the sightings. Six-digit plates are hurt less: 12 s, with 200 zones and
  a million sightings.

**2. Six stray quotes can lose a row in files other than the two that rule 10 allows.** This is minor,
since these files are as unlikely as those two.
- Input: these citations, which have no ignored column.

      id,plate,zone,issued,offense
      "C1,AAA111,101,2027-01-07 09:30","NOPAY
      C2","BBB222,101",2027-01-07 09:31,NOPAY

  Or these payments, with a ticket for WPA6412 in zone 101 at 9:30. P1 isn't the only row.

      id,source,plate,zone,start,end,"a,b","c
      P1","phone,WPA6412,101,2027-01-07 09:00,2027-01-07 10:00,,,"
      P2,phone,BBB222,101,2027-01-07 09:00,2027-01-07 10:00,,,
- Right: every row is read, or the file is refused (NOTES.md, rule 10).
- Seen: exit code 0, and no warning. The first gives one ruling for two citations. In the second, P1
  is lost, and its ticket is upheld as `no_payment`.

### For the owner to decide
Each of these follows README.md or NOTES.md, but could hurt a driver or the city. The cited car is
WPA6412, in zone 101, unless another is given.

1. **A session with several mistakes doubles the maximum stay, even if the car was seen** (open
   question 2). With forgiveness on, pay as WPA6142 in 102 from 9:00 to 11:00, and correctly from 11:00
   to 13:00. Tickets at 9:05 and 12:55 are both canceled, and the first letter says "you paid for parking
   from 9:00 AM to 1:00 PM", in a two-hour zone. The records show that the car stayed, so rule 7 doesn't
   hold as written. With only one mistake, the second ticket goes to review. A first session in the
   unlisted zone 0101 doesn't count either, even with a sighting at 9:05.
2. **A driver who left and came back is blamed for one long stay.** Pay for 101 from 9:00 to 11:00 and
   from 11:15 to 12:00. In between, pay for zone 900 and be seen there at 10:00. A ticket at 11:30 is
   upheld as `over_max_stay`, with no review, though by rule 5 this driver would expect it canceled.
3. **A missing source, or a file cut short, changes outcomes with no warning.** Without phones.csv, the
   example (less its sightings) upholds eight tickets in place of four. If a file's last cell is cut from
   `2027-01-07T15:00:00Z` to `2027-01-07T15:00`, the session gains six hours, and an expired ticket is
   canceled.
4. **Forgiveness can borrow the payment of a car that was seen next to the cited zone.** WPA6412 is cited
   in 102 at 14:30, while WPA6142 has paid for 101 and is seen in 103. The ticket is canceled, and the
   letter quotes WPA6142. Only the zones next to the payment's count as "there".
5. **A cancellation can say "you paid" of a session that may not be the driver's.** In zone 900, ABC1324
   pays from 6:00 to 12:00, ABC1243 to 13:00, and ABC2413 to 19:00. ABC1234 is cited at 6:30, and ABC2143
   at 18:30. Both letters count the middle session. A forgiven letter also counts, and quotes the plate
   of, an adjoining session in an unlisted zone.
6. **Two kinds of `several_mistakes` still go to review with forgiveness on** (open question 1), though
   the ticket asked for all to be canceled. That happens even if the disputed session began after the
   ticket: cited at 14:30, paid as WPA6142 in 102 from 14:00 to 15:00, and then WPA4612, which was seen
   there five days before, pays for 101 from 15:00.
7. **`N/A` isn't a default placeholder.** One session under it canceled three tickets under it.
